import test_tabs { BoundingBox, css, open_tab }
import ./catalog { load }
import ./helpers { ant_in, enter, lit, note, select, solve_first_nest }

with test_tabs

test "the first nest is drawn empty, with each clue pointing down its tunnel" {
  tab = open_tab("/")
  expect tab.count(css(".chamber")) == 7 and tab.count(css(".chamber .ant")) == 0
  expect tab.texts(css(".clue")) == ["7", "10", "9", "9", "5", "9", "10"]
  expect tab.attribute("Row 3, chamber 2: empty", "transform") == "translate(50 87)"
  expect tab.attribute("Clue 5 west", "transform") == "translate(136 87)"
  expect tab.attribute(css(`.clue[aria-label="Clue 5 west"] path`), "transform") == "rotate(180)"
}

// Returns by how many degrees a ray from the middle of one box misses the middle of another.
fn miss(from: BoundingBox, degrees: Int, to: BoundingBox) -> F64 {
  right = to.x + to.width / 2.0 - from.x - from.width / 2.0
  down = to.y + to.height / 2.0 - from.y - from.height / 2.0
  turn = (down.atan2(right).to_degrees() - F64(degrees)).abs()
  min(turn, (360.0 - turn).abs())
}

const clockwise: List<Text> = ["east", "southeast", "southwest", "west", "northwest", "northeast"]

test "on the screen, each clue points the way that it's named, at every chamber that it counts" {
  set_time_limit(120s)
  nest_number = each(3, 100)
  clues = load(nest_number).nest.clues
  expect Set.of(clues.map(clue => clue.mouth.direction)).size == 6

  tab = open_tab("/?nest={nest_number}")
  floors = tab.bounding_boxes(css(".chamber .floor"))
  signposts = tab.bounding_boxes(css(".clue path"))
  totals = tab.bounding_boxes(css(".clue text"))
  for id, clue in clues {
    name = tab.name_of(css("#clue-{id}"))
    sixths = clockwise.find_where(way => name == "Clue {clue.total} {way}") else panic("misnamed")
    degrees = 60 * sixths
    expect tab.attribute(css("#clue-{id} path"), "transform") == "rotate({degrees})"
    for chamber in clue.chambers { expect miss(signposts[id], degrees, floors[chamber]) < 2.0 }

    // A signpost is round but for its tip, so its middle is a little way from its total toward the
    // tip. The total's middle depends on the font, so this only tells the six directions apart.
    expect miss(totals[id], degrees, signposts[id]) < 30.0
  }
}

const signpost_radius = 25.0

fn numbers_in(attribute: Str) -> List<F64> {
  attribute.replace("(", " ").replace(")", " ").words().list().filter_map(word => word.to_float())
}

test "the drawing has room for every clue, in each size of nest" {
  tab = open_tab("/?nest={each(3, 8, 27, 100)}")
  [left, top, width, height] =
    numbers_in(tab.attribute(css(".board"), "viewBox") else "") else panic("it should have a size")
  for id in 0..tab.count(css(".clue")) {
    [x, y] = numbers_in(tab.attribute(css("#clue-{id}"), "transform") else "")
      else panic("it should have a place")
    expect min(x - left, left + width - x) >= signpost_radius
    expect min(y - top, top + height - y) >= signpost_radius
  }
}

test "an ant swells with each larger number, and goes when it's erased" {
  set_time_limit(120s)
  tab = open_tab("/")
  var last_scale = 0.0
  for drops in 1..=6 {
    enter(tab, 3, drops)
    expect ant_in(tab, 3) == "{drops}"
    expect tab.is_visible(css("#chamber-3 .full")) == (drops == 6)
    style = tab.attribute(css("#chamber-3 .belly"), "style") else ""
    scale = style.cut('(').1?.cut(')').0.to_float() else panic("she should have a size")
    expect scale > last_scale
    last_scale = scale
  }

  tab.click("Erase")
  expect ant_in(tab, 3) == ""
}

test "a clue shows whether it's met or broken" {
  tab = open_tab("/")
  enter(tab, 1, 4)
  expect tab.is_visible("Clue 10 southwest")
  enter(tab, 3, 6)
  expect tab.is_visible("Clue 10 southwest, met")
  expect tab.texts(css(".clue .met")) == ["10"]
  enter(tab, 5, 4)
  expect tab.is_visible("Clue 10 southwest, met")
  enter(tab, 3, 2)
  expect tab.is_visible("Clue 10 southwest, broken")
  expect tab.texts(css(".clue .broken")) == ["10"] and tab.count(css(".clue .met")) == 0
}

test "a passage is dug from each clue to the end of its tunnel" {
  tab = open_tab("/")
  expect tab.count(css(".hollows line")) == 7
  passage = css(".hollows line:nth-child(2)")
  ends = ["x1", "y1", "x2", "y2"].map(name => tab.attribute(passage, name) else "")
  expect ends == ["93", "-161", "-50", "87"]
}

test "the selected chamber's tunnels are tinted as far as their sixes, unless they're traced" {
  tab = open_tab("/")
  expect lit(tab, "tinted") == [0, 1, 2, 3, 6]
  select(tab, 1)
  expect lit(tab, "tinted") == [0, 1, 3, 5]
  enter(tab, 3, 6)
  select(tab, 1)
  expect lit(tab, "tinted") == [0, 1, 3]
  tab.click("Clue 9 east")
  expect lit(tab, "tinted") == [3] and lit(tab, "in_reach") == [0, 1]
  solve_first_nest(tab)
  expect lit(tab, "tinted").is_empty()
}

test "each note has its own place, in two rows of three" {
  tab = open_tab("/")
  note(tab, 0, [1, 3, 5])
  places = ["1", "3", "5"].map(digit => {
    ["x", "y"].map(name => tab.attribute(css(".note", text: digit), name) else "").join(" ")
  })

  expect places == ["-22 -2", "22 -2", "0 27"]
}

test "a screen reader is told each chamber's number or notes" {
  tab = open_tab("/")
  enter(tab, 1, 4)
  note(tab, 4, [5, 2])
  expect tab.name_of(css("#chamber-1")) == "Row 1, chamber 2: 4 drops"
  expect tab.name_of(css("#chamber-4")) == "Row 2, chamber 3: notes 2 5"
}
