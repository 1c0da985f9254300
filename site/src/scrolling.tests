import random { Rng }
import test_tabs { BoundingBox, BrowserTab, css, open_tab }
import ./catalog { load }
import ./helpers {
  Screen, choose, desktop, is_in_view, narrow_phone, notes_in, open_phone, select, selected_id,
  short_phone, solve_first_nest,
}

with test_tabs

const to_the_foot = 5000.0

fn scroll(tab: BrowserTab, distance: F64) { tab.scroll_by(css(".page"), 0.0, distance) }

fn nest_and_pad(tab: BrowserTab) -> List<BoundingBox> {
  tab.bounding_boxes(css(".board, .numbers"))
}

test "at the foot of the page, the pad stays put through two notes and a selection" {
  set_time_limit(120s)
  tab = open_phone(narrow_phone)
  select(tab, 3)
  tab.click("Notes")
  scroll(tab, to_the_foot)
  (places, two) = (nest_and_pad(tab), tab.bounding_box("Note 2"))
  expect tab.bounding_box(css("h1")).y < -100.0
  tab.tap("Note 1")
  expect tab.bounding_box("Note 2") == two
  tab.tap("Note 2")
  expect notes_in(tab, 3) == "12"
  tab.tap(css("#chamber-2"))
  expect selected_id(tab) == "chamber-2" and nest_and_pad(tab) == places
}

test "the pad stays put when a key, or a button that then goes, shortens the page" {
  set_time_limit(120s)
  tab = open_phone(narrow_phone)
  tab.tap("Hint")
  scroll(tab, to_the_foot)
  places = nest_and_pad(tab)
  if each(false, true) { tab.press("4") } else { tab.tap("Fill it in") }
  expect tab.count(css(".chamber .ant")) == 1 and nest_and_pad(tab) == places
}

// Something that selects a chamber, or changes marks or strikes.
fn any_control(tab: BrowserTab, edit rng: Rng) -> Text {
  css(match rng.below(8) {
    0..=2 => "#chamber-{rng.below(tab.count(css(".chamber")))}"
    3 => "#clue-{rng.below(tab.count(css(".clue")))}"
    4..=5 => ".numbers button:nth-child({1 + rng.below(6)})"
    6 => ".actions button:nth-child({1 + rng.below(4)}):enabled"
    else => ".clue-row:first-child .combination:first-child"
  })
}

test "however the page is scrolled, no selection, mark or strike moves the nest or the pad" {
  set_time_limit(5m)
  (width, height, nest) = each(
    (360, 640, 1),
    (375, 553, 100),
    (844, 390, 30),
    (932, 430, 100),
    (900, 540, 100),
    (1280, 600, 6),
  )
  screen = Screen { width, height }
  tab = open_phone(screen, nest: nest)
  var rng = random.new(nest), taps = 0
  for _ in 0..6 {
    scroll(tab, to_the_foot)
    if rng.below(2) == 0 { scroll(tab, -F64(rng.below(400))) }
    places = nest_and_pad(tab)
    for _ in 0..8 {
      control = any_control(tab, edit rng)
      if tab.count(control) == 0 or not is_in_view(tab, control, screen) { continue }
      tab.tap(control)
      taps += 1
      expect nest_and_pad(tab) == places
    }
  }

  expect taps >= 8
}

test "on a short phone, a hint and its chamber are in view" {
  set_time_limit(120s)
  tab = open_phone(short_phone)
  tab.tap("Hint")
  for part in [css(".hint p"), "Fill it in", css("#chamber-6")] {
    expect is_in_view(tab, part, short_phone)
  }
}

test "a double tap on Hint enters no number, wherever on the button it lands" {
  set_time_limit(120s)
  tab = open_phone(short_phone)
  hint = tab.bounding_box("Hint")
  tab.point_at("Hint", hint.width * each(0.5, 0.9), hint.height * each(0.5, 0.9))
  tab.double_click("Hint")
  expect tab.count(css(".chamber .ant")) == 0 and is_in_view(tab, "Fill it in", short_phone)
}

test "on a wide screen, Hint scrolls nothing" {
  set_time_limit(120s)
  tab = open_tab("/?nest={each(1, 100)}")
  places = nest_and_pad(tab)
  tab.click("Hint")
  expect is_in_view(tab, css(".hint"), desktop) and nest_and_pad(tab) == places
}

test "on a phone, the finish is in view" {
  set_time_limit(120s)
  screen = each(short_phone, narrow_phone)
  tab = open_phone(screen)
  solve_first_nest(tab)
  expect is_in_view(tab, css(".finish h2", text: "The larder is full!"), screen)
  expect is_in_view(tab, "Next nest", screen)
}

// Whether the target is so near the top or the foot of the window that less scrolling would cut it.
fn is_at_an_edge(tab: BrowserTab, target: Str, screen: Screen) -> Bool {
  box = tab.bounding_box(target)
  min(box.y, F64(screen.height) - box.y - box.height) < 8.0
}

test "from any scroll, a press shows all of its message, and scrolls no further than it needs to" {
  set_time_limit(5m)
  (width, height, nest) =
    each((375, 553, 1), (375, 553, 100), (360, 640, 100), (844, 390, 8), (932, 430, 100))
  screen = Screen { width, height }
  tab = open_phone(screen, nest: nest)
  var rng = random.new(nest)
  answer = load(nest).answer
  for chamber in 1..answer.size {
    for key in ["right", "{answer[chamber]}"] { tab.press(key) }
  }

  // Only the first chamber is left, which is the furthest from the messages.
  presses = [
    ("p", "Pencil in", ".refusal"),
    ("h", "Hint", ".hint"),
    ("h", "Hint", ".hint"),
    ("{answer[0]}", "Fill it in", ".finish"),
    ("a", "Pencil all", ".refusal"),
    ("ctrl+z", "Undo", ""),
    ("ctrl+y", "Redo", ".finish"),
    ("ctrl+z", "Undo", ""),
  ]

  for round in 0..3 {
    tab.press("right")
    for (key, button, message) in presses {
      scroll(tab, -to_the_foot)
      if round > 0 { scroll(tab, F64(rng.below(600))) }
      places = nest_and_pad(tab)
      if round < 2 and is_in_view(tab, button, screen) { tab.tap(button) } else { tab.press(key) }
      if message == "" { continue }
      var shown: List<Text> = [css(message)]
      if message == ".hint" and width < height { shown.push(css("#chamber-0")) }
      expect shown.all(part => is_in_view(tab, part, screen))
      expect nest_and_pad(tab) == places or shown.any(part => is_at_an_edge(tab, part, screen))
    }
  }
}

test "a finish is scrolled to when a press brings it up, and at no other time" {
  set_time_limit(120s)
  tab = open_phone(short_phone)
  places = nest_and_pad(tab)
  solve_first_nest(open_tab("/"))
  expect tab.is_visible(css(".finish")) and nest_and_pad(tab) == places
  tab.reload()
  expect nest_and_pad(tab) == places
  scroll(tab, to_the_foot)
  at_the_foot = nest_and_pad(tab)
  tab.tap(css(".clue-row:last-child .combination"))
  expect tab.is_enabled("Undo") and nest_and_pad(tab) == at_the_foot
  for cell in ["Nest 2, untouched", "Nest 1, solved"] { choose(tab, cell) }
  expect is_in_view(tab, css(".finish"), short_phone)
}
