import test_tabs { css, open_tab }
import ./helpers {
  ant_in, copy_save_unheard, enter, nest_name, note, notes_in, open_picker, save_key,
  solve_first_nest,
}

with test_tabs

test "a solved nest is counted once, and leads to the next" {
  tab = open_tab("/")
  solve_first_nest(tab)
  expect tab.is_visible("The larder is full!")
  enter(tab, 2, 3)
  expect not tab.is_visible("The larder is full!")
  enter(tab, 2, 2)
  expect tab.texts(css(".finish p"))
    == ["7 ants hold 27 drops for the dry season. You've solved 1 of 100 nests."]
  tab.click("Next nest")
  expect nest_name(tab) == "Nursery · 2" and tab.address() == "/?nest=2"
  expect tab.count(css(".chamber .ant")) == 0 and tab.is_disabled("Undo")
}

test "the last nest to be solved leads to no other" {
  others = List.filled_by(99, i => "{i + 2}").join(",")
  tab = open_tab("/")
  tab.store(:local, save_key, `{"solved":[` + others + "]}")
  solve_first_nest(tab)
  expect tab.has_text(css(".finish"), "You've solved 100 of 100 nests.")
  expect not tab.is_visible("Next nest")
}

test "a nest isn't solved by notes, or by being full" {
  tab = open_tab("/")
  for chamber, drops in [5, 4, 2, 6, 5, 1] { enter(tab, chamber, drops) }
  note(tab, 6, [4])
  expect not tab.is_visible("The larder is full!")
  enter(tab, 6, 3)
  expect not tab.is_visible("The larder is full!")
  open_picker(tab)
  expect tab.is_visible("0 of 100 solved") and tab.is_visible("Nest 1, started")
}

test "a later visit goes on from the nest that was last played" {
  tab = open_tab("/?nest=8")
  enter(tab, 1, 6)
  note(tab, 2, [1, 4])
  tab.visit("/")
  expect nest_name(tab) == "Burrow · 8" and ant_in(tab, 1) == "6" and notes_in(tab, 2) == "14"
}

// This is how the first release wrote a save. Players have saves like it, so don't bring it up to
// date.
const first_release_save = `{"sheets":[[2,{"marks":[{"number":3,"notes":{"bits":0}},`
  + `{"notes":{"bits":21}},{"notes":{"bits":38}},{"notes":{"bits":56}},`
  + `{"notes":{"bits":0}},{"notes":{"bits":0}},{"number":6,"notes":{"bits":0}}],`
  + `"strikes":[{"clue":2,"set":{"bits":36}}]}]],"solved":[1],"last_played":2}`

test "a save from the first release still means what it did" {
  tab = open_tab("/")
  tab.store(:local, save_key, first_release_save)
  tab.reload()
  expect nest_name(tab) == "Nursery · 2" and ant_in(tab, 0) == "3" and ant_in(tab, 6) == "6"
  expect [1, 2, 3].map(chamber => notes_in(tab, chamber)) == ["135", "236", "456"]
  tab.click("Clue 9 east")
  expect tab.texts(css(".traced .combination[aria-pressed=true]")) == ["3 6"]
  open_picker(tab)
  expect tab.is_visible("Nest 1, solved") and tab.is_visible("Nest 2, started")
}

test "a link to no nest opens the first" {
  wanted = each("0", "101", "ant", "")
  expect nest_name(open_tab("/?nest={wanted}")) == "Nursery · 1"
}

test "a damaged save gives a blank nest that can be played" {
  // The last of these can be read, but has too few marks for its nest.
  damaged = each(
    "nonsense",
    `{"sheets":{"1":{"marks":[{"number":3}]}}}`,
    `{"sheets":[[1,{"marks":[{"number":3}]}]]}`,
  )
  tab = open_tab("/")
  tab.store(:local, save_key, damaged)
  tab.reload()
  enter(tab, 6, 2)
  expect tab.texts(css(".chamber .ant")) == ["2"]
}

test "two tabs share a nest, and neither can undo the other's work" {
  (first, second) = (open_tab("/"), open_tab("/"))
  enter(first, 0, 5)
  enter(second, 1, 4)
  expect ant_in(first, 1) == "4" and ant_in(second, 0) == "5"
  expect first.is_disabled("Undo")
}

test "two tabs on different nests each keep their own marks" {
  (first, second) = (open_tab("/?nest=1"), open_tab("/?nest=2"))
  for chamber in 0..2 {
    enter(first, chamber, 5)
    enter(second, chamber, 3)
  }

  first.reload()
  second.reload()
  expect first.texts(css(".chamber .ant")) == ["5", "5"]
  expect second.texts(css(".chamber .ant")) == ["3", "3"]
}

test "a restart can still be undone after another tab has played in another nest" {
  (first, second) = (open_tab("/?nest=1"), open_tab("/?nest=2"))
  enter(first, 0, 5)
  first.click("Restart")
  first.click("Clear the nest")
  first.click("Hint")
  enter(second, 0, 3)
  expect first.is_enabled("Undo") and first.is_visible(css(".hint"))
  first.click("Undo")
  expect ant_in(first, 0) == "5" and ant_in(second, 0) == "3"
}

test "a tab that missed another's save doesn't erase that tab's marks" {
  (button, ants) = each(("Enter 2", "2 6"), ("Undo", "5 6"), ("Redo", "5 6"), ("Fill it in", "5 6"))
  (tab, other) = (open_tab("/"), open_tab("/", browser: "other"))
  for drops in [5, 3] { enter(tab, 0, drops) }
  tab.click("Undo")
  if button == "Fill it in" { tab.click("Hint") }

  enter(other, 0, 5)
  enter(other, 3, 6)
  copy_save_unheard(other, tab)
  tab.click(button)
  tab.reload()
  expect tab.texts(css(".chamber .ant")).join(" ") == ants
}

test "the game goes on when the browser has no room to save it" {
  tab = open_tab("/")
  tab.set_storage_full(true)
  solve_first_nest(tab)
  expect tab.is_visible("The larder is full!")
}

test "moves that couldn't be saved aren't lost to an older save" {
  tab = open_tab("/")
  enter(tab, 0, 5)
  tab.set_storage_full(true)
  for (chamber, drops) in [(1, 4), (2, 2), (3, 1)] { enter(tab, chamber, drops) }
  tab.click("Undo")
  tab.set_storage_full(false)
  enter(tab, 4, 5)
  tab.reload()
  expect tab.texts(css(".chamber .ant")) == ["5", "4", "2", "5"]
}
