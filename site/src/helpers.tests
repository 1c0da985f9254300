// Most page tests play the first nest, whose chambers are numbered like this:
//
//            7sw  10sw
//     9e    0    1    9sw
//         2    3    4
//           5    6    5w
//            9ne  10nw
import test_tabs { BrowserTab, css, open_blank_tab }

pub fn select(tab: BrowserTab, chamber: Int) { tab.click(css("#chamber-{chamber}")) }

pub fn enter(tab: BrowserTab, chamber: Int, drops: Int) {
  select(tab, chamber)
  tab.click("Enter {drops}")
}

pub fn ant_in(tab: BrowserTab, chamber: Int) -> Text {
  tab.texts(css("#chamber-{chamber} .ant")).join("")
}

pub fn note(tab: BrowserTab, chamber: Int, amounts: [Int]) {
  select(tab, chamber)
  tab.click("Notes")
  for drops in amounts { tab.click("Note {drops}") }
  tab.click("Notes")
}

pub fn notes_in(tab: BrowserTab, chamber: Int) -> Text {
  tab.texts(css("#chamber-{chamber} .note")).join("")
}

pub fn all_notes(tab: BrowserTab) -> List<Text> {
  List.filled_by(7, chamber => notes_in(tab, chamber))
}

// What Pencil all writes in the first nest.
pub const first_notes: List<Text> = ["345", "45", "23456", "123456", "45", "1234", "4"]

// What's left of those once a 5 is entered in chamber 0.
pub const notes_with_a_5: List<Text> = ["", "4", "2346", "12346", "45", "1234", "4"]

pub fn strike(tab: BrowserTab, clue: Str, combination: Str) {
  tab.click("Clue {clue}")
  tab.click(css(".traced .combination", text: combination))
}

pub fn selected_id(tab: BrowserTab) -> Text? { tab.attribute(css(".chamber.selected"), "id") }

// Returns the chambers of a nursery nest that are lit in that way.
pub fn lit(tab: BrowserTab, lighting: Str) -> List<Int> {
  [0, 1, 2, 3, 4, 5, 6].filter(chamber => tab.is_visible(css("#chamber-{chamber}.{lighting}")))
}

pub fn solve_first_nest(tab: BrowserTab) {
  for chamber, drops in [5, 4, 2, 6, 5, 1, 4] { enter(tab, chamber, drops) }
}

pub fn nest_name(tab: BrowserTab) -> Text { tab.texts(css("#nest-name")).join("") }

pub fn open_picker(tab: BrowserTab) { tab.click(css("#nest-name")) }

// `cell` is a nest's label in the picker, such as "Nest 2, untouched".
pub fn choose(tab: BrowserTab, cell: Str) {
  open_picker(tab)
  tab.click(cell)
}

pub const save_key = "honeypot-tunnels"

// Gives a tab the save from another browser, and doesn't tell it. A tab misses a save like that
// while its own browser has it frozen.
pub fn copy_save_unheard(from: BrowserTab, to: BrowserTab) {
  to.store(:local, save_key, from.stored(:local, save_key), is_heard: false)
}

// A window's size, in pixels.
pub data Screen { width: Int, height: Int }

pub const narrow_phone = Screen { width: 360, height: 640 }
pub const short_phone = Screen { width: 375, height: 553 }

// This is the size that `open_tab` gives.
pub const desktop = Screen { width: 1280, height: 800 }

pub fn open_phone(screen: Screen, nest: Int = 1, has_touch: Bool = true) -> BrowserTab {
  tab = open_blank_tab()
  if has_touch { tab.add_touch_screen() }
  tab.resize(screen.width, screen.height)
  tab.visit("/?nest={nest}")
  tab
}

// Whether all of the target is inside the window.
pub fn is_in_view(tab: BrowserTab, target: Str, screen: Screen) -> Bool {
  box = tab.bounding_box(target)
  0.0 <= box.x <= F64(screen.width) - box.width and 0.0 <= box.y <= F64(screen.height) - box.height
}
