// The phrases that the page builds from a nest and its marks.
import ./drops { DropSet, Drops, full }
import ./nest { Clue, Nest }
import ./sheet { Mark }
import ./verdict { Verdict, furthest_reach, judge, surely_counted }

pub fn chamber_name(nest: Nest, chamber: Size) -> Text {
  r = nest.chambers[chamber].r
  column = nest.chambers[..chamber].count(place => place.r == r) + 1
  "Row {r - nest.chambers[0].r + 1}, chamber {column}"
}

pub fn contents(mark: Mark) -> Text {
  if mark.number is some(drops) { return drops.with_noun("drop", "drops") }
  if mark.notes.is_empty() { "empty" } else { "notes {joined(mark.notes, " ")}" }
}

pub fn joined(set: DropSet, separator: Str) -> Text {
  set.list().map(drops => "{drops}").join(separator)
}

// Gives "1, 2 or 4", for example.
pub fn series(words: [Text], conjunction: Str) -> Text {
  if words.size < 2 { return words.join("") }
  "{words[..words.size - 1].join(", ")} {conjunction} {words[words.size - 1]}"
}

expect series(["1", "2", "4"], "or") == "1, 2 or 4"

pub fn clue_name(clue: Clue) -> Text { "{clue.total} {clue.mouth.direction.name}" }

pub table verdict_suffix(verdict: Verdict) -> Str {
  :open      => ""
  :met       => ", met"
  :broken(_) => ", broken"
}

// A six in the last chamber has nothing to plug.
fn length_and_plug(numbers: [Drops?]) -> Text {
  reach = furthest_reach(numbers)
  if reach == numbers.size { return "{numbers.size} chambers long." }
  "{numbers.size} chambers long. A 6 plugs the {ordinals[reach - 1]}."
}

// The longest tunnels have nine chambers.
const ordinals: List<Text> = ["1st", "2nd", "3rd", "4th", "5th", "6th", "7th", "8th"]

// The sentence under a clue's list.
pub fn clue_summary(total: Int, numbers: [Drops?]) -> Text {
  stretch = surely_counted(numbers)
  match judge(total, numbers) {
    :open if stretch.is_empty() => length_and_plug(numbers)
    :open => "{stretch.sum()} so far, {total - stretch.sum()} to go."
    :met if stretch.size < numbers.size => "Met. The 6 plugs the rest."
    :met => "Met."
    :broken(:repeats(drops)) => "The {drops} is counted twice."
    :broken(:adds_up_to(sum)) => "The ants add up to {sum}, not {total}."
    :broken(:out_of_reach) => "No combination fits these ants."
  }
}
