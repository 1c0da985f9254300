// The phrases that the page builds from a nest and its marks.
import ./drops { DropSet }
import ./nest { Clue, Nest }
import ./sheet { Mark }
import ./verdict { Verdict }

pub fn chamber_name(nest: Nest, chamber: Size) -> Text {
  r = nest.chambers[chamber].r
  column = nest.chambers[..chamber].count(place => place.r == r) + 1
  "Row {r - nest.chambers[0].r + 1}, chamber {column}"
}

pub fn contents(mark: Mark) -> Text {
  if mark.number is some(drops) { return drops.with_noun("drop", "drops") }
  if mark.notes.is_empty() { "empty" } else { "notes {joined(mark.notes, " ")}" }
}

pub fn joined(set: DropSet, separator: Str) -> Text {
  set.list().map(drops => "{drops}").join(separator)
}

pub fn clue_name(clue: Clue) -> Text { "{clue.total} {clue.mouth.direction.name}" }

pub table verdict_suffix(verdict: Verdict) -> Str {
  :open      => ""
  :met       => ", met"
  :broken(_) => ", broken"
}
