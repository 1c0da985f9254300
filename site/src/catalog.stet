// The hundred nests that the page offers. digger/main.stet wrote the files in nests/.
//
// Saved games and links refer to a nest by its number, so don't reorder or replace them.
// catalog.tests has a fingerprint of each.
import ./drops { Drops }
import ./level { Level }
import ./nest { Nest }
import ./notation { read_nest }
import ./solver { solve }

pub const nest_count = 100

pub type NestNumber = Int where 1 <= it <= nest_count

const nursery: Str = embed "nests/nursery.txt"
const burrow: Str = embed "nests/burrow.txt"
const colony: Str = embed "nests/colony.txt"
const queendom: Str = embed "nests/queendom.txt"

table file_of(level: Level) -> Str {
  :nursery  => nursery
  :burrow   => burrow
  :colony   => colony
  :queendom => queendom
}

pub fn nest_numbers_in(level: Level) -> List<NestNumber> {
  earlier = Level.all[..Int(level)].sum(it => file_of(it).lines().size)
  List.filled_by(file_of(level).lines().size, i => earlier + i + 1)
}

pub fn level_of(nest_number: NestNumber) -> Level {
  Level.all.first_where(level => nest_numbers_in(level).has(nest_number))
    else panic("a nest is missing")
}

// The page can only open a nest that has exactly one answer.
pub type Puzzle { pub readonly nest: Nest, pub readonly answer: List<Drops> }
  claim @nest.is_solved_by(@answer)
  claim every other: List<Drops> {
    if @nest.is_solved_by(other) { other == @answer }
  }

pub fn load(nest_number: NestNumber) -> Puzzle {
  level = level_of(nest_number)
  line = file_of(level).lines()[nest_number - nest_numbers_in(level)[0]]
  nest = read_nest(line) else panic("a nest is misspelled")
  answer = solve(nest) else panic("a nest can't be solved")
  Puzzle { nest, answer }
}
