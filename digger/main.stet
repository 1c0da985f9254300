// Prints a level's nests, one to a line and the easiest first:
//
//     stet run digger/main.stet -- burrow 19 > site/src/nests/burrow.txt
import random
import /site/src/drops { DropSet }
import /site/src/level { Level }
import /site/src/nest { Nest }
import /site/src/notation { write_nest }
import /site/src/solver { possible_at }
import ./dig { dig }

// Adds up what's still open after each round, in which every clue is read once. So it's low for a
// nest that gives way quickly.
fn difficulty(nest: Nest) -> Int {
  var options = List.filled(nest.chambers.size, DropSet.anything()), open = 0
  loop {
    before = copy options
    for clue in nest.clues {
      for depth, chamber in clue.chambers {
        options[chamber] = options[chamber].shared_with(possible_at(clue, depth, before))
      }
    }

    if options == before { return open }
    open += options.sum(set => set.count() - 1)
  }
}

fn read_arguments() -> (Level, Size)? {
  [name, count] = Env.args() else return none
  (try Level.from_name(name), try Size.of(try count.to_int()))
}

fn main() -> u8 {
  (level, count) = read_arguments() else {
    Log.line("Give a level and a number of nests, as in: burrow 19")
    return 2
  }

  nests = List.filled_by(count, i => {
    var rng = random.stream(level.radius, i)
    dig(level.radius, F64(i) / F64(count), edit rng)
  })

  for nest in nests.sorted_by(difficulty) { Console.print(write_nest(nest)) }
  0
}
