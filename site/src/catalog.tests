import codec
import sha256

test "the levels share out the numbers from 1 to 100" {
  ends = Level.all.map(level => (nest_numbers_in(level)[0], nest_numbers_in(level).last() else 0))
  expect ends == [(1, 7), (8, 26), (27, 63), (64, 100)]
}

test "every nest is solved without a guess, and has a six that hides an ant from a clue" {
  puzzle = load(each(1..=nest_count))
  expect puzzle.nest.clues.any(clue => clue.along(puzzle.answer)[..clue.chambers.size - 1].has(6))
}

// The claims about tunnels take it for granted that a place has one thing in it.
test "no chamber or clue shares a place, and each nest is its level's size" {
  nest_number = each(1..=nest_count)
  nest = load(nest_number).nest
  places = nest.chambers + nest.clues.map(clue => clue.mouth.place)
  expect Set.of(places).size == places.size
  expect nest.chambers.map(place => place.ring()).max() == level_of(nest_number).radius
}

test "each nest lists its chambers in reading order" {
  chambers = load(each(1..=nest_count)).nest.chambers
  expect chambers == chambers.sorted_by(place => (place.r, place.q))
}

test "no nest is offered twice" {
  expect Set.of(Level.all.flat_map(level => file_of(level).lines())).size == nest_count
}

// Covers all that a save refers to: a mark goes by its chamber's position in the list, and a strike
// by its clue's id.
fn fingerprint(nest: Nest) -> Text {
  chambers = nest.chambers.map(place => "{place.q},{place.r}")
  clues = nest.clues.map(clue => {
    "{clue.id}:{clue.total}={clue.chambers.map(chamber => "{chamber}").join("+")}"
  })

  codec.hex(sha256.sha256((chambers + clues).join(" "))[..4])
}

// The nests that players' saves and links were made with, ten to a row. If one stops matching, put
// the nest back, and don't change its fingerprint here.
const published = """
  5a56f2a0 7559192c 40cc2ee4 32366323 75116006 5433a762 54035615 1bbfb1ec f7f5f176 e0d3e36e
  7b09977c 46c71409 217e13cf fb0c5501 54f555b9 8450476f b879521c 723ba80c 43db3d30 d883a4bf
  1997d8e9 963f2851 6d89ef3e c42d643c 0feed8e2 d3ca11e9 3517e609 13dc1faa 66cab249 0fa88741
  d084d208 5fd1056c 86aa6c85 cfb27b0b 90f940ba 278db8ca ee551919 1b4d4435 46b96f5b ee4a848a
  676151f0 b2abcfbd af306fac 1eaba00f ea6cc8a0 8b88b04d e59cc5e6 0e6ad706 ea382c24 59cf8c8b
  d7de29ba 1ae50bec a07de6a6 280c0818 a022d63e f38d6b1f 11e4b88b 3a21b64d 0aa78e4d 14f09b1b
  994780c8 01c74639 2209018e eb6a4eb1 9e3207a3 a623dd08 8a09296c a81ef56a 38ef6f01 16bf0621
  d26d54eb ff6a7180 b5a16ae3 5614fb2b 2206df83 7dc8cfd8 3d659ee9 34fa4862 b3e2a57f 58debcef
  4a872c6e ce695d6e 5d3cf6a4 cff9fe0d c4c5fb6d 165ae561 f1dc7410 181ab9cb c47a7fce 19d04787
  2b165605 00bf83f3 2814e684 67101807 3cdf20a8 bc997d28 02b6bc83 2b412a84 92fc27e3 ad148103
  """

test "each number leads to the nest that was published under it" {
  nest_number = each(1..=nest_count)
  expect fingerprint(load(nest_number).nest) == published.words().list()[nest_number - 1]
}
