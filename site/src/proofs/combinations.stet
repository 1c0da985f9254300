// The lemmas that tie `can_arrange` to the ways of filling a tunnel.
part of combinations

proof fn a_counted_stretch_can_be_arranged(ants: [Drops], options: [DropSet], set: DropSet) {
  require obeys(ants, options) and are_distinct(counted(ants)) and is_made_of(counted(ants), set)
  claim can_arrange(set, options) and set.total() == counted(ants).sum()

  if ants.size > 0 and ants[0] != full {
    a_counted_stretch_can_be_arranged(ants[1..], options[1..], set.minus(ants[0]))
  }
}

proof fn nothing_impossible_is_listed(set: DropSet, total: Int, options: [DropSet]) {
  require leaves_a_choice(options) and combinations(total, options).has(set)
  claim has_a_filling(set, total, options)

  ants = filling(set, options)
  an_arranged_set_is_counted(set, options)
  a_counted_stretch_can_be_arranged(ants, options, set)
}

// Arranges the set's amounts as the counted stretch, and puts anything that's possible behind them.
spec fn filling(set: DropSet, options: [DropSet]) -> [Drops] {
  claim result.size == options.size
  claim if leaves_a_choice(options) { obeys(result, options) }

  if options.is_empty() { return [] }
  first = leader(set, options)
  [first] + filling(set.minus(first), options[1..])
}

spec fn can_lead(first: Drops, set: DropSet, options: [DropSet]) -> Bool {
  rest = set.minus(first)
  options.size > 0
    and set.has(first)
    and options[0].has(first)
    and if first == full { rest.is_empty() } else { can_arrange(rest, options[1..]) }
}

spec fn leader(set: DropSet, options: [DropSet]) -> Drops {
  require options.size > 0
  claim if not options[0].is_empty() { options[0].has(result) }
  claim if can_arrange(set, options) { can_lead(result, set, options) }

  amounts.first_where(drops => can_lead(drops, set, options))
    else amounts.first_where(drops => options[0].has(drops))
    else full
}

proof fn an_arranged_set_is_counted(set: DropSet, options: [DropSet]) {
  require can_arrange(set, options)
  claim are_distinct(counted(filling(set, options)))
  claim is_made_of(counted(filling(set, options)), set)

  if options.size > 0 and leader(set, options) != full {
    first = leader(set, options)
    an_arranged_set_is_counted(set.minus(first), options[1..])
    prove counted(filling(set, options))
      == [first] + counted(filling(set.minus(first), options[1..]))
  }
}
