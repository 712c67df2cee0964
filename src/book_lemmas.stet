// Lemmas that show when a set of definitions is sound.
part of books

// Along a cycle the ranks would keep falling, and so could never come round.
proof fn what_is_ranked_is_sound(all: Map<Name, Definition>, ranks: [Size]) {
  require ranks.size == all.size, has_inputs_first(all, ranks)
  claim is_sound(SpecMap.of(all))

  prove every members: List<Name> { not is_cycle(SpecMap.of(all), members) } by {
    has_no_cycle(all, ranks, members)
  }
}

spec fn rank_of(all: Map<Name, Definition>, ranks: [Size], name: Name) -> Int {
  ranks.get(all.position(name) else 0) else 0
}

proof fn an_input_comes_first(all: Map<Name, Definition>, ranks: [Size], user: Name, input: Name) {
  require ranks.size == all.size, has_inputs_first(all, ranks)
  claim if names_input(SpecMap.of(all), user, input) {
    all.has(input) and rank_of(all, ranks, input) < rank_of(all, ranks, user)
  }
}

proof fn has_no_cycle(all: Map<Name, Definition>, ranks: [Size], members: [Name]) {
  require ranks.size == all.size, has_inputs_first(all, ranks)
  claim not is_cycle(SpecMap.of(all), members)

  if is_cycle(SpecMap.of(all), members) {
    // Each member names the next, which therefore has a lower rank.
    prove every i in 1..members.size {
      rank_of(all, ranks, members[i]) < rank_of(all, ranks, members[i - 1])
    } by {
      an_input_comes_first(all, ranks, members[i - 1], members[i])
    }

    // So the last member has the lowest rank, and yet the first has to come before it.
    an_input_comes_first(all, ranks, members[members.size - 1], members[0])
  }
}

// Leaving definitions out of a sound set can't make a cycle.
pub proof fn a_closed_part_is_sound(
  subset: SpecMap<Name, Definition>,
  whole: SpecMap<Name, Definition>,
) {
  require every name: Name {
    if subset.has(name) { identical(subset.get(name), whole.get(name)) }
  }

  claim if is_sound(whole) and has_every_input(subset) { is_sound(subset) }
}

// Each member of a cycle is named by another, and nothing names a new topic.
pub proof fn a_new_topic_closes_no_cycle(
  all: SpecMap<Name, Definition>,
  name: Name,
  definition: Definition,
) {
  claim if is_sound(all)
      and not all.has(name)
      and every input in definition.inputs() { all.has(input) } {
    is_sound(all.with_entry(name, definition))
  }
}
