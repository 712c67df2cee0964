// Lemmas that show when a set of definitions is sound.
part of books

// Along a cycle the positions in the book would keep falling, and so could never come round.
proof fn a_book_is_sound(book: Book, all: SpecMap<Name, Definition>) {
  require book.has_exactly(all)
  claim is_sound(all)

  prove every members: List<Name> { not is_cycle(all, members) } by {
    has_no_cycle(book, all, members)
  }
}

spec fn Book.rank(self, name: Name) -> Int { @positions.get(name) else 0 }

proof fn an_input_comes_first(book: Book, all: SpecMap<Name, Definition>, user: Name, input: Name) {
  require book.has_exactly(all)
  claim if names_input(all, user, input) { all.has(input) and book.rank(input) < book.rank(user) }
}

proof fn has_no_cycle(book: Book, all: SpecMap<Name, Definition>, members: [Name]) {
  require book.has_exactly(all)
  claim not is_cycle(all, members)

  if is_cycle(all, members) {
    prove every i in 1..members.size { book.rank(members[i]) < book.rank(members[i - 1]) } by {
      an_input_comes_first(book, all, members[i - 1], members[i])
    }

    // So the last member is the earliest in the book, and yet the first has to come before it.
    an_input_comes_first(book, all, members[members.size - 1], members[0])
  }
}

// Leaving definitions out of a sound set can't make a cycle.
pub proof fn a_closed_part_is_sound(
  subset: SpecMap<Name, Definition>,
  whole: SpecMap<Name, Definition>,
) {
  require every name: Name {
    if subset.has(name) { identical(subset.get(name), whole.get(name)) }
  }

  claim if is_sound(whole) and has_every_input(subset) { is_sound(subset) }
}

// Each member of a cycle is named by another, and nothing names a new topic.
pub proof fn a_new_topic_closes_no_cycle(
  all: SpecMap<Name, Definition>,
  name: Name,
  definition: Definition,
) {
  claim if is_sound(all)
      and not all.has(name)
      and every input in definition.inputs() { all.has(input) } {
    is_sound(all.with_entry(name, definition))
  }
}
