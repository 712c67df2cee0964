// A book is a whole set of definitions that has been checked, and put in dependency order.
part book_lemmas

import graph
import ./definitions { Definition }
import ./limits { Limit }
import ./names { Name }
import ./rejection { Rejection }

// `inputs` has the position in the book of each topic that the definition names.
pub data Topic { name: Name, definition: Definition, inputs: List<Size>, limit: Limit? }

// The parts are frozen, so that a book shares them with the one that it was patched from.
pub type Book {
  pub readonly topics: List<Frozen<Topic>> = [],
  positions: Frozen<Map<Name, Size>> = Frozen.of(Map()),
}
  // A topic comes after every topic that its formula names.
  claim every at, topic in @topics {
    topic.inputs.size == topic.definition.inputs().size and every i, input in topic.inputs {
      input < at and @topics[input].name == topic.definition.inputs()[i]
    }
  }
  claim every name, at in @positions { at < @topics.size and @topics[at].name == name }
  claim every at, topic in @topics { @positions.get(topic.name) == at }

// Fails if a formula names a topic that isn't defined, or depends on itself.
pub fn Book.of(all: Map<Name, Definition>, limits: Map<Name, Limit> = Map()) -> Book
    fails Rejection {
  claim succeeds == is_sound(SpecMap.of(all))
  claim if succeeds { result.has_exactly(SpecMap.of(all)) }
  claim if succeeds {
    every topic in result.topics { topic.limit == limits.get(topic.name) }
  }

  claim if fails :cycle(members) { is_cycle(SpecMap.of(all), members) }

  // The positions are frozen last, since in a connection's task each edit after that would copy
  // them.
  var topics = List<Frozen<Topic>>(), positions = Map<Name, Size>()
  for node in dependency_order(all) {
    invariant every topic in topics {
      identical(all.get(topic.name), some(topic.definition))
        and topic.limit == limits.get(topic.name)
    }

    invariant every known, at in positions { at < topics.size and topics[at].name == known }
    invariant every at, topic in topics { positions.get(topic.name) == at }

    name = all.key_at(node)
    if positions.has(name) { panic("the order has each topic once") }
    definition = all[name]
    inputs =
      find_inputs(definition, positions, topics.size) else panic("a topic comes after its inputs")
    positions[name] = topics.size
    topics.push(Frozen.of(Topic { name, definition, inputs, limit: limits.get(name) }))
  }

  book = Book { topics, positions: Frozen.of(positions) }
  if book.topics.size != all.size { panic("the order has every topic") }
  proof pigeonhole(book.topics, topic => topic.name, SpecMap.of(all).keys())
  book
}

// Returns the topics' positions in `all`, with each after those that its formula names. It fails as
// `Book.of` does, and takes far less memory.
//
// The graph library's answer is checked on every call. A wrong order or a false cycle would be a
// panic, and never a wrong book or a wrong refusal.
pub fn dependency_order(all: Map<Name, Definition>) -> List<u32> fails Rejection {
  claim succeeds == is_sound(SpecMap.of(all))
  claim if fails :cycle(members) { is_cycle(SpecMap.of(all), members) }

  var needs = graph.Graph()
  for _, definition in all {
    for input in definition.inputs() {
      needs.add(all.position(input) else fail Rejection.unknown_topic(input))
    }

    needs.end_node()
  }

  order = needs.reverse_toposort() catch cycle {
    members: List<Name> = cycle.nodes.map(node => copy all.key_at(node))
    if not goes_round(all, members) { panic("each member of a cycle names the next") }
    fail Rejection.cycle(members)
  }

  var ranks = List<Size>.filled(all.size, 0)
  for rank, node in order { ranks[node] = rank }
  if not has_inputs_first(all, ranks) { panic("a topic comes after its inputs") }
  proof what_is_ranked_is_sound(all, ranks)
  order
}

// `ranks` goes by position in `all`.
fn has_inputs_first(all: Map<Name, Definition>, ranks: [Size]) -> Bool {
  every user in 0..all.size {
    all.value_at(user)
      .inputs()
      .all(input => { all.position(input) is some(at) and ranks[at] < ranks[user] })
  }
}

fn goes_round(all: Map<Name, Definition>, members: [Name]) -> Bool {
  claim result == is_cycle(SpecMap.of(all), members)

  not members.is_empty() and every i in 0..members.size {
    all.get(members[i]) is some(user) and user.inputs().has(members.get(i + 1) else members[0])
  }
}

// Returns the positions of the definition's inputs, if they all come before `at`.
fn find_inputs(definition: Definition, positions: Map<Name, Size>, at: Size) -> List<Size>? {
  claim if result is some(found) {
    found.size == definition.inputs().size and every i, position in found {
      position < at and positions.get(definition.inputs()[i]) == position
    }
  }

  var inputs = List<Size>()
  for input in definition.inputs() {
    position = try positions.get(input)
    if position >= at { return none }
    inputs.push(position)
  }

  inputs
}

// Replaces a topic where it stands, or adds one at the end. Returns none unless its inputs all come
// before that place.
pub fn Book.with_topic(self, name: Name, definition: Definition, limit: Limit?) -> Book? {
  claim if result is some(book) {
    every other: Name { book.has(other) == (other == name or @has(other)) }
  }

  claim if result is some(book) {
    every at, topic in book.topics {
      if topic.name == name {
        identical(topic.definition, definition) and topic.limit == limit
      } else {
        at < @topics.size and identical(topic, @topics[at])
      }
    }
  }

  at = @position(name) else @topics.size
  inputs = try find_inputs(definition, @positions, at)
  topic = Frozen.of(Topic { name, definition, inputs, limit })
  var book = copy self
  if at == @topics.size {
    book.positions.edit_value(positions => positions[name] = at)
    book.topics.push(topic)
  } else {
    book.topics[at] = topic
  }

  book
}

pub fn Book.position(self, name: Name) -> Size? {
  claim if result is some(at) { at < @topics.size and @topics[at].name == name }
  claim if result is none {
    every topic in @topics { topic.name != name }
  }

  @positions.get(name)
}

// ## What the claims mean

// A set of definitions is sound if its formulas name only topics that it has, and form no cycle.
pub spec fn is_sound(all: SpecMap<Name, Definition>) -> Bool {
  has_every_input(all) and every members: List<Name> { not is_cycle(all, members) }
}

pub spec fn has_every_input(all: SpecMap<Name, Definition>) -> Bool {
  every user: Name {
    every input: Name {
      if names_input(all, user, input) { all.has(input) }
    }
  }
}

// Whether each member's formula names the next, and the last one's names the first.
pub spec fn is_cycle(all: SpecMap<Name, Definition>, members: [Name]) -> Bool {
  not members.is_empty()
    and names_input(all, members[members.size - 1], members[0])
    and every i in 1..members.size { names_input(all, members[i - 1], members[i]) }
}

pub spec fn names_input(all: SpecMap<Name, Definition>, user: Name, input: Name) -> Bool {
  all.get(user) is some(:derived(formula)) and formula.inputs.has(input)
}

pub spec fn Book.has(self, name: Name) -> Bool { @positions.has(name) }

// Whether the book has all of these definitions, and no others.
pub spec fn Book.has_exactly(self, all: SpecMap<Name, Definition>) -> Bool {
  (every topic in @topics { identical(all.get(topic.name), some(topic.definition)) })
    and every name: Name {
      if all.has(name) { @positions.has(name) }
    }
}

// Whether each topic on `path` is named in the formula of the one before it.
pub spec fn Book.is_chain(self, path: [Int]) -> Bool {
  (every at in path { 0 <= at < @topics.size }) and every i in 1..path.size {
    @topics[path[i - 1]].definition.inputs().has(@topics[path[i]].name)
  }
}

// However far you follow a formula's inputs, and their inputs, you never come back to it.
pub proof fn no_topic_depends_on_itself(book: Book, path: [Int]) {
  require book.is_chain(path), path.size >= 2
  claim book.topics[path[path.size - 1]].name != book.topics[path[0]].name

  prove every i in 1..path.size { path[i] < path[i - 1] }
}
