// A book is a whole set of definitions that has been checked, and put in dependency order.
import graph
import ./definitions { Definition }
import ./names { Name }
import ./rejection { Rejection }

// `inputs` has the position in the book of each topic that the definition names.
pub data Topic { name: Name, definition: Definition, inputs: List<Size> }

pub type Book { pub readonly topics: List<Topic> = [], positions: Map<Name, Size> = Map() }
  // A topic comes after every topic that its formula names.
  claim every at, topic in @topics {
    topic.inputs.size == topic.definition.inputs().size and every i, input in topic.inputs {
      input < at and @topics[input].name == topic.definition.inputs()[i]
    }
  }
  claim every name, at in @positions { at < @topics.size and @topics[at].name == name }
  claim every at, topic in @topics { @positions.get(topic.name) == at }

// Fails if a formula names a topic that isn't defined, or depends on itself.
pub fn Book.of(all: Map<Name, Definition>) -> Book fails Rejection {
  claim if succeeds {
    every topic in result.topics { all.get(topic.name) == topic.definition }
  }

  var book = Book {}
  for name in dependency_order(all) { book.add(name, all[name]) }
  book
}

fn dependency_order(all: Map<Name, Definition>) -> List<Name> fails Rejection {
  var edges = List<(Name, Name)>()
  for name, definition in all {
    for input in definition.inputs() {
      if not all.has(input) { fail Rejection.unknown_topic(input) }
      edges.push((name, input))
    }
  }

  match graph.dependency_order(all.keys(), edges) {
    :sorted(order) => order
    :cycle(members) => fail Rejection.cycle(members)
  }
}

fn Book.add(edit self, name: Name, definition: Definition) {
  require not @positions.has(name)

  var inputs = List<Size>()
  for input in definition.inputs() {
    inputs.push(@positions.get(input) else panic("a topic is added after its inputs"))
  }

  @positions[name] = @topics.size
  @topics.push(Topic { name, definition, inputs })
}

pub fn Book.position(self, name: Name) -> Size? {
  claim if result is some(at) { at < @topics.size and @topics[at].name == name }
  claim if result is none {
    every topic in @topics { topic.name != name }
  }

  @positions.get(name)
}

// Whether each topic on `path` is named in the formula of the one before it.
pub spec fn Book.is_chain(self, path: [Int]) -> Bool {
  (every at in path { 0 <= at < @topics.size }) and every i in 1..path.size {
    @topics[path[i - 1]].definition.inputs().has(@topics[path[i]].name)
  }
}

// However far you follow a formula's inputs, and their inputs, you never come back to it.
pub proof fn no_topic_depends_on_itself(book: Book, path: [Int]) {
  require book.is_chain(path), path.size >= 2
  claim book.topics[path[path.size - 1]].name != book.topics[path[0]].name

  prove every i in 1..path.size { path[i] < path[i - 1] }
}
