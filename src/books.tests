import ./formulas
import ./protocol

// Builds a book from the office's requests, for any module's tests. A later one replaces an
// earlier.
pub fn book_of(requests: [Str]) -> Frozen<Book> {
  var definitions = Map<Name, Definition>(), all_limits = Map<Name, Limit>()
  for request in requests {
    match protocol.parse(request) {
      :change(:define(name, definition)) => definitions[name] = definition
      :change(:limit(name, some(limit))) => all_limits[name] = limit
      else => panic("not a definition or a limit")
    }
  }

  Frozen.of(Book.of(definitions, all_limits))
}

fn derived(expression: Str) -> Definition {
  :derived(Frozen.of(formulas.parse("{expression} ROUND up TO 1")))
}

test "topics are put in dependency order, whatever order they come in" {
  book = Book.of(Map.of_pairs([("a", derived("b + c")), ("b", derived("c")), ("c", :fixed(1))]))
  expect book.topics.map(topic => topic.name) == ["c", "b", "a"]
  expect book.topics[2].inputs == [1, 0]
  expect book.position("b") == 1 and book.position("d") is none
}

test "a formula that names an undefined topic is refused" {
  expect Book.of(Map.of_pairs([("a", derived("b"))])) fails :unknown_topic("b")
}

// Each bit of `links` says whether one of three topics names another, or itself.
test "a set of definitions is refused exactly when one depends on itself" {
  links = each(0..512)
  topics: List<Name> = ["a", "b", "c"]
  var all = Map<Name, Definition>(), reaches = List.filled_by(9, bit => ((links >> bit) & 1) == 1)
  for from, name in topics {
    var expression = "1"
    for to in 0..3 {
      if reaches[3 * from + to] { expression.add(" + {topics[to]}") }
    }

    all[name] = derived(expression)
  }

  for via in 0..3 {
    for pair in 0..9 {
      if reaches[pair / 3 * 3 + via] and reaches[3 * via + pair % 3] { reaches[pair] = true }
    }
  }

  if reaches[0] or reaches[4] or reaches[8] {
    expect Book.of(all) fails :cycle(_)
  } else {
    expect Book.of(all).topics.size == 3
  }
}

test "a cycle is found however long it is, and only its members are named" {
  var all = Map<Name, Definition>()
  all["outsider"] = derived("t0")
  for number in 0..1_000 { all["t{number}"] = derived("t{(number + 1) % 1_000}") }
  expect Book.of(all) fails :cycle(members) and members.size == 1_000

  all["t999"] = :fixed(1)
  expect Book.of(all).position("outsider") == 1_000
}
