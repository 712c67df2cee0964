// Draws books of every shape, and sends each to a broker with little memory until it's refused.
// Whatever was accepted has to be served, to as many of the costliest clients as are let in, and
// again after a crash.
import net
import random { Rng }
import ./harness { Client, memory, shop }
import ./ledger { Ledger }

const max_topics = 10_000

// ## Books

type Kind = base | fixed | formula

// A formula's terms are topics with names of `term_size`, or else numbers.
data Shape {
  kind: Kind,
  name_size: Int,
  terms: Int,
  term_size: Int? = none,
  is_padded: Bool = false,
  has_limit: Bool = false,
}

fn pick<T: Copy>(edit rng: Rng, choices: [T]) -> T { choices[rng.below(choices.size)] }

fn draw_shape(edit rng: Rng) -> Shape {
  Shape {
    kind: pick<Kind>(edit rng, [:base, :fixed, :formula, :formula, :formula, :formula]),
    name_size: pick(edit rng, [6, 6, 17, 64]),
    terms: pick(edit rng, [1, 5, 17, 33, 50, 50]),
    term_size: pick<Int?>(edit rng, [none, 3, 17, 64]),
    is_padded: rng.chance(0.3),
    has_limit: rng.chance(0.5),
  }
}

fn draw_shapes(edit rng: Rng) -> List<Shape> {
  List.filled_by(rng.between(1, 3), _ => draw_shape(edit rng))
}

fn input(number: Int, size: Int) -> Text { "i{number}".pad_end(size, 'x') }

fn Shape.expression(self) -> Text {
  count = min(@terms, 980 / ((@term_size else 1) + 1))
  sum = List
    .filled_by(count, i => if @term_size is some(size) { input(i, size) } else { "1" })
    .join("+")
  depth = if @is_padded { (980 - sum.size) / 2 } else { 0 }
  "{"(".repeat(depth)}{sum}{")".repeat(depth)}"
}

fn Shape.request(self, name: Str) -> Text {
  match @kind {
    :base => "BASE {name} FROM market QUIET 3600s"
    :fixed => "SET {name} 1"
    :formula => "DEFINE {name} = {@expression()} ROUND up TO 1"
  }
}

// What a broker has accepted of a drawn book. `topics` and `bases` have only the drawn
// topics, which no formula names.
type Accepted { ledger: Ledger = Ledger(), topics: List<Text> = [], bases: Set<Text> = Set() }

// Returns how many topics it defined.
fn Accepted.begin(edit self, edit office: Client) -> Int {
  var lines = shop + ["BASE spot FROM market QUIET 3600s"]
  for (size, count) in [(3, 50), (17, 50), (64, 200)] {
    for i in 0..count {
      lines.push("DEFINE {input(i, size)} = spot ROUND up TO 0.00000001")
    }
  }

  for line in lines { @ledger.make(edit office, line) }
  lines.size
}

fn Accepted.fill(edit self, edit office: Client, shape: Shape, most: Int) {
  while @topics.size < most {
    name = "t{@topics.size}".pad_end(shape.name_size, 'x')
    if not @ledger.offer(edit office, shape.request(name)) { return }
    @topics.push(name)
    if shape.kind is :base { @bases.add(name) }
    limit = "LIMIT {name} 0.00 TO 90000000000.00 JUMP 2.00%"
    if shape.has_limit and not @ledger.offer(edit office, limit) { return }
  }
}

// This frees memory all over the place, and hardly a whole page of it.
fn Accepted.thin_out(edit self, edit office: Client) {
  for at, name in @topics {
    if at % 8 != 0 and not @bases.has(name) { @ledger.make(edit office, "SET {name} 1") }
  }
}

fn write_book(port: net.Port, shapes: [Shape]) -> Accepted {
  var office = Client(port, "office"), accepted = Accepted {}
  most = max_topics - accepted.begin(edit office)
  for shape in shapes {
    accepted.thin_out(edit office)
    accepted.fill(edit office, shape, most)
  }

  if accepted.topics.size < 100 { panic("only {accepted.topics.size} topics were accepted") }
  accepted
}

// ## Serving them

// Half of the counters watch the longest names, and the rest as many topics as they can between
// them. None reads its batches.
fn let_crowd_in(port: net.Port, accepted: Accepted, edit feed: Client) -> List<Client> {
  var crowd = List<Client>()
  while Client.unless_full(port, "counter") is some(counter) { crowd.push(counter) }
  for number in 0..crowd.size {
    var list = List.filled_by(200, i => input(i, 64))
    if number % 2 == 0 {
      for i in 1..min(200, accepted.topics.size) {
        list[i] = accepted.topics[(100 * number + i) % accepted.topics.size]
      }
    }

    crowd[number].ask("WATCH {list.join(" ")}", "OK")
  }

  for tick in 0..100 {
    feed.ask("TICK spot=-{90_000_000_000 + tick}.12345678", "OK")
  }

  crowd
}

// Gives each base topic a level, and then a figure that's suspect if it has a limit.
fn publish_all(accepted: Accepted, edit feed: Client) {
  names = accepted.bases.keys()
  for amount in ["80000000000.12345678", "-80000000000.12345678"] {
    for part in names.chunks(150) {
      feed.ask("TICK {part.map(name => "{name}={amount}").join(" ")}", "OK")
    }
  }
}

fn serve(port: net.Port, edit accepted: Accepted) {
  var office = Client(port, "office"), feed = Client(port, "feed")
  var counter = Client(port, "counter"), idlers = List.filled_by(2, _ => Client(port, "office"))
  var crowd = let_crowd_in(port, accepted, edit feed)
  publish_all(accepted, edit feed)

  // These leave the rest of their lists unread, so that the broker has to hold them.
  for edit idler in idlers { idler.ask("LIST", "OK {accepted.ledger.size()}") }

  _ = office.ask_for_lines("SUSPECTS")

  dropped = accepted.topics.pop() else panic("there are topics")
  accepted.bases.swap_remove(dropped)
  accepted.ledger.make(edit office, "DROP {dropped}")
  accepted.ledger.make(edit office, "SET margin 0.02")
  office.ask("DEFINE gold.24k = gold.22k ROUND up TO 1", "ERR cycle gold.22k gold.24k")
  accepted.ledger.expect_listed(edit office)

  feed.ask("TICK gold.usd=2650.25 usd.inr=83.4125", "OK")
  counter.ask("WATCH gold.22k", "OK")
  counter.expect_batch(["RATE gold.22k 7045.00"])
  feed.ask("TICK gold.usd=2651", "OK")
  counter.expect_batch(["RATE gold.22k 7047.00"])
  crowd.clear()
}

fn try_book(size: Setting, shapes: [Shape]) {
  Log.line("trying {size} with {shapes}")
  var accepted = Accepted {}
  harness.with_new_broker(memory(size), port => {
    accepted = write_book(port, shapes)
    serve(port, edit accepted)
  }, is_killed: true)

  harness.with_saved_data(memory(size), port => serve(port, edit accepted))
}

// To try other books, set SEED to a number.
fn main() {
  var rng = random.new(Env.get("SEED")?.to_u64() else 1)
  for _ in 0..3 { try_book("16M", draw_shapes(edit rng)) }
  for _ in 0..3 { try_book("32M", draw_shapes(edit rng)) }
  try_book("44M", draw_shapes(edit rng))

  // None of these can reuse the memory that the one before it freed.
  numbers = Shape { kind: :formula, name_size: 6, terms: 50 }
  try_book("32M", [
    numbers,
    Shape { ..numbers, term_size: 64 },
    Shape { ..numbers, terms: 1, is_padded: true },
  ])
}
