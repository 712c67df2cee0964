// Sends brokers with little memory a book that's too large for it. Each has to refuse the rest in
// time to go on selling, also after a crash.
import net
import ./harness { Client, memory, shop }
import ./ledger { Ledger }

const formula_count = 9_944

fn publish_first_figures(port: net.Port) -> Client {
  var feed = Client(port, "feed")
  feed.ask("TICK gold.usd=2650.25 usd.inr=83.4125", "OK")
  feed
}

// Returns a counter that's watching gold.22k.
fn open_shop(port: net.Port, edit ledger: Ledger, edit office: Client) -> Client {
  for line in shop { ledger.make(edit office, line) }
  _ = publish_first_figures(port)
  watching(port, "gold.22k", ["RATE gold.22k 7148.00"])
}

fn watching(port: net.Port, topics: Str, rows: [Text]) -> Client {
  var counter = Client(port, "counter")
  counter.ask("WATCH {topics}", "OK")
  counter.expect_batch(rows)
  counter
}

fn send_wide_book(edit ledger: Ledger, edit office: Client, at_least: Int) {
  inputs = List.filled_by(50, i => "input.topic.{i.zero_pad(3)}")
  for input in inputs { ledger.make(edit office, "SET {input} 1") }
  for i in 0..formula_count {
    if not ledger.offer(edit office, "DEFINE f.{i} = {inputs.join(" + ")} ROUND up TO 1") {
      if i < at_least { panic("only {i} formulas were accepted") }
      return
    }
  }
}

fn sell_before_crash(port: net.Port, edit ledger: Ledger, at_least: Int, replaces: Bool) {
  var office = Client(port, "office"), feed = Client(port, "feed")
  var counter = open_shop(port, edit ledger, edit office)
  if replaces {
    for i in 0..formula_count { ledger.make(edit office, "SET f.{i} 1") }
  }

  send_wide_book(edit ledger, edit office, at_least)
  ledger.expect_listed(edit office)
  ledger.make(edit office, "DROP f.0")
  feed.ask("TICK gold.usd=2651", "OK")
  counter.expect_batch(["RATE gold.22k 7150.00"])
  ledger.make(edit office, "SET margin 0.02")
  counter.expect_batch(["RATE gold.22k 7047.00"])
  _ = watching(port, "gold.24k f.7", ["RATE gold.24k 7535.95", "RATE f.7 50.00"])
}

fn sell_after_crash(port: net.Port, edit ledger: Ledger) {
  var office = Client(port, "office"), feed = publish_first_figures(port)
  var counter = watching(port, "gold.22k f.7", ["RATE gold.22k 7045.00", "RATE f.7 50.00"])
  ledger.expect_listed(edit office)
  ledger.make(edit office, "DROP f.1")
  feed.ask("TICK gold.usd=2651", "OK")
  counter.expect_batch(["RATE gold.22k 7047.00", "RATE f.7 50.00"])
}

fn overfill(size: Setting, at_least: Int, replaces: Bool = false) {
  var ledger = Ledger()
  harness.with_new_broker(
    memory(size),
    port => sell_before_crash(port, edit ledger, at_least, replaces),
    is_killed: true,
  )
  harness.with_saved_data(memory(size), port => sell_after_crash(port, edit ledger))
}

fn start_with_too_little() {
  var ledger = Ledger()
  harness.with_new_broker(memory("256M"), port => {
    var office = Client(port, "office")
    _ = open_shop(port, edit ledger, edit office)
    send_wide_book(edit ledger, edit office, formula_count)
  })

  advice = "the saved book needs more memory: set STET_MEMORY to at least 187M"
  for complaint in [harness.complaint(memory("32M")), harness.complaint(memory("186M"))] {
    if not complaint.contains(advice) { panic("the broker didn't say why it won't start") }
  }

  harness.with_saved_data(memory("187M"), port => _ = watching(port, "f.7", ["RATE f.7 50.00"]))
  harness.with_saved_data(memory("256M"), port => {
    var office = Client(port, "office")
    ledger.expect_listed(edit office)
    _ = watching(port, "f.9943", ["RATE f.9943 50.00"])
  })
}

fn fit_short_formulas(port: net.Port) {
  var ledger = Ledger(), office = Client(port, "office"), feed = Client(port, "feed")
  var counter = open_shop(port, edit ledger, edit office)
  office.load(harness.limited_items())
  _ = office.list(harness.full_list_size)
  _ = watching(port, "item.7", ["RATE item.7 62195.00"])
  office.ask("DROP item.0", "OK")
  feed.ask("TICK gold.usd=2651", "OK")
  counter.expect_batch(["RATE gold.22k 7150.00"])
}

// Returns how many were accepted. All of the names are equally long, so that can't depend on whose
// lines come first.
fn race_to_fill(office_count: Int) -> Int {
  var accepted = 0
  harness.with_new_broker(memory("16M"), port => {
    var offices = List.filled_by(office_count, _ => Client(port, "office"))
    each_sends = 1_200 / office_count
    for number in 0..office_count {
      for i in 0..each_sends {
        offices[number].send("SET {"t{number}.{i}".pad_end(64, 'x')} 1\n")
      }
    }

    for _ in 0..each_sends {
      for edit office in offices {
        match office.line() {
          "OK" => accepted += 1
          "ERR not_saved" => {}
          else => panic("expected OK or ERR not_saved")
        }
      }
    }
  })

  accepted
}

// A mistake gets its own error however full the book is, and a `DROP` makes room.
fn fill_and_make_room(port: net.Port) {
  var office = Client(port, "office"), ledger = Ledger(), count = 0
  while ledger.offer(edit office, "SET {long_name(count)} 1") { count += 1 }

  refused = long_name(count)
  office.ask("SET {refused} 1", "ERR not_saved")
  office.ask("DEFINE {refused} = nowhere ROUND up TO 1", "ERR unknown_topic nowhere")
  office.ask("DROP {long_name(0)}", "OK")
  office.ask("SET {refused} 1", "OK")
}

fn long_name(number: Int) -> Text { "t{number}".pad_end(64, 'x') }

fn main() {
  alone = race_to_fill(1)
  if alone == 1_200 or race_to_fill(4) != alone { panic("offices don't share one amount of room") }

  harness.with_new_broker(memory("16M"), fill_and_make_room)

  overfill("64M", 3_000)
  overfill("96M", 3_000)
  overfill("32M", 1_400)
  overfill("64M", 2_000, replaces: true)
  start_with_too_little()
  harness.with_new_broker(memory("32M"), fit_short_formulas)
}
