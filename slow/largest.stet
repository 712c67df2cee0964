// Runs the built broker with a full book: one chain of the longest formulas, all of which every
// tick recalculates, and many counters that each have the longest watch list, first with no pace
// and then with one. Every topic has a limit. At the end they all become base topics, and are all
// suspect at once.
//
// It takes about a minute, so the gate doesn't run it. From the project's top:
//
//     stet build && stet build slow/largest.stet --dev -o tmp/largest
//     (top=$PWD; cd "$(mktemp -d)" && PROGRAM="$top/tmp/main" PORT=7000 "$top/tmp/largest")
import net
import /test/harness { Client }

const topic_count = 10_000
const counter_count = 200
const watch_count = 200
const tick_count = 10

// Topic 0 is the base figure, and each of the others is a paisa more than the one before.
fn topic(number: Int) -> Text { "t{number}" }

fn watch_list(counter: Int) -> List<Int> {
  List.filled_by(watch_count, i => topic_count - 1 - (counter + 49 * i))
}

fn watch_request(counter: Int) -> Text {
  "WATCH {watch_list(counter).map(number => topic(number)).join(" ")}"
}

fn define_topics(edit office: Client) {
  office.ask("BASE t0 FROM market QUIET 3600s", "OK")
  for number in 1..topic_count {
    before = topic(number - 1)
    expression = "{before}{" * {before} / {before}".repeat(24)} + 0.01"
    office.ask("DEFINE {topic(number)} = {expression} ROUND half_up TO 0.01", "OK")
  }

  office.ask("SET one_more 1", "ERR too_many_topics")
}

const widest: Str = "-92233720368.54775808 TO 92233720368.54775807 JUMP 99.99999999%"

fn limit_topics(edit office: Client) {
  for number in 0..topic_count { office.ask("LIMIT {topic(number)} {widest}", "OK") }
}

// A jump withdraws the whole chain, and TRUST brings it back.
fn jump_and_trust(edit office: Client, edit feed: Client, edit client: Client) {
  feed.ask("TICK t0=70000", "OK")
  client.expect_batch(watch_list(0).map(number => "WITHDRAWN {topic(number)} suspect"))
  office.ask("TRUST t0 70000", "OK")
  expect_batch(edit client, 0, 70000)
}

fn names_in_order() -> List<Text> {
  List.filled_by(topic_count, number => topic(number)).sorted()
}

fn make_all_suspect(edit office: Client, edit feed: Client) {
  for name in names_in_order() {
    office.ask("BASE {name} FROM market QUIET 3600s", "OK")
    feed.ask("TICK {name}=92233720368.54775807", "OK")
    office.ask("TRUST {name} -92233720368.54775808", "OK")
  }
}

fn expect_batch(edit client: Client, counter: Int, rupees: Int) {
  client.expect_batch(watch_list(counter).map(number => {
    "RATE {topic(number)} {rupees + number / 100}.{(number % 100).zero_pad(2)}"
  }))
}

// The first counter keeps no pace, and gets each tick. The others get just the last.
fn keep_a_pace(edit feed: Client, edit counters: List<Client>, rupees: Int) {
  began = Clock.monotonic()
  for counter in 1..counter_count {
    counters[counter].ask("{watch_request(counter)} EVERY 20s", "OK")
    expect_batch(edit counters[counter], counter, rupees)
  }

  for rise in 1..=3 {
    feed.ask("TICK t0={rupees + rise}", "OK")
    expect_batch(edit counters[0], 0, rupees + rise)
  }

  for counter in 1..counter_count {
    expect_batch(edit counters[counter], counter, rupees + 3)
    if Clock.monotonic() - began < 20s { panic("a batch came early") }
  }
}

// One figure of the feed's own, after as many formulas' topics as fit on the line.
fn skip_most(edit feed: Client) {
  others = List.filled_by(2_184, i => topic(i + 1))
  feed.ask("TICK {others.join("=1 ")}=1 t0=7000", "OK skipped {others.join(" ")}")
}

// The feed sends far more than can be calculated in a second, and then goes quiet. Its ticks grow
// old as they wait, so the rate has to be withdrawn without the last of them being shown.
fn outrun(edit office: Client, edit feed: Client) {
  last = topic(topic_count - 1)
  office.ask("BASE t0 FROM market QUIET 1s", "OK")
  office.ask("WATCH {last}", "OK")
  while office.line() != "WITHDRAWN {last} quiet" {}

  feed.send(List.filled_by(500, i => "TICK t0={8001 + i}\n").join(""))
  loop {
    line = office.line()
    if line == "WITHDRAWN {last} quiet" { break }
    if line == "RATE {last} 8599.99" { panic("a tick that had grown old was shown") }
  }

  for _ in 0..500 { feed.expect_line("OK") }
}

// The feed always has a few ticks on their way, for longer than its figure lasts. None of them
// waits long, so each has to be shown.
fn stay_ahead(edit office: Client, edit feed: Client) {
  last = topic(topic_count - 1)
  feed.send("TICK t0=9001\nTICK t0=9002\n")
  for rupees in 9003..=9060 { feed.ask("TICK t0={rupees}", "OK") }
  for _ in 0..2 { feed.expect_line("OK") }
  loop {
    line = office.line()
    if line == "RATE {last} 9159.99" { break }
    if line == "WITHDRAWN {last} quiet" { panic("a fresh tick was taken to be old") }
  }
}

fn timed<E>(label: Str, work: fn() fails E) {
  start = Clock.monotonic()
  work()
  Console.print("{label}: {(Clock.monotonic() - start).ms()} ms")
}

fn exercise(port: net.Port) {
  var office = Client(port, "office"), feed = Client(port, "feed"), counters = List<Client>()
  timed("defining", () => define_topics(edit office))
  timed("limiting", () => limit_topics(edit office))

  // The longest line that's allowed, with spaces to fill it.
  feed.ask("TICK t0=7000".pad_end(16 << 10), "OK")
  timed("skipping", () => skip_most(edit feed))
  timed("watching", () => {
    for counter in 0..counter_count {
      var client = Client(port, "counter")
      client.ask(watch_request(counter), "OK")
      expect_batch(edit client, counter, 7000)
      counters.push(client)
    }
  })

  timed("{tick_count} ticks", () => {
    for rupees in 7001..=7000 + tick_count {
      feed.ask("TICK t0={rupees}", "OK")
      for counter in 0..counter_count { expect_batch(edit counters[counter], counter, rupees) }
    }
  })

  timed("pacing", () => keep_a_pace(edit feed, edit counters, 7000 + tick_count))
  timed("listing", () => {
    limits = office.list(2 * topic_count)[topic_count..]
    if limits != names_in_order().map(name => "LIMIT {name} {widest}") { panic("wrong limits") }
  })

  timed("trusting", () => jump_and_trust(edit office, edit feed, edit counters[0]))
  office.ask("TRUST t0 8000", "OK")
  counters.clear()
  timed("outrunning", () => outrun(edit office, edit feed))
  timed("staying ahead", () => stay_ahead(edit office, edit feed))

  office = Client(port, "office")  // The old connection is still watching.
  timed("making suspects", () => make_all_suspect(edit office, edit feed))
  timed("listing suspects", () => {
    office.ask("SUSPECTS", "OK {topic_count}")
    for name in names_in_order() {
      office.expect_line("{name} 92233720368.54775807 jump -92233720368.54775808")
    }
  })
}

fn main() { harness.with_new_broker([], exercise) }
