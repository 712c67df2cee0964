// Fills a broker that has little memory with the costliest counters there can be: each has the
// longest list of the longest names, and then stops reading. Whoever was let in has to fit, and
// there has to be room left for the feeds and the office.
import net
import ./harness { Client }

const tick_count = 500  // Enough to fill every counter's socket.

fn exercise(port: net.Port) {
  var office = Client(port, "office"), feed = Client(port, "feed"), counters = List<Client>()
  topics = List.filled_by(200, i => "t{i}".pad_end(64, 'x'))
  office.ask("BASE spot FROM market QUIET 3600s", "OK")
  for topic in topics {
    office.ask("DEFINE {topic} = spot ROUND up TO 0.00000001", "OK")
  }

  while Client.unless_full(port, "counter") is some(counter) { counters.push(counter) }
  if counters.size != 112 { panic("counters got {counters.size} of the 128 connections") }
  for edit counter in counters { counter.ask("WATCH {topics.join(" ")}", "OK") }

  for tick in 0..tick_count {
    feed.ask("TICK spot=-{90_000_000_000 + tick}.12345678", "OK")
  }

  office.ask("SET margin 0.1", "OK")

  var late_feed = Client(port, "feed"), late_office = Client(port, "office")
  late_feed.ask("TICK spot=1", "OK")
  late_office.ask("SET margin 0.2", "OK")
}

fn main() { harness.with_new_broker(harness.memory("64M"), exercise) }
