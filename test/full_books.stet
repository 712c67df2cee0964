// Loads a full book of each kind of definition while a counter watches, and then sends it again, as
// an office would that had lost its connection. None of them may take minutes.
import net
import ./harness { Client }

type Kind = base | fixed | chain

// A chain's formulas each name the ten topics before them.
fn request(kind: Kind, number: Int) -> Text {
  match kind {
    :base => "BASE t{number} FROM market QUIET 3600s"
    :fixed => "SET t{number} {number}"
    :chain => {
      inputs = List.filled_by(min(number, 10), back => "t{number - 1 - back}")
      "DEFINE t{number} = {inputs.join(" + ")} ROUND up TO 1"
    }
  }
}

fn exercise(port: net.Port, kind: Kind) {
  var office = Client(port, "office"), feed = Client(port, "feed")
  var counter = Client(port, "counter")
  office.ask(request(:base, 0), "OK")
  feed.ask("TICK t0=1", "OK")
  counter.ask("WATCH t0", "OK")
  lines = List.filled_by(9_999, i => request(kind, i + 1))
  office.load(lines + lines)
  office.ask(request(kind, 10_000), "ERR too_many_topics")
}

fn main() {
  for kind in Kind.all { harness.with_new_broker([], port => exercise(port, kind)) }
}
