// Restores a full book from what `LIST` gave, which has to take seconds and not minutes.
import io
import net
import ./harness { Client }

const item_count = 9_994

const shop: List<Text> = [
  "BASE gold.usd FROM market QUIET 3600s",
  "BASE usd.inr FROM market QUIET 3600s",
  "SET duty 0.06",
  "SET margin 0.035",
  "DEFINE gold.24k = gold.usd * usd.inr / 31.1034768 * (1 + duty) ROUND half_up TO 0.01",
  "DEFINE gold.22k = gold.24k * 22 / 24 * (1 + margin) ROUND ceiling TO 1",
]

fn list(edit office: Client) -> List<Text> {
  count = shop.size + 2 * item_count
  office.ask("LIST", "OK {count}")
  List.filled_by(count, _ => office.line())
}

fn write_book(port: net.Port) -> List<Text> {
  var office = Client(port, "office"), lines = copy shop
  for i in 0..item_count {
    lines.push("DEFINE item.{i} = gold.22k * 8.{i} + {i} ROUND ceiling TO 1")
    lines.push("LIMIT item.{i} 1 TO 1000000")
  }

  office.load(lines)
  list(edit office)
}

fn check_book(port: net.Port, listed: [Text]) {
  var office = Client(port, "office"), feed = Client(port, "feed")
  began = Clock.monotonic()
  for _ in 0..50 {
    if list(edit office) != listed { panic("the restored book is different") }
  }

  if Clock.monotonic() - began > 20s { panic("listing is slow, which holds up the ticks") }
  feed.ask("TICK gold.usd=2650.25 usd.inr=83.4125", "OK")
  office.ask("WATCH item.7 item.9993", "OK")
  _ = office.line()
  office.expect_line("RATE item.7 62195.00")
  office.expect_line("RATE item.9993 74320.00")
}

fn main() {
  var listed = List<Text>()
  harness.with_broker([], port => listed = write_book(port))
  io.rename("data", "lost")
  harness.with_broker([], port => {
    var office = Client(port, "office")
    office.load(listed)
  }, is_killed: true)

  harness.with_broker([], port => check_book(port, listed))
}
