// Sends the built broker more lines than it reads at once, and closes or resets the connection
// without reading a reply. Only a real socket shows that the rest can still be read after that.
import net
import tasks
import ./harness { Client }

const line_count = 1_000

fn send_and_hang_up(port: net.Port, text: Str, resets: Bool) {
  socket = net.connect("127.0.0.1", port)
  if Net.write(socket, text) is not :sent { panic("can't send") }
  if resets { Net.reset_on_close(socket) }
}

// Each amount is higher than the one before, and the last is cut off.
fn expect_every_line(port: net.Port, role: Str, topic: Str, request: Str, resets: Bool) {
  var counter = Client(port, "counter")
  counter.ask("WATCH {topic}", "OK")
  first = if resets { 10_000 } else { 0 }
  lines = List.filled_by(line_count + 1, i => "{request}{first + i + 1}")
  send_and_hang_up(port, "HELLO {role} secret-token-of-{role}\n{lines.join("\n")}", resets)

  last = "RATE {topic} {first + line_count}.00"
  tasks.limit_waits(30s, () => while counter.line() != last {}) catch _ {
    panic("the counter never got {last}")
  }
}

fn exercise(port: net.Port) {
  var office = Client(port, "office")
  office.ask("BASE spot FROM market QUIET 3600s", "OK")
  office.ask("SET margin 0", "OK")
  for resets in [false, true] {
    expect_every_line(port, "feed", "spot", "TICK spot=", resets)
    expect_every_line(port, "office", "margin", "SET margin ", resets)
  }
}

fn main() { harness.with_new_broker([], exercise) }
