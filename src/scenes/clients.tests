// What a scene does as a client. Each connection has a name, and is opened when it's first used.
import tasks
import server/scenarios { checkpoint, close, main_host, wait, write_bytes, write_bytes_until }

with scenarios

// ## Requests

// Sends a request on the named connection, which stays open, and returns what arrives.
pub fn send(connection: Str, request: Str) -> Text {
  write_bytes(connection, "{request}\n", 10s).bytes().utf8_lossy().trim_end()
}

pub fn expect_ok(connection: Str, requests: [Str]) {
  for request in requests { expect send(connection, request) == "OK" }
}

pub fn sign_in_office(connection: Str) {
  expect_ok(connection, ["HELLO office secret-token-of-office"])
}

pub fn sign_in_counter(connection: Str) {
  expect_ok(connection, ["HELLO counter secret-token-of-counter"])
}

// The connection has the feed's name.
pub fn sign_in_feed(name: Str) { expect_ok(name, ["HELLO feed secret-token-of-{name}"]) }

// ## Batches

// Returns the batches that have arrived, each as its rows on one line. They all have to be whole.
pub fn batches_in(text: Str) -> List<Text> {
  var batches = List<Text>(), rows: List<Str>? = none
  for line in text.lines() {
    if line.starts_with("BATCH ") {
      expect rows is none
      rows = []
    } else if line == "END" {
      batches.push((rows.take() else panic("no batch has begun")).join(", "))
    } else if edit rows is some(so_far) {
      so_far.push(line)
    } else {
      expect line is "OK" | "ALIVE"
    }
  }

  expect rows is none
  batches
}

// Sends requests that get OK, and returns the batches that come with the replies.
pub fn batches_for(connection: Str, requests: Str) -> List<Text> {
  batches_in(send(connection, requests))
}

pub fn receive(connection: Str) -> List<Text> {
  batches_in(write_bytes(connection, "", 200ms).bytes().utf8_lossy())
}

// Signs in a counter, and returns its first batches.
pub fn open_counter(connection: Str, topics: Str) -> List<Text> {
  sign_in_counter(connection)
  batches_for(connection, "WATCH {topics}")
}

// ## Times, in milliseconds by the scene's clock

pub fn wait_until(ms: Int) { wait(1ms * (ms - checkpoint().at)) }

// Returns all that the connection is sent until `ms`. The scene then takes 50 ms to settle.
pub fn hear_until(connection: Str, ms: Int) -> Text {
  write_bytes_until(connection, "", 1ms * (ms - checkpoint().at), _ => false).bytes().utf8_lossy()
}

// Returns at `ms` exactly, and leaves the last moments before it to the connection's next read.
pub fn expect_no_batch_until(connection: Str, ms: Int) {
  expect batches_in(hear_until(connection, ms - 100)) == []
  wait_until(ms)
}

// Expects no batch until `ms`, and then this one, to within 50 ms.
pub fn expect_batch_at(connection: Str, ms: Int, rows: Str) {
  expect batches_in(hear_until(connection, ms - 1)) == []
  expect batches_in(hear_until(connection, ms + 50)) == [rows]
}

// ## Races, and clients that don't read

// Has each connection send its requests at the same moment, and returns what each gets back. The
// test is run again with the broker's tasks in many orders, but with no faults.
pub fn race(senders: [(Str, Str)]) -> List<Text> {
  simulate(only: [], () => tasks.map(senders, ((name, requests)) => send(name, requests)))
}

// Sends text, and leaves the replies unread. A scene's write reads whatever answers it, so the
// broker is frozen for a second, and the write gives up before there's any answer.
fn send_unread(connection: Str, text: Str) {
  main_host().pause(1s)
  _ = write_bytes(connection, text, 100ms)
}

// Gets the broker stuck in a write to this connection, by requests whose replies come to more than
// the 64 KB that the simulated network holds. It's stuck until the test next reads from the
// connection, or for 15 seconds, of which about one has passed when this returns.
pub fn stall(connection: Str, requests: Str) {
  send_unread(connection, requests)
  wait(2s)
}

// The connection has ended before the broker reads any of the text.
pub fn send_and_hang_up(text: Str) {
  send_unread("hasty", text)
  close("hasty")
  wait(2s)
}
