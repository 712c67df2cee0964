// Starts the built broker for a script, and talks to it.
import exec
import io
import net
import settings
import server/listener

// README.md's six definitions.
pub const shop: List<Text> = [
  "BASE gold.usd FROM market QUIET 3600s",
  "BASE usd.inr FROM market QUIET 3600s",
  "SET duty 0.06",
  "SET margin 0.035",
  "DEFINE gold.24k = gold.usd * usd.inr / 31.1034768 * (1 + duty) ROUND half_up TO 0.01",
  "DEFINE gold.22k = gold.24k * 22 / 24 * (1 + margin) ROUND ceiling TO 1",
]

const item_count = 9_994

// How many lines `LIST` gives for the shop with its `limited_items`.
pub const full_list_size = shop.size + 2 * item_count

// The lines that fill the rest of the shop's book with short formulas, each with a limit.
pub fn limited_items() -> List<Text> {
  var lines = List<Text>()
  for i in 0..item_count {
    lines.push("DEFINE item.{i} = gold.22k * 8.{i} + {i} ROUND ceiling TO 1")
    lines.push("LIMIT item.{i} 1 TO 1000000")
  }

  lines
}

// The Conn closes the socket when it's dropped.
pub unique type Client { socket: net.Conn, connection: listener.Connection }

pub fn Client.new(port: net.Port, role: Str) -> Client {
  Client.unless_full(port, role) else panic("the broker is full")
}

pub fn Client.unless_full(port: net.Port, role: Str) -> Client? {
  socket = net.connect("127.0.0.1", port)
  connection = listener.wrap_outgoing(socket.id(), 60s)
  var client = Client { socket, connection }
  client.send("HELLO {role} secret-token-of-{role}\n")
  reply = client.line()
  match reply {
    "OK" => client
    "ERR full" => none
    else => panic("can't sign in: {reply}")
  }
}

pub fn Client.line(edit self) -> Text {
  loop {
    line = @connection.read_line(16 << 10).utf8_lossy()
    if line != "ALIVE" { return line }
  }
}

pub fn Client.expect_line(edit self, expected: Str) {
  line = @line()
  if line != expected { panic("expected {expected}, but got {line}") }
}

pub fn Client.send(edit self, text: Str) { @connection.send(text) }

pub fn Client.ask(edit self, request: Str, reply: Str) {
  @send("{request}\n")
  @expect_line(reply)
}

// Sends a request whose reply is `OK n`, and returns the n lines that follow.
pub fn Client.ask_for_lines(edit self, request: Str) -> List<Text> {
  @send("{request}\n")
  reply = @line()
  count = reply.strip_prefix("OK ")?.parse_digits(10) else panic("{request} got {reply}")
  List.filled_by(count, _ => @line())
}

// Returns what `LIST` gives, which has to be this many lines.
pub fn Client.list(edit self, count: Int) -> List<Text> {
  lines = @ask_for_lines("LIST")
  if lines.size != count {
    panic("expected {count} lines from LIST, but got {lines.size}")
  }

  lines
}

// The next batch has to have just these rows.
pub fn Client.expect_batch(edit self, rows: [Text]) {
  if not @line().starts_with("BATCH ") { panic("expected a batch") }
  for row in rows { @expect_line(row) }
  @expect_line("END")
}

// Sends up to a full book's lines, which all have to get OK within a minute.
pub fn Client.load(edit self, lines: [Text]) {
  began = Clock.monotonic()
  for part in lines.chunks(100) {
    @send("{part.join("\n")}\n")
    for _ in part { @expect_line("OK") }
    if Clock.monotonic() - began > 60s { panic("after a minute, it has got only to {part[0]}") }
  }
}

pub fn memory(size: Setting) -> List<exec.EnvVar> {
  [exec.EnvVar { name: "STET_MEMORY", value: size }]
}

const tokens: List<exec.EnvVar> = [
  exec.EnvVar { name: "OFFICE_TOKENS", value: "meera:secret-token-of-office" },
  exec.EnvVar { name: "FEED_TOKENS", value: "market:secret-token-of-feed" },
  exec.EnvVar { name: "COUNTER_TOKENS", value: "shops:secret-token-of-counter" },
]

const data_folder: Path = "script-data"

fn broker_port() -> net.Port { settings.port("PORT") else panic("PORT isn't set") }

fn broker_command() -> exec.Command {
  program = Env.get("PROGRAM") else panic("PROGRAM isn't set")
  exec.any_program(program, ["--listen", "127.0.0.1:{broker_port()}", "--data", "{data_folder}"])
}

// Starts the broker on the last one's data, and returns what it says as it exits with 2, which has
// to be before it listens.
pub fn complaint(variables: [exec.EnvVar]) -> Text {
  ended = exec.run(broker_command(), exec.Start { settings: tokens + variables }, timeout: 30s)
  if ended.status is not :exited(2) or not ended.unchecked_output.is_empty() {
    panic("the broker didn't refuse to start")
  }

  ended.error.utf8_lossy()
}

// Starts a broker with no data, and gives `exercise` its port. `variables` are set for the broker
// along with its tokens.
pub fn with_new_broker<E>(
  variables: [exec.EnvVar],
  exercise: fn(net.Port) fails E,
  is_killed: Bool = false,
) {
  io.remove_tree(data_folder)
  with_saved_data(variables, exercise, is_killed)
}

// The same, but on the data that the last broker left.
pub fn with_saved_data<E>(
  variables: [exec.EnvVar],
  exercise: fn(net.Port) fails E,
  is_killed: Bool = false,
) {
  :started(broker) = exec.start(broker_command(), exec.Start {
    output: :pipe,
    error: :inherit,
    settings: tokens + variables,
  }) else panic("the broker didn't start")

  if Exec.stream(broker, :output)?.next() is none { panic("the broker didn't start") }

  exercise(broker_port())
  if is_killed {
    _ = exec.stop(broker, :kill, 10s)
  } else if exec.stop(broker, :term, 10s) is not :exited(0) {
    panic("the broker didn't stop cleanly")
  }
}
