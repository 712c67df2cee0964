// Starts the built broker for a script, and talks to it.
import exec
import net
import settings
import server/listener

// The Conn closes the socket when it's dropped.
pub unique type Client { socket: net.Conn, connection: listener.Connection }

pub fn Client.new(port: net.Port, role: Str) -> Client {
  Client.unless_full(port, role) else panic("the broker is full")
}

pub fn Client.unless_full(port: net.Port, role: Str) -> Client? {
  socket = net.connect("127.0.0.1", port)
  connection = listener.wrap_outgoing(socket.id(), 60s)
  var client = Client { socket, connection }
  client.send("HELLO {role} secret-token-of-{role}\n")
  reply = client.line()
  match reply {
    "OK" => client
    "ERR full" => none
    else => panic("can't sign in: {reply}")
  }
}

pub fn Client.line(edit self) -> Text {
  loop {
    line = @connection.read_line(16 << 10).utf8_lossy()
    if line != "ALIVE" { return line }
  }
}

pub fn Client.expect_line(edit self, expected: Str) {
  line = @line()
  if line != expected { panic("expected {expected}, but got {line}") }
}

pub fn Client.send(edit self, text: Str) { @connection.send(text) }

pub fn Client.ask(edit self, request: Str, reply: Str) {
  @send("{request}\n")
  @expect_line(reply)
}

// Sends up to a full book's lines, which all have to get OK within a minute.
pub fn Client.load(edit self, lines: [Text]) {
  began = Clock.monotonic()
  for part in lines.chunks(100) {
    @send("{part.join("\n")}\n")
    for _ in part { @expect_line("OK") }
    if Clock.monotonic() - began > 60s { panic("after a minute, it has got only to {part[0]}") }
  }
}

// Gives `exercise` the broker's port. `variables` are set for the broker along with its tokens.
pub fn with_broker<E>(
  variables: [exec.EnvVar],
  exercise: fn(net.Port) fails E,
  is_killed: Bool = false,
) {
  program = Env.get("PROGRAM") else panic("PROGRAM isn't set")
  port = settings.port("PORT") else panic("PORT isn't set")
  command = exec.any_program(program, ["--listen", "127.0.0.1:{port}"])
  tokens: List<exec.EnvVar> = [
    exec.EnvVar { name: "OFFICE_TOKENS", value: "meera:secret-token-of-office" },
    exec.EnvVar { name: "FEED_TOKENS", value: "market:secret-token-of-feed" },
    exec.EnvVar { name: "COUNTER_TOKENS", value: "shops:secret-token-of-counter" },
  ]
  :started(broker) = exec.start(command, exec.Start {
    output: :pipe,
    error: :inherit,
    settings: tokens + variables,
  }) else panic("the broker didn't start")

  if Exec.stream(broker, :output)?.next() is none { panic("the broker didn't start") }

  exercise(port)
  if is_killed {
    _ = exec.stop(broker, :kill, 10s)
  } else if exec.stop(broker, :term, 10s) is not :exited(0) {
    panic("the broker didn't stop cleanly")
  }
}
