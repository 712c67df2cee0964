// These tests run the real main on a simulated network, disk and clock.
import server/scenarios { checkpoint, power_loss, send_sigterm, set_disk_fault, start, write_bytes }

with scenarios

fn with_server(scenario: fn()) {
  scenarios.run(main, settings: ["--listen", "127.0.0.1:8090"], scenario)
}

// Sends a request on the named connection, which stays open, and returns what arrives.
fn send(connection: Str, request: Str) -> Text {
  write_bytes(connection, "{request}\n", 10s).bytes().utf8_lossy().trim_end()
}

// ## Definitions

test "definitions survive a power failure" {
  with_server(() => {
    for request in ["SET margin 0.04", "SET duty 0.06", "SET margin 0.035"] {
      expect send("office", request) == "OK"
    }

    power_loss()
    start([])
    expect send("office-2", "LIST") == "OK 2\nSET duty 0.06\nSET margin 0.035"
  })
}

test "a definition that can't be saved doesn't take effect" {
  with_server(() => {
    set_disk_fault(:full)
    expect send("office", "SET margin 0.04") == "ERR not_saved"
    expect send("office", "LIST") == "OK 0"

    set_disk_fault(:ok)
    expect send("office", "SET margin 0.04") == "OK"
  })
}

// ## Connections

test "a mistake in a command is explained, and the connection stays open" {
  with_server(() => {
    expect send("office", "SET margin") == "ERR syntax expected SET topic amount"
    expect send("office", "SET Margin 1") == "ERR syntax expected a topic's name"
    expect send("office", "SET margin 4%") == "ERR syntax expected an amount"
    expect send("office", "LIST") == "OK 0"
  })
}

test "a line that isn't a command closes the connection, and the lines after it aren't run" {
  with_server(() => {
    reply = write_bytes("office", "HELP\nSET margin 1\n", 1s)
    expect reply.bytes() == "ERR unknown_command\n" and reply.is_closed()
    expect send("office-2", "LIST") == "OK 0"
  })
}

test "a line that's too long closes the connection" {
  with_server(() => {
    reply = write_bytes("office", "SET margin {"0".repeat(16 << 10)}\n", 1s)
    expect reply.bytes() == "ERR too_long\n" and reply.is_closed()
  })
}

test "a shutdown doesn't wait for an idle client" {
  with_server(() => {
    expect send("office", "LIST") == "OK 0"
    since = checkpoint()
    send_sigterm()
    expect since.exit_codes() == [0]
    expect checkpoint().at - since.at < 1000
  })
}
