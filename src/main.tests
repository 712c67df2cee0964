// These tests run the real main on a simulated network, disk and clock.
import tasks
import server/scenarios {
  checkpoint, close, kill, main_host, run_command, send_sigterm, start, wait, write_bytes,
  write_bytes_until,
}
import ./scenes/clients {
  batches_for, expect_ok, open_counter, receive, send, send_and_hang_up, sign_in_counter,
  sign_in_feed, sign_in_office, stall,
}
import ./scenes/shops { open_slow_counter, publish_all, start_again, with_gold_shop, with_shop }

with scenarios

const tokens: List<Text> = [
  "OFFICE_TOKENS=meera:secret-token-of-office",
  "FEED_TOKENS=metals:secret-token-of-metals,forex:secret-token-of-forex",
  "COUNTER_TOKENS=shops:secret-token-of-counter,kiosks:secret-token-of-kiosk",
]

// Starts the server, and signs in the connection "office".
pub fn with_server(scenario: fn()) {
  scenarios.run(
    main,
    settings: ["--listen", "127.0.0.1:8090", tokens[0], tokens[1], tokens[2]],
    () => {
      sign_in_office("office")
      scenario()
    },
  )
}

// ## Signing in

// Returns what the broker says as it refuses to start.
fn complaint_about(variables: [Text]) -> Text {
  ended = run_command("{variables.join(" ")} --listen 127.0.0.1:8090 --data fresh")
  expect ended.exit_code == 2 and ended.stdout == ""
  expect not ended.stderr.contains("secret-token")
  ended.stderr
}

test "the broker doesn't start if a set of tokens is missing or empty" {
  scenarios.run(main, autostart: false, () => {
    role = each(0..3)
    (variable, _) = tokens[role].cut('=')
    var variables = copy tokens
    variables[role] = each("", "{variable}=")
    expect complaint_about(variables).contains(variable)
  })
}

test "the broker doesn't start if two roles share a token, even under different names" {
  scenarios.run(main, autostart: false, () => {
    role = each(0..3)
    var variables = copy tokens
    variables[role].add(",one:secret-token-in-common")
    variables[(role + 1) % 3].add(",other:secret-token-in-common")
    expect complaint_about(variables).contains("can't share a token")
  })
}

fn has_folder(path: Str) -> Bool { main_host().edit_disk(disk => disk.folders.has(path)) }

test "the broker doesn't start with a token of 15 bytes, and does with one of 16" {
  scenarios.run(main, autostart: false, () => {
    feeds = "FEED_TOKENS=metals:metals-demo-token,forex:forex-demo-toke"
    complaint = complaint_about([tokens[0], feeds, tokens[2]])
    expect complaint.contains("error: FEED_TOKENS") and not complaint.contains("demo-toke")
    expect not has_folder("fresh")

    start(["--listen", "127.0.0.1:8090", "--data", "fresh", tokens[0], "{feeds}n", tokens[2]])
    expect_ok("forex", ["HELLO feed forex-demo-token"])
    expect has_folder("fresh")
  })
}

test "a short token is refused for any role, wherever it's listed and however it's written" {
  scenarios.run(main, autostart: false, () => {
    role = each(0..3)
    (variable, _) = tokens[role].cut('=')
    value = each(
      "a-name-of-over-sixteen-bytes:7391",
      "one:7391,other:secret-token-of-other",
      `{"secret-token-of-other":"other","7391":"a-name-of-over-sixteen-bytes"}`,
      `{"\u0037\u0033\u0039\u0031":"one"}`,
    )
    var variables = copy tokens
    variables[role] = "{variable}='{value}'"
    complaint = complaint_about(variables)
    expect complaint.contains("{variable}: each token has to be at least 16 bytes")
    expect not complaint.contains("7391")
  })
}

test "a token is measured in bytes, and any colons or commas in it count" {
  (value, token) = each(
    ("meera:éééééééé", "éééééééé"),
    ("meera:0123:5678:abcdef", "0123:5678:abcdef"),
    (`{"0123,5678:abcdef":"meera"}`, "0123,5678:abcdef"),
  )
  scenarios.run(main, autostart: false, () => {
    start(["--listen", "127.0.0.1:8090", "OFFICE_TOKENS={value}", tokens[1], tokens[2]])
    expect_ok("office", ["HELLO office {token}"])
  })
}

// ## Connections

test "a mistake in a command is explained, and the connection stays open" {
  with_server(() => {
    expect send("office", "SET margin") == "ERR syntax expected SET topic amount"
    expect send("office", "SET Margin 1") == "ERR syntax expected a topic's name"
    expect send("office", "SET margin 4%") == "ERR syntax expected an amount"
    expect send("office", "BASE spot FROM metals QUIET {each("0s", "30", "5m", "31622401s")}")
      == "ERR syntax expected seconds, such as 30s, up to a year"
    expect send("office", "DEFINE gold = 1 / 3")
      == "ERR syntax expected `ROUND`, at column 6 of the formula"
    expect send("office", "LIST") == "OK 0"
  })
}

test "a line that isn't a command closes the connection, and the lines after it aren't run" {
  with_server(() => {
    reply = write_bytes("office", "HELP\nSET margin 1\n", 1s)
    expect reply.bytes() == "ERR unknown_command\n" and reply.is_closed()
    sign_in_office("office-2")
    expect send("office-2", "LIST") == "OK 0"
  })
}

test "an empty line isn't a command either" {
  with_gold_shop(_ => {
    reply = write_bytes("office", "\nSET margin 0.02\n", 1s)
    expect reply.bytes() == "ERR unknown_command\n" and reply.is_closed()
    sign_in_office("office-2")
    expect send("office-2", "LIST").lines().has("SET margin 0.035")
  })
}

test "a line that's too long closes the connection" {
  with_server(() => {
    reply = write_bytes("office", "SET margin {"0".repeat(16 << 10)}\n", 1s)
    expect reply.bytes() == "ERR too_long\n" and reply.is_closed()
  })
}

test "a feed's line is refused once it's too long, even if it never ends" {
  with_shop(() => {
    longest = "TICK spot=90".pad_end(16 << 10)
    expect_ok("metals", [longest, "{longest}\r"])
    reply = write_bytes("metals", "{longest}  ", 1s)
    expect reply.bytes() == "ERR too_long\n" and reply.is_closed()
  })
}

// What has arrived would be a valid tick, at a tenth of the price.
test "a tick that's cut off in mid-line isn't applied, whether its feed hangs up or stalls" {
  with_shop(() => {
    expect_ok("forex", ["TICK inr=80"])
    _ = open_counter("bandra", "inr")
    expect write_bytes("forex", "TICK inr=8", 1s).bytes().is_empty()
    if each(true, false) {
      close("forex")
    } else {
      reply = write_bytes("forex", "", 31s)
      expect reply.bytes().is_empty() and reply.is_closed()
    }

    expect receive("bandra").is_empty()
    expect open_counter("dadar", "inr") == ["RATE inr 80.00"]
  })
}

test "a tick that arrives in pieces is applied whole, when its line ends" {
  with_shop(() => {
    _ = open_counter("bandra", "spot silver")
    expect write_bytes("metals", "TICK silver=2 spot=9", 6s).bytes().is_empty()
    expect receive("bandra").is_empty()
    expect_ok("metals", ["5"])
    expect receive("bandra") == ["RATE spot 95.00, RATE silver 2.00"]
  })
}

test "each line has its own 30 seconds, even if every write ends in the middle of one" {
  (connection, request) = each(("metals", "TICK spot=9"), ("office", "SET margin 9"))
  with_shop(() => {
    _ = write_bytes(connection, request, 1s)
    for _ in 0..4 {
      wait(20s)
      expect write_bytes(connection, "\n{request}", 1s).bytes() == "OK\n"
    }
  })
}

test "a shutdown doesn't wait for idle clients or watching counters" {
  with_shop(() => {
    publish_all()
    _ = open_counter("bandra", "ring")
    since = checkpoint()
    send_sigterm()
    expect since.exit_codes() == [0]
    expect checkpoint().at - since.at < 1000
  })
}

// ## Senders that don't read

test "whole lines are carried out after their sender has hung up, until one that closes" {
  with_gold_shop(_ => {
    _ = open_counter("bandra", "gold.22k")
    ticks = ["2651", "2655", "2660", "27"].map(figure => "TICK gold.usd={figure}")
    send_and_hang_up("HELLO feed secret-token-of-metals\n{ticks.join("\n")}")
    expect receive("bandra").last() == "RATE gold.22k 7175.00"

    changes = "SET duty 0.10\nSET margin 0.02\nNONSENSE\nSET margin 0.09\n"
    send_and_hang_up("HELLO office secret-token-of-office\n{changes}")
    expect receive("bandra").last() == "RATE gold.22k 7337.00"
    expect send("office", "LIST").lines().has("SET margin 0.02")
    kill()
    start_again()
    expect send("office", "LIST").lines().has("SET margin 0.02")
  })
}

type Line = change | longest | refused | other | unknown | too_long

type Lines = List<Line> where it.size <= 8

// A change sets `spot` to the amount. The other line is one whose replies are longer.
fn Line.text(self, is_feed: Bool, amount: Int) -> Text {
  change = if is_feed { "TICK spot={amount}" } else { "SET spot {amount}" }
  match self {
    :change => change
    :longest => "{change.pad_end(16 << 10)}\r"
    :refused => "{change}x"
    :other => if is_feed { "TICK silver=1 tin=1" } else { "WATCH spot EVERY 9s" }
    :unknown => "NONSENSE"
    :too_long => change.pad_end((16 << 10) + 1)
  }
}

test "whatever a client sends, a counter sees the same whether or not that client stays" (
  lines: Lines,
  is_feed: Bool,
  stays: Bool,
) {
  hello = if is_feed { "feed secret-token-of-metals" } else { "office secret-token-of-office" }
  var text = "HELLO {hello}\n", expected = List<Text>(), is_closed = false
  for at, line in lines {
    if text.size > 40_000 { break }  // The rest might not fit in the network's 64 KB.
    text.add("{line.text(is_feed, at)}\n")
    if line is :unknown | :too_long { is_closed = true }
    if line is :change | :longest and not is_closed { expected.push("RATE spot {at}.00") }
  }

  text.add(Line.change.text(is_feed, 99))
  with_shop(() => {
    _ = open_counter("bandra", "spot")
    if stays { _ = write_bytes("patient", text, 1s) } else { send_and_hang_up(text) }
    expect receive("bandra") == expected
  })
}

test "lines that are still in the socket aren't lost to the reset that a reply brings" {
  with_shop(() => {
    _ = open_counter("bandra", "spot")
    sign_in_office("hasty")
    send_and_hang_up("SET spot 1\n{Line.longest.text(false, 2)}\nSET spot 3\n")
    expect receive("bandra") == ["RATE spot 1.00", "RATE spot 2.00", "RATE spot 3.00"]
  })
}

test "a client that's disconnected for not reading still has its whole lines carried out" {
  with_shop(() => {
    _ = open_slow_counter()  // Its topics make each `LIST` long.
    _ = open_counter("bandra", "margin")
    stall("office", "{"LIST\n".repeat(40)}SET margin 0.2\nSET margin 0.3\nSET margin 4")
    wait(18s)
    expect receive("bandra") == ["RATE margin 0.20", "RATE margin 0.30"]
    expect write_bytes_until("office", "", 1s, _ => false).is_closed()
  })
}

// ## Room for the feeds and the office

// Starts a broker that allows this many connections, with nobody signed in.
pub fn with_room_for(connections: Int, scenario: fn()) {
  scenarios.run(
    () => {
      run(listener.Options { ..talk.options, max_connections: connections }) catch _ { return 1 }
      0
    },
    settings: ["--listen", "127.0.0.1:8090", tokens[0], tokens[1], tokens[2]],
    scenario,
  )
}

fn expect_no_place() {
  for token in ["secret-token-of-counter", "secret-token-of-kiosk"] {
    reply = write_bytes("latecomer", "HELLO counter {token}\nWATCH\n", 1s)
    expect reply.bytes() == "ERR full\n" and reply.is_closed()
    close("latecomer")
  }
}

test "counters get 112 of 128 connections, and a feed and the office can still get in" {
  with_room_for(128, () => {
    for number in 0..112 { sign_in_counter("counter-{number}") }
    expect_no_place()

    sign_in_feed("metals")
    sign_in_office("office")
    expect_ok("office", ["BASE gold.usd FROM metals QUIET 60s"])
    expect batches_for("counter-0", "WATCH gold.usd") == ["WITHDRAWN gold.usd quiet"]
    expect_ok("metals", ["TICK gold.usd=2651"])
    expect receive("counter-0") == ["RATE gold.usd 2651.00"]

    close("counter-1")
    expect send("counter-2", "HELP") == "ERR unknown_command"
    sign_in_counter("counter-112")
    sign_in_counter("counter-113")
    expect_no_place()
  })
}

test "feeds and the office, even one that watches, take no counter's place" {
  with_room_for(24, () => {
    sign_in_feed("metals")
    sign_in_office("office")
    expect batches_for("office", "SET margin 1\nWATCH margin") == ["RATE margin 1.00"]
    expect send("guesser", "HELLO counter a-guess") == "ERR bad_token"
    for number in 0..21 { sign_in_counter("counter-{number}") }
    expect_no_place()
    expect send("guesser-2", "HELLO counter a-guess") == "ERR bad_token"
    sign_in_feed("forex")
  })
}

test "feeds and the office may use every connection" {
  hello = each("HELLO feed secret-token-of-metals", "HELLO office secret-token-of-office")
  with_room_for(8, () => {
    for number in 0..8 { expect_ok("client-{number}", [hello]) }
    wait(each(0s, 1m))
    expect send("client-8", hello) == "ERR full"
  })
}

test "counters that are turned away and never hang up don't keep a feed out" {
  with_room_for(8, () => {
    for number in 0..7 { sign_in_counter("counter-{number}") }
    for number in 7..20 {
      expect send("counter-{number}", "HELLO counter secret-token-of-counter") == "ERR full"
    }

    sign_in_feed("metals")
  })
}

type Ending = hangs_up | unknown_command | too_long | stalls_in_mid_line | stops_reading

test "a counter's place is free again, however its connection ends" {
  ending = each(Ending.all)
  with_room_for(24, () => {
    sign_in_feed("metals")
    sign_in_office("office")
    expect_ok("office", ["BASE spot FROM metals QUIET 60s"])
    _ = open_slow_counter()
    for number in 1..21 { sign_in_counter("counter-{number}") }
    expect_no_place()

    match ending {
      :hangs_up => close("slow")
      :unknown_command => _ = send("slow", "HELP")
      :too_long => _ = send("slow", "WATCH".pad_end(17 << 10))
      :stalls_in_mid_line => _ = write_bytes("slow", "WATCH\nWAT", 1s)
      :stops_reading =>
        _ = send("metals", List.filled_by(40, price => "TICK spot={price}").join("\n"))
    }

    wait(if ending is :stalls_in_mid_line | :stops_reading { 31s } else { 10ms })
    sign_in_counter("next")
    expect_no_place()
  })
}

test "when counters sign in and leave at once, they keep to their share and lose none of it" {
  with_room_for(8, () => {
    for number in 0..6 { sign_in_counter("early-{number}") }
    replies = simulate(only: [], () => tasks.map_index(4, number => {
      if number < 2 { close("early-{number}") }
      send("late-{number}", "HELLO counter secret-token-of-counter")
    }))

    expect replies.all(reply => reply is "OK" | "ERR full")
    signed_in = 4 + replies.count(reply => reply == "OK")
    expect signed_in <= 7

    wait(1s)
    for number in signed_in..7 { sign_in_counter("last-{number}") }
    expect_no_place()
    sign_in_feed("metals")
  })
}
