// How lines are read, and what ends a connection.
import server/scenarios {
  checkpoint, close, kill, send_sigterm, wait, write_bytes, write_bytes_until,
}
import ../main { with_server }
import ./clients { expect_ok, open_counter, receive, send, send_and_hang_up, sign_in_office, stall }
import ./shops { open_slow_counter, publish_all, start_again, with_gold_shop, with_shop }

with scenarios

test "a mistake in a command is explained, and the connection stays open" {
  with_server(() => {
    expect send("office", "SET margin") == "ERR syntax expected SET topic amount"
    expect send("office", "SET Margin 1") == "ERR syntax expected a topic's name"
    expect send("office", "SET margin 4%") == "ERR syntax expected an amount"
    expect send("office", "BASE spot FROM metals QUIET {each("0s", "30", "5m", "31622401s")}")
      == "ERR syntax expected seconds, such as 30s, up to a year"
    expect send("office", "DEFINE gold = 1 / 3")
      == "ERR syntax expected `ROUND`, at column 6 of the formula"
    expect send("office", "LIST") == "OK 0"
  })
}

test "a line that isn't a command closes the connection, and the lines after it aren't run" {
  with_server(() => {
    reply = write_bytes("office", "HELP\nSET margin 1\n", 1s)
    expect reply.bytes() == "ERR unknown_command\n" and reply.is_closed()
    sign_in_office("office-2")
    expect send("office-2", "LIST") == "OK 0"
  })
}

test "an empty line isn't a command either" {
  with_gold_shop(_ => {
    reply = write_bytes("office", "\nSET margin 0.02\n", 1s)
    expect reply.bytes() == "ERR unknown_command\n" and reply.is_closed()
    sign_in_office("office-2")
    expect send("office-2", "LIST").lines().has("SET margin 0.035")
  })
}

test "a line that's too long closes the connection" {
  with_server(() => {
    reply = write_bytes("office", "SET margin {"0".repeat(16 << 10)}\n", 1s)
    expect reply.bytes() == "ERR too_long\n" and reply.is_closed()
  })
}

test "a feed's line is refused once it's too long, even if it never ends" {
  with_shop(() => {
    longest = "TICK spot=90".pad_end(16 << 10)
    expect_ok("metals", [longest, "{longest}\r"])
    reply = write_bytes("metals", "{longest}  ", 1s)
    expect reply.bytes() == "ERR too_long\n" and reply.is_closed()
  })
}

// What has arrived would be a valid tick, at a tenth of the price.
test "a tick that's cut off in mid-line isn't applied, whether its feed hangs up or stalls" {
  with_shop(() => {
    expect_ok("forex", ["TICK inr=80"])
    _ = open_counter("bandra", "inr")
    expect write_bytes("forex", "TICK inr=8", 1s).bytes().is_empty()
    if each(true, false) {
      close("forex")
    } else {
      reply = write_bytes("forex", "", 31s)
      expect reply.bytes().is_empty() and reply.is_closed()
    }

    expect receive("bandra").is_empty()
    expect open_counter("dadar", "inr") == ["RATE inr 80.00"]
  })
}

test "a tick that arrives in pieces is applied whole, when its line ends" {
  with_shop(() => {
    _ = open_counter("bandra", "spot silver")
    expect write_bytes("metals", "TICK silver=2 spot=9", 6s).bytes().is_empty()
    expect receive("bandra").is_empty()
    expect_ok("metals", ["5"])
    expect receive("bandra") == ["RATE spot 95.00, RATE silver 2.00"]
  })
}

test "each line has its own 30 seconds, even if every write ends in the middle of one" {
  (connection, request) = each(("metals", "TICK spot=9"), ("office", "SET margin 9"))
  with_shop(() => {
    _ = write_bytes(connection, request, 1s)
    for _ in 0..4 {
      wait(20s)
      expect write_bytes(connection, "\n{request}", 1s).bytes() == "OK\n"
    }
  })
}

test "a shutdown doesn't wait for idle clients or watching counters" {
  with_shop(() => {
    publish_all()
    _ = open_counter("bandra", "ring")
    since = checkpoint()
    send_sigterm()
    expect since.exit_codes() == [0]
    expect checkpoint().at - since.at < 1000
  })
}

// ## Senders that don't read

test "whole lines are carried out after their sender has hung up, until one that closes" {
  with_gold_shop(_ => {
    _ = open_counter("bandra", "gold.22k")
    ticks = ["2651", "2655", "2660", "27"].map(figure => "TICK gold.usd={figure}")
    send_and_hang_up("HELLO feed secret-token-of-metals\n{ticks.join("\n")}")
    expect receive("bandra").last() == "RATE gold.22k 7175.00"

    changes = "SET duty 0.10\nSET margin 0.02\nNONSENSE\nSET margin 0.09\n"
    send_and_hang_up("HELLO office secret-token-of-office\n{changes}")
    expect receive("bandra").last() == "RATE gold.22k 7337.00"
    expect send("office", "LIST").lines().has("SET margin 0.02")
    kill()
    start_again()
    expect send("office", "LIST").lines().has("SET margin 0.02")
  })
}

type Line = change | longest | refused | other | unknown | too_long

type Lines = List<Line> where it.size <= 8

// A change sets `spot` to the amount. The other line is one whose replies are longer.
fn Line.text(self, is_feed: Bool, amount: Int) -> Text {
  change = if is_feed { "TICK spot={amount}" } else { "SET spot {amount}" }
  match self {
    :change => change
    :longest => "{change.pad_end(16 << 10)}\r"
    :refused => "{change}x"
    :other => if is_feed { "TICK silver=1 tin=1" } else { "WATCH spot EVERY 9s" }
    :unknown => "NONSENSE"
    :too_long => change.pad_end((16 << 10) + 1)
  }
}

test "whatever a client sends, a counter sees the same whether or not that client stays" (
  lines: Lines,
  is_feed: Bool,
  stays: Bool,
) {
  hello = if is_feed { "feed secret-token-of-metals" } else { "office secret-token-of-office" }
  var text = "HELLO {hello}\n", expected = List<Text>(), is_closed = false
  for at, line in lines {
    if text.size > 40_000 { break }  // The rest might not fit in the network's 64 KB.
    text.add("{line.text(is_feed, at)}\n")
    if line is :unknown | :too_long { is_closed = true }
    if line is :change | :longest and not is_closed { expected.push("RATE spot {at}.00") }
  }

  text.add(Line.change.text(is_feed, 99))
  with_shop(() => {
    _ = open_counter("bandra", "spot")
    if stays { _ = write_bytes("patient", text, 1s) } else { send_and_hang_up(text) }
    expect receive("bandra") == expected
  })
}

test "lines that are still in the socket aren't lost to the reset that a reply brings" {
  with_shop(() => {
    _ = open_counter("bandra", "spot")
    sign_in_office("hasty")
    send_and_hang_up("SET spot 1\n{Line.longest.text(false, 2)}\nSET spot 3\n")
    expect receive("bandra") == ["RATE spot 1.00", "RATE spot 2.00", "RATE spot 3.00"]
  })
}

test "a client that's disconnected for not reading still has its whole lines carried out" {
  with_shop(() => {
    _ = open_slow_counter()  // Its topics make each `LIST` long.
    _ = open_counter("bandra", "margin")
    stall("office", "{"LIST\n".repeat(40)}SET margin 0.2\nSET margin 0.3\nSET margin 4")
    wait(18s)
    expect receive("bandra") == ["RATE margin 0.20", "RATE margin 0.30"]
    expect write_bytes_until("office", "", 1s, _ => false).is_closed()
  })
}
