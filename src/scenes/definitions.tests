// Which definitions are accepted, and how they're listed.
import server/scenarios { write_bytes_until }
import ../main { with_server }
import ./clients { expect_ok, open_counter, race, receive, send, sign_in_office, stall }
import ./shops { with_gold_shop }

with scenarios

test "a formula that depends on itself is refused, and the old definition stays" {
  with_server(() => {
    expect_ok("office", ["SET a 1", "DEFINE b = a ROUND up TO 1", "DEFINE c = b ROUND up TO 1"])
    before = send("office", "LIST")
    expect send("office", "DEFINE d = d + 1 ROUND up TO 1") == "ERR cycle d"
    expect send("office", "DEFINE a = a + 1 ROUND up TO 1") == "ERR cycle a"
    expect send("office", "DEFINE a = 0 * c ROUND up TO 1") == "ERR cycle a c b"
    expect send("office", "LIST") == before
  })
}

test "when two halves of a cycle are defined at once, one is refused" {
  with_server(() => {
    sign_in_office("office-2")
    expect_ok("office", ["SET a 1", "SET b 1"])
    replies =
      race([("office", "DEFINE a = b ROUND up TO 1"), ("office-2", "DEFINE b = a ROUND up TO 1")])
    expect replies.sorted() == ["ERR cycle a b", "OK"]
  })
}

test "a definition can't refer to what isn't there" {
  with_server(() => {
    expect_ok("office", ["SET a 1", "DEFINE b = a ROUND up TO 1"])
    expect send("office", "DEFINE c = a * typo ROUND up TO 1") == "ERR unknown_topic typo"
    expect send("office", "BASE c FROM typo QUIET 5s") == "ERR unknown_feed"
    expect send("office", "DROP typo") == "ERR unknown_topic typo"
    expect send("office", "DROP a") == "ERR in_use b"
    expect_ok("office", ["DROP b", "DROP a"])
  })
}

test "a formula's 1,000 bytes include its rounding, and a run of spaces counts as one" {
  with_gold_shop(_ => {
    expect_ok("office", ["DEFINE z = {"0".repeat(985)}1 ROUND up TO 1"])
    expect open_counter("bandra", "z") == ["RATE z 1.00"]

    expect send("office", "DEFINE z = {"0".repeat(986)}2 ROUND up TO 1")
      == "ERR syntax a formula can't have more than 1000 bytes, at column 1001 of the formula"
    expect open_counter("dadar", "z") == ["RATE z 1.00"]

    expect_ok("office", ["DEFINE z = {"0".repeat(985)}3   ROUND   up   TO   1"])
    expect receive("bandra") == ["RATE z 3.00"]
  })
}

test "a long LIST is the book of one moment, however it changes while the client is reading" {
  with_server(() => {
    // Each topic names the one whose name comes next, so they're listed backward.
    var lines: List<Text> = ["SET t400 1.00"]
    for i in reverse 100..400 {
      lines.push("DEFINE t{i} = {"(".repeat(450)}t{i + 1}{")".repeat(450)} ROUND up TO 1")
    }

    lines.push("LIMIT t100 0.00 TO 2.00")
    for line in lines { expect_ok("office", [line]) }

    sign_in_office("reader")
    stall("reader", "LIST\nSET later 1\n")  // The book is some 280 KB of text.
    expect send("office", "DROP later") == "ERR unknown_topic later"  // So the LIST is stuck.
    expect_ok("office", ["DROP t100", "SET t101 5", "SET a 1", "LIMIT t400 1 TO 2"])

    replies = write_bytes_until("reader", "", 5s, _ => false)
    expect replies.bytes() == "OK 302\n{lines.join("\n")}\nOK\n"
  })
}
