// Ranges and jumps, and what the office does about a suspect figure.
import server/scenarios { checkpoint, close, kill, power_loss, start, wait }
import ../main { with_server }
import ./clients {
  expect_ok, open_counter, race, receive, send, sign_in_feed, sign_in_office, wait_until,
}
import ./shops {
  define_gold_shop, gold_22k, publish_all, reopen_gold_shop, with_gold_shop, with_shop,
}

with scenarios

test "limits are listed after the definitions, in byte order, and survive a power failure" {
  with_server(() => {
    expect_ok("office", [
      "BASE a_b FROM metals QUIET 30s",
      "DEFINE a.b = a_b ROUND up TO 1",
      "SET a9 -1",
      "SET a10 1",
      "LIMIT a_b 1 TO 2 JUMP 1%",
      "LIMIT a_b 1500 TO 5000.125 JUMP 100%",
      "LIMIT a9 -1 TO -1 JUMP 0.00000001%",
      "LIMIT a.b 0 TO 1 JUMP 1%",
      "LIMIT a.b 0 TO 0.1",
      "LIMIT a10 0 TO 1",
    ])
    listed = send("office", "LIST")
    expect listed.lines()[0] == "OK 8"
      and listed.lines()[5..] == [
        "LIMIT a.b 0.00 TO 0.10",
        "LIMIT a10 0.00 TO 1.00",
        "LIMIT a9 -1.00 TO -1.00 JUMP 0.00000001%",
        "LIMIT a_b 1500.00 TO 5000.125 JUMP 100.00%",
      ]

    power_loss()
    start([])
    sign_in_office("office-2")
    expect send("office-2", "LIST") == listed

    expect_ok("office-2", ["DROP a.b", "DROP a_b", "DROP a9", "DROP a10"])
    expect_ok("office-2", listed.lines()[1..])
    expect send("office-2", "LIST") == listed
  })
}

test "a limit stays through every redefinition, and goes with NONE or DROP" {
  with_server(() => {
    expect_ok("office", ["SET a 1", "LIMIT a NONE", "LIMIT a 1 TO 2"])
    for definition in ["BASE a FROM metals QUIET 5s", "DEFINE a = 7 ROUND up TO 1", "SET a 2.00"] {
      expect_ok("office", [definition])
      expect send("office", "LIST") == "OK 2\n{definition}\nLIMIT a 1.00 TO 2.00"
    }

    expect_ok("office", [each("LIMIT a NONE", "DROP a"), "SET a 3"])
    expect send("office", "LIST") == "OK 1\nSET a 3.00"
  })
}

test "a SET amount is never outside its range, whichever of them comes second" {
  with_server(() => {
    expect_ok("office", ["SET a 1", "LIMIT a 1 TO 9 JUMP 1%", "SET a 9", "SET a 1"])
    before = send("office", "LIST")
    for request in ["SET a 0.99999999", "SET a 9.00000001", "LIMIT a 2 TO 9", "LIMIT a -1 TO 0"] {
      expect send("office", request) == "ERR outside_limit a"
    }

    expect send("office", "LIST") == before
  })
}

test "a limit that's malformed, or is for an undefined topic, is refused" {
  with_server(() => {
    expect_ok("office", ["SET a 1"])
    for rest in ["", "1", "1 TO", "1 TO 2 JUMP", "1 TO 2 2%", "none", "NONE JUMP 2%"] {
      expect send("office", "LIMIT a {rest}").starts_with("ERR syntax expected LIMIT topic ")
    }

    for jump in ["0%", "-1%", "100.00000001%", "2", "%", "2%%", "0.000000001%"] {
      expect send("office", "LIMIT a 1 TO 2 JUMP {jump}")
        == "ERR syntax expected a percentage, such as 2%, above 0 and up to 100"
    }

    expect send("office", "LIMIT a 1.00000001 TO 1") == "ERR syntax the low is above the high"
    expect send("office", "LIMIT a 1 TO x") == "ERR syntax expected an amount"
    expect send("office", "LIMIT b 1 TO 2") == "ERR unknown_topic b"
    expect send("office", "LIMIT b NONE") == "ERR unknown_topic b"
    expect send("office", "LIST") == "OK 1\nSET a 1.00"
  })
}

test "the office is told of each suspect base topic, watched or not, in byte order" {
  with_shop(() => {
    publish_all()
    expect_ok("office", [
      "LIMIT spot 1 TO 1000 JUMP 1%",
      "LIMIT silver 0.5 TO 2 JUMP 1%",
      "LIMIT inr 1 TO 100 JUMP 1%",
      "LIMIT ring 0 TO 1",
    ])
    expect open_counter("bandra", "ring") == ["WITHDRAWN ring suspect"]
    expect send("office", "SUSPECTS") == "OK 0"

    expect send("metals", "TICK spot=91.125 tin=1 silver=-1") == "OK skipped tin"
    expect_ok("forex", ["TICK inr=800"])
    expect send("office", "SUSPECTS")
      == "OK 3\ninr 800.00 range\nsilver -1.00 range\nspot 91.125 jump 90.00"
    expect send("office", "SUSPECTS spot") == "ERR syntax expected SUSPECTS"

    wait(30s)
    expect send("office", "SUSPECTS") == "OK 1\ninr 800.00 range"
  })
}

test "a formula's JUMP is listed, but doesn't act" {
  with_gold_shop(_ => {
    _ = open_counter("bandra", "gold.22k")
    expect_ok("office", ["LIMIT gold.22k 5000 TO 12000 JUMP 1%"])
    expect send("office", "LIST").ends_with("\nLIMIT gold.22k 5000.00 TO 12000.00 JUMP 1.00%")
    expect_ok("metals", ["TICK gold.usd=2801"])
    expect receive("bandra") == ["RATE gold.22k 7555.00"]
    expect send("office", "SUSPECTS") == "OK 0"
  })
}

// ## Races

test "when a SET and a limit that excludes it are sent at once, one is refused" {
  with_server(() => {
    sign_in_office("office-2")
    expect_ok("office", ["SET a 1"])
    replies = race([("office", "SET a 3"), ("office-2", "LIMIT a 1 TO 2")])
    expect replies.sorted() == ["ERR outside_limit a", "OK"]
  })
}

test "however a feed's connections and the office interleave, a jump is shown only once trusted" {
  with_shop(() => {
    publish_all()
    expect_ok("office", ["LIMIT spot 1 TO 1000 JUMP 10%"])
    expect_ok("metals-2", ["HELLO feed secret-token-of-metals"])
    sign_in_office("office-2")
    _ = open_counter("bandra", "spot cost")
    _ = race([
      ("metals", "TICK spot=200\nTICK spot=9000\nTICK spot=200"),
      ("metals-2", "TICK spot=500\nTICK spot=500"),
      ("office", "BASE spot FROM metals QUIET 60s\nLIMIT spot 2 TO 999 JUMP 5%"),
      ("office-2", "TRUST spot 200\nSUSPECTS"),
    ])

    wait(1s)
    expect_ok("metals", ["TICK spot=200"])
    batches = receive("bandra")
    trusted = "RATE spot 200.00, RATE cost 16000.00"
    for batch in batches {
      expect batch == trusted or batch == "WITHDRAWN spot suspect, WITHDRAWN cost suspect"
    }

    expect batches.last() == trusted
  })
}

// The store can save two changes together. The board has to follow each of them, even if the second
// undoes the first. In either order, the `SET` removes the suspect figure, and `NONE` lets it
// through.
test "a change that another office undoes at once still has its effect on the figure or the level" {
  (change, undoing, shown, shown_next) = each(
    (
      "SET spot 200",
      "BASE spot FROM metals QUIET 30s",
      "WITHDRAWN spot quiet",
      "WITHDRAWN spot suspect",
    ),
    ("LIMIT spot NONE", "LIMIT spot 1 TO 1000 JUMP 1%", "RATE spot 200.00", "RATE spot 200.00"),
  )
  with_shop(() => {
    sign_in_office("office-2")
    expect_ok("office", ["LIMIT spot 1 TO 1000 JUMP 1%"])
    for price in [90, 200] { expect_ok("metals", ["TICK spot={price}"]) }
    replies = race([("office", change), ("office-2", undoing)])

    expect replies == ["OK", "OK"]
    expect_ok("office", [undoing])
    expect open_counter("bandra", "spot") == [shown]
    expect_ok("metals", ["TICK spot=200"])
    expect open_counter("dadar", "spot") == [shown_next]
  })
}

// ## A day of mistakes in README.md's shop

// Sends a request that gets OK, and expects one batch for it. `gold` and `silver` are each an
// amount, or the reason for a withdrawal.
fn expect_shown(connection: Str, request: Str, gold: Str, silver: Str) {
  expect_ok(connection, [request])
  expect receive("bandra") == [gold_and_silver(gold, silver)]
}

fn gold_and_silver(gold: Str, silver: Str) -> Text {
  [("gold.22k", gold), ("silver.usd", silver)]
    .map(
      ((name, shown)) => "{if shown[0].is_digit() { "RATE" } else { "WITHDRAWN" }} {name} {shown}"
    )
    .join(", ")
}

test "a wrong figure, margin or formula never becomes a selling price" {
  with_server(() => {
    define_gold_shop(gold_quiet_after: 60)
    expect_ok("office", [
      "BASE silver.usd FROM metals QUIET 60s",
      "LIMIT gold.usd 1500 TO 5000 JUMP 2%",
      "LIMIT margin 0 TO 0.1",
      "LIMIT gold.22k 5000 TO 12000",
    ])
    sign_in_feed("metals")
    sign_in_feed("forex")
    expect_ok("metals", ["TICK gold.usd=2650.25 silver.usd=31.10"])
    expect_ok("forex", ["TICK usd.inr=83.4125"])
    expect open_counter("bandra", "gold.22k silver.usd") == [gold_and_silver("7148.00", "31.10")]

    a_figure_is_outside_its_range()
    a_figure_jumps()
    the_market_moves()
    it_moves_back_during_a_quiet_spell()
    mistakes_are_refused()
    a_formula_is_wrong()
    the_office_overrides_the_feed()
    the_broker_restarts()
  })
}

fn a_figure_is_outside_its_range() {
  expect_shown("metals", "TICK gold.usd=265.025 silver.usd=31.20", "suspect", "31.20")
  expect send("office", "SUSPECTS") == "OK 1\ngold.usd 265.025 range"
  expect_shown("metals", "TICK gold.usd=2650", "7148.00", "31.20")
  expect send("office", "SUSPECTS") == "OK 0"
}

fn a_figure_jumps() {
  expect_shown("metals", "TICK gold.usd=2703.00000001", "suspect", "31.20")
  expect_shown("metals", "TICK gold.usd=2703", "7290.00", "31.20")
  expect_shown("metals", "TICK gold.usd=2648.94", "7145.00", "31.20")
}

fn the_market_moves() {
  expect_shown("metals", "TICK gold.usd=2800", "suspect", "31.20")
  close("metals")
  sign_in_feed("metals")
  ticked = checkpoint().at
  expect_ok("metals", ["TICK gold.usd=2801"])
  expect receive("bandra").is_empty()
  expect send("office", "SUSPECTS") == "OK 1\ngold.usd 2801.00 jump 2648.94"

  wait_until(ticked + 40_000)
  expect_shown("office", "TRUST gold.usd 2800", "7555.00", "31.20")
  wait_until(ticked + 60_000)
  expect receive("bandra").last() == gold_and_silver("quiet", "quiet")
}

fn it_moves_back_during_a_quiet_spell() {
  ticked = checkpoint().at
  expect_shown("metals", "TICK gold.usd=2650", "suspect", "quiet")
  expect send("office", "SUSPECTS") == "OK 1\ngold.usd 2650.00 jump 2801.00"
  wait_until(ticked + 60_000)
  expect receive("bandra") == [gold_and_silver("quiet", "quiet")]
  expect send("office", "SUSPECTS") == "OK 0"

  expect_ok("office", ["TRUST gold.usd 2650"])
  expect receive("bandra").is_empty()
  expect_shown("metals", "TICK gold.usd=2651 silver.usd=31.30", "7150.00", "31.30")
}

fn mistakes_are_refused() {
  for (request, error) in [
    ("SET margin 0.35", "outside_limit margin"),
    ("LIMIT margin 0.05 TO 0.1", "outside_limit margin"),
    ("TRUST gold.usd 265", "outside_limit gold.usd"),
    ("TRUST margin 0.05", "not_base margin"),
    ("LIMIT zinc.usd 1 TO 2", "unknown_topic zinc.usd"),
    ("LIMIT gold.usd 2 TO 1", "syntax the low is above the high"),
    (
      "LIMIT gold.usd 1 TO 2 JUMP 0%",
      "syntax expected a percentage, such as 2%, above 0 and up to 100",
    ),
    ("TRUST gold.usd", "syntax expected TRUST topic amount"),
  ] {
    expect send("office", request) == "ERR {error}"
  }

  expect receive("bandra").is_empty()
  for connection in ["metals", "bandra"] {
    for request in ["TRUST gold.usd 2651", "LIMIT gold.usd NONE", "SUSPECTS"] {
      expect send(connection, request) == "ERR forbidden"
    }
  }

  expect receive("bandra").is_empty()
}

fn a_formula_is_wrong() {
  expect_shown(
    "office",
    "DEFINE gold.22k = gold.24k * 22 / 24 * margin ROUND ceiling TO 1",
    "suspect",
    "31.30",
  )
  expect send("office", "SUSPECTS") == "OK 0"
  expect_shown("office", "LIMIT gold.22k NONE", "242.00", "31.30")
  expect_shown("office", gold_22k, "7150.00", "31.30")
  expect_ok("office", ["LIMIT gold.22k 7150 TO 7150", "LIMIT gold.22k 5000 TO 12000"])
  expect receive("bandra").is_empty()
}

fn the_office_overrides_the_feed() {
  expect send("office", "SET gold.usd 265") == "ERR outside_limit gold.usd"
  expect_shown("office", "SET gold.usd 2900", "7822.00", "31.30")
  expect_shown("office", "BASE gold.usd FROM metals QUIET 60s", "quiet", "31.30")
  expect_shown("metals", "TICK gold.usd=3000", "suspect", "31.30")
  expect_shown("office", "TRUST gold.usd 3000", "8091.00", "31.30")
  expect_shown("metals", "TICK gold.usd=3100", "suspect", "31.30")
  expect_shown("office", "LIMIT gold.usd 1500 TO 5000 JUMP 5%", "8361.00", "31.30")
}

fn the_broker_restarts() {
  wait(5s)
  kill()
  reopen_gold_shop()
  close("bandra")
  listed = send("office", "LIST")
  expect listed.lines()[0] == "OK 10"
    and listed.lines()[8..] == [
      "LIMIT gold.22k 5000.00 TO 12000.00",
      "LIMIT gold.usd 1500.00 TO 5000.00 JUMP 5.00%",
      "LIMIT margin 0.00 TO 0.10",
    ]

  expect open_counter("bandra", "gold.22k silver.usd") == [gold_and_silver("quiet", "quiet")]
  expect_shown("metals", "TICK gold.usd=0", "suspect", "quiet")
  expect_shown("metals", "TICK gold.usd=3100", "8361.00", "quiet")
  expect_shown("metals", "TICK gold.usd=2650.25", "suspect", "quiet")

  expect_ok("office", ["DROP gold.22k", gold_22k])
  remaining = send("office", "LIST")
  expect remaining.starts_with("OK 9\n") and not remaining.contains("LIMIT gold.22k")
}
