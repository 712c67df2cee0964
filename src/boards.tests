import ./books { book_of }

// `spread` is built on `spot` by two routes, and is zero only if both use the same value of it.
const shop = [
  "BASE spot FROM metals QUIET 30s",
  "BASE silver FROM metals QUIET 30s",
  "BASE inr FROM forex QUIET 60s",
  "SET margin 0.1",
  "DEFINE cost = spot * inr ROUND half_up TO 0.01",
  "DEFINE ring = cost * (1 + margin) ROUND ceiling TO 10",
  "DEFINE spread = cost - spot * inr ROUND down TO 1",
  "DEFINE anklet = silver * inr ROUND half_up TO 0.01",
]

fn Board.tick(edit self, feed: Str, figures: [(Name, Amount)]) {
  _ = @publish(feed, Map.of_pairs(figures), @now)
}

fn open_shop(watched: [Name]) -> Board {
  var board = Board(book_of(shop), Clock.monotonic())
  board.watch(Frozen.of(copy watched))
  board.tick("metals", [("spot", 90), ("silver", 1)])
  board.tick("forex", [("inr", 80)])
  board
}

test "a rate is withdrawn until all of its figures have arrived" {
  var board = Board(book_of(shop), Clock.monotonic())
  board.watch(Frozen.of(["ring"]))
  board.tick("metals", [("spot", 90)])
  expect board.reading("ring") == :withdrawn(:quiet)
  board.tick("forex", [("inr", 80)])
  expect board.reading("ring") == :rate(7920)
}

test "a formula that reaches a figure by two routes sees one value of it" {
  var board = open_shop(["spread"])
  board.tick("metals", [("spot", 95)])
  expect board.reading("cost") == :rate(7600) and board.reading("spread") == :rate(0)
}

test "a tick recalculates only the watched formulas that it affects, once each" {
  var board = open_shop(["ring", "spread"])
  before = board.calculations
  board.tick("metals", [("silver", 2)])
  board.tick("metals", [("spot", 90)])
  expect board.calculations == before

  board.tick("forex", [("inr", 81)])
  expect board.calculations == before + 3

  // This is too little to move `cost`, so `ring` isn't looked at.
  board.tick("forex", [("inr", 81.000001)])
  expect board.calculations == before + 5
}

test "a topic that's watched again catches up on the ticks that it missed" {
  var board = open_shop(["ring"])
  board.watch(Frozen.of([]))
  before = board.calculations
  board.tick("metals", [("spot", 100)])
  expect board.calculations == before

  board.watch(Frozen.of(["ring"]))
  expect board.reading("ring") == :rate(8800)
}

test "a topic that isn't its feed's is skipped, and the rest of the tick is applied" {
  var board = open_shop(["ring", "anklet"])
  other: Name = each("inr", "margin", "ring", "tin")
  tick: Map<Name, Amount> = Map.of_pairs([("spot", 100), (other, 1), ("silver", 2)])
  expect board.publish("metals", tick, board.now) == [other]
  expect board.reading("ring") == :rate(8800) and board.reading("anklet") == :rate(160)
}

test "a tick with none of its feed's topics is refused, with the first" {
  var board = open_shop(["inr"])
  expect board.tick("metals", [("tin", 1), ("inr", 1)]) fails :not_yours("tin")
  expect board.tick("metals", [("inr", 1), ("tin", 1)]) fails :not_yours("inr")
  expect board.reading("inr") == :rate(80)
}

test "a stale or overtaken figure still counts as its feed's own" {
  var board = open_shop(["spot"])
  _ = board.advance(board.now + 40s)
  board.tick("metals", [("spot", 91)])
  tick: Map<Name, Amount> = Map.of_pairs([(each("spot", "silver"), 2), ("tin", 1)])
  expect board.publish("metals", tick, board.now - 30s) == ["tin"]
  expect board.reading("spot") == :rate(91)
}

test "new definitions apply at once, to the figures that have already arrived" {
  var board = open_shop(["ring", "anklet"])
  board.adopt(book_of(shop[..7] + ["SET margin 0.2"]))
  expect board.reading("ring") == :rate(8640)
  expect board.reading("anklet") == :withdrawn(:undefined)
}

test "a topic that's moved to another feed waits for that feed" {
  var board = open_shop(["ring"])
  board.adopt(book_of(shop[..] + ["BASE inr FROM bank QUIET 60s"]))
  expect board.reading("ring") == :withdrawn(:quiet)
}

test "a figure is withdrawn at the very moment that its time is up, with all that's built on it" {
  var board = open_shop(["ring", "anklet", "inr", "margin"])
  start = board.now
  expect board.advance(start + 10s).is_empty()
  board.tick("metals", [("silver", 1)])
  expect board.next_expiry() == start + 30s
  expect board.advance(start + 30s - 1us).is_empty()
  expect board.reading("ring") == :rate(7920)

  expect board.advance(start + 30s) == ["spot"]
  expect board.reading("ring") == :withdrawn(:quiet)
  expect board.reading("anklet") == :rate(80) and board.reading("margin") == :rate(0.1)
  expect board.next_expiry() == start + 40s
}

test "a shorter time applies to a figure that has arrived, and a longer one doesn't revive it" {
  var board = open_shop(["ring"])
  _ = board.advance(board.now + 10s)
  board.adopt(book_of(shop[..] + ["BASE spot FROM metals QUIET 10s"]))
  expect board.reading("ring") == :withdrawn(:quiet)
  board.adopt(book_of(shop))
  expect board.reading("ring") == :withdrawn(:quiet)
}

test "each figure of a tick that had to wait gets what's left of its own time" {
  var board = open_shop(["spot", "silver"])
  board.adopt(book_of(shop[..] + ["BASE silver FROM metals QUIET 50s"]))
  arrived_at = board.now + 1s
  _ = board.advance(arrived_at + 30s)
  _ = board.publish("metals", Map.of_pairs([("spot", 91), ("silver", 2)]), arrived_at)
  expect board.reading("spot") == :withdrawn(:quiet) and board.reading("silver") == :rate(2)
  expect board.next_expiry() == arrived_at + 50s
}

// ## Limits

// Switches to the shop's own definitions, with these changes.
fn Board.amend(edit self, requests: [Str]) { @adopt(book_of(shop[..] + requests)) }

test "a figure outside its range withdraws all that's built on it, until a good one comes" {
  var board = open_shop(["ring", "anklet"])
  board.amend(["LIMIT spot 50 TO 100"])
  board.tick("metals", [("spot", each(49.99999999, 100.00000001)), ("silver", 2)])
  expect board.reading("spot") == :withdrawn(:suspect)
  expect board.reading("ring") == :withdrawn(:suspect) and board.reading("anklet") == :rate(160)

  board.tick("metals", [("spot", 50)])
  expect board.reading("ring") == :rate(4400)
  board.tick("metals", [("spot", 100)])
  expect board.reading("ring") == :rate(8800)
}

test "a formula is judged by its rounded rate, and what it's built on is still shown" {
  var board = open_shop(["ring", "spread"])
  board.tick("metals", [("spot", 90.01)])  // That makes a ring 7920.88 before rounding.
  board.amend(["LIMIT ring 7930 TO 7930"])
  expect board.reading("ring") == :rate(7930)
  board.amend(["LIMIT ring 7920 TO 7929"])
  expect board.reading("ring") == :withdrawn(:suspect) and board.reading("cost") == :rate(7200.8)

  board.amend(["LIMIT cost 0 TO 7200"])
  for name in ["cost", "ring", "spread"] { expect board.reading(name) == :withdrawn(:suspect) }
  board.tick("metals", [("spot", 90)])
  expect board.reading("ring") == :rate(7920)
}

test "the old reasons come before a formula's range, and its first withdrawn input's comes first" {
  for (expression, reason) in [
    ("1 / 0", "division_by_zero"),
    ("1000000 * 1000000", "out_of_range"),
    ("tin + spot", "quiet"),
    ("spot * 0 + tin", "suspect"),
  ] {
    var board = open_shop(["ring"])
    board.amend([
      "BASE tin FROM metals QUIET 30s",
      "DEFINE ring = {expression} ROUND up TO 1",
      "LIMIT ring 1 TO 2",
      "LIMIT spot 1 TO 2",
    ])
    expect board.reading("ring") is :withdrawn(given) and given.name == reason
  }
}

test "a SET amount that's outside its range isn't shown, though no catalog would save one" {
  var board = open_shop(["ring"])
  board.amend(["LIMIT margin 0.2 TO 1"])
  for name in ["margin", "ring"] { expect board.reading(name) == :withdrawn(:suspect) }
}

test "a suspect figure ages like any other" {
  var board = open_shop(["ring"])
  board.amend(["LIMIT spot 50 TO 100"])
  _ = board.advance(board.now + 10s)
  board.tick("metals", [("spot", 9)])
  _ = board.advance(board.now + 30s - 1us)
  expect board.reading("ring") == :withdrawn(:suspect)
  _ = board.advance(board.now + 1us)
  expect board.reading("ring") == :withdrawn(:quiet)
}

// ## Jumps

const guarded: Str = "LIMIT spot 1 TO 1000 JUMP 10%"

// What `spot` shows once its feed has sent this amount.
fn Board.spot_after(edit self, amount: Amount) -> Reading {
  @tick("metals", [("spot", amount)])
  @reading("spot")
}

test "a jump stays suspect however often it's sent, and after a quiet spell" {
  var board = open_shop(["spot"])
  board.amend([guarded])
  for _ in 0..3 { expect board.spot_after(100) == :withdrawn(:suspect) }
  expect board.advance(board.now + 24h).has("spot")
  expect board.spot_after(100) == :withdrawn(:suspect)
  expect board.spot_after(99) == :rate(99) and board.spot_after(100) == :rate(100)
}

test "a level moves while nobody is watching" {
  var board = open_shop([])
  board.amend([guarded])
  for amount in [99, 108, 200] { board.tick("metals", [("spot", Amount(amount))]) }
  board.watch(Frozen.of(["spot"]))
  expect board.reading("spot") == :withdrawn(:suspect) and board.spot_after(118) == :rate(118)
}

test "a skipped, stale or overtaken figure doesn't move the level" {
  var board = open_shop(["spot"])
  board.amend([guarded])
  board.tick("forex", [("spot", 99), ("inr", 80)])
  _ = board.publish("metals", Map.of_pairs([("spot", 99)]), board.now - 1s)
  _ = board.advance(board.now + 60s)
  _ = board.publish("metals", Map.of_pairs([("spot", 99)]), board.now - 30s)
  expect board.spot_after(100) == :withdrawn(:suspect)
}

test "a level outlasts every redefinition, and meanwhile neither acts nor moves" {
  cases: List<(Str, Reading)> = [
    ("BASE spot FROM metals QUIET 1s", :withdrawn(:quiet)),
    ("BASE spot FROM forex QUIET 30s", :withdrawn(:quiet)),
    ("SET spot 500", :rate(500)),
    ("DEFINE spot = 500 ROUND up TO 1", :rate(500)),
  ]
  for (definition, meanwhile) in cases {
    var board = open_shop(["spot"])
    _ = board.advance(board.now + 10s)
    board.amend([guarded, definition])
    expect board.reading("spot") == meanwhile
    board.amend([guarded])
    expect board.spot_after(500) == :withdrawn(:suspect) and board.spot_after(99) == :rate(99)
  }
}

test "a figure that passes a changed limit becomes the level, unless it has gone quiet" {
  var board = open_shop(["spot"])
  board.amend([guarded])
  expect board.spot_after(108) == :withdrawn(:suspect)
  board.amend(["LIMIT spot 1 TO 1000 JUMP 20%"])
  board.amend([guarded])
  expect board.reading("spot") == :rate(108) and board.spot_after(90) == :withdrawn(:suspect)

  _ = board.advance(board.now + 30s)
  board.amend([])
  board.amend([guarded])
  expect board.spot_after(90) == :withdrawn(:suspect)
}

test "a figure that was good stays the level when a later range excludes it" {
  var board = open_shop(["spot"])
  board.amend(["LIMIT spot 500 TO 1000 JUMP 10%"])
  expect board.reading("spot") == :withdrawn(:suspect)
  expect board.spot_after(900) == :withdrawn(:suspect)
}

test "a formula may jump" {
  var board = open_shop(["ring"])
  board.amend(["LIMIT ring 0 TO 100000 JUMP 1%"])
  board.tick("metals", [("spot", 900)])
  expect board.reading("ring") == :rate(79200)
}

test "TRUST judges even a good figure again, and one that passes becomes the level" {
  var board = open_shop(["spot"])
  board.amend([guarded])
  board.trust("spot", 200)
  expect board.reading("spot") == :withdrawn(:suspect)
  expect board.spot_after(90) == :withdrawn(:suspect)

  board.trust("spot", 100)
  expect board.reading("spot") == :rate(90) and board.spot_after(100) == :withdrawn(:suspect)
}

test "an amount that's trusted with no figure and no limit is the level for later ones" {
  var board = open_shop(["spot"])
  _ = board.advance(board.now + 30s)
  board.trust("spot", 200)
  expect board.reading("spot") == :withdrawn(:quiet)
  board.amend([guarded])
  expect board.spot_after(90) == :withdrawn(:suspect) and board.spot_after(220) == :rate(220)
}

test "TRUST is only for a base topic, and doesn't get round its range" {
  var board = open_shop(["spot"])
  board.amend([guarded, "LIMIT margin 0 TO 1"])
  expect board.trust("tin", 1) fails :unknown_topic("tin")
  expect board.trust("margin", 2) fails :not_base("margin")
  expect board.trust("ring", 1) fails :not_base("ring")
  expect board.trust("spot", 1001) fails :outside_limit("spot")

  expect board.spot_after(1001) == :withdrawn(:suspect)
  board.trust("spot", 1000)
  expect board.reading("spot") == :withdrawn(:suspect)
}
