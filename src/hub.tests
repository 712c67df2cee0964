// No timer runs in these tests, so it's as late as it could be.
import ./books { book_of }

// `spot` goes quiet after the given time.
fn shop(quiet_after: Str) -> Frozen<Book> {
  book_of([
    "BASE spot FROM metals QUIET {quiet_after}",
    "BASE inr FROM forex QUIET 60s",
    "DEFINE cost = spot * inr ROUND half_up TO 0.01",
    "LIMIT spot 1 TO 1000 JUMP 10%",
  ])
}

// `cost` is watched, and is still on the board although the time for `spot` is up.
fn overdue(edit tx: Tx) -> Live {
  var live = Live(Board(shop("30s"), Clock.monotonic()), 0)
  live.watch(edit tx, 1, ["cost"])
  _ = live.publish(edit tx, "metals", Map.of_pairs([("spot", 90)]), Clock.monotonic())
  _ = live.publish(edit tx, "forex", Map.of_pairs([("inr", 80)]), Clock.monotonic())
  _ = tasks.sleep(30s)
  expect live.board.reading("cost") == :rate(7200)
  live
}

test "a tick isn't combined with another feed's overdue figure" {
  var tx = Tx.for_test(), live = overdue(edit tx)
  _ = live.publish(edit tx, "forex", Map.of_pairs([("inr", 81)]), Clock.monotonic())
  expect live.batch(["cost", "inr"], 0).rows == [("cost", :withdrawn(:quiet)), ("inr", :rate(81))]
}

test "a figure that arrives after a lull gets its full time" {
  var tx = Tx.for_test(), live = overdue(edit tx)
  _ = live.publish(edit tx, "metals", Map.of_pairs([("spot", 91)]), Clock.monotonic())
  _ = tasks.sleep(29s)
  live.catch_up(edit tx)
  expect live.board.reading("cost") == :rate(7280)
}

test "a new watcher gets no overdue figure, and the others are told that it has gone" {
  var tx = Tx.for_test(), live = overdue(edit tx)
  before = live.batch_number
  live.watch(edit tx, 2, [each("cost", "spot")])
  expect live.batch(["cost", "spot"], 0).rows.all(row => row.1 == :withdrawn(:quiet))
  expect live.batch_number > before
}

test "a longer time doesn't save a figure that's already overdue" {
  var tx = Tx.for_test(), live = overdue(edit tx)
  live.adopt(edit tx, shop("3600s"), 1)
  expect live.board.reading("cost") == :withdrawn(:quiet)
}

test "an overdue figure isn't listed as suspect" {
  var tx = Tx.for_test(), live = overdue(edit tx)
  _ = live.publish(edit tx, "metals", Map.of_pairs([("spot", 900)]), Clock.monotonic())
  expect live.suspects(edit tx).size == 1
  _ = tasks.sleep(30s)
  expect live.suspects(edit tx).is_empty()
}

test "TRUST doesn't bring back an overdue figure, or make it the level" {
  var tx = Tx.for_test(), live = overdue(edit tx)
  live.trust(edit tx, "spot", 99)
  expect live.board.reading("cost") == :withdrawn(:quiet)
  _ = live.publish(edit tx, "metals", Map.of_pairs([("spot", 108)]), Clock.monotonic())
  expect live.board.reading("cost") == :rate(8640)
}
