// What a pace holds back, and what ends its wait.
import server/scenarios {
  checkpoint, close, main_host, send_sigterm, wait, write_bytes, write_bytes_until,
}
import ../main { with_server }
import ./clients {
  batches_for, batches_in, expect_batch_at, expect_no_batch_until, expect_ok, hear_until,
  open_counter, receive, send, sign_in_counter, stall, wait_until,
}
import ./shops { publish_all, race_the_market, with_gold_shop, with_shop }

with scenarios

const bad_pace: Str = "ERR syntax expected EVERY and then only seconds, from 1s to 300s"

test "a pace is from 1 to 300 seconds, comes last, and isn't among the 200 topics" {
  with_server(() => {
    names = List.filled_by(200, i => "t{i}")
    for name in names { expect_ok("office", ["SET {name} 1"]) }
    watch = "WATCH {names.join(" ")}"
    for rest in ["", "s", "-1s", "+1s", "1m", "10 s", "1s t0", "1s EVERY 1s", "{"9".repeat(30)}s"] {
      expect send("office", "{watch} EVERY {rest}") == bad_pace
    }

    expect send("office", "{watch} more EVERY 1s") == "ERR too_many_topics"
    expect send("office", "{watch} more EVERY 0s") == bad_pace
    expect batches_for("office", "{watch} EVERY {each(1, 300)}s")
      == [names.map(name => "RATE {name} 1.00").join(", ")]
  })
}

test "a withdrawal doesn't wait for the pace, and brings the newest set with it" {
  (connection, request, reason) = each(
    ("office", "BASE spot FROM forex QUIET 30s", "quiet"),
    ("metals", "TICK spot=9000", "suspect"),
    ("office", "LIMIT ring 1 TO 2", "suspect"),
    ("office", "DEFINE ring = 1 / 0 ROUND up TO 1", "division_by_zero"),
    ("office", "SET margin 90000000000", "out_of_range"),
    ("office", "DROP ring", "undefined"),
  )
  with_shop(() => {
    publish_all()
    expect_ok("office", ["LIMIT spot 1 TO 1000"])
    _ = open_counter("bandra", "ring inr EVERY 300s")
    expect_ok("forex", ["TICK inr=81"])
    expect receive("bandra") == []
    expect_ok(connection, [request])
    expect receive("bandra") == ["WITHDRAWN ring {reason}, RATE inr 81.00"]
  })
}

test "an accepted limit brings a paced counter the newest set at once, and a refused one doesn't" {
  with_gold_shop(_ => {
    expect_ok("metals", ["TICK gold.usd=265.025"])
    began = checkpoint().at
    expect batches_for("a", "WATCH gold.22k EVERY 60s") == ["RATE gold.22k 715.00"]
    expect_ok("metals", ["TICK gold.usd=2650.25"])
    expect send("office", "LIMIT margin 0.05 TO 0.1") == "ERR outside_limit margin"
    expect_no_batch_until("a", began + 3_000)
    expect_ok("office", [each("LIMIT gold.22k 5000 TO 12000", "LIMIT gold.usd 1500 TO 5000")])
    expect receive("a") == ["RATE gold.22k 7148.00"]
    expect_ok("metals", ["TICK gold.usd=2651"])
    expect_batch_at("a", began + 63_000, "RATE gold.22k 7150.00")
  })
}

test "a paced counter isn't left halfway through the office's changes" {
  with_gold_shop(began => {
    expect batches_for("a", "WATCH gold.22k EVERY 30s") == ["RATE gold.22k 7148.00"]
    expect_no_batch_until("a", began + 31_000)
    expect send("office", "SET duty 0.10\nSET margin 0.02") == "OK\nOK"
    expect receive("a").last() == "RATE gold.22k 7310.00"
    expect_no_batch_until("a", began + 35_000)
    expect_ok("office", ["SET making 500"])
    expect_no_batch_until("a", began + 36_000)
    expect_ok("metals", ["TICK gold.usd=2651"])
    expect_batch_at("a", began + 61_000, "RATE gold.22k 7312.00")
  })
}

test "a definition that's sent again unchanged still ends the wait of a counter that's behind" {
  with_gold_shop(_ => {
    expect open_counter("bandra", "gold.22k EVERY 300s") == ["RATE gold.22k 7148.00"]
    expect_ok("metals", ["TICK gold.usd=2651"])
    wait(1s)
    expect receive("bandra") == []
    expect_ok("office", ["SET margin 0.035"])
    expect receive("bandra") == ["RATE gold.22k 7150.00"]
  })
}

test "a quiet feed's rate leaves a paced counter on time, and comes back at its pace" {
  with_shop(() => {
    ticked = checkpoint().at
    expect_ok("metals", ["TICK spot=91"])
    wait(25s)
    expect open_counter("bandra", "spot EVERY 20s") == ["RATE spot 91.00"]
    expect_batch_at("bandra", ticked + 30_000, "WITHDRAWN spot quiet")
    expect_ok("metals", ["TICK spot=92"])
    expect_batch_at("bandra", ticked + 50_000, "RATE spot 92.00")
  })
}

test "a new reason for a withdrawal doesn't wait for the pace either" {
  with_shop(() => {
    expect_ok("office", ["LIMIT spot 1 TO 1000"])
    _ = open_counter("bandra", "spot EVERY 300s")
    expect_ok("metals", ["TICK spot=9000"])
    expect receive("bandra") == ["WITHDRAWN spot suspect"]
    wait(30s)
    expect receive("bandra") == ["WITHDRAWN spot quiet"]
  })
}

// The freeze begins at each point between two heartbeats, so that any timer can be the first due.
test "when a frozen broker wakes, a held price whose figure has run out isn't sent" {
  with_shop(() => {
    publish_all()
    wait(1s * each(0..5))
    _ = open_counter("bandra", "spot EVERY 1s")
    expect_ok("metals", ["TICK spot=91"])
    main_host().pause(40s)
    simulate(only: [], () => wait(41s))
    expect receive("bandra") == ["WITHDRAWN spot quiet"]
  })
}

// The counter's writes are stuck during both, so it first looks at the board after the tick.
test "a tick that follows the office's change doesn't get past a pace with it" {
  with_shop(() => {
    publish_all()
    sign_in_counter("bandra")
    due = checkpoint().at + 10_000
    expect batches_for("bandra", "WATCH spot EVERY 10s") == ["RATE spot 90.00"]

    // Each of these is refused, so it leaves the list and the wait alone, and gets 65 bytes back.
    stall("bandra", "WATCH EVERY\n".repeat(2_000))
    expect_ok("office", ["SET margin 0.2"])
    expect_ok("metals", ["TICK spot=91"])
    expect not hear_until("bandra", due - 1_000).contains("BATCH")
    expect_batch_at("bandra", due, "RATE spot 91.00")
  })
}

test "however feeds, the office and counters interleave, each counter keeps its own pace" {
  with_shop(() => {
    publish_all()
    _ = open_counter("unpaced", "margin ring")
    _ = open_counter("slow", "margin ring EVERY 20s")
    for counter in ["bandra", "dadar"] { sign_in_counter(counter) }
    _ = send("bandra", "WATCH margin ring EVERY 10s")
    racing = race_the_market("dadar", "WATCH margin ring EVERY 300s\nWATCH margin ring EVERY 1s")

    // Whichever ticks came before it, the last margin has reached every counter.
    counters = ["unpaced", "slow", "bandra", "dadar"]
    heard = counters.map(counter => receive(counter))
    for batches in heard[..3] + [racing + heard[3]] {
      expect batches.last()?.starts_with("RATE margin 0.30") == true
    }

    // Only the office's two changes can have got past the longer paces.
    expect heard[1].size <= 2 and heard[2].size <= 2

    began = checkpoint().at
    expect_ok("office", ["SET margin 0.4"])
    for counter in counters {
      expect receive(counter).last() == "RATE margin 0.40, RATE ring 10810.00"
    }

    expect_ok("forex", ["TICK inr=84"])
    newest = "RATE margin 0.40, RATE ring 10940.00"
    wait(2s)
    expect receive("unpaced") == [newest]
    expect receive("dadar").last() == newest
    expect_batch_at("bandra", began + 10_000, newest)
    expect receive("slow") == []
    wait(10s)
    expect receive("slow") == [newest]
  })
}

// ## While a price is held back

// Opens the counter "bandra" at a pace, with a price of 91 held back. Returns when that's due.
fn hold_a_price(seconds: Int) -> Int {
  expect_ok("office", ["BASE spot FROM metals QUIET 3600s"])
  publish_all()
  sign_in_counter("bandra")
  due = checkpoint().at + 1000 * seconds
  expect batches_for("bandra", "WATCH spot EVERY {seconds}s") == ["RATE spot 90.00"]
  expect_ok("metals", ["TICK spot=91"])
  due
}

test "part of a line doesn't delay a held batch, and is carried out when it ends" {
  with_shop(() => {
    due = hold_a_price(10)
    (start, end) = each(("WATCH in", "r"), ("{"WATCH inr".pad_end(16 << 10)}\r", ""))
    _ = write_bytes("bandra", start, 100ms)
    expect_batch_at("bandra", due, "RATE spot 91.00")
    expect batches_for("bandra", end) == ["RATE inr 80.00"]
  })
}

test "while a batch is held, a line is still limited to 16 KB and 30 seconds" {
  with_shop(() => {
    _ = hold_a_price(each(10, 300))
    if each(true, false) {
      reply = write_bytes("bandra", "WATCH".pad_end((16 << 10) + 2), 1s)
      expect reply.bytes() == "ERR too_long\n" and reply.is_closed()
    } else {
      piece = each("", " ")
      _ = write_bytes("bandra", "WATCH", 100ms)
      for _ in 0..4 {
        expect not write_bytes_until("bandra", piece, 7s, _ => false).is_closed()
      }

      expect write_bytes_until("bandra", piece, 3s, _ => false).is_closed()
    }
  })
}

test "a held batch keeps neither a counter that hangs up, nor a broker that's shutting down" {
  with_shop(() => {
    _ = hold_a_price(300)
    since = checkpoint()
    if each(true, false) {
      close("bandra")
      expect send("office", "STATUS").contains(" watched=0 ")
    } else {
      send_sigterm()
      expect since.exit_codes() == [0]
    }

    expect checkpoint().at - since.at < 1000
  })
}

test "the office may watch at a pace, and its requests are answered while it waits" {
  with_shop(() => {
    publish_all()
    due = checkpoint().at + 2_000
    expect batches_for("office", "WATCH spot EVERY 2s") == ["RATE spot 90.00"]
    expect_ok("metals", ["TICK spot=91"])
    expect send("office", "TRUST spot 91\nSUSPECTS") == "OK\nOK 0"
    expect_batch_at("office", due, "RATE spot 91.00")
    expect batches_for("office", "SET spot 2\nSET spot 3") == ["RATE spot 2.00", "RATE spot 3.00"]
  })
}

test "an empty list drops the batch that was being held" {
  with_shop(() => {
    due = hold_a_price(2)
    expect_ok("bandra", [each("WATCH", "WATCH EVERY 1s")])
    expect hear_until("bandra", due + 10_000) == ""
  })
}

// ## Two counters in README.md's shop, one paced and one not

fn both_golds(pure: Str, alloy: Str) -> Text { "RATE gold.24k {pure}, RATE gold.22k {alloy}" }

// Sends a request that gets OK at `ms`, and expects counter "b" to get this price at once.
fn change_price_at(ms: Int, connection: Str, request: Str, price: Str) {
  wait_until(ms)
  expect_ok(connection, [request])
  expect batches_in(hear_until("b", ms + 200)) == ["RATE gold.22k {price}"]
}

fn tick_gold_at(ms: Int, figure: Str, price: Str) {
  change_price_at(ms, "metals", "TICK gold.usd={figure}", price)
}

test "a paced counter's prices hold still, while another counter gets every change" {
  with_gold_shop(began => {
    changes_wait_for_the_pace(began)
    a_change_is_undone_and_another_comes_late(began)
    the_offices_changes_dont_wait(began)
    a_refused_watch_changes_nothing(began)
    a_new_watch_replaces_the_pace(began)
    the_pace_and_the_list_are_removed(began)
  })
}

fn changes_wait_for_the_pace(began: Int) {
  expect send("a", "WATCH gold.24k gold.22k EVERY 10s")
    == "OK\nBATCH 8\nRATE gold.24k 7533.81\nRATE gold.22k 7148.00\nEND"
  expect send("b", "WATCH gold.22k") == "OK\nBATCH 8\nRATE gold.22k 7148.00\nEND"
  tick_gold_at(began + 2_000, "2651", "7150.00")
  tick_gold_at(began + 5_000, "2655", "7161.00")
  tick_gold_at(began + 8_000, "2660", "7175.00")
  expect_batch_at("a", began + 10_000, both_golds("7561.53", "7175.00"))
}

fn a_change_is_undone_and_another_comes_late(began: Int) {
  tick_gold_at(began + 12_000, "2670", "7201.00")
  tick_gold_at(began + 14_000, "2660", "7175.00")
  expect_no_batch_until("a", began + 23_000)
  tick_gold_at(began + 23_000, "2650.25", "7148.00")
  expect receive("a") == [both_golds("7533.81", "7148.00")]
}

fn the_offices_changes_dont_wait(began: Int) {
  change_price_at(began + 25_000, "office", "SET duty 0.10", "7418.00")
  expect receive("a") == [both_golds("7818.11", "7418.00")]
  change_price_at(began + 33_000, "office", "SET margin 0.02", "7310.00")
  expect receive("a") == [both_golds("7818.11", "7310.00")]
}

fn a_refused_watch_changes_nothing(began: Int) {
  expect_no_batch_until("a", began + 35_000)
  for time in ["0s", "301s", "1.5s", "10"] {
    expect send("a", "WATCH gold.22k EVERY {time}") == bad_pace
  }

  expect send("a", "WATCH EVERY 10s gold.22k") == bad_pace
  expect send("a", "WATCH zinc.usd EVERY 1s") == "ERR unknown_topic zinc.usd"
  tick_gold_at(began + 36_000, "2651", "7312.00")
  expect_batch_at("a", began + 43_000, both_golds("7820.32", "7312.00"))
}

fn a_new_watch_replaces_the_pace(began: Int) {
  tick_gold_at(began + 45_000, "2655", "7324.00")
  expect_no_batch_until("a", began + 46_000)
  expect batches_for("a", "WATCH gold.22k EVERY 60s") == ["RATE gold.22k 7324.00"]
  tick_gold_at(began + 47_000, "2660", "7337.00")
  for second in 51..=101 by 5 { expect hear_until("a", began + 1000 * second) == "ALIVE\n" }
  expect_batch_at("a", began + 106_000, "RATE gold.22k 7337.00")
}

fn the_pace_and_the_list_are_removed(began: Int) {
  tick_gold_at(began + 107_000, "2651", "7312.00")
  expect_no_batch_until("a", began + 108_000)
  expect batches_for("a", "WATCH gold.22k") == ["RATE gold.22k 7312.00"]
  tick_gold_at(began + 109_000, "2650.25", "7310.00")
  expect receive("a") == ["RATE gold.22k 7310.00"]
  expect_no_batch_until("a", began + 110_000)
  expect_ok("a", ["WATCH EVERY 10s"])
  tick_gold_at(began + 111_000, "2651", "7312.00")
  expect hear_until("a", began + 140_000) == ""
}
