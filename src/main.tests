// These tests run the real main on a simulated network, disk and clock.
import tasks
import server/scenarios {
  checkpoint, close, kill, main_host, run_command, send_sigterm, start, wait, write_bytes,
  write_bytes_until,
}
import ./scenes/clients {
  batches_for, batches_in, expect_batch_at, expect_no_batch_until, expect_ok, hear_until,
  open_counter, receive, send, send_and_hang_up, sign_in_counter, sign_in_feed, sign_in_office,
  stall, wait_until,
}
import ./scenes/shops {
  Price, open_slow_counter, publish_all, race_the_market, start_again, with_gold_shop, with_shop,
}

with scenarios

const tokens: List<Text> = [
  "OFFICE_TOKENS=meera:secret-token-of-office",
  "FEED_TOKENS=metals:secret-token-of-metals,forex:secret-token-of-forex",
  "COUNTER_TOKENS=shops:secret-token-of-counter,kiosks:secret-token-of-kiosk",
]

// Starts the server, and signs in the connection "office".
pub fn with_server(scenario: fn()) {
  scenarios.run(
    main,
    settings: ["--listen", "127.0.0.1:8090", tokens[0], tokens[1], tokens[2]],
    () => {
      sign_in_office("office")
      scenario()
    },
  )
}

// ## Signing in

// Returns what the broker says as it refuses to start.
fn complaint_about(variables: [Text]) -> Text {
  ended = run_command("{variables.join(" ")} --listen 127.0.0.1:8090 --data fresh")
  expect ended.exit_code == 2 and ended.stdout == ""
  expect not ended.stderr.contains("secret-token")
  ended.stderr
}

test "the broker doesn't start if a set of tokens is missing or empty" {
  scenarios.run(main, autostart: false, () => {
    role = each(0..3)
    (variable, _) = tokens[role].cut('=')
    var variables = copy tokens
    variables[role] = each("", "{variable}=")
    expect complaint_about(variables).contains(variable)
  })
}

test "the broker doesn't start if two roles share a token, even under different names" {
  scenarios.run(main, autostart: false, () => {
    role = each(0..3)
    var variables = copy tokens
    variables[role].add(",one:secret-token-in-common")
    variables[(role + 1) % 3].add(",other:secret-token-in-common")
    expect complaint_about(variables).contains("can't share a token")
  })
}

fn has_folder(path: Str) -> Bool { main_host().edit_disk(disk => disk.folders.has(path)) }

test "the broker doesn't start with a token of 15 bytes, and does with one of 16" {
  scenarios.run(main, autostart: false, () => {
    feeds = "FEED_TOKENS=metals:metals-demo-token,forex:forex-demo-toke"
    complaint = complaint_about([tokens[0], feeds, tokens[2]])
    expect complaint.contains("error: FEED_TOKENS") and not complaint.contains("demo-toke")
    expect not has_folder("fresh")

    start(["--listen", "127.0.0.1:8090", "--data", "fresh", tokens[0], "{feeds}n", tokens[2]])
    expect_ok("forex", ["HELLO feed forex-demo-token"])
    expect has_folder("fresh")
  })
}

test "a short token is refused for any role, wherever it's listed and however it's written" {
  scenarios.run(main, autostart: false, () => {
    role = each(0..3)
    (variable, _) = tokens[role].cut('=')
    value = each(
      "a-name-of-over-sixteen-bytes:7391",
      "one:7391,other:secret-token-of-other",
      `{"secret-token-of-other":"other","7391":"a-name-of-over-sixteen-bytes"}`,
      `{"\u0037\u0033\u0039\u0031":"one"}`,
    )
    var variables = copy tokens
    variables[role] = "{variable}='{value}'"
    complaint = complaint_about(variables)
    expect complaint.contains("{variable}: each token has to be at least 16 bytes")
    expect not complaint.contains("7391")
  })
}

test "a token is measured in bytes, and any colons or commas in it count" {
  (value, token) = each(
    ("meera:éééééééé", "éééééééé"),
    ("meera:0123:5678:abcdef", "0123:5678:abcdef"),
    (`{"0123,5678:abcdef":"meera"}`, "0123,5678:abcdef"),
  )
  scenarios.run(main, autostart: false, () => {
    start(["--listen", "127.0.0.1:8090", "OFFICE_TOKENS={value}", tokens[1], tokens[2]])
    expect_ok("office", ["HELLO office {token}"])
  })
}

// ## Paces

fn both_golds(pure: Str, alloy: Str) -> Text { "RATE gold.24k {pure}, RATE gold.22k {alloy}" }

// Sends a request that gets OK at `ms`, and expects counter "b" to get this price at once.
fn change_price_at(ms: Int, connection: Str, request: Str, price: Str) {
  wait_until(ms)
  expect_ok(connection, [request])
  expect batches_in(hear_until("b", ms + 200)) == ["RATE gold.22k {price}"]
}

fn tick_gold_at(ms: Int, figure: Str, price: Str) {
  change_price_at(ms, "metals", "TICK gold.usd={figure}", price)
}

test "a paced counter's prices hold still, while another counter gets every change" {
  with_gold_shop(began => {
    changes_wait_for_the_pace(began)
    a_change_is_undone_and_another_comes_late(began)
    the_offices_changes_dont_wait(began)
    a_refused_watch_changes_nothing(began)
    a_new_watch_replaces_the_pace(began)
    the_pace_and_the_list_are_removed(began)
  })
}

fn changes_wait_for_the_pace(began: Int) {
  expect send("a", "WATCH gold.24k gold.22k EVERY 10s")
    == "OK\nBATCH 8\nRATE gold.24k 7533.81\nRATE gold.22k 7148.00\nEND"
  expect send("b", "WATCH gold.22k") == "OK\nBATCH 8\nRATE gold.22k 7148.00\nEND"
  tick_gold_at(began + 2_000, "2651", "7150.00")
  tick_gold_at(began + 5_000, "2655", "7161.00")
  tick_gold_at(began + 8_000, "2660", "7175.00")
  expect_batch_at("a", began + 10_000, both_golds("7561.53", "7175.00"))
}

fn a_change_is_undone_and_another_comes_late(began: Int) {
  tick_gold_at(began + 12_000, "2670", "7201.00")
  tick_gold_at(began + 14_000, "2660", "7175.00")
  expect_no_batch_until("a", began + 23_000)
  tick_gold_at(began + 23_000, "2650.25", "7148.00")
  expect receive("a") == [both_golds("7533.81", "7148.00")]
}

fn the_offices_changes_dont_wait(began: Int) {
  change_price_at(began + 25_000, "office", "SET duty 0.10", "7418.00")
  expect receive("a") == [both_golds("7818.11", "7418.00")]
  change_price_at(began + 33_000, "office", "SET margin 0.02", "7310.00")
  expect receive("a") == [both_golds("7818.11", "7310.00")]
}

const bad_pace: Str = "ERR syntax expected EVERY and then only seconds, from 1s to 300s"

fn a_refused_watch_changes_nothing(began: Int) {
  expect_no_batch_until("a", began + 35_000)
  for time in ["0s", "301s", "1.5s", "10"] {
    expect send("a", "WATCH gold.22k EVERY {time}") == bad_pace
  }

  expect send("a", "WATCH EVERY 10s gold.22k") == bad_pace
  expect send("a", "WATCH zinc.usd EVERY 1s") == "ERR unknown_topic zinc.usd"
  tick_gold_at(began + 36_000, "2651", "7312.00")
  expect_batch_at("a", began + 43_000, both_golds("7820.32", "7312.00"))
}

fn a_new_watch_replaces_the_pace(began: Int) {
  tick_gold_at(began + 45_000, "2655", "7324.00")
  expect_no_batch_until("a", began + 46_000)
  expect batches_for("a", "WATCH gold.22k EVERY 60s") == ["RATE gold.22k 7324.00"]
  tick_gold_at(began + 47_000, "2660", "7337.00")
  for second in 51..=101 by 5 { expect hear_until("a", began + 1000 * second) == "ALIVE\n" }
  expect_batch_at("a", began + 106_000, "RATE gold.22k 7337.00")
}

fn the_pace_and_the_list_are_removed(began: Int) {
  tick_gold_at(began + 107_000, "2651", "7312.00")
  expect_no_batch_until("a", began + 108_000)
  expect batches_for("a", "WATCH gold.22k") == ["RATE gold.22k 7312.00"]
  tick_gold_at(began + 109_000, "2650.25", "7310.00")
  expect receive("a") == ["RATE gold.22k 7310.00"]
  expect_no_batch_until("a", began + 110_000)
  expect_ok("a", ["WATCH EVERY 10s"])
  tick_gold_at(began + 111_000, "2651", "7312.00")
  expect hear_until("a", began + 140_000) == ""
}

test "a pace is from 1 to 300 seconds, comes last, and isn't among the 200 topics" {
  with_server(() => {
    names = List.filled_by(200, i => "t{i}")
    for name in names { expect_ok("office", ["SET {name} 1"]) }
    watch = "WATCH {names.join(" ")}"
    for rest in ["", "s", "-1s", "+1s", "1m", "10 s", "1s t0", "1s EVERY 1s", "{"9".repeat(30)}s"] {
      expect send("office", "{watch} EVERY {rest}") == bad_pace
    }

    expect send("office", "{watch} more EVERY 1s") == "ERR too_many_topics"
    expect send("office", "{watch} more EVERY 0s") == bad_pace
    expect batches_for("office", "{watch} EVERY {each(1, 300)}s")
      == [names.map(name => "RATE {name} 1.00").join(", ")]
  })
}

test "a withdrawal doesn't wait for the pace, and brings the newest set with it" {
  (connection, request, reason) = each(
    ("office", "BASE spot FROM forex QUIET 30s", "quiet"),
    ("metals", "TICK spot=9000", "suspect"),
    ("office", "LIMIT ring 1 TO 2", "suspect"),
    ("office", "DEFINE ring = 1 / 0 ROUND up TO 1", "division_by_zero"),
    ("office", "SET margin 90000000000", "out_of_range"),
    ("office", "DROP ring", "undefined"),
  )
  with_shop(() => {
    publish_all()
    expect_ok("office", ["LIMIT spot 1 TO 1000"])
    _ = open_counter("bandra", "ring inr EVERY 300s")
    expect_ok("forex", ["TICK inr=81"])
    expect receive("bandra") == []
    expect_ok(connection, [request])
    expect receive("bandra") == ["WITHDRAWN ring {reason}, RATE inr 81.00"]
  })
}

test "an accepted limit brings a paced counter the newest set at once, and a refused one doesn't" {
  with_gold_shop(_ => {
    expect_ok("metals", ["TICK gold.usd=265.025"])
    began = checkpoint().at
    expect batches_for("a", "WATCH gold.22k EVERY 60s") == ["RATE gold.22k 715.00"]
    expect_ok("metals", ["TICK gold.usd=2650.25"])
    expect send("office", "LIMIT margin 0.05 TO 0.1") == "ERR outside_limit margin"
    expect_no_batch_until("a", began + 3_000)
    expect_ok("office", [each("LIMIT gold.22k 5000 TO 12000", "LIMIT gold.usd 1500 TO 5000")])
    expect receive("a") == ["RATE gold.22k 7148.00"]
    expect_ok("metals", ["TICK gold.usd=2651"])
    expect_batch_at("a", began + 63_000, "RATE gold.22k 7150.00")
  })
}

test "a paced counter isn't left halfway through the office's changes" {
  with_gold_shop(began => {
    expect batches_for("a", "WATCH gold.22k EVERY 30s") == ["RATE gold.22k 7148.00"]
    expect_no_batch_until("a", began + 31_000)
    expect send("office", "SET duty 0.10\nSET margin 0.02") == "OK\nOK"
    expect receive("a").last() == "RATE gold.22k 7310.00"
    expect_no_batch_until("a", began + 35_000)
    expect_ok("office", ["SET making 500"])
    expect_no_batch_until("a", began + 36_000)
    expect_ok("metals", ["TICK gold.usd=2651"])
    expect_batch_at("a", began + 61_000, "RATE gold.22k 7312.00")
  })
}

test "a definition that's sent again unchanged still ends the wait of a counter that's behind" {
  with_gold_shop(_ => {
    expect open_counter("bandra", "gold.22k EVERY 300s") == ["RATE gold.22k 7148.00"]
    expect_ok("metals", ["TICK gold.usd=2651"])
    wait(1s)
    expect receive("bandra") == []
    expect_ok("office", ["SET margin 0.035"])
    expect receive("bandra") == ["RATE gold.22k 7150.00"]
  })
}

test "a quiet feed's rate leaves a paced counter on time, and comes back at its pace" {
  with_shop(() => {
    ticked = checkpoint().at
    expect_ok("metals", ["TICK spot=91"])
    wait(25s)
    expect open_counter("bandra", "spot EVERY 20s") == ["RATE spot 91.00"]
    expect_batch_at("bandra", ticked + 30_000, "WITHDRAWN spot quiet")
    expect_ok("metals", ["TICK spot=92"])
    expect_batch_at("bandra", ticked + 50_000, "RATE spot 92.00")
  })
}

test "a new reason for a withdrawal doesn't wait for the pace either" {
  with_shop(() => {
    expect_ok("office", ["LIMIT spot 1 TO 1000"])
    _ = open_counter("bandra", "spot EVERY 300s")
    expect_ok("metals", ["TICK spot=9000"])
    expect receive("bandra") == ["WITHDRAWN spot suspect"]
    wait(30s)
    expect receive("bandra") == ["WITHDRAWN spot quiet"]
  })
}

// The freeze begins at each point between two heartbeats, so that any timer can be the first due.
test "when a frozen broker wakes, a held price whose figure has run out isn't sent" {
  with_shop(() => {
    publish_all()
    wait(1s * each(0..5))
    _ = open_counter("bandra", "spot EVERY 1s")
    expect_ok("metals", ["TICK spot=91"])
    main_host().pause(40s)
    simulate(only: [], () => wait(41s))
    expect receive("bandra") == ["WITHDRAWN spot quiet"]
  })
}

// Opens the counter "bandra" at a pace, with a price of 91 held back. Returns when that's due.
fn hold_a_price(seconds: Int) -> Int {
  expect_ok("office", ["BASE spot FROM metals QUIET 3600s"])
  publish_all()
  sign_in_counter("bandra")
  due = checkpoint().at + 1000 * seconds
  expect batches_for("bandra", "WATCH spot EVERY {seconds}s") == ["RATE spot 90.00"]
  expect_ok("metals", ["TICK spot=91"])
  due
}

test "part of a line doesn't delay a held batch, and is carried out when it ends" {
  with_shop(() => {
    due = hold_a_price(10)
    (start, end) = each(("WATCH in", "r"), ("{"WATCH inr".pad_end(16 << 10)}\r", ""))
    _ = write_bytes("bandra", start, 100ms)
    expect_batch_at("bandra", due, "RATE spot 91.00")
    expect batches_for("bandra", end) == ["RATE inr 80.00"]
  })
}

test "while a batch is held, a line is still limited to 16 KB and 30 seconds" {
  with_shop(() => {
    _ = hold_a_price(each(10, 300))
    if each(true, false) {
      reply = write_bytes("bandra", "WATCH".pad_end((16 << 10) + 2), 1s)
      expect reply.bytes() == "ERR too_long\n" and reply.is_closed()
    } else {
      piece = each("", " ")
      _ = write_bytes("bandra", "WATCH", 100ms)
      for _ in 0..4 {
        expect not write_bytes_until("bandra", piece, 7s, _ => false).is_closed()
      }

      expect write_bytes_until("bandra", piece, 3s, _ => false).is_closed()
    }
  })
}

test "a held batch keeps neither a counter that hangs up, nor a broker that's shutting down" {
  with_shop(() => {
    _ = hold_a_price(300)
    since = checkpoint()
    if each(true, false) {
      close("bandra")
      expect send("office", "STATUS").contains(" watched=0 ")
    } else {
      send_sigterm()
      expect since.exit_codes() == [0]
    }

    expect checkpoint().at - since.at < 1000
  })
}

test "the office may watch at a pace, and its requests are answered while it waits" {
  with_shop(() => {
    publish_all()
    due = checkpoint().at + 2_000
    expect batches_for("office", "WATCH spot EVERY 2s") == ["RATE spot 90.00"]
    expect_ok("metals", ["TICK spot=91"])
    expect send("office", "TRUST spot 91\nSUSPECTS") == "OK\nOK 0"
    expect_batch_at("office", due, "RATE spot 91.00")
    expect batches_for("office", "SET spot 2\nSET spot 3") == ["RATE spot 2.00", "RATE spot 3.00"]
  })
}

test "an empty list drops the batch that was being held" {
  with_shop(() => {
    due = hold_a_price(2)
    expect_ok("bandra", [each("WATCH", "WATCH EVERY 1s")])
    expect hear_until("bandra", due + 10_000) == ""
  })
}

// Requests from the office that change nothing that the counters watch.
table Errand | request: Str                           | is_change: Bool {
  base       | "BASE silver FROM metals QUIET 30s"    | true
  define     | "DEFINE anklet = silver ROUND up TO 1" | true
  drop       | "SET tin 1\nDROP tin"                  | true
  limit      | "LIMIT inr NONE"                       | true
  refused    | "DROP spot"                            | false
  trust      | "TRUST inr 80"                         | false
  list       | "LIST"                                 | false
}

type ShortPace = Int where 1 <= it <= 5

type Branch = bandra | dadar

type Move = tick(Price) | set_margin(Price) | ask(Errand) | watch(Branch, ShortPace?) | idle

type Moves = List<Move> where it.size <= 20

// Its times are in milliseconds.
data ModelCounter { pace: Int = 0, last_at: Int = 0, batches: List<Text> = [] }

fn ModelCounter.show(edit self, spot: Str, margin: Str, now: Int) {
  @batches.push("{spot}, {margin}")
  @last_at = now
}

fn ModelCounter.look(edit self, spot: Str, margin: Str, now: Int, is_amended: Bool) {
  last = @batches.last() else return
  is_withdrawal = spot.starts_with("WITHDRAWN") and not last.starts_with(spot)
  if last != "{spot}, {margin}" and (is_withdrawal or is_amended or now - @last_at >= @pace) {
    @show(spot, margin, now)
  }
}

// A turn is a little over a second, so no move ties with an expiry or the end of a wait.
const turn_ms = 1030

test "through any prices, withdrawals and paces, two counters get a plain model's batches" (
  moves: Moves,
) {
  with_shop(() => {
    expect_ok("office", ["BASE spot FROM metals QUIET 4s", "LIMIT spot 1 TO 3"])
    for branch in Branch.all { sign_in_counter(branch.name) }
    var model = Branch.all.map(_ => ModelCounter {}), heard = Branch.all.map(_ => List<Text>())
    var spot = "WITHDRAWN spot quiet", margin = "RATE margin 0.10", ticked_at = 0
    began = checkpoint().at
    opening: List<Move> = [:tick(1), :watch(:bandra, 3), :watch(:dadar, 2)]
    for turn, move in opening + moves + List.filled(10, Move.idle) {
      start = turn * turn_ms
      wait_until(began + start)
      is_amended = move is :set_margin(_) or (move is :ask(asked) and asked.is_change)
      match move {
        :tick(price) => {
          expect_ok("metals", ["TICK spot={price}"])
          spot = if price > 3 { "WITHDRAWN spot suspect" } else { "RATE spot {price}.00" }
          ticked_at = start
        }
        :set_margin(amount) => {
          expect_ok("office", ["SET margin {amount}"])
          margin = "RATE margin {amount}.00"
        }
        :ask(errand) => expect send("office", errand.request)
          .starts_with(if errand is :refused { "ERR" } else { "OK" })
        :watch(branch, pace) => {
          ending = if pace is some(seconds) { " EVERY {seconds}s" } else { "" }
          heard[Int(branch)] += batches_for(branch.name, "WATCH spot margin{ending}")
          model[Int(branch)].pace = 1000 * (pace else 0)
          model[Int(branch)].show(spot, margin, start)
        }
        :idle => {}
      }

      for now in start..start + turn_ms by 10 {
        if now - ticked_at >= 4000 { spot = "WITHDRAWN spot quiet" }
        for edit counter in model { counter.look(spot, margin, now, is_amended and now == start) }
      }
    }

    for at, branch in Branch.all { expect heard[at] + receive(branch.name) == model[at].batches }
  })
}

// The counter's writes are stuck during both, so it first looks at the board after the tick.
test "a tick that follows the office's change doesn't get past a pace with it" {
  with_shop(() => {
    publish_all()
    sign_in_counter("bandra")
    due = checkpoint().at + 10_000
    expect batches_for("bandra", "WATCH spot EVERY 10s") == ["RATE spot 90.00"]

    // Each of these is refused, so it leaves the list and the wait alone, and gets 65 bytes back.
    stall("bandra", "WATCH EVERY\n".repeat(2_000))
    expect_ok("office", ["SET margin 0.2"])
    expect_ok("metals", ["TICK spot=91"])
    expect not hear_until("bandra", due - 1_000).contains("BATCH")
    expect_batch_at("bandra", due, "RATE spot 91.00")
  })
}

test "however feeds, the office and counters interleave, each counter keeps its own pace" {
  with_shop(() => {
    publish_all()
    _ = open_counter("unpaced", "margin ring")
    _ = open_counter("slow", "margin ring EVERY 20s")
    for counter in ["bandra", "dadar"] { sign_in_counter(counter) }
    _ = send("bandra", "WATCH margin ring EVERY 10s")
    racing = race_the_market("dadar", "WATCH margin ring EVERY 300s\nWATCH margin ring EVERY 1s")

    // Whichever ticks came before it, the last margin has reached every counter.
    counters = ["unpaced", "slow", "bandra", "dadar"]
    heard = counters.map(counter => receive(counter))
    for batches in heard[..3] + [racing + heard[3]] {
      expect batches.last()?.starts_with("RATE margin 0.30") == true
    }

    // Only the office's two changes can have got past the longer paces.
    expect heard[1].size <= 2 and heard[2].size <= 2

    began = checkpoint().at
    expect_ok("office", ["SET margin 0.4"])
    for counter in counters {
      expect receive(counter).last() == "RATE margin 0.40, RATE ring 10810.00"
    }

    expect_ok("forex", ["TICK inr=84"])
    newest = "RATE margin 0.40, RATE ring 10940.00"
    wait(2s)
    expect receive("unpaced") == [newest]
    expect receive("dadar").last() == newest
    expect_batch_at("bandra", began + 10_000, newest)
    expect receive("slow") == []
    wait(10s)
    expect receive("slow") == [newest]
  })
}

// ## Connections

test "a mistake in a command is explained, and the connection stays open" {
  with_server(() => {
    expect send("office", "SET margin") == "ERR syntax expected SET topic amount"
    expect send("office", "SET Margin 1") == "ERR syntax expected a topic's name"
    expect send("office", "SET margin 4%") == "ERR syntax expected an amount"
    expect send("office", "BASE spot FROM metals QUIET {each("0s", "30", "5m", "31622401s")}")
      == "ERR syntax expected seconds, such as 30s, up to a year"
    expect send("office", "DEFINE gold = 1 / 3")
      == "ERR syntax expected `ROUND`, at column 6 of the formula"
    expect send("office", "LIST") == "OK 0"
  })
}

test "a line that isn't a command closes the connection, and the lines after it aren't run" {
  with_server(() => {
    reply = write_bytes("office", "HELP\nSET margin 1\n", 1s)
    expect reply.bytes() == "ERR unknown_command\n" and reply.is_closed()
    sign_in_office("office-2")
    expect send("office-2", "LIST") == "OK 0"
  })
}

test "an empty line isn't a command either" {
  with_gold_shop(_ => {
    reply = write_bytes("office", "\nSET margin 0.02\n", 1s)
    expect reply.bytes() == "ERR unknown_command\n" and reply.is_closed()
    sign_in_office("office-2")
    expect send("office-2", "LIST").lines().has("SET margin 0.035")
  })
}

test "a line that's too long closes the connection" {
  with_server(() => {
    reply = write_bytes("office", "SET margin {"0".repeat(16 << 10)}\n", 1s)
    expect reply.bytes() == "ERR too_long\n" and reply.is_closed()
  })
}

test "a feed's line is refused once it's too long, even if it never ends" {
  with_shop(() => {
    longest = "TICK spot=90".pad_end(16 << 10)
    expect_ok("metals", [longest, "{longest}\r"])
    reply = write_bytes("metals", "{longest}  ", 1s)
    expect reply.bytes() == "ERR too_long\n" and reply.is_closed()
  })
}

// What has arrived would be a valid tick, at a tenth of the price.
test "a tick that's cut off in mid-line isn't applied, whether its feed hangs up or stalls" {
  with_shop(() => {
    expect_ok("forex", ["TICK inr=80"])
    _ = open_counter("bandra", "inr")
    expect write_bytes("forex", "TICK inr=8", 1s).bytes().is_empty()
    if each(true, false) {
      close("forex")
    } else {
      reply = write_bytes("forex", "", 31s)
      expect reply.bytes().is_empty() and reply.is_closed()
    }

    expect receive("bandra").is_empty()
    expect open_counter("dadar", "inr") == ["RATE inr 80.00"]
  })
}

test "a tick that arrives in pieces is applied whole, when its line ends" {
  with_shop(() => {
    _ = open_counter("bandra", "spot silver")
    expect write_bytes("metals", "TICK silver=2 spot=9", 6s).bytes().is_empty()
    expect receive("bandra").is_empty()
    expect_ok("metals", ["5"])
    expect receive("bandra") == ["RATE spot 95.00, RATE silver 2.00"]
  })
}

test "each line has its own 30 seconds, even if every write ends in the middle of one" {
  (connection, request) = each(("metals", "TICK spot=9"), ("office", "SET margin 9"))
  with_shop(() => {
    _ = write_bytes(connection, request, 1s)
    for _ in 0..4 {
      wait(20s)
      expect write_bytes(connection, "\n{request}", 1s).bytes() == "OK\n"
    }
  })
}

test "a shutdown doesn't wait for idle clients or watching counters" {
  with_shop(() => {
    publish_all()
    _ = open_counter("bandra", "ring")
    since = checkpoint()
    send_sigterm()
    expect since.exit_codes() == [0]
    expect checkpoint().at - since.at < 1000
  })
}

// ## Senders that don't read

test "whole lines are carried out after their sender has hung up, until one that closes" {
  with_gold_shop(_ => {
    _ = open_counter("bandra", "gold.22k")
    ticks = ["2651", "2655", "2660", "27"].map(figure => "TICK gold.usd={figure}")
    send_and_hang_up("HELLO feed secret-token-of-metals\n{ticks.join("\n")}")
    expect receive("bandra").last() == "RATE gold.22k 7175.00"

    changes = "SET duty 0.10\nSET margin 0.02\nNONSENSE\nSET margin 0.09\n"
    send_and_hang_up("HELLO office secret-token-of-office\n{changes}")
    expect receive("bandra").last() == "RATE gold.22k 7337.00"
    expect send("office", "LIST").lines().has("SET margin 0.02")
    kill()
    start_again()
    expect send("office", "LIST").lines().has("SET margin 0.02")
  })
}

type Line = change | longest | refused | other | unknown | too_long

type Lines = List<Line> where it.size <= 8

// A change sets `spot` to the amount. The other line is one whose replies are longer.
fn Line.text(self, is_feed: Bool, amount: Int) -> Text {
  change = if is_feed { "TICK spot={amount}" } else { "SET spot {amount}" }
  match self {
    :change => change
    :longest => "{change.pad_end(16 << 10)}\r"
    :refused => "{change}x"
    :other => if is_feed { "TICK silver=1 tin=1" } else { "WATCH spot EVERY 9s" }
    :unknown => "NONSENSE"
    :too_long => change.pad_end((16 << 10) + 1)
  }
}

test "whatever a client sends, a counter sees the same whether or not that client stays" (
  lines: Lines,
  is_feed: Bool,
  stays: Bool,
) {
  hello = if is_feed { "feed secret-token-of-metals" } else { "office secret-token-of-office" }
  var text = "HELLO {hello}\n", expected = List<Text>(), is_closed = false
  for at, line in lines {
    if text.size > 40_000 { break }  // The rest might not fit in the network's 64 KB.
    text.add("{line.text(is_feed, at)}\n")
    if line is :unknown | :too_long { is_closed = true }
    if line is :change | :longest and not is_closed { expected.push("RATE spot {at}.00") }
  }

  text.add(Line.change.text(is_feed, 99))
  with_shop(() => {
    _ = open_counter("bandra", "spot")
    if stays { _ = write_bytes("patient", text, 1s) } else { send_and_hang_up(text) }
    expect receive("bandra") == expected
  })
}

test "lines that are still in the socket aren't lost to the reset that a reply brings" {
  with_shop(() => {
    _ = open_counter("bandra", "spot")
    sign_in_office("hasty")
    send_and_hang_up("SET spot 1\n{Line.longest.text(false, 2)}\nSET spot 3\n")
    expect receive("bandra") == ["RATE spot 1.00", "RATE spot 2.00", "RATE spot 3.00"]
  })
}

test "a client that's disconnected for not reading still has its whole lines carried out" {
  with_shop(() => {
    _ = open_slow_counter()  // Its topics make each `LIST` long.
    _ = open_counter("bandra", "margin")
    stall("office", "{"LIST\n".repeat(40)}SET margin 0.2\nSET margin 0.3\nSET margin 4")
    wait(18s)
    expect receive("bandra") == ["RATE margin 0.20", "RATE margin 0.30"]
    expect write_bytes_until("office", "", 1s, _ => false).is_closed()
  })
}

// ## Room for the feeds and the office

// Starts a broker that allows this many connections, with nobody signed in.
pub fn with_room_for(connections: Int, scenario: fn()) {
  scenarios.run(
    () => {
      run(listener.Options { ..talk.options, max_connections: connections }) catch _ { return 1 }
      0
    },
    settings: ["--listen", "127.0.0.1:8090", tokens[0], tokens[1], tokens[2]],
    scenario,
  )
}

fn expect_no_place() {
  for token in ["secret-token-of-counter", "secret-token-of-kiosk"] {
    reply = write_bytes("latecomer", "HELLO counter {token}\nWATCH\n", 1s)
    expect reply.bytes() == "ERR full\n" and reply.is_closed()
    close("latecomer")
  }
}

test "counters get 112 of 128 connections, and a feed and the office can still get in" {
  with_room_for(128, () => {
    for number in 0..112 { sign_in_counter("counter-{number}") }
    expect_no_place()

    sign_in_feed("metals")
    sign_in_office("office")
    expect_ok("office", ["BASE gold.usd FROM metals QUIET 60s"])
    expect batches_for("counter-0", "WATCH gold.usd") == ["WITHDRAWN gold.usd quiet"]
    expect_ok("metals", ["TICK gold.usd=2651"])
    expect receive("counter-0") == ["RATE gold.usd 2651.00"]

    close("counter-1")
    expect send("counter-2", "HELP") == "ERR unknown_command"
    sign_in_counter("counter-112")
    sign_in_counter("counter-113")
    expect_no_place()
  })
}

test "feeds and the office, even one that watches, take no counter's place" {
  with_room_for(24, () => {
    sign_in_feed("metals")
    sign_in_office("office")
    expect batches_for("office", "SET margin 1\nWATCH margin") == ["RATE margin 1.00"]
    expect send("guesser", "HELLO counter a-guess") == "ERR bad_token"
    for number in 0..21 { sign_in_counter("counter-{number}") }
    expect_no_place()
    expect send("guesser-2", "HELLO counter a-guess") == "ERR bad_token"
    sign_in_feed("forex")
  })
}

test "feeds and the office may use every connection" {
  hello = each("HELLO feed secret-token-of-metals", "HELLO office secret-token-of-office")
  with_room_for(8, () => {
    for number in 0..8 { expect_ok("client-{number}", [hello]) }
    wait(each(0s, 1m))
    expect send("client-8", hello) == "ERR full"
  })
}

test "counters that are turned away and never hang up don't keep a feed out" {
  with_room_for(8, () => {
    for number in 0..7 { sign_in_counter("counter-{number}") }
    for number in 7..20 {
      expect send("counter-{number}", "HELLO counter secret-token-of-counter") == "ERR full"
    }

    sign_in_feed("metals")
  })
}

type Ending = hangs_up | unknown_command | too_long | stalls_in_mid_line | stops_reading

test "a counter's place is free again, however its connection ends" {
  ending = each(Ending.all)
  with_room_for(24, () => {
    sign_in_feed("metals")
    sign_in_office("office")
    expect_ok("office", ["BASE spot FROM metals QUIET 60s"])
    _ = open_slow_counter()
    for number in 1..21 { sign_in_counter("counter-{number}") }
    expect_no_place()

    match ending {
      :hangs_up => close("slow")
      :unknown_command => _ = send("slow", "HELP")
      :too_long => _ = send("slow", "WATCH".pad_end(17 << 10))
      :stalls_in_mid_line => _ = write_bytes("slow", "WATCH\nWAT", 1s)
      :stops_reading =>
        _ = send("metals", List.filled_by(40, price => "TICK spot={price}").join("\n"))
    }

    wait(if ending is :stalls_in_mid_line | :stops_reading { 31s } else { 10ms })
    sign_in_counter("next")
    expect_no_place()
  })
}

test "when counters sign in and leave at once, they keep to their share and lose none of it" {
  with_room_for(8, () => {
    for number in 0..6 { sign_in_counter("early-{number}") }
    replies = simulate(only: [], () => tasks.map_index(4, number => {
      if number < 2 { close("early-{number}") }
      send("late-{number}", "HELLO counter secret-token-of-counter")
    }))

    expect replies.all(reply => reply is "OK" | "ERR full")
    signed_in = 4 + replies.count(reply => reply == "OK")
    expect signed_in <= 7

    wait(1s)
    for number in signed_in..7 { sign_in_counter("last-{number}") }
    expect_no_place()
    sign_in_feed("metals")
  })
}
