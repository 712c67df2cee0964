// The books that the scenes begin with.
import server/scenarios { checkpoint, close, start, wait }
import ../main { with_server }
import ./clients {
  batches_in, expect_ok, open_counter, race, send, sign_in_counter, sign_in_feed, sign_in_office,
}

with scenarios

pub type Feed = metals | forex

pub type Price = Int where 1 <= it <= 4

// Starts the broker once it has stopped, and signs in the office and the feeds again.
pub fn start_again() {
  start([])
  for connection in ["office", "metals", "forex"] { close(connection) }
  sign_in_office("office")
  sign_in_feed("metals")
  sign_in_feed("forex")
}

// ## A small shop, whose sums are easy to follow

// Defines a small shop's rates, and signs in its feeds.
pub fn with_shop(scenario: fn()) {
  with_server(() => {
    expect_ok("office", [
      "BASE spot FROM metals QUIET 30s",
      "BASE silver FROM metals QUIET 30s",
      "BASE inr FROM forex QUIET 60s",
      "SET margin 0.1",
      "DEFINE cost = spot * inr ROUND half_up TO 0.01",
      "DEFINE ring = cost * (1 + margin) ROUND ceiling TO 10",
      "DEFINE anklet = silver * inr ROUND half_up TO 0.01",
    ])
    sign_in_feed("metals")
    sign_in_feed("forex")
    scenario()
  })
}

pub fn publish_all() {
  expect_ok("metals", ["TICK spot=90 silver=1"])
  expect_ok("forex", ["TICK inr=80"])
}

// Races a counter's requests against ticks that end at a `spot` of 93 and an `inr` of 83, and two
// margins that end at 0.3. Returns the batches that came with its replies.
pub fn race_the_market(counter: Str, requests: Str) -> List<Text> {
  replies = race([
    ("metals", "TICK spot=91\nTICK spot=92\nTICK spot=93"),
    ("forex", "TICK inr=81\nTICK inr=82\nTICK inr=83"),
    ("office", "SET margin 0.2\nSET margin 0.3"),
    (counter, requests),
  ])
  batches_in(replies[3])
}

// Opens the counter "slow" on a list so long that a few unread batches hold up the broker's writes.
// Each of its topics is a copy of `spot`.
pub fn open_slow_counter() -> List<Text> {
  copies = List.filled_by(100, i => "copy.{i}.{"x".repeat(50)}")
  _ = send("office", copies.map(name => "DEFINE {name} = spot ROUND up TO 1").join("\n"))
  wait(1s)
  _ = open_counter("slow", copies.join(" "))
  copies
}

// ## README.md's shop

pub const gold_22k: Str = "DEFINE gold.22k = gold.24k * 22 / 24 * (1 + margin) ROUND ceiling TO 1"

// Sends README.md's six definitions, but with figures that last an hour, unless gold's is shorter.
pub fn define_gold_shop(gold_quiet_after: Int = 3600) {
  expect_ok("office", [
    "BASE gold.usd FROM metals QUIET {gold_quiet_after}s",
    "BASE usd.inr FROM forex QUIET 3600s",
    "SET duty 0.06",
    "SET margin 0.035",
    "DEFINE gold.24k = gold.usd * usd.inr / 31.1034768 * (1 + duty) ROUND half_up TO 0.01",
    gold_22k,
  ])
}

// Sends README.md's definitions and figures, and signs in the counters "a" and "b". The scenario is
// given the time, in milliseconds, from which its own times count.
pub fn with_gold_shop(scenario: fn(Int)) {
  with_server(() => {
    define_gold_shop()
    sign_in_feed("metals")
    sign_in_feed("forex")
    sign_in_counter("a")
    sign_in_counter("b")
    expect_ok("metals", ["TICK gold.usd=2650.25"])
    expect_ok("forex", ["TICK usd.inr=83.4125"])
    scenario(checkpoint().at)
  })
}

pub fn reopen_gold_shop() {
  start_again()
  expect_ok("forex", ["TICK usd.inr=83.4125"])
}
