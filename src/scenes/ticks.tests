// Which of a tick's figures are applied.
import server/scenarios { checkpoint, close, start }
import ../main { with_server }
import ./clients {
  expect_ok, open_counter, receive, send, sign_in_counter, sign_in_feed, sign_in_office, wait_until,
}
import ./shops { with_gold_shop, with_shop }

with scenarios

test "only a figure's own feed publishes it" {
  with_shop(() => {
    sign_in_counter("counter")
    expect send("metals", "TICK spot=90 silver=1") == "OK"
    expect send("forex", "TICK spot=90") == "ERR not_yours spot"
    expect send("metals", "TICK margin=0") == "ERR not_yours margin"
    expect send("metals", "TICK ring=0") == "ERR not_yours ring"
    expect send("counter", "TICK spot=90") == "ERR forbidden"
    expect send("office", "TICK spot=90") == "ERR forbidden"
  })
}

test "a feed can publish a topic from when it's defined until it's dropped" {
  with_shop(() => {
    expect send("metals", "TICK tin=3") == "ERR not_yours tin"
    expect_ok("office", ["BASE tin FROM metals QUIET 5s"])
    expect send("metals", "TICK tin=3") == "OK"
    expect_ok("office", ["DROP tin"])
    expect send("metals", "TICK tin=3") == "ERR not_yours tin"
  })
}

test "a feed that's renamed in the settings can't publish its topics until they're moved to it" {
  with_gold_shop(_ => {
    listed = send("office", "LIST")
    start(["FEED_TOKENS=bullion:secret-token-of-bullion,forex:secret-token-of-forex"])
    for connection in ["office", "forex"] { close(connection) }
    sign_in_office("office")
    sign_in_feed("bullion")
    sign_in_feed("forex")
    expect send("office", "LIST") == listed
    expect send("bullion", "TICK gold.usd=2650.25") == "ERR not_yours gold.usd"
    expect_ok("forex", ["TICK usd.inr=83.4125"])
    expect open_counter("bandra", "gold.22k") == ["WITHDRAWN gold.22k quiet"]

    expect send("office", "BASE gold.usd FROM metals QUIET 3600s") == "ERR unknown_feed"
    expect_ok("office", ["BASE gold.usd FROM bullion QUIET 3600s"])
    expect_ok("bullion", ["TICK gold.usd=2650.25"])
    expect receive("bandra") == ["RATE gold.22k 7148.00"]
  })
}

test "a malformed tick is refused" {
  with_shop(() => {
    expect send("metals", "TICK") == "ERR syntax expected TICK topic=amount ..."
    expect send("metals", "TICK spot") == "ERR syntax expected topic=amount"
    expect send("metals", "TICK spot=1 Tin=2") == "ERR syntax expected a topic's name"
    expect send("metals", "TICK spot=NaN") == "ERR syntax expected an amount"
    expect send("metals", "TICK spot=1 spot=2") == "ERR syntax spot is given twice"
  })
}

test "a feed's own figures keep coming, and what's skipped isn't shown, kept or made fresh" {
  with_server(() => {
    expect_ok("office", [
      "BASE gold.usd FROM metals QUIET 60s",
      "BASE silver.usd FROM metals QUIET 60s",
      "BASE usd.inr FROM forex QUIET 120s",
    ])
    sign_in_feed("metals")
    sign_in_feed("forex")
    expect_ok("metals", ["TICK gold.usd=2650.25 silver.usd=31.10"])
    forex_ticked = checkpoint().at
    expect_ok("forex", ["TICK usd.inr=83.4125"])
    _ = open_counter("bandra", "gold.usd silver.usd usd.inr")

    expect_ok("office", ["SET silver.usd 31"])
    expect send("metals", "TICK gold.usd=2651 silver.usd=31.20") == "OK skipped silver.usd"
    expect receive("bandra").last()
      == "RATE gold.usd 2651.00, RATE silver.usd 31.00, RATE usd.inr 83.4125"

    expect send("metals", "TICK usd.inr=90 silver.usd=32") == "ERR not_yours usd.inr"
    expect send("metals", "TICK gold.usd=2660 silver.usd=abc") == "ERR syntax expected an amount"
    expect send("metals", "TICK gold.usd=2660 zinc.usd=1 zinc.usd=2")
      == "ERR syntax zinc.usd is given twice"
    expect receive("bandra").is_empty()

    expect_ok("office", ["BASE silver.usd FROM metals QUIET 60s"])
    expect receive("bandra")
      == ["RATE gold.usd 2651.00, WITHDRAWN silver.usd quiet, RATE usd.inr 83.4125"]

    wait_until(forex_ticked + 99_000)
    expect receive("bandra")
      == ["WITHDRAWN gold.usd quiet, WITHDRAWN silver.usd quiet, RATE usd.inr 83.4125"]
    wait_until(forex_ticked + 100_000)
    expect send("metals", "TICK zinc.usd=3 gold.usd=2652 usd.inr=90 silver.usd=31.30")
      == "OK skipped zinc.usd usd.inr"
    expect receive("bandra")
      == ["RATE gold.usd 2652.00, RATE silver.usd 31.30, RATE usd.inr 83.4125"]

    wait_until(forex_ticked + 120_000)
    expect receive("bandra")
      == ["RATE gold.usd 2652.00, RATE silver.usd 31.30, WITHDRAWN usd.inr quiet"]
  })
}
