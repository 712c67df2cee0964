// What a level outlasts, and when it's saved.
import tasks
import server/scenarios {
  checkpoint, close, kill, power_loss, send_sigterm, set_disk_fault, wait, write_bytes,
}
import ../main { with_server }
import ./clients { batches_for, expect_ok, open_counter, receive, send, sign_in_feed, wait_until }
import ./shops { Feed, Price, reopen_gold_shop, start_again, with_gold_shop, with_shop }

with scenarios

const gold_limit: Str = "LIMIT gold.usd 1500 TO 5000 JUMP 2%"

fn expect_the_wrong_figure_to_jump(feed: Str) {
  expect_ok(feed, ["TICK gold.usd=3650.25"])
  expect receive("bandra") == ["WITHDRAWN gold.22k suspect"]
  expect send("office", "SUSPECTS") == "OK 1\ngold.usd 3650.25 jump 2650.25"
}

test "a level outlasts a clean stop at once, and a crash six seconds later" {
  with_gold_shop(_ => {
    expect_ok("office", [gold_limit])
    _ = open_counter("bandra", "gold.22k")
    expect_the_wrong_figure_to_jump("metals")
    if each(true, false) {
      send_sigterm()
    } else {
      wait(6s)
      kill()
    }

    reopen_gold_shop()
    close("bandra")
    expect open_counter("bandra", "gold.22k") == ["WITHDRAWN gold.22k quiet"]
    expect_the_wrong_figure_to_jump("metals")
    expect_ok("metals", ["TICK gold.usd=2650.25"])
    expect receive("bandra") == ["RATE gold.22k 7148.00"]
  })
}

test "a level outlasts the office's override, even with a restart or another feed" {
  with_gold_shop(_ => {
    expect_ok("office", [gold_limit, "SET gold.usd 2660"])
    if each(false, true) {
      send_sigterm()
      reopen_gold_shop()
    }

    feed = each("metals", "forex")
    expect open_counter("bandra", "gold.22k") == ["RATE gold.22k 7175.00"]
    expect_ok("office", ["BASE gold.usd FROM {feed} QUIET 3600s"])
    expect receive("bandra") == ["WITHDRAWN gold.22k quiet"]
    expect_the_wrong_figure_to_jump(feed)
    expect_ok(feed, ["TICK gold.usd=2651"])
    expect receive("bandra") == ["RATE gold.22k 7150.00"]
  })
}

test "a level that DROP forgot doesn't come back after a crash" {
  with_gold_shop(_ => {
    silver = ["BASE silver.usd FROM metals QUIET 3600s", "LIMIT silver.usd 10 TO 100 JUMP 2%"]
    expect_ok("office", silver)
    expect_ok("metals", ["TICK silver.usd=31.10"])
    expect open_counter("bandra", "silver.usd") == ["RATE silver.usd 31.10"]
    wait(6s)
    expect_ok("office", ["DROP silver.usd"])
    expect_ok("office", silver)
    kill()
    reopen_gold_shop()
    expect_ok("metals", ["TICK silver.usd=50"])
    expect open_counter("dadar", "silver.usd") == ["RATE silver.usd 50.00"]
  })
}

// ## A plain model of one level

type Stop = sigterm | kill | power_loss

type Upset = tick(Price) | trust(Price) | set | define | move(Feed) | drop | restart(Stop)

type Upsets = List<Upset> where it.size <= 10

// Each price is within the limit's 1% of the next, and jumps from any other.
const spot_limit: Str = "LIMIT spot 1 TO 1000 JUMP 1%"

fn spot_figure(price: Price) -> Text { "{100 + price}.00" }

// `feed` is none while the office is overriding the topic.
data ModelLevel { feed: Feed? = :metals, level: Price? = none, may_be_unsaved: Bool = false }

fn ModelLevel.tick(edit self, price: Price) {
  request = "TICK spot={spot_figure(price)}"
  feed = @feed else {
    expect send("metals", request) == "ERR not_yours spot"
    return
  }

  expect_ok(feed.name, [request])
  if @level is some(level) and (price - level).abs() > 1 {
    expect send("office", "SUSPECTS") == "OK 1\nspot {spot_figure(price)} jump {spot_figure(level)}"
  } else {
    expect batches_for("office", "WATCH spot\nWATCH") == ["RATE spot {spot_figure(price)}"]
    @level = price
    @may_be_unsaved = true
  }
}

fn ModelLevel.restart(edit self, stop: Stop) {
  if stop is not :sigterm and @may_be_unsaved { wait(5s) }
  match stop {
    :sigterm => send_sigterm()
    :kill => kill()
    :power_loss => power_loss()
  }

  @may_be_unsaved = false
  start_again()
}

fn ModelLevel.undergo(edit self, upset: Upset) {
  match upset {
    :tick(price) => @tick(price)
    :trust(price) => if @feed is not none {
      @restart(:sigterm)  // So that there's no figure to take the amount's place.
      expect_ok("office", ["TRUST spot {spot_figure(price)}"])
      @level = price
      @may_be_unsaved = true
    }
    :set | :define => {
      expect_ok("office", [
        if upset is :set { "SET spot 7" } else { "DEFINE spot = 7 ROUND up TO 1" },
      ])
      @feed = none
    }
    :move(feed) => {
      expect_ok("office", ["BASE spot FROM {feed.name} QUIET 3600s"])
      @feed = feed
    }
    :drop => {
      expect_ok("office", ["DROP spot", "BASE spot FROM metals QUIET 3600s", spot_limit])
      self = ModelLevel {}
    }
    :restart(stop) => @restart(stop)
  }
}

test "through any redefinitions, drops, stops and crashes, a level is a plain model's" (
  upsets: Upsets,
) {
  with_server(() => {
    expect_ok("office", ["BASE spot FROM metals QUIET 3600s", spot_limit])
    for feed in Feed.all { sign_in_feed(feed.name) }
    var model = ModelLevel {}
    model.tick(1)
    closing: List<Upset> = [:move(:metals), :tick(4), :tick(1)]
    for upset in upsets + closing { model.undergo(upset) }
  })
}

// ## Saving

// Restarts the shop's broker, and returns the level of `spot`, if it has one.
fn level_after_restart() -> Text? {
  start_again()
  expect_ok("office", [spot_limit])
  expect_ok("metals", ["TICK spot=1000"])
  Text(try send("office", "SUSPECTS").strip_prefix("OK 1\nspot 1000.00 jump "))
}

test "a feed that never pauses has its level saved within five seconds" {
  with_shop(() => {
    began = checkpoint().at
    for tick in 1..=30 {
      expect_ok("metals", ["TICK spot={tick}"])
      wait_until(began + 500 * tick)
    }

    power_loss()
    expect level_after_restart()?.strip_suffix(".00")?.to_int() is some(level) and level > 20
  })
}

test "ticks go on while levels can't be saved, and the newest is saved once they can" {
  with_shop(() => {
    wait(70s)  // The store's first compaction blocks the whole broker, as README.md warns.
    _ = open_counter("bandra", "spot")
    set_disk_fault(each(:full, :error, :slow(50s)))
    for price in 90..95 {
      expect write_bytes("metals", "TICK spot={price}\n", 10ms).bytes() == "OK\n"
      expect receive("bandra") == ["RATE spot {price}.00"]
      wait(20s)
    }

    set_disk_fault(:ok)
    wait(1m)
    power_loss()
    expect level_after_restart() == "94.00"
  })
}

test "a stop that can't save the newest level isn't reported as clean" {
  with_shop(() => {
    expect_ok("metals", ["TICK spot=90"])
    wait(5s)
    (price, exit_code) = each((90, 0), (91, 1))
    set_disk_fault(:full, optional: price == 90)
    expect_ok("metals", ["TICK spot={price}"])
    since = checkpoint()
    send_sigterm()
    expect since.exit_codes() == [exit_code]
  })
}

test "a stop keeps the newest level, even while one of the office's changes is being saved" {
  with_shop(() => {
    set_disk_fault(:slow(each(1s, 3s, 6s)))
    _ = write_bytes("office", "SET margin 0.2\n", 100ms)
    expect_ok("metals", ["TICK spot=91"])
    send_sigterm()
    set_disk_fault(:ok)
    expect level_after_restart() == "91.00"
  })
}

test "however ticks, a DROP and the saving of levels interleave, the level is gone for good" {
  with_shop(() => {
    expect_ok("office", ["DROP ring", "DROP cost"])
    expect_ok("metals", ["TICK spot=90"])
    set_disk_fault(:slow(each(300ms, 2s)))
    simulate(
      only: [],
      () => _ = tasks.all(
        () => for price in 91..99 { _ = send("metals", "TICK spot={price}") },
        () => {
          wait(250ms * each(0..4))
          expect_ok("office", ["DROP spot"])
        },
      ),
    )

    expect_ok("office", ["BASE spot FROM metals QUIET 30s"])
    wait(5s)
    kill()
    set_disk_fault(:ok)
    expect level_after_restart() is none
  })
}
