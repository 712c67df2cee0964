// How a figure ages, and is withdrawn once it's too old.
import server/scenarios { checkpoint, close, kill, main_host, move_clock, start, wait, write_bytes }
import ./clients {
  batches_for, batches_in, expect_ok, open_counter, receive, send, sign_in_feed, wait_until,
}
import ./shops { Feed, publish_all, with_shop }

with scenarios

test "when a feed goes quiet, its rates are withdrawn together until fresh figures arrive" {
  with_shop(() => {
    publish_all()
    _ = open_counter("bandra", "ring anklet inr")
    wait(29s)
    expect receive("bandra").is_empty()
    wait(1s)
    expect receive("bandra") == ["WITHDRAWN ring quiet, WITHDRAWN anklet quiet, RATE inr 80.00"]

    expect_ok("metals", ["TICK spot=90"])
    expect receive("bandra") == ["RATE ring 7920.00, WITHDRAWN anklet quiet, RATE inr 80.00"]
  })
}

test "a feed that repeats its figure keeps it fresh, even across a reconnection" {
  with_shop(() => {
    publish_all()
    _ = open_counter("bandra", "spot")
    for _ in 0..3 {
      close("metals")
      wait(20s)
      sign_in_feed("metals")
      expect_ok("metals", ["TICK spot=90"])
    }

    expect receive("bandra").is_empty()
  })
}

test "neither a refused tick nor a change of date affects a figure's age" {
  with_shop(() => {
    publish_all()
    move_clock(each(-1h, 1h))
    wait(20s)
    expect open_counter("bandra", "spot") == ["RATE spot 90.00"]
    expect send("metals", "TICK spot=90 tin=x") == "ERR syntax expected an amount"
    expect send("forex", "TICK spot=90 tin=1") == "ERR not_yours spot"
    wait(10s)
    expect receive("bandra") == ["WITHDRAWN spot quiet"]
  })
}

test "a figure with a short time is withdrawn while one with a longer time is waiting" {
  with_shop(() => {
    expect_ok("forex", ["TICK inr=80"])
    expect_ok("metals", ["TICK spot=90"])
    _ = open_counter("bandra", "spot")
    expect_ok("office", ["BASE spot FROM metals QUIET 2s"])
    wait(2s)
    expect receive("bandra") == ["WITHDRAWN spot quiet"]
  })
}

test "after a restart, rates wait for fresh figures" {
  with_shop(() => {
    publish_all()
    kill()
    start([])
    expect open_counter("bandra", "ring margin") == ["WITHDRAWN ring quiet, RATE margin 0.10"]
  })
}

test "when a frozen broker wakes, no heartbeat or batch vouches for a figure whose time ran out" {
  with_shop(() => {
    publish_all()
    _ = open_counter("bandra", "ring")
    main_host().pause(40s)
    expect write_bytes("forex", each("", "TICK inr=81\n"), 10s).bytes().is_empty()
    simulate(only: [], () => wait(31s))
    heard = write_bytes("bandra", "", 200ms).bytes().utf8_lossy()
    expect heard.starts_with("BATCH ")
    expect batches_in(heard) == ["WITHDRAWN ring quiet"]
  })
}

// ## When a tick counts as having arrived

test "a tick's age counts from the end of its line" {
  with_shop(() => {
    _ = open_counter("bandra", "spot")
    expect write_bytes("metals", "TICK spot=9", 20s).bytes().is_empty()
    expect_ok("metals", ["5"])
    wait(29s)
    expect receive("bandra") == ["RATE spot 95.00"]
    wait(1s)
    expect receive("bandra") == ["WITHDRAWN spot quiet"]
  })
}

// NOTES.md asks whether the longest should be the exception that it is.
test "a tick that ends in CR LF ages from its LF, but the longest there can be ages from its CR" {
  (size, shown) = each(((16 << 10) - 1, "RATE spot 95.00"), (16 << 10, "WITHDRAWN spot quiet"))
  with_shop(() => {
    expect write_bytes("metals", "{"TICK spot=95".pad_end(size)}\r", 20s).bytes().is_empty()
    expect_ok("metals", [""])
    expect open_counter("bandra", "spot") == ["RATE spot 95.00"]
    wait(15s)
    expect open_counter("dadar", "spot") == [shown]
  })
}

test "a tick that grew old while it waited to be read brings no rate back" {
  with_shop(() => {
    _ = open_counter("bandra", "spot")
    main_host().pause(40s)
    expect write_bytes("metals", "TICK spot=91\n", 41s).bytes() == "OK\n"
    expect receive("bandra") == []

    expect_ok("metals", ["TICK spot=92"])
    expect receive("bandra") == ["RATE spot 92.00"]
  })
}

test "a tick that grew old as it waited is no fresher for its feed having hung up" {
  with_shop(() => {
    _ = open_counter("bandra", "spot")
    main_host().pause(40s)
    _ = write_bytes("metals", "TICK spot=91\n".repeat(500), 100ms)
    close("metals")
    wait(41s)
    expect receive("bandra") == []
  })
}

test "when a feed reconnects, the ticks left on its old connection don't undo its new price" {
  with_shop(() => {
    _ = open_counter("bandra", "spot")
    main_host().pause(10s)
    expect write_bytes("metals", "TICK spot=90\n".repeat(50), 5s).bytes().is_empty()
    expect send("metals-2", "HELLO feed secret-token-of-metals\nTICK spot=95") == "OK\nOK"
    expect receive("bandra").last() == "RATE spot 95.00"
  })
}

type Freeze = Int where 0 <= it <= 6

type Happening = tick | burst | freeze(seconds: Freeze) | idle

type Happenings = List<Happening> where it.size <= 12

// A turn takes a second, and a tick's price is the turn in which it was sent, so a rate shows its
// own age. A freeze ends before the counter is looked at, in the middle of a turn.
test "however the broker is held up, a rate lasts no longer after its tick was sent" (
  happenings: Happenings,
) {
  with_shop(() => {
    expect_ok("office", ["BASE spot FROM metals QUIET 3s"])
    var shown = open_counter("bandra", "spot"), thaws_in = -1, last_prompt_tick: Int? = none
    began = checkpoint().at
    for turn, happening in happenings + List.filled(7, Happening.idle) {
      wait_until(began + 1000 * turn)
      match happening {
        :tick | :burst => {
          count = if happening is :burst { 20 } else { 1 }
          _ = write_bytes("metals", "TICK spot={turn}\n".repeat(count), 100ms)
          last_prompt_tick = if turn > thaws_in { turn } else { none }
        }
        :freeze(seconds) if turn > thaws_in => {
          main_host().pause(1s * seconds + 400ms)
          thaws_in = turn + seconds
        }
        :freeze(_) | :idle => {}
      }

      if turn < thaws_in { continue }
      wait_until(began + 1000 * turn + 500)
      news = receive("bandra")
      if not news.is_empty() { shown = news }
      fresh = List.filled_by(3, age => "RATE spot {turn - age}.00")
      for batch in shown { expect batch == "WITHDRAWN spot quiet" or fresh.has(batch) }
      if last_prompt_tick is some(sent) and turn - sent < 3 {
        expect shown.last() == "RATE spot {sent}.00"
      }
    }
  })
}

// ## A plain model of the timers

type Base = spot | inr

type Turns = Int where 0 <= it <= 3

type Action = tick(Feed, Base) | redefine(Base, Feed, lasts: Turns) | rewatch | idle

type Actions = List<Action> where it.size <= 20

// `age` is in seconds, and is none while there's no figure.
data ModelFigure { feed: Feed, limit: Int = 5, amount: Int = 1, age: Int? = none }

fn ModelFigure.grow_older(edit self, seconds: Int) {
  if @age is some(age) {
    @age = if age + seconds < @limit { age + seconds } else { none }
  }
}

fn expected_cost(model: [ModelFigure]) -> Text {
  if model.any(figure => figure.age is none) { return "WITHDRAWN cost quiet" }
  "RATE cost {model[0].amount * model[1].amount}.00"
}

// A turn takes two seconds and every limit is odd, so no action ties with an expiry. The counter is
// looked at in the middle of each second.
test "through any ticks, lulls and changes of limit or feed, a counter agrees with a plain model" (
  actions: Actions,
) {
  with_shop(() => {
    expect_ok("office", ["BASE spot FROM metals QUIET 5s", "BASE inr FROM forex QUIET 5s"])
    var model = Feed.all.map(feed => ModelFigure { feed })
    var shown = open_counter("bandra", "cost")
    began = checkpoint().at
    opening: List<Action> = [:tick(:metals, :spot), :tick(:forex, :inr)]
    for turn, action in opening + actions {
      match action {
        :tick(feed, base) => {
          edit figure = model[Int(base)]
          reply = send(feed.name, "TICK {base.name}={turn + 2}")
          expect reply == if feed == figure.feed { "OK" } else { "ERR not_yours {base.name}" }
          if feed == figure.feed { figure = ModelFigure { ..figure, amount: turn + 2, age: 0 } }
        }
        :redefine(base, feed, lasts) => {
          edit figure = model[Int(base)]
          if feed != figure.feed { figure = ModelFigure { feed } }
          figure.limit = 2 * lasts + 1
          figure.grow_older(0)
          expect_ok("office", ["BASE {base.name} FROM {feed.name} QUIET {figure.limit}s"])
        }
        :rewatch => shown = batches_for("bandra", "WATCH\nWATCH cost")
        :idle => {}
      }

      for second in 2 * turn..2 * turn + 2 {
        wait_until(began + 1000 * second + 500)
        shown += receive("bandra")
        expect shown.last() == expected_cost(model)
        wait_until(began + 1000 * (second + 1))
        for edit figure in model { figure.grow_older(1) }
      }
    }
  })
}
