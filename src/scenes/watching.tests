// The batches and heartbeats that a counter gets when it has no pace.
import server/scenarios { close, wait, write_bytes, write_bytes_until }
import ../main { with_server }
import ./clients { batches_for, expect_ok, open_counter, race, receive, send, sign_in_counter }
import ./shops { open_slow_counter, publish_all, race_the_market, with_shop }

with scenarios

test "a counter gets its whole set at once, and again with each tick that changes it" {
  with_shop(() => {
    sign_in_counter("bandra")
    expect send("bandra", "WATCH ring margin")
      == "OK\nBATCH 7\nWITHDRAWN ring quiet\nRATE margin 0.10\nEND"
    _ = open_counter("dadar", "anklet cost")
    publish_all()
    expect receive("bandra") == ["RATE ring 7920.00, RATE margin 0.10"]
    expect receive("dadar") == ["RATE anklet 80.00, RATE cost 7200.00"]

    expect_ok("metals", ["TICK silver=1.2345"])
    expect receive("bandra").is_empty()
    expect receive("dadar") == ["RATE anklet 98.76, RATE cost 7200.00"]
  })
}

test "each tick of a burst is one batch" {
  with_shop(() => {
    publish_all()
    _ = open_counter("bandra", "cost anklet")
    prices = List.filled_by(50, i => i + 2)
    _ = send("metals", prices.map(price => "TICK spot={price} silver={price}").join("\n"))
    expect receive("bandra") == prices.map(p => "RATE cost {p * 80}.00, RATE anklet {p * 80}.00")
  })
}

test "a counter sees the office's changes to what it's watching" {
  with_shop(() => {
    publish_all()
    _ = open_counter("bandra", "ring")
    expect_ok("office", [
      "SET margin 0.2",
      "DEFINE ring = cost / (margin - 0.2) ROUND up TO 1",
      "DROP ring",
      "SET ring 9000",
    ])
    expect receive("bandra") == [
      "RATE ring 8640.00",
      "WITHDRAWN ring division_by_zero",
      "WITHDRAWN ring undefined",
      "RATE ring 9000.00",
    ]
  })
}

test "a change is on the board by the time that the office's next request is read" {
  with_server(() => {
    replies = simulate(
      only: [],
      () => send("office", "SET duty 1\nWATCH duty\nWATCH\nDROP duty\nWATCH duty"),
    )
    expect replies == "OK\nOK\nBATCH 1\nRATE duty 1.00\nEND\nOK\nOK\nERR unknown_topic duty"
  })
}

test "a new watch list replaces the old one, unless it's refused" {
  with_shop(() => {
    publish_all()
    _ = open_counter("bandra", "silver")
    expect batches_for("bandra", "WATCH spot") == ["RATE spot 90.00"]
    expect send("bandra", "WATCH cost typo") == "ERR unknown_topic typo"
    expect send("bandra", "WATCH cost cost") == "ERR syntax cost is given twice"
    expect send("bandra", "WATCH{" a".repeat(201)}") == "ERR too_many_topics"
    expect send("metals", "WATCH margin") == "ERR forbidden"
    expect_ok("metals", ["TICK silver=2", "TICK spot=91"])
    expect receive("bandra") == ["RATE spot 91.00"]

    expect_ok("bandra", ["WATCH"])
    expect_ok("metals", ["TICK spot=92"])
    expect receive("bandra").is_empty()
  })
}

test "a topic is calculated once for all of its counters, and not after the last has gone" {
  with_shop(() => {
    publish_all()
    expect send("office", "STATUS") == "OK topics=7 watched=0 calculations=0"
    for counter in ["bandra", "dadar"] { _ = open_counter(counter, "ring") }
    expect_ok("metals", ["TICK spot=91 silver=2"])
    expect send("office", "STATUS") == "OK topics=7 watched=1 calculations=4"

    close("bandra")
    expect_ok("metals", ["TICK spot=100"])
    expect receive("dadar").last() == "RATE ring 8800.00"

    close("dadar")
    wait(1s)
    expect_ok("metals", ["TICK spot=93"])
    expect send("office", "STATUS") == "OK topics=7 watched=0 calculations=6"
  })
}

test "a counter whose rates are steady gets a heartbeat every five seconds, and others don't" {
  with_shop(() => {
    _ = open_counter("bandra", "margin")
    expect write_bytes_until("bandra", "", 20s, _ => false).bytes() == "ALIVE\n".repeat(4)
    expect write_bytes("metals", "", 1s).bytes().is_empty()
  })
}

// ## Batch numbers

fn batch_numbers_in(text: Str) -> List<Int> {
  text.lines().filter_map(line => line.strip_prefix("BATCH ")?.to_int())
}

test "a batch's number is higher than the last one's, whatever brought it about" {
  with_shop(() => {
    sign_in_counter("bandra")
    var heard = send("bandra", "WATCH spot ring")
    publish_all()
    expect_ok("office", ["SET margin 0.2", "DROP ring"])
    wait(31s)
    expect_ok("metals", ["TICK spot=91"])
    heard.add("\n{write_bytes("bandra", "", 200ms).bytes().utf8_lossy()}")

    numbers = batch_numbers_in(heard)
    expect numbers.size == 7
    for i in 1..numbers.size { expect numbers[i] > numbers[i - 1] }
  })
}

test "a new watch list always gets a batch, whose number is the same if the board hasn't changed" {
  with_shop(() => {
    sign_in_counter("bandra")
    [first] = batch_numbers_in(send("bandra", "WATCH margin")) else panic("one batch is sent")
    expect batch_numbers_in(send("bandra", "WATCH margin")) == [first]
    expect batch_numbers_in(send("bandra", "WATCH inr")) == [first]

    expect_ok("metals", ["TICK spot=90"])
    expect batch_numbers_in(send("bandra", "WATCH spot")) == [first + 1]
  })
}

// ## Races

type Hundredths = Decimal(2)

test "however feeds, the office and counters interleave, every batch is consistent" {
  with_shop(() => {
    publish_all()
    _ = open_counter("bandra", "spot inr margin cost ring")
    sign_in_counter("dadar")
    racing = race_the_market("dadar", "WATCH anklet\nWATCH spot inr margin cost ring")

    wait(1s)
    for batches in [receive("bandra"), racing + receive("dadar")] {
      for batch in batches.filter(batch => not batch.contains("anklet")) {
        rates = batch.split(',').filter_map(row => Hundredths.read(try row.words().get(2)))
        [spot, inr, margin, cost, ring] = rates.map(rate => rate.units) else panic("{batch}")
        expect cost * 100 == spot * inr
        expect ring == (cost * (100 + margin)).ceil_div(100_000) * 1000
      }

      expect batches.last()
        == "RATE spot 93.00, RATE inr 83.00, RATE margin 0.30, RATE cost 7719.00, RATE ring 10040.00"
    }
  })
}

test "a tick's figures arrive together while the office overrides one and another feed sends them" {
  with_shop(() => {
    expect_ok("metals", ["TICK spot=1 silver=1"])
    _ = open_counter("bandra", "spot silver")
    ticks = List.filled_by(4, i => "TICK spot={i + 2} tin=9 silver={i + 2}")
    _ = race([
      ("metals", ticks.join("\n")),
      ("forex", "TICK spot=77 inr=81\nTICK inr=82 silver=88"),
      ("office", "SET silver 31"),
    ])

    wait(1s)
    batches = receive("bandra")
    for batch in batches {
      [spot, silver] = batch.split(',').filter_map(row => row.words().get(2)) else panic("{batch}")
      expect silver == spot or silver == "31.00"
    }

    expect batches.last() == "RATE spot 5.00, RATE silver 31.00"
  })
}

// ## Counters that stop reading

test "a counter that stops reading holds nobody up, and then skips to the newest set" {
  with_shop(() => {
    publish_all()
    copies = open_slow_counter()
    _ = open_counter("bandra", "spot")
    for price in 1..=40 { expect_ok("metals", ["TICK spot={price}"]) }
    expect receive("bandra").size == 40

    batches = receive("slow")
    expect batches.size < 40
    expect batches.last() == copies.map(name => "RATE {name} 40.00").join(", ")
  })
}

test "a counter is disconnected once the writes to it have been stuck for 15 seconds" {
  with_shop(() => {
    _ = open_slow_counter()
    _ = send("metals", List.filled_by(40, price => "TICK spot={price}").join("\n"))
    wait(14s)
    expect send("office", "STATUS").contains(" watched=100 ")
    wait(2s)
    expect send("office", "STATUS").contains(" watched=0 ")
    expect write_bytes_until("slow", "", 1s, _ => false).is_closed()
  })
}
