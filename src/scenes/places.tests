// The counters' share of the connections, which leaves room for the feeds and the office.
import tasks
import server/scenarios { close, wait, write_bytes }
import ../main { with_room_for }
import ./clients {
  batches_for, expect_ok, receive, send, sign_in_counter, sign_in_feed, sign_in_office,
}
import ./shops { open_slow_counter }

with scenarios

fn expect_no_place() {
  for token in ["secret-token-of-counter", "secret-token-of-kiosk"] {
    reply = write_bytes("latecomer", "HELLO counter {token}\nWATCH\n", 1s)
    expect reply.bytes() == "ERR full\n" and reply.is_closed()
    close("latecomer")
  }
}

test "counters get 112 of 128 connections, and a feed and the office can still get in" {
  with_room_for(128, () => {
    for number in 0..112 { sign_in_counter("counter-{number}") }
    expect_no_place()

    sign_in_feed("metals")
    sign_in_office("office")
    expect_ok("office", ["BASE gold.usd FROM metals QUIET 60s"])
    expect batches_for("counter-0", "WATCH gold.usd") == ["WITHDRAWN gold.usd quiet"]
    expect_ok("metals", ["TICK gold.usd=2651"])
    expect receive("counter-0") == ["RATE gold.usd 2651.00"]

    close("counter-1")
    expect send("counter-2", "HELP") == "ERR unknown_command"
    sign_in_counter("counter-112")
    sign_in_counter("counter-113")
    expect_no_place()
  })
}

test "feeds and the office, even one that watches, take no counter's place" {
  with_room_for(24, () => {
    sign_in_feed("metals")
    sign_in_office("office")
    expect batches_for("office", "SET margin 1\nWATCH margin") == ["RATE margin 1.00"]
    expect send("guesser", "HELLO counter a-guess") == "ERR bad_token"
    for number in 0..21 { sign_in_counter("counter-{number}") }
    expect_no_place()
    expect send("guesser-2", "HELLO counter a-guess") == "ERR bad_token"
    sign_in_feed("forex")
  })
}

test "feeds and the office may use every connection" {
  hello = each("HELLO feed secret-token-of-metals", "HELLO office secret-token-of-office")
  with_room_for(8, () => {
    for number in 0..8 { expect_ok("client-{number}", [hello]) }
    wait(each(0s, 1m))
    expect send("client-8", hello) == "ERR full"
  })
}

test "counters that are turned away and never hang up don't keep a feed out" {
  with_room_for(8, () => {
    for number in 0..7 { sign_in_counter("counter-{number}") }
    for number in 7..20 {
      expect send("counter-{number}", "HELLO counter secret-token-of-counter") == "ERR full"
    }

    sign_in_feed("metals")
  })
}

type Ending = hangs_up | unknown_command | too_long | stalls_in_mid_line | stops_reading

test "a counter's place is free again, however its connection ends" {
  ending = each(Ending.all)
  with_room_for(24, () => {
    sign_in_feed("metals")
    sign_in_office("office")
    expect_ok("office", ["BASE spot FROM metals QUIET 60s"])
    _ = open_slow_counter()
    for number in 1..21 { sign_in_counter("counter-{number}") }
    expect_no_place()

    match ending {
      :hangs_up => close("slow")
      :unknown_command => _ = send("slow", "HELP")
      :too_long => _ = send("slow", "WATCH".pad_end(17 << 10))
      :stalls_in_mid_line => _ = write_bytes("slow", "WATCH\nWAT", 1s)
      :stops_reading =>
        _ = send("metals", List.filled_by(40, price => "TICK spot={price}").join("\n"))
    }

    wait(if ending is :stalls_in_mid_line | :stops_reading { 31s } else { 10ms })
    sign_in_counter("next")
    expect_no_place()
  })
}

test "when counters sign in and leave at once, they keep to their share and lose none of it" {
  with_room_for(8, () => {
    for number in 0..6 { sign_in_counter("early-{number}") }
    replies = simulate(only: [], () => tasks.map_index(4, number => {
      if number < 2 { close("early-{number}") }
      send("late-{number}", "HELLO counter secret-token-of-counter")
    }))

    expect replies.all(reply => reply is "OK" | "ERR full")
    signed_in = 4 + replies.count(reply => reply == "OK")
    expect signed_in <= 7

    wait(1s)
    for number in signed_in..7 { sign_in_counter("last-{number}") }
    expect_no_place()
    sign_in_feed("metals")
  })
}
