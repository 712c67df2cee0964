// Checks paced counters against a plain model.
import server/scenarios { checkpoint }
import ./clients { batches_for, expect_ok, receive, send, sign_in_counter, wait_until }
import ./shops { Price, with_shop }

with scenarios

// Requests from the office that change nothing that the counters watch.
table Errand | request: Str                           | is_change: Bool {
  base       | "BASE silver FROM metals QUIET 30s"    | true
  define     | "DEFINE anklet = silver ROUND up TO 1" | true
  drop       | "SET tin 1\nDROP tin"                  | true
  limit      | "LIMIT inr NONE"                       | true
  refused    | "DROP spot"                            | false
  trust      | "TRUST inr 80"                         | false
  list       | "LIST"                                 | false
}

type ShortPace = Int where 1 <= it <= 5

type Branch = bandra | dadar

type Move = tick(Price) | set_margin(Price) | ask(Errand) | watch(Branch, ShortPace?) | idle

type Moves = List<Move> where it.size <= 20

// Its times are in milliseconds.
data ModelCounter { pace: Int = 0, last_at: Int = 0, batches: List<Text> = [] }

fn ModelCounter.show(edit self, spot: Str, margin: Str, now: Int) {
  @batches.push("{spot}, {margin}")
  @last_at = now
}

fn ModelCounter.look(edit self, spot: Str, margin: Str, now: Int, is_amended: Bool) {
  last = @batches.last() else return
  is_withdrawal = spot.starts_with("WITHDRAWN") and not last.starts_with(spot)
  if last != "{spot}, {margin}" and (is_withdrawal or is_amended or now - @last_at >= @pace) {
    @show(spot, margin, now)
  }
}

// A turn is a little over a second, so no move ties with an expiry or the end of a wait.
const turn_ms = 1030

test "through any prices, withdrawals and paces, two counters get a plain model's batches" (
  moves: Moves,
) {
  with_shop(() => {
    expect_ok("office", ["BASE spot FROM metals QUIET 4s", "LIMIT spot 1 TO 3"])
    for branch in Branch.all { sign_in_counter(branch.name) }
    var model = Branch.all.map(_ => ModelCounter {}), heard = Branch.all.map(_ => List<Text>())
    var spot = "WITHDRAWN spot quiet", margin = "RATE margin 0.10", ticked_at = 0
    began = checkpoint().at
    opening: List<Move> = [:tick(1), :watch(:bandra, 3), :watch(:dadar, 2)]
    for turn, move in opening + moves + List.filled(10, Move.idle) {
      start = turn * turn_ms
      wait_until(began + start)
      is_amended = move is :set_margin(_) or (move is :ask(asked) and asked.is_change)
      match move {
        :tick(price) => {
          expect_ok("metals", ["TICK spot={price}"])
          spot = if price > 3 { "WITHDRAWN spot suspect" } else { "RATE spot {price}.00" }
          ticked_at = start
        }
        :set_margin(amount) => {
          expect_ok("office", ["SET margin {amount}"])
          margin = "RATE margin {amount}.00"
        }
        :ask(errand) => expect send("office", errand.request)
          .starts_with(if errand is :refused { "ERR" } else { "OK" })
        :watch(branch, pace) => {
          ending = if pace is some(seconds) { " EVERY {seconds}s" } else { "" }
          heard[Int(branch)] += batches_for(branch.name, "WATCH spot margin{ending}")
          model[Int(branch)].pace = 1000 * (pace else 0)
          model[Int(branch)].show(spot, margin, start)
        }
        :idle => {}
      }

      for now in start..start + turn_ms by 10 {
        if now - ticked_at >= 4000 { spot = "WITHDRAWN spot quiet" }
        for edit counter in model { counter.look(spot, margin, now, is_amended and now == start) }
      }
    }

    for at, branch in Branch.all { expect heard[at] + receive(branch.name) == model[at].batches }
  })
}
