// How large a book the broker's memory can serve.
//
// A book's footprint is an estimate of the bytes that it takes to keep and to serve. It depends
// only on the definitions and limits, so a book that was accepted still fits after a restart. The
// numbers here were measured on the built program, and test/any_book.stet checks them.
import runtime
import server/config
import ./changes { Change }
import ./definitions { Definition }
import ./names { Name }

const megabyte = 1 << 20

// What a tick, a `LIST` or a `DROP` needs for a moment, for each topic in the book.
const work_per_topic = 256

pub const limit_footprint = 120

// It allows for the topic's level, and for the copies of its name that counters cause by watching.
pub fn footprint(name: Name, definition: Definition) -> Size {
  680 + 60 * name.size + match definition {
    :base(feed, _) => 300 + 2 * feed.size
    :fixed(_) => 0
    :derived(formula) => formula.footprint()
  }
}

// The largest footprint that this memory limit can serve. The runtime begins to close connections
// once three quarters of it is in use, and a full crowd of counters takes up to a quarter. In a
// small limit, the program's own code matters too.
fn largest_footprint(memory_limit: Int) -> Int {
  min(memory_limit / 16 * 9, memory_limit / 4 * 3 - 8 * megabyte)
}

// The least memory limit that can serve a footprint, in megabytes.
fn megabytes_for(footprint: Size) -> Int {
  claim footprint <= largest_footprint(result * megabyte)
  claim footprint > largest_footprint((result - 1) * megabyte)

  max(
    (16 * footprint).ceil_div(9 * megabyte),
    (4 * footprint + 32 * megabyte).ceil_div(3 * megabyte),
  )
}

// Fails, with the exit code for a bad setting, if a saved book is too large to serve.
pub fn check_fits(footprint: Size) {
  memory_limit = runtime.read(:memory_limit) else return
  if footprint > largest_footprint(memory_limit) {
    fail config.exit_error(
      2,
      "the saved book needs more memory: set STET_MEMORY to at least {megabytes_for(footprint)}M",
    )
  }
}

// The failure of a change that `Room.allows` refused.
pub data NoRoom {}

// What the process has room for. With no memory limit, that's any book.
//
// It `is_short` if far more is in use than any footprint accounts for. That happens once many
// formulas have been dropped or replaced, since what they free may suit only others of their shape.
pub type Room { largest_footprint: Int = Int.max_value(), is_short: Bool = false }

pub fn Room.measure(topic_count: Size) -> Room {
  memory_limit = runtime.read(:memory_limit) else return Room {}
  in_use = runtime.read(:memory_long_lived) else panic("a runtime with a limit counts its memory")
  largest = largest_footprint(memory_limit)
  Room {
    largest_footprint: largest,
    is_short: in_use + work_per_topic * topic_count > largest / 16 * 13 + megabyte,
  }
}

// Whether a change may take the book from one footprint to another. A formula needs fresh memory
// even if it replaces a larger one.
pub fn Room.allows(self, change: Change, before: Int, after: Int) -> Bool {
  // A book that fits goes on fitting, and a change that adds nothing is never refused.
  claim if result and before <= @largest_footprint { after <= @largest_footprint }
  claim if after <= before and change is not :define(_, :derived(_)) { result }

  brings_formula = change is :define(_, :derived(_))
  if after <= before and not brings_formula { return true }
  after <= @largest_footprint and not @is_short
}
