// How large a book the broker's memory can serve, and so which changes are refused for memory.
//
// A book's footprint is an estimate of the bytes that it takes to keep and to serve. It depends
// only on the definitions and limits, so a book that was accepted still fits after a restart.
//
// A change needs memory if it raises the footprint or brings a formula. `Room.allows` refuses such
// a change, and no other, in two cases:
// - The footprint would pass the largest that the memory limit can serve.
// - Memory is short, which means that far more is in use than any footprint accounts for.
//
// The numbers here were measured on the built program, and aren't the sizes of particular types.
// test/any_book.stet checks them.
import runtime
import server/config
import ./changes { Change }
import ./definitions { Definition }
import ./formulas { Formula }
import ./names { Name }

const megabyte = 1 << 20

// ## A book's footprint

const bytes_per_topic = 680  // Its share of the catalog, the book and the board, with its level.
const name_copies = 60       // Its name is charged this often, for the counters that watch it.
const bytes_per_limit = 120

// What a base topic adds, for taking figures.
const bytes_per_base = 300
const feed_name_copies = 2

const text_percent = 150        // A formula's text takes this much of its own size.
const bytes_per_operation = 88  // Each operator in the parsed expression, with its two operands.
const bytes_per_input = 72      // Each topic that a formula names, apart from the name's own bytes.

// `topics` is the sum of each one's `topic_footprint`, which the catalog keeps.
pub fn book_footprint(topics: Size, limit_count: Size) -> Size {
  topics + bytes_per_limit * limit_count
}

pub fn topic_footprint(name: Name, definition: Definition) -> Size {
  bytes_per_topic + name_copies * name.size + match definition {
    :base(feed, _) => bytes_per_base + feed_name_copies * feed.size
    :fixed(_) => 0
    :derived(formula) => formula_footprint(formula)
  }
}

fn formula_footprint(formula: Formula) -> Size {
  formula.text.size * text_percent / 100
    + bytes_per_operation * formula.operation_count()
    + formula.inputs.sum(name => bytes_per_input + name.size)
}

// ## The largest footprint

// The runtime begins to close connections once this many quarters of its limit are in use.
const usable_quarters = 3

// The book's share of the limit. The rest of what's usable is left for a full crowd of counters.
const book_sixteenths = 9

// In a small limit, the program's own code matters too, so at least this much is left.
const least_reserve = 8 * megabyte

fn largest_footprint(memory_limit: Int) -> Int {
  min(memory_limit / 16 * book_sixteenths, memory_limit / 4 * usable_quarters - least_reserve)
}

// The least memory limit that can serve a footprint, in megabytes.
fn megabytes_for(footprint: Size) -> Int {
  claim footprint <= largest_footprint(result * megabyte)
  claim footprint > largest_footprint((result - 1) * megabyte)

  max(
    (16 * footprint).ceil_div(book_sixteenths * megabyte),
    (4 * (footprint + least_reserve)).ceil_div(usable_quarters * megabyte),
  )
}

// Fails, with the exit code for a bad setting, if a saved book is too large to serve.
pub fn check_fits(footprint: Size) {
  memory_limit = runtime.read(:memory_limit) else return
  if footprint > largest_footprint(memory_limit) {
    fail config.exit_error(
      2,
      "the saved book needs more memory: set STET_MEMORY to at least {megabytes_for(footprint)}M",
    )
  }
}

// ## Whether a change is allowed

// What a tick, a `LIST` or a `DROP` needs for a moment, for each topic in the book.
const work_per_topic = 256

// Memory is short once what's in use, with that work, is more than this share of the largest
// footprint and this slack. The share is under the whole, since a footprint also allows for
// counters that may not have come yet.
const in_use_sixteenths = 13
const in_use_slack = megabyte

// The failure of a change that `Room.allows` refused.
pub data NoRoom {}

// What the process has room for. With no memory limit, that's any book.
//
// Memory can be short once many formulas have been dropped or replaced, since what they free may
// suit only others of their shape. In a small limit, counters that watch many topics can do it too.
pub type Room { capacity: Int = Int.max_value(), is_short: Bool = false }

pub fn Room.measure(topic_count: Size) -> Room {
  memory_limit = runtime.read(:memory_limit) else return Room {}
  in_use = runtime.read(:memory_long_lived) else panic("a runtime with a limit counts its memory")
  capacity = largest_footprint(memory_limit)
  most_in_use = capacity / 16 * in_use_sixteenths + in_use_slack
  Room { capacity, is_short: in_use + work_per_topic * topic_count > most_in_use }
}

// Whether a change may take the book from one footprint to another.
pub fn Room.allows(self, change: Change, before: Int, after: Int) -> Bool {
  // A book that fits goes on fitting, and a change that adds nothing is never refused.
  claim if result and before <= @capacity { after <= @capacity }
  claim if after <= before and change is not :define(_, :derived(_)) { result }

  // A formula needs fresh memory even if it replaces a larger one.
  needs_memory = after > before or change is :define(_, :derived(_))
  not needs_memory or (after <= @capacity and not @is_short)
}
