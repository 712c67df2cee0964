// Reads a signed-in client's lines, and tells when each arrived.
import net
import server/listener
import ./arrivals { Arrivals }
import ./hub
import ./watchers { Watcher }

const max_line_size = 16 << 10
const read_ahead_size = 64 << 10

pub data Line { bytes: List<u8>, arrived_at: MonotonicTime }

// Only a feed's lines go stale, so only its arrivals are timed. It has no pushes to wait for.
pub type Inlet { is_feed: Bool, arrivals: Arrivals }

pub fn Inlet.new(is_feed: Bool) -> Inlet { Inlet { is_feed, arrivals: Arrivals() } }

// Returns none if the watcher may have something to push before a whole line has arrived.
pub fn Inlet.next_line(edit self, edit connection: listener.Connection, watcher: Watcher) -> Line? {
  needs_input = not has_whole_line(connection)
  connection.mark_idle()
  arrived_at = @time_of_next_line(edit connection)
  bytes = try read_line_or_news(edit connection, watcher)

  // A buffer's ticks all count as old as its first, so it mustn't be topped up for ever.
  if needs_input { read_ahead(edit connection) }
  Line { bytes, arrived_at }
}

// A feed's line is waited for here. Unlike `has_whole_line`, this leaves no room for a CR, so the
// longest line is dated by its CR and not its LF. That can only make it older (see NOTES.md).
fn Inlet.time_of_next_line(edit self, edit connection: listener.Connection) -> MonotonicTime {
  if not @is_feed { return Clock.monotonic() }
  @arrivals.wait_until(edit connection, filled => has_line_or_over(filled, max_line_size))
}

fn read_line_or_news(edit connection: listener.Connection, watcher: Watcher) -> List<u8>? {
  // `read_line_or` has no timer. So while a batch is held back, it's called only if it won't wait.
  if watcher.due_at() is some(due) and not has_whole_line(connection) {
    _ = connection.wait_for_more_input_or(
      hub.changed,
      due - Clock.monotonic(),
      () => watcher.has_news(Clock.monotonic()),
    )
    return none
  }

  connection.read_line_or(max_line_size, hub.changed, () => watcher.has_news(Clock.monotonic()))
}

// A reply to a client that has hung up resets the connection. Linux keeps the socket's unread input
// after that, but some systems drop it, so it's read first.
pub fn read_ahead(edit connection: listener.Connection) {
  while connection.buffered_size() < read_ahead_size and Net.peek(connection.socket) is :has_input {
    // The end of the input is met again once the lines before it have been read.
    connection.fill_buffer() catch _ { return }
  }
}

// Whether every whole line that has arrived so far has been read.
pub fn is_drained(connection: listener.Connection) -> Bool {
  not has_whole_line(connection) and Net.peek(connection.socket) is :quiet
}

// Whether a line can be read, or refused as too long, without waiting. The byte after the longest
// line may be the CR of a CR LF, so it takes one more to tell.
fn has_whole_line(connection: listener.Connection) -> Bool {
  has_line_or_over(connection, max_line_size + 1)
}

fn has_line_or_over(connection: listener.Connection, size: Size) -> Bool {
  connection.buffered().has('\n') or connection.buffered_size() > size
}
