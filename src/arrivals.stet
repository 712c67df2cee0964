// When a connection's lines arrived. If the broker is behind or has been stopped, that can be long
// before it reads them.
//
// The system doesn't say when input came. So input that's found waiting is taken to have been there
// since the socket was last seen empty.
import net
import tasks
import server/listener

// A wait for input is cut into pieces this long, so one that lasts longer shows that the broker was
// held up. It's the most by which a line's age can be underestimated.
const look_interval = 250ms

const never_woken = tasks.Notify.new()

pub type Arrivals {
  buffered_at: MonotonicTime,  // For the lines in the connection's buffer.
  unread_at: MonotonicTime,    // For those that are still in its socket.
}

pub fn Arrivals.new() -> Arrivals {
  now = Clock.monotonic()
  Arrivals { buffered_at: now, unread_at: now }
}

// Fills the connection's buffer until it has enough, and returns when that input arrived.
pub fn Arrivals.wait_until(
  edit self,
  edit connection: listener.Connection,
  has_enough: fn(listener.Connection) -> Bool,
) -> MonotonicTime {
  loop {
    looked_at = Clock.monotonic()
    was_empty = Net.peek(connection.socket) is :quiet
    if was_empty { @unread_at = looked_at }
    if has_enough(connection) { return @buffered_at }

    _ = connection.wait_for_more_input_or(never_woken, look_interval, () => false)
    if was_empty {
      @unread_at = min(Clock.monotonic(), looked_at + look_interval)
    }

    @buffered_at = @unread_at
  }
}
