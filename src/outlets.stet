// Writes to a client. Once one of the listener's own writes has failed, it refuses to read, even
// lines that have already arrived. So this writes straight to the socket, and never fails.
import net

// A counter that has stopped reading is showing old rates.
const write_timeout = 15s

// It's broken once the client has hung up or stopped reading, and then sends nothing more.
pub type Outlet { socket: net.ConnId, pub readonly is_broken: Bool = false }

pub fn Outlet.new(socket: net.ConnId) -> Outlet { Outlet { socket } }

pub fn Outlet.send(edit self, text: Str) {
  if @is_broken { return }
  (outcome, _) = net.write_counted(@socket, text, write_timeout)
  @is_broken = outcome is not :sent
}
