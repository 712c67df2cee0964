// Handles one connection: it reads each line, carries out the request, and sends the reply.
// Between requests, it sends the batches that the client is watching for.
import error
import net
import semaphore
import tasks
import server/listener
import server/rules
import server/saved_state
import ./access { Client, Keyring }
import ./catalog { CatalogLock, database }
import ./changes { Change }
import ./hub
import ./inlets { Inlet }
import ./outlets { Outlet }
import ./places { Places }
import ./protocol { Request }
import ./rejection { Rejection }
import ./room { NoRoom, Room }
import ./watchers { Watcher }

const max_hello_size = 1 << 10

pub const options: listener.Options = listener.Options {
  idle_timeout: 30s,  // This is only until the client has signed in.
  read_timeout: 30s,
  request_read_timeout: 30s,
  shutdown_timeout: 4s,
  files_per_connection: 0,
  memory_per_connection: 256 << 10,  // The longest list, with a batch that's stuck on its way out.
}

pub fn handle_connection(edit connection: listener.Connection, keyring: Keyring) {
  // A counter is served only if it got a place, and nobody else takes one.
  claim before serve_client(_, _, served, _) {
    if served.role is :counter {
      Places.reserve returned some(_)
    } else {
      Places.reserve never called
    }
  }

  var outlet = Outlet(connection.socket)
  connection.mark_idle()  // A shutdown doesn't wait for a connection that is between requests.
  hello = connection.read_line(max_hello_size)
  client = access.sign_in(keyring, connection.socket, hello) catch reason {
    return outlet.send("{reason.reply()}\n")
  }

  // A counter keeps its place until this function ends.
  place = if client.role is :counter { Places.reserve() } else { none }
  if client.role is :counter and place is none { return outlet.send("ERR full\n") }

  inlets.read_ahead(edit connection)
  outlet.send("OK\n")

  // A counter only listens, and a feed may publish once a day.
  connection.idle_timeout = forever
  serve_client(edit connection, edit outlet, client, keyring)
}

fn serve_client(
  edit connection: listener.Connection,
  edit outlet: Outlet,
  client: Client,
  keyring: Keyring,
) {
  var watcher = Watcher(), inlet = Inlet(is_feed: client.role is :feed)
  loop {
    if watcher.next_push(Clock.monotonic()) is some(push) { outlet.send(protocol.push_lines(push)) }

    // A client that can't be written to is disconnected, but not before its lines are handled.
    if outlet.is_broken and inlets.is_drained(connection) { fail listener.EndReason.aborted }

    line = inlet.next_line(edit connection, watcher) else continue
    reply = respond(
      client,
      protocol.parse(line.bytes),
      line.arrived_at,
      edit watcher,
      edit outlet,
      keyring,
    ) catch reason {
      // The client may be speaking another protocol, so its later lines mustn't run as commands.
      if reason is :unknown_command { return outlet.send("{reason.reply()}\n") }
      reason.reply()
    }

    outlet.send("{reply}\n")
  }
}

// Returns the reply, or the end of one that's so long that it has sent the rest.
fn respond(
  client: Client,
  request: Request,
  arrived_at: MonotonicTime,
  edit watcher: Watcher,
  edit outlet: Outlet,
  keyring: Keyring,
) -> Text {
  // Only the office changes a definition or a limit, or trusts an amount. Only a feed publishes,
  // under its own name.
  claim if client.role is not :office { saved_state.Database.change never called }
  claim if client.role is not :office { hub.trust never called }
  claim before hub.publish(feed, _, _) { client.role is :feed and feed == client.name }

  // Only the office is sent the definitions or the suspect figures, and a feed can't watch
  // anything.
  claim if client.role is not :office {
    protocol.listing never called and hub.suspects never called
  }

  claim if client.role is :feed { hub.watch never called }

  // The office gets OK only when the store has confirmed its change, and it has then waited for the
  // board.
  claim if succeeds and request is :change(_) { saved_state.Database.change returned _ }

  // A definition or a limit gets OK only if there was room for it.
  claim if succeeds and request is :change(:define(_, _) | :limit(_, _)) {
    Room.allows returned true
  }

  claim after saved_state.Database.change returned _ { hub.wait_for_catalog returned _ }

  if not client.may(request) { fail Rejection.forbidden }
  match request {
    :change(:define(_, :base(feed, _))) if not keyring.has_feed(feed) => fail Rejection.unknown_feed
    :change(change) => {
      save(change)
      "OK"
    }
    :list => {
      listed = database.state().listing()  // The rest of the state isn't held while this is sent.
      protocol.listing(listed, part => outlet.send(part))
    }
    :status => protocol.status_reply(hub.status())
    :suspects => protocol.suspects_reply(hub.suspects())
    :trust(name, amount) => {
      hub.trust(name, amount)
      "OK"
    }
    :watch(names, pace) => {
      watcher.watch(names, pace)
      "OK"
    }
    :tick(figures) => protocol.tick_reply(hub.publish(client.name, figures, arrived_at))
  }
}

// Whatever goes wrong is turned into what the office is told.
fn save(change: Change) fails Rejection {
  commit(change) catch e {
    match e {
      Rejection(reason) => fail reason
      NoRoom(_) => {
        Log.line("can't save a change: it would leave too little memory to serve the book")
        fail Rejection.not_saved
      }
      tasks.CancelReason(_) => fail Rejection.not_saved  // Its turn never came.
      error.Error(failure) => {
        Log.line("can't save a change: {failure}")
        fail if failure.had_no_effect() { Rejection.not_saved } else { Rejection.maybe_saved }
      }
    }
  }
}

// A change keeps its turn until it's on the board. Otherwise the store could save two together, and
// the board would miss one that the next undoes, and with it a level that it moves or forgets.
fn commit(change: Change) {
  semaphore.with_permit(CatalogLock, () => {
    room = Room.measure(hub.status().topics)
    database.change(rules.no_caller(), (saved, _) => {
      before = saved.footprint()
      saved.apply(change)
      if not room.allows(change, before, saved.footprint()) { fail NoRoom {} }
    })

    hub.wait_for_catalog()
  })
}

// The listener calls this whenever a connection ends, unless handle_connection returned normally.
pub fn send_goodbye(socket: net.Conn, reason: listener.EndReason) {
  match reason {
    :full => _ = Net.write(socket, "ERR full\n")
    :too_long => _ = Net.write(socket, "ERR too_long\n")
    :draining | :idle | :stopped(_) | :closed | :aborted => {}
  }
}
