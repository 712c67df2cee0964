// rate-board --listen HOST:PORT [--data DIR]
//
// A broker for a jeweler's rates. README.md describes its protocol. OFFICE_TOKENS, FEED_TOKENS and
// COUNTER_TOKENS each hold `name:token` pairs, with commas between them.
import cli
import net
import semaphore { Semaphore }
import shared_state
import system
import tasks
import server/listener
import server/saved_state
import ./access { Keyring }
import ./audience
import ./boards
import ./catalog { CatalogLock, database }
import ./hub { Hub }
import ./level_saver
import ./places { Places, Share }
import ./room
import ./talk

// However late the timer is, the board is brought up to the clock's time before a tick, a
// `TRUST`, new definitions or a new watch list, and in the same change.
claim before boards.Board.publish inside shared_state.change { hub.Live.catch_up returned _ }
claim before boards.Board.trust inside shared_state.change { hub.Live.catch_up returned _ }
claim before boards.Board.adopt inside shared_state.change { hub.Live.catch_up returned _ }

claim before audience.Audience.set_list(_, _, names) inside shared_state.change {
  names.is_empty() or hub.Live.catch_up returned _
}

// The board's figures, levels and book change only in `Live`'s methods, which have to announce it.
claim never uses boards.Board.advance except [hub.Live.catch_up]
claim never uses boards.Board.adopt except [hub.Live.adopt]
claim never uses boards.Board.publish except [hub.Live.publish]
claim never uses boards.Board.trust except [hub.Live.trust]

// Nothing gets round `talk.respond`, whose claims say who may do what.
claim never uses saved_state.Database.change except [talk.respond, level_saver.save]
claim never uses catalog.Catalog.define except [talk.respond]
claim never uses catalog.Catalog.drop except [talk.respond]
claim never uses catalog.Catalog.set_limit except [talk.respond]
claim never uses boards.Board.publish except [talk.respond]
claim never uses boards.Board.trust except [talk.respond]

// A failure of this would lose the client's unread lines, so replies go through an `Outlet`.
claim never uses listener.Connection.send

data Options is cli.Cli {
  listen: net.Address,  // where feeds, counters and the back office connect
  data: cli.File?,      // the folder that holds the definitions (data by default)
}

fn serve(address: net.Address, limits: listener.Options, keyring: Keyring) {
  has_listened = listener.serve(
    address.host,
    address.port,
    limits,
    port => Console.line("listening on {address.line_with_port(port)}"),
    connection => talk.handle_connection(edit connection, keyring),
    talk.send_goodbye,
    background: () => _ =
      tasks.all(hub.follow_catalog, hub.expire_figures, hub.send_beats, level_saver.keep_saving),
  )
  if not has_listened { tasks.quit(1) }

  // The connections have ended, so these levels are the last. The background work has ended too.
  tasks.cancel_when(level_saver.save, hub.follow_catalog)
}

// The tests pass smaller limits, so that they can fill the broker.
fn run(limits: listener.Options) {
  system.private_file_modes()  // so that this machine's other users can't read the margins
  options = cli.read<Options>("rate-board")
  keyring = access.keyring_from_env()
  data: Path = options.data?.path() else "data"
  with saved_state.Store = database.open_in(data) {
    room.check_fits(database.state().footprint())
    with Hub = hub.new(),
        Places = Share(limits.effective_max_connections()),
        CatalogLock = Semaphore(1) {
      database.upkeep().run(() => serve(options.listen, limits, keyring))
    }
  }
}

// The exit code is 2 for a bad setting, which includes too little memory for the saved book, 3 if
// the data is in use, 4 if it's damaged, and 1 for any other failure.
fn main() { run(talk.options) }
