// The live state that all connections share: the board, and who is watching what. None of it is
// saved, so after a restart every rate waits for fresh figures.
import shared_state { SharedState, Table, Tx, Visitor }
import tasks
import ./amounts { Amount }
import ./boards { Board }
import ./catalog { database }
import ./names { Name }

pub const changed = tasks.Notify.new()

pub shared port Hub = SharedState<Live>

pub type Live {
  pub readonly board: Board,
  pub readonly revision: Int,     // The revision of the catalog that the board follows.
  pub readonly version: Int = 0,  // This goes up whenever a reading may have changed.
}

pub fn new() -> SharedState<Live> {
  saved = database.state()
  shared_state.new(Live { board: Board(Frozen.of(saved.book())), revision: saved.revision })
}

fn Live.announce(edit self, edit tx: Tx) {
  @version += 1
  tx.wake_all(changed)
}

pub fn publish(feed: Str, tick: Map<Name, Amount>) {
  shared_state.change(Hub, (live, tx) => {
    live.board.publish(feed, tick)
    live.announce(edit tx)
  })
}

// ## Definitions

// Keeps the board in step with the saved definitions, until it's canceled. It's done here and not
// by the office's connection, since a change can be saved even though that connection never hears
// so.
pub fn follow_catalog() {
  loop {
    followed = shared_state.read(Hub, live => live.revision)
    news = database.watch(saved => saved.revision != followed) catch e {
      panic("a test that reads only memory can't fail: {e}")
    }

    if not news.key.wait_until(forever, () => news.is_due()) { return }

    latest = database.state()
    book = Frozen.of(latest.book())
    revision = latest.revision
    shared_state.change(Hub, (live, tx) => {
      live.board.adopt(book)
      live.revision = revision
      live.announce(edit tx)
    })
  }
}

// Waits until the board follows all that has been saved so far, unless the task is canceled.
pub fn wait_for_catalog() {
  revision = database.state().revision
  _ = changed.wait_until(forever, () => shared_state.read(Hub, live => live.revision >= revision))
}
