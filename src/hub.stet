// The live state that all connections share: the board, and who is watching what. Only its levels
// are saved, so after a restart every rate waits for fresh figures.
import shared_state { SharedState, Table, Tx, Visitor }
import tasks
import ./amounts { Amount }
import ./audience { Audience, WatcherId }
import ./boards { Board, Suspect }
import ./books { Book }
import ./catalog { database }
import ./names { Name }
import ./readings { Reading }
import ./rejection { Rejection }

const beat_interval = 5s

pub const changed = tasks.Notify.new()

pub shared port Hub = SharedState<Live>

// It has two counts. The batch number goes up with every kind of change, such as a tick, and tells
// a watcher to look. The catalog's revision goes up only with the office's definitions and limits,
// and is what ends a paced watcher's wait, as watchers.stet explains.
pub type Live {
  board: Board,
  audience: Audience = Audience(),
  batch_number: Int = 0,
  catalog_revision: Int,             // The one that the board follows.
  board_at_revision: Frozen<Board>,  // The board as that revision left it, before any later tick.
  beats: Int = 0,
}
  // A watcher would miss a change that didn't raise the batch number. With the same book, figures
  // and levels, a topic has the same reading (`history_leaves_no_trace`).
  claim every method {
    @batch_number > old @batch_number
      or (@batch_number == old @batch_number
        and identical(@board.plan.book, old @board.plan.book)
        and @board.figures == old @board.figures
        and @board.levels == old @board.levels)
  }

  // Nothing else can pass for one of the office's changes, which end a paced watcher's wait.
  claim every method {
    Board.adopt called
      or (@catalog_revision == old @catalog_revision
        and identical(@board_at_revision, old @board_at_revision))
  }

fn Live.new(board: Board, revision: Int) -> Live {
  Live { board, board_at_revision: Frozen.of(board), catalog_revision: revision }
}

fn Live.visit_tables(edit self, edit visitor: Visitor) { @audience.visit_tables(edit visitor) }

pub fn new() -> SharedState<Live> {
  saved = database.state()
  board = Board(Frozen.of(saved.book()), Clock.monotonic(), saved.saved_levels())
  shared_state.new(Live(board, saved.revision), Live.visit_tables)
}

fn Live.announce(edit self, edit tx: Tx) {
  @batch_number += 1
  tx.wake_all(changed)
}

// Returns the topics that were skipped.
pub fn publish(feed: Str, tick: Map<Name, Amount>, arrived_at: MonotonicTime) -> List<Name> {
  // The board is given the tick as it came, under the same feed's name.
  claim before boards.Board.publish(_, sender, figures, time) {
    sender == feed and identical(figures, tick) and time == arrived_at
  }

  shared_state.change(Hub, (live, tx) => live.publish(edit tx, feed, tick, arrived_at))
}

fn Live.publish(
  edit self,
  edit tx: Tx,
  feed: Str,
  tick: Map<Name, Amount>,
  arrived_at: MonotonicTime,
) -> List<Name> {
  claim @is_up_to_date()

  @catch_up(edit tx)
  skipped = @board.publish(feed, tick, arrived_at)
  @announce(edit tx)
  skipped
}

// ## Time

// Withdraws what's too old. Each change that can bring a counter a rate begins with this, so that
// it doesn't matter if the timer is late.
fn Live.catch_up(edit self, edit tx: Tx) {
  claim @is_up_to_date()

  expired = @board.advance(Clock.monotonic())
  for name in expired { tx.log_after_commit("{name} has gone quiet") }
  if not expired.is_empty() { @announce(edit tx) }
}

spec fn Live.is_up_to_date(self) -> Bool { last Clock.monotonic returned now and @board.now == now }

pub fn catch_up() {
  shared_state.change(Hub, (live, tx) => live.catch_up(edit tx))
}

// Withdraws each figure when its time is up, until it's canceled.
pub fn expire_figures() {
  while not tasks.is_canceled() {
    due = next_expiry()
    _ = changed.wait_until(due - Clock.monotonic(), () => next_expiry() < due)
    catch_up()
  }
}

fn next_expiry() -> MonotonicTime { shared_state.read(Hub, live => live.board.next_expiry()) }

// A counter can't tell steady rates from a dead broker or a cut cable, so it's sent a heartbeat.
// This runs until it's canceled.
pub fn send_beats() {
  while tasks.sleep(beat_interval) is :woke {
    shared_state.change(Hub, (live, tx) => {
      live.beats += 1
      tx.wake_all(changed)
    })
  }
}

pub fn beats() -> Int { shared_state.read(Hub, live => live.beats) }

// ## Watchers

pub fn join() -> WatcherId {
  shared_state.change(Hub, (live, _) => live.audience.new_id())
}

pub fn watch(id: WatcherId, names: [Name]) {
  shared_state.change(Hub, (live, tx) => live.watch(edit tx, id, names))
}

fn Live.watch(edit self, edit tx: Tx, id: WatcherId, names: [Name]) {
  claim @is_up_to_date()

  @catch_up(edit tx)
  for name in names {
    if @board.plan.book.position(name) is none { fail Rejection.unknown_topic(name) }
  }

  @set_list(id, names)
}

pub fn leave(id: WatcherId) { shared_state.change(Hub, (live, _) => live.set_list(id, [])) }

fn Live.set_list(edit self, id: WatcherId, names: [Name]) {
  if @audience.set_list(id, names) { @board.watch(@audience.watched()) }
}

pub fn batch_number() -> Int { shared_state.read(Hub, live => live.batch_number) }

// Only `Live.batch` makes one, so all of its rows come from the board at one moment.
pub type Batch {
  pub readonly number: Int,
  pub readonly rows: List<(Name, Reading)>,
  pub readonly catalog_revision: Int,
  // The rows as that revision left them, unless the reader has seen it already.
  pub readonly rows_at_revision: List<(Name, Reading)>?,
}

pub fn batch(names: [Name], seen_catalog_revision: Int) -> Batch {
  shared_state.read(Hub, live => live.batch(names, seen_catalog_revision))
}

fn Live.batch(self, names: [Name], seen_catalog_revision: Int) -> Batch {
  claim result.number == @batch_number and result.rows.size == names.size
  claim every i, row in result.rows { row.0 == names[i] and row.1 == @board.reading(names[i]) }
  claim result.catalog_revision == @catalog_revision and match result.rows_at_revision {
    some(rows) => seen_catalog_revision != @catalog_revision
      and rows.size == names.size
      and every i, row in rows {
        row.0 == names[i] and row.1 == @board_at_revision.reading(names[i])
      }
    none => seen_catalog_revision == @catalog_revision
  }

  Batch {
    number: @batch_number,
    rows: rows_of(@board, names),
    catalog_revision: @catalog_revision,
    rows_at_revision: if seen_catalog_revision == @catalog_revision {
      none
    } else {
      rows_of(@board_at_revision, names)
    },
  }
}

fn rows_of(board: Board, names: [Name]) -> List<(Name, Reading)> {
  names.map(name => (name, board.reading(name)))
}

pub data Status { topics: Size, watched: Size, calculations: Int }

pub fn status() -> Status {
  shared_state.read(Hub, live => Status {
    topics: live.board.plan.book.topics.size,
    watched: live.board.plan.watched.size,
    calculations: live.board.calculations,
  })
}

// ## Suspect figures

pub fn suspects() -> List<Suspect> {
  shared_state.change(Hub, (live, tx) => live.suspects(edit tx))
}

// A figure that's too old is quiet and not suspect, however late the timer is.
fn Live.suspects(edit self, edit tx: Tx) -> List<Suspect> {
  claim @is_up_to_date()

  @catch_up(edit tx)
  @board.suspects()
}

pub fn trust(name: Name, amount: Amount) {
  // The board is given the topic and the amount as they came.
  claim before boards.Board.trust(_, topic, level) { topic == name and level == amount }

  shared_state.change(Hub, (live, tx) => live.trust(edit tx, name, amount))
}

fn Live.trust(edit self, edit tx: Tx, name: Name, amount: Amount) {
  claim @is_up_to_date()

  @catch_up(edit tx)
  @board.trust(name, amount)
  @announce(edit tx)
}

// Returns the board's levels, and the revision of the catalog that they go with.
pub fn levels() -> (Map<Name, Amount>, Int) {
  shared_state.read(Hub, live => (live.board.levels_by_name(), live.catalog_revision))
}

// ## Definitions

// Keeps the board in step with the saved definitions, until it's canceled. It's done here and not
// by the office's connection, since a change can be saved even though that connection never hears
// so.
pub fn follow_catalog() {
  loop {
    followed = shared_state.read(Hub, live => live.catalog_revision)
    news = database.watch(saved => saved.revision != followed) catch e {
      panic("a test that reads only memory can't fail: {e}")
    }

    if not news.key.wait_until(forever, () => news.is_due()) { return }

    latest = database.state()
    earlier = shared_state.read(Hub, live => live.board.plan.book)
    book = Frozen.of(latest.book_from(earlier, followed))
    revision = latest.revision
    shared_state.change(Hub, (live, tx) => live.adopt(edit tx, book, revision))
  }
}

fn Live.adopt(edit self, edit tx: Tx, book: Frozen<Book>, revision: Int) {
  claim @is_up_to_date()
    and identical(@board_at_revision.value, @board)
    and @catalog_revision == revision

  @catch_up(edit tx)
  @board.adopt(book)
  @board_at_revision = Frozen.of(@board)
  @catalog_revision = revision
  @announce(edit tx)
}

// Waits until the board follows all that has been saved so far, unless the task is canceled.
pub fn wait_for_catalog() {
  revision = database.state().revision
  _ = changed.wait_until(
    forever,
    () => shared_state.read(Hub, live => live.catalog_revision >= revision),
  )
}
