// One connection's subscription.
//
// A watcher has no queue of updates. When the board changes, it reads all of its topics at one
// moment, and that's its next batch. So a slow counter holds nobody up, and once it has read
// what its socket held, it skips to the newest set. One with a pace skips to it in the same way,
// when its wait ends.
//
// Each batch starts a paced watcher's wait. The watcher looks at the board whenever the batch
// number isn't the one that it has seen, and `is_behind` if it finds rows other than those it
// `sent`. It then sends them if one of three things has ended the wait (`is_wait_over`):
// - **The time is up.** Nothing need change at that moment, so a watcher that's behind has its
//   connection wake it (`due_at`).
// - **The office has made a change, and the client was behind at that moment.** The newest rows
//   can't tell that, since a tick may have come between the change and this look. So the hub keeps
//   its `board_at_revision`, and a watcher that hasn't seen that revision of the catalog is given
//   its rows from there too, as `rows_at_revision`. It has then seen it, so no change counts twice.
// - **There's a withdrawal** that the client hasn't had, or it would go on selling at that rate.
import ./audience { WatcherId }
import ./hub { Batch }
import ./names { Name }
import ./readings { Reading }

// However the connection ends, its topics stop being calculated for it.
unique type Seat { id: WatcherId } cleanup hub.leave(id)

pub type Push = batch(Batch) | heartbeat

// The seconds after each batch in which a new price from a tick or `TRUST` doesn't bring another.
pub type Pace = Int where 1 <= it <= 300

pub unique type Watcher {
  seat: Seat,
  names: List<Name> = [],
  seen_batch_number: Int? = none,
  seen_catalog_revision: Int = 0,
  seen_beats: Int = 0,
  sent: List<(Name, Reading)> = [],
  pace: Pace? = none,
  wait_ends: MonotonicTime = MonotonicTime.distant_past(),
  is_behind: Bool = false,  // The board had other prices than `sent` when it was last read.
}
  // Nothing is held back from a connection with no pace.
  claim if @pace is none {
    @wait_ends == MonotonicTime.distant_past() and not @is_behind
  }

pub fn Watcher.new() -> Watcher { Watcher { seat: Seat { id: hub.join() } } }

// Replaces the list of topics and the pace. A batch follows, even if it's the same list.
pub fn Watcher.watch(edit self, take names: List<Name>, pace: Pace?) {
  claim if succeeds {
    @names == old names
      and @pace == pace
      and @sent.is_empty()
      and @seen_batch_number is none
      and @wait_ends == MonotonicTime.distant_past()
  } else {
    identical(self, old self)
  }

  hub.watch(@seat.id, names)
  @names = names
  @seen_batch_number = none
  @sent = []
  @pace = pace
  @wait_ends = MonotonicTime.distant_past()
  @is_behind = false
}

// When the batch that's being held back has to go, if there is one.
pub fn Watcher.due_at(self) -> MonotonicTime? {
  if @is_behind { @wait_ends } else { none }
}

fn Watcher.is_due(self, now: MonotonicTime) -> Bool { @is_behind and now >= @wait_ends }

pub fn Watcher.has_news(self, now: MonotonicTime) -> Bool {
  not @names.is_empty()
    and (@seen_batch_number != hub.batch_number() or @seen_beats != hub.beats() or @is_due(now))
}

// A heartbeat is sent only when the client already has the board's readings of its topics, apart
// from prices that its pace holds back. So it never vouches for a rate that has been withdrawn.
pub fn Watcher.next_push(edit self, now: MonotonicTime) -> Push? {
  claim before hub.batch(names, revision) {
    names == old @names and revision == old @seen_catalog_revision
  }

  claim before hub.batch(_, _) { not (old self).is_due(now) or hub.Live.catch_up returned _ }
  claim match result {
    some(:batch(batch)) =>
      last hub.batch returned latest and identical(batch, latest) and @sent == batch.rows
    some(:heartbeat) =>
      last hub.batch returned latest and @may_go_without(latest, now) and @sent == old @sent
    none => @sent == old @sent and every hub.batch returned latest { @may_go_without(latest, now) }
  }

  // Only the office's change, or a withdrawal that the client hasn't had, brings a batch early. No
  // change counts twice, and no set is sent twice.
  claim every hub.batch returned latest { @seen_catalog_revision == latest.catalog_revision }
  claim if result is some(:batch(batch)) {
    batch.rows != old @sent
      and (now >= old @wait_ends
        or (batch.rows_at_revision is some(rows) and rows != old @sent)
        or any at, row in batch.rows { row.1 is :withdrawn(_) and (old @sent).get(at) != row })
  }

  // Each batch starts a whole wait, and nothing else moves it.
  claim @pace == old @pace and @names == old @names
  claim if result is some(:batch(_)) and @pace is some(pace) {
    last Clock.monotonic returned sent_at and @wait_ends == sent_at + Duration.from_seconds(pace)
  } else {
    @wait_ends == old @wait_ends
  }

  // A price that's held back is due when the wait ends, and the board is then read again whether or
  // not it has changed.
  claim every hub.batch returned latest { latest.rows == @sent or @due_at() == @wait_ends }
  claim if (old self).due_at() is some(due) and now >= due and not @names.is_empty() {
    hub.batch returned _
  }

  claim hub.batch called or identical(self, old self)

  if not @has_news(now) { return none }

  // If the broker was held up, this connection may have woken before the timer that withdraws old
  // figures.
  if @is_due(now) { hub.catch_up() }

  batch = hub.batch(@names, @seen_catalog_revision)
  has_beat = @seen_beats != hub.beats()
  @seen_beats = hub.beats()
  @seen_batch_number = batch.number
  @seen_catalog_revision = batch.catalog_revision
  is_behind = batch.rows != @sent
  if is_behind and @is_wait_over(batch, now) {
    @sent = batch.rows
    @is_behind = false
    if @pace is some(pace) { @wait_ends = Clock.monotonic() + Duration.from_seconds(pace) }
    return :batch(batch)
  }

  @is_behind = is_behind
  if has_beat { :heartbeat } else { none }
}

fn Watcher.is_wait_over(self, batch: Batch, now: MonotonicTime) -> Bool {
  now >= @wait_ends
    or (batch.rows_at_revision is some(rows) and rows != @sent)
    or has_new_withdrawal(batch.rows, @sent)
}

fn has_new_withdrawal(rows: [(Name, Reading)], sent: [(Name, Reading)]) -> Bool {
  for at, row in rows {
    if row.1 is :withdrawn(_) and row != sent[at] { return true }
  }

  false
}

// The client has this batch's readings already, or is still waiting and lacks only prices that came
// after the office's last change.
spec fn Watcher.may_go_without(self, batch: Batch, now: MonotonicTime) -> Bool {
  batch.rows == @sent
    or (now < @wait_ends
      and (batch.rows_at_revision is none or batch.rows_at_revision == @sent)
      and every at, row in batch.rows { row.1 is :rate(_) or @sent.get(at) == row })
}
