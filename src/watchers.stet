// One connection's subscription.
//
// A watcher has no queue of updates. When the board changes, it reads all of its topics at one
// moment, and that's its next batch. So a slow counter holds nobody up, and once it has read
// what its socket held, it skips to the newest set.
import ./audience { WatcherId }
import ./hub { Batch }
import ./names { Name }
import ./readings { Reading }

// However the connection ends, its topics stop being calculated for it.
unique type Seat { id: WatcherId } cleanup hub.leave(id)

pub type Push = batch(Batch) | heartbeat

pub unique type Watcher {
  seat: Seat,
  names: List<Name> = [],
  seen_version: Int? = none,
  seen_beats: Int = 0,
  sent: List<(Name, Reading)> = [],
}

pub fn Watcher.new() -> Watcher { Watcher { seat: Seat { id: hub.join() } } }

// Replaces the list of topics. A batch follows, even if it's the same list.
pub fn Watcher.watch(edit self, take names: List<Name>) {
  hub.watch(@seat.id, names)
  @names = names
  @seen_version = none
  @sent = []
}

pub fn Watcher.has_news(self) -> Bool {
  not @names.is_empty() and (@seen_version != hub.version() or @seen_beats != hub.beats())
}

// A heartbeat is sent only when the client already has the board's readings of its topics, so it
// never vouches for an old batch.
pub fn Watcher.next_push(edit self) -> Push? {
  claim before hub.batch(names) { names == old @names }
  claim match result {
    some(:batch(batch)) =>
      last hub.batch returned latest and identical(batch, latest) and @sent == batch.rows
    some(:heartbeat) =>
      last hub.batch returned latest and latest.rows == @sent and @sent == old @sent
    none => @sent == old @sent and every hub.batch returned latest { latest.rows == @sent }
  }

  if not @has_news() { return none }
  batch = hub.batch(@names)
  has_beat = @seen_beats != hub.beats()
  @seen_beats = hub.beats()
  @seen_version = batch.version
  if batch.rows != @sent {
    @sent = batch.rows
    return :batch(batch)
  }

  if has_beat { :heartbeat } else { none }
}
