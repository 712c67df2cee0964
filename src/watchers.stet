// One connection's subscription.
//
// A watcher has no queue of updates. When the board changes, it reads all of its topics at one
// moment, and that's its next batch. So a slow counter holds nobody up, and skips to the newest
// set.
import ./audience { WatcherId }
import ./hub { Batch }
import ./names { Name }
import ./readings { Reading }

// However the connection ends, its topics stop being calculated for it.
unique type Seat { id: WatcherId } cleanup hub.leave(id)

pub unique type Watcher {
  seat: Seat,
  names: List<Name> = [],
  seen_version: Int? = none,
  sent: List<(Name, Reading)> = [],
}

pub fn Watcher.new() -> Watcher { Watcher { seat: Seat { id: hub.join() } } }

// Replaces the list of topics. A batch follows, even if it's the same list.
pub fn Watcher.watch(edit self, take names: List<Name>) {
  hub.watch(@seat.id, names)
  @names = names
  @seen_version = none
  @sent = []
}

pub fn Watcher.has_news(self) -> Bool { not @names.is_empty() and @seen_version != hub.version() }

// Returns none if the client already has the board's readings of its topics.
pub fn Watcher.next_batch(edit self) -> Batch? {
  if not @has_news() { return none }
  batch = hub.batch(@names)
  @seen_version = batch.version
  if batch.rows == @sent { return none }
  @sent = batch.rows
  batch
}
