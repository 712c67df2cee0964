// Copies the board's levels to the disk, so that they outlast a restart. It's done in the
// background, since a tick mustn't wait for the disk.
import semaphore
import tasks
import server/rules
import ./catalog { CatalogLock, database }
import ./hub

// A crash may lose five seconds of a level's moves. This leaves the rest of that for the disk.
const interval = 1s

// This runs until it's canceled. After a failure it tries again, even if nothing more has changed.
pub fn keep_saving() {
  var saved_number = 0, is_failing = false
  while tasks.sleep(interval) is :woke {
    number = hub.batch_number()  // No level moves without raising it.
    if number == saved_number { continue }
    save() catch e {
      if not is_failing and not tasks.is_canceled() { Log.line("can't save the levels: {e}") }
      is_failing = true
      continue
    }

    saved_number = number
    is_failing = false
  }
}

// It takes a turn among the office's changes, or a long run of them could keep it from saving.
pub fn save() {
  semaphore.with_permit(CatalogLock, () => {
    // A change whose connection gave up on it may still be on its way to the board.
    loop {
      hub.wait_for_catalog()
      (levels, revision) = hub.levels()
      if database.change(rules.no_caller(), (saved, _) => saved.set_levels(levels, revision)) {
        break
      }
    }
  })
}
