// The back office's definitions, which are all that the broker saves.
import server/saved_state
import server/store
import ./definitions { Definition }
import ./names { Name }
import ./rejection { Rejection }

const max_topics = 10_000

pub type Catalog { definitions: store.Table<Name, Definition> = store.Table() }

pub Catalog is store.Tables

pub Catalog is saved_state.Stored {
  fn rules(_before: Catalog, _after: Catalog, edit _tx: saved_state.Tx) {}
}

pub const database = saved_state.Database<Catalog>.new()

pub fn Catalog.all(self) -> Map<Name, Definition> { @definitions.all().to_map() }

// Adds a topic, or replaces its definition.
pub fn Catalog.define(edit self, name: Name, take definition: Definition) {
  @definitions.put(name, definition)
  if @definitions.size() > max_topics { fail Rejection.too_many_topics }
}
