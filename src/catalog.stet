// The back office's definitions, which are all that the broker saves.
import server/saved_state
import server/store
import ./books { Book }
import ./definitions { Definition }
import ./names { Name }
import ./rejection { Rejection }

const max_topics = 10_000

pub type Catalog {
  definitions: store.Table<Name, Definition> = store.Table(),
  pub readonly revision: Int = 0,  // How many changes there have been.
}

pub Catalog is store.Tables

pub Catalog is saved_state.Stored {
  fn rules(_before: Catalog, _after: Catalog, edit _tx: saved_state.Tx) {}
}

pub const database = saved_state.Database<Catalog>.new()

fn Catalog.all(self) -> Map<Name, Definition> { @definitions.all().to_map() }

pub fn Catalog.book(self) -> Book {
  Book.of(@all()) catch _ { panic("definitions are saved only if they make a book") }
}

// Adds a topic, or replaces its definition.
pub fn Catalog.define(edit self, name: Name, definition: Definition) {
  var all = @all()
  all[name] = definition
  if all.size > max_topics { fail Rejection.too_many_topics }
  _ = Book.of(all)
  @definitions.put(name, definition)
  @revision += 1
}

pub fn Catalog.drop(edit self, name: Name) {
  if not @definitions.has(name) { fail Rejection.unknown_topic(name) }
  for user, definition in @all() {
    if definition.inputs().has(name) { fail Rejection.in_use(user) }
  }

  @definitions.remove(name)
  @revision += 1
}
