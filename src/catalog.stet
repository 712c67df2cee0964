// The back office's definitions, which are all that the broker saves.
import server/saved_state
import server/store
import ./books { Book }
import ./definitions { Definition }
import ./names { Name }
import ./rejection { Rejection }

const max_topics = 10_000

pub type Catalog {
  definitions: store.Table<Name, Definition> = store.Table(),
  pub readonly revision: Int = 0,  // How many changes there have been.
}

pub Catalog is store.Tables

// These are proved of every change that the program can make, including any that's added later.
pub Catalog is saved_state.Stored {
  fn rules(before: Catalog, after: Catalog, edit _tx: saved_state.Tx) {
    // What's saved never has a cycle or an undefined input, so the broker can always start on it.
    proved require if before.is_sound() { after.is_sound() }

    // The hub goes by the revision, so it would miss an edit that didn't raise it.
    proved require after.revision > before.revision
      or (after.revision == before.revision and identical(after.contents(), before.contents()))
  }
}

pub spec fn Catalog.contents(self) -> SpecMap<Name, Definition> { @definitions.contents() }

pub spec fn Catalog.is_sound(self) -> Bool { books.is_sound(@contents()) }

pub proof fn a_new_catalog_is_sound() { claim Catalog {}.is_sound() }

pub const database = saved_state.Database<Catalog>.new()

fn Catalog.all(self) -> Map<Name, Definition> {
  claim every name: Name { identical(result.get(name), @contents().get(name)) }

  @definitions.all().to_map()
}

pub fn Catalog.book(self) -> Book {
  claim result.has_exactly(@contents())
  claim if @is_sound() { Book.of never failed }  // So the panic below can't happen.

  all = @all()
  proof books.a_closed_part_is_sound(SpecMap.of(all), @contents())
  Book.of(all) catch _ { panic("definitions are saved only if they make a book") }
}

// Adds a topic, or replaces its definition.
pub fn Catalog.define(edit self, name: Name, definition: Definition) {
  spec wanted = (old self).contents().with_entry(name, definition)
  claim succeeds == (books.is_sound(wanted) and wanted.size() <= 10_000)
  claim if succeeds {
    @is_sound() and every topic: Name { identical(@contents().get(topic), wanted.get(topic)) }
  }

  claim if fails { identical(self, old self) }

  var all = @all()
  all[name] = definition
  prove all.size == wanted.size()
  proof books.a_closed_part_is_sound(SpecMap.of(all), wanted)
  proof books.a_closed_part_is_sound(wanted, SpecMap.of(all))
  if all.size > max_topics { fail Rejection.too_many_topics }
  _ = Book.of(all)
  @definitions.put(name, definition)
  @revision += 1
  proof books.a_closed_part_is_sound(@contents(), wanted)
}

pub fn Catalog.drop(edit self, name: Name) {
  spec was = (old self).contents()
  claim succeeds == (was.has(name) and every user: Name { not books.names_input(was, user, name) })
  claim if succeeds {
    every topic: Name {
      identical(@contents().get(topic), was.without(name).get(topic))
    }
  }

  claim if fails { identical(self, old self) }
  claim if (old self).is_sound() { @is_sound() }

  if not @definitions.has(name) { fail Rejection.unknown_topic(name) }
  for user, definition in @all() {
    if definition.inputs().has(name) { fail Rejection.in_use(user) }
  }

  @definitions.remove(name)
  @revision += 1
  proof books.a_closed_part_is_sound(@contents(), was)
}
