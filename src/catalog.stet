// All that the broker saves: the back office's definitions and limits, and the topics' levels.
part catalog_listing

import semaphore { Semaphore }
import server/saved_state
import server/store
import ./amounts { Amount }
import ./books { Book }
import ./changes { Change }
import ./definitions { Definition }
import ./limits { Limit }
import ./names { Name }
import ./rejection { Rejection }
import ./room

const max_topics = 10_000

type Definitions = store.Table<Name, Definition, store.InMemory, Totals>

// Every row has the key 0, so the index keeps one total for the whole table. It isn't saved.
data Totals { footprint: store.Index<u8> }

Totals is store.Indexes<Name, Definition> {
  fn add_keys(edit self, name: Name, definition: Definition) {
    @footprint.add_amount(0, room.topic_footprint(name, definition))
  }
}

pub type Catalog {
  definitions: Definitions = store.Table(),
  limits: store.Table<Name, Limit> = store.Table(),
  levels: store.Table<Name, Amount> = store.Table(),  // The board may have newer ones.
  pub readonly revision: Int = 0,                     // How many changes the office has made.
  last_changed: Name? = none,                         // The topic of the last of them.
}

pub Catalog is store.Tables

// These are proved of every change that the program can make, including any that's added later.
pub Catalog is saved_state.Stored {
  fn rules(before: Catalog, after: Catalog, edit _tx: saved_state.Tx) {
    // What's saved never has a cycle or an undefined input, so the broker can always start on it.
    proved require if before.is_sound() { after.is_sound() }

    // A limit never outlives its topic, or excludes its `SET` amount.
    proved require if before.keeps_its_limits() { after.keeps_its_limits() }

    // Once a topic has a level, it has one for exactly as long as it's defined.
    proved require if before.has_no_stray_level() { after.has_no_stray_level() }
    proved require every name: Name {
      if before.all_levels().has(name) and after.contents().has(name) {
        after.all_levels().has(name)
      }
    }

    // The hub goes by the revision, so it would miss an edit that didn't raise it.
    proved require after.revision > before.revision
      or (after.revision == before.revision
        and identical(after.contents(), before.contents())
        and identical(after.all_limits(), before.all_limits()))

    // From one revision to the next, the hub copies only the topic that was last changed.
    proved require if after.revision == before.revision + 1 { after.is_one_change_from(before) }
  }
}

pub spec fn Catalog.contents(self) -> SpecMap<Name, Definition> { @definitions.contents() }

pub spec fn Catalog.is_sound(self) -> Bool { books.is_sound(@contents()) }

pub spec fn Catalog.all_limits(self) -> SpecMap<Name, Limit> { @limits.contents() }

pub spec fn Catalog.keeps_its_limits(self) -> Bool {
  every name: Name {
    if @all_limits().get(name) is some(limit) {
      @contents().get(name) is some(definition) and suits(limit, definition)
    }
  }
}

spec fn suits(limit: Limit?, definition: Definition) -> Bool {
  if definition is :fixed(amount) { limits.is_in_range(limit, amount) }
}

spec fn Catalog.is_one_change_from(self, before: Catalog) -> Bool {
  every name: Name {
    if @last_changed != name {
      identical(@contents().get(name), before.contents().get(name))
        and @all_limits().get(name) == before.all_limits().get(name)
    }
  }
}

pub spec fn Catalog.all_levels(self) -> SpecMap<Name, Amount> { @levels.contents() }

pub spec fn Catalog.has_no_stray_level(self) -> Bool {
  every name: Name {
    if @all_levels().has(name) { @contents().has(name) }
  }
}

pub proof fn a_new_catalog_is_sound() {
  claim Catalog {}.is_sound() and Catalog {}.keeps_its_limits() and Catalog {}.has_no_stray_level()
}

pub const database = saved_state.Database<Catalog>.new()

// Changes to the catalog take turns.
pub shared port CatalogLock = Semaphore

fn Catalog.all(self) -> Map<Name, Definition> {
  claim every name: Name { identical(result.get(name), @contents().get(name)) }

  @definitions.all().to_map()
}

// An estimate of the memory that it takes to serve this book, in bytes.
pub fn Catalog.footprint(self) -> Size {
  room.book_footprint(@definitions.sum_by(it => it.footprint, 0), @limits.size())
}

// ## The board's copy

// Whether the book has exactly these definitions and limits.
spec fn Catalog.matches(self, book: Book) -> Bool {
  book.has_exactly(@contents())
    and every topic in book.topics { topic.limit == @all_limits().get(topic.name) }
}

pub fn Catalog.book(self) -> Book {
  claim @matches(result)
  claim if @is_sound() { Book.of never failed }  // So the panic below can't happen.

  all = @all()
  proof books.a_closed_part_is_sound(SpecMap.of(all), @contents())
  Book.of(all, @limits.all().to_map()) catch _ {
    panic("definitions are saved only if they make a book")
  }
}

// Has the same topics as `book`, though perhaps in another order. `earlier` is the book of that
// `revision`, and if it's just one change behind, patching it is far quicker than starting again.
pub fn Catalog.book_from(self, earlier: Book, revision: Int) -> Book {
  claim every before: Catalog {
    if revision + 1 != @revision or (before.matches(earlier) and @is_one_change_from(before)) {
      @matches(result)
    }
  }

  if revision + 1 == @revision
      and @last_changed is some(name)
      and @definitions.get(name) is some(definition)
      and earlier.with_topic(name, definition, @limits.get(name)) is some(patched) {
    return patched
  }

  @book()
}

// ## The office's changes

pub fn Catalog.apply(edit self, change: Change) {
  match change {
    :define(name, definition) => @define(name, definition)
    :drop(name) => @drop(name)
    :limit(name, limit) => @set_limit(name, limit)
  }
}

// Adds a topic, or replaces its definition. Its limit and its level stay.
pub fn Catalog.define(edit self, name: Name, definition: Definition) {
  spec wanted = (old self).contents().with_entry(name, definition)
  claim if (old self).is_sound() {
    @is_sound()
      and succeeds
        == (books.is_sound(wanted)
          and wanted.size() <= 10_000
          and suits(@all_limits().get(name), definition))
  }

  claim identical(@all_limits(), (old self).all_limits())
  claim identical(@all_levels(), (old self).all_levels())
  claim if succeeds {
    every topic: Name { identical(@contents().get(topic), wanted.get(topic)) }
  }

  claim if fails { identical(self, old self) }

  check_set_amount(name, definition, @limits.get(name))
  size = @definitions.size() + if @definitions.has(name) { 0 } else { 1 }
  if size > max_topics { fail Rejection.too_many_topics }
  if not @is_plainly_sound(name, definition) {
    var all = @all()
    all[name] = definition
    proof books.a_closed_part_is_sound(SpecMap.of(all), wanted)
    proof books.a_closed_part_is_sound(wanted, SpecMap.of(all))
    _ = books.dependency_order(all)
  }

  @definitions.put(name, definition)
  @note_change(name)
  proof books.a_closed_part_is_sound(@contents(), wanted)
}

// Nothing names a new topic, so only an old one that gains an input can close a cycle. Checking the
// whole book for any other definition would make a full one take minutes to load.
fn Catalog.is_plainly_sound(self, name: Name, definition: Definition) -> Bool {
  claim if result and @is_sound() { books.is_sound(@contents().with_entry(name, definition)) }

  proof books.a_new_topic_closes_no_cycle(@contents(), name, definition)
  match @definitions.get(name) {
    some(earlier) => definition.inputs().all(input => earlier.inputs().has(input))
    none => definition.inputs().all(input => @definitions.has(input))
  }
}

pub fn Catalog.drop(edit self, name: Name) {
  spec was = (old self).contents()
  claim succeeds == (was.has(name) and every user: Name { not books.names_input(was, user, name) })
  claim if succeeds {
    every topic: Name {
      identical(@contents().get(topic), was.without(name).get(topic))
        and @all_limits().get(topic) == (old self).all_limits().without(name).get(topic)
        and @all_levels().get(topic) == (old self).all_levels().without(name).get(topic)
    }
  }

  claim if fails { identical(self, old self) }
  claim if (old self).is_sound() { @is_sound() }

  if not @definitions.has(name) { fail Rejection.unknown_topic(name) }
  for row in @definitions.all() {
    if row.value().inputs().has(name) { fail Rejection.in_use(row.key()) }
  }

  @definitions.remove(name)
  @limits.remove(name)
  @levels.remove(name)
  @note_change(name)
  proof books.a_closed_part_is_sound(@contents(), was)
}

// Sets or replaces a topic's limit, or with none removes it.
pub fn Catalog.set_limit(edit self, name: Name, limit: Limit?) {
  claim succeeds == (@contents().get(name) is some(definition) and suits(limit, definition))
  claim identical(@contents(), (old self).contents())
  claim if succeeds {
    every topic: Name {
      @all_limits().get(topic)
        == if topic == name { limit } else { (old self).all_limits().get(topic) }
    }
  }

  claim if fails { identical(self, old self) }

  definition = @definitions.get(name) else fail Rejection.unknown_topic(name)
  check_set_amount(name, definition, limit)
  if limit is some(wanted) { @limits.put(name, wanted) } else { @limits.remove(name) }
  @note_change(name)
}

fn Catalog.note_change(edit self, name: Name) {
  @revision += 1
  @last_changed = name
}

fn check_set_amount(name: Name, definition: Definition, limit: Limit?) {
  if definition is :fixed(amount) and not limits.allows(limit, amount) {
    fail Rejection.outside_limit(name)
  }
}

// ## Levels

pub fn Catalog.saved_levels(self) -> Map<Name, Amount> {
  claim every name: Name { result.get(name) == @all_levels().get(name) }

  @levels.all().to_map()
}

// Takes the levels of a board that follows this `revision`. Returns false if the board was behind,
// since it may then have a level that a `DROP` has forgotten.
pub fn Catalog.set_levels(edit self, levels: Map<Name, Amount>, revision: Int) -> Bool {
  claim result == (revision == @revision) and @revision == old @revision
  claim every name: Name {
    @all_levels().get(name)
      == if result and levels.has(name) {
        levels.get(name)
      } else {
        (old self).all_levels().get(name)
      }
  }

  if revision != @revision { return false }
  for name, level in levels {
    if not @definitions.has(name) { panic("the board has only the catalog's topics") }
    if @levels.get(name) != level { @levels.put(name, level) }
  }

  true
}
