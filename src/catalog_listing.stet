// The catalog's definitions and limits, in the order that `LIST` gives them.
part of catalog

const mark_interval = 32

// The definitions and limits at one moment. It's held for as long as a client takes to read them,
// so it shares the catalog's rows, and doesn't even have a list of all their names.
pub type Listing {
  definitions: Definitions,
  limits: store.Table<Name, Limit>,
  order: List<u32>,   // Positions in `definitions`, in dependency order.
  marks: List<Name>,  // The names at every `mark_interval`th position, from which to find the rest.
}

pub fn Catalog.listing(self) -> Listing {
  all = @all()
  order = books.dependency_order(all) catch _ {
    panic("definitions are saved only if they make a book")
  }

  marks = List<Name>.filled_by(all.size.ceil_div(mark_interval), i => all.key_at(i * mark_interval))
  Listing { definitions: copy @definitions, limits: copy @limits, order, marks }
}

pub fn Listing.size(self) -> Int { @order.size + @limits.size() }

// Each comes after the topics that it names.
pub fn Listing.each_definition(self, visit: fn(Name, Definition)) {
  for at in @order {
    mark = @marks[at / mark_interval]
    row = @definitions.all().from(mark).get(at % mark_interval) else panic("it's in the table")
    visit(row.key(), row.value())
  }
}

// They come by name, in byte order.
pub fn Listing.each_limit(self, visit: fn(Name, Limit)) {
  for row in @limits.all() { visit(row.key(), row.value()) }
}
