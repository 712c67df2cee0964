// Who is watching what.
import shared_state { Table, Visitor }
import ./names { Name }

pub type WatcherId = distinct Int

pub type Audience {
  lists: Table<WatcherId, List<Name>> = Table(),
  counts: Table<Name, Int> = Table(),  // How often each name is in `lists`. None is zero.
  last_id: WatcherId = 0,
}

pub fn Audience.new() -> Audience { Audience {} }

pub fn Audience.visit_tables(edit self, edit visitor: Visitor) {
  @lists.visit(edit visitor)
  @counts.visit(edit visitor)
}

pub fn Audience.new_id(edit self) -> WatcherId {
  @last_id += 1
  @last_id
}

// Replaces a watcher's list, and returns whether that changes which names `watched` returns.
pub fn Audience.set_list(edit self, id: WatcherId, names: [Name]) -> Bool {
  var has_changed = false
  for name in names {
    if not @counts.has(name) { has_changed = true }
    @counts.get_or_insert(name, 0) += 1
  }

  if @lists.get(id) is some(earlier) {
    for name in earlier {
      @counts.at_to_edit(name) -= 1
      if @counts.at(name) == 0 {
        @counts.remove(name)
        has_changed = true
      }
    }
  }

  if names.is_empty() { @lists.remove(id) } else { @lists.put(id, copy names) }
  has_changed
}

// All that anyone is watching, each once and in no particular order.
pub fn Audience.watched(self) -> Frozen<List<Name>> { Frozen.of(@counts.keys()) }
