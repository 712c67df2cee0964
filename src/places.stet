// The counters' share of the broker's connections. The rest is kept for the feeds and the office.

pub shared port Places = Share { reserve, release }

// A counter holds one for as long as it's signed in. It's freed however the connection ends.
pub unique type Place { id: Int } cleanup Places.release(id)

// `connections` is how many the broker allows in all. The places have ids, and aren't just counted,
// because a cleanup that's interrupted runs again.
pub type Share { connections: Size, held: Set<Int> = Set(), last_id: Int = 0 }
  // At least an eighth of the connections are left for others.
  claim 8 * (@connections - @held.size) >= @connections
  claim every id in @held { id <= @last_id }
  claim every method {
    @connections == old @connections and @last_id >= old @last_id
  }

pub fn Share.new(connections: Size) -> Share {
  claim result.connections == connections and result.held.is_empty()

  Share { connections }
}

pub fn Share.reserve(edit self) -> Place? {
  // A counter is turned away only if it would take the counters past seven eighths.
  claim (result is none) == (8 * ((old @held).size + 1) > 7 * @connections)
  claim match result {
    some(place) =>
      place.id > old @last_id and @held.has(place.id) and @held.size == (old @held).size + 1
    none => @held == old @held
  }

  // Nobody is put out.
  claim every id in old @held { @held.has(id) }

  if @held.size >= @connections * 7 / 8 { return none }
  @last_id += 1
  @held.add(@last_id)
  Place { id: @last_id }
}

fn Share.release(edit self, id: Int) {
  claim every other: Int { @held.has(other) == ((old @held).has(other) and other != id) }

  @held.swap_remove(id)
}
