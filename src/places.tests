test "the share is seven eighths, rounded down, and all of it comes back" {
  (connections, expected) = each((0, 0), (1, 0), (2, 1), (8, 7), (9, 7), (15, 13), (128, 112))
  with Places = Share(connections) {
    for _ in 0..2 {
      var held = List<Place>()
      while Places.reserve() is some(place) { held.push(place) }
      expect held.size == expected
    }
  }
}

test "releasing a place again doesn't free someone else's" with Places = Share(2) {
  first = Places.reserve() else panic("there's a place")
  Places.release(first.id)
  _second = Places.reserve() else panic("the place is free again")
  _ = take first
  expect Places.reserve() is none
}
