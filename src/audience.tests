type Three = Int where 0 <= it < 3

test "what's watched is what's on anyone's latest list" (steps: List<(Three, List<Three>)>) {
  topics: List<Name> = ["a", "b", "c"]
  var audience = Audience(), lists = List.filled(3, List<Name>())
  for (watcher, choices) in steps {
    before = audience.watched().sorted()
    lists[watcher] = choices.map(choice => topics[choice])
    has_changed = audience.set_list(WatcherId(watcher), lists[watcher])
    expect audience.watched().sorted() == Set.of(lists.flat_map(list => list)).keys().sorted()
    expect has_changed == (audience.watched().sorted() != before)
  }
}
