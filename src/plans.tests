import ./books { book_of }

const shop = [
  "SET spot 1",
  "SET inr 1",
  "SET silver 1",
  "DEFINE fine = spot * inr ROUND up TO 1",
  "DEFINE ring = fine ROUND up TO 1",
  "DEFINE anklet = silver * inr ROUND up TO 1",
]

fn needed_for(watched: [Name]) -> Set<Name> {
  plan = Plan(book_of(shop), Frozen.of(copy watched))
  var needed = Set<Name>()
  for at, topic in plan.book.topics {
    if plan.is_needed[at] { needed.add(topic.name) }
  }

  needed
}

test "just what's watched, and what that's built on, is needed" {
  expect needed_for([]).is_empty()
  expect needed_for(["ring"]) == Set.of(["spot", "inr", "fine", "ring"])
  expect needed_for(["spot", "anklet"]) == Set.of(["spot", "inr", "silver", "anklet"])
  expect needed_for(["dropped"]).is_empty()
}
