import ./definitions { Definition }
import ./formulas

fn needed_for(watched: [Name]) -> List<Name> {
  var all = Map<Name, Definition>()
  for name in ["spot", "inr", "silver"] { all[name] = :fixed(1) }
  for (name, expression) in [("fine", "spot * inr"), ("ring", "fine"), ("anklet", "silver * inr")] {
    all[name] = :derived(Frozen.of(formulas.parse("{expression} ROUND up TO 1")))
  }

  plan = Plan(Frozen.of(Book.of(all)), Frozen.of(copy watched))
  all.keys().filter(name => plan.book.position(name) is some(at) and plan.is_needed[at])
}

test "just what's watched, and what that's built on, is needed" {
  expect needed_for([]).is_empty()
  expect needed_for(["ring"]) == ["spot", "inr", "fine", "ring"]
  expect needed_for(["spot", "anklet"]) == ["spot", "inr", "silver", "anklet"]
  expect needed_for(["dropped"]).is_empty()
}
