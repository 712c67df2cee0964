// What the back office says that a topic is.
import ./amounts { Amount }
import ./formulas { Formula }
import ./names { Name }

pub type Seconds = Int where 1 <= it <= 366 * 24 * 60 * 60

pub type Definition =
  // A figure that `feed` publishes, and that's withdrawn when it's `quiet_after` seconds old.
  | base(feed: Text, quiet_after: Seconds)
  // A figure that holds until the office changes it, such as a margin.
  | fixed(amount: Amount)
  | derived(formula: Frozen<Formula>)

pub fn Definition.inputs(self) -> [Name] {
  claim if self is :derived(formula) { result == formula.inputs } else { result.is_empty() }

  if self is :derived(formula) { formula.inputs } else { [] }
}

pub fn Definition.feed(self) -> Str? {
  claim if self is :base(feed, _) { result == feed } else { result is none }

  if self is :base(feed, _) { feed } else { none }
}
