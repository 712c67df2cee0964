// What the board shows for a topic.
import ./amounts { Amount }

pub type Reading = rate(amount: Amount) | withdrawn(reason: Reason)

pub type Reason =
  | division_by_zero
  | out_of_range  // The result is too large for an Amount.
