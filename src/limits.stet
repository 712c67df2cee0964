// The bounds that the back office puts on a topic, so that a wrong figure isn't shown as a rate.
import ./amounts { Amount }

pub type Percent = Amount where 0 < it <= 100

// The range includes both ends. `jump` is how far a base topic's figure may be from its level.
pub data Limit { low: Amount, high: Amount, jump: Percent? } where low <= high

pub fn allows(limit: Limit?, amount: Amount) -> Bool {
  claim result == is_in_range(limit, amount)

  range = limit else return true
  range.low <= amount <= range.high
}

// ## What the claims mean

pub spec fn is_in_range(limit: Limit?, amount: Amount) -> Bool {
  not (limit is some(range) and (amount < range.low or amount > range.high))
}
