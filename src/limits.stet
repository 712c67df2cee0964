// The bounds that the back office puts on a topic, so that a wrong figure isn't shown as a rate.
import ./amounts { Amount }

pub type Percent = Amount where 0 < it <= 100

const whole: Percent = 100

// The range includes both ends. `jump` is how far a base topic's figure may be from its level.
pub data Limit { low: Amount, high: Amount, jump: Percent? } where low <= high

pub fn allows(limit: Limit?, amount: Amount) -> Bool {
  claim result == is_in_range(limit, amount)

  range = limit else return true
  range.low <= amount <= range.high
}

// Why a base topic's figure is suspect.
pub type Doubt = range | jump(level: Amount)

// Returns none for a good figure.
pub fn doubt(limit: Limit?, figure: Amount, level: Amount?) -> Doubt? {
  claim match result {
    none => passes(limit, figure, level)
    some(:range) => not is_in_range(limit, figure)
    some(:jump(from)) =>
      is_in_range(limit, figure) and is_jump(limit, figure, level) and level == from
  }

  if not allows(limit, figure) { return :range }

  percent = try limit?.jump
  from = try level
  distance = i128(max(figure, from).units) - min(figure, from).units
  size = max(i128(from.units), -i128(from.units))
  if distance * whole.units > size * percent.units { :jump(from) } else { none }
}

// ## What the claims mean

pub spec fn is_in_range(limit: Limit?, amount: Amount) -> Bool {
  not (limit is some(range) and (amount < range.low or amount > range.high))
}

// Both sides are in a hundred millionths of a percent of an amount's units, so nothing is rounded.
pub spec fn is_jump(limit: Limit?, figure: Amount, level: Amount?) -> Bool {
  limit is some(given)
    and given.jump is some(percent)
    and level is some(from)
    and (figure.units - from.units).abs() * 100 * 100_000_000 > percent.units * from.units.abs()
}

pub spec fn passes(limit: Limit?, figure: Amount, level: Amount?) -> Bool {
  is_in_range(limit, figure) and not is_jump(limit, figure, level)
}
