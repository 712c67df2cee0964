// Exact arithmetic, and the one rounding that turns its result into an amount.
import big { Integer }
import ./amounts { Amount }

const units_per_one = 100_000_000  // An Amount counts in these units.

pub type Operator = add | subtract | multiply | divide

pub type Step = Amount where it > 0

// Rounds to a multiple of `step`, such as 0.01 for the paisa or 10 for ten rupees.
pub data Rounding { mode: Round, step: Step }

// It isn't kept in lowest terms, since a formula is too short for that to pay.
pub type Fraction { numerator: Integer, denominator: Integer }
  claim @denominator.value() > 0

pub fn Fraction.of(amount: Amount) -> Fraction {
  claim result.ratio() == ratio_of(amount)

  Fraction {
    numerator: Integer.from_int(amount.units),
    denominator: Integer.from_int(units_per_one),
  }
}

// Returns none for a division by zero.
pub fn apply(operator: Operator, left: Fraction, right: Fraction) -> Fraction? {
  claim match result {
    some(fraction) => exact_result(operator, left.ratio(), right.ratio()) == fraction.ratio()
    none => exact_result(operator, left.ratio(), right.ratio()) is none
  }

  Fraction { numerator: a, denominator: b } = left
  Fraction { numerator: c, denominator: d } = right
  match operator {
    :add => Fraction { numerator: a.mul(d).add(c.mul(b)), denominator: b.mul(d) }
    :subtract => Fraction { numerator: a.mul(d).sub(c.mul(b)), denominator: b.mul(d) }
    :multiply => Fraction { numerator: a.mul(c), denominator: b.mul(d) }
    :divide if c.is_zero() => none
    :divide => Fraction { numerator: a.mul(d).mul_int(c.sign()), denominator: b.mul(c.abs()) }
  }
}

// Returns none if the rounded number is too large for an Amount.
pub fn Fraction.round(self, rounding: Rounding) -> Amount? {
  claim if result is some(amount) { rounding.gives(@ratio(), amount) }
  claim if result is none {
    every amount: Amount { not rounding.gives(@ratio(), amount) }
  }

  // Whatever the mode, rounding never costs the shop or the customer as much as one step.
  claim if result is some(amount) { is_within(rounding.step, amount, @ratio()) }

  step = rounding.step.units
  steps = @numerator.mul_int(units_per_one).div_rounded(@denominator.mul_int(step), rounding.mode)
    else panic("a denominator and a step are positive")
  prove every amount: Amount {
    if rounding.gives(@ratio(), amount) { amount.units / step == steps.value() }
  } by {
    one_way_to_round(
      amount.units / step,
      steps.value(),
      @numerator.value() * units_per_one,
      @denominator.value() * step,
      rounding.mode,
    )
  }

  Amount.units(try steps.mul_int(step).to_int())
}

// ## What the claims mean by exact

// A fraction of unbounded integers, whose `bottom` is positive.
pub spec data Ratio { top: Int, bottom: Int }

pub spec fn Fraction.ratio(self) -> Ratio {
  Ratio { top: @numerator.value(), bottom: @denominator.value() }
}

pub spec fn ratio_of(amount: Amount) -> Ratio { Ratio { top: amount.units, bottom: 100_000_000 } }

pub spec fn exact_result(operator: Operator, x: Ratio, y: Ratio) -> Ratio? {
  match operator {
    :add => Ratio { top: x.top * y.bottom + y.top * x.bottom, bottom: x.bottom * y.bottom }
    :subtract => Ratio { top: x.top * y.bottom - y.top * x.bottom, bottom: x.bottom * y.bottom }
    :multiply => Ratio { top: x.top * y.top, bottom: x.bottom * y.bottom }
    :divide if y.top > 0 => Ratio { top: x.top * y.bottom, bottom: x.bottom * y.top }
    :divide if y.top < 0 => Ratio { top: -x.top * y.bottom, bottom: x.bottom * -y.top }
    :divide => none
  }
}

// Whether `amount` is the whole number of steps that the mode picks for `exact`.
pub spec fn Rounding.gives(self, exact: Ratio, amount: Amount) -> Bool {
  step = ratio_of(@step)
  amount.units % step.top == 0
    and big.is_rounded_quotient(
      amount.units / step.top,
      exact.top * step.bottom,
      exact.bottom * step.top,
      @mode,
    )
}

pub spec fn is_within(margin: Amount, amount: Amount, exact: Ratio) -> Bool {
  (amount.units - margin.units) * exact.bottom
    < exact.top * 100_000_000
    < (amount.units + margin.units) * exact.bottom
}

proof fn one_way_to_round(first: Int, second: Int, dividend: Int, divisor: Int, mode: Round) {
  require divisor > 0, big.is_rounded_quotient(second, dividend, divisor, mode)
  claim if big.is_rounded_quotient(first, dividend, divisor, mode) { first == second }
}

pub proof fn rounds_to_one_amount(rounding: Rounding, exact: Ratio, first: Amount, second: Amount) {
  require rounding.gives(exact, first), rounding.gives(exact, second)
  claim first == second
}
