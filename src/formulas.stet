// A formula, such as `gold.24k * 22 / 24 ROUND half_up TO 0.01`, and how it's calculated.
part formula_syntax

import scan
import ./amounts { Amount }
import ./fractions { Fraction, Operator, Ratio, Rounding, Step }
import ./names { Name }
import ./readings { Reading }

pub type Formula {
  pub readonly text: Text,
  pub readonly inputs: List<Name>,  // The topics that it names, each once.
  expression: Expression,
  rounding: Rounding,
}

// A formula is saved as its text, so that its parsed form is free to change.
pub Formula is StandIn {
  fn stand_in(self) -> Text { @text }

  fn from_stand_in(take text: Text) -> Formula? {
    parse(text) catch _ { none }
  }
}

type Expression =
  | number(Amount)
  | input(index: Size)  // An index in the formula's `inputs`.
  | operation(Operator, left: Expression, right: Expression)

pub fn Formula.operation_count(self) -> Size { operation_count(@expression) }

fn operation_count(expression: Expression) -> Size {
  :operation(_, left, right) = expression else return 0
  1 + operation_count(left) + operation_count(right)
}

// `inputs` has a reading for each of the formula's inputs, in their order.
pub fn Formula.calculate(self, inputs: [Reading]) -> Reading {
  require inputs.size == @inputs.size
  claim @gives(inputs, result)

  if inputs.first_where(input => input is :withdrawn(_)) is some(withdrawn) { return withdrawn }
  exact = evaluate(@expression, inputs) else return :withdrawn(:division_by_zero)
  :rate(exact.round(@rounding) else return :withdrawn(:out_of_range))
}

// Returns none for a division by zero.
fn evaluate(expression: Expression, inputs: [Reading]) -> Fraction? {
  claim match result {
    some(fraction) => exact_value(expression, inputs) == fraction.ratio()
    none => exact_value(expression, inputs) is none
  }

  match expression {
    :number(amount) => Fraction.of(amount)
    :input(index) => {
      :rate(amount) = inputs[index] else panic("a withdrawn input is never calculated with")
      Fraction.of(amount)
    }
    :operation(operator, left, right) =>
      fractions.apply(operator, try evaluate(left, inputs), try evaluate(right, inputs))
  }
}

// ## What the claims mean by a formula's result

// Whether `reading` is right for these inputs. A formula is withdrawn when an input is, and for the
// first such input's reason. Otherwise it's worked out exactly and rounded once, if that can be
// done.
pub spec fn Formula.gives(self, inputs: [Reading], reading: Reading) -> Bool {
  if inputs.any(input => input is :withdrawn(_)) {
    return reading is :withdrawn(_) and any at, input in inputs {
      input == reading and every earlier in 0..at { inputs[earlier] is :rate(_) }
    }
  }

  exact = exact_value(@expression, inputs) else return reading is :withdrawn(:division_by_zero)
  match reading {
    :rate(amount) => @rounding.gives(exact, amount)
    :withdrawn(reason) => reason is :out_of_range
      and every amount: Amount { not @rounding.gives(exact, amount) }
  }
}

spec fn exact_value(expression: Expression, inputs: [Reading]) -> Ratio? {
  match expression {
    :number(amount) => fractions.ratio_of(amount)
    :input(index) => if inputs.get(index) is some(:rate(amount)) {
      fractions.ratio_of(amount)
    } else {
      none
    }
    :operation(operator, left, right) => fractions.exact_result(
      operator,
      try exact_value(left, inputs),
      try exact_value(right, inputs),
    )
  }
}

pub proof fn has_one_reading(formula: Formula, inputs: [Reading], first: Reading, second: Reading) {
  require formula.gives(inputs, first), formula.gives(inputs, second)
  claim second == first

  if exact_value(formula.expression, inputs) is some(exact)
      and first is :rate(one)
      and second is :rate(other) {
    fractions.rounds_to_one_amount(formula.rounding, exact, one, other)
  }
}
