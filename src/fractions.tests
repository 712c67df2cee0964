fn exactly(operator: Operator, left: Amount, right: Amount) -> Fraction {
  apply(operator, Fraction.of(left), Fraction.of(right)) else panic("a division by zero")
}

const to_paisa = Rounding { mode: :half_up, step: 0.01 }

test "each mode rounds a tie, and what's beside it, in its own way" {
  values: List<Amount> = [1.005, 1.015, 1.00500001, 1.00499999, -1.005, 1.01]
  table: List<(Round, List<Amount>)> = [
    (:half_up, [1.01, 1.02, 1.01, 1.00, -1.01, 1.01]),
    (:half_down, [1.00, 1.01, 1.01, 1.00, -1.00, 1.01]),
    (:half_even, [1.00, 1.02, 1.01, 1.00, -1.00, 1.01]),
    (:up, [1.01, 1.02, 1.01, 1.01, -1.01, 1.01]),
    (:down, [1.00, 1.01, 1.00, 1.00, -1.00, 1.01]),
    (:ceiling, [1.01, 1.02, 1.01, 1.01, -1.00, 1.01]),
    (:floor, [1.00, 1.01, 1.00, 1.00, -1.01, 1.01]),
  ]
  for (mode, expected) in table {
    rounding = Rounding { mode, step: 0.01 }
    expect values.filter_map(value => Fraction.of(value).round(rounding)) == expected
  }
}

test "a step needn't be a power of ten" {
  expect Fraction.of(7212.5).round(Rounding { mode: :half_up, step: 5 }) == 7215
  expect Fraction.of(7212.51).round(Rounding { mode: :ceiling, step: 0.25 }) == 7212.75
}

test "the four operations" {
  expect exactly(:add, 0.1, 0.2).round(to_paisa) == 0.3
  expect exactly(:subtract, 0.1, 0.25).round(to_paisa) == -0.15
  expect exactly(:multiply, 1.1, -1.1).round(to_paisa) == -1.21
  expect exactly(:divide, 2, -3).round(to_paisa) == -0.67
  expect apply(:divide, Fraction.of(1), Fraction.of(0)) is none
}

test "a result that's too large isn't an amount" {
  expect exactly(:multiply, 1_000_000, 1_000_000).round(to_paisa) is none
}

test "dividing and then multiplying loses nothing" (amount: Amount, divisor: Step, mode: Round) {
  product = apply(:multiply, exactly(:divide, amount, divisor), Fraction.of(divisor))
  expect product?.round(Rounding { mode, step: 0.00000001 }) == amount
}
