const least = Amount.units(Int.min_value())
const most = Amount.units(Int.max_value())

fn jumps(percent: Percent, level: Amount?, figure: Amount) -> Bool {
  doubt(Limit { low: least, high: most, jump: percent }, figure, level) is some(:jump(_))
}

test "a figure jumps only if it's more than the percentage from the level, on either side of zero" {
  sign = each(1, -1)
  expect not jumps(2, Amount(2650) * sign, each<Amount>(2597, 2650, 2703) * sign)
  expect jumps(2, Amount(2650) * sign, each<Amount>(2596.99999999, 2703.00000001, -2650) * sign)
}

test "the allowance isn't rounded" {
  expect jumps(99.99999999, 0.00000001, 0.00000002) and not jumps(100, 0.00000001, 0.00000002)
  expect jumps(0.00000001, 99.99999999, 100) and not jumps(0.00000001, 100, 99.99999999)
}

test "from a level of zero every other figure jumps, and with no level none does" {
  expect jumps(100, 0, each(0.00000001, -0.00000001)) and not jumps(1, 0, 0)
  expect not jumps(1, none, each(least, 0, most))
}

test "the largest amounts are judged exactly" {
  expect jumps(100, least, most) and jumps(100, most, least)
  expect not jumps(100, least, 0) and jumps(100, least, 0.00000001)
}

test "a figure that's outside the range is doubted for that, even if it also jumps" {
  expect doubt(Limit { low: 1500, high: 5000, jump: 2 }, 265, 2650) == :range
}
