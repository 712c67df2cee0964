fn calculated(text: Str, inputs: [Amount] = []) -> Reading {
  parse(text).calculate(inputs.map(amount => Reading.rate(amount)))
}

fn complaint(text: Str) -> Text {
  _ = parse(text) catch e { return "{e.column}: {e.message}" }
  "none"
}

test "operators bind and associate as they do at school" {
  cases: List<(Str, Amount)> = [
    ("2 + 3 * 4", 14),
    ("(2 + 3) * 4", 20),
    ("10 - 3 - 2", 5),
    ("24 / 4 / 2", 3),
    ("24 / 4 * 2", 12),
    ("-2 + 5", 3),
    ("2*-3--1", -5),
  ]
  for (expression, expected) in cases {
    expect calculated("{expression} ROUND down TO 0.01") == :rate(expected)
  }
}

test "the price of a gram of gold in rupees" {
  text = "gold.usd * usd.inr / 31.1034768 * (1 + duty) ROUND half_up TO 0.01"
  expect parse(text).inputs == ["gold.usd", "usd.inr", "duty"]
  expect calculated(text, [2650.25, 83.4125, 0.06]) == :rate(7533.81)
}

test "nothing is rounded until the end" {
  expect calculated("1 / 3 * 3 ROUND down TO 0.01") == :rate(1)
  expect calculated("x * x * x / x / x ROUND down TO 0.01", [90_000_000_000.01])
    == :rate(90_000_000_000.01)
}

test "a result that doesn't exist or doesn't fit is withdrawn" {
  expect calculated("0 * (1 / (x - x)) ROUND up TO 1", [5]) == :withdrawn(:division_by_zero)
  expect calculated("x * x ROUND up TO 1", [1_000_000]) == :withdrawn(:out_of_range)
}

test "a formula is withdrawn with any of its inputs, even one that makes no difference" {
  expect parse("x + 0 * y ROUND up TO 1").calculate([:rate(1), :withdrawn(:out_of_range)])
    == :withdrawn(:out_of_range)
}

test "a withdrawn formula gives the reason of the first withdrawn topic in its text" {
  formula = parse("z + y * (x - y) ROUND up TO 1")
  expect formula.inputs == ["z", "y", "x"]
  expect formula.calculate([:rate(1), :withdrawn(:quiet), :withdrawn(:out_of_range)])
    == :withdrawn(:quiet)
  expect formula.calculate([:rate(1), :withdrawn(:out_of_range), :withdrawn(:quiet)])
    == :withdrawn(:out_of_range)
}

test "a mistake is reported with its column" {
  expect complaint("x * 2") == "6: expected `ROUND`"
  expect complaint("x * ROUND up TO 1") == "5: expected an amount or a topic's name"
  expect complaint("22k ROUND up TO 1") == "1: expected an amount or a topic's name"
  expect complaint("0.123456789 ROUND up TO 1") == "1: expected an amount or a topic's name"
  expect complaint("(x ROUND up TO 1") == "4: expected `)`"
  expect complaint("x ROUND nearest TO 1")
    == "9: expected one of up, down, ceiling, floor, half_up, half_down, half_even"
  expect complaint("x ROUND up TO {each("0", "-1", "")}")
    == "15: expected a step above zero, such as 0.01"
  expect complaint("x ROUND up TO 1 + 1") == "17: expected the end"
}

test "a formula has at most 50 terms and 1,000 bytes" {
  expect calculated("{"1 + ".repeat(49)}1 ROUND up TO 1") == :rate(50)
  expect complaint("{"1 + ".repeat(50)}1 ROUND up TO 1").ends_with("more than 50 terms")

  nested = "{"(".repeat(492)}7{")".repeat(492)} ROUND up TO 10"
  expect nested.size == 1_000 and calculated(nested) == :rate(10)
  expect complaint("{nested}0").ends_with("more than 1000 bytes")
}

test "any text is either refused or can be calculated" (words: List<u8>, amount: Amount) {
  vocabulary = ["x", "y", "0", "1.5", "+", "-", "*", "/", "(", ")", "é", " "]
  expression = words.map(word => vocabulary[word % vocabulary.size]).join("")
  formula = parse("{expression} ROUND up TO 1") catch _ { return }
  _ = formula.calculate(formula.inputs.map(_ => Reading.rate(amount)))
}
