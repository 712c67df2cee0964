// Reads a formula:
//
//     formula = sum "ROUND" mode "TO" step
//     sum     = product { ("+" | "-") product }
//     product = factor { ("*" | "/") factor }
//     factor  = number | topic | "-" factor | "(" sum ")"
part of formulas

// These keep the recursion shallow and the fractions small, so that no formula holds up a tick.
const max_size = 1_000
const max_terms = 50

const number_bytes = ascii_set("0123456789.")

type Parser { scanner: scan.Scanner, inputs: List<Name> = [], term_count: Size = 0 }

pub fn parse(text: Str) -> Formula fails scan.ParseError {
  var parser = Parser { scanner: scan.new(text) }
  if text.size > max_size {
    fail parser.scanner.error_at(max_size, "a formula can't have more than {max_size} bytes")
  }

  expression = parser.sum()
  rounding = parser.rounding()
  parser.scanner.expect_end()

  // The copy has no spare capacity, which a large book would keep for every formula.
  Formula { text, inputs: copy parser.inputs, expression, rounding }
}

// allow(may-not-terminate): Each level consumes a "(" or a "-", from at most `max_size` bytes.
fn Parser.sum(edit self) -> Expression fails scan.ParseError {
  var sum = @product()
  while @operator([("+", :add), ("-", :subtract)]) is some(operator) {
    sum = :operation(operator, sum, @product())
  }

  sum
}

fn Parser.product(edit self) -> Expression fails scan.ParseError {
  var product = @factor()
  while @operator([("*", :multiply), ("/", :divide)]) is some(operator) {
    product = :operation(operator, product, @factor())
  }

  product
}

fn Parser.operator(edit self, choices: [(Str, Operator)]) -> Operator? {
  for (symbol, operator) in choices {
    if @scanner.eat_token(symbol) { return operator }
  }

  none
}

fn Parser.factor(edit self) -> Expression fails scan.ParseError {
  if @scanner.eat_token("(") {
    inner = @sum()
    @scanner.expect_token(")")
    return inner
  }

  @term_count += 1
  if @term_count > max_terms {
    fail @scanner.error("a formula can't have more than {max_terms} terms")
  }

  if @scanner.eat_token("-") { return :operation(:subtract, :number(0), @factor()) }

  start = @scanner.offset()
  word = @scanner.eat_word(names.name_bytes)
  if amounts.parse(word) is some(amount) { return :number(amount) }

  name = Name.of(word) else fail @scanner.error_at(start, "expected an amount or a topic's name")
  _ = @inputs.push_unique(name)
  :input(@inputs.find(name) else panic("it was just added"))
}

fn Parser.rounding(edit self) -> Rounding fails scan.ParseError {
  start = @keyword("ROUND")
  mode = Round.from_name(@scanner.eat_word(names.name_bytes)) else fail @scanner.error_at(
    start,
    "expected one of {Round.all.map(mode => mode.name).join(", ")}",
  )

  step_start = @keyword("TO")
  if amounts.parse(@scanner.eat_word(number_bytes)) is some(amount)
      and Step.of(amount) is some(step) {
    return Rounding { mode, step }
  }

  fail @scanner.error_at(step_start, "expected a step above zero, such as 0.01")
}

// Returns where the word after the keyword begins.
fn Parser.keyword(edit self, keyword: Str) -> Size fails scan.ParseError {
  @scanner.expect_token(keyword)
  _ = @scanner.skip_to_token()
  @scanner.offset()
}
