// The numbers on the board: prices, exchange rates, purities and margins.

// Eight places hold the grams in a troy ounce, 31.1034768, and leave room for 92 billion rupees.
pub type Amount = Decimal(8)

// Reads digits, with an optional minus sign and decimal places. Nothing is rounded on the way in,
// so a number that an Amount can't hold exactly is refused.
pub fn parse(text: Str) -> Amount? {
  (whole, places) = text.trim_prefix("-").cut('.')
  if not is_digits(whole) or not is_digits(places else "0") { return none }
  Amount.read(text)
}

fn is_digits(text: Str) -> Bool {
  not text.is_empty() and text.bytes.all(byte => byte.is_digit())
}

// Always shows the paise, and any finer digits that aren't zero.
pub fn format(amount: Amount) -> Text {
  shortest = amount.text().without_trailing_zeros()
  (whole, places) = shortest.cut('.')
  "{whole}.{(places else "").pad_end(2, '0')}"
}
