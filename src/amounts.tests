test "an amount is shown with its paise, and any finer digits" {
  for (written, shown) in [
    ("7200", "7200.00"),
    ("7200.5", "7200.50"),
    ("83.41250", "83.4125"),
    ("-0.00000001", "-0.00000001"),
    ("-0", "0.00"),
    ("92233720368.54775807", "92233720368.54775807"),
  ] {
    expect parse(written).map(amount => format(amount)) == shown
  }
}

test "only plain numbers that fit exactly are read" {
  expect parse(each("", "-", "--1", "+1", ".5", "5.", "1e3", "1,000", "1.2.3", " 1")) is none
  expect parse(each("0.000000001", "92233720368.54775808")) is none
}

test "an amount reads back as it was shown" (amount: Amount) {
  expect parse(format(amount)) == amount
}
