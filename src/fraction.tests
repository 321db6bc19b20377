fn ratio(numerator: u64, denominator: u64) -> Fraction {
  Fraction { numerator: Nat.from_u64(numerator), denominator: Nat.from_u64(denominator) }
}

test "fractions compare by value, however close they are" {
  expect ratio(1, 3).is_less_than(ratio(1, 2))
  expect not ratio(2, 4).is_less_than(ratio(1, 2)) and not ratio(1, 2).is_less_than(ratio(2, 4))
  huge = u64.max_value()
  expect ratio(huge - 2, huge - 1).is_less_than(ratio(huge - 1, huge))
}

test "an amount has two places, and a half rounds up" {
  expect ratio(0, 7).amount_text() == "0.00"
  expect ratio(1, 200).amount_text() == "0.01"
  expect ratio(1, 201).amount_text() == "0.00"
  expect ratio(2_000_000, 3).amount_text() == "666,666.67"
  expect ratio(u64.max_value(), 1).amount_text() == "18,446,744,073,709,551,615.00"
}

test "rounding never makes an event look impossible or certain" {
  expect ratio(0, 9).percent_text() == "0%"
  expect ratio(1, 1_000_000).percent_text() == "<0.01%"
  expect ratio(1, 10_000).percent_text() == "0.01%"
  expect ratio(2, 3).percent_text() == "66.67%"
  expect ratio(999_999, 1_000_000).percent_text() == ">99.99%"
  expect ratio(9, 9).percent_text() == "100%"
}

test "a percentage's half rounds up, at both ends too" {
  expect ratio(1, 20_001).percent_text() == "<0.01%"
  expect ratio(1, 20_000).percent_text() == "0.01%"
  expect ratio(1, 32).percent_text() == "3.13%"
  expect ratio(19_998, 19_999).percent_text() == "99.99%"
  expect ratio(19_999, 20_000).percent_text() == ">99.99%"
}

test "rounding up carries into the thousands" {
  expect ratio(999_995, 1000).amount_text() == "1,000.00"
}
