fn over(numerator: Int, denominator: Int) -> Fraction {
  Fraction { numerator: Integer.from_int(numerator), denominator: Integer.from_int(denominator) }
}

test "it's rounded to two places, the same on both sides of zero" {
  expect over(200, 3).signed_text() == "+66.67"
  expect over(1, 8).signed_text() == "+0.13" and over(-1, 8).signed_text() == "-0.13"
}

test "rounding doesn't hide a direction" {
  expect [1, 0, -1].map(n => over(n, 1000).signed_text()) == ["+0.00", "0.00", "-0.00"]
}

test "fractions are compared by value" {
  expect over(2, 7).is_below(over(1, 3)) and over(-1, 3).is_below(over(-2, 7))
  expect not over(1, 2).is_below(over(2, 4))
  expect [-2, -1, 0].map(n => over(n, 3).is_below(over(-1, 3))) == [true, false, false]
}
