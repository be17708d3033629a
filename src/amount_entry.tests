import ./wording

test "an amount reads back as it's shown" (value: Amount) {
  expect read_amount("", " {wording.amount(value)} ") == value
}

test "a bad amount is refused, and never rounded" {
  typed = each("", "-1", "1,5", "0.0005", "ten", "inf", "99999999999999999999")
  expect read_amount("Supply", typed) fails BadAmount { label: "Supply" }
}
