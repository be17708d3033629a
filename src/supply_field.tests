fn read_at_300(text: Str) -> Amount { SupplyField { text }.read(300) }

expect read_at_300(each("", " ", "+", " - ", "-0", "+0.0000")) == 300
expect read_at_300(each("+20", " +20 ", "\u{a0}+20", "+20.", "320")) == 320
expect read_at_300("-.5") == 299.5
expect read_at_300("+9223372036854475.807").units == Int.max_value()

test "a change that goes too far says which way, however large it is" {
  size = each("9223372036854475.808", "99999999999999999999", "1e9999")
  expect read_at_300("+{size}") fails BadChange.above_largest
  expect read_at_300("-{size}") fails BadChange.below_zero
}

test "a badly written change is refused, and never rounded" {
  typed = each("--5", "+-5", "-+5", "- 5", "-.", "+1,5", "+0.0005", "-300.0001", "+inf", "-5-")
  expect read_at_300(typed) fails BadChange.not_a_number
}
