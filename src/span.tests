fn span_of(smallest: Size, largest: Size) -> Span {
  Span { smallest: Thousandths.units(smallest), largest: Thousandths.units(largest) }
}

test "just the supplies at which the line isn't negative are kept" (
  smallest: u8,
  length: u8,
  start: i16,
  slope: i8,
) {
  supplies = List.filled_by(length + Int(1), at => smallest + at)
  kept = supplies.filter(units => start + slope * units >= 0)
  found = span_of(smallest, Int(smallest) + length)
    .where_not_negative(Integer.from_int(start), Integer.from_int(slope))
  expect found?.smallest.units == kept.first() and found?.largest.units == kept.last()
}

test "a line that changes sign beyond the largest supply keeps all of them or none" {
  beyond = Integer.from_int(Int.max_value()).add_int(1)
  expect Span.all().where_not_negative(beyond, Integer.from_int(-1)) == Span.all()
  expect Span.all().where_not_negative(beyond.neg(), Integer.from_int(1)) is none
}

test "the middle is rounded down, and an open-ended span has its smallest instead" {
  expect span_of(0, 269_999).middle() == 134.999 and span_of(7, 7).middle() == 0.007
  expect Span { smallest: 50.833, largest: largest_supply }.middle() == 50.833
  expect Span { smallest: largest_supply - 0.003, largest: largest_supply - 0.001 }.middle()
    == largest_supply - 0.002
}
