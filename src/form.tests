import ./edits { Target, entry_at }
import ./samples { wing }
import ./worksheet { Kind }

test "a form that's left alone gives its record back" {
  target = Target { kind: each(Kind.all), at: each(0..3) }
  entry = entry_at(wing(), target)
  expect Form.new(wing(), entry, target.at).read(wing()) == entry
}

test "a new record's numbers have to be entered" {
  blank = Form.new(wing(), :room(wing().rooms[0]), none)
  expect blank.read(wing()) fails BadAmount { label: "Supply (L/s)" }
}

test "an amount reads back as it's shown" (value: Amount) {
  expect read_amount("", " {wording.amount(value)} ") == value
}

test "a bad amount is refused, and never rounded" {
  typed = each("", "-1", "1,5", "0.0005", "ten", "inf", "99999999999999999999")
  expect read_amount("Supply", typed) fails BadAmount { label: "Supply" }
}
