import ./amount_entry { BadAmount }
import ./edits { Target, entry_at }
import ./samples { wing }
import ./worksheet { Kind }

test "a form that's left alone gives its record back" {
  target = Target { kind: each(Kind.all), at: each(0..3) }
  entry = entry_at(wing(), target)
  expect Form.new(wing(), entry, target.at).read(wing()) == entry
}

test "a new record's numbers have to be entered" {
  blank = Form.new(wing(), :room(wing().rooms[0]), none)
  expect blank.read(wing()) fails BadAmount { label: "Supply (L/s)" }
}
