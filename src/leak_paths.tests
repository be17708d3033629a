import ./samples { building }
import ./worksheet { Amount }

fn vented(doors: [(Str, Str, Amount)]) -> Text {
  vented_places(building([], doors).doors).map(place => place.title()).join(" ")
}

test "a path may cross doors either way" {
  expect vented([("B", "C", 1), ("B", "A", 0.001), ("Outside", "A", 1)]) == "Outside A B C"
}

test "rooms that only leak to each other have no path" {
  expect vented([("A", "B", 1), ("B", "C", 1), ("C", "A", 1)]) == "Outside"
}

test "an airtight door isn't a path" {
  expect vented([("A", "Outside", 1), ("A", "B", 0), ("B", "C", 1)]) == "Outside A"
}
