import ./samples { building }

expect shorten("Laboratory 101", 14) == "Laboratory 101"
expect shorten("Laboratory 101", 12) == "Labor…ry 101"
expect shorten("Laboratory 101", each(-1, 0, 6)) == "L… 101"
expect shorten("Store", 2) == "Store"
expect Caption.sides("Laboratory 101", "→", "Hall").fit(21) == "Laboratory 101 → Hall"
expect Caption.sides("Hall", "→", "Laboratory 101").fit(16) == "Hall → Labo… 101"
expect Caption.sides("Laboratory 101", "↔", "Laboratory 102").fit(21) == "Labo… 101 ↔ Labo… 102"

type Width = Int where 0 <= it <= 30

test "any name is whole if it fits, and otherwise loses only its middle" (
  name: Text,
  width: Width,
) {
  building([(name, 0, 0)], []).check() catch _ { return }
  shown = shorten(name, width)
  characters = unicode.graphemes(name).list()
  if display_width(name) <= width or characters.size <= 5 {
    expect shown == name
    return
  }

  (start, ending) = (characters[0], characters.last_items(4).join(""))
  expect shown.starts_with(start) and shown.contains("…") and shown.ends_with(ending)
  expect display_width(shown) <= width or shown == "{start}…{ending}"
}
