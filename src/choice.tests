test "an option is picked by typing its name, or by stepping round" {
  var choice = Choice { options: ["Outside", "Lab 10", "Lab 1", "Lab 2"], untyped: 0 }
  for (typed, expected) in [("la", 1), ("b 1", 2)] {
    choice.type_text(typed)
    expect choice.selected() == expected
  }

  choice.type_text("?")
  expect choice.selected() is none
  for (typed, expected) in [("LAB 2", 3), ("o", 0)] {
    choice.clear()
    choice.type_text(typed)
    expect choice.selected() == expected
  }

  choice.step(-1)
  expect choice.selected() == 3
}
