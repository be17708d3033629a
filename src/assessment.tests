import ./samples { wing }

test "the example fails for its reversed door and its sealed room" {
  found = Assessment.of(wing())
  expect found.verdicts == [:swings, :reverses, :passes] and found.failing_doors() == [1]
  expect [0, 1, 2].map(case => found.verdict_in(1, case)) == [:reverses, :passes, :passes]
  expect found.summary() == "FAIL: 1 of 2 doors pass in 3 cases; 1 room has no path to outside"
}

test "it passes only when both are mended" {
  var sheet = wing()
  sheet.rooms[1].supply = 250
  expect Assessment.of(sheet).outcome() == :failure
  sheet.rooms.truncate(3)
  expect Assessment.of(sheet).summary() == "PASS: 2 of 2 doors pass in 3 cases"
}

expect Assessment.of(Worksheet.new()).outcome() == :incomplete
expect Assessment.of(Worksheet { ..wing(), rooms: [] }) fails worksheet.Problem.no_such(:room, _)
