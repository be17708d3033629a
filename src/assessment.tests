import ./samples { limited_wing, wing }
import ./worksheet { Amount }

test "the example fails for its reversed door and its sealed room" {
  found = Assessment.of(wing())
  expect found.verdicts == [:swings, :reverses, :passes] and found.failing_doors() == [1]
  expect [0, 1, 2].map(case => found.verdict_in(1, case)) == [:reverses, :passes, :passes]
  expect found.summary() == "FAIL: 1 of 2 doors pass in 3 cases; 1 room has no path to outside"
}

test "it passes only when both are mended" {
  var sheet = wing()
  sheet.rooms[1].supply = 250
  expect Assessment.of(sheet).outcome() == :failure
  sheet.rooms.truncate(3)
  expect Assessment.of(sheet).summary() == "PASS: 2 of 2 doors pass in 3 cases"
}

fn d101_at(supply: Amount) -> Verdict { Assessment.of(limited_wing(2.5, 20, supply)).verdicts[1] }

test "equaling a limit passes, passing it by a hair doesn't, and the air's way comes first" {
  expect d101_at(each(150, 220)) == :passes
  expect d101_at(220.001) == :too_low and d101_at(149.999) == :too_high
  expect d101_at(270) == :stalls and d101_at(300) == :reverses
}

test "a door that's both too low and too high is too low, and each case has its own result" {
  found = Assessment.of(limited_wing(2.5, 15, supply: 230))
  expect found.verdicts[1] == :too_low and found.failing_doors() == [1]
  expect [0, 1, 2].map(case => found.verdict_in(1, case)) == [:too_low, :too_high, :passes]
}

expect Assessment.of(Worksheet.new()).outcome() == :incomplete
expect Assessment.of(Worksheet { ..wing(), rooms: [] }) fails worksheet.Problem.no_such(:room, _)
