import ./plans { Plan, Quantity }
import ./samples { building, clean_room, limited_wing, suite, wing }
import ./span { largest_supply }
import ./supply_model { works_text }
import ./worksheet { Door, Thousandths }

fn line_for(sheet: Worksheet, room: Size) -> Text {
  WorkingSupplies.find(Assessment.of(sheet), room).text(sheet)
}

test "without limits, a range ends just before the air stops" {
  expect [0, 1, 2, 3].map(room => line_for(wing(), room)) == [
    "No supply works: D-101",
    "Works: 0 to 269.999 L/s",
    "Works: 0 to 259.999 L/s",
    "Works: unknown",
  ]
}

test "a range includes the supplies that equal a limit, even if there's just one" {
  expect line_for(limited_wing(2.5, 20), 1) == "Works: 150 to 220 L/s"
  expect line_for(limited_wing(2.5, 16.5), 1) == "Works: 220 to 220 L/s"
  expect line_for(limited_wing(2.5, 15, supply: 230), 1) == "No supply works: D-101"
}

test "another room's door only counts if it passes now" {
  expect line_for(suite(), 1) == "Works: 10.001 to 209.999 L/s"
  expect line_for(suite(b: 6, c: 2), 1) == "Works: 90 to 130 L/s"
  expect line_for(suite(b: 7, c: 2), 1) == "Works: 90 to 209.999 L/s"
}

test "two doors that clash are named, and of those that tie, the first" {
  var sheet = suite(a: 6, c: 2)
  expect line_for(sheet, 1) == "No supply works: C needs more than A allows"
  for at in [1, 3] {
    sheet.doors[at].leakage = sheet.doors[at].leakage.div(2, :half_even)
    sheet.doors.push(Door { ..sheet.doors[at], name: "Twin {at}" })
  }

  expect line_for(sheet, 1) == "No supply works: C needs more than A allows"
}

test "a door that can never pass is named before any clash" {
  var sheet = suite(a: 6, c: 2)
  for name in ["Shut", "Also shut"] {
    sheet.doors.push(Door { ..sheet.doors[3], name, leakage: 0 })
  }

  expect line_for(sheet, 1) == "No supply works: Shut"
}

test "a range has no end if the largest supply works" {
  var sheet = clean_room()
  expect line_for(sheet, 0) == "Works: 50.833 L/s or more"
  sheet.doors[0].greatest_pa = largest_supply
  expect line_for(sheet, 0) == "Works: 50.833 to 3071382888272690.343 L/s"
  sheet.doors[0] = Door { ..sheet.doors[0], is_required: false, least_pa: none, greatest_pa: none }
  expect line_for(sheet, 0) == "Works: 0 L/s or more"
}

test "only supplies that can be entered count" {
  // The first would need 0.0005 L/s, and the others more than the largest supply.
  var sheet = building([("A", 0, 0)], [("A", "Outside", 0.5)])
  sheet.doors[0] = Door { ..sheet.doors[0], least_pa: 0.001, greatest_pa: 0.001 }
  expect line_for(sheet, 0) == "No supply works: D1"
  expect line_for(building([("A", 0, largest_supply)], [("A", "Outside", 1)]), 0)
    == "No supply works: D1"
  expect line_for(building([("A", 0, largest_supply - 0.001)], [("A", "Outside", 1)]), 0)
    == "Works: 9223372036854775.807 L/s or more"
}

expect line_for(Worksheet { ..wing(), cases: [] }, 0) == "Works: unknown"

test "each room's line is the model's" (plan: Plan) {
  for room in 0..plan.room_count {
    expect line_for(plan.sheet(), room) == works_text(plan, room + 1)
  }
}

// Solves the worksheet again, so it doesn't take the model to be linear.
fn works_when_tried(now: Assessment, room: Size, supply: Amount) -> Bool {
  var tried = now.sheet
  tried.rooms[room].supply = supply
  then = Assessment.of(tried)
  place = now.sheet.rooms[room].place()
  List.filled_by(now.sheet.doors.size, at => at).all(at => {
    door = now.sheet.doors[at]
    is_wanted = (door.is_required and door.touches(place)) or now.verdicts[at] is :passes
    not is_wanted or then.verdicts[at] is :passes
  })
}

test "a supply works when it's tried just if it's in the range" (plan: Plan, other: Quantity) {
  now = Assessment.of(plan.sheet())
  for room, record in now.sheet.rooms {
    found = WorkingSupplies.find(now, room)
    if found is :unknown { continue }
    var tried: List<i128> = [0, record.supply.units, other.units(), Int.max_value()]
    if found is :range(span) {
      for end in [span.smallest, span.largest] {
        tried += [i128(end.units) - 1, end.units, i128(end.units) + 1]
      }
    }

    for units in tried.filter(each => 0 <= each <= Int.max_value()) {
      supply: Amount = Thousandths.units(Int(units))
      is_in_range = found is :range(span) and span.smallest <= supply <= span.largest
      expect works_when_tried(now, room, supply) == is_in_range
    }
  }
}
