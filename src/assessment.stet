// A worksheet together with its results, so that neither can change without the other.
import ./fraction { Fraction }
import ./leak_paths { vented_places }
import ./pressures { Pressures, share_a_scale }
import ./spread { Spread }
import ./verdict { Verdict, is_over, is_sound, is_under, judge, weakest_case }
import ./worksheet { Door, Room, Worksheet }

pub type Assessment {
  pub readonly sheet: Worksheet,
  pub readonly cases: List<Pressures>,
  pub readonly verdicts: List<Verdict>,
  // The rooms that have no leakage path to outside.
  pub readonly sealed_rooms: List<Room>,
}
  claim @sheet.is_valid()
  claim @cases.size == @sheet.cases.size and @verdicts.size == @sheet.doors.size
  claim every at, case in @sheet.cases { @cases[at].balances(@sheet, case) }
  claim share_a_scale(@cases)
  claim every case in @cases { case.covers_exactly(vented_places(@sheet.doors)) }
  claim every at, door in @sheet.doors { @verdicts[at] == judge(door, @cases) }
  claim every at, door in @sheet.doors {
    if @verdicts[at] is :passes {
      @cases.size > 0 and every case in @cases { is_sound(door, case) }
    }
  }
  claim @sealed_rooms == find_sealed_rooms(@sheet)

fn find_sealed_rooms(sheet: Worksheet) -> List<Room> {
  claim every room in result { sheet.rooms.has(room) }
  claim every room in sheet.rooms {
    result.has(room) == not vented_places(sheet.doors).has(room.place())
  }

  vented = vented_places(sheet.doors)
  sheet.rooms.filter(room => not vented.has(room.place()))
}

pub fn Assessment.of(take sheet: Worksheet) -> Assessment {
  claim succeeds == (old sheet).is_valid()
  claim if succeeds { identical(result.sheet, old sheet) }

  sheet.check()
  cases = pressures.solve(sheet)
  verdicts = sheet.doors.map(door => judge(door, cases))
  sealed_rooms = find_sealed_rooms(sheet)
  Assessment { sheet, cases, verdicts, sealed_rooms }
}

// There's a case, and air crosses the door from its first side to its second in every one.
pub spec fn Assessment.always_goes_forward(self, door: Door) -> Bool {
  @cases.size > 0 and every case in @cases { case.scaled_flow(door) > 0 }
}

// There's a case, and in every one air crosses the door from its first side to its second, with a
// difference that's within its limits.
pub spec fn Assessment.is_always_sound(self, door: Door) -> Bool {
  @cases.size > 0 and every case in @cases { is_sound(door, case) }
}

pub spec fn Assessment.falls_short(self, door: Door) -> Bool {
  door.is_required and not @is_always_sound(door)
}

// The door's verdict if this were the only case.
pub fn Assessment.verdict_in(self, door: Size, case: Size) -> Verdict {
  spec record = @sheet.doors[door]
  spec flow = @cases[case].scaled_flow(record)
  claim if record.is_required {
    (result is :passes) == is_sound(record, @cases[case])
      and (result is :too_low) == (flow > 0 and is_under(record, @cases[case]))
      and (result is :too_high) == (flow > 0 and is_over(record, @cases[case]))
      and (result is :reverses) == (flow < 0)
      and (result is :stalls) == (flow == 0 and @cases[case].knows_flow(record))
  } else {
    result is :steady | :unsolved
  }

  judge(@sheet.doors[door], @cases[case..case + 1])
}

// The door's flow in its weakest case.
pub fn Assessment.least_flow(self, door: Size) -> Fraction? {
  spec record = @sheet.doors[door]
  claim (result is not none)
    == (@cases.size > 0 and every case in @cases { case.knows_flow(record) })
  claim if weakest_case(record, @cases) is some(weakest) { result == @cases[weakest].flow(record) }

  // The figure is positive just if air always goes the required way.
  claim (result is some(least) and least.sign() > 0) == @always_goes_forward(record)

  weakest = try weakest_case(@sheet.doors[door], @cases)
  @cases[weakest].flow(@sheet.doors[door])
}

pub fn Assessment.spread(self, door: Size) -> Spread? { Spread.across(@sheet.doors[door], @cases) }

pub fn Assessment.is_failing(self, door: Size) -> Bool {
  claim result == @falls_short(@sheet.doors[door])

  @sheet.doors[door].is_required and @verdicts[door] is not :passes
}

pub fn Assessment.failing_doors(self) -> List<Size> {
  claim every door in 0..@verdicts.size { result.has(door) == @is_failing(door) }
  claim every door in result { door < @sheet.doors.size }

  var failing = List<Size>()
  for door in 0..@verdicts.size {
    if @is_failing(door) { failing.push(door) }
  }

  failing
}

// True if the room has no path to outside, or one of its doors fails.
pub fn Assessment.needs_attention(self, room: Room) -> Bool {
  claim result
    == (@sealed_rooms.has(room)
      or any door in @sheet.doors { door.touches(room.place()) and @falls_short(door) })

  place = room.place()
  @sealed_rooms.has(room) or @failing_doors().any(door => @sheet.doors[door].touches(place))
}

pub type Outcome = pass | failure | incomplete

// A room has no path to outside, or a required door doesn't pass.
spec fn Assessment.has_fault(self) -> Bool {
  not @sealed_rooms.is_empty() or any door in @sheet.doors { @falls_short(door) }
}

pub fn Assessment.outcome(self) -> Outcome {
  // It fails exactly when it has a fault, and passes exactly when it has none and a door is
  // required.
  claim (result is :failure) == @has_fault()
  claim (result is :pass) == (not @has_fault() and any door in @sheet.doors { door.is_required })

  if not @sealed_rooms.is_empty() or not @failing_doors().is_empty() { return :failure }
  if @sheet.doors.any(door => door.is_required) { :pass } else { :incomplete }
}

pub fn Assessment.summary(self) -> Text {
  outcome = match @outcome() {
    :pass => "PASS"
    :failure => "FAIL"
    :incomplete => return "INCOMPLETE: no door has a required way yet"
  }

  required = @sheet.doors.count(door => door.is_required)
  passing = @verdicts.count(each => each is :passes)
  var text =
    "{outcome}: {passing} of {required} doors pass in {@cases.size.with_noun("case", "cases")}"
  if not @sealed_rooms.is_empty() {
    text.add("; {@sealed_rooms.size.with_noun("room has", "rooms have")} no path to outside")
  }

  text
}
