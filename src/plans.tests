// Small buildings for tests to generate. A plan refers to things by number, and any plan makes a
// valid worksheet.
import ./worksheet { Amount, Case, Door, Hood, Place, Room, Sash, Thousandths, Worksheet }

// These limits keep the model's determinants within an i128.
type RoomCount = Int where 1 <= it <= 5
type Fine = Int where 0 <= it <= 50_000
type Tens = Int where 0 <= it <= 4

// Round numbers give ties, still air and airtight doors. Fine ones use all three decimals.
pub type Quantity = tens(Tens) | thousandths(Fine)

// Limits are about as large as the plans' pressures, and whole ones are sometimes equaled.
type FineLimit = Int where 0 <= it <= 6000
pub type Limit = pascals(Tens) | thousandths(FineLimit)

pub data RoomPlan { supply: Quantity, exhaust: Quantity }
pub data HoodPlan { room: u8, open: Quantity, closed: Quantity }
pub data DoorPlan { from: u8, to: u8, leakage: Quantity, is_required: Bool, limits: [Limit?; 2] }

// `switched` has a place for each hood.
pub data CasePlan { default: Sash, switched: [Sash?; 6] }

type Hoods = List<HoodPlan> where it.size <= 6
type Doors = List<DoorPlan> where it.size <= 10
type Cases = List<CasePlan> where it.size <= 4

pub data Plan {
  room_count: RoomCount,
  rooms: [RoomPlan; 5],
  hoods: Hoods,
  doors: Doors,
  cases: Cases,
}

// How many times to press a key that moves down a list.
pub type Steps = Int where 0 <= it <= 9

pub fn Quantity.units(self) -> Int {
  match self {
    :tens(count) => count * 10_000
    :thousandths(count) => count
  }
}

pub fn Quantity.amount(self) -> Amount { Thousandths.units(@units()) }

fn Limit.units(self) -> Int {
  match self {
    :pascals(count) => count * 1000
    :thousandths(count) => count
  }
}

// The least and the greatest, in thousandths of a Pa. They're in order, and only on a required
// door.
pub fn DoorPlan.bounds(self) -> (Int?, Int?) {
  if not @is_required { return (none, none) }
  (first, second) = (@limits[0]?.units(), @limits[1]?.units())
  if first is some(a) and second is some(b) and a > b { (second, first) } else { (first, second) }
}

// Side 0 is outside, and the rooms count from 1.
pub fn Plan.side_of(self, hood: HoodPlan) -> Int { 1 + hood.room % @room_count }

pub fn Plan.sides_of(self, door: DoorPlan) -> (Int, Int) {
  from = door.from % (@room_count + 1)
  (from, (from + 1 + door.to % @room_count) % (@room_count + 1))
}

pub fn side_name(side: Int) -> Text {
  if side == 0 { "Outside" } else { "R{side}" }
}

pub fn side_place(side: Int) -> Place {
  if side == 0 { :outside } else { :room(side_name(side)) }
}

pub fn Plan.sheet(self) -> Worksheet {
  var sheet = Worksheet { rooms: [], hoods: [], doors: [], cases: [] }
  for at, room in @rooms[..@room_count] {
    sheet.rooms.push(Room {
      name: side_name(at + 1),
      supply: room.supply.amount(),
      exhaust: room.exhaust.amount(),
    })
  }

  for at, hood in @hoods {
    sheet.hoods.push(Hood {
      name: "H{at}",
      room: side_name(@side_of(hood)),
      open_flow: hood.open.amount(),
      closed_flow: hood.closed.amount(),
    })
  }

  for at, door in @doors {
    (from, to) = @sides_of(door)
    (least, greatest) = door.bounds()
    sheet.doors.push(Door {
      name: "D{at}",
      from: side_place(from),
      to: side_place(to),
      leakage: door.leakage.amount(),
      is_required: door.is_required,
      least_pa: least.map(units => Thousandths.units(units)),
      greatest_pa: greatest.map(units => Thousandths.units(units)),
    })
  }

  for at, case in @cases {
    var hoods = Map<Text, Sash>()
    for hood in 0..@hoods.size {
      if case.switched[hood] is some(sash) { hoods["H{hood}"] = sash }
    }

    sheet.cases.push(Case { name: "C{at}", other_hoods: case.default, hoods })
  }

  sheet
}
