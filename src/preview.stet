// What would happen if one room had another supply.
import ./assessment { Assessment }
import ./working_supplies { WorkingSupplies }
import ./worksheet { Amount, Worksheet }

// `works` is found once, since it doesn't depend on the supply that's tried.
pub data Preview { room: Size, trial: Frozen<Assessment>, works: WorkingSupplies }

pub spec fn Preview.only_changes_supply_of(self, sheet: Worksheet) -> Bool {
  @trial.sheet.only_changes_supply_of(sheet, @room)
}

// It starts with the supply that the room has now.
pub fn Preview.new(now: Frozen<Assessment>, room: Size) -> Preview {
  require room < now.sheet.rooms.size
  claim result.room == room and result.only_changes_supply_of(now.sheet)
  claim result.supply() == now.sheet.rooms[room].supply

  Preview { room, trial: now, works: WorkingSupplies.find(now.value, room) }
}

pub fn Preview.with_supply(self, supply: Amount) -> Preview {
  claim result.room == @room and result.works == @works
  claim result.only_changes_supply_of(@trial.sheet) and result.supply() == supply

  var tried = @trial.sheet
  tried.rooms[@room].supply = supply
  trial = Assessment.of(tried) catch _ { panic("a supply can't make a worksheet invalid") }
  Preview { ..self, trial: Frozen.of(trial) }
}

pub fn Preview.supply(self) -> Amount { @trial.sheet.rooms[@room].supply }

// In the order that the preview lists them.
pub table Effect | label: Str {
  breaks         | "BREAKS"
  mends          | "mends"
  still_fails    | ""
  harmless       | ""
}

pub fn Preview.effect(self, now: Assessment, door: Size) -> Effect {
  spec record = now.sheet.doors[door]
  spec is_sound_now = now.is_always_sound(record)
  spec is_sound_then = @trial.is_always_sound(record)
  claim if @only_changes_supply_of(now.sheet) {
    match result {
      :breaks => record.is_required and is_sound_now and not is_sound_then
      :mends => record.is_required and not is_sound_now and is_sound_then
      :still_fails => record.is_required and not is_sound_now and not is_sound_then
      :harmless => not record.is_required or (is_sound_now and is_sound_then)
    }
  }

  match (now.is_failing(door), @trial.is_failing(door)) {
    (false, true) => :breaks
    (true, false) => :mends
    (true, true) => :still_fails
    (false, false) => :harmless
  }
}

pub fn Preview.doors_by_effect(self, now: Assessment) -> List<Size> {
  claim result.size == now.sheet.doors.size
  claim every door in 0..now.sheet.doors.size { result.has(door) }

  doors = List<Size>.filled_by(now.verdicts.size, door => door)
  doors.sorted_by(door => Int(@effect(now, door)))
}
