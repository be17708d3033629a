// The state of the interface, and what the user can do to it.
import ./amount_entry { BadAmount }
import ./assessment { Assessment }
import ./edits { Entry, Target }
import ./form { Form, NoMatch }
import ./fraction { Fraction }
import ./leak_paths { vented_places }
import ./pressures { Pressures }
import ./preview { Preview }
import ./report
import ./supply_field { SupplyField }
import ./twins
import ./working_supplies { WorkingSupplies }
import ./worksheet { Amount, Place, Problem, Room, Worksheet }

// The page that's showing, and the selected row of each list.
pub data Cursor {
  page: Size = 0,
  room: Size = 0,
  room_hood: Size = 0,
  room_door: Size = 0,
  case: Size = 0,
  hood: Size = 0,
  door: Size = 0,
  preview_row: Size = 0,
}

// The state is copied at every key, so its large parts are Frozen.
pub type App {
  pub readonly found: Frozen<Assessment>,
  // Counts the changes to the worksheet.
  pub readonly revision: Int = 0,
  past: List<Frozen<Worksheet>> = [],
  // The report is only written once it's looked at.
  cached_report: Frozen<List<Text>>? = none,
  pub readonly preview: Preview? = none,
  // The position of the room that the screen is zeroed on. It's only a way of looking, so it's in
  // neither the worksheet nor the history.
  reference: Size? = none,
  pub supply_field: SupplyField = SupplyField.new(),
  pub cursor: Cursor = Cursor {},
  pub form: Form? = none,
  // What the last key did, if that isn't plain to see.
  pub notice: Text = "",
  pub save_error: Text? = none,
}
  claim if @preview is some(shown) { shown.only_changes_supply_of(@found.sheet) }
  claim if @preview is some(shown) {
    shown.works == WorkingSupplies.find(@found.value, shown.room)
  }
  claim if @reference is some(room) { room < @found.sheet.rooms.size }
  claim if @cached_report is some(lines) { lines.value == lines_of_report(@found.value) }
  claim every method {
    @revision > old @revision
      or (@revision == old @revision and identical(@found.sheet, old @found.sheet))
  }
  // Every change can be undone.
  claim every method except [undo, adopt] {
    if identical(@found.sheet, old @found.sheet) {
      identical(@past, old @past)
    } else {
      @past.size == (old @past).size + 1
        and identical(@past[..@past.size - 1], old @past)
        and identical(@past[@past.size - 1].value, old @found.sheet)
    }
  }
  // A reference that's gone doesn't come back by itself, and only a removal or an undo can move
  // one.
  claim every method except [toggle_reference] {
    if old @reference is none { @reference is none }
  }
  claim every method except [toggle_reference, remove, undo, commit, adopt] {
    @reference == old @reference
  }

// Saving relies on this: the revision never goes back, and moves whenever the worksheet changes.
pub spec fn App.counts_changes_since(self, before: App) -> Bool {
  @revision > before.revision
    or (@revision == before.revision and identical(@found.sheet, before.found.sheet))
}

fn lines_of_report(found: Assessment) -> List<Text> {
  report.text(found).lines().map(line => copy line)
}

fn assess_valid(take sheet: Worksheet) -> Frozen<Assessment> {
  found = Assessment.of(sheet) catch _ { panic("only a form can make a worksheet invalid") }
  Frozen.of(found)
}

pub fn App.new(take sheet: Worksheet) -> App {
  claim identical(result.found.sheet, old sheet) and result.revision == 0

  App { found: assess_valid(sheet) }
}

// The pressures in the selected case, or none if there are no cases.
pub fn App.pressures(self) -> read Pressures? { @found.cases.get(@cursor.case) }

pub fn App.reference_room(self) -> read Room? { @found.sheet.rooms[try @reference] }

// The place that the screen's pressures are against. A reference with no path to outside has no
// pressure to subtract, so outside stands in until it has one.
pub fn App.baseline(self) -> Place {
  claim if @reference is some(at)
      and vented_places(@found.sheet.doors).has(@found.sheet.rooms[at].place()) {
    result == @found.sheet.rooms[at].place()
  } else {
    result is :outside
  }

  room = @reference_room() else return :outside
  if @found.sealed_rooms.has(room) { :outside } else { room.place() }
}

// The room's pressure against the baseline, in the selected case.
pub fn App.reading(self, room: Room) -> Fraction? {
  claim if result is some(pascals) {
    @found.cases[@cursor.case].is_reading(pascals, room.place(), @baseline())
  }

  // No reference invents a pressure for a room, or takes one away.
  claim (result is not none)
    == (@cursor.case < @found.cases.size and vented_places(@found.sheet.doors).has(room.place()))

  @pressures()?.against(room.place(), @baseline())
}

// The same at the previewed supply, which moves the baseline's pressure too.
pub fn App.previewed_reading(self, room: Room) -> Fraction? {
  claim if result is some(pascals) and @preview is some(tried) {
    tried.trial.cases[@cursor.case].is_reading(pascals, room.place(), @baseline())
  }

  claim (result is not none) == (@preview is not none and @reading(room) is not none)

  shown = try @preview
  shown.trial.cases.get(@cursor.case)?.against(room.place(), @baseline())
}

pub fn App.toggle_reference(edit self, room: Size) {
  require room < @found.sheet.rooms.size
  claim if old @reference == room { @reference is none } else { @reference == room }
  claim identical(self, App { ..old self, reference: @reference })

  @reference = if @reference == room { none } else { room }
}

pub fn App.report_lines(edit self) -> Frozen<List<Text>> {
  claim result.value == lines_of_report(@found.value)

  lines = @cached_report else Frozen.of(lines_of_report(@found.value))
  @cached_report = lines
  lines
}

pub fn App.next_case(edit self) {
  if not @found.cases.is_empty() { @cursor.case = (@cursor.case + 1) % @found.cases.size }
}

// Every change to the worksheet comes through here.
fn App.adopt(edit self, take next: Frozen<Assessment>) {
  if @reference is some(room) {
    @reference = edits.follow_room(@found.sheet.rooms, next.sheet.rooms, room)
  }

  @found = next
  @revision += 1
  @cached_report = none
  @preview = none
  if @cursor.case >= @found.cases.size { @cursor.case = max(@found.cases.size - 1, 0) }
}

fn App.commit(edit self, take next: Frozen<Assessment>) {
  if next.sheet == @found.sheet { return }
  @past.push(Frozen.of(@found.sheet))
  @adopt(next)
}

pub fn App.undo(edit self) {
  claim if (old @past).last() is some(earlier) {
    identical(@found.sheet, earlier.value) and identical(@past, (old @past)[..(old @past).size - 1])
  } else {
    identical(@found, old @found) and @past.is_empty()
  }

  earlier = @past.pop() else {
    @notice = "There's nothing to undo."
    return
  }

  @adopt(assess_valid(earlier.into_owned()))
  @notice = "Undid the last change."
}

pub fn App.start_adding(edit self, blank: Entry) { @form = Form.new(@found.sheet, blank, none) }

pub fn App.start_revising(edit self, target: Target) {
  @form = Form.new(@found.sheet, edits.entry_at(@found.sheet, target), target.at)
}

// If the form has a mistake, it stays open and says what that is.
pub fn App.submit_form(edit self) {
  submitted = @form.take() else return
  @enter(submitted.read(@found.sheet), submitted.at) catch e {
    error = match e {
      BadAmount(bad) => bad.message()
      NoMatch(unmatched) => unmatched.message()
      Problem(problem) => problem.message()
    }

    @form = Form { ..submitted, error }
  }
}

fn App.enter(edit self, entry: Entry, at: Size?) {
  claim if fails { identical(self, old self) }

  var sheet = @found.sheet
  if at is some(position) {
    edits.revise(edit sheet, position, entry)
  } else {
    edits.add(edit sheet, entry)
  }

  @commit(Frozen.of(Assessment.of(sheet)))

  // A new room or case is selected, ready for its details.
  if at is none and entry is :room(_) { @cursor.room = @found.sheet.rooms.size - 1 }
  if at is none and entry is :case(_) { @cursor.case = @found.sheet.cases.size - 1 }
  if entry is :door(door) and twins.of_door(@found.sheet.doors, door) is some(pair) {
    @notice = pair.warning()
  }
}

pub fn App.remove(edit self, target: Target) {
  claim if old @reference is some(was) {
    if target.kind is :room and target.at == was {
      @reference is none
    } else {
      @reference is some(at) and @found.sheet.rooms[at] == (old @found.sheet.rooms)[was]
    }
  }

  var sheet = @found.sheet
  name = edits.entry_at(sheet, target).name()
  edits.remove(edit sheet, target)
  if target.kind is :room and @reference is some(room) {
    proof edits.follows_a_removal(@found.sheet, sheet.rooms, target.at, room)
  }

  @commit(assess_valid(sheet))
  extent = if target.kind is :room { ", with its hoods and doors" } else { "" }
  @notice = "Removed {target.kind.name} {name}{extent}. Press u to undo."
}

pub fn App.toggle_hood(edit self, case: Size, hood: Size) {
  var sheet = @found.sheet
  edits.toggle_hood(edit sheet.cases[case], sheet.hoods[hood])
  @commit(assess_valid(sheet))
}

pub fn App.start_preview(edit self, room: Size) {
  claim identical(@found, old @found)
  claim @preview is some(shown)
    and shown.room == room
    and shown.supply() == @found.sheet.rooms[room].supply

  @supply_field = SupplyField.new()
  @cursor.preview_row = 0
  @preview = Preview.new(@found, room)
}

pub fn App.try_supply(edit self, supply: Amount) {
  claim identical(self, App { ..old self, preview: @preview })
  claim if old @preview is some(before) {
    @preview is some(shown) and shown.room == before.room and shown.supply() == supply
  }

  @preview = @preview?.with_supply(supply)
}

pub fn App.discard_preview(edit self) {
  claim identical(@found, old @found) and @preview is none

  @preview = none
}

pub fn App.apply_preview(edit self) {
  claim if old @preview is some(shown) { shown.trial.sheet == @found.sheet }

  if @preview.take() is some(shown) { @commit(shown.trial) }
}
