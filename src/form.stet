// A record as it's being typed, before it's known to be valid.
import unicode
import ./amount_entry { read_amount }
import ./choice { Choice }
import ./edits { Entry }
import ./wording
import ./worksheet { Amount, Case, Door, Hood, Place, Room, Sash, Worksheet }

pub type Input = text(Text) | choice(Choice)
pub data Field { label: Text, input: Input, is_optional: Bool = false }

// `original` gives the kind of record, and the parts that no field shows. `at` is its position in
// the worksheet, or none if it's new.
pub data Form { original: Entry, at: Size?, title: Text, fields: List<Field>, error: Text = "" }

pub data NoMatch { label: Text }

pub fn NoMatch.message(self) -> Text {
  "{@label} matches nothing. Correct it, or pick with Left or Right."
}

fn choice_field(label: Str, take options: List<Text>, selected: Size) -> Field {
  Field { label, input: :choice(Choice { options, untyped: selected }) }
}

// A new record's numbers start blank, so that none is accepted without being entered.
fn amount_field(label: Str, value: Amount, is_new: Bool) -> Field {
  Field { label, input: :text(if is_new { "" } else { wording.amount(value) }) }
}

fn limit_field(label: Str, limit: Amount?) -> Field {
  typed = limit.map(value => wording.amount(value)) else ""
  Field { label, input: :text(typed), is_optional: true }
}

fn places(sheet: Worksheet) -> List<Place> {
  [Place.outside] + sheet.rooms.map(room => room.place())
}

fn place_field(label: Str, place: Place, sheet: Worksheet) -> Field {
  all = places(sheet)
  selected = all.find(place) else panic("a door's sides are in the worksheet")
  choice_field(label, all.map(each => each.title()), selected)
}

pub fn Form.new(sheet: Worksheet, original: Entry, at: Size?) -> Form {
  is_new = at is none
  details: List<Field> = match original {
    :room(room) => [
      amount_field("Supply (L/s)", room.supply, is_new),
      amount_field("Exhaust (L/s)", room.exhaust, is_new),
    ]
    :hood(hood) => [
      amount_field("Open flow (L/s)", hood.open_flow, is_new),
      amount_field("Closed flow (L/s)", hood.closed_flow, is_new),
    ]
    :door(door) => [
      place_field("From", door.from, sheet),
      place_field("To", door.to, sheet),
      choice_field(
        "Air must go",
        ["From → To", "either way"],
        if door.is_required { 0 } else { 1 },
      ),
      amount_field("Leakage (L/s per Pa)", door.leakage, is_new),
      limit_field("Least Pa", door.least_pa),
      limit_field("Greatest Pa", door.greatest_pa),
    ]
    :case(case) => [choice_field("Hoods by default", ["closed", "open"], Int(case.other_hoods))]
  }

  subject: Text = match original {
    :room(_) => "room"
    :hood(hood) => "hood in {hood.room}"
    :door(_) => "door"
    :case(_) => "case"
  }

  title: Text = if is_new { "New {subject}" } else { "Edit {subject}" }
  name = Field { label: "Name", input: :text(original.name()) }
  Form { original, at, title, fields: [name] + details }
}

pub fn Form.needs_entry_after(self, field: Size) -> Bool {
  @fields[field + 1..].any(later => {
    not later.is_optional and later.input is :text(typed) and typed.is_blank()
  })
}

fn Field.typed(self) -> Str {
  :text(typed) = @input else panic("this field is typed")
  unicode.trim(typed)
}

fn Field.amount(self) -> Amount { read_amount(@label, @typed()) }

fn Field.limit(self) -> Amount? {
  if @typed().is_empty() { none } else { @amount() }
}

fn Field.chosen(self) -> Size {
  :choice(choice) = @input else panic("this field is a choice")
  choice.selected() else fail NoMatch { label: @label }
}

// `sheet` is the worksheet that the form was opened on.
pub fn Form.read(self, sheet: Worksheet) -> Entry {
  name = @fields[0].typed()
  match @original {
    :room(_) => :room(Room { name, supply: @fields[1].amount(), exhaust: @fields[2].amount() })
    :hood(hood) =>
      :hood(Hood { ..hood, name, open_flow: @fields[1].amount(), closed_flow: @fields[2].amount() })
    :door(_) => :door(Door {
      name,
      from: places(sheet)[@fields[1].chosen()],
      to: places(sheet)[@fields[2].chosen()],
      is_required: @fields[3].chosen() == 0,
      leakage: @fields[4].amount(),
      least_pa: @fields[5].limit(),
      greatest_pa: @fields[6].limit(),
    })
    :case(case) => :case(Case { ..case, name, other_hoods: Sash.all[@fields[1].chosen()] })
  }
}
