// A record as it's being typed, before it's known to be valid.
import unicode
import ./amount_entry { BadAmount, read_amount }
import ./choice { Choice }
import ./edits { Entry }
import ./wording
import ./worksheet { Amount, Place, Sash, Worksheet }

pub type Input = text(Text) | choice(Choice)
pub data Field { label: Text, input: Input, is_optional: Bool = false }

// `original` gives the kind of record, and the parts that no field shows. `at` is its position in
// the worksheet, or none if it's new.
pub data Form { original: Entry, at: Size?, title: Text, fields: List<Field>, error: Text = "" }

pub data NoMatch { label: Text }

pub fn NoMatch.message(self) -> Text {
  "{@label} matches nothing. Correct it, or pick with Left or Right."
}

// What a field shows for one of its options, and what that means in the record.
data Option<T> { title: Text, value: T }

const ways: List<Option<Bool>> = [
  Option { title: "From → To", value: true },
  Option { title: "either way", value: false },
]

const sashes: List<Option<Sash>> = [
  Option { title: "closed", value: :closed },
  Option { title: "open", value: :open },
]

fn places(sheet: Worksheet) -> List<Option<Place>> {
  all = [Place.outside] + sheet.rooms.map(room => room.place())
  all.map(place => Option { title: place.title(), value: place })
}

// Joins the field that has this label to one part of a record. A `Filler` makes the field from the
// part, and a `Reader` sets the part from the field.
trait Binder {
  type Failure
  text(edit self, label: Str, edit value: Text)
  amount(edit self, label: Str, edit value: Amount) fails Self.Failure
  limit(edit self, label: Str, edit value: Amount?) fails Self.Failure
  choice<T: Equal + Copy + Owned>(edit self, label: Str, options: [Option<T>], edit value: T)
    fails Self.Failure
}

// Every form's fields, in the order that they're shown and checked.
fn bind<B: Binder>(edit binder: B, edit entry: Entry, sheet: Worksheet) {
  match edit entry {
    :room(room) => {
      binder.text("Name", edit room.name)
      binder.amount("Supply (L/s)", edit room.supply)
      binder.amount("Exhaust (L/s)", edit room.exhaust)
    }
    :hood(hood) => {
      binder.text("Name", edit hood.name)
      binder.amount("Open flow (L/s)", edit hood.open_flow)
      binder.amount("Closed flow (L/s)", edit hood.closed_flow)
    }
    :door(door) => {
      sides = places(sheet)
      binder.text("Name", edit door.name)
      binder.choice("From", sides, edit door.from)
      binder.choice("To", sides, edit door.to)
      binder.choice("Air must go", ways, edit door.is_required)
      binder.amount("Leakage (L/s per Pa)", edit door.leakage)
      binder.limit("Least Pa", edit door.least_pa)
      binder.limit("Greatest Pa", edit door.greatest_pa)
    }
    :case(case) => {
      binder.text("Name", edit case.name)
      binder.choice("Hoods by default", sashes, edit case.other_hoods)
    }
  }
}

pub fn Form.new(sheet: Worksheet, take original: Entry, at: Size?) -> Form {
  is_new = at is none
  var filler = Filler { is_new }
  bind(edit filler, edit original, sheet)

  subject: Text = match original {
    :room(_) => "room"
    :hood(hood) => "hood in {hood.room}"
    :door(_) => "door"
    :case(_) => "case"
  }

  title: Text = if is_new { "New {subject}" } else { "Edit {subject}" }
  Form { original, at, title, fields: filler.fields }
}

// `sheet` is the worksheet that the form was opened on.
pub fn Form.read(self, sheet: Worksheet) -> Entry {
  var reader = Reader { fields: @fields }, entry = @original
  bind(edit reader, edit entry, sheet)
  entry
}

pub fn Form.needs_entry_after(self, field: Size) -> Bool {
  @fields[field + 1..].any(later => {
    not later.is_optional and later.input is :text(typed) and typed.is_blank()
  })
}

type Filler { is_new: Bool, fields: List<Field> = [] }

Filler is Binder {
  fn text(edit self, label: Str, edit value: Text) {
    @fields.push(Field { label, input: :text(value) })
  }

  // A new record's numbers start blank, so that none is accepted without being entered.
  fn amount(edit self, label: Str, edit value: Amount) {
    @fields.push(Field { label, input: :text(if @is_new { "" } else { wording.amount(value) }) })
  }

  fn limit(edit self, label: Str, edit value: Amount?) {
    typed = value.map(pascals => wording.amount(pascals)) else ""
    @fields.push(Field { label, input: :text(typed), is_optional: true })
  }

  fn choice<T: Equal + Copy + Owned>(edit self, label: Str, options: [Option<T>], edit value: T) {
    untyped = options.find_where(option => option.value == value)
      else panic("a record's value is among its options")
    titles = options.map(option => option.title)
    @fields.push(Field { label, input: :choice(Choice { options: titles, untyped }) })
  }
}

type Reader { fields: [Field] }

fn Reader.input(self, label: Str) -> read Input {
  field = @fields.first_where(each => each.label == label) else panic("the form has this field")
  field.input
}

fn Reader.typed(self, label: Str) -> Str {
  :text(typed) = @input(label) else panic("this field is typed")
  unicode.trim(typed)
}

Reader is Binder {
  fn text(edit self, label: Str, edit value: Text) { value = @typed(label) }

  fn amount(edit self, label: Str, edit value: Amount) fails BadAmount {
    value = read_amount(label, @typed(label))
  }

  fn limit(edit self, label: Str, edit value: Amount?) fails BadAmount {
    typed = @typed(label)
    value = if typed.is_empty() { none } else { read_amount(label, typed) }
  }

  fn choice<T: Equal + Copy + Owned>(edit self, label: Str, options: [Option<T>], edit value: T)
      fails NoMatch {
    :choice(choice) = @input(label) else panic("this field is a choice")
    chosen = choice.selected() else fail NoMatch { label }
    value = options[chosen].value
  }
}
