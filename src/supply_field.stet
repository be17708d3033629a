// The preview's field: what each key does to it, and which supply its text means.
import decimal
import unicode
import extra/tui
import ./amount_entry { read_amount }
import ./form
import ./preview { Preview }
import ./wording { thousandths }
import ./worksheet { Amount, Thousandths }

// `is_prefilled` is true while the text is as a step or `m` left it. Typing a number or pasting
// then begins a new entry, and any other key but a scroll makes it text to edit.
pub type SupplyField { pub text: Text = "", is_prefilled: Bool = false }

pub table BadChange | message: Str {
  not_a_number      | "A change needs a number after its sign, with up to 3 decimals."
  below_zero        | "That would take the supply below 0."
  above_largest     | "That would take the supply above the largest allowed."
}

pub fn SupplyField.new() -> SupplyField { SupplyField {} }

// Sees each event before the text input does, and returns true if the input shouldn't get it.
pub fn SupplyField.intercept(edit self, event: tui.Event, shown: Preview) -> Bool {
  match event {
    :key(:char(key), :plain) => return @intercept_char(key, shown)
    :paste(_) if @is_prefilled => @begin_entry("")
    :key(:up | :down | :page_up | :page_down, _) => {}  // These only scroll the doors.
    else => @is_prefilled = false
  }

  false
}

fn SupplyField.intercept_char(edit self, key: Char, shown: Preview) -> Bool {
  match key {
    ']' => @step(shown.supply(), 10)
    '[' => @step(shown.supply(), -10)
    '>' => @step(shown.supply(), 1)
    '<' => @step(shown.supply(), -1)
    'm' => if shown.works is :range(span) { @prefill(span.middle().units) }
    '0'..='9' | '.' | '+' | '-' if @is_prefilled => @begin_entry("{key}")
    else => {
      @is_prefilled = false
      return false
    }
  }

  true
}

// Stepping down stops at no supply. A step past the largest is written out, for `read` to refuse.
fn SupplyField.step(edit self, from: Amount, liters: Int) {
  @prefill(max(i128(from.units) + i128(liters) * 1000, 0))
}

fn SupplyField.prefill(edit self, units: i128) {
  self = SupplyField { text: thousandths(units), is_prefilled: true }
}

fn SupplyField.begin_entry(edit self, text: Str) { self = SupplyField { text } }

// The supply that's meant, in a room whose supply in the worksheet is `current`.
pub fn SupplyField.read(self, current: Amount) -> Amount {
  spec typed = unicode.trim(@text)
  spec base = if typed.starts_with("+") or typed.starts_with("-") { current.units } else { 0 }
  claim if typed == "" or typed == "+" or typed == "-" {
    succeeds and result == current
  } else if Thousandths.read(typed) is some(number)
      and 0 <= base + number.units <= Int.max_value() {
    succeeds and result.units == base + number.units
  } else {
    fails
  }

  entry = unicode.trim(@text)
  if entry is "" | "+" | "-" { return current }
  is_change = entry.starts_with("+") or entry.starts_with("-")
  if is_change { changed(current, entry) } else { read_amount("Supply", @text) }
}

fn changed(current: Amount, entry: Str) -> Amount {
  change = Thousandths.read(entry) else fail why_unreadable(entry)
  total = change.checked_add(current) else fail BadChange.above_largest
  Amount.of(total) else fail BadChange.below_zero
}

// A number that's well written can still be too large to read.
fn why_unreadable(entry: Str) -> BadChange {
  written = decimal.split(entry) else return :not_a_number
  (_, last_power) = written.significant()
  if last_power < -3 { return :not_a_number }
  if written.is_negative { :below_zero } else { :above_largest }
}
