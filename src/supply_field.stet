// What's typed in the preview: a new supply, or a change to the worksheet's.
import decimal
import unicode
import ./amount_entry { read_amount }
import ./form
import ./wording { thousandths }
import ./worksheet { Amount, Thousandths }

// `is_stepped` is true while the text is as a step left it, so that typing would begin a new entry.
pub data SupplyField { text: Text = "", is_stepped: Bool = false }

pub table BadChange | message: Str {
  not_a_number      | "A change needs a number after its sign, with up to 3 decimals."
  below_zero        | "That would take the supply below 0."
  above_largest     | "That would take the supply above the largest allowed."
}

// Stepping down stops at no supply.
pub fn SupplyField.stepped(from: Amount, liters: Int) -> SupplyField {
  SupplyField {
    text: thousandths(max(i128(from.units) + i128(liters) * 1000, 0)),
    is_stepped: true,
  }
}

// The supply that's meant, in a room whose supply in the worksheet is `current`.
pub fn SupplyField.read(self, current: Amount) -> Amount {
  spec typed = unicode.trim(@text)
  spec base = if typed.starts_with("+") or typed.starts_with("-") { current.units } else { 0 }
  claim if typed == "" or typed == "+" or typed == "-" {
    succeeds and result == current
  } else if Thousandths.read(typed) is some(number)
      and 0 <= base + number.units <= Int.max_value() {
    succeeds and result.units == base + number.units
  } else {
    fails
  }

  entry = unicode.trim(@text)
  if entry is "" | "+" | "-" { return current }
  is_change = entry.starts_with("+") or entry.starts_with("-")
  if is_change { changed(current, entry) } else { read_amount("Supply", @text) }
}

fn changed(current: Amount, entry: Str) -> Amount {
  change = Thousandths.read(entry) else fail why_unreadable(entry)
  total = change.checked_add(current) else fail BadChange.above_largest
  Amount.of(total) else fail BadChange.below_zero
}

// A number that's well written can still be too large to read.
fn why_unreadable(entry: Str) -> BadChange {
  written = decimal.split(entry) else return :not_a_number
  (_, last_power) = written.significant()
  if last_power < -3 { return :not_a_number }
  if written.is_negative { :below_zero } else { :above_largest }
}
