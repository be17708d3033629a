// Reads an amount that's typed, in a form or in the preview.
import unicode
import ./worksheet { Amount, Thousandths }

pub data BadAmount { label: Text }

pub fn BadAmount.message(self) -> Text {
  "{@label} needs a number of 0 or more, with up to 3 decimals."
}

pub fn read_amount(label: Str, typed: Str) -> Amount {
  number = Thousandths.read(unicode.trim(typed)) else fail BadAmount { label }
  Amount.of(number) else fail BadAmount { label }
}
