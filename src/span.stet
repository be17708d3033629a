// A run of supplies that can be entered, with none missing between its ends.
import big { Integer }
import ./worksheet { Amount, Thousandths }

pub const largest_supply: Amount = Thousandths.units(Int.max_value())

pub data Span { smallest: Amount, largest: Amount } where smallest <= largest

pub fn Span.all() -> Span { Span { smallest: 0, largest: largest_supply } }

pub fn Span.is_open_ended(self) -> Bool { @largest == largest_supply }

// Rounds down. An open-ended span has no middle that's of any use, so its smallest stands in.
pub fn Span.middle(self) -> Amount {
  claim @smallest <= result <= @largest

  if @is_open_ended() { return @smallest }
  Thousandths.units(@smallest.units + (@largest.units - @smallest.units) / 2)
}

// Keeps the supplies at which `start + slope * supply.units` is 0 or more, if there are any.
pub fn Span.where_not_negative(self, start: Integer, slope: Integer) -> Span? {
  keeps_smallest = start.add(slope.mul_int(@smallest.units)).sign() >= 0
  keeps_largest = start.add(slope.mul_int(@largest.units)).sign() >= 0
  match (keeps_smallest, keeps_largest) {
    (true, true) => self
    (false, false) => none
    (true, false) => Span { ..self, largest: supply_of(floor_quotient(start, slope.neg())) }
    (false, true) => Span { ..self, smallest: supply_of(floor_quotient(start, slope).neg()) }
  }
}

fn floor_quotient(dividend: Integer, divisor: Integer) -> Integer {
  dividend.div_rem_floor(divisor)?.quotient else panic("a line that changes sign has a slope")
}

fn supply_of(units: Integer) -> Amount {
  Thousandths.units(units.to_int() else panic("the line changes sign within the span"))
}
