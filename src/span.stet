// A run of supplies that can be entered, with none missing between its ends.
import big { Integer }
import ./worksheet { Amount, Thousandths }

pub const largest_supply: Amount = Thousandths.units(Int.max_value())

pub data Span { smallest: Amount, largest: Amount } where smallest <= largest

pub spec fn holds(span: Span?, supply: Amount) -> Bool {
  span is some(known) and known.smallest <= supply <= known.largest
}

pub fn Span.all() -> Span { Span { smallest: 0, largest: largest_supply } }

pub fn Span.is_open_ended(self) -> Bool { @largest == largest_supply }

// Rounds down. An open-ended span has no middle that's of any use, so its smallest stands in.
pub fn Span.middle(self) -> Amount {
  claim @smallest <= result <= @largest
  claim result.units
    == if @largest.units == Int.max_value() {
      @smallest.units
    } else {
      (@smallest.units + @largest.units) / 2
    }

  if @is_open_ended() { return @smallest }
  Thousandths.units(@smallest.units + (@largest.units - @smallest.units) / 2)
}

// Keeps the supplies at which `start + slope * supply.units` is 0 or more, if there are any.
pub fn Span.where_not_negative(self, start: Integer, slope: Integer) -> Span? {
  claim every supply: Amount {
    holds(result, supply)
      == (holds(self, supply) and start.value() + slope.value() * supply.units >= 0)
  }

  keeps_smallest = start.add(slope.mul_int(@smallest.units)).sign() >= 0
  keeps_largest = start.add(slope.mul_int(@largest.units)).sign() >= 0
  prove every supply: Amount {
    if holds(self, supply) and keeps_smallest == keeps_largest {
      (start.value() + slope.value() * supply.units >= 0) == keeps_smallest
    }
  }

  prove if keeps_smallest != keeps_largest { (slope.value() > 0) == keeps_largest }
  match (keeps_smallest, keeps_largest) {
    (true, true) => self
    (false, false) => none
    (true, false) => Span { ..self, largest: turning_point(start, slope) }
    (false, true) => Span { ..self, smallest: turning_point(start, slope) }
  }
}

// The first supply at which a rising line isn't negative, or the last for a falling one.
fn turning_point(start: Integer, slope: Integer) -> Amount {
  claim every supply: Amount {
    (start.value() + slope.value() * supply.units >= 0)
      == if slope.value() > 0 { supply >= result } else { supply <= result }
  }

  division = start.div_rem_floor(slope.abs()) else panic("a line that changes sign has a slope")
  units = if slope.sign() > 0 { division.quotient.neg() } else { division.quotient }
  Thousandths.units(units.to_int() else panic("it changes sign within the span"))
}
