// Numbers and phrases that the screen and the report share.
import decimal
import ./fraction { Fraction }
import ./worksheet { Amount, Door }

pub fn thousandths(count: i128) -> Text { decimal.text(count, 3).without_trailing_zeros() }

pub fn amount(value: Amount) -> Text { thousandths(value.units) }

pub fn limit(value: Amount?) -> Text { value.map(pascals => amount(pascals)) else "none" }

// A pressure, a difference or a flow.
pub fn solved(value: Fraction?) -> Text { value?.signed_text() else "unknown" }

pub fn arrow(door: Door) -> Text {
  if door.is_required { "→" } else { "↔" }
}

pub fn required_way(door: Door) -> Text { "{door.from.title()} {arrow(door)} {door.to.title()}" }

// The side that the air goes to.
pub fn destination(door: Door, flow: Fraction?) -> Text {
  known = flow else return "unknown"
  match known.sign() {
    0 => "neither"
    1 => door.to.title()
    else => door.from.title()
  }
}
