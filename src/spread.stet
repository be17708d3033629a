// The lowest and the highest pressure difference across a door, over all of the cases.
import ./fraction { Fraction }
import ./pressures { Pressures }
import ./worksheet { Door }

// In Pa.
pub data Spread { lowest: Fraction, highest: Fraction }

// Returns none if there are no cases, or a side of the door has no pressure.
pub fn Spread.across(door: Door, cases: [Pressures]) -> Spread? {
  first = try cases.first()?.difference(door)
  var spread = Spread { lowest: first, highest: first }
  for case in cases {
    difference = try case.difference(door)
    if difference.is_below(spread.lowest) { spread.lowest = difference }
    if spread.highest.is_below(difference) { spread.highest = difference }
  }

  spread
}
