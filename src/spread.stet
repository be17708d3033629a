// The lowest and the highest pressure difference across a door, over all of the cases.
import ./fraction { Fraction }
import ./pressures { Pressures, share_a_scale }
import ./worksheet { Door }

// In Pa.
pub data Spread { lowest: Fraction, highest: Fraction }

pub spec fn Spread.is_across(self, door: Door, cases: [Pressures]) -> Bool {
  (low, high) = (@lowest.numerator.value(), @highest.numerator.value())
  any case in cases { case.scaled_difference(door) == low }
    and any case in cases { case.scaled_difference(door) == high }
    and every case in cases {
      low <= case.scaled_difference(door) <= high
        and @lowest.denominator.value() == case.scale()
        and @highest.denominator.value() == case.scale()
    }
}

// Returns none if there are no cases, or a side of the door has no pressure.
pub fn Spread.across(door: Door, cases: [Pressures]) -> Spread? {
  proved require share_a_scale(cases)
  claim (result is not none) == (cases.size > 0 and every case in cases { case.knows_flow(door) })
  claim if result is some(spread) { spread.is_across(door, cases) }

  first = try cases.first()?.difference(door)
  var spread = Spread { lowest: first, highest: first }
  for at, case in cases {
    invariant spread.lowest.denominator.value() == cases[0].scale()
    invariant spread.highest.denominator.value() == cases[0].scale()
    invariant every earlier in 0..at {
      spread.lowest.numerator.value()
        <= cases[earlier].scaled_difference(door)
        <= spread.highest.numerator.value()
    }

    difference = try case.difference(door)
    if difference.is_below(spread.lowest) { spread.lowest = difference }
    if spread.highest.is_below(difference) { spread.highest = difference }
  }

  spread
}
