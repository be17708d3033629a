// Whether a door passes, over all of the operating cases.
import ./fraction { Fraction }
import ./pressures { Pressures }
import ./worksheet { Door }

// `steady` and `swings` are for a door that has no required way. `label_in_case` is for a verdict
// on one case alone, which mustn't read as if the door had passed.
pub table Verdict | label: Str | label_in_case: Str {
  passes          | "pass"     | "ok"
  reverses        | "REVERSED" | "REVERSED"
  stalls          | "NO FLOW"  | "NO FLOW"
  too_low         | "TOO LOW"  | "TOO LOW"
  too_high        | "TOO HIGH" | "TOO HIGH"
  unsolved        | "UNSOLVED" | "UNSOLVED"
  untested        | "UNTESTED" | "UNTESTED"
  steady          | "free"     | "free"
  swings          | "swings"   | "swings"
}

// Returns 1 if air goes from `from` to `to`, -1 if it goes back and 0 if it's still.
fn direction(door: Door, pressures: Pressures) -> Int? {
  claim (result is not none) == pressures.knows_flow(door)
  claim (result == 1) == (pressures.scaled_flow(door) > 0)
  claim (result == -1) == (pressures.scaled_flow(door) < 0)

  pressures.flow(door)?.sign()
}

pub spec fn is_under(door: Door, case: Pressures) -> Bool {
  door.least_pa is some(least) and 1000 * case.scaled_difference(door) < least.units * case.scale()
}

pub spec fn is_over(door: Door, case: Pressures) -> Bool {
  door.greatest_pa is some(greatest)
    and 1000 * case.scaled_difference(door) > greatest.units * case.scale()
}

// Air crosses the door from its first side to its second, with a difference within its limits.
pub spec fn is_sound(door: Door, case: Pressures) -> Bool {
  case.scaled_flow(door) > 0 and not is_under(door, case) and not is_over(door, case)
}

// For a door whose air goes the required way in every case.
fn judge_limits(door: Door, cases: [Pressures]) -> Verdict {
  if door.least_pa is some(least) {
    limit = Fraction.thousandths(least.units)
    if cases.any(case => case.difference(door) is some(found) and found.is_below(limit)) {
      return :too_low
    }
  }

  if door.greatest_pa is some(greatest) {
    limit = Fraction.thousandths(greatest.units)
    if cases.any(case => case.difference(door) is some(found) and limit.is_below(found)) {
      return :too_high
    }
  }

  :passes
}

pub fn judge(door: Door, cases: [Pressures]) -> Verdict {
  spec goes_forward = door.is_required
    and cases.size > 0
    and every case in cases { case.scaled_flow(door) > 0 }

  // A door passes exactly when air moves the required way, within its limits, in every case.
  claim (result is :passes) == (goes_forward and every case in cases { is_sound(door, case) })

  // Limits only matter to a door that would pass without them, and too low comes first.
  claim if door.least_pa is none and door.greatest_pa is none {
    (result is :passes) == goes_forward
  }

  claim (result is :too_low) == (goes_forward and any case in cases { is_under(door, case) })
  claim (result is :too_high)
    == (goes_forward and result is not :too_low and any case in cases { is_over(door, case) })

  // A reversal is always flagged as one.
  claim (result is :reverses)
    == (door.is_required and any case in cases { case.scaled_flow(door) < 0 })

  // The other verdicts say why a door doesn't pass.
  claim (result is :untested) == cases.is_empty()
  claim if result is not :reverses {
    (result is :unsolved) == any case in cases { not case.knows_flow(door) }
  }

  claim if result is :stalls { door.is_required }
  claim if result is :steady | :swings {
    not door.is_required
      and (result is :swings)
        == (any case in cases { case.scaled_flow(door) > 0 }
          and any case in cases { case.scaled_flow(door) < 0 })
  }

  // No door passes unless its From side's pressure is above its To side's in every case.
  claim if result is :passes {
    every case in cases { case.is_higher(door.from, door.to) }
  }

  if cases.is_empty() { return :untested }
  directions = cases.map(case => direction(door, case))
  goes_back = directions.has(-1)
  if door.is_required and goes_back { return :reverses }
  if directions.has(none) { return :unsolved }
  if door.is_required {
    return if directions.all(way => way == 1) { judge_limits(door, cases) } else { :stalls }
  }

  if goes_back and directions.has(1) { :swings } else { :steady }
}

// Less air crosses the door the required way in case `a` than in case `b`.
pub spec fn is_weaker(door: Door, a: Pressures, b: Pressures) -> Bool {
  a.scaled_flow(door) * b.scale() < b.scaled_flow(door) * a.scale()
}

proof fn weaker_than_weakest(door: Door, next: Pressures, weakest: Pressures, other: Pressures) {
  require is_weaker(door, next, weakest) and not is_weaker(door, other, weakest)
  claim is_weaker(door, next, other)
}

// Returns the first case with the least flow the required way, or none if no flow is known.
pub fn weakest_case(door: Door, cases: [Pressures]) -> Size? {
  claim (result is not none) == (cases.size > 0 and every case in cases { case.knows_flow(door) })
  claim if result is some(weakest) {
    weakest < cases.size
      and every case in cases { not is_weaker(door, case, cases[weakest]) }
      and every earlier in 0..weakest { is_weaker(door, cases[weakest], cases[earlier]) }
  }

  var weakest: Size = 0, least = try cases.first()?.flow(door)
  for at, case in cases {
    invariant least.numerator.value() == cases[weakest].scaled_flow(door)
    invariant least.denominator.value() == 1000 * cases[weakest].scale()
    invariant every earlier in 0..at { not is_weaker(door, cases[earlier], cases[weakest]) }

    flow = try case.flow(door)
    if flow.is_below(least) {
      prove every earlier in 0..at { is_weaker(door, case, cases[earlier]) } by {
        weaker_than_weakest(door, case, cases[weakest], cases[earlier])
      }

      (weakest, least) = (at, flow)
    }
  }

  weakest
}
