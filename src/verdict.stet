// Whether a door passes, over all of the operating cases.
import ./pressures { Pressures }
import ./worksheet { Door }

// `steady` and `swings` are for a door that has no required way. `label_in_case` is for a verdict
// on one case alone, which mustn't read as if the door had passed.
pub table Verdict | label: Str | label_in_case: Str {
  passes          | "pass"     | "ok"
  reverses        | "REVERSED" | "REVERSED"
  stalls          | "NO FLOW"  | "NO FLOW"
  unsolved        | "UNSOLVED" | "UNSOLVED"
  untested        | "UNTESTED" | "UNTESTED"
  steady          | "free"     | "free"
  swings          | "swings"   | "swings"
}

// Returns 1 if air goes from `from` to `to`, -1 if it goes back and 0 if it's still.
fn direction(door: Door, pressures: Pressures) -> Int? {
  claim (result is not none) == pressures.knows_flow(door)
  claim (result == 1) == (pressures.scaled_flow(door) > 0)
  claim (result == -1) == (pressures.scaled_flow(door) < 0)

  pressures.flow(door)?.sign()
}

pub fn judge(door: Door, cases: [Pressures]) -> Verdict {
  // A door passes exactly when air moves the required way in every case.
  claim (result is :passes)
    == (door.is_required and cases.size > 0 and every case in cases { case.scaled_flow(door) > 0 })

  // A reversal is always flagged as one.
  claim (result is :reverses)
    == (door.is_required and any case in cases { case.scaled_flow(door) < 0 })

  // The other verdicts say why a door doesn't pass.
  claim (result is :untested) == cases.is_empty()
  claim if result is not :reverses {
    (result is :unsolved) == any case in cases { not case.knows_flow(door) }
  }

  claim if result is :stalls { door.is_required }
  claim if result is :steady | :swings {
    not door.is_required
      and (result is :swings)
        == (any case in cases { case.scaled_flow(door) > 0 }
          and any case in cases { case.scaled_flow(door) < 0 })
  }

  // No door passes unless the laboratory's pressure is always below the corridor's.
  claim if result is :passes {
    every case in cases { case.is_higher(door.from, door.to) }
  }

  if cases.is_empty() { return :untested }
  directions = cases.map(case => direction(door, case))
  goes_back = directions.has(-1)
  if door.is_required and goes_back { return :reverses }
  if directions.has(none) { return :unsolved }
  if door.is_required {
    return if directions.all(way => way == 1) { :passes } else { :stalls }
  }

  if goes_back and directions.has(1) { :swings } else { :steady }
}

// Less air crosses the door the required way in case `a` than in case `b`.
pub spec fn is_weaker(door: Door, a: Pressures, b: Pressures) -> Bool {
  a.scaled_flow(door) * b.scale() < b.scaled_flow(door) * a.scale()
}

proof fn weaker_than_weakest(door: Door, next: Pressures, weakest: Pressures, other: Pressures) {
  require is_weaker(door, next, weakest) and not is_weaker(door, other, weakest)
  claim is_weaker(door, next, other)
}

// Returns the first case with the least flow the required way, or none if no flow is known.
pub fn weakest_case(door: Door, cases: [Pressures]) -> Size? {
  claim (result is not none) == (cases.size > 0 and every case in cases { case.knows_flow(door) })
  claim if result is some(weakest) {
    weakest < cases.size
      and every case in cases { not is_weaker(door, case, cases[weakest]) }
      and every earlier in 0..weakest { is_weaker(door, cases[weakest], cases[earlier]) }
  }

  var weakest: Size = 0, least = try cases.first()?.flow(door)
  for at, case in cases {
    invariant least.numerator.value() == cases[weakest].scaled_flow(door)
    invariant least.denominator.value() == 1000 * cases[weakest].scale()
    invariant every earlier in 0..at { not is_weaker(door, cases[earlier], cases[weakest]) }

    flow = try case.flow(door)
    if flow.is_below(least) {
      prove every earlier in 0..at { is_weaker(door, case, cases[earlier]) } by {
        weaker_than_weakest(door, case, cases[weakest], cases[earlier])
      }

      (weakest, least) = (at, flow)
    }
  }

  weakest
}
