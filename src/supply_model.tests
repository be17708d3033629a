// A slow, plain model of the supplies that work, written from the rules in README.md. It bisects
// for where each rule turns in each case, and must share no code with the program.
import big { Integer }
import ./model { Model, thousandths_text }
import ./plans { Plan }

// In thousandths of a L/s. There are no supplies in it if `first` is above `last`.
data Run { first: Int, last: Int }

// Keeps the supplies at which a rule holds. Going up, the rule may turn only once.
fn Run.keep(edit self, holds: fn(Int) -> Bool) {
  if @first > @last { return }
  holds_first = holds(@first)
  if holds(@last) == holds_first {
    if not holds_first { self = Run { first: 1, last: 0 } }
    return
  }

  var below = @first, above = @last
  while above - below > 1 {
    between = below + (above - below) / 2
    if holds(between) == holds_first { below = between } else { above = between }
  }

  if holds_first { @last = below } else { @first = above }
}

fn model_at(plan: Plan, side: Int, units: u8) -> Model {
  var tried = plan
  tried.rooms[side - 1].supply = :thousandths(units)
  Model.new(tried)
}

// The two models are of the two smallest supplies.
fn passing_run(at_zero: Model, at_one: Model, door: Int) -> Run {
  planned = at_zero.plan.doors[door]
  (least, greatest) = planned.bounds()
  scale = Integer.from_i128(at_zero.determinant)
  var run = Run { first: 0, last: Int.max_value() }
  for case in 0..at_zero.plan.cases.size {
    (some(start), some(next)) = (at_zero.difference(door, case), at_one.difference(door, case))
      else return Run { first: 1, last: 0 }
    run.keep(supply => {
      extended(start, next, supply).mul_int(planned.leakage.units()).sign() > 0
    })

    for (limit, wrong_side) in [(least, -1), (greatest, 1)] {
      bound = scale.mul_int(limit else continue)
      run.keep(supply => extended(start, next, supply).mul_int(1000).compare(bound) != wrong_side)
    }
  }

  run
}

fn extended(start: i128, next: i128, steps: Int) -> Integer {
  Integer.from_i128(next - start).mul_int(steps).add(Integer.from_i128(start))
}

// The preview's line for the room on this side.
pub fn works_text(plan: Plan, side: Int) -> Text {
  now = Model.new(plan)
  if plan.cases.is_empty() or not now.is_vented[side] { return "Works: unknown" }

  (at_zero, at_one) = (model_at(plan, side, 0), model_at(plan, side, 1))
  var all = Run { first: 0, last: Int.max_value() }, needy = "", strict = ""
  for door, planned in plan.doors {
    (from, to) = plan.sides_of(planned)
    if not planned.is_required or (from != side and to != side and now.fails_at(door)) { continue }
    run = passing_run(at_zero, at_one, door)
    if run.first > run.last { return "No supply works: D{door}" }
    if run.first > all.first { (all.first, needy) = (run.first, "D{door}") }
    if run.last < all.last { (all.last, strict) = (run.last, "D{door}") }
  }

  if all.first > all.last {
    return "No supply works: {needy} needs more than {strict} allows"
  }

  if all.last == Int.max_value() { return "Works: {thousandths_text(all.first)} L/s or more" }
  "Works: {thousandths_text(all.first)} to {thousandths_text(all.last)} L/s"
}
