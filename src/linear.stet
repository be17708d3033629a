// Solves sparse linear equations exactly, by Bareiss's fraction-free elimination.
//
// Floats won't do here. A door's verdict is the sign of a difference, and where that's truly zero,
// rounding would pass or fail the door by chance.
import big { Integer }

// `terms` has each unknown's coefficient. `constants` has a right-hand side for each of several
// systems that share those coefficients.
pub data Equation { terms: Map<Size, Integer>, constants: List<Integer> }

// An unknown's value in a system is `numerators[unknown][system]` over `denominator`.
pub data Solution { numerators: List<List<Integer>>, denominator: Integer }

// Bareiss's method rescales every row at every step. Here a row is left alone until a step needs
// it, and `scale` is the pivot of the last step that did.
type Row { unknown: Size, equation: Equation, scale: Integer }

pub fn Equation.add_term(edit self, unknown: Size, coefficient: Integer) {
  edit total = @terms.get_or_insert(unknown, Integer.from_int(0))
  total = total.add(coefficient)
}

fn Equation.change_each(edit self, change: fn(Integer) -> Integer) {
  for _, edit coefficient in @terms { coefficient = change(coefficient) }
  for edit constant in @constants { constant = change(constant) }
}

fn divide_exactly(dividend: Integer, divisor: Integer) -> Integer {
  division = dividend.div_rem_truncated(divisor) else panic("no pivot is zero")
  if not division.remainder.is_zero() { panic("Bareiss's divisions are exact") }
  division.quotient
}

fn Row.diagonal(self) -> Integer {
  @equation.terms.get(@unknown) else panic("an equation has its own unknown")
}

fn Row.rescaled(self, scale: Integer) -> Row {
  var equation = @equation
  equation.change_each(number => divide_exactly(number.mul(scale), @scale))
  Row { unknown: @unknown, equation, scale }
}

fn Row.eliminate(edit self, pivot_row: Row) {
  factor = @equation.terms.get(pivot_row.unknown)?.neg() else return
  pivot = pivot_row.diagonal()
  edit equation = @equation
  equation.change_each(number => number.mul(pivot))
  for unknown, coefficient in pivot_row.equation.terms {
    equation.add_term(unknown, coefficient.mul(factor))
  }

  for system, edit constant in equation.constants {
    constant = constant.add(pivot_row.equation.constants[system].mul(factor))
  }

  equation.terms.swap_remove(pivot_row.unknown)
  last_scale = replace(edit @scale, pivot)
  equation.change_each(number => divide_exactly(number, last_scale))
}

// Finds this row's unknown, given the numerators of the others in it.
fn Row.back_substitute(self, known: Solution) -> List<Integer> {
  diagonal = @diagonal()
  List.filled_by(@equation.constants.size, system => {
    var rest = @equation.constants[system].mul(known.denominator)
    for unknown, coefficient in @equation.terms {
      if unknown != @unknown {
        rest = rest.sub(coefficient.mul(known.numerators[unknown][system]))
      }
    }

    divide_exactly(rest, diagonal)
  })
}

// The coefficients have to form a positive definite matrix, so that any diagonal can be the next
// pivot. The denominator is its determinant, which is then positive.
pub fn solve(equations: [Equation]) -> Solution {
  one = Integer.from_int(1)
  var waiting = List.filled_by(equations.size, unknown => {
    Row { unknown, equation: equations[unknown], scale: one }
  })

  var done = List<Row>(), determinant = one

  // Taking the shortest row first keeps the others short.
  while waiting.find_min_by(row => row.equation.terms.size) is some(shortest) {
    next = waiting.swap_remove(shortest)
    pivot_row = next.rescaled(determinant)
    for edit row in waiting { row.eliminate(pivot_row) }
    determinant = pivot_row.diagonal()
    done.push(next)
  }

  var solution = Solution { numerators: List.filled(done.size, []), denominator: determinant }
  for row in reverse done {
    solution.numerators[row.unknown] = row.back_substitute(solution)
  }

  solution
}
