fn equation(coefficients: [Int], constants: [Int]) -> Equation {
  var made = Equation { terms: Map(), constants: constants.map(n => Integer.from_int(n)) }
  for unknown, coefficient in coefficients {
    if coefficient != 0 { made.add_term(unknown, Integer.from_int(coefficient)) }
  }

  made
}

test "two systems are solved together, in thirds" {
  solution = solve([equation([2, -1], [1, 0]), equation([-1, 2], [0, -3])])
  expect "{solution.numerators} / {solution.denominator}" == "[[2, -3], [1, -6]] / 3"
}

expect solve([]) == Solution { numerators: [], denominator: Integer.from_int(1) }

type Unknown = Int where 0 <= it < 7

test "it finds the values that the equations were made from" (
  links: List<(Unknown, Unknown, u16)>,
  values: [i16; 7],
) {
  var matrix =
    List.filled_by(7, row => List.filled_by(7, column => if row == column { 1 } else { 0 }))
  for (a, b, weight) in links {
    matrix[a][a] += weight
    matrix[b][b] += weight
    matrix[a][b] -= weight
    matrix[b][a] -= weight
  }

  solution = solve(matrix.map(row => {
    equation(row, [List.filled_by(7, column => row[column] * values[column]).sum()])
  }))

  expect solution.denominator.sign() == 1
  for unknown, value in values {
    expect solution.numerators[unknown] == [solution.denominator.mul_int(value)]
  }
}
