// Newton's method, for a small system whose unknowns and errors are scaled to be near 1.

const tolerance = 1e-10
const max_steps = 60
const max_halvings = 12
const relative_nudge = 1e-7

// Returns unknowns at which every equation holds, or none if it finds none from this guess.
// `equations` takes the unknowns, and writes the error of each of as many equations.
pub fn solve(take guess: List<F64>, equations: fn([F64], edit [F64])) -> List<F64>? {
  var point = guess
  var errors = List.filled(point.size, 0.0), trial = List.filled(point.size, 0.0)
  equations(point, edit errors)

  for _ in 0..max_steps {
    miss = length(errors)
    if miss <= tolerance { return point }

    var slopes = jacobian(edit point, errors, equations)
    correction = try solve_linear(edit slopes, errors)

    // If no shorter step helps, the shortest is still taken, which gets past a table's corners.
    var share = 1.0
    for _ in 0..max_halvings {
      for at in 0..point.size { trial[at] = point[at] - share * correction[at] }
      equations(trial, edit errors)
      if length(errors) < miss { break }
      share /= 2.0
    }

    swap(edit point, edit trial)
  }

  none
}

fn length(vector: [F64]) -> F64 { vector.sum(entry => entry * entry).sqrt() }

// The slope of each error by each unknown, with a row for each error. `point` is left as it was.
fn jacobian(edit point: [F64], errors: [F64], equations: fn([F64], edit [F64])) -> List<F64> {
  size = point.size
  var slopes = List.filled(size * size, 0.0), nudged_errors = List.filled(size, 0.0)
  for column in 0..size {
    original = point[column]
    nudge = relative_nudge * max(original.abs(), 1.0)
    point[column] = original + nudge
    equations(point, edit nudged_errors)
    point[column] = original
    for row in 0..size {
      slopes[row * size + column] = (nudged_errors[row] - errors[row]) / nudge
    }
  }

  slopes
}

// Gaussian elimination with row pivoting, which uses up `matrix`. Returns none if it's singular.
fn solve_linear(edit matrix: [F64], right_side: [F64]) -> List<F64>? {
  size = right_side.size
  var answer = copy right_side
  for column in 0..size {
    var pivot = column
    for row in column + 1..size {
      if matrix[row * size + column].abs() > matrix[pivot * size + column].abs() { pivot = row }
    }

    divisor = matrix[pivot * size + column]
    if divisor == 0.0 or divisor.is_nan() { return none }
    for at in column..size { matrix.swap(column * size + at, pivot * size + at) }
    answer.swap(column, pivot)

    for row in column + 1..size {
      factor = matrix[row * size + column] / divisor
      for at in column..size {
        matrix[row * size + at] -= factor * matrix[column * size + at]
      }

      answer[row] -= factor * answer[column]
    }
  }

  for row in reverse 0..size {
    for at in row + 1..size { answer[row] -= matrix[row * size + at] * answer[at] }
    answer[row] /= matrix[row * size + row]
  }

  answer
}
