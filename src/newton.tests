test "finds where a line crosses a circle" {
  point = solve([1.0, 1.0], (unknowns, edit errors) => {
    errors[0] = unknowns[1] - 4.0  // The first pivot is zero.
    errors[1] = unknowns[0] * unknowns[0] + unknowns[1] * unknowns[1] - 25.0
  }) else panic("there's a solution")

  expect (point[0] - 3.0).abs() < 1e-9 and (point[1] - 4.0).abs() < 1e-9
}

fn root(guess: F64, function: fn(F64) -> F64) -> F64? {
  point = try solve([guess], (unknowns, edit errors) => { errors[0] = function(unknowns[0]) })
  point[0]
}

test "shortens a step that would overshoot further each time" {
  expect root(5.0, x => x.atan()) is some(found) and found.abs() < 1e-9
}

test "gives up where there's no solution" {
  expect root(3.0, x => x * x + 1.0) is none
  expect root(3.0, _ => 1.0) is none
  expect root(-3.0, x => x.sqrt()) is none
}
