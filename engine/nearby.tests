import random
import ./cells { Draft, number_at }
import ./samples { numbers, row }

test "a strict bound on a moving field gives the interval an open end" {
  // x + y = 10, y is at least 0 and at least z, and z is above 3 and at most 4.
  rows = [
    row([1, 1], :equal, 10),
    row([0, -1], :at_most, 0),
    row([0, -1, 1], :at_most, 0),
    row([0, 0, -1], :below, -3),
    row([0, 0, 1], :at_most, 4),
  ]

  var budget = Budget(100_000)
  expect "{interval(rows, 0, [2, 1], numbers([1, 9, 4]), edit budget)}" == "(-inf, 7)"
}

test "the interval has the solution, and lies within the one that a full elimination gives" (
  seed: u64,
) {
  var rng = random.new(seed), budget = Budget(100_000_000)
  solution = List.filled_by(5, _ => rng.below(5) - 2)
  rows = List.filled_by(2 + rng.below(9), _ => {
    coefficients = List.filled_by(5, _ => rng.below(3) - 1)
    total = List.filled_by(5, at => coefficients[at] * solution[at]).sum()
    match rng.below(8) {
      0 => row(coefficients, :equal, total)
      1..=3 => row(coefficients, :below, total + 1)
      else => row(coefficients, :at_most, total + rng.below(2))
    }
  })

  draft = Draft { cells: numbers(solution), is_free: [true, true, true, true, false] }
  near = interval(rows, 0, [3, 2, 1], draft.cells, edit budget)
  full = numeric.admissible(rows, draft, 0, edit budget)
  expect near.has(number_at(draft.cells, 0))
  expect not near.starts_before(full) and not full.ends_before(near)
}
