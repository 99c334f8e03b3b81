test "once it's due, it frees the lightest fields, twice as many each time but at most half" {
  weights: List<Weight> = [9, 1, 1, 2, 2, 2, 3, 3, 3, 3]
  conflicts: List<Fields> = List.filled(32, List.filled_by(10, field => field))
  var widening = Widening(), is_free = List.filled(10, false), budget = Budget(10_000)
  expect not widening.widen(edit is_free, conflicts[..31], 30, weights, edit budget)

  for count in [1, 2, 4, 5, 5] {
    expect widening.widen(edit is_free, conflicts, 31, weights, edit budget)
    expect is_free == List.filled_by(10, field => 1 <= field <= count)
  }

  widening.stop()
  expect not widening.widen(edit is_free, conflicts, 31, weights, edit budget)
}
