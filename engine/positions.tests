test "sets are grouped through the members that they share" {
  sets: List<List<Size>> = [[1, 2], [7], [], [3, 4], [2, 3], []]
  expect linked_groups(sets) == [[0, 3, 4], [1], [2], [5]]
}
