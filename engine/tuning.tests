fn is_due(kind: RuleKind, count: Size, length: Size, cover_size: Size = 1) -> Bool {
  cover = Cover { fields: List.filled_by(cover_size, field => field), weight: cover_size }
  is_walk_due(kind, List.filled(count, List.filled_by(length, field => Size(field))), cover)
}

test "the walk is due once long conflicts pile up, and never for short ones" {
  kind = each(RuleKind.all)
  expect is_due(kind, count: 32, length: 8) and not is_due(kind, count: 51, length: 5)
  expect is_due(kind, count: 52, length: 5) and not is_due(kind, count: 1000, length: 4)
}

test "with plain rules, it waits longer when the lightest cover has many fields" {
  expect is_due(:conditional, count: 32, length: 8, cover_size: 10)
  expect not is_due(:plain, count: 79, length: 8, cover_size: 10)
  expect is_due(:plain, count: 80, length: 8, cover_size: 10)
}
