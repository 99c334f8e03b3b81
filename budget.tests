test "room that's given back can be used again, unlike steps" {
  var budget = Budget(50)
  budget.hold(100)
  expect budget.hold(1) fails :out_of_work
  budget.hold(-60)
  expect budget.hold(60) succeeds

  budget.spend(50)
  expect budget.spend(1) fails :out_of_work
}
