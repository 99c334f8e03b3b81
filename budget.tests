test "room that's given back can be used again, unlike steps" {
  var budget = Budget(50)
  budget.hold(100)
  expect budget.hold(1) fails :out_of_work
  budget.hold(-60)
  expect budget.hold(60) succeeds

  budget.spend(50)
  expect budget.spend(1) fails :out_of_work
}

test "releasing to a mark gives back just what was held since then" {
  var budget = Budget(50)
  budget.hold(30)
  mark = budget.mark_room()
  budget.hold(45)
  budget.spend(20)
  budget.release_to(mark)
  expect budget.bytes_left == 70 and budget.steps_left == 30
}

fn try_spending(edit budget: Budget, steps: [Size]) -> Bool? {
  budget.try_with(10, (edit share) => {
    for count in steps { share.spend(count) }
    true
  })
}

test "optional work is given up at its own limit, but undecided at the call's" {
  var budget = Budget(20)
  expect try_spending(edit budget, [10]) == true and budget.steps_left == 10
  expect try_spending(edit budget, [4, 7]) is none and budget.steps_left == 6
  expect try_spending(edit budget, [2]) == true and budget.steps_left == 4
  expect try_spending(edit budget, [5]) fails :out_of_work
}

test "optional work is paid for even when the call's budget runs out" {
  var budget = Budget(8)
  expect try_spending(edit budget, [5, 5]) fails :out_of_work
  expect budget.steps_left == 3
}

fn attempt_spending(edit budget: Budget, most_work: Size?, steps: [Size]) -> Bool? {
  budget.attempt(most_work, (edit share) => {
    for count in steps {
      share.hold(1)
      share.spend(count)
    }

    true
  })
}

test "an attempt is given up at either limit, and keeps none of the room" {
  var budget = Budget(30)
  expect attempt_spending(edit budget, 10, [4, 7]) is none and budget.steps_left == 26
  expect attempt_spending(edit budget, none, [9, 9]) == true and budget.steps_left == 8
  expect attempt_spending(edit budget, each(some(10), none), [5, 5]) is none
  expect budget.steps_left == 3 and budget.bytes_left == 60
}
