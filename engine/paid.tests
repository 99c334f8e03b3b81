import ./samples { long_number, row }

// Each term has to be as long as the factor before the budget can count its memory.
test "multiplying a wide row by a long factor is paid for" {
  var equality = row([1], :equal, 1), budget = Budget(100_000)
  equality.terms[0].coefficient = long_number()
  expect cancel(row([1; 1000], :at_most, 0), equality, 0, edit budget) fails :out_of_work
}

test "a long value is paid for, even if the total comes out short" {
  var rule = row([1], :at_most, 0), budget = Budget(20_000)
  rule.terms[0].coefficient = long_number()
  cells = [Cell.number(Rational(1).div_integer(long_number()))]
  expect partial_total(rule, cells, _ => true, edit budget) fails :out_of_work
}
