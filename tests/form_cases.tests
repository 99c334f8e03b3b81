// Worked examples of everyday forms whose totals are wrong, on the default budget.
import repairs { Contradiction, Sum }
import ./forms { Form, payroll, timesheet }
import ./shorthand { constant, record }

fn expect_totals_mended(form: Form, wrong: Str, right: Str, weight: Int) {
  repair = form.repair(form.with_slips(record(wrong)))
  expect repair.blamed == record(right).keys() and repair.weight == weight
  expect repair.record() == form.with_slips(record(right))
}

test "a timesheet of half days is an hour over" {
  (days, wrong, right) = each((31, 125, 124), (52, 209, 208))
  form = timesheet(List.filled(days, 4))
  expect_totals_mended(form, "hours_total={wrong}", "hours_total={right}", weight: 1)
}

test "a month of working weeks is 18 hours under" {
  form = timesheet(List.filled_by(31, day => [8, 8, 8, 8, 4, 0, 0][day % 7]))
  expect_totals_mended(form, "hours_total=150", "hours_total=168", weight: 1)
}

test "a payroll of equal salaries has two totals that are 100 too high" {
  expect_totals_mended(
    payroll(List.filled(11, 30_000)),
    "gross_total=330100 tax_total=39600 net_total=290500",
    "gross_total=330000 net_total=290400",
    weight: 2,
  )
}

test "a payroll of rising salaries has two totals that are 100 too high" {
  expect_totals_mended(
    payroll(List.filled_by(20, person => 20_000 + 10_000 * person)),
    "gross_total=2300100 tax_total=704250 net_total=1595850",
    "gross_total=2300000 net_total=1595750",
    weight: 2,
  )
}

test "a payroll's total of three times its entries' weight has a misplaced decimal point" {
  form = payroll(List.filled(12, 30_000), total_weight: 3)
  expect_totals_mended(form, "gross_total=3600000", "gross_total=360000", weight: 3)
  expect_totals_mended(form, "tax_total=4320", "tax_total=43200", weight: 3)
}

// Only a draft with every day free shows this, and that takes millions of steps.
test "a total that no shifts could make is blamed, however much it's trusted" {
  form = timesheet(List.filled(52, 4), total_weight: 500)
  expect_totals_mended(form, "hours_total=2080", "hours_total=208", weight: 500)
}

test "rules that ask for more hours than the shifts could make contradict each other" {
  var form = timesheet(List.filled(each(31, 52), 4))
  form.rules.push(Sum.field("hours_total").at_least(constant(500)))
  expect form.repair(form.truth) fails Contradiction { .. }
}

test "a payroll whose wrong totals weigh more than an Int holds is undecided" {
  var form = payroll(List.filled(20, 30_000))
  for edit field in form.fields { field.weight = Int.max_value() }
  expect form.repair(form.with_slips(record("gross_total=600100 net_total=528100"))) fails :overflow
}
