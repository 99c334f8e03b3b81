// Worked examples of everyday forms whose totals are wrong, on the default budget.
import repairs { Contradiction, Rational, Sum }
import ./forms { Form, Pay, payroll, plain_payroll, plain_timesheet, timesheet }
import ./shorthand { constant, number, record }

fn expect_totals_mended(form: Form, wrong: Str, right: Str, weight: Int) {
  repair = form.repair(form.with_slips(record(wrong)))
  expect repair.blamed == record(right).keys() and repair.weight == weight
  expect repair.record() == form.with_slips(record(right))
}

test "a timesheet of half days is an hour over" {
  (days, wrong, right) = each((31, 125, 124), (52, 209, 208))
  form = timesheet(List.filled(days, 4))
  expect_totals_mended(form, "hours_total={wrong}", "hours_total={right}", weight: 1)
}

test "a month of working weeks is 18 hours under" {
  form = timesheet(List.filled_by(31, day => [8, 8, 8, 8, 4, 0, 0][day % 7]))
  expect_totals_mended(form, "hours_total=150", "hours_total=168", weight: 1)
}

test "a payroll of equal salaries has two totals that are 100 too high" {
  expect_totals_mended(
    payroll(List.filled(11, 30_000)),
    "gross_total=330100 tax_total=39600 net_total=290500",
    "gross_total=330000 net_total=290400",
    weight: 2,
  )
}

test "a payroll of rising salaries has two totals that are 100 too high" {
  expect_totals_mended(
    payroll(List.filled_by(20, person => 20_000 + 10_000 * person)),
    "gross_total=2300100 tax_total=704250 net_total=1595850",
    "gross_total=2300000 net_total=1595750",
    weight: 2,
  )
}

test "a payroll's total of three times its entries' weight has a misplaced decimal point" {
  form = payroll(List.filled(12, 30_000), total_weight: 3)
  expect_totals_mended(form, "gross_total=3600000", "gross_total=360000", weight: 3)
  expect_totals_mended(form, "tax_total=4320", "tax_total=43200", weight: 3)
}

// Only a draft with every day free shows this, and that takes millions of steps.
test "a total that no shifts could make is blamed, however much it's trusted" {
  form = timesheet(List.filled(52, 4), total_weight: 500)
  expect_totals_mended(form, "hours_total=2080", "hours_total=208", weight: 500)
}

test "rules that ask for more hours than the shifts could make contradict each other" {
  var form = timesheet(List.filled(each(31, 52), 4))
  form.rules.push(Sum.field("hours_total").at_least(constant(500)))
  expect form.repair(form.truth) fails Contradiction { .. }
}

test "a payroll whose wrong totals weigh more than an Int holds is undecided" {
  var form = payroll(List.filled(20, 30_000))
  for edit field in form.fields { field.weight = Int.max_value() }
  expect form.repair(form.with_slips(record("gross_total=600100 net_total=528100"))) fails :overflow
}

fn working_weeks(day_count: Size) -> Form {
  days = List.filled_by(day_count, day => if day % 7 < 5 { 8 } else { 0 })
  plain_timesheet(days, daily_limit: 24, total_weight: 3)
}

test "a plain month's total is 50 hours under or 100 over" {
  wrong = each(134, 284)
  expect_totals_mended(working_weeks(31), "hours_total={wrong}", "hours_total=184", weight: 3)
}

test "a plain month's total is under by more than two days could give up" {
  form = working_weeks(31)
  repair = form.repair(form.with_slips(record("hours_total=166")))
  expect repair.weight == 3
  expect repair.blamed == ["hours_total"] or repair.blamed.all(day => form.truth[day] == number(8))
}

test "two days are blamed when that's lighter than a plain month's total" {
  form = working_weeks(31)
  repair = form.repair(form.with_slips(record("hours_total=168")))
  expect repair.weight == 2 and repair.blamed.size == 2
  expect repair.blamed.all(
    day => form.truth[day] == number(8) and repair.record()[day] == number(0)
  )
}

test "a plain timesheet's total is over by more than two days have room for" {
  form = plain_timesheet(List.filled(22, 8), daily_limit: 10, total_weight: 3)
  expect_totals_mended(form, "hours_total=185", "hours_total=176", weight: 3)
}

test "a plain timesheet of 52 days has a misplaced decimal point in its total" {
  wrong = each("3040", "30.4")
  expect_totals_mended(working_weeks(52), "hours_total={wrong}", "hours_total=304", weight: 3)
}

fn equal_pay(people: Size, has_flat_tax: Bool) -> Form {
  pay = Pay { gross: 30_000, tax: Rational(6000) }
  plain_payroll(List.filled(people, pay), has_flat_tax, total_weight: 3)
}

test "a payroll with a flat tax has a misplaced decimal point in its net total" {
  (people, wrong, right) = each((24, 5_760_000, 576_000), (30, 72_000, 720_000))
  form = equal_pay(people, has_flat_tax: true)
  expect_totals_mended(form, "net_total={wrong}", "net_total={right}", weight: 3)
}

test "a payroll with no rule for the tax has a misplaced decimal point in two totals" {
  expect_totals_mended(
    equal_pay(30, has_flat_tax: false),
    "gross_total=90000 tax_total=180000 net_total=72000",
    "gross_total=900000 net_total=720000",
    weight: 6,
  )
}

test "a payroll with no rule for the tax has a misplaced decimal point in all three totals" {
  expect_totals_mended(
    equal_pay(30, has_flat_tax: false),
    "gross_total=90000 tax_total=18000 net_total=72000",
    "gross_total=900000 tax_total=180000 net_total=720000",
    weight: 9,
  )
}
