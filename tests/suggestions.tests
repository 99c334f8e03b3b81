// Compares each suggested value with the one that NOTES.md describes.
import random { Rng }
import repairs { Field, Rational, Record, Rule, Rules, Sum, Value }
import ./answers { is_as_described, letters }

// A blamed category becomes the first admissible one, so only the recorded numbers are targets.
fn expect_described(fields: [Field], rules: [Rule], record: Record) {
  repair = Rules(fields, rules).repair(record)
  expect is_as_described(repair, repair.record(), record.filter((_, value) => value is :number(_)))
}

// A hidden record satisfies the rules. Most bounds are strict, so that an interval's width matters.
test "each suggested number is the nearest, given those filled before it" (seed: u64) {
  var rng = random.new(seed)
  fields = List.filled_by(7, at => Field.number("{at}", 1 + rng.below(4)))
  hidden = List.filled_by(7, _ => rng.below(9) - 4)
  rules = List.filled_by(10, _ => {
    var sum = Sum.of([]), total = 0
    for _ in 0..1 + rng.below(2) {
      (at, coefficient) = (rng.below(7), [-3, -2, -1, 1, 2, 3][rng.below(6)])
      sum = sum.plus(Sum.field("{at}").times(Rational(coefficient)))
      total += coefficient * hidden[at]
    }

    match rng.below(5) {
      0 => sum.equals(Sum.constant(Rational(total)))
      1 => sum.at_most(Sum.constant(Rational(total + 1)))
      else => sum.below(Sum.constant(Rational(total + 1)))
    }
  })

  record =
    Map.of(rng.sample(fields, 6 + rng.below(2)), field => (field.name, Value.number(Rational(0))))
  expect_described(fields, rules, record)
}

// No rule forbids "r", so they never contradict each other.
test "each suggested category is the first, given those filled before it" (seed: u64) {
  var rng = random.new(seed)
  fields = List.filled_by(6, at => {
    Field.category("{at}", rng.sample(letters, 3), 1 + rng.below(4))
  })

  rules = List.filled_by(10, _ => Rule.forbid(rng.sample(fields, 2)
    .map(field => { (field.name, rng.sample(letters[..2], 1 + rng.below(2))) })))

  record = Map.of(
    rng.sample(fields, 3 + rng.below(4)),
    field => (field.name, Value.category(letters[rng.below(2)])),
  )
  expect_described(fields, rules, record)
}
