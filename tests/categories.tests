// Compares the package with a plain model that tries every record, on small categorical problems.
import random { Rng }
import repairs { Contradiction, Field, Record, Rule, Rules }
import ./answers { changed }

const names: List<Text> = ["a", "b", "c", "d"]
const letters: List<Text> = ["p", "q", "r", "s"]

type Combination = List<(Text, List<Text>)>

fn breaks(record: Record, combination: Combination) -> Bool {
  combination.all(((name, listed)) => listed.any(category => record[name] == :category(category)))
}

fn every_record(domains: [List<Text>]) -> List<Record> {
  var records: List<Record> = [Record()]
  for field, domain in domains {
    records = records.flat_map(record => domain.map(category => {
      var longer = copy record
      longer[names[field]] = :category(category)
      longer
    }))
  }

  records
}

fn random_combination(domains: [List<Text>], edit rng: Rng) -> Combination {
  List.filled_by(2 + rng.below(2), _ => {
    field = rng.below(4)
    (names[field], domains[field].filter(_ => rng.below(5) < 3))
  })
}

test "repairs and admissible values agree with trying every record" (seed: u64) {
  var rng = random.new(seed), record = Record()
  domains: List<List<Text>> = List.filled_by(4, _ => copy letters[..[1, 2, 3, 3, 4][rng.below(5)]])
  weights = Map.of(names, name => (name, 1 + rng.below(4)))
  forbidden = List.filled_by(rng.below(12), _ => random_combination(domains, edit rng))
  rules = Rules(
    List.filled_by(4, i => Field.category(names[i], domains[i], weights[names[i]])),
    forbidden.map(combination => Rule.forbid(combination)),
  )

  for field, name in names {
    if rng.below(4) > 0 {
      record[name] = :category(domains[field][rng.below(domains[field].size)])
    }
  }

  records = every_record(domains)
  var valid = records.filter(each => not forbidden.any(combination => breaks(each, combination)))
  var repair = rules.repair(record) catch Contradiction(contradiction) {
    expect records.all(each => contradiction.rules.any(at => breaks(each, forbidden[at])))
    return
  }

  expect valid.has(repair.record()) and repair.blamed == changed(names, record, repair.record())
  expect repair.missing == names.filter(name => not record.has(name))
  expect repair.weight == repair.blamed.sum(name => weights[name])
  expect repair.weight
    == valid.map(each => changed(names, record, each).sum(name => weights[name])).min()

  valid.retain(each => changed(names, record, each) == repair.blamed)
  while rng.choice(repair.open_fields()) is some(name) {
    possible = letters.filter(letter => valid.any(each => each[name] == :category(letter)))
    expect repair.admissible(name) == :categories(possible)
    for letter in letters.filter(letter => not possible.has(letter)) {
      expect repair.choose(name, :category(letter)) fails :not_admissible(name)
    }

    choice = rng.choice(possible) else panic("a valid record is left")
    repair.choose(name, :category(choice))
    valid.retain(each => each[name] == :category(choice))
    expect valid.has(repair.record())
  }
}
