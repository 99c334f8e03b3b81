// Eliminates categorical fields as Fellegi and Holt do: wherever some clauses together rule out
// every category of a field, one of their other options has to be met.
import bitset { BitSet }
import ../budget { Budget }
import ./cells { Cell, Draft }
import ./clauses { Clause }
import ./prices { clause_bytes, comparing_steps, resolving_steps, searching_steps }

// A field, and the clauses that mentioned it when it was eliminated.
pub data Step { field: Size, clauses: List<Clause> }

// If nothing is broken, the free fields can be filled by going through the steps in reverse.
pub data Elimination {
  steps: List<Step> = [],
  // Implied clauses that have no free field, and that the record breaks.
  broken: List<Clause> = [],
  // Implied clauses whose only free field is the spared one.
  remaining: List<Clause> = [],
}

spec fn all_follow(clauses: [Clause], rules: [Clause]) -> Bool {
  every clause in clauses { clause.follows_from(rules) }
}

pub spec fn Elimination.is_sound(self, rules: [Clause], draft: Draft) -> Bool {
  (every clause in @broken {
    clause.follows_from(rules)
      and not clause.holds(draft.cells)
      and every option in clause.options { not draft.frees(option.field) }
  }) and every step in @steps { draft.frees(step.field) }
}

// Eliminates the free fields other than `spared`, and stops early once a clause is broken.
// `category_counts` has the number of each field's categories.
pub fn eliminate(
  rules: [Clause],
  draft: Draft,
  category_counts: [Size],
  edit budget: Budget,
  spared: Size? = none,
) -> Elimination {
  claim if succeeds { result.is_sound(rules, draft) }

  // The fixed fields meet no option of the clauses that are left, nor of any that those imply.
  var pool = rules.filter(rule => not is_met_by_fixed_field(rule, draft)), steps = List<Step>()
  mark = budget.mark_room()
  budget.hold(pool.sum(clause_bytes))
  loop {
    invariant all_follow(pool, rules)

    broken = pool.filter(clause => not clause.options.any(option => draft.is_free[option.field]))
    if broken.any(clause => clause.accepts(draft.cells)) { panic("no fixed field meets an option") }
    if not broken.is_empty() {
      budget.release_to(mark)
      return Elimination { steps, broken }
    }

    field = rarest_field(pool, draft, spared, edit budget) else {
      budget.release_to(mark)
      return Elimination { steps, remaining: pool }
    }

    step = Step { field, clauses: pool.filter(clause => clause.categories(field) is not none) }
    pool.retain(clause => clause.categories(field) is none)
    implied = step.implied_clauses(draft, category_counts, edit budget)
    budget.hold(-implied.sum(clause_bytes))  // Those that the pool keeps are counted again.
    for clause in take implied { add_unless_redundant(edit pool, clause, draft, edit budget) }

    steps.push(step)
  }
}

// A list of codes tends to have a rule for each group of them, and eliminating its field pairs off
// all those rules. Filling the fields in turn is then far quicker, so elimination only gets a try.
const most_few_categories = 64
const work_for_many_categories = 500_000

// Returns none if a free field has many categories, and that makes it slow.
pub fn try_to_eliminate(
  rules: [Clause],
  draft: Draft,
  category_counts: [Size],
  edit budget: Budget,
  spared: Size? = none,
) -> Elimination? {
  claim if succeeds and result is some(elimination) { elimination.is_sound(rules, draft) }

  has_many = rules.any(rule => rule.options.any(option => {
    draft.is_free[option.field] and category_counts[option.field] > most_few_categories
  }))

  if not has_many {
    return eliminate(rules, draft, category_counts, edit budget, spared)
  }

  budget.try_with(
    work_for_many_categories,
    (edit share) => eliminate(rules, draft, category_counts, edit share, spared),
  )
}

// Returns the categories for a free field that let the others be filled. There have to be some.
// Returns none if `try_to_eliminate` does.
pub fn admissible(
  rules: [Clause],
  draft: Draft,
  category_counts: [Size],
  field: Size,
  edit budget: Budget,
) -> BitSet? {
  elimination = try try_to_eliminate(rules, draft, category_counts, edit budget, spared: field)
  if not elimination.broken.is_empty() { panic("the draft can be completed") }
  Step { field, clauses: elimination.remaining }.categories(draft.cells, category_counts[field])
}

// Returns the categories that the step's field may take, with every other field as it is in
// `cells`.
pub fn Step.categories(self, cells: [Cell], category_count: Size) -> BitSet {
  claim every category: Int {
    if result.has(category) { category < category_count }
  }

  var allowed = BitSet.new().complement(category_count)
  for clause in @clauses {
    if clause.options.any(option => option.field != @field and option.is_met(cells)) { continue }
    allowed.retain_all(clause.categories(@field) else panic("a step's clauses mention its field"))
  }

  allowed
}

// Returns the clauses without the step's field that its clauses imply. It rules out one category at
// a time, by resolving each clause that still allows it with each of the step's that doesn't.
fn Step.implied_clauses(
  self,
  draft: Draft,
  category_counts: [Size],
  edit budget: Budget,
) -> List<Clause> {
  claim if succeeds {
    every rules: List<Clause> {
      if all_follow(@clauses, rules) { all_follow(result, rules) }
    }
  }

  var partial = @clauses.filter(clause => not allows(clause, @field, 0))
  budget.hold(partial.sum(clause_bytes))
  for category in 1..category_counts[@field] {
    invariant every rules: List<Clause> {
      if all_follow(@clauses, rules) { all_follow(partial, rules) }
    }

    if partial.is_empty() { break }

    budget.spend(searching_steps(partial))
    unfinished = partial.filter(clause => allows(clause, @field, category))
    partial.retain(clause => not allows(clause, @field, category))
    for clause in unfinished {
      budget.spend(searching_steps(@clauses))
      for other in @clauses {
        if allows(other, @field, category) { continue }

        budget.spend(resolving_steps(clause, other))
        resolved = clause.resolve(other, @field)
        if not is_always_met(resolved, category_counts) {
          add_unless_redundant(edit partial, resolved, draft, edit budget)
        }
      }
    }

    budget.hold(-unfinished.sum(clause_bytes))
  }

  partial
}

// Returns the free field that the fewest clauses mention.
fn rarest_field(pool: [Clause], draft: Draft, spared: Size?, edit budget: Budget) -> Size? {
  claim if succeeds and result is some(field) { draft.frees(field) }

  var counts = Map<Size, Int>()
  for clause in pool {
    budget.spend(2 + clause.options.size)  // This also pays for `eliminate` to go through the pool.
    for option in clause.options {
      if draft.is_free[option.field] and option.field != spared { counts.increment(option.field) }
    }
  }

  counts.entry_list().min_by(entry => entry.value)?.key
}

// Of two clauses that ask the same of the free fields, it keeps the shorter, which blames fewer.
fn add_unless_redundant(
  edit pool: List<Clause>,
  take clause: Clause,
  draft: Draft,
  edit budget: Budget,
) {
  claim every rules: List<Clause> {
    if all_follow(old pool, rules) and (old clause).follows_from(rules) { all_follow(pool, rules) }
  }

  for other in pool {
    budget.spend(comparing_steps(clause, other))
    if subsumes(other, clause, draft) {
      if other.options.size <= clause.options.size or not subsumes(clause, other, draft) { return }
    }
  }

  freed = pool.sum(other => if subsumes(clause, other, draft) { clause_bytes(other) } else { 0 })
  budget.hold(clause_bytes(clause) - freed)
  pool.retain(other => not subsumes(clause, other, draft))
  pool.push(clause)
}

// Whether every way for the free fields to satisfy `stronger` satisfies `weaker` too.
fn subsumes(stronger: Clause, weaker: Clause, draft: Draft) -> Bool {
  stronger.options.all(option => {
    if not draft.is_free[option.field] { return true }
    weaker.categories(option.field) is some(categories) and categories.has_all(option.categories)
  })
}

pub fn is_met_by_fixed_field(clause: Clause, draft: Draft) -> Bool {
  clause.options.any(option => not draft.is_free[option.field] and option.is_met(draft.cells))
}

fn allows(clause: Clause, field: Size, category: Size) -> Bool {
  clause.categories(field) is some(categories) and categories.has(category)
}

fn is_always_met(clause: Clause, category_counts: [Size]) -> Bool {
  clause.options.any(option => option.categories.count() == category_counts[option.field])
}
