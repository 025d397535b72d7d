// The formula in a PO file's Plural-Forms, which gives each count a slot. It means what it would in
// C: a condition gives 1 or 0, and any number but 0 is true.
import ./forms { Count, Divisor, Form, Range, max_count }
import ./patterns { Pattern }
import ./tables { Relation, Rule, Table }

// An operator comes before any that its symbol starts with, so a parser can try them in order.
pub table Operator | symbol: Str {
  equal            | "=="
  not_equal        | "!="
  at_most          | "<="
  at_least         | ">="
  below            | "<"
  above            | ">"
}

// For example, `n % 100 >= 12`. Without a divisor, it looks at the count itself.
pub data Comparison { divisor: Divisor?, operator: Operator, number: Count }

fn Comparison.holds(self, count: Count) -> Bool {
  value = if @divisor is some(divisor) { count % divisor } else { count }
  match @operator {
    :equal => value == @number
    :not_equal => value != @number
    :at_most => value <= @number
    :at_least => value >= @number
    :below => value < @number
    :above => value > @number
  }
}

pub data Branch { condition: Formula, outcome: Formula }

// Chains of `&&`, `||` and `?:` are lists, so that a long one needs no deep recursion.
pub type Formula =
  | number(Count)
  | compare(Comparison)
  | negate(Formula)
  | all_of(List<Formula>)
  | any_of(List<Formula>)
  | choose(branches: List<Branch>, fallback: Formula)

fn truth(is_true: Bool) -> Count {
  if is_true { 1 } else { 0 }
}

pub fn Formula.value(self, count: Count) -> Count {
  match self {
    :number(number) => number
    :compare(comparison) => truth(comparison.holds(count))
    :negate(part) => truth(part.value(count) == 0)
    :all_of(parts) => truth(parts.all(part => part.value(count) != 0))
    :any_of(parts) => truth(parts.any(part => part.value(count) != 0))
    :choose(branches, fallback) => {
      taken = branches.find_where(branch => branch.condition.value(count) != 0)
      if taken is some(at) { branches[at].outcome.value(count) } else { fallback.value(count) }
    }
  }
}

spec fn Formula.uses(self, comparison: Comparison) -> Bool {
  match self {
    :number(_) => false
    :compare(own) => own == comparison
    :negate(part) => part.uses(comparison)
    :all_of(parts) | :any_of(parts) => parts.any(part => part.uses(comparison))
    :choose(branches, fallback) => branches.any(
      branch => branch.condition.uses(comparison) or branch.outcome.uses(comparison)
    ) or fallback.uses(comparison)
  }
}

fn Formula.add_comparisons(self, edit found: List<Comparison>) {
  claim every used: Comparison {
    if (old found).has(used) or @uses(used) { found.has(used) }
  }

  match self {
    :number(_) => {}
    :compare(comparison) => found.push(comparison)
    :negate(part) => part.add_comparisons(edit found)
    :all_of(parts) | :any_of(parts) => for part in parts { part.add_comparisons(edit found) }
    :choose(branches, fallback) => {
      for branch in branches {
        branch.condition.add_comparisons(edit found)
        branch.outcome.add_comparisons(edit found)
      }

      fallback.add_comparisons(edit found)
    }
  }
}

pub fn Formula.comparisons(self) -> List<Comparison> {
  var found = List<Comparison>()
  @add_comparisons(edit found)
  found
}

proof fn values_are_alike(formula: Formula, a: Count, b: Count) {
  require every used: Comparison {
    if formula.uses(used) { used.holds(a) == used.holds(b) }
  }

  claim formula.value(a) == formula.value(b)

  match formula {
    :number(_) | :compare(_) => {}
    :negate(part) => values_are_alike(part, a, b)
    :all_of(parts) | :any_of(parts) => {
      prove every part in parts { part.value(a) == part.value(b) } by {
        values_are_alike(part, a, b)
      }
    }
    :choose(branches, fallback) => {
      prove every branch in branches {
        branch.condition.value(a) == branch.condition.value(b)
          and branch.outcome.value(a) == branch.outcome.value(b)
      } by {
        values_are_alike(branch.condition, a, b)
        values_are_alike(branch.outcome, a, b)
      }

      values_are_alike(fallback, a, b)
    }
  }
}

// Returns the thresholds and divisors that the formula looks at.
pub fn Formula.pattern(self) -> Pattern {
  claim every a: Count {
    every b: Count {
      if result.are_alike(a, b) { @value(a) == @value(b) }
    }
  }

  comparisons = @comparisons()
  numbers = comparisons.filter(used => used.divisor is none).map(used => used.number)
  pattern = Pattern {
    thresholds: numbers + numbers.filter_map(number => number.checked_add(1)),
    divisors: comparisons.filter_map(used => used.divisor),
  }

  prove every a: Count {
    every b: Count {
      if pattern.are_alike(a, b) { @value(a) == @value(b) }
    }
  } by {
    if pattern.are_alike(a, b) { values_are_alike(self, a, b) }
  }

  pattern
}

fn all_of(take parts: List<Formula>) -> Formula {
  if parts.size == 1 { parts[0] } else { :all_of(parts) }
}

fn any_of(take parts: List<Formula>) -> Formula {
  if parts.size == 1 { parts[0] } else { :any_of(parts) }
}

fn choose(take branches: List<Branch>, take fallback: Formula) -> Formula {
  if branches.is_empty() { fallback } else { :choose(branches, fallback) }
}

fn compare(divisor: Divisor?, operator: Operator, number: Count) -> Formula {
  :compare(Comparison { divisor, operator, number })
}

spec fn remainder(count: Count, divisor: Divisor?) -> Int {
  if divisor is some(by) { count % by } else { count }
}

fn inside(divisor: Divisor?, range: Range) -> Formula {
  claim every count: Count {
    (result.value(count) != 0) == range.has(remainder(count, divisor))
  }

  if range.low == range.high { return compare(divisor, :equal, range.low) }
  if range.high == max_count { return compare(divisor, :at_least, range.low) }
  if range.low == 0 { return compare(divisor, :at_most, range.high) }
  :all_of([compare(divisor, :at_least, range.low), compare(divisor, :at_most, range.high)])
}

fn outside(divisor: Divisor?, range: Range) -> Formula {
  claim every count: Count {
    (result.value(count) != 0) == not range.has(remainder(count, divisor))
  }

  if range.low == range.high { return compare(divisor, :not_equal, range.low) }
  if range.high == max_count { return compare(divisor, :below, range.low) }
  if range.low == 0 { return compare(divisor, :above, range.high) }
  :any_of([compare(divisor, :below, range.low), compare(divisor, :above, range.high)])
}

fn of_relation(relation: Relation) -> Formula {
  claim every count: Count { (result.value(count) != 0) == relation.holds(count) }

  if relation.is_negated {
    all_of(relation.ranges.map(range => outside(relation.divisor, range)))
  } else {
    any_of(relation.ranges.map(range => inside(relation.divisor, range)))
  }
}

fn of_alternative(relations: [Relation]) -> Formula {
  claim every count: Count {
    (result.value(count) != 0) == relations.all(relation => relation.holds(count))
  }

  all_of(relations.map(relation => of_relation(relation)))
}

fn of_rule(rule: Rule) -> Formula {
  claim every count: Count { (result.value(count) != 0) == rule.matches(count) }

  any_of(rule.alternatives.map(relations => of_alternative(relations)))
}

spec fn outcome_in(branches: [Branch], count: Count) -> Int? {
  at = try branches.find_where(branch => branch.condition.value(count) != 0)
  branches[at].outcome.value(count)
}

// Returns a formula that gives each count the position of its form in `slots`.
pub fn Formula.of(rules: Table, slots: [Form]) -> Formula {
  proved require every count: Count { slots.has(rules.form(count)) }
  claim every count: Count { slots.find(rules.form(count)) == result.value(count) }

  if slots.size == 1 { return :number(0) }

  var branches = List<Branch>()
  for at, rule in rules.rules {
    invariant every count: Count {
      outcome_in(branches, count)
        == if rules.select(count) < at { slots.find(rules.form(count)) } else { none }
    }

    if slots.find(rule.form) is some(slot) {
      branches.push(Branch { condition: of_rule(rule), outcome: :number(slot) })
    }

    if rule.is_otherwise() { break }
  }

  // Every count takes some branch, so the last one needs no test.
  prove every count: Count { outcome_in(branches, count) == slots.find(rules.form(count)) }
  last = branches.pop() else panic("the form that 0 selects has a slot")
  choose(branches, last.outcome)
}
