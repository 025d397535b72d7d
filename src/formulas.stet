// The formula in a PO file's Plural-Forms, which gives each count a slot. It means what it would in
// C: a condition gives 1 or 0, and any number but 0 is true.
import ./forms { Count, Divisor, Form, Range, max_count }
import ./patterns { Pattern }
import ./tables { Relation, Rule, Table }

// An operator comes before any that its symbol starts with, so a parser can try them in order.
pub table Operator | symbol: Str {
  equal            | "=="
  not_equal        | "!="
  at_most          | "<="
  at_least         | ">="
  below            | "<"
  above            | ">"
}

// For example, `n % 100 >= 12`. Without a divisor, it looks at the count itself.
pub data Comparison { divisor: Divisor?, operator: Operator, number: Count }

fn Comparison.holds(self, count: Count) -> Bool {
  value = if @divisor is some(divisor) { count % divisor } else { count }
  match @operator {
    :equal => value == @number
    :not_equal => value != @number
    :at_most => value <= @number
    :at_least => value >= @number
    :below => value < @number
    :above => value > @number
  }
}

pub data Branch { condition: Formula, outcome: Formula }

// Chains of `&&`, `||` and `?:` are lists, so that a long one needs no deep recursion.
pub type Formula =
  | number(Count)
  | compare(Comparison)
  | negate(Formula)
  | all_of(List<Formula>)
  | any_of(List<Formula>)
  | choose(branches: List<Branch>, fallback: Formula)

fn truth(is_true: Bool) -> Count {
  if is_true { 1 } else { 0 }
}

pub fn Formula.value(self, count: Count) -> Count {
  match self {
    :number(number) => number
    :compare(comparison) => truth(comparison.holds(count))
    :negate(part) => truth(part.value(count) == 0)
    :all_of(parts) => truth(parts.all(part => part.value(count) != 0))
    :any_of(parts) => truth(parts.any(part => part.value(count) != 0))
    :choose(branches, fallback) => {
      for branch in branches {
        if branch.condition.value(count) != 0 { return branch.outcome.value(count) }
      }

      fallback.value(count)
    }
  }
}

pub fn Formula.comparisons(self) -> List<Comparison> {
  match self {
    :number(_) => []
    :compare(comparison) => [comparison]
    :negate(part) => part.comparisons()
    :all_of(parts) | :any_of(parts) => parts.flat_map(part => part.comparisons())
    :choose(branches, fallback) => branches.flat_map(
      branch => branch.condition.comparisons() + branch.outcome.comparisons()
    ) + fallback.comparisons()
  }
}

// Returns the thresholds and divisors that the formula looks at.
pub fn Formula.pattern(self) -> Pattern {
  comparisons = @comparisons()
  numbers = comparisons.filter(used => used.divisor is none).map(used => used.number)
  Pattern {
    thresholds: numbers + numbers.filter_map(number => number.checked_add(1)),
    divisors: comparisons.filter_map(used => used.divisor),
  }
}

fn all_of(take parts: List<Formula>) -> Formula {
  if parts.size == 1 { parts[0] } else { :all_of(parts) }
}

fn any_of(take parts: List<Formula>) -> Formula {
  if parts.size == 1 { parts[0] } else { :any_of(parts) }
}

fn choose(take branches: List<Branch>, take fallback: Formula) -> Formula {
  if branches.is_empty() { fallback } else { :choose(branches, fallback) }
}

fn compare(divisor: Divisor?, operator: Operator, number: Count) -> Formula {
  :compare(Comparison { divisor, operator, number })
}

fn inside(divisor: Divisor?, range: Range) -> Formula {
  if range.low == range.high { return compare(divisor, :equal, range.low) }
  if range.high == max_count { return compare(divisor, :at_least, range.low) }
  if range.low == 0 { return compare(divisor, :at_most, range.high) }
  :all_of([compare(divisor, :at_least, range.low), compare(divisor, :at_most, range.high)])
}

fn outside(divisor: Divisor?, range: Range) -> Formula {
  if range.low == range.high { return compare(divisor, :not_equal, range.low) }
  if range.high == max_count { return compare(divisor, :below, range.low) }
  if range.low == 0 { return compare(divisor, :above, range.high) }
  :any_of([compare(divisor, :below, range.low), compare(divisor, :above, range.high)])
}

fn of_relation(relation: Relation) -> Formula {
  if relation.is_negated {
    all_of(relation.ranges.map(range => outside(relation.divisor, range)))
  } else {
    any_of(relation.ranges.map(range => inside(relation.divisor, range)))
  }
}

fn of_alternative(relations: [Relation]) -> Formula {
  all_of(relations.map(relation => of_relation(relation)))
}

fn of_rule(rule: Rule) -> Formula {
  any_of(rule.alternatives.map(relations => of_alternative(relations)))
}

// Returns a formula that gives each count the position of its form in `slots`, which has to have
// every form that a count selects.
pub fn Formula.of(rules: Table, slots: [Form]) -> Formula {
  if slots.size == 1 { return :number(0) }

  var branches = List<Branch>()
  for rule in rules.rules {
    if slots.find(rule.form) is some(slot) {
      branches.push(Branch { condition: of_rule(rule), outcome: :number(slot) })
    }

    if rule.is_otherwise() { break }
  }

  // Every count takes some branch, so the last one needs no test.
  last = branches.pop() else panic("the form that 0 selects has a slot")
  choose(branches, last.outcome)
}
