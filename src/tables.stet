// A language's rule table, and how it selects a form for a count.
import ./forms { Count, Divisor, Form, Range, max_count }
import ./patterns { Pattern }

// One comparison, such as `n % 100 != 12..14`. Without a divisor, it looks at the count itself.
pub data Relation { divisor: Divisor?, ranges: List<Range>, is_negated: Bool = false }

pub fn Relation.holds(self, count: Count) -> Bool {
  value = if @divisor is some(divisor) { count % divisor } else { count }
  @ranges.any(range => range.has(value)) != @is_negated
}

// A rule matches if all the relations in one of its alternatives hold. So `otherwise` is written
// as an alternative that has no relations.
pub data Rule { form: Form, alternatives: List<List<Relation>>, line_number: Int }

pub fn Rule.matches(self, count: Count) -> Bool {
  @alternatives.any(relations => relations.all(relation => relation.holds(count)))
}

pub fn Rule.is_otherwise(self) -> Bool { @alternatives.any(relations => relations.is_empty()) }

pub type Table { pub readonly rules: List<Rule> }
  claim @rules.any(rule => rule.is_otherwise())

  // No count is left without a form.
  claim every count: Count { @rules.any(rule => rule.matches(count)) }

// Returns none if there's no `otherwise` rule.
pub fn Table.of(take rules: List<Rule>) -> Table? {
  claim (result is not none) == (old rules).any(rule => rule.is_otherwise())
  claim if result is some(made) { made.rules == old rules }

  if not rules.any(rule => rule.is_otherwise()) { return none }
  Table { rules }
}

// Returns the position of the first rule that matches.
pub fn Table.select(self, count: Count) -> Size {
  claim never panics
  claim result < @rules.size and @rules[result].matches(count)
  claim every earlier in 0..result { not @rules[earlier].matches(count) }

  @rules.find_where(rule => rule.matches(count)) else panic("a table has an `otherwise` rule")
}

pub fn Table.form(self, count: Count) -> Form {
  claim never panics
  claim every at, rule in @rules {
    if rule.matches(count) and not @rules[..at].any(earlier => earlier.matches(count)) {
      result == rule.form
    }
  }

  @rules[@select(count)].form
}

// A form is needed, and so are its texts, if some count selects it.
pub spec fn Table.needs(self, form: Form) -> Bool {
  any count: Count { @form(count) == form }
}

fn Relation.thresholds(self) -> List<Count> {
  if @divisor is not none { return [] }
  @ranges.map(range => range.low) + @ranges.filter_map(range => range.high.checked_add(1))
}

// Whether the pattern has all that the relation looks at.
spec fn Relation.is_declared_in(self, pattern: Pattern) -> Bool {
  if @divisor is some(divisor) { return pattern.divisors.has(divisor) }
  every range in @ranges {
    pattern.thresholds.has(range.low)
      and (range.high == max_count or pattern.thresholds.has(range.high + 1))
  }
}

fn pattern_of(relations: [Relation]) -> Pattern {
  claim every relation in relations { relation.is_declared_in(result) }

  Pattern {
    thresholds: relations.flat_map(relation => relation.thresholds()),
    divisors: relations.filter_map(relation => relation.divisor),
  }
}

spec fn Rule.is_declared_in(self, pattern: Pattern) -> Bool {
  every relations in @alternatives {
    every relation in relations { relation.is_declared_in(pattern) }
  }
}

proof fn rule_matches_alike(rule: Rule, pattern: Pattern, a: Count, b: Count) {
  require rule.is_declared_in(pattern), pattern.are_alike(a, b)
  claim rule.matches(a) == rule.matches(b)
}

proof fn table_selects_alike(rule_table: Table, pattern: Pattern, a: Count, b: Count) {
  require every rule in rule_table.rules { rule.is_declared_in(pattern) }
  require pattern.are_alike(a, b)
  claim rule_table.select(a) == rule_table.select(b)

  prove every rule in rule_table.rules { rule.matches(a) == rule.matches(b) } by {
    rule_matches_alike(rule, pattern, a, b)
  }
}

// The most comparisons that it takes to select a form: one for each number or range in the rules.
pub fn Table.comparisons(self) -> Int {
  @rules.sum(rule => rule.alternatives.sum(relations => relations.sum(used => used.ranges.size)))
}

// Returns the thresholds and divisors that the rules declare.
pub fn Table.pattern(self) -> Pattern {
  claim every a: Count {
    every b: Count {
      if result.are_alike(a, b) { @select(a) == @select(b) }
    }
  }

  pattern = pattern_of(@rules.flat_map(rule => rule.alternatives.flat_map(relations => relations)))
  prove every rule in @rules { rule.is_declared_in(pattern) }
  prove every a: Count {
    every b: Count {
      if pattern.are_alike(a, b) { @select(a) == @select(b) }
    }
  } by {
    if pattern.are_alike(a, b) { table_selects_alike(self, pattern, a, b) }
  }

  pattern
}
