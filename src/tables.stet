// A language's rule table, and how it selects a form for a count.
import ./forms { Count, Divisor, Form, Range }

// One comparison, such as `n % 100 != 12..14`. Without a divisor, it looks at the count itself.
pub data Relation { divisor: Divisor?, ranges: List<Range>, is_negated: Bool = false }

pub fn Relation.holds(self, count: Count) -> Bool {
  value = if @divisor is some(divisor) { count % divisor } else { count }
  @ranges.any(range => range.has(value)) != @is_negated
}

// A rule matches if all the relations in one of its alternatives hold. So `otherwise` is written
// as an alternative that has no relations.
pub data Rule { form: Form, alternatives: List<List<Relation>>, line_number: Int }

pub fn Rule.matches(self, count: Count) -> Bool {
  @alternatives.any(relations => relations.all(relation => relation.holds(count)))
}

fn Rule.is_otherwise(self) -> Bool { @alternatives.any(relations => relations.is_empty()) }

pub type Table { pub readonly rules: List<Rule> }
  // No count is left without a form.
  claim every count: Count { @rules.any(rule => rule.matches(count)) }

// Returns none if there's no `otherwise` rule.
pub fn Table.of(take rules: List<Rule>) -> Table? {
  claim (result is not none) == (old rules).any(rule => rule.is_otherwise())
  claim if result is some(made) { made.rules == old rules }

  if not rules.any(rule => rule.is_otherwise()) { return none }
  Table { rules }
}

// Returns the position of the first rule that matches.
pub fn Table.select(self, count: Count) -> Size {
  claim never panics
  claim result < @rules.size and @rules[result].matches(count)
  claim every earlier in 0..result { not @rules[earlier].matches(count) }

  @rules.find_where(rule => rule.matches(count)) else panic("a table has an `otherwise` rule")
}

pub fn Table.form(self, count: Count) -> Form {
  claim never panics

  @rules[@select(count)].form
}
