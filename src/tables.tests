import ./forms { max_count }

fn between(low: Count, high: Count, divisor: Divisor? = none) -> Relation {
  Relation { divisor, ranges: [Range { low, high }] }
}

fn rule(form: Form, take alternatives: List<List<Relation>>) -> Rule {
  Rule { form, alternatives, line_number: 1 }
}

fn forms_for(take rules: List<Rule>, counts: [Count]) -> List<Form> {
  made = Table.of(rules) else panic("the test's table has no `otherwise`")
  counts.map(count => made.form(count))
}

test "all the relations of an alternative have to hold" {
  not_teens = Relation { ..between(12, 14, 100), is_negated: true }
  rules = [rule(:few, [[between(2, 4, 10), not_teens]]), rule(:many, [[]])]
  expect forms_for(rules, [1, 2, 4, 5, 12, 22, 114, max_count])
    == [:many, :few, :few, :many, :many, :few, :many, :many]
}

test "one alternative is enough" {
  rules = [rule(:one, [[between(1, 1)], [between(7, 7, 10)]]), rule(:other, [[]])]
  expect forms_for(rules, [1, 11, 17]) == [:one, :other, :one]
}

test "the first rule that matches wins" {
  rules = [rule(:one, [[between(0, 1)]]), rule(:zero, [[between(0, 0)]]), rule(:other, [[]])]
  expect forms_for(rules, [0]) == [:one]
}

test "a table needs an `otherwise` rule" {
  expect Table.of([]) is none
  expect Table.of([rule(:one, [[between(1, 1)]])]) is none
}

test "a table declares its divisors, and a threshold at each end of a plain range" {
  rules = [
    rule(:few, [[between(2, 4), between(1, 1, 10)], [between(9, max_count)]]),
    rule(:other, [[]]),
  ]

  expect Table.of(rules)?.pattern() == Pattern { thresholds: [2, 5, 9], divisors: [10] }
}
