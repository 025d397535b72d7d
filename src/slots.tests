import ./forms { max_count }
import ./model { ModelLanguage }

fn slots_for(rules: Str) -> List<Slot> { slots_of(model.table_of(rules)) }

test "slots are in the forms' order, and leave out a form that no count selects" {
  expect slots_for("other: n > 1\nfew: n = 5\nzero: n = 0\none: otherwise") == [
    Slot { form: :zero, examples: [0] },
    Slot { form: :one, examples: [1] },
    Slot { form: :other, examples: [2, 3, 4] },
  ]
}

test "examples go on past the first period" {
  expect slots_for("one: n < 2\nmany: n % 1000000 = 0\nother: otherwise")[..2] == [
    Slot { form: :one, examples: [0, 1] },
    Slot { form: :many, examples: [1_000_000, 2_000_000, 3_000_000] },
  ]
}

test "a later period comes before a far threshold" {
  expect slots_for("few: n % 10 = 3 and n < 20 or n >= 5000000000000\nother: otherwise")[0].examples
    == [3, 13, 5_000_000_000_000]
}

test "examples stop at the largest count" {
  expect slots_for("few: n % 10 = 7 and n > {max_count - 15}\nother: otherwise")[0].examples
    == [max_count - 10, max_count]
}

test "slots agree with trying every count" (language: ModelLanguage) {
  expect slots_for(language.rule_lines()).map(slot => (slot.form, slot.examples))
    == language.slots()
}
