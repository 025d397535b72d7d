import ./forms { max_count }
import ./rule_file

fn survey_of(language: Str, rules: Str) -> Survey {
  parsed = rule_file.parse("[{language}]\n{rules}")
  Survey.of(Versions { before: old_choice.load(language), after: parsed[language] })
}

test "the old module's divisors widen the range too" {
  survey = survey_of("ru", "one: n % 3 = 1\nmany: otherwise")
  expect survey.cover == Cover { period: 300, ranges: [Range { low: 0, high: 299 }] }
}

test "the old module's threshold widens the range too" {
  survey = survey_of("cs", "few: otherwise")
  expect survey.first_change(:other, :few) == 0 and survey.first_change(:few, :few) == 2
}

test "a change is found at its smallest count" {
  survey = survey_of("pl", "one: n = 1\nfew: n % 10 = 2..4 and n != 12..14\nmany: otherwise")
  expect survey.first_change(:one, :many) == 21
  expect survey.first_change(:many, :few) == 112
  expect survey.first_change(:few, :many) is none
}

test "a form that needs two divisors to line up is found" {
  survey = survey_of("xx", "two: n % 97 = 96 and n % 101 = 100 and n > 9796\nother: otherwise")
  expect survey.first_with(:two) == 19_593 and survey.first_with(:one) is none
}

test "a form that only the largest count selects is found" {
  survey = survey_of("en", "many: n > {max_count - 1}\nother: otherwise")
  expect survey.first_with(:many) == max_count
  expect survey.first_change(:other, :many) == max_count
  expect survey.highest() == max_count
}

test "a rule isn't selected if it's impossible or hidden" {
  rules = [
    "one: n % 10 = 1",
    "two: n % 100 = 21",
    "few: n % 10 = 10",
    "many: n % 4 = 1 and n % 6 = 2",
    "other: otherwise",
    "zero: n = 0",
  ]

  survey = survey_of("xx", rules.join("\n"))
  for position in 0..6 {
    expect survey.is_rule_selected(position) == (position is 0 | 4)
  }
}
