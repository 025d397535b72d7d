import ./forms { max_count }

test "each declaration in the old module is true of its code" {
  language = each("ar", "cs", "de", "en", "fr", "ja", "pl", "ru")
  choice = load(language) else panic("the old module knows {language}")
  counts = counts_from(0, 200_000) + counts_from(max_count - 999, 1000)
  expect counts.map(count => choice.form(count)) == Legacy.choose(language, counts)
}

test "a language that the old module doesn't know has no old choice" { expect load("sl") is none }

test "a threshold that's too low is caught" {
  Legacy.declaration.answer_next(Declaration { threshold: 4, divisors: [] })
  expect load("cs") fails WrongDeclaration { count: 5 }
}

test "a divisor that was left out is caught" {
  Legacy.declaration.answer_next(Declaration { threshold: 0, divisors: [10] })
  expect load("ru") fails WrongDeclaration { count: 11 }
}
