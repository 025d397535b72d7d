import ./forms { max_count }

const known_languages: List<Text> = ["ar", "cs", "de", "en", "fr", "ja", "pl", "ru"]

test "each declaration in the old module is true of its code" {
  language = each(known_languages)
  choice = load(language) else panic("the old module knows {language}")
  counts = counts_from(0, 200_000) + counts_from(max_count - 999, 1000)
  expect counts.map(count => choice.form(count)) == Legacy.choose(language, counts)
}

test "each declaration holds at any count" (counts: List<Count>) {
  for language in known_languages {
    choice = load(language) else panic("the old module knows {language}")
    expect counts.map(count => choice.form(count)) == Legacy.choose(language, counts)
  }
}

const old_source: [u8] = embed "../legacy/plural.c"
const not_digits = ascii_set_where(byte => byte is not '0'..='9')

// An exception at a far count is too rare to draw, but its number is likely to be in the source.
test "each declaration holds around the numbers in the old module's source" {
  source = old_source.utf8() else panic("the source is UTF-8")
  numbers = Set.of(source.split_in(not_digits).filter_map(word => word.to_int())).keys()
  expect numbers.has(14) and numbers.has(100)

  var counts = List<Count>()
  for number in numbers {
    for times in 1..=3 {
      for offset in numbers + [-1] {
        nearby = number.checked_mul(times)?.checked_add(offset) else continue
        if nearby >= 0 { counts.push(nearby) }
      }
    }
  }

  for language in known_languages {
    choice = load(language) else panic("the old module knows {language}")
    expect counts.map(count => choice.form(count)) == Legacy.choose(language, counts)
  }
}

test "the tests above have every two-letter language that the old module knows" {
  letters = "abcdefghijklmnopqrstuvwxyz".char_list()
  codes = letters.flat_map(first => letters.map(second => "{first}{second}"))
  expect codes.filter(code => Legacy.declaration(code) is not none) == known_languages
}

test "a language that the old module doesn't know has no old choice" { expect load("sl") is none }

test "a threshold that's too low is caught" {
  Legacy.declaration.answer_next(Declaration { threshold: 4, divisors: [] })
  expect load("cs") fails WrongDeclaration { count: 5 }
}

test "a divisor that was left out is caught" {
  Legacy.declaration.answer_next(Declaration { threshold: 0, divisors: [10] })
  expect load("ru") fails WrongDeclaration { count: 11 }
}
