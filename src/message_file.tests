import ./wording

test "a text is found by language, message and form" {
  catalog = parse("[en]\nshop.coins.one = %d = #1 \n[fr]\nlives.other=%d vies\n[ja]")
  expect catalog.names == ["shop.coins", "lives"]
  expect catalog.languages() == ["en", "fr", "ja"]
  expect catalog.text("en", "shop.coins", :one) == "%d = #1"
  expect catalog.text("fr", "lives", :other) == "%d vies"
  expect catalog.text("fr", "lives", :one) is none
  expect catalog.text("en", "lives", :other) is none
  expect catalog.text("de", "lives", :other) is none
}

test "a line that can't be read is refused" {
  line = each("coins.one", "coins = a", ".one = a", "my coins.one = a", "coins.several = a")
  expect parse("[en]\n{line}") fails Mistake { line_number: 2, .. }
}

test "a form can't be given twice" {
  expect parse("[en]\ncoins.one = a\ncoins.one = b") fails Mistake { line_number: 3, .. }
}

test "the first mistake is the one that's reported" {
  later = each("[en]", "[fr", "lives.one = \x1b")
  expect parse("[en]\ncoins.one = a\n{each("coins", "coins.one = b")}\n{later}") fails Mistake {
    line_number: 3,
    ..,
  }

  expect parse("[en]\n{later}") fails Mistake { line_number: 2, .. }
}

test "a file with no messages is refused" { expect parse(each("", "[en]")) fails Mistake { .. } }

// Few of each, so that lines often name the same thing. Some differ only by case or by a suffix.
table Code | text: Str   | base: Str? {
  pt       | "pt"        | none
  brazil   | "pt-BR"     | "pt"
  upper    | "PT"        | none
  lower    | "pt-br"     | none
  nested   | "pt-BR_076" | "pt-BR"
}

table Name | text: Str {
  coins    | "coins"
  upper    | "Coins"
  dotted   | "coins.one"
  shop     | "shop.coins"
}

table Space | text: Str {
  nothing   | ""
  blank     | " "
  mixed     | "\t "
}

table Wording | text: Str            | shows: Bool {
  empty       | ""                   | false
  unseen      | "\u{a0}\u{200f}"     | false
  plain       | "%d coins"           | true
  punctuated  | "# [a.one] = %d = b" | true
  japanese    | "枚"                 | true
  marked      | "\u{200f}عملة\u{a0}" | true
}

data ModelLine { code: Code, name: Name, form: Form, wording: Wording, space: Space }

fn ModelLine.written(self) -> Text {
  space = @space.text
  "{space}{@name.text}.{@form.name}{space}={space}{@wording.text}{space}\n"
}

test "a language has just the texts that are written for it or its base" (lines: List<ModelLine>) {
  var file = ""
  for code in Code.all {
    file += "[{code.text}]\n# coins.one = a comment\n"
    for line in lines.filter(line => line.code == code) { file += line.written() }
  }

  places = Set.of(lines.map(line => (line.code, line.name, line.form)))
  if lines.is_empty() or places.size < lines.size {
    expect parse(file) fails Mistake { .. }
    return
  }

  catalog = parse(file)
  expect catalog.names.sorted() == Set.of(lines.map(line => "{line.name.text}")).keys().sorted()
  for name in Name.all {
    named = lines.filter(line => line.name == name)
    wordings = Set.of(named.filter(line => line.wording.shows).map(line => Text(line.wording.text)))
    expect wording.of(catalog).get(name.text)
      == if named.is_empty() { none } else { some(wordings) }
  }

  for code in Code.all {
    for name in Name.all {
      for form in Form.all {
        shown = lines.filter(line => line.name == name and line.form == form and line.wording.shows)
        own = shown.first_where(line => line.code == code)?.wording.text
        lent = shown.first_where(line => code.base == line.code.text)?.wording.text
        expect catalog.text(code.text, name.text, form) == (own else lent)
      }
    }
  }
}
