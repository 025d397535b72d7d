test "a text is found by language, message and form" {
  catalog = parse("[en]\nshop.coins.one = %d = #1 \n[fr]\nlives.other=%d vies\n[ja]")
  expect catalog.names == ["shop.coins", "lives"]
  expect catalog.languages() == ["en", "fr", "ja"]
  expect catalog.text("en", "shop.coins", :one) == "%d = #1"
  expect catalog.text("fr", "lives", :other) == "%d vies"
  expect catalog.text("fr", "lives", :one) is none
  expect catalog.text("en", "lives", :other) is none
  expect catalog.text("de", "lives", :other) is none
}

test "a text that shows nothing is missing, but its message still counts" {
  blank =
    each("", " \t", "\u{a0}", "\u{3000}", "\u{200b}", "\u{200f} \u{ad}", "\u{feff}", "\u{2800}")
  catalog = parse("[ar]\ncoins.one ={blank}")
  expect catalog.text("ar", "coins", :one) is none
  expect catalog.names == ["coins"]
}

test "a text of only blank symbols or layout controls is missing" {
  blank = each("\u{fffc}", "\u{fff9}\u{fffa}\u{fffb}", "\u{1d159}", "\u{13441}", "\u{16fe4}")
  expect parse("[en]\ncoins.one = {blank}").text("en", "coins", :one) is none
}

test "a regional language borrows just the texts that it lacks" {
  own = each("", "[en-GB]", "[en-GB]\na.one =", "[en-GB]\na.one = \u{200b}", "[en-GB]\na.two = c")
  expect parse("[en]\na.one = color\n{own}").text("en-GB", "a", :one) == "color"
  expect parse("[en-GB]\na.one = colour\n[en]\na.one = color").text("en-GB", "a", :one) == "colour"
}

test "nothing is borrowed but the base's own visible text for that message and form" {
  catalog =
    parse("[en]\na.one = a\n[en-GB]\na.two = b\nb.one = c\na.few = \u{a0}\n[en-US]\na.many = d")
  expect catalog.text("en-GB-US", "a", :two) == "b"
  expect catalog.text("en-GB-US", "a", each(Form.one, :few, :many)) is none
  expect catalog.text(each("en", "en_GB", "en-gb", "EN-GB"), "a", :two) is none
}

test "a line that can't be read is refused" {
  line = each("coins.one", "coins = a", ".one = a", "my coins.one = a", "coins.several = a")
  expect parse("[en]\n{line}") fails Mistake { line_number: 2, .. }
}

test "a form can't be given twice" {
  expect parse("[en]\ncoins.one = a\ncoins.one = b") fails Mistake { line_number: 3, .. }
}

test "the first mistake is the one that's reported" {
  later = each("[en]", "[fr", "lives.one = \x1b")
  expect parse("[en]\ncoins.one = a\n{each("coins", "coins.one = b")}\n{later}") fails Mistake {
    line_number: 3,
    ..,
  }

  expect parse("[en]\n{later}") fails Mistake { line_number: 2, .. }
}

test "a file with no messages is refused" { expect parse(each("", "[en]")) fails Mistake { .. } }

// Few of each, so that lines often name the same thing. Some differ only by case or by a suffix.
table Code | text: Str   | base: Str? {
  pt       | "pt"        | none
  brazil   | "pt-BR"     | "pt"
  upper    | "PT"        | none
  lower    | "pt-br"     | none
  nested   | "pt-BR_076" | "pt-BR"
}

table Name | text: Str {
  coins    | "coins"
  upper    | "Coins"
  dotted   | "coins.one"
  shop     | "shop.coins"
}

table Space | text: Str {
  nothing   | ""
  blank     | " "
  mixed     | "\t "
}

table Wording | text: Str            | shows: Bool {
  empty       | ""                   | false
  unseen      | "\u{a0}\u{200f}"     | false
  plain       | "%d coins"           | true
  punctuated  | "# [a.one] = %d = b" | true
  japanese    | "枚"                 | true
  marked      | "\u{200f}عملة\u{a0}" | true
}

data ModelLine { code: Code, name: Name, form: Form, wording: Wording, space: Space }

fn ModelLine.written(self) -> Text {
  space = @space.text
  "{space}{@name.text}.{@form.name}{space}={space}{@wording.text}{space}\n"
}

test "a language has just the texts that are written for it or its base" (lines: List<ModelLine>) {
  var file = ""
  for code in Code.all {
    file += "[{code.text}]\n# coins.one = a comment\n"
    for line in lines.filter(line => line.code == code) { file += line.written() }
  }

  places = Set.of(lines.map(line => (line.code, line.name, line.form)))
  if lines.is_empty() or places.size < lines.size {
    expect parse(file) fails Mistake { .. }
    return
  }

  catalog = parse(file)
  expect catalog.names.sorted() == Set.of(lines.map(line => "{line.name.text}")).keys().sorted()
  for name in Name.all {
    named = lines.filter(line => line.name == name)
    wordings = Set.of(named.filter(line => line.wording.shows).map(line => Text(line.wording.text)))
    expect catalog.wordings().get(name.text) == if named.is_empty() { none } else { some(wordings) }
  }

  for code in Code.all {
    for name in Name.all {
      for form in Form.all {
        shown = lines.filter(line => line.name == name and line.form == form and line.wording.shows)
        own = shown.first_where(line => line.code == code)?.wording.text
        lent = shown.first_where(line => code.base == line.code.text)?.wording.text
        expect catalog.text(code.text, name.text, form) == (own else lent)
      }
    }
  }
}
