test "a text is found by language, message and form" {
  catalog = parse("[en]\nshop.coins.one = %d = #1 \n[fr]\nlives.other=%d vies\n[ja]")
  expect catalog.names == ["shop.coins", "lives"]
  expect catalog.languages() == ["en", "fr", "ja"]
  expect catalog.text("en", "shop.coins", :one) == "%d = #1"
  expect catalog.text("fr", "lives", :other) == "%d vies"
  expect catalog.text("fr", "lives", :one) is none
  expect catalog.text("en", "lives", :other) is none
  expect catalog.text("de", "lives", :other) is none
}

test "a text that shows nothing is missing, but its message still counts" {
  blank = each("", " \t", "\u{a0}", "\u{3000}", "\u{200b}", "\u{200f} \u{ad}", "\u{feff}")
  catalog = parse("[ar]\ncoins.one ={blank}")
  expect catalog.text("ar", "coins", :one) is none
  expect catalog.names == ["coins"]
}

test "a line that can't be read is refused" {
  line = each("coins.one", "coins = a", ".one = a", "my coins.one = a", "coins.several = a")
  expect parse("[en]\n{line}") fails Mistake { line_number: 2, .. }
}

test "a form can't be given twice" {
  expect parse("[en]\ncoins.one = a\ncoins.one = b") fails Mistake { line_number: 3, .. }
}

test "a file with no messages is refused" { expect parse(each("", "[en]")) fails Mistake { .. } }
