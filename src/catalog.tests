import ./message_file { parse }

test "a text that shows nothing is missing, but its message still counts" {
  blank =
    each("", " \t", "\u{a0}", "\u{3000}", "\u{200b}", "\u{200f} \u{ad}", "\u{feff}", "\u{2800}")
  catalog = parse("[ar]\ncoins.one ={blank}")
  expect catalog.text("ar", "coins", :one) is none
  expect catalog.names == ["coins"]
}

test "a text of only blank symbols or layout controls is missing" {
  blank = each("\u{fffc}", "\u{fff9}\u{fffa}\u{fffb}", "\u{1d159}", "\u{13441}", "\u{16fe4}")
  expect parse("[en]\ncoins.one = {blank}").text("en", "coins", :one) is none
}

test "a regional language borrows just the texts that it lacks" {
  own = each("", "[en-GB]", "[en-GB]\na.one =", "[en-GB]\na.one = \u{200b}", "[en-GB]\na.two = c")
  expect parse("[en]\na.one = color\n{own}").text("en-GB", "a", :one) == "color"
  expect parse("[en-GB]\na.one = colour\n[en]\na.one = color").text("en-GB", "a", :one) == "colour"
}

test "nothing is borrowed but the base's own visible text for that message and form" {
  catalog =
    parse("[en]\na.one = a\n[en-GB]\na.two = b\nb.one = c\na.few = \u{a0}\n[en-US]\na.many = d")
  expect catalog.text("en-GB-US", "a", :two) == "b"
  expect catalog.text("en-GB-US", "a", each(Form.one, :few, :many)) is none
  expect catalog.text(each("en", "en_GB", "en-gb", "EN-GB"), "a", :two) is none
}
