test "lines belong to the heading above them" {
  expect split("\u{feff}# Comment\r\n[en]\r\n\r\n  a # b \r\n[pt-BR]") == [
    Section { language: "en", line_number: 2, lines: [Line { number: 4, text: "a # b" }] },
    Section { language: "pt-BR", line_number: 5 },
  ]
}

test "a bad heading is refused" {
  expect split(each("[]", "[en", "[e n]", "[en] a")) fails Mistake { line_number: 1, .. }
}

test "a line needs a heading above it" { expect split("\na") fails Mistake { line_number: 2, .. } }

test "a language has only one section" {
  expect split("[en]\n[fr]\n[en]") fails Mistake { line_number: 3, .. }
}

test "control characters are refused" {
  expect split("[en]\na{each("\0", "\x1b", "\r", "\u{9b}")}b") fails Mistake { line_number: 2, .. }
}
