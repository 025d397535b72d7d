fn text_of(strings: Str) -> Text { parse("msgid \"a\"\nmsgstr {strings}")[0].texts[0].text }

test "an entry has a context, a msgid and its texts, each with its line" {
  file = """
    # A comment with a "quote.
    #: shop.c:12
    #| msgid "%d penny"
    msgctxt "co" "ins"
    msgid
    "%d coin"
    msgid_plural "%d coins"
    msgstr[0]"# a"

      msgstr [ 1 ] ""
    "%d "
    "b"
    msgid "Quit" msgstr "c"
    """

  entries = parse(each("", "\u{feff}") + file.replace("\n", each("\n", "\r\n")))
  expect entries.map(entry => (entry.line_number, entry.context else "none", entry.id))
    == [(4, "coins", "%d coin"), (13, "none", "Quit")]
  expect entries.map(entry => entry.plural_id else "none") == ["%d coins", "none"]
  expect entries.flat_map(entry => entry.texts.map(found => (found.line_number, found.text)))
    == [(8, "# a"), (10, "%d b"), (13, "c")]
}

test "escapes are those of C" {
  expect text_of(`"\a\b\t\n\v\f\r\\\"\'\?"`) == "\x07\x08\t\n\x0b\x0c\r\\\"'?"
  expect text_of(`"\\n\\" "\0\18\1012\x41g"`) == "\\n\\\0\x018A2Ag"
  expect text_of(`"\305" "\274 \xC5\xbc ż"`) == "ż ż ż"
}

test "a bad string is refused" {
  strings =
    each(`"a`, `"a\"`, "\"a\nb\"", "\"a\\\n\"", `"\q"`, `"\8"`, `"\x"`, `"\ż"`, `"\`, "a", "")
  expect text_of(strings) fails Mistake { line_number: 2, .. }
  expect text_of(each(`"\400"`, `"\x100"`, `"\305"`, `"a" b`)) fails Mistake { line_number: 2, .. }
}

test "an entry's parts have to be there, and in order" {
  (rest, line_number) = each(
    ("", 2),
    ("msgid \"b\"", 3),
    ("msgstr[0] \"\"", 3),
    ("msgstrs \"\"", 3),
    ("msgstr \"\"\nmsgstr \"\"", 4),
    ("#, fuzzy\nmsgstr \"\"", 3),
    ("msgid_plural \"b\"", 3),
    ("msgid_plural \"b\"\nmsgstr \"\"", 4),
    ("msgid_plural \"b\"\nmsgstr[1] \"\"", 4),
    ("msgid_plural \"b\"\nmsgstr[0] \"\"\nmsgstr[0] \"\"", 5),
    ("msgstr \"\"\nmsgctxt \"c\"\nmsgstr \"\"", 5),
  )
  expect parse("\nmsgid \"a\"\n{rest}\n") fails Mistake(found) and found.line_number == line_number
}

test "a text's lines are numbered by where they start" {
  lines = parse("msgid \"\"\nmsgstr \"\"\n\"a\\nb\"\n\"c\\n\"\n\"d\"")[0].texts[0].lines()
  expect lines.map(line => (line.number, line.text)) == [(3, "a"), (3, "bc"), (5, "d")]
}

table Token   | text: Str {
  context     | "msgctxt"
  id          | "msgid"
  plural      | "msgid_plural"
  translation | "msgstr"
  slot        | "[0]"
  string      | `"ż\n"`
  quote       | `"`
  backslash   | `\`
  comment     | "#"
  flag        | "#, fuzzy\n"
  obsolete    | "#~"
  line_break  | "\n"
  letter      | "ż"
}

test "any mistake is on one of the file's lines" (tokens: List<Token>) {
  file = tokens.map(token => token.text).join("")
  _ = parse(file) catch e { expect 1 <= e.line_number <= file.lines().size }
}
