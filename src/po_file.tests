fn text_of(strings: Str) -> Text { parse("msgid \"a\"\nmsgstr {strings}")[0].texts[0].text }

test "an entry has a context, a msgid and its texts, each with its line" {
  file = """
    # A comment with a "quote.
    #: shop.c:12
    #| msgid "%d penny"
    msgctxt "co" "ins"
    msgid
    "%d coin"
    msgid_plural "%d coins"
    msgstr[0]"# a"

      msgstr [ 1 ] ""
    "%d "
    "b"
    msgid "Quit" msgstr "c"
    """

  entries = parse(each("", "\u{feff}") + file.replace("\n", each("\n", "\r\n")))
  expect entries.map(entry => (entry.line_number, entry.context else "none", entry.id))
    == [(4, "coins", "%d coin"), (13, "none", "Quit")]
  expect entries.map(entry => entry.plural_id else "none") == ["%d coins", "none"]
  expect entries.flat_map(entry => entry.texts.map(found => (found.line_number, found.text)))
    == [(8, "# a"), (10, "%d b"), (13, "c")]
}

test "escapes are those of C" {
  expect text_of(`"\a\b\t\n\v\f\r\\\"\'\?"`) == "\x07\x08\t\n\x0b\x0c\r\\\"'?"
  expect text_of(`"\\n\\" "\0\18\1012\x41g"`) == "\\n\\\0\x018A2Ag"
  expect text_of(`"\305" "\274 \xC5\xbc ż"`) == "ż ż ż"
}

test "a bad string is refused" {
  strings =
    each(`"a`, `"a\"`, "\"a\nb\"", "\"a\\\n\"", `"\q"`, `"\8"`, `"\x"`, `"\ż"`, `"\`, "a", "")
  expect text_of(strings) fails Mistake { line_number: 2, .. }
  expect text_of(each(`"\400"`, `"\x100"`, `"\305"`, `"a" b`)) fails Mistake { line_number: 2, .. }
}

test "an entry's parts have to be there, and in order" {
  (rest, line_number) = each(
    ("", 2),
    ("msgid \"b\"", 3),
    ("msgstr[0] \"\"", 3),
    ("msgstrs \"\"", 3),
    ("msgstr \"\"\nmsgstr \"\"", 4),
    ("#, fuzzy\nmsgstr \"\"", 3),
    ("msgid_plural \"b\"", 3),
    ("msgid_plural \"b\"\nmsgstr \"\"", 4),
    ("msgid_plural \"b\"\nmsgstr[1] \"\"", 4),
    ("msgid_plural \"b\"\nmsgstr[0] \"\"\nmsgstr[0] \"\"", 5),
    ("msgstr \"\"\nmsgctxt \"c\"\nmsgstr \"\"", 5),
  )
  expect parse("\nmsgid \"a\"\n{rest}\n") fails Mistake(found) and found.line_number == line_number
}

test "only an entry's own flag makes it fuzzy" {
  (comments, is_fuzzy) = each(
    ("#, fuzzy", true),
    ("#,c-format,fuzzy\r\n\n#, no-wrap\n#| msgid \"b\"", true),
    ("#~ msgid \"b\"\n#~ msgstr \"\"\n#, fuzzy", true),
    ("# fuzzy\n#. fuzzy\n#, not-fuzzy", false),
    ("#, fuzzy\n#~| msgid \"c\"\n#~ msgid \"b\"\n#~ msgstr \"\"\n", false),
  )
  entry = "msgid \"a\"\nmsgstr \"\"\n"
  expect parse("{comments}\n{entry}{entry}").map(found => found.is_fuzzy) == [is_fuzzy, false]
}

type Role = fuzzy_flag | id | text | whole_entry | nothing

table Comment | line: Str                                 | role: Role {
  flag        | "#, fuzzy"                                | :fuzzy_flag
  old_flag    | "#!fuzzy, c-format"                       | :fuzzy_flag
  other_flag  | "#! c-format"                             | :nothing
  remark      | `# fuzzy msgid "a"`                       | :nothing
  blank       | ""                                        | :nothing
  bare        | "#~"                                      | :nothing
  prose       | `#~ msgid and msgstr were "a"`            | :nothing
  previous_id | `#~| msgid "a"`                           | :nothing
  context     | `#~ msgctxt "msgid"`                      | :nothing
  plural_id   | `#~ msgid_plural "a"`                     | :nothing
  id          | `#~ msgid "a \" msgstr \"b"`              | :id
  wrapped_id  | "#~msgid\n#~ \"\\q\""                     | :id
  text        | `#~ msgstr ""`                            | :text
  numbered    | `#~ msgstr [1]"a"`                        | :text
  one_line    | `#~ msgctxt "a" msgid "b" "c" msgstr "d"` | :whole_entry
}

// A flag belongs to the next entry, so it's the live one's unless an obsolete one starts below it.
fn expect_flags_belong(comments: [Comment]) {
  roles = comments.map(comment => comment.role)
  var is_fuzzy = false
  for at, role in roles {
    if role == :fuzzy_flag { is_fuzzy = true }
    if role == :whole_entry { is_fuzzy = false }
    if role == :id and roles[at..].has(:text) { is_fuzzy = false }
  }

  entry = "msgid \"a\"\nmsgstr \"\"\n"
  for ending in ["\n", "\r\n"] {
    file = comments.map(comment => comment.line + ending).join("") + entry + entry
    expect (file, parse(file).map(found => found.is_fuzzy)) == (file, [is_fuzzy, false])
  }
}

test "a flag belongs to the next entry, among any four comments" {
  var runs: List<List<Comment>> = [[]]
  for _ in 0..4 {
    runs = runs.flat_map(run => Comment.all.map(comment => run + [comment]))
    for run in runs { expect_flags_belong(run) }
  }
}

test "a flag belongs to the next entry, among any comments" (comments: List<Comment>) {
  expect_flags_belong(comments)
}

test "a line that only starts like an obsolete msgstr doesn't take the flag" {
  line = each("msgstr", "msgstr was \"a\"", "msgstr[] \"a\"", "msgstr[1 \"a\"", "msgstrs \"a\"")
  expect parse("#, fuzzy\n#~ msgid \"a\"\n#~ {line}\nmsgid \"b\" msgstr \"\"")[0].is_fuzzy
}

test "a text's lines are numbered by where they start" {
  lines = parse("msgid \"\"\nmsgstr \"\"\n\"a\\nb\"\n\"c\\n\"\n\"d\"")[0].texts[0].lines()
  expect lines.map(line => (line.number, line.text)) == [(3, "a"), (3, "bc"), (5, "d")]
}

table Token   | text: Str {
  context     | "msgctxt"
  id          | "msgid"
  plural      | "msgid_plural"
  translation | "msgstr"
  slot        | "[0]"
  string      | `"ż\n"`
  quote       | `"`
  backslash   | `\`
  comment     | "#"
  flag        | "#, fuzzy\n"
  obsolete    | "#~"
  line_break  | "\n"
  letter      | "ż"
}

test "any mistake is on one of the file's lines" (tokens: List<Token>) {
  file = tokens.map(token => token.text).join("")
  _ = parse(file) catch e { expect 1 <= e.line_number <= file.lines().size }
}
