import ./po_file { parse }

test "only an entry's own flag makes it fuzzy" {
  (comments, is_fuzzy) = each(
    ("#, fuzzy", true),
    ("#,c-format,fuzzy\r\n\n#, no-wrap\n#| msgid \"b\"", true),
    ("#~ msgid \"b\"\n#~ msgstr \"\"\n#, fuzzy", true),
    ("# fuzzy\n#. fuzzy\n#, not-fuzzy", false),
    ("#, fuzzy\n#~| msgid \"c\"\n#~ msgid \"b\"\n#~ msgstr \"\"\n", false),
  )
  entry = "msgid \"a\"\nmsgstr \"\"\n"
  expect parse("{comments}\n{entry}{entry}").map(found => found.is_fuzzy) == [is_fuzzy, false]
}

type Role = fuzzy_flag | id | text | whole_entry | nothing

table Comment | line: Str                                 | role: Role {
  flag        | "#, fuzzy"                                | :fuzzy_flag
  old_flag    | "#!fuzzy, c-format"                       | :fuzzy_flag
  other_flag  | "#! c-format"                             | :nothing
  remark      | `# fuzzy msgid "a"`                       | :nothing
  blank       | ""                                        | :nothing
  bare        | "#~"                                      | :nothing
  prose       | `#~ msgid and msgstr were "a"`            | :nothing
  previous_id | `#~| msgid "a"`                           | :nothing
  context     | `#~ msgctxt "msgid"`                      | :nothing
  plural_id   | `#~ msgid_plural "a"`                     | :nothing
  id          | `#~ msgid "a \" msgstr \"b"`              | :id
  wrapped_id  | "#~msgid\n#~ \"\\q\""                     | :id
  text        | `#~ msgstr ""`                            | :text
  numbered    | `#~ msgstr [1]"a"`                        | :text
  one_line    | `#~ msgctxt "a" msgid "b" "c" msgstr "d"` | :whole_entry
}

// A flag belongs to the next entry, so it's the live one's unless an obsolete one starts below it.
fn expect_flags_belong(comments: [Comment]) {
  roles = comments.map(comment => comment.role)
  var is_fuzzy = false
  for at, role in roles {
    if role == :fuzzy_flag { is_fuzzy = true }
    if role == :whole_entry { is_fuzzy = false }
    if role == :id and roles[at..].has(:text) { is_fuzzy = false }
  }

  entry = "msgid \"a\"\nmsgstr \"\"\n"
  for ending in ["\n", "\r\n"] {
    file = comments.map(comment => comment.line + ending).join("") + entry + entry
    expect (file, parse(file).map(found => found.is_fuzzy)) == (file, [is_fuzzy, false])
  }
}

test "a flag belongs to the next entry, among any four comments" {
  var runs: List<List<Comment>> = [[]]
  for _ in 0..4 {
    runs = runs.flat_map(run => Comment.all.map(comment => run + [comment]))
    for run in runs { expect_flags_belong(run) }
  }
}

test "a flag belongs to the next entry, among any comments" (comments: List<Comment>) {
  expect_flags_belong(comments)
}

test "a line that only starts like an obsolete msgstr doesn't take the flag" {
  line = each("msgstr", "msgstr was \"a\"", "msgstr[] \"a\"", "msgstr[1 \"a\"", "msgstrs \"a\"")
  expect parse("#, fuzzy\n#~ msgid \"a\"\n#~ {line}\nmsgid \"b\" msgstr \"\"")[0].is_fuzzy
}
