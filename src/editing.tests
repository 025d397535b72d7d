const coin = Update { name: "coins", form: :one, text: "new" }
const life = Update { name: "lives", form: :few, text: "a = b" }

fn updated(file: Str, updates: [Update]) -> Text { EditableFile.of(file, "pl").updated(updates) }

test "a text that differs replaces its line, even a blank one" {
  expect updated("[en]\ncoins.one=old\n[pl]\n\tcoins.one={each("old", "", "\u{200b}")} \n", [coin])
    == "[en]\ncoins.one=old\n[pl]\ncoins.one = new\n"
}

test "a text that's the same leaves its line alone" {
  file = "\u{feff} [pl] \r\n\n\tcoins.one=new \x0c{each("", "\n", "\r\n", "\n\n ")}"
  expect updated(file, [coin]) == file and updated(file, []) == file
}

test "new lines follow the section's last text line, in order" {
  expect updated("[pl]\na.one = a\n# b\nb.one =\n# c\n\n[en]\ncoins.one = c\n", [life, coin])
    == "[pl]\na.one = a\n# b\nb.one =\nlives.few = a = b\ncoins.one = new\n# c\n\n[en]\ncoins.one = c\n"
}

test "in a section with no texts, they follow the heading" {
  expect updated("[pl]\n# a\n[en]\ncoins.one = c", [coin])
    == "[pl]\ncoins.one = new\n# a\n[en]\ncoins.one = c"
}

test "a section is added at the end, but only if it's needed" {
  file = "[PL]\ncoins.one = c\n# d{each("", "\n")}"
  expect updated(file, [coin]) == "[PL]\ncoins.one = c\n# d\n\n[pl]\ncoins.one = new\n"
  expect updated(file, []) == file
}

test "a last line gets an ending only if new lines follow it" {
  expect updated("[pl]\ncoins.one = old", [coin]) == "[pl]\ncoins.one = new"
  expect updated("[pl]\ncoins.one = old", [life, coin])
    == "[pl]\ncoins.one = new\nlives.few = a = b\n"
}

test "a file with CR LF keeps to it" {
  ending = each("", "\r\n")
  expect updated("\u{feff}[pl]\r\ncoins.one = old{ending}", [life, coin])
    == "\u{feff}[pl]\r\ncoins.one = new\r\nlives.few = a = b\r\n"
  expect updated("[en]\r\ncoins.one = c{ending}", [coin])
    == "[en]\r\ncoins.one = c\r\n\r\n[pl]\r\ncoins.one = new\r\n"
}

type Code = en | pl | pt
type Name = coins | lives
type Wording = a | b

table Filler | text: Str {
  nothing    | ""
  blank      | " \n"
  windows    | "\r\n"
  comment    | "# coins.one = c\n"
}

test "the updated file has the updates, and every other text that it had" (
  drawn: Map<Code, Map<(Name, Form), (Wording?, Filler)>>,
  wanted: Map<(Name, Form), Wording>,
  has_last_ending: Bool,
) {
  var file = "[xx]\nkeys.one = key"
  for code, lines in drawn {
    file += "\n[{code.name}]"
    for (name, form), (wording, filler) in lines {
      file += "\n{filler.text}{name.name}.{form.name}={wording?.name else ""}"
    }
  }

  if has_last_ending { file += "\n" }

  updates =
    wanted.map(((name, form), wording) => Update { name: name.name, form, text: wording.name })
  output = updated(file, updates)
  (before, after) = (message_file.parse(file), message_file.parse(output))
  for code in Code.all {
    for name in Name.all {
      for form in Form.all {
        update = if code == :pl { wanted.get((name, form))?.name } else { none }
        expect after.text(code.name, name.name, form)
          == (update else before.text(code.name, name.name, form))
      }
    }
  }

  expect updated(output, updates) == output
}
