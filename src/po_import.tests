import ./message_file
import ./samples { po_entry, po_header }

const language_field = `"Language: pt_BR\n"`
const plural_field = `"Plural-Forms: nplurals=3; plural=n==1 ? 2 : 0;\n"`

// The header takes up the first four lines.
fn delivery(entries: Str) -> Delivery {
  parse(po_header([language_field, plural_field]) + entries, "pt-BR")
}

// Its sentences are those that `wordings` has for each message.
fn entry(name: Str, texts: [Str]) -> Text { po_entry(name, "a", "b", texts) }

fn outdated(entries: Str) -> Text { entries.replace(`msgid "a"`, `msgid "old"`) }

fn wordings() -> Wordings {
  wording.of(
    message_file.parse("[en]\ncoins.one = a\ncoins.other = b\nlives.one = a\nlives.other = b")
  )
}

fn taken(entries: Str) -> List<Text> {
  delivery(entries)
    .updates(wordings(), Map.of_pairs([(:other, 0), (:one, 2)]))
    .map(update => "{update.name}.{update.form.name}={update.text}")
}

test "a header is read even if it's fuzzy, or isn't first, and its other fields are ignored" {
  fields = po_header([`"Language-Team: pl\n"`, plural_field, `"X-Language: de\nlanguage:pt-BR"`])
  parsed = parse("{entry("coins", ["a"])}#, fuzzy\n{fields}", each("pt-BR", "pt_BR"))
  expect parsed.plural_forms.slot_count == 3 and parsed.plural_forms_line == 9
  expect parsed.entries.size == 1
}

test "a header needs one Language, which is ours, and one Plural-Forms" {
  (file, line_number) = each(
    (Text(""), 1),
    (entry("coins", ["a"]), 1),
    ("\n" + po_header([plural_field]), 2),
    ("\n" + po_header([language_field]), 2),
    (po_header([plural_field, `"Language: pt\n"`]), 4),
    (po_header([plural_field, `"Language: pt_br\n"`]), 4),
    (po_header([plural_field, `"Language: \n"`]), 4),
    (po_header([language_field, plural_field, language_field]), 5),
    (po_header([language_field, plural_field, plural_field]), 5),
    (po_header([language_field, `"Plural-Forms: nplurals=2; "`, `"plural=n+1;\n"`]), 4),
    (po_header([language_field, plural_field]).repeat(2), 5),
  )
  expect parse(file, "pt-BR") fails Mistake(found) and found.line_number == line_number
}

test "texts are taken by entry and then by form, and not from a slot that no count gets" {
  expect taken(entry("lives", ["a", `b\n`, "c"]) + entry("coins", ["d", "e", "f"]))
    == ["lives.one=c", "lives.other=a", "coins.one=f", "coins.other=d"]
}

test "spaces around a text are dropped as in a message file" {
  expect taken(entry("coins", [` \t\fa\tb \r`, "", "\u{a0}c\u{3000}"]))
    == ["coins.one=\u{a0}c\u{3000}", "coins.other=a\tb"]
}

test "a blank or invisible text is skipped" {
  expect taken(entry("coins", [each("", " ", `\n`, `\0`, "\u{200b}", "\u{2800}"), "", "a"]))
    == ["coins.one=a"]
}

test "a text that a message file can't hold is refused" {
  text = each(`a\nb`, `a\n`, `\n[en]`, `a\rb`, `a\0`, `\33a`, `a\v`, "a\u{85}")
  expect taken(entry("coins", ["a", "", text])) fails Mistake { line_number: 10, .. }
}

test "an entry needs exactly nplurals texts" {
  expect taken(entry("coins", List.filled(each(1, 2, 4), "a"))) fails Mistake { line_number: 5, .. }
  expect taken(`msgctxt "coins" msgid "a" msgstr "b"`) fails Mistake { line_number: 5, .. }
}

test "an entry that's skipped may have any texts" {
  expect taken("#, fuzzy\n" + entry("coins", [`a\nb`]) + entry("gems", [`a\nb`]).repeat(2)) == []
  expect taken(outdated(entry("coins", [`a\nb`]))) == []
}

test "a second entry for a message is refused, even if one of them is fuzzy" {
  (first, second) = each(("#", "#"), ("#, fuzzy", "#"), ("#", "#, fuzzy"))
  coins = entry("coins", ["a", "b", "c"])
  expect taken("{first}\n{coins}{second}\n{coins}") fails Mistake { line_number: 13, .. }
}

test "a second entry for a message is refused, even if one of them is out of date" {
  coins = entry("coins", ["a", "b", "c"])
  entries = each(outdated(coins) + coins, coins + outdated(coins))
  expect taken(entries) fails Mistake { line_number: 11, .. }
}

test "a msgid has to be exact, even in its spaces" {
  (exact, spaced) = each((`"a"`, `" a"`), (`"b"`, `"b "`))
  expect taken(entry("coins", ["x", "y", "z"]).replace(exact, spaced)) == []
}

test "each entry that isn't for one of our messages is warned of" {
  entries = entry("coins", ["a"]) + entry("Coins", ["a"]) + `msgid "lives" msgstr "a"`
  expect delivery(entries).warnings(wordings()) == [
    Warning { line_number: 9, message: "skipped, as there's no message named Coins" },
    Warning { line_number: 13, message: `skipped, as the entry for "lives" has no msgctxt` },
  ]
}

table Sentence | text: Str  | shows: Bool {
  coin         | "%d coin"  | true
  coins        | "%d coins" | true
  upper        | "%d Coin"  | true
  unseen       | "\u{200b}" | false
  empty        | ""         | false
}

type Code = en | de
type Name = coins | lives

test "an entry is taken, or else warned of, by whether its message still has its sentences" (
  drawn: Map<Code, Map<(Name, Form), Sentence>>,
) {
  var file = "[xx]\ncoins.one =\n", current = List<Sentence>()
  for code, lines in drawn {
    file += "[{code.name}]\n"
    for (name, form), sentence in lines {
      file += "{name.name}.{form.name} = {sentence.text}\n"
      if name == :coins and sentence.shows { current.push(sentence) }
    }
  }

  ours = wording.of(message_file.parse(file))
  fields = po_header([language_field, `"Plural-Forms: nplurals=1; plural=0;\n"`])
  for id in Sentence.all {
    for plural_id in Sentence.all.map(sentence => some(sentence)) + [none] {
      is_current = current.has(id) and current.has(plural_id else id)
      rest = if plural_id is some(plural) {
        "msgid_plural \"{plural.text}\" msgstr[0]"
      } else {
        "msgstr"
      }

      for flag in ["", "#, fuzzy\n"] {
        parsed =
          parse("{fields}{flag}msgctxt \"coins\" msgid \"{id.text}\" {rest} \"new\"", "pt-BR")
        expect parsed.updates(ours, Map.of_pairs([(:other, 0)])).map(update => update.text)
          == if flag == "" and is_current { ["new"] } else { [] }
        expect parsed.warnings(ours).map(warning => warning.message)
          == if flag == "" and not is_current {
            ["skipped, as the entry for coins is out of date"]
          } else {
            []
          }
      }
    }
  }
}
