// Pieces of rule, message and PO files that the tests share.

pub const english_rules = "one: n = 1\nother: otherwise\n"
pub const polish_rules = "one: n = 1\nfew: n % 10 = 2..4 and n % 100 != 12..14\nmany: otherwise\n"
pub const english_coins = "[en]\ncoins.one = %d coin\ncoins.other = %d coins\n"

// German has lost a letter, and de-CH has a broken placeholder of its own.
pub const lost_letter = """
  [de]
  coins.one = %d Münze
  coins.other = %d M\u{fffd}nzen

  [de-CH]
  coins.one = %02d Rappen
  coins.other = %d Rappen

  [de-LU]
  coins.other = %d Münzen

  """

// A section of a rule file for each language, with the same rules as English.
pub fn like_english(languages: [Str]) -> Text {
  languages.map(language => "[{language}]\n{english_rules}\n").join("")
}

// Each field is a string in quotes, and has a line of its own. The first is on line 3.
pub fn po_header(fields: [Str]) -> Text { "msgid \"\"\nmsgstr \"\"\n{fields.join("\n")}\n" }

// The texts start on the entry's fourth line.
pub fn po_entry(name: Str, id: Str, plural_id: Str, texts: [Str]) -> Text {
  var lines = "msgctxt \"{name}\"\nmsgid \"{id}\"\nmsgid_plural \"{plural_id}\"\n"
  for slot, text in texts { lines += "msgstr[{slot}] \"{text}\"\n" }
  lines
}

// A PO file with a blank line above each entry. Its Plural-Forms is on line 5, and its first entry
// starts on line 7.
pub fn po_with(language: Str, slot_count: Int, formula: Str, entries: [Str]) -> Text {
  header = po_header([
    "\"Language: {language}\\n\"",
    `"Content-Type: text/plain; charset=UTF-8\n"`,
    "\"Plural-Forms: nplurals={slot_count}; plural={formula};\\n\"",
  ])
  header + entries.map(entry => "\n{entry}").join("")
}

// A translation of `english_coins`, whose texts start on line 10.
pub fn coins_po(language: Str, formula: Str, texts: [Str]) -> Text {
  po_with(language, texts.size, formula, [po_entry("coins", "%d coin", "%d coins", texts)])
}
