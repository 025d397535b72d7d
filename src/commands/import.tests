// Tests of `import`, through the real main.
import server/scenarios { CommandResult }
import ../forms { max_count }
import ../main { outcome_of }
import ../model { refusal }
import ../samples { coins_po, english_coins, like_english, po_entry, po_with, polish_rules }

fn out_of_date(line_number: Int, name: Str) -> Text {
  "plurals: in.po:{line_number}: skipped, as the entry for {name} is out of date\n"
}

test "import takes a PO file as a translator's tool has rewritten it" with scenarios {
  messages = """
    [pl]
    # Checked for the shop screen.
    coins.one=%d moneta
    coins.few = %d monet
    keys.one = %d klucz

    # The source.
    [en]
    coins.one = %d coin
    coins.other = %d coins
    lives.one = %d life
    lives.other = %d lives
    keys.one = %d key
    keys.other = %d keys

    """

  po = """
    # Polish texts.
    msgid ""
    msgstr ""
    "Project-Id-Version: game\\n"
    "Language: pl\\n"
    "Content-Type: text/plain; charset=UTF-8\\n"
    "Plural-Forms: nplurals=3; plural=(n==1 ? 0 : n%10>=2 && n%10<=4 && (n%100<10 "
    "|| n%100>=20) ? 1 : 2);\\n"

    #. [0] one: 1
    #, c-format
    msgctxt "lives"
    msgid "%d life"
    msgid_plural "%d lives"
    msgstr[0] "%d \\"życie\\""
    msgstr[1] ""
    "%d "
    "życia"
    msgstr[2] " %d żyć "

    msgctxt "coins"
    msgid "%d coin"
    msgid_plural "%d coins"
    msgstr[0] "%d moneta"
    msgstr[1] "%d monety"
    msgstr[2] "%d monet"

    #, fuzzy, c-format
    msgctxt "keys"
    msgid "%d key"
    msgid_plural "%d keys"
    msgstr[0] "%d klawisz"
    msgstr[1] "%d klawisze"
    msgstr[2] "%d klawiszy"

    msgctxt "gems"
    msgid "%d gem"
    msgid_plural "%d gems"
    msgstr[0] "%d klejnot"
    msgstr[1] "%d klejnoty"
    msgstr[2] "%d klejnotów"

    #~ msgctxt "coins"
    #~ msgid "%d penny"
    #~ msgid_plural "%d pennies"
    #~ msgstr[0] "%d grosz"
    #~ msgstr[1] "%d grosze"
    #~ msgstr[2] "%d groszy"

    """

  stdout = """
    [pl]
    # Checked for the shop screen.
    coins.one=%d moneta
    coins.few = %d monety
    keys.one = %d klucz
    lives.one = %d "życie"
    lives.few = %d życia
    lives.many = %d żyć
    coins.many = %d monet

    # The source.
    [en]
    coins.one = %d coin
    coins.other = %d coins
    lives.one = %d life
    lives.other = %d lives
    keys.one = %d key
    keys.other = %d keys

    """

  rules = like_english(["en"]) + "[pl]\n{polish_rules}"
  stderr = "plurals: in.po:36: skipped, as there's no message named gems\n"
  expect outcome_of("import rules messages pl in.po", rules, messages, po)
    == CommandResult { stdout, stderr }
}

test "import matches reordered slots, and adds a section" with scenarios {
  formula = "(n%10==1 && n%100!=11 ? 0 : n != 0 ? 1 : 2)"
  section = "[lv]\ncoins.zero = %d monētu\ncoins.one = %d monēta\ncoins.other = %d monētas\n"
  rules = like_english(["en"])
    + "[lv]\nzero: n = 0\none: n % 10 = 1 and n % 100 != 11\nother: otherwise\n"
  po = coins_po("lv", formula, ["%d monēta", "%d monētas", "%d monētu"])
  expect outcome_of("import rules messages lv in.po", rules, english_coins, po)
    == CommandResult { stdout: "{english_coins}\n{section}" }
}

test "import accepts a Plural-Forms that ends in two semicolons, but no more formula"
    with scenarios {
  section = "[ro]\ncoins.one = %d monedă\ncoins.few = %d monede\ncoins.other = %d de monede\n"
  (ending, expected) = each(
    (";;", CommandResult { stdout: "{english_coins}\n{section}" }),
    (";; n>1", refusal(2, `in.po:5: Plural-Forms: expected the end of the formula before "n>1"`)),
  )
  formula = "(n==1 ? 0 : (n==0 || (n%100 > 0 && n%100 < 20)) ? 1 : 2)"
  rules =
    like_english(["en"]) + "[ro]\none: n = 1\nfew: n = 0 or n % 100 = 1..19\nother: otherwise\n"
  po = coins_po("ro", formula, ["%d monedă", "%d monede", "%d de monede"])
    .replace("2);", "2){ending}")
  expect outcome_of("import rules messages ro in.po", rules, english_coins, po) == expected
}

test "import keeps a byte order mark and CR LF, and warns of an entry with no msgctxt"
    with scenarios {
  above = "\u{feff}{english_coins}\n[de]\n".replace("\n", "\r\n")
  messages = above + "coins.one=%d Taler"
  po = po_with("de", 2, "(n != 1)", [
    "msgid \"Quit\"\nmsgstr \"Ende\"\n",
    po_entry("coins", "%d coin", "%d coins", ["%d Münze", "%d Münzen"]),
  ])
  expect outcome_of("import rules messages de in.po", like_english(["en", "de"]), messages, po)
    == CommandResult {
      stdout: above + "coins.one = %d Münze\r\ncoins.other = %d Münzen\r\n",
      stderr: "plurals: in.po:7: skipped, as the entry for \"Quit\" has no msgctxt\n",
    }
}

test "import puts a regional language's texts into a section of its own" with scenarios {
  messages = """
    [en]
    colors.one = %d color
    colors.other = %d colors
    coins.one = %d coin
    coins.other = %d coins

    """

  po = """
    msgid ""
    msgstr ""
    "Language: en_GB\\n"
    "Content-Type: text/plain; charset=UTF-8\\n"
    "Plural-Forms: nplurals=2; plural=(n != 1);\\n"

    msgctxt "colors"
    msgid "%d color"
    msgid_plural "%d colors"
    msgstr[0] "%d colour"
    msgstr[1] "%d colours"
    """

  stdout = "{messages}\n[en-GB]\ncolors.one = %d colour\ncolors.other = %d colours\n"
  rules = like_english(["en", "en-GB"])
  expect outcome_of("import rules messages en-GB in.po", rules, messages, po)
    == CommandResult { stdout }
}

test "import doesn't copy a borrowed text, but replaces an own one even with the base's"
    with scenarios {
  (before, after) = each(
    ("", "\n[en-GB]\ncoins.other = %d pence\n"),
    ("[en-GB]\ncoins.one =\n", "[en-GB]\ncoins.one =\ncoins.other = %d pence\n"),
    ("[en-GB]\ncoins.other =\n", "[en-GB]\ncoins.other = %d pence\n"),
    ("[en-GB]\ncoins.one = a penny\n", "[en-GB]\ncoins.one = %d coin\ncoins.other = %d pence\n"),
  )
  messages = english_coins + before
  po = coins_po("en-GB", "n != 1", ["%d coin", "%d pence"])
  rules = like_english(["en", "en-GB"])
  expect outcome_of("import rules messages en-GB in.po", rules, messages, po)
    == CommandResult { stdout: english_coins + after }
}

test "import skips blank texts and a slot that no count gets" with scenarios {
  rules = like_english(["en"]) + """
    [ru]
    one: n % 10 = 1 and n % 100 != 11
    few: n % 10 = 2..4 and n % 100 != 12..14
    many: n % 10 = 0, 5..9 or n % 100 = 11..14
    other: otherwise
    """

  formula = "(n%10==1 && n%100!=11 ? 0 : n%10>=2 && n%10<=4 && !(n%100>=12 && n%100<=14) ? 1 : "
    + "n%10==0 || (n%10>=5 && n%10<=9) || (n%100>=11 && n%100<=14) ? 2 : 3)"
  above = english_coins + "\n[ru]\ncoins.one = %d монета\n"
  messages = above + "coins.few =\ncoins.many = %d монет\n"
  po = coins_po("ru", formula, ["", "%d монеты", "\u{200b}", "%d монеты"])
  expect outcome_of("import rules messages ru in.po", rules, messages, po)
    == CommandResult { stdout: above + "coins.few = %d монеты\ncoins.many = %d монет\n" }
}

test "import skips a fuzzy entry, unless its flag is a whole obsolete entry's" with scenarios {
  var messages = "[en]\n", po = po_with("de", 2, "(n != 1)", [])
  for (noun, comments, singular, plural) in [
    ("coin", "#, fuzzy\n#~", "Taler", "Taler"),
    ("key", "#, fuzzy\n#~ msgstr[1] \"%d Noten\"", "Taste", "Tasten"),
    ("gem", "#! c-format, fuzzy", "Perle", "Perlen"),
    ("star", "#, fuzzy\n#~ msgid \"%d sun\"", "Star", "Stars"),
    ("map", "#, fuzzy\n#~ msgid \"Quit\"\n#~ msgstr \"Ende\"\n", "Karte", "Karten"),
  ] {
    messages += "{noun}s.one = %d {noun}\n{noun}s.other = %d {noun}s\n"
    po += "\n{comments}\n"
    po += po_entry("{noun}s", "%d {noun}", "%d {noun}s", ["%d {singular}", "%d {plural}"])
  }

  messages += "\n[de]\ncoins.one = %d Münze\ncoins.other = %d Münzen\n"
  stdout = messages + "maps.one = %d Karte\nmaps.other = %d Karten\n"
  expect outcome_of("import rules messages de in.po", like_english(["en", "de"]), messages, po)
    == CommandResult { stdout }
}

test "import warns of an entry for an unknown message, even if it's fuzzy" with scenarios {
  rules = like_english(["en", "en-GB"])
  po = po_with("en_GB", 2, "(n != 1)", [
    "#, fuzzy\n" + po_entry("gems", "%d gem", "%d gems", ["%d jewel", "%d jewels"]),
    po_entry("coins", "%d coin", "%d coins", ["%d coin", "%d pence"]),
  ])
  expect outcome_of("import rules messages en-GB in.po", rules, english_coins, po)
    == CommandResult {
      stdout: "{english_coins}\n[en-GB]\ncoins.other = %d pence\n",
      stderr: "plurals: in.po:8: skipped, as there's no message named gems\n",
    }
}

test "import skips the translations of old sentences, and takes the rest" with scenarios {
  messages = """
    [en]
    coins.one = %d coin
    coins.other = %d gold coins
    keys.one = %d card
    keys.other = %d cards
    spares.one = %d key
    spares.other = %d keys
    lives.one = %d life
    lives.other = %d lives

    [de]
    coins.one = %d Münze
    coins.other = %d Goldmünzen

    """

  po = po_with("de", 2, "(n != 1)", [
    po_entry("coins", "%d coin", "%d coins", ["%d Taler", "%d Taler"]),
    po_entry("keys", "%d key", "%d keys", ["%d Schlüssel", "%d Schlüssel"]),
    po_entry("lives", "%d life", "%d lives", ["%d Leben", "%s Leben"]),
  ])
  expect outcome_of("import rules messages de in.po", like_english(["en", "de"]), messages, po)
    == CommandResult {
      stdout: messages + "lives.one = %d Leben\nlives.other = %s Leben\n",
      stderr: out_of_date(7, "coins") + out_of_date(13, "keys"),
    }
}

test "an old export doesn't bring back a text that the base has changed" with scenarios {
  messages = "[en]\ncoins.one = %d gem\ncoins.other = %d gems\n"
  po = coins_po("en-GB", "(n != 1)", ["%d coin", "%d coins"])
  rules = like_english(["en", "en-GB"])
  expect outcome_of("import rules messages en-GB in.po", rules, messages, po)
    == CommandResult { stdout: messages, stderr: out_of_date(7, "coins") }
}

test "import refuses a language without rules" with scenarios {
  command = "import rules messages de absent"
  expect outcome_of(command, like_english(["en"]), english_coins)
    == refusal(2, "there are no rules for de")
}

test "import refuses a clash that comes from our divisor" with scenarios {
  rules = like_english(["en"]) + "[fr]\none: n < 2\nmany: n % 1000000 = 0\nother: otherwise\n"
  po = coins_po("fr", "(n > 1)", ["%d pièce", "%d pièces"])
  expect outcome_of("import rules messages fr in.po", rules, english_coins, po)
    == refusal(2, "in.po:5: Plural-Forms disagrees with the rules, first at 1000000")
}

test "import refuses a clash that comes from the PO file's threshold" with scenarios {
  rules = like_english(["en"]) + "[pt-BR]\none: n = 0..1\nother: otherwise\n"
  po = coins_po("pt_BR", "n<=1 || n>5000000000000 && n%10==7 ? 0 : 1", ["%d moeda", "%d moedas"])
  expect outcome_of("import rules messages pt-BR in.po", rules, english_coins, po)
    == refusal(2, "in.po:5: Plural-Forms disagrees with the rules, first at 5000000000007")
}

test "import refuses a second entry after an out-of-date one, and gives no warning" with scenarios {
  po = po_with("de", 2, "(n != 1)", [
    po_entry("coins", "%d penny", "%d pennies", ["%d Pfennig", "%d Pfennige"]),
    po_entry("coins", "%d coin", "%d coins", ["%d Münze", "%d Münzen"]),
  ])
  expect outcome_of("import rules messages de in.po", like_english(["en", "de"]), english_coins, po)
    == refusal(2, "in.po:13: there's already an entry for coins")
}

test "import's other refusals name the PO file and the line" with scenarios {
  (po, message) = each(
    (
      coins_po("de", "(n != 1)", ["%d Münze", `%d Münzen\nim Beutel`]),
      "11: a message file can't hold a text with a line break or a control character",
    ),
    (coins_po("de", "n != 1", ["a", `b\`]), "11: the string has no closing quote"),
    (coins_po("nl", "n != 1", ["a", "b"]), `3: the Language is "nl", and not de`),
    (
      coins_po("de", "n - 1", ["a", "b"]),
      `5: Plural-Forms: expected the end of the formula before "- 1;"`,
    ),
    (
      coins_po("de", "n == 1 ? 2 : 0", ["a", "b"]),
      "5: Plural-Forms gives 1 the slot 2, which isn't below nplurals",
    ),
    (
      coins_po("de", "n % {max_count} == 1 || n % 2 == 1", ["a", "b"]),
      "5: de: the divisors' least common multiple is above the largest count",
    ),
  )
  expect outcome_of("import rules messages de in.po", like_english(["en", "de"]), english_coins, po)
    == refusal(2, "in.po:{message}")
}
