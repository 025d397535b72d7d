// These tests run the real main, and the real C module, on a simulated machine.
import server/scenarios { CommandResult, run_command, write_file }
import ./model { Message, ModelGame, ModelLanguage, refusal }
import ./samples { coins_po, english_coins, english_rules, like_english, po_entry, po_with }

const example_rules: Str = embed "../example/rules.txt"
const example_messages: Str = embed "../example/messages.txt"

// Runs the scene on a machine whose only files are named rules and messages.
fn with_files(rules: Str, messages: Str, scene: fn()) {
  files = [("rules", rules.bytes), ("messages", messages.bytes)]
  scenarios.run(main, autostart: false, files: files, scene)
}

// Runs one command on those files. A PO file, if there is one, is named in.po.
fn outcome_of(command: Str, rules: Str, messages: Str, po: Str? = none) -> CommandResult {
  var outcome: CommandResult? = none
  with_files(rules, messages, () => {
    if po is some(text) { write_file("in.po", text) }
    outcome = run_command(command)
  })

  outcome else panic("the scene has run")
}

test "say chooses by the rules and fills in by the old module" with scenarios {
  with_files(example_rules, example_messages, () => {
    expect run_command("say rules messages en coins 1 22")
      == CommandResult { stdout: "1 coin\n22 coins\n" }

    // The old module would have chosen "21 moneta".
    expect run_command("say rules messages pl coins 1 21 22 9223372036854775807")
      == CommandResult { stdout: "1 moneta\n21 monet\n22 monety\n9223372036854775807 monet\n" }
  })
}

test "say doesn't fall back on another form" with scenarios {
  expect outcome_of("say rules messages sl coins 1 102", example_rules, example_messages)
    == refusal(1, "sl has no text for coins.two, which 102 selects")
}

test "say refuses what it doesn't know" with scenarios {
  with_files(example_rules, example_messages, () => {
    expect run_command("say rules messages de coins 1") == refusal(2, "there are no rules for de")
    expect run_command("say rules messages en gems 1")
      == refusal(2, "there's no message named gems")
    for count in ["", "-1", "1.5", "9223372036854775808"] {
      outcome = run_command("say rules messages en coins {count}")
      expect outcome.exit_code == 2 and outcome.stdout == ""
    }
  })
}

test "a file that can't be read is named" with scenarios {
  with_files(example_rules, example_messages, () => {
    expect run_command("say absent messages en coins 1")
      == refusal(2, "\"absent\": no such file or folder")
    expect run_command("say rules rules en coins 1")
      == refusal(2, "rules:4: expected a message's name and a form, such as coins.one")
  })
}

test "check reports on the example" with scenarios {
  expected = """
    en: ready
      counts 0 to 2 cover every case (period 1)
    fr: not ready
      counts 0 to 1000001 cover every case (period 1000000)
      changed: other becomes many, first at 1000000
      missing text: coins.many, first needed at 1000000
    pl: ready
      counts 0 to 101 cover every case (period 100)
      changed: one becomes many, first at 21
    ru: ready
      counts 0 to 99 cover every case (period 100)
      never selected: the rule for other on line 21
    sl: not ready
      counts 0 to 99 cover every case (period 100)
      new: the old module doesn't know sl
      missing text: coins.two, first needed at 2
    3 of 5 languages ready

    """

  expect outcome_of("check rules messages", example_rules, example_messages)
    == CommandResult { exit_code: 1, stdout: expected }
}

test "a language that only one of the files has isn't ready" with scenarios {
  expected = """
    ja: not ready
      counts 0 to 0 cover every case (period 1)
      missing text: coins.other, first needed at 0
    de: not ready
      no rules
    0 of 2 languages ready

    """

  rules = "[ja]\nother: otherwise"
  messages = "[de]\ncoins.one = %d Münze\ncoins.other = %d Münzen"
  expect outcome_of("check rules messages", rules, messages)
    == CommandResult { exit_code: 1, stdout: expected }
}

test "divisors that never line up are refused, and nothing is called ready" with scenarios {
  rules = "[ru]\none: n % 9223372036854775807 = 1\nmany: otherwise"
  expect outcome_of("check rules messages", rules, example_messages)
    == refusal(2, "ru: the divisors' least common multiple is above the largest count")
}

type Repeats = Int where 0 <= it <= 40

// The model's games only have small counts and a few rules.
test "findings are shown in full, however far or many" (count: Count, repeats: Repeats)
    with scenarios {
  highest = count.checked_add(1) else max_count
  var expected = "ja: not ready\n  counts 0 to {highest} cover every case (period 1)\n"
  expected += "  changed: other becomes few, first at {count}\n"
  for line in 3..3 + repeats {
    expected += "  never selected: the rule for few on line {line}\n"
  }

  expected += "  missing text: coins.few, first needed at {count}\n0 of 1 language ready\n"

  rules = "[ja]\n" + "few: n = {count}\n".repeat(1 + repeats) + "other: otherwise"
  messages = "[ja]\ncoins.other = %d枚"
  expect outcome_of("check rules messages", rules, messages)
    == CommandResult { exit_code: 1, stdout: expected }
}

test "check agrees with trying every count" (language: ModelLanguage) with scenarios {
  game = ModelGame {
    languages: [ModelLanguage { ..language, forgotten_in: none }],
    message_count: 1,
  }

  expect outcome_of("check rules messages", game.rule_file(), game.message_file())
    == game.expected_check()
}

test "check agrees with the model on several languages and messages" (drawn: ModelGame)
    with scenarios {
  game = each(drawn, drawn.as_family())
  expect outcome_of("check rules messages", game.rule_file(), game.message_file())
    == game.expected_check()
}

test "a language is ready just when say has all of its texts, and none is broken" (
  drawn_game: ModelGame,
  drawn: List<Count>,
) with scenarios {
  game = each(drawn_game, drawn_game.as_family())

  counts = model.covering_counts + drawn + [max_count]
  operands = counts.map(count => "{count}").join(" ")
  with_files(game.rule_file(), game.message_file(), () => {
    verdicts = run_command("check rules messages").stdout.lines().map(line => "{line}")
    for language in game.languages {
      var said = 0, is_broken = false
      for message in Message.all {
        outcome = run_command("say rules messages {language.code.text} {message.name} {operands}")
        expect outcome == game.expected_say(language.code, message, counts)
        if outcome.exit_code == 0 { said += 1 }
        if model.has_damage(outcome.stdout) { is_broken = true }
      }

      expect verdicts.has("{language.code.text}: ready")
        == (said > 0 and said == game.messages().size and not is_broken)
    }
  })
}

test "export lays out a PO file, with the source's unfilled texts" with scenarios {
  messages = """
    [en]
    lives.one = %d "extra" life \\o/
    lives.other = %d "extra" lives, 100%% free
    coins.one = %d coin
    coins.other = %d coins

    [ja]
    coins.one = コイン一枚
    coins.other = コイン%d枚
    lives.other =

    """

  stdout = """
    msgid ""
    msgstr ""
    "Language: ja\\n"
    "MIME-Version: 1.0\\n"
    "Content-Type: text/plain; charset=UTF-8\\n"
    "Content-Transfer-Encoding: 8bit\\n"
    "Plural-Forms: nplurals=1; plural=0;\\n"

    #. [0] other: 0, 1, 2
    msgctxt "lives"
    msgid "%d \\"extra\\" life \\\\o/"
    msgid_plural "%d \\"extra\\" lives, 100%% free"
    msgstr[0] ""

    #. [0] other: 0, 1, 2
    msgctxt "coins"
    msgid "%d coin"
    msgid_plural "%d coins"
    msgstr[0] "コイン%d枚"

    """

  rules = like_english(["en"]) + "[ja]\nother: otherwise\none: n = 1\n"
  expect outcome_of("export rules messages en ja", rules, messages) == CommandResult { stdout }
}

test "export takes the source's texts by its own rules, and has a line for each slot"
    with scenarios {
  ending = """
    "Plural-Forms: nplurals=3; plural=n<2 ? 0 : n%1000000==0 ? 1 : 2;\\n"

    #. [0] one: 0, 1
    #. [1] many: 1000000, 2000000, 3000000
    #. [2] other: 2, 3, 4
    msgctxt "coins"
    msgid "%d moneta"
    msgid_plural "%d monety"
    msgstr[0] "%d pièce"
    msgstr[1] ""
    msgstr[2] "%d pièces"

    """

  outcome = outcome_of("export rules messages pl fr", example_rules, example_messages)
  expect outcome.exit_code == 0 and outcome.stderr == "" and outcome.stdout.ends_with(ending)
}

test "export fails as say does if the source lacks a text" with scenarios {
  rules = like_english(["en"]) + "[ja]\nother: otherwise\n"
  messages = english_coins + "lives.one = %d life\n"
  expect outcome_of("export rules messages en ja", rules, messages)
    == refusal(1, "en has no text for lives.other, which 2 selects")
}

test "export refuses a source or a language without rules" with scenarios {
  command = "export rules messages {each("en de", "de en")}"
  expect outcome_of(command, like_english(["en"]), english_coins)
    == refusal(2, "there are no rules for de")
}

test "export refuses divisors that never line up" with scenarios {
  rules = like_english(["en"]) + "[ru]\none: n % {max_count} = 1 or n % 2 = 1\nmany: otherwise"
  expect outcome_of("export rules messages en ru", rules, english_coins)
    == refusal(2, "ru: the divisors' least common multiple is above the largest count")
}

test "import takes a PO file as a translator's tool has rewritten it" with scenarios {
  messages = """
    [pl]
    # Checked for the shop screen.
    coins.one=%d moneta
    coins.few = %d monet
    keys.one = %d klucz

    # The source.
    [en]
    coins.one = %d coin
    coins.other = %d coins
    lives.one = %d life
    lives.other = %d lives
    keys.one = %d key
    keys.other = %d keys

    """

  po = """
    # Polish texts.
    msgid ""
    msgstr ""
    "Project-Id-Version: game\\n"
    "Language: pl\\n"
    "Content-Type: text/plain; charset=UTF-8\\n"
    "Plural-Forms: nplurals=3; plural=(n==1 ? 0 : n%10>=2 && n%10<=4 && (n%100<10 "
    "|| n%100>=20) ? 1 : 2);\\n"

    #. [0] one: 1
    #, c-format
    msgctxt "lives"
    msgid "%d life"
    msgid_plural "%d lives"
    msgstr[0] "%d \\"życie\\""
    msgstr[1] ""
    "%d "
    "życia"
    msgstr[2] " %d żyć "

    msgctxt "coins"
    msgid "%d coin"
    msgid_plural "%d coins"
    msgstr[0] "%d moneta"
    msgstr[1] "%d monety"
    msgstr[2] "%d monet"

    #, fuzzy, c-format
    msgctxt "keys"
    msgid "%d key"
    msgid_plural "%d keys"
    msgstr[0] "%d klawisz"
    msgstr[1] "%d klawisze"
    msgstr[2] "%d klawiszy"

    msgctxt "gems"
    msgid "%d gem"
    msgid_plural "%d gems"
    msgstr[0] "%d klejnot"
    msgstr[1] "%d klejnoty"
    msgstr[2] "%d klejnotów"

    #~ msgctxt "coins"
    #~ msgid "%d penny"
    #~ msgid_plural "%d pennies"
    #~ msgstr[0] "%d grosz"
    #~ msgstr[1] "%d grosze"
    #~ msgstr[2] "%d groszy"

    """

  stdout = """
    [pl]
    # Checked for the shop screen.
    coins.one=%d moneta
    coins.few = %d monety
    keys.one = %d klucz
    lives.one = %d "życie"
    lives.few = %d życia
    lives.many = %d żyć
    coins.many = %d monet

    # The source.
    [en]
    coins.one = %d coin
    coins.other = %d coins
    lives.one = %d life
    lives.other = %d lives
    keys.one = %d key
    keys.other = %d keys

    """

  rules = like_english(["en"])
    + "[pl]\none: n = 1\nfew: n % 10 = 2..4 and n % 100 != 12..14\nmany: otherwise\n"
  stderr = "plurals: in.po:36: skipped, as there's no message named gems\n"
  expect outcome_of("import rules messages pl in.po", rules, messages, po)
    == CommandResult { stdout, stderr }
}

test "import matches reordered slots, and adds a section" with scenarios {
  formula = "(n%10==1 && n%100!=11 ? 0 : n != 0 ? 1 : 2)"
  section = "[lv]\ncoins.zero = %d monētu\ncoins.one = %d monēta\ncoins.other = %d monētas\n"
  rules = like_english(["en"])
    + "[lv]\nzero: n = 0\none: n % 10 = 1 and n % 100 != 11\nother: otherwise\n"
  po = coins_po("lv", formula, ["%d monēta", "%d monētas", "%d monētu"])
  expect outcome_of("import rules messages lv in.po", rules, english_coins, po)
    == CommandResult { stdout: "{english_coins}\n{section}" }
}

test "import skips blank texts and a slot that no count gets" with scenarios {
  rules = like_english(["en"]) + """
    [ru]
    one: n % 10 = 1 and n % 100 != 11
    few: n % 10 = 2..4 and n % 100 != 12..14
    many: n % 10 = 0, 5..9 or n % 100 = 11..14
    other: otherwise
    """

  formula = "(n%10==1 && n%100!=11 ? 0 : n%10>=2 && n%10<=4 && !(n%100>=12 && n%100<=14) ? 1 : "
    + "n%10==0 || (n%10>=5 && n%10<=9) || (n%100>=11 && n%100<=14) ? 2 : 3)"
  above = english_coins + "\n[ru]\ncoins.one = %d монета\n"
  messages = above + "coins.few =\ncoins.many = %d монет\n"
  po = coins_po("ru", formula, ["", "%d монеты", "\u{200b}", "%d монеты"])
  expect outcome_of("import rules messages ru in.po", rules, messages, po)
    == CommandResult { stdout: above + "coins.few = %d монеты\ncoins.many = %d монет\n" }
}

test "import refuses a clash that comes from our divisor" with scenarios {
  rules = like_english(["en"]) + "[fr]\none: n < 2\nmany: n % 1000000 = 0\nother: otherwise\n"
  po = coins_po("fr", "(n > 1)", ["%d pièce", "%d pièces"])
  expect outcome_of("import rules messages fr in.po", rules, english_coins, po)
    == refusal(2, "in.po:5: Plural-Forms disagrees with the rules, first at 1000000")
}

test "import refuses a clash that comes from the PO file's threshold" with scenarios {
  rules = like_english(["en"]) + "[pt-BR]\none: n = 0..1\nother: otherwise\n"
  po = coins_po("pt_BR", "n<=1 || n>5000000000000 && n%10==7 ? 0 : 1", ["%d moeda", "%d moedas"])
  expect outcome_of("import rules messages pt-BR in.po", rules, english_coins, po)
    == refusal(2, "in.po:5: Plural-Forms disagrees with the rules, first at 5000000000007")
}

test "import's other refusals name the PO file and the line" with scenarios {
  (po, message) = each(
    (
      coins_po("de", "(n != 1)", ["%d Münze", `%d Münzen\nim Beutel`]),
      "11: a message file can't hold a text with a line break or a control character",
    ),
    (coins_po("de", "n != 1", ["a", `b\`]), "11: the string has no closing quote"),
    (coins_po("nl", "n != 1", ["a", "b"]), `3: the Language is "nl", and not de`),
    (
      coins_po("de", "n - 1", ["a", "b"]),
      `5: Plural-Forms: expected the end of the formula before "- 1;"`,
    ),
    (
      coins_po("de", "n == 1 ? 2 : 0", ["a", "b"]),
      "5: Plural-Forms gives 1 the slot 2, which isn't below nplurals",
    ),
    (
      coins_po("de", "n % {max_count} == 1 || n % 2 == 1", ["a", "b"]),
      "5: de: the divisors' least common multiple is above the largest count",
    ),
  )
  expect outcome_of("import rules messages de in.po", like_english(["en", "de"]), english_coins, po)
    == refusal(2, "in.po:{message}")
}

test "import refuses a language without rules" with scenarios {
  command = "import rules messages de absent"
  expect outcome_of(command, like_english(["en"]), english_coins)
    == refusal(2, "there are no rules for de")
}

test "an export has the model's slots and texts, and importing it changes nothing" (
  drawn: ModelGame,
) with scenarios {
  game = each(drawn, drawn.as_family())
  with_files(game.rule_file(), game.message_file(), () => {
    for language in game.languages {
      code = language.code.text
      exported = run_command("export rules messages {code} {code}")
      expect exported.exit_code == game.expected_export_code(language.code)
      if exported.exit_code != 0 {
        expect exported.stdout == ""
        continue
      }

      expect exported.stdout.ends_with(game.expected_entries(language.code))
      write_file("in.po", exported.stdout)
      expect run_command("import rules messages {code} in.po")
        == CommandResult { stdout: game.message_file() }
    }
  })
}

test "any text that a message file can hold survives the trip" (drawn: Text) with scenarios {
  text = "\\{drawn.chars.filter(char => not sections.is_control(char)).map(char => "{char}").join("")}\t\"\\n"
  messages = "\u{feff}[de]\r\n coins.other={text}\t\r\ncoins.one=\u{200b}\n{english_coins}# end"
  with_files(like_english(["en", "de"]), messages, () => {
    write_file("in.po", run_command("export rules messages en de").stdout)
    expect run_command("import rules messages de in.po") == CommandResult { stdout: messages }

    write_file("messages", english_coins)
    expect run_command("import rules messages de in.po")
      == CommandResult { stdout: "{english_coins}\n[de]\ncoins.other = {text}\n" }
  })
}

test "after an import, each count says the text that the PO file gives it" (
  language: ModelLanguage,
  far: Count,
) with scenarios {
  counts = model.covering_counts + [far, max_count]
  with_files(like_english(["en"]) + "[xx]\n{language.rule_lines()}", english_coins, () => {
    var po = run_command("export rules messages en xx").stdout
    for number, (form, _) in language.slots() {
      po = po.replace("msgstr[{number}] \"\"", "msgstr[{number}] \"%d {form.name}\"")
    }

    write_file("in.po", po)
    write_file("messages", run_command("import rules messages xx in.po").stdout)
    expect run_command("say rules messages xx coins {counts.map(count => "{count}").join(" ")}")
      == CommandResult {
        stdout: counts.map(count => "{count} {language.form(count).name}\n").join(""),
      }
  })
}

test "say borrows a text that a regional language leaves blank" with scenarios {
  messages = """
    [en]
    rank.one = Armor of the first rank
    rank.other = Rank %d

    [en-GB]
    rank.one = Armour of the first rank
    rank.other =
    """

  stdout = "Armour of the first rank\nRank 2\n"
  expect outcome_of("say rules messages en-GB rank 1 2", like_english(["en", "en-GB"]), messages)
    == CommandResult { stdout }
}

test "a regional language needs no section, and its own rules choose the form" with scenarios {
  base_rules = each("[pt]\none: n = 0..1\nother: otherwise\n\n", "")
  rules = like_english(["en"]) + base_rules + like_english(["pt-PT"])
  messages = "[pt]\ncoins.one = %d moeda\ncoins.other = %d moedas\n"
  expect outcome_of("say rules messages pt-PT coins 0 1 2", rules, messages)
    == CommandResult { stdout: "0 moedas\n1 moeda\n2 moedas\n" }
}

test "a regional language doesn't borrow its base's rules" with scenarios {
  command = each("say rules messages en-GB coins 1", "export rules messages en en-GB")
  expect outcome_of(command, like_english(["en"]), english_coins)
    == refusal(2, "there are no rules for en-GB")
}

test "say doesn't borrow from a sibling, or from a shorter code than the base" with scenarios {
  rules = like_english(["en"]) + "[zh]\nother: otherwise\n\n[zh-Hant-HK]\nother: otherwise\n"
  messages = "[zh]\ncoins.other = %d 枚金币\n\n[zh-Hant]\ncoins.other =\n\n[zh-Hant-TW]\ncoins.other = %d 枚金幣\n"
  expect outcome_of("say rules messages zh-Hant-HK coins 5", rules, messages)
    == refusal(1, "zh-Hant-HK has no text for coins.other, which 5 selects")
}

test "check counts just the borrowed texts that some count needs" with scenarios {
  messages = """
    [en]
    coins.one = %d coin
    coins.few = a few coins
    coins.other = %d coins
    colors.one = %d color
    colors.other = %d colors

    [en-GB]
    colors.one = %d colour
    colors.other = %d colours
    """

  stdout = """
    en: ready
      counts 0 to 2 cover every case (period 1)
    en-GB: ready
      counts 0 to 2 cover every case (period 1)
      new: the old module doesn't know en-GB
      borrowed: 2 texts from en
    2 of 2 languages ready

    """

  expect outcome_of("check rules messages", like_english(["en", "en-GB"]), messages)
    == CommandResult { stdout }
}

test "check's borrowed line comes last, and only for a regional language with rules"
    with scenarios {
  rules = like_english(["es"])
    + "[es_419]\none: n = 1\nmany: n % 1000000 = 0 and n != 0\nother: otherwise\n\n"
    + like_english(["es-mx"])

  messages = """
    [es]
    coins.one = %d moneda
    coins.other = %d monedas

    [es_419]
    coins.one = %d ficha

    [es-AR]
    coins.one = %d peso
    """

  stdout = """
    es: ready
      counts 0 to 2 cover every case (period 1)
      new: the old module doesn't know es
    es_419: not ready
      counts 0 to 1000001 cover every case (period 1000000)
      new: the old module doesn't know es_419
      missing text: coins.many, first needed at 1000000
      borrowed: 1 text from es
    es-mx: not ready
      counts 0 to 2 cover every case (period 1)
      new: the old module doesn't know es-mx
      missing text: coins.one, first needed at 1
      missing text: coins.other, first needed at 0
    es-AR: not ready
      no rules
    1 of 4 languages ready

    """

  expect outcome_of("check rules messages", rules, messages)
    == CommandResult { exit_code: 1, stdout }
}

test "export shows borrowed texts, in the slots and for the source" with scenarios {
  messages = """
    [en]
    coins.one = %d coin
    coins.other = %d coins
    taxis.one = %d taxi
    taxis.other = %d taxis
    lives.one = %d life
    lives.other = %d lives

    [zh]
    coins.other = %d 枚金币
    taxis.other = %d 辆出租车

    [zh-SG]
    taxis.other = %d 辆德士
    """

  stdout = """
    msgid ""
    msgstr ""
    "Language: zh-SG\\n"
    "MIME-Version: 1.0\\n"
    "Content-Type: text/plain; charset=UTF-8\\n"
    "Content-Transfer-Encoding: 8bit\\n"
    "Plural-Forms: nplurals=1; plural=0;\\n"

    #. [0] other: 0, 1, 2
    msgctxt "coins"
    msgid "%d coin"
    msgid_plural "%d coins"
    msgstr[0] "%d 枚金币"

    #. [0] other: 0, 1, 2
    msgctxt "taxis"
    msgid "%d taxi"
    msgid_plural "%d taxis"
    msgstr[0] "%d 辆德士"

    #. [0] other: 0, 1, 2
    msgctxt "lives"
    msgid "%d life"
    msgid_plural "%d lives"
    msgstr[0] ""

    """

  rules = like_english(["en", "en-GB"]) + "[zh-SG]\nother: otherwise\n"
  expect outcome_of("export rules messages en-GB zh-SG", rules, messages)
    == CommandResult { stdout }
}

test "import puts a regional language's texts into a section of its own" with scenarios {
  messages = """
    [en]
    colors.one = %d color
    colors.other = %d colors
    coins.one = %d coin
    coins.other = %d coins

    """

  po = """
    msgid ""
    msgstr ""
    "Language: en_GB\\n"
    "Content-Type: text/plain; charset=UTF-8\\n"
    "Plural-Forms: nplurals=2; plural=(n != 1);\\n"

    msgctxt "colors"
    msgid "%d color"
    msgid_plural "%d colors"
    msgstr[0] "%d colour"
    msgstr[1] "%d colours"
    """

  stdout = "{messages}\n[en-GB]\ncolors.one = %d colour\ncolors.other = %d colours\n"
  rules = like_english(["en", "en-GB"])
  expect outcome_of("import rules messages en-GB in.po", rules, messages, po)
    == CommandResult { stdout }
}

test "import doesn't copy a borrowed text, but replaces an own one even with the base's"
    with scenarios {
  (before, after) = each(
    ("", "\n[en-GB]\ncoins.other = %d pence\n"),
    ("[en-GB]\ncoins.one =\n", "[en-GB]\ncoins.one =\ncoins.other = %d pence\n"),
    ("[en-GB]\ncoins.other =\n", "[en-GB]\ncoins.other = %d pence\n"),
    ("[en-GB]\ncoins.one = a penny\n", "[en-GB]\ncoins.one = %d coin\ncoins.other = %d pence\n"),
  )
  messages = english_coins + before
  po = coins_po("en-GB", "n != 1", ["%d coin", "%d pence"])
  rules = like_english(["en", "en-GB"])
  expect outcome_of("import rules messages en-GB in.po", rules, messages, po)
    == CommandResult { stdout: english_coins + after }
}

fn out_of_date(line_number: Int, name: Str) -> Text {
  "plurals: in.po:{line_number}: skipped, as the entry for {name} is out of date\n"
}

test "an old export doesn't bring back a text that the base has changed" with scenarios {
  messages = "[en]\ncoins.one = %d gem\ncoins.other = %d gems\n"
  po = coins_po("en-GB", "(n != 1)", ["%d coin", "%d coins"])
  rules = like_english(["en", "en-GB"])
  expect outcome_of("import rules messages en-GB in.po", rules, messages, po)
    == CommandResult { stdout: messages, stderr: out_of_date(7, "coins") }
}

test "import skips the translations of old sentences, and takes the rest" with scenarios {
  messages = """
    [en]
    coins.one = %d coin
    coins.other = %d gold coins
    keys.one = %d card
    keys.other = %d cards
    spares.one = %d key
    spares.other = %d keys
    lives.one = %d life
    lives.other = %d lives

    [de]
    coins.one = %d Münze
    coins.other = %d Goldmünzen

    """

  po = po_with("de", 2, "(n != 1)", [
    po_entry("coins", "%d coin", "%d coins", ["%d Taler", "%d Taler"]),
    po_entry("keys", "%d key", "%d keys", ["%d Schlüssel", "%d Schlüssel"]),
    po_entry("lives", "%d life", "%d lives", ["%d Leben", "%s Leben"]),
  ])
  expect outcome_of("import rules messages de in.po", like_english(["en", "de"]), messages, po)
    == CommandResult {
      stdout: messages + "lives.one = %d Leben\nlives.other = %s Leben\n",
      stderr: out_of_date(7, "coins") + out_of_date(13, "keys"),
    }
}

test "a broken placeholder holds a language back, if some count needs it" with scenarios {
  messages = """
    [de]
    coins.one = eine Münze
    coins.other = %s Münzen
    coins.few = %s Münzen
    keys.one = %1$d Schlüssel
    keys.other = %d Schlüssel, 100% sicher
    lives.other = %d%%%D Leben

    [tr]
    coins.one = %d altın, %50 indirim
    coins.other = %d altın, %%s
    keys.one = %d anahtar %
    keys.other = %dx anahtar
    lives.one = %d can
    lives.other = %d can
    lives.many = %ld can

    """

  stdout = """
    de: not ready
      counts 0 to 2 cover every case (period 1)
      missing text: lives.one, first needed at 1
      broken text: keys.one, first needed at 1
      broken text: coins.other, first needed at 0
      broken text: lives.other, first needed at 0
    tr: ready
      counts 0 to 2 cover every case (period 1)
      new: the old module doesn't know tr
    1 of 2 languages ready

    """

  expect outcome_of("check rules messages", like_english(["de", "tr"]), messages)
    == CommandResult { exit_code: 1, stdout }
}

const lost_letter = """
  [de]
  coins.one = %d Münze
  coins.other = %d M\u{fffd}nzen

  [de-CH]
  coins.one = %02d Rappen
  coins.other = %d Rappen

  [de-LU]
  coins.other = %d Münzen

  """

test "a lost letter holds back its language, and any that borrows the text" with scenarios {
  stdout = """
    de: not ready
      counts 0 to 2 cover every case (period 1)
      broken text: coins.other, first needed at 0
    de-AT: not ready
      counts 0 to 2 cover every case (period 1)
      new: the old module doesn't know de-AT
      broken text: coins.other, first needed at 0
      borrowed: 2 texts from de
    de-CH: not ready
      counts 0 to 2 cover every case (period 1)
      new: the old module doesn't know de-CH
      broken text: coins.one, first needed at 1
    de-LU: ready
      counts 0 to 2 cover every case (period 1)
      new: the old module doesn't know de-LU
      borrowed: 1 text from de
    1 of 4 languages ready

    """

  rules = like_english(["de", "de-AT", "de-CH", "de-LU"])
  expect outcome_of("check rules messages", rules, lost_letter)
    == CommandResult { exit_code: 1, stdout }
}

test "say shows a broken text, which wins over the base's" with scenarios {
  rules = like_english(["en", "de-CH"])
  expect outcome_of("say rules messages de-CH coins 1 5", rules, lost_letter)
    == CommandResult { stdout: "%02d Rappen\n5 Rappen\n" }
}

test "import skips a fuzzy entry, unless its flag is a whole obsolete entry's" with scenarios {
  var messages = "[en]\n", po = po_with("de", 2, "(n != 1)", [])
  for (noun, comments, singular, plural) in [
    ("coin", "#, fuzzy\n#~", "Taler", "Taler"),
    ("key", "#, fuzzy\n#~ msgstr[1] \"%d Noten\"", "Taste", "Tasten"),
    ("gem", "#! c-format, fuzzy", "Perle", "Perlen"),
    ("star", "#, fuzzy\n#~ msgid \"%d sun\"", "Star", "Stars"),
    ("map", "#, fuzzy\n#~ msgid \"Quit\"\n#~ msgstr \"Ende\"\n", "Karte", "Karten"),
  ] {
    messages += "{noun}s.one = %d {noun}\n{noun}s.other = %d {noun}s\n"
    po += "\n{comments}\n"
    po += po_entry("{noun}s", "%d {noun}", "%d {noun}s", ["%d {singular}", "%d {plural}"])
  }

  messages += "\n[de]\ncoins.one = %d Münze\ncoins.other = %d Münzen\n"
  stdout = messages + "maps.one = %d Karte\nmaps.other = %d Karten\n"
  expect outcome_of("import rules messages de in.po", like_english(["en", "de"]), messages, po)
    == CommandResult { stdout }
}

test "import accepts a Plural-Forms that ends in two semicolons, but no more formula"
    with scenarios {
  section = "[ro]\ncoins.one = %d monedă\ncoins.few = %d monede\ncoins.other = %d de monede\n"
  (ending, expected) = each(
    (";;", CommandResult { stdout: "{english_coins}\n{section}" }),
    (";; n>1", refusal(2, `in.po:5: Plural-Forms: expected the end of the formula before "n>1"`)),
  )
  formula = "(n==1 ? 0 : (n==0 || (n%100 > 0 && n%100 < 20)) ? 1 : 2)"
  rules =
    like_english(["en"]) + "[ro]\none: n = 1\nfew: n = 0 or n % 100 = 1..19\nother: otherwise\n"
  po = coins_po("ro", formula, ["%d monedă", "%d monede", "%d de monede"])
    .replace("2);", "2){ending}")
  expect outcome_of("import rules messages ro in.po", rules, english_coins, po) == expected
}
