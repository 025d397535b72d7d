// Tests of `check`, through the real main.
import server/scenarios { CommandResult }
import ../forms { Count, max_count }
import ../main { example_messages, example_rules, outcome_of }
import ../model { ModelGame, ModelLanguage, refusal }
import ../samples { english_coins, english_rules, like_english, lost_letter, polish_rules }

type Repeats = Int where 0 <= it <= 40

test "check reports on the example" with scenarios {
  expected = """
    en: ready
      counts 0 to 2 cover every case (period 1)
    fr: not ready
      counts 0 to 1000001 cover every case (period 1000000)
      changed: other becomes many, first at 1000000
      missing text: coins.many, first needed at 1000000
    pl: ready
      counts 0 to 101 cover every case (period 100)
      changed: one becomes many, first at 21
    ru: ready
      counts 0 to 99 cover every case (period 100)
      never selected: the rule for other on line 21
    sl: not ready
      counts 0 to 99 cover every case (period 100)
      new: the old module doesn't know sl
      missing text: coins.two, first needed at 2
    3 of 5 languages ready

    """

  expect outcome_of("check rules messages", example_rules, example_messages)
    == CommandResult { exit_code: 1, stdout: expected }
}

test "check keeps the rule file's order, and looks past a far threshold" with scenarios {
  rules = "[pl]\n{polish_rules}other: n = 0\n\n"
    + "[en]\nmany: n >= 5000000000000 and n % 7 = 3\n{english_rules}"
  messages =
    english_coins + "\n[pl]\ncoins.one = %d moneta\ncoins.few = %d monety\ncoins.many = %d monet\n"
  stdout = """
    pl: ready
      counts 0 to 101 cover every case (period 100)
      changed: one becomes many, first at 21
      never selected: the rule for other on line 5
    en: not ready
      counts 0 to 5000000000006 cover every case (period 7)
      changed: other becomes many, first at 5000000000005
      missing text: coins.many, first needed at 5000000000005
    1 of 2 languages ready

    """

  expect outcome_of("check rules messages", rules, messages)
    == CommandResult { exit_code: 1, stdout }
}

test "a language that only one of the files has isn't ready" with scenarios {
  expected = """
    ja: not ready
      counts 0 to 0 cover every case (period 1)
      missing text: coins.other, first needed at 0
    de: not ready
      no rules
    0 of 2 languages ready

    """

  rules = "[ja]\nother: otherwise"
  messages = "[de]\ncoins.one = %d Münze\ncoins.other = %d Münzen"
  expect outcome_of("check rules messages", rules, messages)
    == CommandResult { exit_code: 1, stdout: expected }
}

test "check refuses a message file at its first mistake" with scenarios {
  messages = "[en]\ncoins.one = %d coin\ncoins.one = a coin\n[fr\n"
  expect outcome_of("check rules messages", like_english(["en"]), messages)
    == refusal(2, "messages:3: coins.one is already given above")
}

test "divisors that never line up are refused, and nothing is called ready" with scenarios {
  rules = "[ru]\none: n % 9223372036854775807 = 1\nmany: otherwise"
  expect outcome_of("check rules messages", rules, each(example_messages, english_coins))
    == refusal(2, "ru: the divisors' least common multiple is above the largest count")
}

// The model's games only have small counts and a few rules.
test "findings are shown in full, however far or many" (count: Count, repeats: Repeats)
    with scenarios {
  highest = count.checked_add(1) else max_count
  var expected = "ja: not ready\n  counts 0 to {highest} cover every case (period 1)\n"
  expected += "  changed: other becomes few, first at {count}\n"
  for line in 3..3 + repeats {
    expected += "  never selected: the rule for few on line {line}\n"
  }

  expected += "  missing text: coins.few, first needed at {count}\n0 of 1 language ready\n"

  rules = "[ja]\n" + "few: n = {count}\n".repeat(1 + repeats) + "other: otherwise"
  messages = "[ja]\ncoins.other = %d枚"
  expect outcome_of("check rules messages", rules, messages)
    == CommandResult { exit_code: 1, stdout: expected }
}

test "check counts just the borrowed texts that some count needs" with scenarios {
  messages = """
    [en]
    coins.one = %d coin
    coins.few = a few coins
    coins.other = %d coins
    colors.one = %d color
    colors.other = %d colors

    [en-GB]
    colors.one = %d colour
    colors.other = %d colours
    """

  stdout = """
    en: ready
      counts 0 to 2 cover every case (period 1)
    en-GB: ready
      counts 0 to 2 cover every case (period 1)
      new: the old module doesn't know en-GB
      borrowed: 2 texts from en
    2 of 2 languages ready

    """

  expect outcome_of("check rules messages", like_english(["en", "en-GB"]), messages)
    == CommandResult { stdout }
}

test "check's borrowed line comes last, and only for a regional language with rules"
    with scenarios {
  rules = like_english(["es"])
    + "[es_419]\none: n = 1\nmany: n % 1000000 = 0 and n != 0\nother: otherwise\n\n"
    + like_english(["es-mx"])

  messages = """
    [es]
    coins.one = %d moneda
    coins.other = %d monedas

    [es_419]
    coins.one = %d ficha

    [es-AR]
    coins.one = %d peso
    """

  stdout = """
    es: ready
      counts 0 to 2 cover every case (period 1)
      new: the old module doesn't know es
    es_419: not ready
      counts 0 to 1000001 cover every case (period 1000000)
      new: the old module doesn't know es_419
      missing text: coins.many, first needed at 1000000
      borrowed: 1 text from es
    es-mx: not ready
      counts 0 to 2 cover every case (period 1)
      new: the old module doesn't know es-mx
      missing text: coins.one, first needed at 1
      missing text: coins.other, first needed at 0
    es-AR: not ready
      no rules
    1 of 4 languages ready

    """

  expect outcome_of("check rules messages", rules, messages)
    == CommandResult { exit_code: 1, stdout }
}

test "a broken placeholder holds a language back, if some count needs it" with scenarios {
  messages = """
    [de]
    coins.one = eine Münze
    coins.other = %s Münzen
    coins.few = %s Münzen
    keys.one = %1$d Schlüssel
    keys.other = %d Schlüssel, 100% sicher
    lives.other = %d%%%D Leben

    [tr]
    coins.one = %d altın, %50 indirim
    coins.other = %d altın, %%s
    keys.one = %d anahtar %
    keys.other = %dx anahtar
    lives.one = %d can
    lives.other = %d can
    lives.many = %ld can

    """

  stdout = """
    de: not ready
      counts 0 to 2 cover every case (period 1)
      missing text: lives.one, first needed at 1
      broken text: keys.one, first needed at 1
      broken text: coins.other, first needed at 0
      broken text: lives.other, first needed at 0
    tr: ready
      counts 0 to 2 cover every case (period 1)
      new: the old module doesn't know tr
    1 of 2 languages ready

    """

  expect outcome_of("check rules messages", like_english(["de", "tr"]), messages)
    == CommandResult { exit_code: 1, stdout }
}

test "a lost letter holds back its language, and any that borrows the text" with scenarios {
  stdout = """
    de: not ready
      counts 0 to 2 cover every case (period 1)
      broken text: coins.other, first needed at 0
    de-AT: not ready
      counts 0 to 2 cover every case (period 1)
      new: the old module doesn't know de-AT
      broken text: coins.other, first needed at 0
      borrowed: 2 texts from de
    de-CH: not ready
      counts 0 to 2 cover every case (period 1)
      new: the old module doesn't know de-CH
      broken text: coins.one, first needed at 1
    de-LU: ready
      counts 0 to 2 cover every case (period 1)
      new: the old module doesn't know de-LU
      borrowed: 1 text from de
    1 of 4 languages ready

    """

  rules = like_english(["de", "de-AT", "de-CH", "de-LU"])
  expect outcome_of("check rules messages", rules, lost_letter)
    == CommandResult { exit_code: 1, stdout }
}

test "check agrees with trying every count" (language: ModelLanguage) with scenarios {
  game = ModelGame {
    languages: [ModelLanguage { ..language, forgotten_in: none }],
    message_count: 1,
  }

  expect outcome_of("check rules messages", game.rule_file(), game.message_file())
    == game.expected_check()
}

test "check agrees with the model on several languages and messages" (drawn: ModelGame)
    with scenarios {
  game = each(drawn, drawn.as_family())
  expect outcome_of("check rules messages", game.rule_file(), game.message_file())
    == game.expected_check()
}
