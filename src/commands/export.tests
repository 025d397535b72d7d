// Tests of `export`, through the real main.
import server/scenarios { CommandResult }
import ../forms { max_count }
import ../main { example_messages, example_rules, outcome_of }
import ../model { refusal }
import ../samples { english_coins, like_english, polish_rules }

test "export lays out a PO file, with the source's unfilled texts" with scenarios {
  messages = """
    [en]
    lives.one = %d "extra" life \\o/
    lives.other = %d "extra" lives, 100%% free
    coins.one = %d coin
    coins.other = %d coins

    [ja]
    coins.one = コイン一枚
    coins.other = コイン%d枚
    lives.other =

    """

  stdout = """
    msgid ""
    msgstr ""
    "Language: ja\\n"
    "MIME-Version: 1.0\\n"
    "Content-Type: text/plain; charset=UTF-8\\n"
    "Content-Transfer-Encoding: 8bit\\n"
    "Plural-Forms: nplurals=1; plural=0;\\n"

    #. [0] other: 0, 1, 2
    msgctxt "lives"
    msgid "%d \\"extra\\" life \\\\o/"
    msgid_plural "%d \\"extra\\" lives, 100%% free"
    msgstr[0] ""

    #. [0] other: 0, 1, 2
    msgctxt "coins"
    msgid "%d coin"
    msgid_plural "%d coins"
    msgstr[0] "コイン%d枚"

    """

  rules = like_english(["en"]) + "[ja]\nother: otherwise\none: n = 1\n"
  expect outcome_of("export rules messages en ja", rules, messages) == CommandResult { stdout }
}

test "export takes the source's texts by its own rules, and has a line for each slot"
    with scenarios {
  ending = """
    "Plural-Forms: nplurals=3; plural=n<2 ? 0 : n%1000000==0 ? 1 : 2;\\n"

    #. [0] one: 0, 1
    #. [1] many: 1000000, 2000000, 3000000
    #. [2] other: 2, 3, 4
    msgctxt "coins"
    msgid "%d moneta"
    msgid_plural "%d monety"
    msgstr[0] "%d pièce"
    msgstr[1] ""
    msgstr[2] "%d pièces"

    """

  outcome = outcome_of("export rules messages pl fr", example_rules, example_messages)
  expect outcome.exit_code == 0 and outcome.stderr == "" and outcome.stdout.ends_with(ending)
}

test "export shows a broken text, but not one that no count needs" with scenarios {
  stdout = """
    msgid ""
    msgstr ""
    "Language: pl\\n"
    "MIME-Version: 1.0\\n"
    "Content-Type: text/plain; charset=UTF-8\\n"
    "Content-Transfer-Encoding: 8bit\\n"
    "Plural-Forms: nplurals=3; plural=n==1 ? 0 : ((n%10>=2 && n%10<=4) && (n%100<12 || n%100>14)) ? 1 : 2;\\n"

    #. [0] one: 1
    #. [1] few: 2, 3, 4
    #. [2] many: 0, 5, 6
    msgctxt "coins"
    msgid "%d coin"
    msgid_plural "%d coins"
    msgstr[0] ""
    msgstr[1] "%s monety"
    msgstr[2] ""

    """

  rules = like_english(["en"]) + "[pl]\n{polish_rules}other: n = 0\n"
  messages = english_coins + "\n[pl]\ncoins.few = %s monety\ncoins.other = %d monety\n"
  expect outcome_of("export rules messages en pl", rules, messages) == CommandResult { stdout }
}

test "export shows borrowed texts, in the slots and for the source" with scenarios {
  messages = """
    [en]
    coins.one = %d coin
    coins.other = %d coins
    taxis.one = %d taxi
    taxis.other = %d taxis
    lives.one = %d life
    lives.other = %d lives

    [zh]
    coins.other = %d 枚金币
    taxis.other = %d 辆出租车

    [zh-SG]
    taxis.other = %d 辆德士
    """

  stdout = """
    msgid ""
    msgstr ""
    "Language: zh-SG\\n"
    "MIME-Version: 1.0\\n"
    "Content-Type: text/plain; charset=UTF-8\\n"
    "Content-Transfer-Encoding: 8bit\\n"
    "Plural-Forms: nplurals=1; plural=0;\\n"

    #. [0] other: 0, 1, 2
    msgctxt "coins"
    msgid "%d coin"
    msgid_plural "%d coins"
    msgstr[0] "%d 枚金币"

    #. [0] other: 0, 1, 2
    msgctxt "taxis"
    msgid "%d taxi"
    msgid_plural "%d taxis"
    msgstr[0] "%d 辆德士"

    #. [0] other: 0, 1, 2
    msgctxt "lives"
    msgid "%d life"
    msgid_plural "%d lives"
    msgstr[0] ""

    """

  rules = like_english(["en", "en-GB"]) + "[zh-SG]\nother: otherwise\n"
  expect outcome_of("export rules messages en-GB zh-SG", rules, messages)
    == CommandResult { stdout }
}

test "export fails as say does if the source lacks a text" with scenarios {
  rules = like_english(["en"]) + "[ja]\nother: otherwise\n"
  messages = english_coins + "lives.one = %d life\n"
  expect outcome_of("export rules messages en ja", rules, messages)
    == refusal(1, "en has no text for lives.other, which 2 selects")
}

test "export refuses a source or a language without rules" with scenarios {
  command = "export rules messages {each("en de", "de en")}"
  expect outcome_of(command, like_english(["en"]), english_coins)
    == refusal(2, "there are no rules for de")
}

test "export refuses divisors that never line up" with scenarios {
  rules = like_english(["en"]) + "[ru]\none: n % {max_count} = 1 or n % 2 = 1\nmany: otherwise"
  expect outcome_of("export rules messages en ru", rules, english_coins)
    == refusal(2, "ru: the divisors' least common multiple is above the largest count")
}
