// Tests of `say`, through the real main.
import server/scenarios { CommandResult, run_command }
import ../main { example_messages, example_rules, outcome_of, with_files }
import ../model { refusal }
import ../samples { like_english, lost_letter, polish_rules }

test "say chooses by the rules and fills in by the old module" with scenarios {
  with_files(example_rules, example_messages, () => {
    expect run_command("say rules messages en coins 1 22")
      == CommandResult { stdout: "1 coin\n22 coins\n" }

    // The old module would have chosen "21 moneta".
    expect run_command("say rules messages pl coins 1 21 22 9223372036854775807")
      == CommandResult { stdout: "1 moneta\n21 monet\n22 monety\n9223372036854775807 monet\n" }
  })
}

test "say fills in every count and percent sign, and only needs the counts' own texts"
    with scenarios {
  messages = "[pl]\ncoins.few = %d monety, %d%% taniej\ncoins.many = %d monet (%%d, 5% = #1)\n"
  stdout = """
    0 monet (%d, 5% = #1)
    22 monety, 22% taniej
    9223372036854775807 monet (%d, 5% = #1)

    """

  command = "say rules messages pl coins 0 22 9223372036854775807"
  expect outcome_of(command, "[pl]\n{polish_rules}", messages) == CommandResult { stdout }
}

test "say doesn't fall back on another form" with scenarios {
  expect outcome_of("say rules messages sl coins 1 102", example_rules, example_messages)
    == refusal(1, "sl has no text for coins.two, which 102 selects")
}

test "say refuses what it doesn't know" with scenarios {
  with_files(example_rules, example_messages, () => {
    expect run_command("say rules messages de coins 1") == refusal(2, "there are no rules for de")
    expect run_command("say rules messages en gems 1")
      == refusal(2, "there's no message named gems")
    for count in ["", "-1", "1.5", "9223372036854775808"] {
      outcome = run_command("say rules messages en coins {count}")
      expect outcome.exit_code == 2 and outcome.stdout == ""
    }
  })
}

test "say borrows a text that a regional language leaves blank" with scenarios {
  messages = """
    [en]
    rank.one = Armor of the first rank
    rank.other = Rank %d

    [en-GB]
    rank.one = Armour of the first rank
    rank.other =
    """

  stdout = "Armour of the first rank\nRank 2\n"
  expect outcome_of("say rules messages en-GB rank 1 2", like_english(["en", "en-GB"]), messages)
    == CommandResult { stdout }
}

test "a regional language needs no section, and its own rules choose the form" with scenarios {
  base_rules = each("[pt]\none: n = 0..1\nother: otherwise\n\n", "")
  rules = like_english(["en"]) + base_rules + like_english(["pt-PT"])
  messages = "[pt]\ncoins.one = %d moeda\ncoins.other = %d moedas\n"
  expect outcome_of("say rules messages pt-PT coins 0 1 2", rules, messages)
    == CommandResult { stdout: "0 moedas\n1 moeda\n2 moedas\n" }
}

test "say doesn't borrow from a sibling, or from a shorter code than the base" with scenarios {
  rules = like_english(["en"]) + "[zh]\nother: otherwise\n\n[zh-Hant-HK]\nother: otherwise\n"
  messages = "[zh]\ncoins.other = %d 枚金币\n\n[zh-Hant]\ncoins.other =\n\n[zh-Hant-TW]\ncoins.other = %d 枚金幣\n"
  expect outcome_of("say rules messages zh-Hant-HK coins 5", rules, messages)
    == refusal(1, "zh-Hant-HK has no text for coins.other, which 5 selects")
}

test "say shows a broken text, which wins over the base's" with scenarios {
  rules = like_english(["en", "de-CH"])
  expect outcome_of("say rules messages de-CH coins 1 5", rules, lost_letter)
    == CommandResult { stdout: "%02d Rappen\n5 Rappen\n" }
}
