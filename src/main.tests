// These tests run the real main, and the real C module, on a simulated machine. Those here are
// about more than one command. Each command's own are in commands/, and use the helpers below.
import server/scenarios { CommandResult, run_command, write_file }
import ./model { Message, ModelGame, ModelLanguage, refusal }
import ./samples { english_coins, like_english }

pub const example_rules: Str = embed "../example/rules.txt"
pub const example_messages: Str = embed "../example/messages.txt"

// Runs the scene on a machine whose only files are named rules and messages.
pub fn with_files(rules: Str, messages: Str, scene: fn()) {
  files = [("rules", rules.bytes), ("messages", messages.bytes)]
  scenarios.run(main, autostart: false, files: files, scene)
}

// Runs one command on those files. A PO file, if there is one, is named in.po.
pub fn outcome_of(command: Str, rules: Str, messages: Str, po: Str? = none) -> CommandResult {
  var outcome: CommandResult? = none
  with_files(rules, messages, () => {
    if po is some(text) { write_file("in.po", text) }
    outcome = run_command(command)
  })

  outcome else panic("the scene has run")
}

test "a file that can't be read is named" with scenarios {
  with_files(example_rules, example_messages, () => {
    expect run_command("say absent messages en coins 1")
      == refusal(2, "\"absent\": no such file or folder")
    expect run_command("say rules rules en coins 1")
      == refusal(2, "rules:4: expected a message's name and a form, such as coins.one")
  })
}

test "a regional language doesn't borrow its base's rules" with scenarios {
  command = each("say rules messages en-GB coins 1", "export rules messages en en-GB")
  expect outcome_of(command, like_english(["en"]), english_coins)
    == refusal(2, "there are no rules for en-GB")
}

test "a language is ready just when say has all of its texts, and none is broken" (
  drawn_game: ModelGame,
  drawn: List<Count>,
) with scenarios {
  game = each(drawn_game, drawn_game.as_family())

  counts = model.covering_counts + drawn + [max_count]
  operands = counts.map(count => "{count}").join(" ")
  with_files(game.rule_file(), game.message_file(), () => {
    verdicts = run_command("check rules messages").stdout.lines().map(line => "{line}")
    for language in game.languages {
      var said = 0, is_broken = false
      for message in Message.all {
        outcome = run_command("say rules messages {language.code.text} {message.name} {operands}")
        expect outcome == game.expected_say(language.code, message, counts)
        if outcome.exit_code == 0 { said += 1 }
        if model.has_damage(outcome.stdout) { is_broken = true }
      }

      expect verdicts.has("{language.code.text}: ready")
        == (said > 0 and said == game.messages().size and not is_broken)
    }
  })
}

test "an export has the model's slots and texts, and importing it changes nothing" (
  drawn: ModelGame,
) with scenarios {
  game = each(drawn, drawn.as_family())
  with_files(game.rule_file(), game.message_file(), () => {
    for language in game.languages {
      code = language.code.text
      exported = run_command("export rules messages {code} {code}")
      expect exported.exit_code == game.expected_export_code(language.code)
      if exported.exit_code != 0 {
        expect exported.stdout == ""
        continue
      }

      expect exported.stdout.ends_with(game.expected_entries(language.code))
      write_file("in.po", exported.stdout)
      expect run_command("import rules messages {code} in.po")
        == CommandResult { stdout: game.message_file() }
    }
  })
}

test "any text that a message file can hold survives the trip" (drawn: Text) with scenarios {
  text = "\\{drawn.chars.filter(char => not sections.is_control(char)).map(char => "{char}").join("")}\t\"\\n"
  messages = "\u{feff}[de]\r\n coins.other={text}\t\r\ncoins.one=\u{200b}\n{english_coins}# end"
  with_files(like_english(["en", "de"]), messages, () => {
    write_file("in.po", run_command("export rules messages en de").stdout)
    expect run_command("import rules messages de in.po") == CommandResult { stdout: messages }

    write_file("messages", english_coins)
    expect run_command("import rules messages de in.po")
      == CommandResult { stdout: "{english_coins}\n[de]\ncoins.other = {text}\n" }
  })
}

test "after an import, each count says the text that the PO file gives it" (
  language: ModelLanguage,
  far: Count,
) with scenarios {
  counts = model.covering_counts + [far, max_count]
  with_files(like_english(["en"]) + "[xx]\n{language.rule_lines()}", english_coins, () => {
    var po = run_command("export rules messages en xx").stdout
    for number, (form, _) in language.slots() {
      po = po.replace("msgstr[{number}] \"\"", "msgstr[{number}] \"%d {form.name}\"")
    }

    write_file("in.po", po)
    write_file("messages", run_command("import rules messages xx in.po").stdout)
    expect run_command("say rules messages xx coins {counts.map(count => "{count}").join(" ")}")
      == CommandResult {
        stdout: counts.map(count => "{count} {language.form(count).name}\n").join(""),
      }
  })
}
