// These tests run the real main, and the real C module, on a simulated machine.
import server/scenarios { CommandResult, run_command }

const example_rules: [u8] = embed "../example/rules.txt"
const example_messages: [u8] = embed "../example/messages.txt"

fn with_example(scene: fn()) {
  files = [("rules", example_rules), ("messages", example_messages)]
  scenarios.run(main, autostart: false, files: files, scene)
}

fn refusal(exit_code: u8, message: Str) -> CommandResult {
  CommandResult { exit_code, stderr: "plurals: {message}\n" }
}

test "say chooses by the rules and fills in by the old module" with scenarios {
  with_example(() => {
    expect run_command("say rules messages en coins 1 22")
      == CommandResult { stdout: "1 coin\n22 coins\n" }

    // The old module would have chosen "21 moneta".
    expect run_command("say rules messages pl coins 1 21 22 9223372036854775807")
      == CommandResult { stdout: "1 moneta\n21 monet\n22 monety\n9223372036854775807 monet\n" }
  })
}

test "say doesn't fall back on another form" with scenarios {
  with_example(() => {
    expect run_command("say rules messages sl coins 1 102")
      == refusal(1, "sl has no text for coins.two, which 102 selects")
  })
}

test "say refuses what it doesn't know" with scenarios {
  with_example(() => {
    expect run_command("say rules messages de coins 1") == refusal(2, "there are no rules for de")
    expect run_command("say rules messages en gems 1")
      == refusal(2, "there's no message named gems")
    for count in ["", "-1", "1.5", "9223372036854775808"] {
      outcome = run_command("say rules messages en coins {count}")
      expect outcome.exit_code == 2 and outcome.stdout == ""
    }
  })
}

test "a file that can't be read is named" with scenarios {
  with_example(() => {
    expect run_command("say absent messages en coins 1")
      == refusal(2, "\"absent\": no such file or folder")
    expect run_command("say rules rules en coins 1")
      == refusal(2, "rules:4: expected a message's name and a form, such as coins.one")
  })
}
