// The command: it reads the files, calls the old module and prints. The rules are in other modules.
import cli
import io
import system
import ./catalog
import ./forms { Count }
import ./legacy { Legacy }
import ./rule_file
import ./sections { Mistake }

// Chooses a game's plural forms by rule tables.
type Command =
  // print a message for each count
  | say(rules: cli.File, messages: cli.File, language: Text, message: Text, counts: Counts)

Command is cli.Cli

type Counts = List<Count> where it.size > 0

table Problem  | exit_code: u8 {
  untranslated | 1
  bad_input    | 2
  lost_output  | 3
}

type Failure { problem: Problem, message: Text }

fn load<T: Owned>(file: cli.File, parse: fn(Str) -> T fails Mistake) -> T {
  text = io.read_text(file.path()) catch e { fail Failure { problem: :bad_input, message: "{e}" } }
  parse(text) catch e {
    fail Failure { problem: :bad_input, message: "{file.text()}:{e.line_number}: {e.message}" }
  }
}

fn print(output: Str) {
  io.with_stdout(add => add(output)) catch e {
    fail Failure { problem: :lost_output, message: "the output is incomplete: {e}" }
  }
}

fn say(rules: cli.File, messages: cli.File, language: Str, name: Str, counts: [Count]) -> u8 {
  all_tables = load(rules, rule_file.parse)
  texts = load(messages, catalog.parse)
  chooser = all_tables.get(language)
    else fail Failure { problem: :bad_input, message: "there are no rules for {language}" }
  if not texts.names.has(name) {
    fail Failure { problem: :bad_input, message: "there's no message named {name}" }
  }

  var output = ""
  for count in counts {
    form = chooser.form(count)
    text = texts.text(language, name, form) else fail Failure {
      problem: :untranslated,
      message: "{language} has no text for {name}.{form.name}, which {count} selects",
    }

    output.add("{Legacy.fill(text, count)}\n")
  }

  print(output)
  0
}

fn main() -> u8 {
  command = cli.read<Command>("plurals") catch e { return cli.report(e) }
  match command {
    :say(rules, messages, language, name, counts) => say(rules, messages, language, name, counts)
  } catch failure {
    io.report(failure.problem.exit_code, "plurals: {system.unquoted_line(failure.message)}")
  }
}
