// The command: it reads the files, calls the old module and prints. The rules are in other modules.
import cli
import io
import system
import ./catalog { Catalog }
import ./editing { EditableFile }
import ./forms { Count, Form, max_count }
import ./legacy { Legacy }
import ./message_file
import ./old_choice
import ./pairing { Choosers, Disagreement }
import ./patterns { Pattern, PeriodTooLong }
import ./po_export { Original }
import ./po_import { Delivery }
import ./readiness
import ./report { Report }
import ./rule_file
import ./sections { Mistake }
import ./survey { Survey, Versions }
import ./tables { Table }
import ./wording

// Chooses a game's plural forms by rule tables.
type Command =
  // report changed choices, unselected rules and missing text
  | check(rules: cli.File, messages: cli.File)
  // print a message for each count
  | say(rules: cli.File, messages: cli.File, language: Text, message: Text, counts: Counts)
  // print a language's PO file, for its translator
  | export(rules: cli.File, messages: cli.File, source: Text, language: Text)
  // print the message file with a PO file's texts put in
  | import(rules: cli.File, messages: cli.File, language: Text, po: cli.File)

Command is cli.Cli

type Counts = List<Count> where it.size > 0

table Problem  | exit_code: u8 {
  untranslated | 1
  bad_input    | 2
  lost_output  | 3
}

type Failure { problem: Problem, message: Text }

fn bad_input(take message: Text) -> Failure { Failure { problem: :bad_input, message } }

fn located(file: cli.File, line_number: Int, message: Str) -> Text {
  "{file.text()}:{line_number}: {message}"
}

fn bad_file(file: cli.File, mistake: Mistake) -> Failure {
  bad_input(located(file, mistake.line_number, mistake.message))
}

fn load<T: Owned>(file: cli.File, parse: fn(Str) -> T fails Mistake) -> T {
  claim if fails { fails Failure { problem: :bad_input, .. } }

  text = io.read_text(file.path()) catch e { fail bad_input("{e}") }
  parse(text) catch e { fail bad_file(file, e) }
}

// Other ways of printing choose the exit code themselves when output is lost.
fn print(output: Str) {
  claim if succeeds { io.printed() == output.bytes }
  claim fails == (io.write_stdout failed)
  claim if fails { fails Failure { problem: :lost_output, .. } }

  io.write_stdout(output) catch e {
    fail Failure { problem: :lost_output, message: "the output is incomplete: {e}" }
  }
}

fn print_help(lines: [LogLine]) -> u8 {
  print(lines.map(line => "{line.unquoted()}\n").join(""))
  0
}

fn period_too_long(subject: Str) -> Failure {
  bad_input("{subject}: the divisors' least common multiple is above the largest count")
}

// This many take up to about a second.
const slow_comparisons = 100_000_000

fn warn_if_slow(language: Str, pattern: Pattern, comparisons: Int) {
  cover = pattern.cover()
  if cover.size() * comparisons > slow_comparisons {
    counts = "{cover.size()} counts to try (period {cover.period})"
    work = "{counts}, with up to {comparisons.with_noun("comparison", "comparisons")} each"
    Log.line("plurals: {language}: this may be slow: {system.unquoted_line(work)}")
  }
}

// Runs `work`, which tries the counts that cover the pattern. The user is warned first if that's
// slow. If the period is too long, the refusal is about the language, unless another subject is
// given.
fn try_counts<T: Owned, E>(
  language: Str,
  pattern: Pattern,
  comparisons: Int,
  work: fn() -> T fails PeriodTooLong | E,
  subject: Str? = none,
) -> T {
  {
    warn_if_slow(language, pattern, comparisons)
    work()
  } catch PeriodTooLong {} {
    fail period_too_long(subject else language)
  }
}

fn survey_language(language: Str, rules: Table) -> Survey {
  claim if succeeds { result.versions.after == rules }
  claim if succeeds {
    any old_choice.load(asked) returned choice {
      asked == language and result.versions.before == choice
    }
  }

  // A language is only refused for a period that's too long, or for the old module's sake.
  claim if fails {
    old_choice.load failed or any old_choice.load(_) returned before {
      patterns.period_of(Versions { before, after: rules }.pattern().divisors) fails _
    }
  }

  // The user is warned before a long survey begins, and isn't troubled about a short one.
  claim before Survey.of(versions) {
    if versions.pattern().cover() returns cover {
      (Log.line called) == (cover.size() * rules.comparisons() > slow_comparisons)
    }
  }

  before = old_choice.load(language) catch e {
    fail match e {
      PeriodTooLong(_) => period_too_long(language)
      old_choice.WrongDeclaration(wrong) => {
        choice = "the old module's choice for {wrong.count}"
        bad_input("{language}: {choice} contradicts its threshold and divisors")
      }
    }
  }

  versions = Versions { before, after: rules }
  try_counts(language, versions.pattern(), rules.comparisons(), () => Survey.of(versions))
}

// Each survey compares a language's own rules with the old module's choice for that language.
spec fn are_surveys_of(surveys: Map<Text, Survey>, all_tables: Map<Text, Table>) -> Bool {
  every language, survey in surveys {
    all_tables.get(language) == survey.versions.after
      and any old_choice.load(asked) returned choice {
        asked == language and survey.versions.before == choice
      }
  }
}

fn survey_all(all_tables: Map<Text, Table>) -> Map<Text, Survey> {
  claim if succeeds { result.keys() == all_tables.keys() }
  claim if succeeds { are_surveys_of(result, all_tables) }
  claim fails == (survey_language failed)

  var surveys = Map<Text, Survey>()
  for language, rules in all_tables { surveys[language] = survey_language(language, rules) }
  surveys
}

fn check(all_tables: Map<Text, Table>, texts: Catalog) -> u8 {
  // It gives 0 just when no player, in any language of either file, could meet a missing or broken
  // message.
  claim if succeeds {
    result == if readiness.is_every_language_ready(all_tables, texts) { 0 } else { 1 }
  }

  claim never fails Failure { problem: :untranslated, .. }
  claim if fails { survey_all failed or io.write_stdout failed }

  // It prints the report on those tables and texts, and nothing else.
  claim if succeeds {
    any survey_all(asked) returned surveys {
      identical(asked, all_tables) and io.printed() == Report.of(surveys, texts).text().bytes
    }
  }

  verdicts = Report.of(survey_all(all_tables), texts)
  print(verdicts.text())
  if verdicts.is_all_ready() { 0 } else { Problem.untranslated.exit_code }
}

fn rules_for(all_tables: Map<Text, Table>, language: Str) -> read Table {
  all_tables.get(language) else fail bad_input("there are no rules for {language}")
}

fn text_for(rules: Table, texts: Catalog, language: Str, name: Str, count: Count) -> Str {
  form = rules.form(count)
  texts.text(language, name, form) else fail Failure {
    problem: :untranslated,
    message: "{language} has no text for {name}.{form.name}, which {count} selects",
  }
}

// What the old module has filled in so far, and the counts that it was given.
spec fn filled_lines() -> [u8] {
  Legacy.fill.calls.flat_map(call => (call.result else "").bytes + ['\n'])
}

spec fn filled_counts() -> [Count] { Legacy.fill.calls.map(call => call.args.count) }

fn say(
  all_tables: Map<Text, Table>,
  texts: Catalog,
  language: Str,
  name: Str,
  counts: [Count],
) -> u8 {
  // Each line is the old module's filling of the text that the rules select for that count.
  claim if succeeds {
    result == 0 and io.printed() == filled_lines() and filled_counts() == counts
  }

  claim before Legacy.fill(text, count) {
    all_tables.get(language) is some(rules)
      and texts.text(language, name, rules.form(count)) == text
  }

  // If a language has no missing text, only lost output can keep a message from being said. That
  // covers each one that `check` calls ready, and also one that's only held back by a broken text.
  claim if all_tables.get(language) is some(rules)
      and readiness.has_no_missing_text(rules, texts, language)
      and texts.names.has(name) {
    succeeds or fails Failure { problem: :lost_output, .. }
  }

  claim if fails {
    fails Failure { problem: :lost_output, .. } or print never called
  }

  chooser = rules_for(all_tables, language)
  if not texts.names.has(name) { fail bad_input("there's no message named {name}") }

  var output = ""
  for at, count in counts {
    invariant output.bytes == filled_lines() and filled_counts() == counts[..at]

    text = text_for(chooser, texts, language, name, count)
    output.add("{Legacy.fill(text, count)}\n")
  }

  print(output)
  0
}

fn export_po(all_tables: Map<Text, Table>, texts: Catalog, source: Str, language: Str) -> u8 {
  // It prints the PO file for that language's own rules and texts, and nothing else.
  claim if succeeds {
    result == 0 and any po_export.file(rules, exported, asked, _) returned output {
      asked == language
        and all_tables.get(language) == rules
        and identical(exported, texts)
        and io.printed() == output.bytes
    }
  }

  claim if fails {
    fails Failure { problem: :lost_output, .. } or print never called
  }

  source_rules = rules_for(all_tables, source)
  rules = rules_for(all_tables, language)
  originals = texts.names.map(name => Original {
    name,
    singular: text_for(source_rules, texts, source, name, 1),
    plural: text_for(source_rules, texts, source, name, 2),
  })

  output = try_counts(language, rules.pattern(), rules.comparisons(), () => {
    po_export.file(rules, texts, language, originals)
  })

  print(output)
  0
}

fn pair_slots(language: Str, rules: Table, delivery: Delivery, po: cli.File) -> Map<Form, Count> {
  claim if succeeds {
    every count: Count {
      result.get(rules.form(count)) == delivery.plural_forms.formula.value(count)
    }
  }

  claim if succeeds {
    Choosers { rules, plural_forms: delivery.plural_forms }.agree_below(max_count + 1)
  }

  claim if fails { fails Failure { problem: :bad_input, .. } }
  claim if fails { Choosers.pair failed or patterns.period_of failed }

  choosers = Choosers { rules, plural_forms: delivery.plural_forms }
  try_counts(
    language,
    choosers.pattern(),
    choosers.comparisons(),
    () => choosers.pair(),
    subject: located(po, delivery.plural_forms_line, language),
  ) catch Disagreement(found) {
    message = match found {
      :clash(count) => "Plural-Forms disagrees with the rules, first at {count}"
      :slot_too_high(count) =>
        "Plural-Forms gives {count} the slot {choosers.slot(count)}, which isn't below nplurals"
    }

    fail bad_input(located(po, delivery.plural_forms_line, message))
  }
}

spec fn was_delivered(po: cli.File, language: Str, delivery: Delivery) -> Bool {
  any io.read_text(path, _) returned file {
    path == po.path()
      and po_import.parse(file, language) returns parsed
      and identical(parsed, delivery)
  }
}

fn import_po(all_tables: Map<Text, Table>, messages: EditableFile, po: cli.File) -> u8 {
  // The slots are paired with the language's own rules, and the texts are taken by that pairing.
  claim before pair_slots(_, rules, delivery, _) {
    all_tables.get(messages.language) == rules and was_delivered(po, messages.language, delivery)
  }

  claim before EditableFile.updated(_, updates) {
    any pair_slots(_, _, delivery, _) returned slots {
      po_import.are_taken_from(updates, delivery.entries, wording.of(messages.texts), slots)
    }
  }

  // It prints the updated message file, and nothing else.
  claim if succeeds {
    result == 0
      and any EditableFile.updated(file, _) returned output {
        identical(file, messages) and io.printed() == output.bytes
      }
  }

  claim never fails Failure { problem: :untranslated, .. }
  claim if fails { print failed or print never called }

  language = messages.language
  rules = rules_for(all_tables, language)
  delivery = load(po, file => po_import.parse(file, language))
  slots = pair_slots(language, rules, delivery, po)
  wordings = wording.of(messages.texts)
  updates = delivery.updates(wordings, slots) catch e { fail bad_file(po, e) }

  for warning in delivery.warnings(wordings) {
    line = located(po, warning.line_number, warning.message)
    Log.line("plurals: {system.unquoted_line(line)}")
  }

  print(messages.updated(updates))
  0
}

spec fn were_rules_loaded(rules: cli.File, all_tables: Map<Text, Table>) -> Bool {
  any io.read_text(path, _) returned file {
    path == rules.path() and rule_file.parse(file) returns parsed and identical(parsed, all_tables)
  }
}

// Whether the tables and texts are what the two files were read to hold.
spec fn were_loaded(
  rules: cli.File,
  all_tables: Map<Text, Table>,
  messages: cli.File,
  texts: Catalog,
) -> Bool {
  were_rules_loaded(rules, all_tables) and any io.read_text(path, _) returned file {
    path == messages.path() and message_file.parse(file) returns parsed and identical(parsed, texts)
  }
}

fn main() -> u8 {
  claim cli.read<Command> called

  claim before check(all_tables, texts) {
    any cli.read<Command>(_, _, _, _, _) returned command {
      command is :check(rules, messages) and were_loaded(rules, all_tables, messages, texts)
    }
  }

  claim before say(all_tables, texts, language, name, counts) {
    any cli.read<Command>(_, _, _, _, _) returned command {
      command is :say(rules, messages, given_language, given_name, given_counts)
        and were_loaded(rules, all_tables, messages, texts)
        and language == given_language
        and name == given_name
        and counts == given_counts
    }
  }

  claim before export_po(all_tables, texts, source, language) {
    any cli.read<Command>(_, _, _, _, _) returned command {
      command is :export(rules, messages, given_source, given_language)
        and were_loaded(rules, all_tables, messages, texts)
        and source == given_source
        and language == given_language
    }
  }

  claim before import_po(all_tables, file, po) {
    any cli.read<Command>(_, _, _, _, _) returned command {
      command is :import(rules, messages, language, given_po)
        and identical(po, given_po)
        and were_rules_loaded(rules, all_tables)
        and any io.read_text(path, _) returned text {
          path == messages.path()
            and EditableFile.of(text, language) returns parsed
            and identical(parsed, file)
        }
    }
  }

  // A command whose files were read is carried out, and only once.
  claim cli.read<Command> failed
    or load failed
    or check.calls.size + say.calls.size + export_po.calls.size + import_po.calls.size == 1

  // The exit code is the one that `check` chose, and is 2 or 3 if it came to no verdict.
  claim every check(_, _) returned code { result == code }
  claim not (cli.read<Command> returned :check(_, _)) or check returned _ or result is 2 | 3

  // `say` exits with 0 just when it has printed every message.
  claim not (cli.read<Command> returned :say(_, _, _, _, _)) or (result == 0) == (say returned _)

  // So do `export` and `import`, with their files.
  claim not (cli.read<Command> returned :export(_, _, _, _))
    or (result == 0) == (export_po returned _)
  claim not (cli.read<Command> returned :import(_, _, _, _))
    or (result == 0) == (import_po returned _)

  claim never uses Stdout except [
    check,
    say,
    export_po,
    import_po,
    print_help,
    cli.read,
    cli.report,
  ]
  claim before print_help(_) { cli.read<Command> failed }

  {
    command = cli.read<Command>("plurals", prints_help: false) catch e {
      return if e.reason is :help { print_help(e.help) } else { cli.report(e) }
    }

    match command {
      :check(rules, messages) =>
        check(load(rules, rule_file.parse), load(messages, message_file.parse))
      :say(rules, messages, language, name, counts) => say(
        load(rules, rule_file.parse),
        load(messages, message_file.parse),
        language,
        name,
        counts,
      )
      :export(rules, messages, source, language) => export_po(
        load(rules, rule_file.parse),
        load(messages, message_file.parse),
        source,
        language,
      )
      :import(rules, messages, language, po) => import_po(
        load(rules, rule_file.parse),
        load(messages, text => EditableFile.of(text, language)),
        po,
      )
    }
  } catch failure {
    io.report(failure.problem.exit_code, "plurals: {system.unquoted_line(failure.message)}")
  }
}
