// Generated games, and what the command should answer for them. The model evaluates rules in its
// own way, and asks the C module about every count in turn.
import server/scenarios { CommandResult }
import ./forms { Count, Form }
import ./legacy { Declaration, Legacy }
import ./rule_file
import ./tables { Table }

pub fn table_of(rule_lines: Str) -> Table { rule_file.parse("[xx]\n{rule_lines}")["xx"] }

pub fn refusal(exit_code: u8, message: Str) -> CommandResult {
  CommandResult { exit_code, stderr: "plurals: {message}\n" }
}

// The model's largest threshold is 15 and its longest period is 300, so these counts have every
// case of its rules.
pub const covering_counts: List<Count> = List.filled_by(320, n => Count(n))

// The model itself goes through each case three times, to find a slot's three smallest counts.
const model_counts = 1000

type Small = Int where 0 <= it <= 12
type Width = Int where 0 <= it <= 2

table Operand | text: Str | divisor: Int? {
  plain       | "n"       | none
  by_three    | "n % 3"   | 3
  by_four     | "n % 4"   | 4
  by_ten      | "n%10"    | 10
  by_hundred  | "n % 100" | 100
}

type Comparison = inside(Width) | outside(Width) | below | at_most | above | at_least
data ModelTest { operand: Operand, comparison: Comparison, number: Small }

fn ModelTest.written(self) -> Text {
  "{@operand.text} " + match @comparison {
    :inside(width) => "= {@number}..{@number + width}"
    :outside(width) => "!= {@number}, {@number + width}"
    :below => "< {@number}"
    :at_most => "<= {@number}"
    :above => "> {@number}"
    :at_least => ">= {@number}"
  }
}

fn ModelTest.passes(self, n: Int) -> Bool {
  value = if @operand.divisor is some(divisor) { n % divisor } else { n }
  match @comparison {
    :inside(width) => @number <= value <= @number + width
    :outside(width) => value != @number and value != @number + width
    :below => value < @number
    :at_most => value <= @number
    :above => value > @number
    :at_least => value >= @number
  }
}

// Returns the count from which the answer depends only on remainders.
fn ModelTest.last_threshold(self) -> Int {
  if @operand != :plain { return 0 }
  match @comparison {
    :inside(width) | :outside(width) => @number + width + 1
    :at_most | :above => @number + 1
    :below | :at_least => @number
  }
}

data ModelRule { form: Form, first: ModelTest, also: ModelTest?, instead: ModelTest? }

fn ModelRule.written(self) -> Text {
  var line = "{@form.name}: {@first.written()}"
  if @also is some(also) { line += " and {also.written()}" }
  if @instead is some(instead) { line += " or {instead.written()}" }
  line + "\n"
}

fn ModelRule.passes(self, n: Int) -> Bool {
  if @instead is some(instead) and instead.passes(n) { return true }
  if @also is some(also) and not also.passes(n) { return false }
  @first.passes(n)
}

pub table Code | text: Str  | base: Str? | is_new: Bool {
  ar           | "ar"       | none       | false
  cs           | "cs"       | none       | false
  en           | "en"       | none       | false
  fr           | "fr"       | none       | false
  ja           | "ja"       | none       | false
  ru           | "ru"       | none       | false
  xx           | "xx"       | none       | true
  british      | "en-GB"    | "en"       | true
  european     | "en_150"   | "en"       | true
  nested       | "en-GB-US" | "en-GB"    | true
  lower        | "en-gb"    | none       | true
}

pub table Message | ending: Str {
  coins           | "монет"
  lives           | "%d%% of %%d"
  keys            | "%%s = 5%"
}

type ModelRules = List<ModelRule> where it.size <= 6

// A text that the translator hasn't written. Its line is blank, or is left out.
data Hole { message: Message, form: Form, is_left_out: Bool }
type Holes = List<Hole> where it.size <= 8

// The filling leaves these as they are, and no other part of a text has them.
table Damage  | text: Str {
  string      | "%S"
  padded      | "%02d"
  positional  | "%1$d"
  lost_letter | "\u{fffd}"
}

pub fn has_damage(text: Str) -> Bool { Damage.all.any(damage => text.contains(damage.text)) }

// A text that the translator has broken, unless it's a hole.
data Slip { message: Message, form: Form, damage: Damage }
type Slips = List<Slip> where it.size <= 6

type File = rules | messages

pub data ModelLanguage {
  code: Code,
  rules: ModelRules,
  fallback: Form,
  holes: Holes,
  slips: Slips,
  forgotten_in: File?,
}

fn ModelLanguage.forms(self) -> List<Form> { @rules.map(rule => rule.form) + [@fallback] }

fn ModelLanguage.select(self, n: Int) -> Int {
  @rules.find_where(rule => rule.passes(n)) else @rules.size
}

pub fn ModelLanguage.form(self, n: Int) -> Form { @forms()[@select(n)] }

pub fn ModelLanguage.rule_lines(self) -> Text {
  @rules.map(rule => rule.written()).join("") + "{@fallback.name}: otherwise\n"
}

// Returns each form that a count selects, with its first three counts.
pub fn ModelLanguage.slots(self) -> List<(Form, List<Count>)> {
  by_form = List.filled_by(model_counts, n => Count(n)).group_by(n => @form(n))
  Form.all.filter_map(form => (form, copy (try by_form.get(form)).first_items(3)))
}

fn ModelLanguage.hole(self, message: Message, form: Form) -> Hole? {
  @holes.first_where(hole => hole.message == message and hole.form == form)
}

// Each text names its place, so one that's taken from anywhere else is noticed.
fn ModelLanguage.own_text(self, message: Message, form: Form) -> Text? {
  if @forgotten_in == :messages or @hole(message, form) is not none { return none }
  slip = @slips.first_where(slip => slip.message == message and slip.form == form)
  "%d {@code.text} {message.name} {form.name}{slip?.damage.text else ""} {message.ending}"
}

fn ModelLanguage.range_line(self) -> Text {
  declared = Legacy.declaration(@code.text) else Declaration { threshold: 0, divisors: [] }
  var threshold = Int(declared.threshold), divisors = declared.divisors.map(divisor => Int(divisor))
  for rule in @rules {
    for used in [some(rule.first), rule.also, rule.instead].filter_map(used => used) {
      threshold = max(threshold, used.last_threshold())
      divisors.push(used.operand.divisor else 1)
    }
  }

  var period = 1
  while divisors.any(divisor => period % divisor != 0) { period += 1 }
  "  counts 0 to {threshold + period - 1} cover every case (period {period})"
}

// Returns the report's lines about a language whose first rule is on the given line.
fn ModelLanguage.expected(self, first_line: Int, game: ModelGame) -> List<Text> {
  forms = @forms()
  chosen = List.filled_by(model_counts, n => @select(n))

  var details: List<Text> = [@range_line()]
  if @code.is_new {
    details.push("  new: the old module doesn't know {@code.text}")
  } else {
    var seen = Set<(Form, Form)>()
    for n, was in Legacy.choose(@code.text, List.filled_by(model_counts, n => Count(n))) {
      now = forms[chosen[n]]
      if was == now or seen.has((was, now)) { continue }
      seen.add((was, now))
      details.push("  changed: {was.name} becomes {now.name}, first at {n}")
    }
  }

  for at, form in forms {
    if chosen.has(at) { continue }
    details.push("  never selected: the rule for {form.name} on line {first_line + at}")
  }

  var missing = List<Text>(), broken = List<Text>(), borrowed = 0
  for form in Form.all {
    n = chosen.find_where(at => forms[at] == form) else continue
    for message in game.messages() {
      place = "{message.name}.{form.name}, first needed at {n}"
      if game.text(self, message, form) is some(text) {
        if has_damage(text) { broken.push("  broken text: {place}") }

        if @own_text(message, form) is none { borrowed += 1 }
      } else {
        missing.push("  missing text: {place}")
      }
    }
  }

  verdict = if missing.is_empty() and broken.is_empty() { "ready" } else { "not ready" }
  details.append(missing + broken)
  if borrowed > 0 and @code.base is some(base) {
    details.push(
      "  borrowed: {borrowed} {if borrowed == 1 { "text" } else { "texts" }} from {base}"
    )
  }

  details.insert(0, "{@code.text}: {verdict}")
  details
}

type Languages = List<ModelLanguage> where 1 <= it.size <= 4
type MessageCount = Int where 1 <= it <= 3

pub data ModelGame { languages: Languages, message_count: MessageCount }

// A language has only one section in a file, so only its first drawing counts.
fn ModelGame.languages_in(self, file: File) -> List<ModelLanguage> {
  var codes = List<Code>(), found = List<ModelLanguage>()
  for language in @languages {
    if not codes.has(language.code) and language.forgotten_in != file { found.push(language) }
    codes.push(language.code)
  }

  // The files list their languages in different orders.
  if file == :rules { found } else { found.reversed() }
}

fn ModelGame.text(self, language: ModelLanguage, message: Message, form: Form) -> Text? {
  if language.own_text(message, form) is some(own) { return own }
  with_texts = @languages_in(:messages)
  base = try with_texts.first_where(other => language.code.base == other.code.text)
  base.own_text(message, form)
}

// Drawn codes are seldom related, so this gives the languages codes that are.
pub fn ModelGame.as_family(self) -> ModelGame {
  codes = [Code.british, :en, :nested, :european]
  languages =
    List.filled_by(@languages.size, at => ModelLanguage { ..@languages[at], code: codes[at] })
  ModelGame { ..self, languages }
}

// Returns the message and form of each line in the language's section of the message file.
fn ModelGame.lines_of(self, language: ModelLanguage) -> List<(Message, Form)> {
  Form.all
    .flat_map(form => Message.all[..@message_count].map(message => (message, form)))
    .filter(((message, form)) => language.hole(message, form)?.is_left_out != true)
}

// Returns the messages in the order that the file first mentions them.
pub fn ModelGame.messages(self) -> List<Message> {
  var messages = List<Message>()
  for language in @languages_in(:messages) {
    for (message, _) in @lines_of(language) { messages.push_unique(message) }
  }

  messages
}

pub fn ModelGame.rule_file(self) -> Text {
  var file = ""
  for language in @languages_in(:rules) {
    file += "[{language.code.text}]\n{language.rule_lines()}"
  }

  file
}

pub fn ModelGame.message_file(self) -> Text {
  var file = ""
  for language in @languages_in(:messages) {
    file += "[{language.code.text}]\n"
    for (message, form) in @lines_of(language) {
      file += "{message.name}.{form.name} = {language.own_text(message, form) else ""}\n"
    }
  }

  file
}

// The old module's filling, as legacy/plural.h describes it.
pub fn filled(text: Str, count: Count) -> Text {
  text.split_text("%%").map(part => part.replace("%d", "{count}")).join("%")
}

pub fn ModelGame.expected_say(
  self,
  code: Code,
  message: Message,
  counts: [Count],
) -> CommandResult {
  if @messages().is_empty() { return refusal(2, "messages:1: the file has no messages") }
  with_rules = @languages_in(:rules)
  language = with_rules.first_where(language => language.code == code)
    else return refusal(2, "there are no rules for {code.text}")
  if not @messages().has(message) { return refusal(2, "there's no message named {message.name}") }

  var stdout = ""
  for count in counts {
    form = language.forms()[language.select(count)]
    text = @text(language, message, form) else return refusal(
      1,
      "{code.text} has no text for {message.name}.{form.name}, which {count} selects",
    )
    stdout += "{filled(text, count)}\n"
  }

  CommandResult { stdout }
}

pub fn ModelGame.expected_check(self) -> CommandResult {
  if @messages().is_empty() { return refusal(2, "messages:1: the file has no messages") }

  var lines = List<Text>(), heading_line = 1
  for language in @languages_in(:rules) {
    lines.append(language.expected(heading_line + 1, self))
    heading_line += language.rules.size + 2
  }

  for language in @languages_in(:messages) {
    if language.forgotten_in == :rules {
      lines.append(["{language.code.text}: not ready", "  no rules"])
    }
  }

  ready = lines.count(line => line.ends_with(": ready"))
  total = ready + lines.count(line => line.ends_with(": not ready"))
  lines.push("{ready} of {total} {if total == 1 { "language" } else { "languages" }} ready")
  CommandResult { exit_code: if ready == total { 0 } else { 1 }, stdout: lines.join("\n") + "\n" }
}

// These two are about exporting a language with itself as the source.
pub fn ModelGame.expected_export_code(self, code: Code) -> Int {
  if @messages().is_empty() { return 2 }
  @messages().map(message => @expected_say(code, message, [1, 2]).exit_code).max() else 0
}

pub fn ModelGame.expected_entries(self, code: Code) -> Text {
  with_rules = @languages_in(:rules)
  language = with_rules.first_where(language => language.code == code) else panic("it has rules")
  slots = language.slots()
  var entries = ""
  for message in @messages() {
    entries += "\n"
    for number, (form, counts) in slots {
      entries += "#. [{number}] {form.name}: {counts.map(n => "{n}").join(", ")}\n"
    }

    entries += "msgctxt \"{message.name}\"\n"
    entries += "msgid \"{@text(language, message, language.form(1)) else ""}\"\n"
    entries += "msgid_plural \"{@text(language, message, language.form(2)) else ""}\"\n"
    for number, (form, _) in slots {
      entries += "msgstr[{number}] \"{@text(language, message, form) else ""}\"\n"
    }
  }

  entries
}
