// These tests run the real main, and the real C module, on a simulated machine.
import server/scenarios { CommandResult, run_command, write_file }
import ./forms { Form }
import ./legacy { Declaration }

const example_rules: [u8] = embed "../example/rules.txt"
const example_messages: [u8] = embed "../example/messages.txt"

fn with_example(scene: fn()) {
  files = [("rules", example_rules), ("messages", example_messages)]
  scenarios.run(main, autostart: false, files: files, scene)
}

fn refusal(exit_code: u8, message: Str) -> CommandResult {
  CommandResult { exit_code, stderr: "plurals: {message}\n" }
}

test "say chooses by the rules and fills in by the old module" with scenarios {
  with_example(() => {
    expect run_command("say rules messages en coins 1 22")
      == CommandResult { stdout: "1 coin\n22 coins\n" }

    // The old module would have chosen "21 moneta".
    expect run_command("say rules messages pl coins 1 21 22 9223372036854775807")
      == CommandResult { stdout: "1 moneta\n21 monet\n22 monety\n9223372036854775807 monet\n" }
  })
}

test "say doesn't fall back on another form" with scenarios {
  with_example(() => {
    expect run_command("say rules messages sl coins 1 102")
      == refusal(1, "sl has no text for coins.two, which 102 selects")
  })
}

test "say refuses what it doesn't know" with scenarios {
  with_example(() => {
    expect run_command("say rules messages de coins 1") == refusal(2, "there are no rules for de")
    expect run_command("say rules messages en gems 1")
      == refusal(2, "there's no message named gems")
    for count in ["", "-1", "1.5", "9223372036854775808"] {
      outcome = run_command("say rules messages en coins {count}")
      expect outcome.exit_code == 2 and outcome.stdout == ""
    }
  })
}

test "a file that can't be read is named" with scenarios {
  with_example(() => {
    expect run_command("say absent messages en coins 1")
      == refusal(2, "\"absent\": no such file or folder")
    expect run_command("say rules rules en coins 1")
      == refusal(2, "rules:4: expected a message's name and a form, such as coins.one")
  })
}

test "check reports on the example" with scenarios {
  expected = """
    en: ready
      counts 0 to 2 cover every case (period 1)
    fr: not ready
      counts 0 to 1000001 cover every case (period 1000000)
      changed: other becomes many, first at 1000000
      missing text: coins.many, first needed at 1000000
    pl: ready
      counts 0 to 101 cover every case (period 100)
      changed: one becomes many, first at 21
    ru: ready
      counts 0 to 99 cover every case (period 100)
      never selected: the rule for other on line 21
    sl: not ready
      counts 0 to 99 cover every case (period 100)
      new: the old module doesn't know sl
      missing text: coins.two, first needed at 2
    3 of 5 languages ready

    """

  with_example(() => {
    expect run_command("check rules messages") == CommandResult { exit_code: 1, stdout: expected }
  })
}

test "a language that only one of the files has isn't ready" with scenarios {
  expected = """
    ja: not ready
      counts 0 to 0 cover every case (period 1)
      missing text: coins.other, first needed at 0
    de: not ready
      no rules
    0 of 2 languages ready

    """

  with_example(() => {
    write_file("rules", "[ja]\nother: otherwise")
    write_file("messages", "[de]\ncoins.one = %d Münze\ncoins.other = %d Münzen")
    expect run_command("check rules messages") == CommandResult { exit_code: 1, stdout: expected }
  })
}

test "divisors that never line up are refused, and nothing is called ready" with scenarios {
  with_example(() => {
    write_file("rules", "[ru]\none: n % 9223372036854775807 = 1\nmany: otherwise")
    expect run_command("check rules messages")
      == refusal(2, "ru: the divisors' least common multiple is above the largest count")
  })
}

// The rest of this file compares `check` with a model, which evaluates generated rules in its own
// way and asks the C module about every count in turn. The largest threshold is 15 and the longest
// period is 300, so the model's counts go through each case three times.
const model_counts = 1000

type Small = Int where 0 <= it <= 12
type Width = Int where 0 <= it <= 2

table Operand | text: Str | divisor: Int? {
  plain       | "n"       | none
  by_three    | "n % 3"   | 3
  by_four     | "n % 4"   | 4
  by_ten      | "n%10"    | 10
  by_hundred  | "n % 100" | 100
}

type Comparison = inside(Width) | outside(Width) | below | at_most | above | at_least
data ModelTest { operand: Operand, comparison: Comparison, number: Small }

fn ModelTest.written(self) -> Text {
  "{@operand.text} " + match @comparison {
    :inside(width) => "= {@number}..{@number + width}"
    :outside(width) => "!= {@number}, {@number + width}"
    :below => "< {@number}"
    :at_most => "<= {@number}"
    :above => "> {@number}"
    :at_least => ">= {@number}"
  }
}

fn ModelTest.passes(self, n: Int) -> Bool {
  value = if @operand.divisor is some(divisor) { n % divisor } else { n }
  match @comparison {
    :inside(width) => @number <= value <= @number + width
    :outside(width) => value != @number and value != @number + width
    :below => value < @number
    :at_most => value <= @number
    :above => value > @number
    :at_least => value >= @number
  }
}

// Returns the count from which the answer depends only on remainders.
fn ModelTest.last_threshold(self) -> Int {
  if @operand != :plain { return 0 }
  match @comparison {
    :inside(width) | :outside(width) => @number + width + 1
    :at_most | :above => @number + 1
    :below | :at_least => @number
  }
}

data ModelRule { form: Form, first: ModelTest, also: ModelTest?, instead: ModelTest? }

fn ModelRule.written(self) -> Text {
  var line = "{@form.name}: {@first.written()}"
  if @also is some(also) { line += " and {also.written()}" }
  if @instead is some(instead) { line += " or {instead.written()}" }
  line + "\n"
}

fn ModelRule.passes(self, n: Int) -> Bool {
  if @instead is some(instead) and instead.passes(n) { return true }
  if @also is some(also) and not also.passes(n) { return false }
  @first.passes(n)
}

type Language = ar | cs | en | fr | ja | ru | xx
type ModelRules = List<ModelRule> where it.size <= 6

data ModelGame { language: Language, rules: ModelRules, fallback: Form, untranslated: List<Form> }

fn ModelGame.range_line(self) -> Text {
  declared = Legacy.declaration(@language.name) else Declaration { threshold: 0, divisors: [] }
  var threshold = Int(declared.threshold), divisors = declared.divisors.map(divisor => Int(divisor))
  for rule in @rules {
    for used in [some(rule.first), rule.also, rule.instead].filter_map(used => used) {
      threshold = max(threshold, used.last_threshold())
      divisors.push(used.operand.divisor else 1)
    }
  }

  var period = 1
  while divisors.any(divisor => period % divisor != 0) { period += 1 }
  "  counts 0 to {threshold + period - 1} cover every case (period {period})"
}

// Returns the lines about the language.
fn ModelGame.expected(self) -> List<Text> {
  forms = @rules.map(rule => rule.form) + [@fallback]
  chosen = List.filled_by(model_counts, n => {
    @rules.find_where(rule => rule.passes(n)) else @rules.size
  })

  var details: List<Text> = [@range_line()]
  if @language == :xx {
    details.push("  new: the old module doesn't know xx")
  } else {
    var seen = Set<(Form, Form)>()
    for n, was in Legacy.choose(@language.name, List.filled_by(model_counts, n => Count(n))) {
      now = forms[chosen[n]]
      if was == now or seen.has((was, now)) { continue }
      seen.add((was, now))
      details.push("  changed: {was.name} becomes {now.name}, first at {n}")
    }
  }

  for at, form in forms {
    if chosen.has(at) { continue }
    details.push("  never selected: the rule for {form.name} on line {at + 2}")
  }

  var verdict = "ready"
  for form in Form.all {
    if @untranslated.has(form) and chosen.find_where(at => forms[at] == form) is some(n) {
      details.push("  missing text: coins.{form.name}, first needed at {n}")
      verdict = "not ready"
    }
  }

  details.insert(0, "{@language.name}: {verdict}")
  details
}

test "check agrees with trying every count" (game: ModelGame) with scenarios {
  heading = "[{game.language.name}]\n"
  rules = game.rules.map(rule => rule.written()).join("") + "{game.fallback.name}: otherwise"
  texts = Form.all.map(form => {
    "coins.{form.name} = {if game.untranslated.has(form) { "" } else { "%d" }}\n"
  })

  expected = game.expected()
  ready = if expected[0].ends_with(": ready") { 1 } else { 0 }
  with_example(() => {
    write_file("rules", heading + rules)
    write_file("messages", heading + texts.join(""))
    outcome = run_command("check rules messages")
    expect outcome.stdout == "{expected.join("\n")}\n{ready} of 1 language ready\n"
    expect outcome.exit_code == 1 - ready and outcome.stderr == ""
  })
}
