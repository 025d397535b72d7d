// Words the verdict on each language. Counts have no separators, so they can be passed to `say`.
import ./catalog { Catalog }
import ./readiness
import ./review { Change, FlawedText, Loan, Review }
import ./survey { Survey }
import ./tables { Rule }

// `details` has an indented line for each finding.
pub data Verdict { language: Text, is_ready: Bool, details: Text }
pub type Report { pub readonly verdicts: List<Verdict> }

fn range_line(survey: Survey) -> Text {
  "  counts 0 to {survey.highest()} cover every case (period {survey.cover.period})\n"
}

fn new_line(language: Str) -> Text { "  new: the old module doesn't know {language}\n" }

fn change_line(change: Change) -> Text {
  claim result.ends_with(" {change.count}\n")

  "  changed: {change.was.name} becomes {change.now.name}, first at {change.count}\n"
}

fn unselected_line(rules: [Rule], position: Size) -> Text {
  claim result.ends_with(" {rules[position].line_number}\n")

  rule = rules[position]
  "  never selected: the rule for {rule.form.name} on line {rule.line_number}\n"
}

fn flawed_line(flawed: FlawedText) -> Text {
  claim result.starts_with("  {flawed.flaw.name} text: "), result.ends_with(" {flawed.count}\n")

  "  {flawed.flaw.name} text: {flawed.name}.{flawed.form.name}, first needed at {flawed.count}\n"
}

fn loan_line(loan: Loan) -> Text {
  claim result.starts_with("  borrowed: {loan.text_count} "), result.ends_with(" {loan.base}\n")

  // `with_noun` would write "1,000 texts", and the number in this line has no separators.
  noun = if loan.text_count == 1 { "text" } else { "texts" }
  "  borrowed: {loan.text_count} {noun} from {loan.base}\n"
}

fn add_each<T>(edit text: Text, items: [T], word: fn(T) -> Text) {
  claim text.bytes == (old text).bytes + items.flat_map(item => word(item).bytes)

  for item in items { text += word(item) }
}

fn details_of(language: Str, survey: Survey, findings: Review) -> Text {
  // Each finding gets one line, and there are no others.
  claim result.bytes
    == range_line(survey).bytes
      + (if survey.versions.before is none { new_line(language).bytes } else { [] })
      + findings.changes.flat_map(change => change_line(change).bytes)
      + findings.unselected_rules.flat_map(
        at => unselected_line(survey.versions.after.rules, at).bytes
      )
      + findings.flawed_texts.flat_map(flawed => flawed_line(flawed).bytes)
      + (if findings.loan is some(loan) { loan_line(loan).bytes } else { [] })

  var details = range_line(survey)
  if survey.versions.before is none { details += new_line(language) }
  add_each(edit details, findings.changes, change => change_line(change))
  add_each(
    edit details,
    findings.unselected_rules,
    at => unselected_line(survey.versions.after.rules, at),
  )
  add_each(edit details, findings.flawed_texts, flawed => flawed_line(flawed))
  if findings.loan is some(loan) { details += loan_line(loan) }
  details
}

fn Verdict.of(language: Str, survey: Survey, texts: Catalog) -> Verdict {
  claim result.language == language
  claim result.is_ready == readiness.has_no_flawed_text(survey.versions.after, texts, language)
  claim result.details == details_of(language, survey, Review.of(survey, texts, language))

  findings = Review.of(survey, texts, language)
  Verdict {
    language,
    is_ready: findings.is_ready(),
    details: details_of(language, survey, findings),
  }
}

pub fn Report.of(surveys: Map<Text, Survey>, texts: Catalog) -> Report {
  // Every language of either file gets a verdict, and no other does.
  claim result.verdicts.map(verdict => verdict.language)
    == surveys.keys() + texts.languages().filter(language => not surveys.has(language))
  claim every verdict in result.verdicts {
    verdict.is_ready == readiness.is_language_ready(verdict.language, surveys, texts)
  }

  claim every verdict in result.verdicts {
    if surveys.get(verdict.language) is some(survey) {
      verdict == Verdict.of(verdict.language, survey, texts)
    } else {
      verdict.details == "  no rules\n"
    }
  }

  var verdicts = List<Verdict>()
  for language, survey in surveys { verdicts.push(Verdict.of(language, survey, texts)) }
  for language in texts.languages() {
    if not surveys.has(language) {
      verdicts.push(Verdict { language, is_ready: false, details: "  no rules\n" })
    }
  }

  Report { verdicts }
}

pub fn Report.is_all_ready(self) -> Bool { @verdicts.all(verdict => verdict.is_ready) }

fn Verdict.text(self) -> Text {
  claim result
    == if @is_ready {
      "{@language}: ready\n{@details}"
    } else {
      "{@language}: not ready\n{@details}"
    }

  "{@language}: {if @is_ready { "ready" } else { "not ready" }}\n{@details}"
}

// Unlike the report's other numbers, the total has separators, as in "1000 of 1,000 languages".
fn summary(ready: Size, languages: Size) -> Text {
  "{ready} of {languages.with_noun("language", "languages")} ready\n"
}

pub fn Report.text(self) -> Text {
  claim result.bytes
    == @verdicts.flat_map(verdict => verdict.text().bytes)
      + summary(@verdicts.count(verdict => verdict.is_ready), @verdicts.size).bytes

  var text = ""
  add_each(edit text, @verdicts, verdict => verdict.text())
  text += summary(@verdicts.count(verdict => verdict.is_ready), @verdicts.size)
  text
}
