// Words the verdict on each language. Counts have no separators, so they can be passed to `say`.
import ./review { Review }
import ./survey { Survey }

pub type Report { pub readonly text: Text = "", languages: Size = 0, ready: Size = 0 }

pub fn Report.new() -> Report { Report {} }

pub fn Report.is_all_ready(self) -> Bool { @ready == @languages }

fn Report.add_verdict(edit self, language: Str, is_ready: Bool) {
  @languages += 1
  if is_ready { @ready += 1 }
  @text.add("{language}: {if is_ready { "ready" } else { "not ready" }}\n")
}

fn Report.add_detail(edit self, detail: Str) { @text.add("  {detail}\n") }

pub fn Report.add_review(edit self, language: Str, survey: Survey, findings: Review) {
  @add_verdict(language, findings.is_ready())

  @add_detail("counts 0 to {survey.highest()} cover every case (period {survey.cover.period})")
  if survey.versions.before is none { @add_detail("new: the old module doesn't know {language}") }

  for change in findings.changes {
    @add_detail("changed: {change.was.name} becomes {change.now.name}, first at {change.count}")
  }

  for position in findings.unselected_rules {
    rule = survey.versions.after.rules[position]
    @add_detail("never selected: the rule for {rule.form.name} on line {rule.line_number}")
  }

  for gap in findings.gaps {
    @add_detail("missing text: {gap.name}.{gap.form.name}, first needed at {gap.count}")
  }
}

pub fn Report.add_without_rules(edit self, language: Str) {
  @add_verdict(language, false)
  @add_detail("no rules")
}

pub fn Report.summary(self) -> Text {
  "{@ready} of {@languages.with_noun("language", "languages")} ready\n"
}
