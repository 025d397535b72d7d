import ./model { ModelLanguage }

test "a language's formula gives each count its form's slot" (language: ModelLanguage, far: Count) {
  slots = language.slots().map(((form, _)) => form)
  formula = Formula.of(model.table_of(language.rule_lines()), slots)
  for count in model.covering_counts + [far, max_count] {
    expect slots[formula.value(count)] == language.form(count)
  }
}
