import ./formulas { Formula }
import ./model { ModelLanguage }
import ./samples { english_rules }

fn pair(rules: Str, slot_count: Count, formula: Str) -> Map<Form, Count> {
  Choosers {
    rules: model.table_of(rules),
    plural_forms: plural_forms.parse("nplurals={slot_count}; plural={formula};"),
  }.pair()
}

test "slots may be in any order, and one that no count gets is ignored" {
  expect pair(english_rules, 4, "n==1 ? 3 : n==1 ? 1 : 0") == Map.of_pairs([(:one, 3), (:other, 0)])
}

test "a slot can't serve two forms" { expect pair(english_rules, 2, "n>1") fails :clash(1) }

test "a form can't have two slots" {
  expect pair(english_rules, 3, "n==7 ? 2 : n!=1") fails :clash(7)
}

test "a clash is found however far away it is" (far: Count) {
  if far >= 2 {
    expect pair(english_rules, 2, "n==1 || n=={far}") fails Disagreement.clash(count)
      and count == far
  }

  expect pair(english_rules, 2, "n==1 || n>{max_count - 1}") fails :clash(max_count)
}

test "a clash that needs both sides' divisors to line up is found" {
  expect pair(
    "two: n % 97 = 96 or n = 1\nother: otherwise",
    2,
    "n==1 || n%97==96 && n%101!=100",
  ) fails :clash(9796)
}

test "a slot has to be below nplurals, but only if some count gets it" {
  expect pair(english_rules, 2, "n==1 ? 2 : 0") fails :slot_too_high(1)
  expect pair("other: otherwise", 0, "0") fails :slot_too_high(0)
  expect pair(english_rules, 2, "n%10==10 ? 7 : n!=1").size == 2
}

test "the two sides' divisors may be too long together" {
  expect pair("one: n % 2 = 1\nother: otherwise", 2, "n%{max_count}==1") fails PeriodTooLong {}
}

// Another language's formula seldom agrees for long, so this one starts with our rules.
test "pairing agrees with comparing every two counts" (ours: ModelLanguage, other: ModelLanguage) {
  theirs = ModelLanguage { ..ours, rules: (ours.rules + other.rules).first_items(6) }
  order = Form.all.reversed()
  choosers = Choosers {
    rules: model.table_of(ours.rule_lines()),
    plural_forms: PluralForms {
      slot_count: 6,
      formula: Formula.of(model.table_of(theirs.rule_lines()), order),
    },
  }

  chosen = model.covering_counts.map(n => (ours.form(n), theirs.form(n)))
  for n, (form, slot) in chosen {
    if chosen[..n].any(((its_form, its_slot)) => (its_form == form) != (its_slot == slot)) {
      expect choosers.pair() fails Disagreement.clash(count) and count == n
      return
    }
  }

  expect choosers.pair().map((form, slot) => (form, order[slot])) == Set.of(chosen).keys()
}
