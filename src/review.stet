// What `check` finds out about one language. Only a flawed text holds it back. Its changes, its
// unselected rules and its loan are just reported.
import ./catalog { Catalog }
import ./forms { Count, Form }
import ./legibility
import ./regions
import ./survey { Survey, Versions }
import ./tables { Table }

// What's wrong with a text that some count needs. The report lists them in this order, and by these
// names.
pub type Flaw = missing | broken

// In both of these, `count` is the smallest one that causes it.
pub data Change { was: Form, now: Form, count: Count }
pub data FlawedText { flaw: Flaw, name: Text, form: Form, count: Count }

// The texts that a regional language borrows, and that some count needs.
pub data Loan { base: Text, text_count: Int }

pub type Review {
  pub readonly changes: List<Change>,
  pub readonly unselected_rules: List<Size>,  // positions in the table
  pub readonly flawed_texts: List<FlawedText>,
  pub readonly loan: Loan?,
}

pub fn Review.is_ready(self) -> Bool { @flawed_texts.is_empty() }

spec fn Change.is_true_of(self, versions: Versions) -> Bool {
  @was != @now and versions.changes(@count, @was, @now) and every count: Count {
    if versions.changes(count, @was, @now) { @count <= count }
  }
}

spec fn lists_change(changes: [Change], was: Form, now: Form) -> Bool {
  any change in changes { change.was == was and change.now == now }
}

fn changes_from(was: Form, survey: Survey) -> List<Change> {
  claim every change in result { change.is_true_of(survey.versions) }
  claim every now: Form {
    if now != was and survey.first_change(was, now) is not none { lists_change(result, was, now) }
  }

  var changes = List<Change>()
  for now in Form.all {
    if now != was and survey.first_change(was, now) is some(count) {
      changes.push(Change { was, now, count })
    }
  }

  changes
}

fn find_changes(survey: Survey) -> List<Change> {
  claim every change in result { change.is_true_of(survey.versions) }
  claim every count: Count {
    if survey.versions.before is some(choice) {
      choice.form(count) == survey.versions.after.form(count)
        or lists_change(result, choice.form(count), survey.versions.after.form(count))
    }
  }

  changes = Form.all.flat_map(was => changes_from(was, survey)).sorted_by(change => change.count)
  prove every was: Form {
    every now: Form {
      if now != was and survey.first_change(was, now) is not none {
        lists_change(changes, was, now)
      }
    }
  }

  changes
}

fn find_unselected_rules(survey: Survey) -> List<Size> {
  claim every position: Size {
    result.has(position)
      == (position < survey.versions.after.rules.size and not survey.is_rule_selected(position))
  }

  var positions = List<Size>()
  for position in 0..survey.versions.after.rules.size {
    if not survey.is_rule_selected(position) { positions.push(position) }
  }

  positions
}

fn flaw_of(text: Str?) -> Flaw? {
  claim (result == :missing) == (text is none)
  claim (result == :broken) == (text is some(given) and legibility.is_broken(given))

  found = text else return :missing
  if legibility.is_broken(found) { :broken } else { none }
}

spec fn FlawedText.is_true_of(self, rules: Table, texts: Catalog, language: Str) -> Bool {
  texts.names.has(@name)
    and flaw_of(texts.text(language, @name, @form)) == @flaw
    and rules.form(@count) == @form
    and every count: Count {
      if rules.form(count) == @form { @count <= count }
    }
}

spec fn lists_text(flawed_texts: [FlawedText], name: Str, form: Form) -> Bool {
  any flawed in flawed_texts { flawed.name == name and flawed.form == form }
}

fn flawed_texts_in(form: Form, survey: Survey, texts: Catalog, language: Str) -> List<FlawedText> {
  claim every flawed in result { flawed.is_true_of(survey.versions.after, texts, language) }
  claim if survey.first_with(form) is not none {
    every name in texts.names {
      if flaw_of(texts.text(language, name, form)) is not none { lists_text(result, name, form) }
    }
  }

  count = survey.first_with(form) else return []
  texts.names.filter_map(name => FlawedText {
    flaw: try flaw_of(texts.text(language, name, form)),
    name,
    form,
    count,
  })
}

fn find_flawed_texts(survey: Survey, texts: Catalog, language: Str) -> List<FlawedText> {
  claim every flawed in result { flawed.is_true_of(survey.versions.after, texts, language) }
  claim every name in texts.names {
    every count: Count {
      flaw_of(texts.text(language, name, survey.versions.after.form(count))) is none
        or lists_text(result, name, survey.versions.after.form(count))
    }
  }

  Form.all
    .flat_map(form => flawed_texts_in(form, survey, texts, language))
    .sorted_by(flawed => Int(flawed.flaw))
}

fn borrowed_in(form: Form, survey: Survey, texts: Catalog, language: Str) -> Size {
  claim result
    == if survey.versions.after.needs(form) {
      texts.names.count(name => texts.is_borrowed(language, name, form))
    } else {
      0
    }

  if survey.first_with(form) is none { return 0 }
  texts.names.count(name => texts.is_borrowed(language, name, form))
}

fn find_loan(survey: Survey, texts: Catalog, language: Str) -> Loan? {
  claim (result is not none) == any form: Form { borrowed_in(form, survey, texts, language) > 0 }
  claim if result is some(loan) {
    regions.base_of(language) == loan.base
      and loan.text_count == Form.all.sum(form => borrowed_in(form, survey, texts, language))
  }

  base = try regions.base_of(language)
  text_count = Form.all.sum(form => borrowed_in(form, survey, texts, language))
  if text_count > 0 { Loan { base, text_count } } else { none }
}

pub fn Review.of(survey: Survey, texts: Catalog, language: Str) -> Review {
  claim result.changes == find_changes(survey),
    result.flawed_texts == find_flawed_texts(survey, texts, language)
  claim result.loan == find_loan(survey, texts, language)
  claim every position: Size {
    result.unselected_rules.has(position)
      == (position < survey.versions.after.rules.size
        and every count: Count { survey.versions.after.select(count) != position })
  }

  // A player of a ready language sees every message unbroken, whatever the count. And a language
  // whose players would is never held back.
  claim result.is_ready() == every name in texts.names {
    every count: Count {
      texts.text(language, name, survey.versions.after.form(count)) is some(text)
        and legibility.is_visible(text)
        and not legibility.is_broken(text)
    }
  }

  flawed_texts = find_flawed_texts(survey, texts, language)
  prove if not flawed_texts.is_empty() {
    flawed_texts[0].is_true_of(survey.versions.after, texts, language)
  }

  Review {
    changes: find_changes(survey),
    unselected_rules: find_unselected_rules(survey),
    flawed_texts,
    loan: find_loan(survey, texts, language),
  }
}
