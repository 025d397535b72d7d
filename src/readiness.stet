// What "ready" means, for the claims. Each term builds on the one above it. Nothing here runs.
import ./catalog { Catalog }
import ./forms { Count }
import ./legibility
import ./survey { Survey }
import ./tables { Table }

// A player would see every message at every count, though some may be broken.
pub spec fn has_no_missing_text(rules: Table, texts: Catalog, language: Str) -> Bool {
  every name in texts.names {
    every count: Count { texts.text(language, name, rules.form(count)) is not none }
  }
}

// Besides, no count would show them a broken one.
pub spec fn has_no_flawed_text(rules: Table, texts: Catalog, language: Str) -> Bool {
  has_no_missing_text(rules, texts, language) and every name in texts.names {
    every count: Count {
      if texts.text(language, name, rules.form(count)) is some(text) {
        not legibility.is_broken(text)
      }
    }
  }
}

// Only a language that has rules has a survey, and no other is ready.
pub spec fn is_language_ready(language: Str, surveys: Map<Text, Survey>, texts: Catalog) -> Bool {
  surveys.get(language) is some(survey)
    and has_no_flawed_text(survey.versions.after, texts, language)
}

// The same holds of each language in either file.
pub spec fn is_every_language_ready(all_tables: Map<Text, Table>, texts: Catalog) -> Bool {
  (every language in texts.languages() { all_tables.has(language) })
    and every language, rules in all_tables { has_no_flawed_text(rules, texts, language) }
}
