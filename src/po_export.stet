// Lays out one language's PO file for its translator.
import ./catalog { Catalog }
import ./formulas { Formula }
import ./plural_forms { PluralForms }
import ./slots { Slot }
import ./tables { Table }

// A message, with the source language's texts for the counts 1 and 2.
pub data Original { name: Text, singular: Text, plural: Text }

// A tab is the only control character that a message file can hold.
fn quoted(text: Str) -> Text {
  escaped = text.replace(`\`, `\\`).replace(`"`, `\"`).replace("\t", `\t`)
  "\"{escaped}\""
}

fn header(language: Str, plural_forms: PluralForms) -> Text {
  """
    msgid ""
    msgstr ""
    "Language: {language}\\n"
    "MIME-Version: 1.0\\n"
    "Content-Type: text/plain; charset=UTF-8\\n"
    "Content-Transfer-Encoding: 8bit\\n"
    "Plural-Forms: {plural_forms.text()}\\n"

    """
}

fn entry(original: Original, all_slots: [Slot], texts: Catalog, language: Str) -> Text {
  var lines = "\n"
  for number, slot in all_slots {
    examples = slot.examples.map(count => "{count}").join(", ")
    lines += "#. [{number}] {slot.form.name}: {examples}\n"
  }

  lines += "msgctxt {quoted(original.name)}\n"
  lines += "msgid {quoted(original.singular)}\n"
  lines += "msgid_plural {quoted(original.plural)}\n"
  for number, slot in all_slots {
    lines += "msgstr[{number}] {quoted(texts.text(language, original.name, slot.form) else "")}\n"
  }

  lines
}

pub fn file(rules: Table, texts: Catalog, language: Str, originals: [Original]) -> Text {
  all_slots = slots.slots_of(rules)
  formula = Formula.of(rules, all_slots.map(slot => slot.form))
  header(language, PluralForms { slot_count: all_slots.size, formula })
    + originals.map(original => entry(original, all_slots, texts, language)).join("")
}
