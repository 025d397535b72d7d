// Decides whether a translator's PO file is accepted, and which of its texts are taken.
import ./editing { Update }
import ./forms { Count, Form }
import ./legibility
import ./plural_forms { PluralForms }
import ./po_file { Entry, Quoted }
import ./sections { Line, Mistake }
import ./wording { Wordings }

// `entries` leaves out the header.
pub data Delivery { plural_forms: PluralForms, plural_forms_line: Int, entries: List<Entry> }

fn is_header(entry: Entry) -> Bool { entry.context is none and entry.id.is_empty() }

fn mistake_in(entry: Entry, take message: Text) -> Mistake {
  Mistake { line_number: entry.line_number, message }
}

// Returns the value of one of the header's fields.
fn field(header: Entry, name: Str) -> Line {
  var found: Line? = none
  for line in header.texts[0].lines() {
    (key, some(value)) = line.text.cut(':') else continue
    if not key.trim().equals_no_case_ascii(name) { continue }
    if found is not none { fail line.mistake("{name} is already given above") }
    found = Line { number: line.number, text: value.trim() }
  }

  found else fail mistake_in(header, "the header has no {name}")
}

pub fn parse(file: Str, language: Str) -> Delivery {
  var entries = po_file.parse(file)
  position = entries.find_where(is_header) else fail Mistake {
    line_number: 1,
    message: "there's no header with Language and Plural-Forms",
  }

  header = entries.remove(position)
  if entries.first_where(is_header) is some(second) {
    fail mistake_in(second, "there's already a header")
  }

  named = field(header, "Language")
  if named.text.replace("_", "-") != language.replace("_", "-") {
    fail named.mistake("the Language is \"{named.text}\", and not {language}")
  }

  declared = field(header, "Plural-Forms")
  parsed = plural_forms.parse(declared.text) catch e {
    fail declared.mistake("Plural-Forms: {e.message}")
  }

  Delivery { plural_forms: parsed, plural_forms_line: declared.number, entries }
}

// Returns none for a text that shows nothing.
fn usable_text(quoted: Quoted) -> Str? {
  text = quoted.text.trim()
  if not legibility.is_visible(text) { return none }
  if quoted.text.has('\n') or text.chars.any(sections.is_control) {
    fail Mistake {
      line_number: quoted.line_number,
      message: "a message file can't hold a text with a line break or a control character",
    }
  }

  text
}

// Whether the update is the entry's visible text in the slot of the update's form.
spec fn gives(entry: Entry, slots: Map<Form, Count>, update: Update) -> Bool {
  entry.context == update.name
    and slots.get(update.form) is some(slot)
    and entry.texts.get(slot) is some(quoted)
    and update.text == quoted.text.trim()
    and legibility.is_visible(update.text)
}

spec fn fits_on_a_line(update: Update) -> Bool {
  not update.text.has('\n') and not update.text.chars.any(sections.is_control)
}

spec fn is_taken(entry: Entry, slots: Map<Form, Count>, form: Form, updates: [Update]) -> Bool {
  slot = slots.get(form) else return true
  quoted = entry.texts.get(slot) else return true
  not legibility.is_visible(quoted.text.trim())
    or any update in updates { update.form == form and gives(entry, slots, update) }
}

spec fn are_all_taken(entry: Entry, slots: Map<Form, Count>, updates: [Update]) -> Bool {
  every form in Form.all { is_taken(entry, slots, form, updates) }
}

fn updates_from(entry: Entry, name: Str, slots: Map<Form, Count>) -> List<Update> {
  proved require entry.context == name
  claim if succeeds {
    every update in result { gives(entry, slots, update) and fits_on_a_line(update) }
  }

  claim if succeeds { are_all_taken(entry, slots, result) }

  var updates = List<Update>()
  for at, form in Form.all {
    // Without this, the proof needs a long search.
    invariant every done in Form.all[..at] { is_taken(entry, slots, done, updates) }

    if slots.get(form) is some(slot) and usable_text(entry.texts[slot]) is some(text) {
      updates.push(Update { name, form, text })
    }
  }

  updates
}

// The translator is sure of the entry, and all that they translated is still its message's text.
spec fn is_wanted(entry: Entry, wordings: Wordings) -> Bool {
  not entry.is_fuzzy
    and entry.context is some(name)
    and wordings.get(name) is some(current)
    and current.has(entry.id)
    and if entry.plural_id is some(plural_id) { current.has(plural_id) } else { true }
}

// Whether an entry is taken, or why it's skipped. The cases hold its msgctxt.
type Fate = taken(Str) | fuzzy(Str) | out_of_date(Str) | unknown_message(Str) | no_context

// Whether the entry translates a sentence that isn't one of its message's current texts.
fn is_out_of_date(entry: Entry, current: Set<Text>) -> Bool {
  not current.has(entry.id) or (entry.plural_id is some(plural_id) and not current.has(plural_id))
}

// If there are several reasons to skip the entry, the first of these is given.
fn fate_of(entry: Entry, wordings: Wordings) -> Fate {
  claim (result is :taken(_)) == is_wanted(entry, wordings)

  name = entry.context else return :no_context
  current = wordings.get(name) else return :unknown_message(name)
  if entry.is_fuzzy { return :fuzzy(name) }
  if is_out_of_date(entry, current) { :out_of_date(name) } else { :taken(name) }
}

// The updates are the visible texts of the wanted entries, each under the form of its own slot.
pub spec fn are_taken_from(
  updates: [Update],
  entries: [Entry],
  wordings: Wordings,
  slots: Map<Form, Count>,
) -> Bool {
  (every update in updates {
    fits_on_a_line(update)
      and any entry in entries { is_wanted(entry, wordings) and gives(entry, slots, update) }
  })
    and every entry in entries {
      if is_wanted(entry, wordings) { are_all_taken(entry, slots, updates) }
    }
}

// Returns the texts to import, in the order of the entries and then of the forms.
pub fn Delivery.updates(self, wordings: Wordings, slots: Map<Form, Count>) -> List<Update> {
  claim if succeeds { are_taken_from(result, @entries, wordings, slots) }

  var updates = List<Update>(), seen = Set<Text>()
  for at, entry in @entries {
    invariant are_taken_from(updates, @entries[..at], wordings, slots)

    // Even an entry that's skipped counts as its message's one entry.
    fate = fate_of(entry, wordings)
    :taken(name) | :fuzzy(name) | :out_of_date(name) = fate else continue
    if seen.has(name) {
      fail mistake_in(entry, "there's already an entry for {name}")
    }

    seen.add(name)
    if fate is not :taken(_) { continue }

    if entry.texts.size != @plural_forms.slot_count {
      texts = entry.texts.size.with_noun("text", "texts")
      fail mistake_in(entry, "{name} has {texts}, but nplurals is {@plural_forms.slot_count}")
    }

    updates.append(updates_from(entry, name, slots))
  }

  updates
}

// Unlike a Mistake, this doesn't refuse the file.
pub data Warning { line_number: Int, message: Text }

fn warning_for(entry: Entry, fate: Fate) -> Warning? {
  reason: Text = match fate {
    :taken(_) | :fuzzy(_) => return none
    :out_of_date(name) => "the entry for {name} is out of date"
    :unknown_message(name) => "there's no message named {name}"
    :no_context => "the entry for \"{entry.id}\" has no msgctxt"
  }

  Warning { line_number: entry.line_number, message: "skipped, as {reason}" }
}

// Returns a warning for each entry that's skipped, apart from our own messages' fuzzy ones.
pub fn Delivery.warnings(self, wordings: Wordings) -> List<Warning> {
  @entries.filter_map(entry => warning_for(entry, fate_of(entry, wordings)))
}
