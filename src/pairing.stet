// Pairs a PO file's slots with our forms, by the counts that they serve.
import ./forms { Count, Form }
import ./patterns { Pattern }
import ./plural_forms { PluralForms }
import ./tables { Table }

// Two ways to choose a text for a count: our rules, and the translator's Plural-Forms.
pub data Choosers { rules: Table, plural_forms: PluralForms }

// Each has the smallest count that causes either.
pub type Disagreement = clash(Count) | slot_too_high(Count)

pub fn Choosers.slot(self, count: Count) -> Count { @plural_forms.formula.value(count) }

pub fn Choosers.pattern(self) -> Pattern {
  ours = @rules.pattern()
  theirs = @plural_forms.formula.pattern()
  Pattern {
    thresholds: ours.thresholds + theirs.thresholds,
    divisors: ours.divisors + theirs.divisors,
  }
}

// The most comparisons that it takes to find a count's form and its slot.
pub fn Choosers.comparisons(self) -> Int {
  @rules.comparisons() + @plural_forms.formula.comparisons().size
}

fn Choosers.try_count(self, count: Count, edit slots: Map<Form, Count>) {
  form = @rules.form(count)
  slot = @slot(count)
  if slot >= @plural_forms.slot_count { fail Disagreement.slot_too_high(count) }
  if slots.get(form) == slot { return }

  if slots.has(form) or slots.any((_, taken) => taken == slot) { fail Disagreement.clash(count) }
  slots[form] = slot
}

// Returns the slot of each form that some count selects.
pub fn Choosers.pair(self) -> Map<Form, Count> {
  cover = @pattern().cover()
  var slots = Map<Form, Count>()
  for range in cover.ranges {
    for count in range.low..=range.high { @try_count(count, edit slots) }
  }

  slots
}
