// Pairs a PO file's slots with our forms, by the counts that they serve.
import ./forms { Count, Form, Range, max_count }
import ./patterns { Pattern, PeriodTooLong }
import ./plural_forms { PluralForms }
import ./tables { Table }

// Two ways to choose a text for a count: our rules, and the translator's Plural-Forms.
pub data Choosers { rules: Table, plural_forms: PluralForms }

// Each has the smallest count that causes either.
pub type Disagreement = clash(Count) | slot_too_high(Count)

pub fn Choosers.slot(self, count: Count) -> Count { @plural_forms.formula.value(count) }

pub fn Choosers.pattern(self) -> Pattern {
  claim every a: Count {
    every b: Count {
      if result.are_alike(a, b) { @rules.form(a) == @rules.form(b) and @slot(a) == @slot(b) }
    }
  }

  @rules.pattern().joined(@plural_forms.formula.pattern())
}

// The most comparisons that it takes to find a count's form and its slot.
pub fn Choosers.comparisons(self) -> Int {
  @rules.comparisons() + @plural_forms.formula.comparisons().size
}

// Two counts clash if they share a slot but not a form, or a form but not a slot.
pub spec fn Choosers.clashes(self, count: Count) -> Bool {
  any smaller: Count {
    smaller < count
      and (@slot(smaller) == @slot(count)) != (@rules.form(smaller) == @rules.form(count))
  }
}

pub spec fn Choosers.agree_below(self, limit: Int) -> Bool {
  every count: Count {
    if count < limit {
      @slot(count) < @plural_forms.slot_count and not @clashes(count)
    }
  }
}

pub spec fn Disagreement.is_first_in(self, choosers: Choosers) -> Bool {
  match self {
    :clash(count) => choosers.agree_below(count) and choosers.clashes(count)
    :slot_too_high(count) =>
      choosers.agree_below(count) and choosers.slot(count) >= choosers.plural_forms.slot_count
  }
}

// `slots` has the form and slot of each count below the limit, and nothing else.
spec fn Choosers.are_paired_below(self, limit: Int, slots: Map<Form, Count>) -> Bool {
  (every count: Count {
    if count < limit { slots.get(@rules.form(count)) == @slot(count) }
  })
    and (every form, slot in slots {
      slot < @plural_forms.slot_count
        and any count: Count { count < limit and @rules.form(count) == form }
    })
    and every form, slot in slots {
      every other, its_slot in slots { (form == other) == (slot == its_slot) }
    }
}

// The counts between two of the cover's ranges are like ones that have been tried.
proof fn skipped_counts_are_paired(
  choosers: Choosers,
  tried: Int,
  limit: Int,
  slots: Map<Form, Count>,
) {
  require choosers.are_paired_below(tried, slots), tried <= limit
  require every count: Count {
    if count < limit { choosers.is_like_one_below(tried, count) }
  }

  claim choosers.are_paired_below(limit, slots)
}

spec fn Choosers.is_like_one_below(self, limit: Int, count: Count) -> Bool {
  any other: Count {
    other < limit and @rules.form(other) == @rules.form(count) and @slot(other) == @slot(count)
  }
}

fn Choosers.try_count(self, count: Count, edit slots: Map<Form, Count>) {
  proved require @are_paired_below(count, slots)
  claim if succeeds { @are_paired_below(count + 1, slots) }
  claim if fails Disagreement(found) { found.is_first_in(self) }

  form = @rules.form(count)
  slot = @slot(count)
  if slot >= @plural_forms.slot_count { fail Disagreement.slot_too_high(count) }
  if slots.get(form) == slot { return }

  if slots.has(form) or slots.any((_, taken) => taken == slot) { fail Disagreement.clash(count) }
  slots[form] = slot
}

fn Choosers.try_range(self, range: Range, edit slots: Map<Form, Count>) {
  proved require @are_paired_below(range.low, slots)
  claim if succeeds { @are_paired_below(range.high + 1, slots) }
  claim if fails Disagreement(found) { found.is_first_in(self) }

  var count = range.low
  loop {
    @try_count(count, edit slots)
    if count == range.high { return }
    count += 1
  }
}

spec fn end_of(ranges: [Range]) -> Int {
  if ranges.last() is some(last) { last.high + 1 } else { 0 }
}

// Returns the slot of each form that some count selects.
pub fn Choosers.pair(self) -> Map<Form, Count> {
  claim if succeeds { @agree_below(max_count + 1) }
  claim if succeeds {
    every count: Count { result.get(@rules.form(count)) == @slot(count) }
  }

  claim if succeeds {
    every form, _ in result {
      any count: Count { @rules.form(count) == form }
    }
  }

  claim if fails Disagreement(found) { found.is_first_in(self) }
  claim (fails PeriodTooLong {}) == (patterns.period_of(@pattern().divisors) fails _)

  cover = @pattern().cover()
  var slots = Map<Form, Count>()
  for at, range in cover.ranges {
    // Every count up to the last range's end is paired, including those that were never tried.
    invariant @are_paired_below(end_of(cover.ranges[..at]), slots)

    // Nothing new can happen on the way to this range, so the first clash that's met is the
    // smallest.
    proof skipped_counts_are_paired(self, end_of(cover.ranges[..at]), range.low, slots)
    @try_range(range, edit slots)
  }

  proof skipped_counts_are_paired(self, end_of(cover.ranges), max_count + 1, slots)
  slots
}
