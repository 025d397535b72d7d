// Tries both versions of a language's choice on the counts that cover every case, and keeps the
// smallest count for each thing that can happen.
import ./forms { Count, Form, Range }
import ./old_choice { OldChoice }
import ./patterns { Cover, Pattern }
import ./tables { Table }

// `before` is none for a language that the old module doesn't know.
pub data Versions { before: OldChoice?, after: Table }

// The position of the rule that a count selects, and the old module's form for that count.
data Outcome { rule: Size, was: Form? }

fn Versions.outcome(self, count: Count) -> Outcome {
  Outcome { rule: @after.select(count), was: @before.map(choice => choice.form(count)) }
}

pub spec fn Versions.changes(self, count: Count, was: Form, now: Form) -> Bool {
  @before is some(choice) and choice.form(count) == was and @after.form(count) == now
}

// Whether a count up to `highest` selects the same rule as `count`, and had the same old form.
pub spec fn Versions.has_same_case_up_to(self, highest: Count, count: Count) -> Bool {
  any tried: Count { tried <= highest and @outcome(tried) == @outcome(count) }
}

pub fn Versions.pattern(self) -> Pattern {
  claim every a: Count {
    every b: Count {
      if result.are_alike(a, b) { @outcome(a) == @outcome(b) }
    }
  }

  after = @after.pattern()
  choice = @before else return after
  choice.pattern().joined(after)
}

spec fn Versions.are_examples(self, firsts: Map<Outcome, Count>) -> Bool {
  every outcome, count in firsts { @outcome(count) == outcome }
}

spec fn Versions.is_seen_by(self, count: Count, firsts: Map<Outcome, Count>) -> Bool {
  firsts.get(@outcome(count)) is some(first) and first <= count
}

pub type Survey {
  pub readonly versions: Versions,
  pub readonly cover: Cover,
  firsts: Map<Outcome, Count>,
}
  claim @versions.are_examples(@firsts)
  claim every count: Count { @versions.is_seen_by(count, @firsts) }

  claim @cover.is_tight_for(@versions.pattern())

  // Whatever happens at any count has already happened by the cover's highest.
  claim every _, first in @firsts { first <= @cover.highest() }

fn Versions.try_range(self, range: Range, edit firsts: Map<Outcome, Count>) {
  proved require @are_examples(firsts)
  claim @are_examples(firsts)
  claim every count: Count {
    if range.has(count) or @is_seen_by(count, old firsts) { @is_seen_by(count, firsts) }
  }

  claim every outcome, first in firsts { first <= range.high or (old firsts).get(outcome) == first }

  var count = range.low
  loop {
    invariant @are_examples(firsts) and range.has(count)
    invariant every outcome, first in firsts {
      first <= range.high or (old firsts).get(outcome) == first
    }

    invariant every done: Count {
      if range.low <= done < count or @is_seen_by(done, old firsts) { @is_seen_by(done, firsts) }
    }

    edit first = firsts.get_or_insert(@outcome(count), count)
    first = min(first, count)
    if count == range.high { return }
    count += 1
  }
}

pub fn Survey.of(take versions: Versions) -> Survey {
  claim if succeeds { result.versions == old versions }
  claim if succeeds { result.cover == (old versions).pattern().cover() }
  claim if fails {
    patterns.period_of((old versions).pattern().divisors) fails _
  }

  pattern = versions.pattern()
  cover = pattern.cover()
  var firsts = Map<Outcome, Count>()
  for at, range in cover.ranges {
    invariant every done in cover.ranges[..at] {
      every count: Count {
        if done.has(count) { versions.is_seen_by(count, firsts) }
      }
    }

    versions.try_range(range, edit firsts)
  }

  Survey { versions, cover, firsts }
}

// Returns the N of "counts 0 to N cover every case".
pub fn Survey.highest(self) -> Count {
  claim every range in @cover.ranges { range.high <= result }
  claim any range in @cover.ranges { range.high == result }
  claim every count: Count { @versions.has_same_case_up_to(result, count) }

  @cover.highest()
}

// Whether any count selects the rule at this position.
pub fn Survey.is_rule_selected(self, rule: Size) -> Bool {
  claim result == any count: Count { @versions.after.select(count) == rule }

  @firsts.any((outcome, _) => outcome.rule == rule)
}

// Returns the smallest count that selects the form, or none if it's unreachable.
pub fn Survey.first_with(self, form: Form) -> Count? {
  claim if result is some(first) { @versions.after.form(first) == form }
  claim every count: Count {
    if @versions.after.form(count) == form { result is some(first) and first <= count }
  }

  @firsts.values().filter(count => @versions.after.form(count) == form).min()
}

// Returns the smallest count for which the old module chose `was` and the rules select `now`.
pub fn Survey.first_change(self, was: Form, now: Form) -> Count? {
  claim if result is some(first) { @versions.changes(first, was, now) }
  claim every count: Count {
    if @versions.changes(count, was, now) { result is some(first) and first <= count }
  }

  choice = try @versions.before
  @firsts.values()
    .filter(count => choice.form(count) == was and @versions.after.form(count) == now)
    .min()
}
