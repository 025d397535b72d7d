// What the old module chooses for one language, as a value that can be compared for every count.
// The module is asked about each count below its declared threshold, and about one period after.
import ./forms { Count, Form }
import ./legacy { Declaration, Legacy }
import ./patterns { Pattern }

pub data OldChoice {
  early: List<Form>,      // by count, below the threshold
  repeating: List<Form>,  // by remainder, from the threshold on
} where repeating.size > 0

pub fn OldChoice.form(self, count: Count) -> Form {
  if count < @early.size { @early[count] } else { @repeating[count % @repeating.size] }
}

pub fn OldChoice.pattern(self) -> Pattern {
  claim every a: Count {
    every b: Count {
      if result.are_alike(a, b) { @form(a) == @form(b) }
    }
  }

  Pattern { thresholds: counts_from(0, @early.size + 1), divisors: [@repeating.size] }
}

fn counts_from(first: Count, size: Size) -> List<Count> {
  List.filled_by(size, offset => Count(first + offset))
}

// The old module's choice for this count isn't the one that its declaration implies.
pub data WrongDeclaration { count: Count }

// Nothing is proved about the C code, so its declaration is put to the test on a thousand counts
// from 0, and a thousand from each larger power of ten.
fn OldChoice.audit(self, language: Str) {
  claim if fails {
    any Legacy.choose(_, counts) returned forms {
      any at, count in counts { @form(count) != forms[at] }
    }
  }

  var counts = counts_from(0, 1000)
  for exponent in 3..=18 { counts.append(counts_from(Int(10).pow(exponent), 1000)) }

  for at, form in Legacy.choose(language, counts) {
    if form != @form(counts[at]) { fail WrongDeclaration { count: counts[at] } }
  }
}

spec fn was_asked_from(first: Int, size: Int) -> Bool {
  any Legacy.choose(_, counts) returned _ {
    counts.size == size and every at, count in counts { count == first + at }
  }
}

// Returns none if the old module doesn't know the language.
pub fn load(language: Str) -> OldChoice? {
  claim if succeeds {
    any Legacy.declaration(asked) returned declared {
      asked == language and (result is none) == (declared is none)
    }
  }

  // The choice agrees with every answer that the old module gave, in the audit too.
  claim if succeeds and result is some(loaded) {
    every Legacy.choose(asked, counts) returned forms {
      asked == language and every at, count in counts { loaded.form(count) == forms[at] }
    }
  }

  // It has a form for each count below the declared threshold, and for each remainder after.
  claim if succeeds and result is some(loaded) {
    any Legacy.declaration(_) returned some(declared) {
      loaded.early.size == declared.threshold
        and patterns.is_least_common_multiple(loaded.repeating.size, declared.divisors)
    }
  }

  // It's only refused for a period that's too long, or an answer that contradicts the declaration.
  claim if fails { patterns.period_of failed or OldChoice.audit failed }

  // The module was asked about all of those.
  claim if succeeds and result is some(loaded) {
    was_asked_from(0, loaded.early.size)
      and was_asked_from(loaded.early.size.round_up(loaded.repeating.size), loaded.repeating.size)
  }

  Declaration { threshold, divisors } = try Legacy.declaration(language)
  period = patterns.period_of(divisors)
  choice = OldChoice {
    early: Legacy.choose(language, counts_from(0, threshold)),
    repeating: Legacy.choose(language, counts_from(threshold.round_up(period), period)),
  }

  choice.audit(language)
  choice
}
