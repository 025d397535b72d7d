// A PO file numbers a message's texts, and calls each number a slot. An exported file has a slot
// for each form that some count selects.
import ./forms { Count, Divisor, Form }
import ./patterns { Cover }
import ./tables { Table }

const example_count = 3

// `examples` has the three smallest counts that select the form, or all of them if there are fewer.
pub data Slot { form: Form, examples: List<Count> }

// Returns the first few counts in the cover for each form that has any.
fn first_tried(rules: Table, cover: Cover) -> Map<Form, List<Count>> {
  claim every range in cover.ranges {
    every count: Count {
      if range.has(count) { result.has(rules.form(count)) }
    }
  }

  claim every form, _ in result { rules.needs(form) }

  var firsts = Map<Form, List<Count>>()
  for range in cover.ranges {
    for count in range.low..=range.high {
      edit counts = firsts.get_or_insert(rules.form(count), [])
      if counts.size < example_count { counts.push(count) }
    }
  }

  firsts
}

// A count that the cover skips has the same form as the count a period before it. So each of a
// form's smallest counts was either tried, or is a period or two after one that was.
fn smallest_counts(rules: Table, form: Form, tried: [Count], period: Divisor) -> List<Count> {
  var candidates = Set.of(tried)
  for _ in 1..example_count {
    candidates.extend(candidates.keys().filter_map(count => count.checked_add(period)))
  }

  candidates.keys().filter(count => rules.form(count) == form).sorted().first_items(example_count)
}

pub fn slots_of(rules: Table) -> List<Slot> {
  claim if succeeds {
    result.map(slot => slot.form) == Form.all.filter(form => rules.needs(form))
  }

  cover = rules.pattern().cover()
  firsts = first_tried(rules, cover)
  prove every count: Count { firsts.has(rules.form(count)) }
  prove every form: Form { firsts.has(form) == rules.needs(form) }
  Form.all
    .filter(form => firsts.has(form))
    .map(form => Slot { form, examples: smallest_counts(rules, form, firsts[form], cover.period) })
}
