// Returns the counts up to 30 that meet the condition.
fn matching(condition: Str) -> List<Int> {
  parsed = parse("[xx]\none: {condition}\nother: otherwise")
  var counts = List<Int>()
  for count in 0..=30 {
    if parsed["xx"].form(count) == :one { counts.push(count) }
  }

  counts
}

test "each comparison means what it says" {
  expect matching("n = 1, 4..6") == [1, 4, 5, 6]
  expect matching("n != 1, 3..29") == [0, 2, 30]
  expect matching("n < 2") == [0, 1]
  expect matching("n <= 2") == [0, 1, 2]
  expect matching("n > 28") == [29, 30]
  expect matching("n >= 28") == [28, 29, 30]
  expect matching("n < 0 or n > 9223372036854775807") == []
  expect matching("n%10>8") == [9, 19, 29]
}

test "`and` binds more tightly than `or`" {
  expect matching("n = 0 or n % 10 = 1 and n != 11 or n = 5") == [0, 1, 5, 21]
}

test "each language has its own table" {
  parsed = parse("[en]\none: n = 1\nother: otherwise\n\n[ja]\nother: otherwise")
  expect parsed.keys() == ["en", "ja"]
  expect parsed["ja"].rules == [Rule { form: :other, alternatives: [[]], line_number: 6 }]
}

table Refused | rule: Str        | message: Str {
  form        | "some: n = 1"    | "expected a form: zero, one, two, few, many or other"
  colon       | "one n = 1"      | "expected a colon after the form"
  empty       | "one:"           | "expected a test such as n = 1"
  dangling    | "one: n = 1 and" | "expected a test such as n = 1"
  operator    | "one: n is 1"    | "expected =, !=, <, <=, > or >="
  negative    | "one: n = -1"    | "expected a whole number"
  zero        | "one: n % 0 = 1" | "a divisor can't be 0"
  backward    | "one: n = 4..2"  | "the range 4..2 runs backward"
  fraction    | "one: n = 1.5"   | "expected the end of the rule before \".5\""
  list        | "one: n < 1, 2"  | "expected the end of the rule before \", 2\""
}

test "a rule that can't be read is refused with its line" {
  refused = each(Refused.all)
  _ = parse("[en]\n{refused.rule}\nother: otherwise") catch mistake {
    expect mistake == Mistake { line_number: 2, message: refused.message }
    return
  }

  expect false
}

test "a number above the largest count is refused" {
  expect matching("n = 9223372036854775808") fails Mistake { line_number: 2, .. }
}

test "a table without `otherwise` is refused" {
  expect parse(each("[en]", "[en]\none: n = 1")) fails Mistake { line_number: 1, .. }
}

test "the first mistake is the one that's reported" {
  later = each("[en]", "[fr", "one: n = \x1b")
  expect parse("[en]\none n = 1\nother: otherwise\n{later}") fails Mistake { line_number: 2, .. }
  expect parse("[en]\none: n = 1\n[ja]\n{later}") fails Mistake { line_number: 1, .. }
  expect parse("[en]\none: n = 1\n{later}\nother: otherwise") fails Mistake { line_number: 3, .. }
}

test "a damaged file is read or refused, without a panic" (position: u8, char: Char) {
  file = "[pl]\nfew: n % 10 = 2..4, 7 and n != 12 or n >= 100\nmany: otherwise"
  at = Int(position) % file.size
  _ = parse("{file[..at]}{char}{file[at + 1..]}") catch Mistake(_) { return }
}

// The model of the whole command only has small numbers, and at most three tests in a rule. These
// have any numbers, and any number of tests.
table Operator | text: Str {
  equal        | "="
  unequal      | "!="
  below        | "<"
  at_most      | "<="
  above        | ">"
  at_least     | ">="
}

data DrawnTest {
  is_after_or: Bool,
  divisor: Divisor?,
  operator: Operator,
  number: Count,
  more: List<Range>,
}

type DrawnTests = List<DrawnTest> where 1 <= it.size <= 6

fn DrawnTest.written(self, space: Str) -> Text {
  var text = if @divisor is some(divisor) { "n{space}%{space}{divisor}" } else { "n" }
  text += "{space}{@operator.text}{space}{@number}"
  if @operator is :equal | :unequal {
    for range in @more {
      text += "{space},{space}{range.low}{space}..{space}{range.high}"
    }
  }

  text
}

fn DrawnTest.passes(self, count: Count) -> Bool {
  value = if @divisor is some(divisor) { count % divisor } else { count }
  is_listed = value == @number or @more.any(range => range.low <= value <= range.high)
  match @operator {
    :equal => is_listed
    :unequal => not is_listed
    :below => value < @number
    :at_most => value <= @number
    :above => value > @number
    :at_least => value >= @number
  }
}

fn passes(tests: [DrawnTest], count: Count) -> Bool {
  var so_far = tests[0].passes(count)
  for next in tests[1..] {
    if next.is_after_or and so_far { return true }
    so_far = (next.is_after_or or so_far) and next.passes(count)
  }

  so_far
}

test "a rule means what it says, next to each of its numbers" (
  tests: DrawnTests,
  drawn: Count,
  is_spaced: Bool,
) {
  space = if is_spaced { " \t" } else { "" }
  var condition = tests[0].written(space)
  for next in tests[1..] {
    condition += " {if next.is_after_or { "or" } else { "and" }} {next.written(space)}"
  }

  var numbers: List<Count> = [0, drawn, max_count]
  for used in tests {
    numbers.append([used.number, used.divisor else 0])
    for range in used.more { numbers.append([range.low, range.high]) }
  }

  parsed = parse("[xx]\none:{space}{condition}\nother: otherwise")
  for number in numbers {
    for step in -1..=1 {
      count = Count.of(number.checked_add(step) else continue) else continue
      expect (parsed["xx"].form(count) == :one) == passes(tests, count)
    }
  }
}
