import ./forms { Form, Range, max_count }
import ./tables { Relation, Rule, Table }
import ./model

fn text_for(rules: Str, slots: [Form]) -> Text {
  PluralForms { slot_count: slots.size, formula: Formula.of(model.table_of(rules), slots) }.text()
}

test "rules are worded as a C expression" {
  polish = "one: n = 1\nfew: n % 10 = 2..4 and n % 100 != 12..14\nmany: otherwise"
  expect text_for(polish, [:one, :few, :many])
    == "nplurals=3; plural=n==1 ? 0 : ((n%10>=2 && n%10<=4) && (n%100<12 || n%100>14)) ? 1 : 2;"
  expect text_for("other: n > 1 or n != 0, 1\none: otherwise", [:one, :other])
    == "nplurals=2; plural=(n>1 || (n!=0 && n!=1)) ? 1 : 0;"
}

test "one slot needs no test" {
  expect text_for("other: n = 1\nother: otherwise", [:other]) == "nplurals=1; plural=0;"
}

test "a form without a slot is left out, and so are the rules after `otherwise`" {
  expect text_for("one: n < 2\nmany: n >= 2\nother: otherwise\none: n = 5", [:one, :many])
    == "nplurals=2; plural=n<2 ? 0 : 1;"
}

fn parse_formula(text: Str) -> Formula { parse("nplurals=9; plural={text};").formula }

// Returns the slots of the counts from 0 to 5.
fn slots_by(text: Str) -> Text {
  formula = parse_formula(text)
  List.filled_by(6, n => "{formula.value(n)}").join("")
}

test "spaces and the last semicolon are optional" {
  expect parse(each("nplurals=2;plural=n!=1", " nplurals = 2 ;\tplural = ( n != 1 ) ; ")).text()
    == "nplurals=2; plural=n!=1;"
}

table Trailer | text: Str  | is_allowed: Bool {
  semicolon   | ";"        | true
  space       | " "        | true
  number      | "1"        | false
  comma       | ","        | false
  field       | "plural=0" | false
}

test "just semicolons and spaces may follow the formula, in any number" (trailers: List<Trailer>) {
  allowed = trailers.filter(trailer => trailer.is_allowed)
  for ending in [allowed, trailers] {
    text = "nplurals=2; plural=(n!=1)" + ending.map(trailer => trailer.text).join("")
    if ending.all(trailer => trailer.is_allowed) {
      expect parse(text).text() == "nplurals=2; plural=n!=1;"
    } else {
      expect parse(text) fails scan.ParseError { .. }
    }
  }
}

test "a number may be on either side of a comparison" {
  for (plain, swapped, slots) in [
    ("n == 2", "2 == n", "001000"),
    ("n != 2", "2 != n", "110111"),
    ("n < 2", "2 > n", "110000"),
    ("n <= 2", "2 >= n", "111000"),
    ("n > 2", "2 < n", "000111"),
    ("n % 4 >= 2", "(2) <= ((n) % (4))", "001100"),
  ] {
    expect slots_by(plain) == slots and slots_by(swapped) == slots
  }
}

test "operators bind as they do in C" {
  expect slots_by("n==0 || n>2 && n%2==1") == "100101"
  expect slots_by("(n==0 || n>2) && n%2==1") == "000101"
  expect slots_by("!(n==0) && n<3") == "011000"
  expect slots_by("n==0 || n==1 ? 7 : n==2 || n==3") == "771100"
  expect slots_by("n<4 ? n<2 ? 0 : 1 : n==4 ? 2 : 3") == "001123"
  expect slots_by("(n<4 ? n<2 : n==5) ? 2 : 3") == "223332"
}

test "a condition gives 1 or 0, whatever numbers are in it" {
  expect slots_by("!!(n<2 ? 5 : 0)") == "110000"
  expect slots_by("(n<2 ? 5 : 0) || n==5") == "110001"
}

expect slots_by("n == 010 || n == 02") == "001000"

test "other arithmetic is refused" {
  text = each(
    "n",
    "n % 2",
    "n ? 0 : 1",
    "n==1 ? n : 0",
    "n==1 ? 0 : n%3",
    "!n",
    "!n == 1",
    "n%2 && n>1",
    "n+1 == 2",
    "n/10 == 1",
    "n*2 > 1",
    "n > -1",
    "n & 1",
    "n%10%3 == 1",
    "10%n == 0",
    "n%0 == 1",
    "n == n",
    "1 == 1",
    "1 < n < 5",
    "(n>1) == 1",
    "(n>1) + (n>4)",
    "1 ? 0 : 1",
    "n>1 || 1",
  )
  expect parse_formula(text) fails scan.ParseError { .. }
}

test "bad syntax is refused" {
  text = each("", "(n>1", "n>1)", "n=1", "n>1 ? 1", "n>1 &&", "nn>1", "0; 1", "n>{max_count}0")
  expect parse_formula(text) fails scan.ParseError { .. }
  expect parse(
    each("plural=0;", "nplurals=1;", "nplurals=INTEGER; plural=EXPRESSION;")
  ) fails scan.ParseError { .. }
}

test "a chain may be of any length, but nesting has a limit" {
  expect slots_by("n==9 || ".repeat(100_000) + "n==1") == "010000"
  expect slots_by("n==9 ? 2 : ".repeat(100_000) + "n==1") == "010000"
  expect slots_by("!".repeat(100_001) + "(n==1)") == "101111"
  expect slots_by("!(".repeat(1000) + "n==1" + ")".repeat(1000)) == "010000"
  expect parse_formula("(".repeat(1001) + "n==1" + ")".repeat(1001)) fails scan.ParseError {
    message: "the formula is nested too deeply",
    ..,
  }
}

type Ranges = List<Range> where 1 <= it.size <= 3
type Relations = List<(Divisor?, Ranges, Bool)> where 1 <= it.size <= 3
type Alternatives = List<Relations> where 1 <= it.size <= 3

test "the formula for rules with numbers of any size reads back as it was" (
  drawn: List<(Form, Alternatives)>,
) {
  rules = drawn.map(((form, alternatives)) => Rule {
    form,
    alternatives: alternatives.map(
      relations => relations.map(((divisor, ranges, is_negated)) => Relation {
        divisor,
        ranges,
        is_negated,
      })
    ),
    line_number: 1,
  })

  made = Table.of(rules + [Rule { form: :other, alternatives: [[]], line_number: 1 }])
    else panic("it has an `otherwise`")
  exported = PluralForms { slot_count: 6, formula: Formula.of(made, Form.all) }
  expect parse(exported.text()) == exported
}
