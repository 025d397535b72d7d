// Reads a rule file. Each line of a language's section is a rule:
//
//   rule      = FORM ":" ("otherwise" | relations ("or" relations)*)
//   relations = relation ("and" relation)*
//   relation  = "n" ("%" NUMBER)? (("=" | "!=") range ("," range)* | ("<" | "<=" | ">" | ">=") NUMBER)
//   range     = NUMBER (".." NUMBER)?
import scan { Scanner }
import ./forms { Count, Divisor, Form, Range, max_count }
import ./sections { Line, Mistake, Section }
import ./tables { Relation, Rule, Table }

const letters = ascii_set_where(c => c is 'a'..='z' | 'A'..='Z')
const digits = ascii_set("0123456789")

pub fn parse_number(edit scanner: Scanner) -> Count {
  word = scanner.eat_word(digits)
  if word.is_empty() { fail scanner.error("expected a whole number") }
  word.to_int() else fail scanner.error("{word} is above the largest count, {max_count}")
}

fn parse_divisor(edit scanner: Scanner) -> Divisor? {
  if not scanner.eat_token("%") { return none }
  number = parse_number(edit scanner)
  if number == 0 { fail scanner.error("a divisor can't be 0") }
  number
}

fn parse_ranges(edit scanner: Scanner) -> List<Range> {
  var ranges = List<Range>()
  loop {
    low = parse_number(edit scanner)
    high = if scanner.eat_token("..") { parse_number(edit scanner) } else { low }
    if low > high { fail scanner.error("the range {low}..{high} runs backward") }
    ranges.push(Range { low, high })
    if not scanner.eat_token(",") { return ranges }
  }
}

fn parse_up_to(edit scanner: Scanner) -> List<Range> {
  [Range { low: 0, high: parse_number(edit scanner) }]
}

fn parse_at_least(edit scanner: Scanner) -> List<Range> {
  [Range { low: parse_number(edit scanner), high: max_count }]
}

fn parse_relation(edit scanner: Scanner) -> Relation {
  if not scanner.eat_keyword("n", letters) { fail scanner.error("expected a test such as n = 1") }
  divisor = parse_divisor(edit scanner)
  (ranges, is_negated) = if scanner.eat_token("=") {
    (parse_ranges(edit scanner), false)
  } else if scanner.eat_token("!=") {
    (parse_ranges(edit scanner), true)
  } else if scanner.eat_token("<=") {
    (parse_up_to(edit scanner), false)
  } else if scanner.eat_token(">=") {
    (parse_at_least(edit scanner), false)
  } else if scanner.eat_token("<") {
    (parse_at_least(edit scanner), true)
  } else if scanner.eat_token(">") {
    (parse_up_to(edit scanner), true)
  } else {
    fail scanner.error("expected =, !=, <, <=, > or >=")
  }

  Relation { divisor, ranges, is_negated }
}

fn parse_alternatives(edit scanner: Scanner) -> List<List<Relation>> {
  if scanner.eat_keyword("otherwise", letters) { return [[]] }

  var alternatives = List<List<Relation>>()
  loop {
    var relations: List<Relation> = [parse_relation(edit scanner)]
    while scanner.eat_keyword("and", letters) { relations.push(parse_relation(edit scanner)) }
    alternatives.push(relations)
    if not scanner.eat_keyword("or", letters) { return alternatives }
  }
}

fn parse_rule(line: Line) -> Rule {
  var scanner = scan.new(line.text)
  form = Form.from_name(scanner.eat_word(letters))
    else fail scanner.error("expected a form: zero, one, two, few, many or other")
  if not scanner.eat_token(":") { fail scanner.error("expected a colon after the form") }

  alternatives = parse_alternatives(edit scanner)
  if scanner.skip_to_token() is not none {
    fail scanner.error("expected the end of the rule before \"{scanner.rest}\"")
  }

  Rule { form, alternatives, line_number: line.number }
}

fn parse_rules(lines: [Line]) -> List<Rule> {
  lines.map(line => parse_rule(line) catch e { fail line.mistake(e.message) })
}

// The table has a rule for each line, in order.
spec fn is_read_from(made: Table, lines: [Line]) -> Bool {
  made.rules.size == lines.size
    and every at, line in lines { parse_rule(line) returns rule and made.rules[at] == rule }
}

fn parse_table(section: Section) -> Table {
  claim if succeeds { is_read_from(result, section.lines) }

  Table.of(parse_rules(section.lines)) else fail Mistake {
    line_number: section.line_number,
    message: "{section.language} needs a rule for all other counts, such as \"other: otherwise\"",
  }
}

// The last section may have been cut short, so it needn't have its `otherwise` yet.
fn refuse_earlier_mistake(above: [Section]) {
  for at, section in above {
    if at < above.size - 1 { _ = parse_table(section) } else { _ = parse_rules(section.lines) }
  }
}

// Returns each language's table, in the file's order.
pub fn parse(file: Str) -> Map<Text, Table> {
  claim if succeeds {
    result.keys() == sections.split(file).map(section => section.language)
  }

  claim if succeeds {
    every section in sections.split(file) {
      result.get(section.language) is some(made) and is_read_from(made, section.lines)
    }
  }

  found = sections.split(file) catch mistake {
    refuse_earlier_mistake(sections.split_above(file, mistake))
    fail mistake
  }

  var tables = Map<Text, Table>()
  for section in found { tables[section.language] = parse_table(section) }
  tables
}
