// The wording of a PO file's Plural-Forms, as in `nplurals=2; plural=n==1 ? 0 : 1;`.
//
// It's read as this part of C, in which each comparison is of `n` or `n % NUMBER` with a number:
//
//   choice     = either ("?" choice ":" choice)?
//   either     = both ("||" both)*
//   both       = comparison ("&&" comparison)*
//   comparison = remainder (("==" | "!=" | "<" | "<=" | ">" | ">=") remainder)?
//   remainder  = negation ("%" negation)?
//   negation   = "!"* ("n" | NUMBER | "(" choice ")")
import scan { Scanner }
import ./forms { Count, Divisor }
import ./formulas { Branch, Comparison, Formula, Operator }
import ./rule_file { parse_number }

pub data PluralForms { slot_count: Count, formula: Formula }

// Tools don't all give `!` the precedence that it has in C, so its operand is always in
// parentheses.
fn written(formula: Formula) -> Text {
  match formula {
    :number(number) => "{number}"
    :compare(comparison) => {
      operand = if comparison.divisor is some(divisor) { "n%{divisor}" } else { "n" }
      "{operand}{comparison.operator.symbol}{comparison.number}"
    }
    :negate(part) => "!({written(part)})"
    :all_of(parts) => parts.map(part => grouped(part)).join(" && ")
    :any_of(parts) => parts.map(part => grouped(part)).join(" || ")
    :choose(branches, fallback) => branches
        .map(branch => "{grouped(branch.condition)} ? {grouped(branch.outcome)} : ")
        .join("")
      + grouped(fallback)
  }
}

fn grouped(formula: Formula) -> Text {
  if formula is :number(_) | :compare(_) { written(formula) } else { "({written(formula)})" }
}

pub fn PluralForms.text(self) -> Text { "nplurals={@slot_count}; plural={written(@formula)};" }

// A part of a formula, or else `n` or its remainder, which can only be compared.
type Term = formula(Formula) | operand(divisor: Divisor?)

fn misuse(scanner: Scanner) -> scan.ParseError {
  scanner.error("expected a comparison of n or n % NUMBER with a number")
}

fn as_outcome(take term: Term, scanner: Scanner) -> Formula {
  :formula(formula) = take term else fail misuse(scanner)
  formula
}

fn as_condition(take term: Term, scanner: Scanner) -> Formula {
  if term is :formula(:number(_)) { fail misuse(scanner) }
  as_outcome(term, scanner)
}

fn parse_primary(edit scanner: Scanner) -> Term {
  if scanner.eat_token("n") { return :operand(none) }
  if not scanner.eat_token("(") { return :formula(:number(parse_number(edit scanner))) }

  term = parse_choice(edit scanner)
  if not scanner.eat_token(")") { fail unexpected(scanner, "a closing parenthesis") }
  term
}

fn parse_negation(edit scanner: Scanner) -> Term {
  var negations = 0
  while scanner.eat_token("!") { negations += 1 }
  term = parse_primary(edit scanner)
  if negations == 0 { return term }

  negated = Formula.negate(as_condition(term, scanner))
  :formula(if negations % 2 == 1 { negated } else { :negate(negated) })
}

fn parse_remainder(edit scanner: Scanner) -> Term {
  term = parse_negation(edit scanner)
  if not scanner.eat_token("%") { return term }

  (:operand(none), :formula(:number(divisor))) =
    (term, parse_negation(edit scanner)) else fail misuse(scanner)
  if divisor == 0 { fail scanner.error("a divisor can't be 0") }
  :operand(divisor)
}

fn parse_operator(edit scanner: Scanner) -> Operator? {
  for operator in Operator.all {
    if scanner.eat_token(operator.symbol) { return operator }
  }

  none
}

// Returns the operator that means the same with its sides swapped.
table mirrored(operator: Operator) -> Operator {
  :equal     => :equal
  :not_equal => :not_equal
  :at_most   => :at_least
  :at_least  => :at_most
  :below     => :above
  :above     => :below
}

fn parse_comparison(edit scanner: Scanner) -> Term {
  left = parse_remainder(edit scanner)
  operator = parse_operator(edit scanner) else return left
  comparison = match (left, parse_remainder(edit scanner)) {
    (:operand(divisor), :formula(:number(number))) => Comparison { divisor, operator, number }
    (:formula(:number(number)), :operand(divisor)) => Comparison {
      divisor,
      operator: mirrored(operator),
      number,
    }
    else => fail misuse(scanner)
  }

  :formula(:compare(comparison))
}

fn parse_both(edit scanner: Scanner) -> Term {
  first = parse_comparison(edit scanner)
  if not scanner.eat_token("&&") { return first }

  var parts: List<Formula> = [as_condition(first, scanner)]
  loop {
    parts.push(as_condition(parse_comparison(edit scanner), scanner))
    if not scanner.eat_token("&&") { return :formula(:all_of(parts)) }
  }
}

fn parse_either(edit scanner: Scanner) -> Term {
  first = parse_both(edit scanner)
  if not scanner.eat_token("||") { return first }

  var parts: List<Formula> = [as_condition(first, scanner)]
  loop {
    parts.push(as_condition(parse_both(edit scanner), scanner))
    if not scanner.eat_token("||") { return :formula(:any_of(parts)) }
  }
}

fn parse_choice(edit scanner: Scanner) -> Term {
  // The whole formula, and 1,000 levels inside it. Far more would overflow the stack.
  max_depth 1001

  var branches = List<Branch>()
  loop {
    term = parse_either(edit scanner)
    if not scanner.eat_token("?") {
      if branches.is_empty() { return term }
      return :formula(:choose(branches, as_outcome(term, scanner)))
    }

    condition = as_condition(term, scanner)
    outcome = as_outcome(parse_choice(edit scanner), scanner)
    if not scanner.eat_token(":") { fail unexpected(scanner, "a colon") }
    branches.push(Branch { condition, outcome })
  }
}

fn unexpected(scanner: Scanner, wanted: Str) -> scan.ParseError {
  if scanner.is_at_end() { return scanner.error("expected {wanted}") }
  scanner.error("expected {wanted} before \"{scanner.rest.first_bytes(20)}\"")
}

pub fn parse(text: Str) -> PluralForms {
  var scanner = scan.new(text)
  for token in ["nplurals", "="] { scanner.expect_token(token) }
  slot_count = parse_number(edit scanner)
  for token in [";", "plural", "="] { scanner.expect_token(token) }
  term = parse_choice(edit scanner) catch TooDeep {} {
    fail scanner.error("the formula is nested too deeply")
  }

  while scanner.eat_token(";") {}
  if scanner.skip_to_token() is not none { fail unexpected(scanner, "the end of the formula") }
  PluralForms { slot_count, formula: as_outcome(term, scanner) }
}
