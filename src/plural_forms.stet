// The wording of a PO file's Plural-Forms, as in `nplurals=2; plural=n==1 ? 0 : 1;`.
import ./forms { Count }
import ./formulas { Formula }

pub data PluralForms { slot_count: Count, formula: Formula }

// Tools don't all give `!` the precedence that it has in C, so its operand is always in
// parentheses.
fn written(formula: Formula) -> Text {
  match formula {
    :number(number) => "{number}"
    :compare(comparison) => {
      operand = if comparison.divisor is some(divisor) { "n%{divisor}" } else { "n" }
      "{operand}{comparison.operator.symbol}{comparison.number}"
    }
    :negate(part) => "!({written(part)})"
    :all_of(parts) => parts.map(part => grouped(part)).join(" && ")
    :any_of(parts) => parts.map(part => grouped(part)).join(" || ")
    :choose(branches, fallback) => branches
        .map(branch => "{grouped(branch.condition)} ? {grouped(branch.outcome)} : ")
        .join("")
      + grouped(fallback)
  }
}

fn grouped(formula: Formula) -> Text {
  if formula is :number(_) | :compare(_) { written(formula) } else { "({written(formula)})" }
}

pub fn PluralForms.text(self) -> Text { "nplurals={@slot_count}; plural={written(@formula)};" }
