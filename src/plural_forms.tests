import ./forms { Form }
import ./model

fn text_for(rules: Str, slots: [Form]) -> Text {
  PluralForms { slot_count: slots.size, formula: Formula.of(model.table_of(rules), slots) }.text()
}

test "rules are worded as a C expression" {
  polish = "one: n = 1\nfew: n % 10 = 2..4 and n % 100 != 12..14\nmany: otherwise"
  expect text_for(polish, [:one, :few, :many])
    == "nplurals=3; plural=n==1 ? 0 : ((n%10>=2 && n%10<=4) && (n%100<12 || n%100>14)) ? 1 : 2;"
  expect text_for("other: n > 1 or n != 0, 1\none: otherwise", [:one, :other])
    == "nplurals=2; plural=(n>1 || (n!=0 && n!=1)) ? 1 : 0;"
}

test "one slot needs no test" {
  expect text_for("other: n = 1\nother: otherwise", [:other]) == "nplurals=1; plural=0;"
}

test "a form without a slot is left out, and so are the rules after `otherwise`" {
  expect text_for("one: n < 2\nmany: n >= 2\nother: otherwise\none: n = 5", [:one, :many])
    == "nplurals=2; plural=n<2 ? 0 : 1;"
}
