import ./message_file
import ./old_choice
import ./rule_file

const polish = "[pl]\none: n = 1\nfew: n % 10 = 2..4 and n != 12..14\nmany: otherwise\ntwo: n = 2"

fn polish_review(messages: Str) -> Review {
  versions = Versions { before: old_choice.load("pl"), after: rule_file.parse(polish)["pl"] }
  Review.of(Survey.of(versions), message_file.parse(messages), "pl")
}

test "changes and unselected rules are listed, but don't hold a language back" {
  review = polish_review("[pl]\ncoins.one = a\ncoins.few = b\ncoins.many = c")
  expect review.changes
    == [Change { was: :one, now: :many, count: 21 }, Change { was: :many, now: :few, count: 112 }]
  expect review.unselected_rules == [3]
  expect review.is_ready()
}

test "text for a form that nothing selects doesn't stand in for a missing one" {
  review = polish_review("[pl]\ncoins.one = a\ncoins.two = b\ncoins.few = c\ncoins.other = d")
  expect review.flawed_texts
    == [FlawedText { flaw: :missing, name: "coins", form: :many, count: 0 }]
  expect not review.is_ready()
}

test "a message that only another language has is needed in every reachable form" {
  review = polish_review("[en]\nlives.other = a")
  expect review.flawed_texts.map(flawed => "{flawed.name}.{flawed.form.name} {flawed.count}")
    == ["lives.one 1", "lives.few 2", "lives.many 0"]
}
