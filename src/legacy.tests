// These tests call the real C module, in its sandbox.
import ./forms { max_count }
import ./model

test "the old module chooses by remainders" {
  expect Legacy.choose("en", [0, 1, 22]) == [:other, :one, :other]
  expect Legacy.choose("ru", [1, 11, 21, 22, 112, max_count])
    == [:one, :many, :one, :few, :many, :many]
  expect Legacy.choose("ar", [0, 1, 2, 103, 111]) == [:zero, :one, :two, :few, :many]
  expect Legacy.choose("ja", []) == []
}

test "it declares a threshold and divisors for the languages that it knows" {
  expect Legacy.declaration("cs") == Declaration { threshold: 5, divisors: [] }
  expect Legacy.declaration("ru") == Declaration { threshold: 0, divisors: [10, 100] }
  expect Legacy.declaration("cy") is none
}

test "it fills in the count" {
  expect Legacy.fill("%d coins", 22) == "22 coins"
  expect Legacy.fill("%d монета, %d", 1) == "1 монета, 1"
  expect Legacy.fill("%d", max_count) == "9223372036854775807"
  expect Legacy.fill("", 1) == ""
}

test "a translation is never treated as a printf format" {
  expect Legacy.fill("%s %n 5% %%d %d%% %", 7) == "%s %n 5% %d 7% %"
}

test "a long message isn't cut short" {
  expect Legacy.fill("%d ".repeat(50_000), 123_456) == "123456 ".repeat(50_000)
}

table Piece    | text: Str {
  percent      | "%"
  letter       | "d"
  count        | "%d"
  other_format | "%n"
  space        | " "
  wide         | "枚"
}

test "any text is filled in as the module's header says" (pieces: List<Piece>, count: Count) {
  text = pieces.map(piece => piece.text).join("")
  expect Legacy.fill(text, count) == model.filled(text, count)
}
