test "a loan's number has no separators, though the summary's total has" {
  expect loan_line(Loan { base: "en", text_count: 1000 }) == "  borrowed: 1000 texts from en\n"
  expect summary(1000, 1000) == "1000 of 1,000 languages ready\n"
}
