fn ranges_of(pattern: Pattern) -> List<(Int, Int)> {
  pattern.cover().ranges.map(range => (Int(range.low), Int(range.high)))
}

expect period_of([]) == 1
expect period_of([10, 100, 10]) == 100
expect period_of([4, 6, 7]) == 84
expect period_of([max_count, 7]) == max_count
expect period_of([max_count, 2]) fails PeriodTooLong {}

// The product of these is above the largest count, but their least common multiple isn't.
expect period_of([1 << 61, 3 << 60]) == 3 << 61

test "with nothing to look at, one count is enough" { expect ranges_of(Pattern {}) == [(0, 0)] }

test "a period is tried from each threshold, as far as the next" {
  expect ranges_of(Pattern { thresholds: [2, 0, 1, 2], divisors: [10, 100] })
    == [(0, 0), (1, 1), (2, 101)]
}

test "the counts on the way to a far threshold are skipped" {
  expect ranges_of(Pattern { thresholds: [1_000_000_000_000], divisors: [10] })
    == [(0, 9), (1_000_000_000_000, 1_000_000_000_009)]
}

// The warning about a slow survey waits for the cover, so that has to be quick.
test "the cover of half a million thresholds is found in time" {
  thresholds = List.filled_by(500_000, at => Count(at * 3 + 3)).reversed()
  expect Pattern { thresholds, divisors: [2] }.cover().size() == 500_001 * 2
}

test "a cover's size is the number of counts in its ranges, even if that's all of them" {
  expect Pattern { thresholds: [2, 1000], divisors: [10] }.cover().size() == 2 + 10 + 10
  expect Pattern { divisors: [max_count], thresholds: [1] }.cover().size() == i128(max_count) + 1
}

test "the last range stops at the largest count" {
  expect ranges_of(Pattern { thresholds: [max_count - 1], divisors: [10] })
    == [(0, 9), (max_count - 1, max_count)]
}
