// Finds a few counts that stand for all of them.
//
// A choice that only compares a count with thresholds and takes its remainders can't tell two
// counts apart if they have the same remainders and no threshold is between them. The remainders
// repeat with a period, which is the divisors' least common multiple. So it's enough to try one
// period from 0, and one from each threshold.
import ./forms { Count, Divisor, Range, max_count }
import ./multiples

// All that a choice looks at: whether a count has reached each threshold, and its remainders.
pub data Pattern { thresholds: List<Count> = [], divisors: List<Divisor> = [] }

pub spec fn Pattern.are_alike(self, a: Count, b: Count) -> Bool {
  (every threshold in @thresholds { (a >= threshold) == (b >= threshold) })
    and (every divisor in @divisors { a % divisor == b % divisor })
}

// Returns all that two choices look at between them.
pub fn Pattern.joined(self, other: Pattern) -> Pattern {
  claim every a: Count {
    every b: Count {
      result.are_alike(a, b) == (@are_alike(a, b) and other.are_alike(a, b))
    }
  }

  Pattern { thresholds: @thresholds + other.thresholds, divisors: @divisors + other.divisors }
}

// The remainders don't repeat within the counts that there are.
pub data PeriodTooLong {}

pub spec fn is_common_multiple(number: Int, divisors: [Divisor]) -> Bool {
  every divisor in divisors { number % divisor == 0 }
}

pub spec fn is_least_common_multiple(number: Int, divisors: [Divisor]) -> Bool {
  is_common_multiple(number, divisors) and every other: Divisor {
    if is_common_multiple(other, divisors) { number <= other }
  }
}

pub fn period_of(divisors: [Divisor]) -> Divisor {
  claim never panics
  claim if succeeds { is_least_common_multiple(result, divisors) }

  // Divisors are only refused if no count but 0 is a multiple of them all.
  claim if fails {
    every number: Divisor { not is_common_multiple(number, divisors) }
  }

  var period: Divisor = 1
  for divisor in divisors {
    // The period so far divides every common multiple, so none is smaller, and none fits in a count
    // if the period overflows.
    invariant every number: Divisor {
      if is_common_multiple(number, divisors) { number % period == 0 }
    }

    prove every number: Divisor {
      if is_common_multiple(number, divisors) {
        number % (period * (divisor / period.gcd(divisor))) == 0
      }
    } by {
      if is_common_multiple(number, divisors) {
        multiples.lcm_divides_common_multiple(period, divisor, number)
      }
    }

    period = period.checked_mul(divisor / period.gcd(divisor)) else fail PeriodTooLong {}
  }

  period
}

// Returns the last count before the next threshold.
fn stretch_end(thresholds: [Count], start: Count) -> Count {
  proved require thresholds.is_sorted()
  claim result >= start
  claim every threshold in thresholds { threshold <= start or threshold > result }
  claim result == max_count or thresholds.has(result + 1)

  next = thresholds.get(thresholds.partition_point(threshold => threshold <= start))
    else return max_count
  next - 1
}

pub data Cover { period: Divisor, ranges: List<Range> } where ranges.size > 0

pub fn Cover.highest(self) -> Count { @ranges[@ranges.size - 1].high }

// The number of counts to try. If that's all of them, it doesn't fit in an Int.
pub fn Cover.size(self) -> i128 { @ranges.sum(range => i128(range.high) - range.low + 1) }

// No range goes above `highest`, which ends the first period from the last threshold.
pub spec fn Cover.is_tight_for(self, pattern: Pattern) -> Bool {
  is_least_common_multiple(@period, pattern.divisors)
    and (every range in @ranges { range.high <= @highest() })
    and @highest() == min((pattern.thresholds.max() else 0) + @period - 1, max_count)
}

pub spec fn are_rising(ranges: [Range]) -> Bool {
  every at, range in ranges {
    every earlier in 0..at { ranges[earlier].high < range.low }
  }
}

pub spec fn Pattern.stands_for(self, range: Range, count: Count) -> Bool {
  any tried: Count {
    range.has(tried) and tried <= count and @are_alike(tried, count)
  }
}

// Going back by whole periods, without passing a threshold, leads to a count that's alike.
proof fn first_period_is_enough(pattern: Pattern, period: Divisor, range: Range, count: Count) {
  require every divisor in pattern.divisors { period % divisor == 0 }
  require every threshold in pattern.thresholds { threshold <= range.low or threshold > count }
  require range.low <= count, range.high >= min(count, range.low + period - 1)
  claim pattern.stands_for(range, count)

  tried = range.low + (count - range.low) % period

  prove range.has(tried) and tried <= count and pattern.are_alike(tried, count)
}

// Returns the counts to try, in rising order.
pub fn Pattern.cover(self) -> Cover {
  // Every count is like one in the ranges that is no larger.
  claim if succeeds {
    every count: Count {
      any range in result.ranges { @stands_for(range, count) }
    }
  }

  claim if succeeds { result.is_tight_for(self) and are_rising(result.ranges) }
  claim fails == (period_of(@divisors) fails _)

  period = period_of(@divisors)
  rising = @thresholds.sorted()
  var ranges = List<Range>(), low: Count = 0
  loop {
    invariant low == 0 or @thresholds.has(low)
    invariant are_rising(ranges) and every range in ranges { range.high < low }
    invariant every count: Count {
      if count < low {
        any range in ranges { @stands_for(range, count) }
      }
    }

    last = stretch_end(rising, low)
    first_period = Range { low, high: low + min(last - low, period - 1) }
    prove every count: Count {
      if low <= count <= last { @stands_for(first_period, count) }
    } by {
      if low <= count <= last { first_period_is_enough(self, period, first_period, count) }
    }

    ranges.push(first_period)
    if last == max_count { return Cover { period, ranges } }
    low = last + 1
  }
}
