// The counts that a message can show, and the plural forms that they select.

// The old module takes a count as a `long long`.
pub const max_count = Int.max_value()

pub type Count = Int where it >= 0
pub type Divisor = Int where it >= 1

// These are the names that Unicode's CLDR gives to plural forms.
pub type Form = zero | one | two | few | many | other

// Both ends are included.
pub data Range { low: Count, high: Count } where low <= high

pub fn Range.has(self, number: Int) -> Bool { @low <= number <= @high }
