// Tells a regional language, such as `en-GB` or `es_419`, by its code.

fn is_region(suffix: [u8]) -> Bool {
  suffix is ['-' | '_', 'A'..='Z', 'A'..='Z']
    or suffix is ['-' | '_', '0'..='9', '0'..='9', '0'..='9']
}

// Whether the code is the base, then - or _, and then two capital letters or three digits.
spec fn is_base_of(base: Str, language: Str) -> Bool {
  if base.is_empty() or not language.starts_with(base) { return false }
  separator = language.bytes.get(base.size) else return false
  region = language.bytes[base.size + 1..]
  (separator == '-' or separator == '_')
    and ((region.size == 2 and every b in region { 'A' <= b <= 'Z' })
      or (region.size == 3 and every b in region { '0' <= b <= '9' }))
}

// Returns none if the language isn't regional.
pub fn base_of(language: Str) -> Str? {
  claim every base: Text { (result == base) == is_base_of(base, language) }

  at = try language.bytes.find_last_where(b => b is '-' | '_')
  if at > 0 and is_region(language.bytes[at..]) { language[..at] } else { none }
}
