// Tells a regional language, such as `en-GB` or `es_419`, by its code.

fn is_region(suffix: [u8]) -> Bool {
  suffix is ['-' | '_', 'A'..='Z', 'A'..='Z']
    or suffix is ['-' | '_', '0'..='9', '0'..='9', '0'..='9']
}

// Returns none if the language isn't regional.
pub fn base_of(language: Str) -> Str? {
  at = try language.bytes.find_last_where(b => b is '-' | '_')
  if at > 0 and is_region(language.bytes[at..]) { language[..at] } else { none }
}
