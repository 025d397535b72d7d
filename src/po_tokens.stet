// The keywords, slot numbers and strings of a PO file, whether in a live entry or an obsolete one.
import scan { Scanner }

// Each case's name is how the file spells it.
pub type Keyword = msgctxt | msgid | msgid_plural | msgstr

const keyword_letters = ascii_set_where(c => c is 'a'..='z' | '_')
const digits = ascii_set("0123456789")
const hex_digits = ascii_set("0123456789abcdefABCDEF")
const ends_plain_text = ascii_set("\"\\\n")

pub inline fn eat_keyword(edit scanner: Scanner, keyword: Keyword) -> Bool {
  scanner.eat_keyword(keyword.name, keyword_letters)
}

// Reads the `[NUMBER]` after a msgstr. If no slot is expected, any number will do.
pub fn eat_slot(edit scanner: Scanner, expected: Int? = none) -> Bool {
  if not scanner.eat_token("[") { return false }
  number = scanner.eat_word(digits)
  is_right = if expected is some(slot) { number.to_int() == slot } else { not number.is_empty() }
  is_right and scanner.eat_token("]")
}

table escaped_byte(letter: u8) -> u8? {
  'a'                        => 7
  'b'                        => 8
  't'                        => 9
  'n'                        => 10
  'v'                        => 11
  'f'                        => 12
  'r'                        => 13
  '\\' or '"' or '\'' or '?' => letter
  else                       => none
}

// Reads what follows a backslash. As in C, an octal escape has up to three digits, and a hex one
// has all that follow.
fn parse_escape(edit scanner: Scanner) -> u8? {
  if scanner.eat("x") {
    return u8.of(try scanner.eat_while(hex_digits).parse_digits(16))
  }

  first = try scanner.peek_byte()
  if escaped_byte(first) is some(byte) {
    _ = scanner.next()
    return byte
  }

  start = scanner.offset()
  while scanner.offset() - start < 3 and scanner.peek() is some('0'..='7') { _ = scanner.next() }
  u8.of(try scanner.text_since(start).parse_digits(8))
}

// Reads the rest of a string, after its opening quote.
pub fn parse_string(edit scanner: Scanner, edit bytes: List<u8>) {
  loop {
    bytes.extend(scanner.eat_until_one_of(ends_plain_text))
    if scanner.eat("\"") { return }
    if not scanner.eat("\\") { fail scanner.error("the string has no closing quote") }

    start = scanner.offset()
    bytes.push(parse_escape(edit scanner) else fail scanner.error_at(start, "an invalid escape"))
  }
}
