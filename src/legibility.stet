// Judges one text: whether a player would see anything of it, and whether it's broken.
import unicode

// These stand in for something absent, though Unicode calls them neither spaces nor ignorable.
fn is_blank_symbol(char: Char) -> Bool {
  char is '\u{2800}' | '\u{fffc}' | '\u{13441}' | '\u{13442}' | '\u{16fe4}' | '\u{1d159}'
}

fn draws(char: Char) -> Bool {
  not char.is_space()
    and not unicode.is_default_ignorable(char)
    and unicode.category(char) is not :control | :format
    and not is_blank_symbol(char)
}

// Editors leave direction marks and other invisible characters in lines that look empty.
pub fn is_visible(text: Str) -> Bool { text.chars.any(draws) }

const width_or_position = ascii_set("0123456789$")

// Whether the text has something like `%s` or `%1$d`, which the old module would show unfilled.
fn has_broken_placeholder(text: Str) -> Bool {
  bytes = text.bytes
  var at = 0
  while bytes[at..].find('%') is some(distance) {
    at += distance + 1
    if bytes.get(at) is some('d' | '%') {
      at += 1
    } else if bytes.get(bytes.skip(at, width_or_position)) is some(byte) and byte.is_letter() {
      return true
    }
  }

  false
}

// A save in the wrong encoding leaves the replacement character where it lost a letter.
pub fn is_broken(text: Str) -> Bool { has_broken_placeholder(text) or text.contains("\u{fffd}") }
