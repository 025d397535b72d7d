// Unicode files these under letters, marks or symbols, and doesn't call them ignorable. They're the
// blank Braille pattern, the object replacement character, two Egyptian blanks, the Khitan filler
// and the null notehead.
const printable_blanks: List<Int> = [0x2800, 0xfffc, 0x13441, 0x13442, 0x16fe4, 0x1d159]

test "every character of Unicode is judged by its category, apart from the known blanks" {
  for code in 0..=0x10ffff {
    char = Char.of(u32(code)) else continue

    // A game's font may have its own pictures, or be newer than our tables.
    may_draw = unicode.is_printable(char) or unicode.category(char) is :private_use | :unassigned
    is_blank = char == ' ' or unicode.is_default_ignorable(char) or printable_blanks.has(code)
    expect (code, is_visible("{char}")) == (code, may_draw and not is_blank)
  }
}

test "a placeholder that the old module doesn't fill is broken" {
  expect is_broken(each("%s", "%D", "%ld", "%02d", "%1$d", "%$s", "%d%%%D", "枚%5%s", "%d of %i"))
}

test "any other percent sign is fine, and so is a text with no count" {
  expect not is_broken(each("100% sicher", "%50 indirim", "%%s", "a coin", "%dx", "%", "% d", "%ü"))
}

// What the filling doesn't touch is in the parts between its `%%` and `%d`.
fn has_unfilled_placeholder(text: Str) -> Bool {
  parts = text.replace("%%", " ").replace("%d", " ").split('%').list()
  parts[1..].any(part => {
    part.chars.first_where(char => char is not '0'..='9' | '$') is some('a'..='z' | 'A'..='Z')
  })
}

test "every text of up to six of these characters is judged as the model does" {
  var texts: List<Text> = [""]
  for _ in 0..6 {
    texts = texts.flat_map(text => "%dS0$ ü".chars.map(char => "{text}{char}"))
    for text in texts {
      expect (text, is_broken(text)) == (text, has_unfilled_placeholder(text))
    }
  }
}

test "a text is broken if any of its bytes couldn't be decoded" (
  before: Text,
  bytes: List<u8>,
  after: Text,
) {
  saved = concat([before, bytes, after])
  if saved.utf8() is none { expect is_broken(saved.utf8_lossy()) }
}

test "no character but the mark of a lost letter breaks a text by itself" {
  for code in 0..=0x10ffff {
    char = Char.of(u32(code)) else continue
    expect (code, is_broken("{char}")) == (code, code == 0xfffd)
  }
}
