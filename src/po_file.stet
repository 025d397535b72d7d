// Reads the entries of a PO file. Any spaces and line breaks may come between these parts, and
// comments between the entries. An obsolete entry is all comments, so it's left out.
//
//   entry = ("msgctxt" STRING+)? "msgid" STRING+ texts
//   texts = "msgstr" STRING+ | "msgid_plural" STRING+ ("msgstr" "[" NUMBER "]" STRING+)+
import scan { LineIndex, Scanner }
import ./sections { Line, Mistake }

// One of the strings that a text is wrapped into, and where it starts in that text.
data Piece { offset: Size, line_number: Int }

pub type Quoted {
  pub readonly text: Text,
  pub readonly line_number: Int,  // that of its keyword
  pieces: List<Piece>,
}

// Splits the text at its line breaks, and numbers each part by where it starts in the file.
pub fn Quoted.lines(self) -> List<Line> {
  var lines = List<Line>(), offset = 0
  for text in @text.split('\n') {
    piece = @pieces[@pieces.partition_point(piece => piece.offset <= offset) - 1]
    lines.push(Line { number: piece.line_number, text })
    offset += text.size + 1
  }

  lines
}

pub data Entry {
  line_number: Int,
  is_fuzzy: Bool,
  context: Text?,
  id: Text,
  plural_id: Text?,
  texts: List<Quoted>,
}

const keyword_letters = ascii_set_where(c => c is 'a'..='z' | '_')
const digits = ascii_set("0123456789")
const hex_digits = ascii_set("0123456789abcdefABCDEF")
const ends_plain_text = ascii_set("\"\\\n")
const flag_separators = ascii_set(", \t\r")

table escaped_byte(letter: u8) -> u8? {
  'a'                        => 7
  'b'                        => 8
  't'                        => 9
  'n'                        => 10
  'v'                        => 11
  'f'                        => 12
  'r'                        => 13
  '\\' or '"' or '\'' or '?' => letter
  else                       => none
}

// Reads what follows a backslash. As in C, an octal escape has up to three digits, and a hex one
// has all that follow.
fn parse_escape(edit scanner: Scanner) -> u8? {
  if scanner.eat("x") {
    return u8.of(try scanner.eat_while(hex_digits).parse_digits(16))
  }

  first = try scanner.peek_byte()
  if escaped_byte(first) is some(byte) {
    _ = scanner.next()
    return byte
  }

  start = scanner.offset()
  while scanner.offset() - start < 3 and scanner.peek() is some('0'..='7') { _ = scanner.next() }
  u8.of(try scanner.text_since(start).parse_digits(8))
}

// Reads the rest of a string, after its opening quote.
fn parse_string(edit scanner: Scanner, edit bytes: List<u8>) {
  loop {
    bytes.extend(scanner.eat_until_one_of(ends_plain_text))
    if scanner.eat("\"") { return }
    if not scanner.eat("\\") { fail scanner.error("the string has no closing quote") }

    start = scanner.offset()
    bytes.push(parse_escape(edit scanner) else fail scanner.error_at(start, "an invalid escape"))
  }
}

// Reads the strings after a keyword. An escape gives one byte, so a character may span two strings.
fn parse_quoted(edit scanner: Scanner, lines: LineIndex) -> Quoted {
  start = scanner.offset()
  var bytes = List<u8>(), pieces = List<Piece>()
  while scanner.eat_token("\"") {
    pieces.push(Piece { offset: bytes.size, line_number: lines.line_at(scanner.offset()) })
    parse_string(edit scanner, edit bytes)
  }

  if pieces.is_empty() { fail scanner.error_at(start, "expected a string in quotes") }
  text = bytes.into_text() else fail scanner.error_at(start, "the text's escapes aren't UTF-8")
  Quoted { text, line_number: lines.line_at(start), pieces }
}

fn parse_field(edit scanner: Scanner, lines: LineIndex, keyword: Str) -> Quoted? {
  if not scanner.eat_keyword(keyword, keyword_letters) { return none }
  parse_quoted(edit scanner, lines)
}

// If the file ends too soon, this names its last line that has anything.
fn expected(scanner: Scanner, what: Str) -> scan.ParseError {
  scanner.error_at(min(scanner.offset(), scanner.text.trim_end().size), "expected {what}")
}

fn parse_plural_texts(edit scanner: Scanner, lines: LineIndex) -> List<Quoted> {
  var texts = List<Quoted>()
  while scanner.eat_keyword("msgstr", keyword_letters) {
    is_next = scanner.eat_token("[")
      and scanner.eat_word(digits).to_int() == texts.size
      and scanner.eat_token("]")
    if not is_next { fail expected(scanner, "msgstr[{texts.size}]") }
    texts.push(parse_quoted(edit scanner, lines))
  }

  if texts.is_empty() { fail expected(scanner, "msgstr[0]") }
  texts
}

fn parse_entry(edit scanner: Scanner, lines: LineIndex, is_fuzzy: Bool) -> Entry {
  line_number = lines.line_at(scanner.offset())
  context = parse_field(edit scanner, lines, "msgctxt")
  id = parse_field(edit scanner, lines, "msgid") else fail expected(scanner, "msgid")
  plural_id = parse_field(edit scanner, lines, "msgid_plural")
  texts: List<Quoted> = if plural_id is not none {
    parse_plural_texts(edit scanner, lines)
  } else {
    [parse_field(edit scanner, lines, "msgstr") else fail expected(scanner, "msgstr")]
  }

  Entry {
    line_number,
    is_fuzzy,
    context: context?.text,
    id: id.text,
    plural_id: plural_id?.text,
    texts,
  }
}

// Reads a keyword, and a msgstr's number if it has one. Returns none at any other word.
fn parse_keyword(edit scanner: Scanner) -> Str? {
  word = scanner.eat_word(keyword_letters)
  if word == "msgstr" and scanner.eat_token("[") {
    if scanner.eat_word(digits).is_empty() or not scanner.eat_token("]") { return none }
  }

  if word is "msgctxt" | "msgid" | "msgid_plural" | "msgstr" { word } else { none }
}

// Whether these lines, each without its `#~`, give a msgid and then a msgstr. Nothing in them is
// refused: where a line stops making sense, the rest of it is just a comment.
fn has_obsolete_entry(lines: [Str]) -> Bool {
  var keyword: Str? = none, has_id = false
  for line in lines {
    var scanner = scan.new(line), unused = List<u8>()
    while scanner.skip_to_token() is not none {
      if scanner.eat("\"") {
        if keyword == "msgstr" and has_id { return true }
        if keyword == "msgid" { has_id = true }
        parse_string(edit scanner, edit unused) catch _ { break }
      } else {
        keyword = parse_keyword(edit scanner)
        if keyword is none { break }
      }
    }
  }

  false
}

// Older tools wrote flags after `#!`.
fn is_fuzzy_flag(comment: Str) -> Bool {
  flags = comment.strip_prefix(",") else comment.strip_prefix("!") else return false
  flags.split_in(flag_separators).has("fuzzy")
}

// Skips the comments above an entry, and returns whether they flag it as fuzzy. A flag belongs to
// the next entry, which may be an obsolete one among those comments.
fn parse_comments(edit scanner: Scanner) -> Bool {
  var is_flagged = false, below_flag = List<Str>()
  while scanner.eat_token("#") {
    comment = scanner.eat_until('\n')
    if is_fuzzy_flag(comment) {
      is_flagged = true
      below_flag.clear()
    } else if is_flagged and comment.strip_prefix("~") is some(line) {
      below_flag.push(line)
    }
  }

  is_flagged and not has_obsolete_entry(below_flag)
}

pub fn parse(file: Str) -> List<Entry> {
  lines = LineIndex.new(file)
  var scanner = scan.new(file), entries = List<Entry>()
  _ = scanner.eat("\u{feff}")
  loop {
    is_fuzzy = parse_comments(edit scanner)
    if scanner.skip_to_token() is none { return entries }
    entry = parse_entry(edit scanner, lines, is_fuzzy) catch e {
      fail Mistake { line_number: e.line, message: e.message }
    }

    entries.push(entry)
  }
}
