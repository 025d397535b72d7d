// Reads the entries of a PO file. Any spaces and line breaks may come between these parts, and a
// comment runs to the end of its line.
//
//   file    = (comment* entry)* comment*
//   entry   = ("msgctxt" STRING+)? "msgid" STRING+ texts
//   texts   = "msgstr" STRING+ | "msgid_plural" STRING+ ("msgstr" "[" NUMBER "]" STRING+)+
//   comment = ("#," | "#!") FLAGS | "#~" OBSOLETE_LINE | "#" TEXT
//
// Only the flag `fuzzy` matters. It belongs to the next entry, which may be an obsolete one, and
// those are left out. A mistake in an entry refuses the file, but nothing in a comment does, so
// comments have a reader of their own, in po_flags. Both take their tokens from po_tokens.
import scan { LineIndex, Scanner }
import ./po_flags
import ./po_tokens { Keyword, eat_keyword, eat_slot }
import ./sections { Line, Mistake }

// One of the strings that a text is wrapped into, and where it starts in that text.
data Piece { offset: Size, line_number: Int }

pub type Quoted {
  pub readonly text: Text,
  pub readonly line_number: Int,  // that of its keyword
  pieces: List<Piece>,
}

// Splits the text at its line breaks, and numbers each part by where it starts in the file.
pub fn Quoted.lines(self) -> List<Line> {
  var lines = List<Line>(), offset = 0
  for text in @text.split('\n') {
    piece = @pieces[@pieces.partition_point(piece => piece.offset <= offset) - 1]
    lines.push(Line { number: piece.line_number, text })
    offset += text.size + 1
  }

  lines
}

pub data Entry {
  line_number: Int,
  is_fuzzy: Bool,
  context: Text?,
  id: Text,
  plural_id: Text?,
  texts: List<Quoted>,
}

// Reads the strings after a keyword. An escape gives one byte, so a character may span two strings.
fn parse_quoted(edit scanner: Scanner, lines: LineIndex) -> Quoted {
  start = scanner.offset()
  var bytes = List<u8>(), pieces = List<Piece>()
  while scanner.eat_token("\"") {
    pieces.push(Piece { offset: bytes.size, line_number: lines.line_at(scanner.offset()) })
    po_tokens.parse_string(edit scanner, edit bytes)
  }

  if pieces.is_empty() { fail scanner.error_at(start, "expected a string in quotes") }
  text = bytes.into_text() else fail scanner.error_at(start, "the text's escapes aren't UTF-8")
  Quoted { text, line_number: lines.line_at(start), pieces }
}

fn parse_field(edit scanner: Scanner, lines: LineIndex, keyword: Keyword) -> Quoted? {
  if not eat_keyword(edit scanner, keyword) { return none }
  parse_quoted(edit scanner, lines)
}

// If the file ends too soon, this names its last line that has anything.
fn expected(scanner: Scanner, what: Str) -> scan.ParseError {
  scanner.error_at(min(scanner.offset(), scanner.text.trim_end().size), "expected {what}")
}

fn parse_plural_texts(edit scanner: Scanner, lines: LineIndex) -> List<Quoted> {
  var texts = List<Quoted>()
  while eat_keyword(edit scanner, :msgstr) {
    if not eat_slot(edit scanner, texts.size) { fail expected(scanner, "msgstr[{texts.size}]") }
    texts.push(parse_quoted(edit scanner, lines))
  }

  if texts.is_empty() { fail expected(scanner, "msgstr[0]") }
  texts
}

fn parse_entry(edit scanner: Scanner, lines: LineIndex, is_fuzzy: Bool) -> Entry {
  line_number = lines.line_at(scanner.offset())
  context = parse_field(edit scanner, lines, :msgctxt)
  id = parse_field(edit scanner, lines, :msgid) else fail expected(scanner, "msgid")
  plural_id = parse_field(edit scanner, lines, :msgid_plural)
  texts: List<Quoted> = if plural_id is not none {
    parse_plural_texts(edit scanner, lines)
  } else {
    [parse_field(edit scanner, lines, :msgstr) else fail expected(scanner, "msgstr")]
  }

  Entry {
    line_number,
    is_fuzzy,
    context: context?.text,
    id: id.text,
    plural_id: plural_id?.text,
    texts,
  }
}

pub fn parse(file: Str) -> List<Entry> {
  lines = LineIndex.new(file)
  var scanner = scan.new(file), entries = List<Entry>()
  _ = scanner.eat("\u{feff}")
  loop {
    is_fuzzy = po_flags.parse_comments(edit scanner)
    if scanner.skip_to_token() is none { return entries }
    entry = parse_entry(edit scanner, lines, is_fuzzy) catch e {
      fail Mistake { line_number: e.line, message: e.message }
    }

    entries.push(entry)
  }
}
