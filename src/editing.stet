// Puts one language's new texts into a message file, and leaves every other line as it is.
import ./catalog { Catalog }
import ./forms { Form }
import ./message_file
import ./sections { Section }

pub data Update { name: Text, form: Form, text: Text }

fn Update.line(self) -> Text { "{@name}.{@form.name} = {@text}" }

pub type EditableFile {
  pub readonly text: Text,
  pub readonly texts: Catalog,
  pub readonly language: Text,

  // These are about the language's section. If it has no texts, its last line is its heading.
  line_numbers: Map<(Text, Form), Int>,
  last_line_number: Int?,
}

spec fn has_text_line(section: Section, number: Int, name: Str, form: Form) -> Bool {
  any line in section.lines {
    line.number == number
      and message_file.parse_line(line) returns parsed
      and parsed.name == name
      and parsed.form == form
  }
}

spec fn are_numbers_in(numbers: Map<(Text, Form), Int>, section: Section) -> Bool {
  (every key, number in numbers { has_text_line(section, number, key.0, key.1) })
    and every line in section.lines {
      message_file.parse_line(line) returns parsed and numbers.has((parsed.name, parsed.form))
    }
}

fn line_numbers_in(section: Section) -> Map<(Text, Form), Int> {
  claim if succeeds { are_numbers_in(result, section) }

  var numbers = Map<(Text, Form), Int>()
  for line in section.lines {
    parsed = message_file.parse_line(line)
    numbers[(parsed.name, parsed.form)] = line.number
  }

  numbers
}

// The line numbers are those of the language's own section, and of no other.
spec fn EditableFile.is_placed_in(self, found: [Section]) -> Bool {
  if found.first_where(section => section.language == @language) is some(section) {
    are_numbers_in(@line_numbers, section) and @last_line_number == section.numbers().last()
  } else {
    @line_numbers.is_empty() and @last_line_number is none
  }
}

pub fn EditableFile.of(text: Str, language: Str) -> EditableFile {
  claim if succeeds {
    result.text == text
      and result.language == language
      and identical(result.texts, message_file.parse(text))
  }

  claim if succeeds { result.is_placed_in(sections.split(text)) }

  texts = message_file.parse(text)
  found = sections.split(text)
  section = found.first_where(section => section.language == language)
    else return EditableFile { text, texts, language, line_numbers: Map(), last_line_number: none }
  EditableFile {
    text,
    texts,
    language,
    line_numbers: line_numbers_in(section),
    last_line_number: section.lines.last()?.number else section.line_number,
  }
}

// The file is split at each LF, so a line keeps the CR of a CR LF. If the file ends with a line
// ending, the last item is empty.
fn EditableFile.lines(self) -> List<Text> { @text.split('\n').map(line => Text(line)) }

fn carriage_return_of(line: Str) -> Str {
  if line.ends_with("\r") { "\r" } else { "" }
}

fn EditableFile.line_number(self, update: Update) -> Int? {
  @line_numbers.get((update.name, update.form))
}

// Each line is as it was, unless it's the one that an update is for.
spec fn EditableFile.are_replaced(self, lines: [Text], updates: [Update]) -> Bool {
  lines.size == @lines().size and every at, line in lines {
    if updates.last_where(update => @line_number(update) == at + 1) is some(update) {
      line.starts_with(update.line())
    } else {
      line == @lines()[at]
    }
  }
}

fn EditableFile.replaced_lines(self, updates: [Update]) -> List<Text> {
  claim @are_replaced(result, updates)

  var lines = @lines()
  for at, update in updates {
    invariant @are_replaced(lines, updates[..at])

    if @line_number(update) is some(number) {
      lines[number - 1] = update.line() + carriage_return_of(lines[number - 1])
    }
  }

  lines
}

fn EditableFile.added_lines(self, updates: [Update]) -> List<Text> {
  added = updates.filter(update => @line_number(update) is none).map(update => update.line())
  if added.is_empty() or @last_line_number is not none { return added }
  ["", "[{@language}]"] + added
}

// Returns the number of the line that new ones follow.
fn EditableFile.insertion_point(self) -> Int {
  if @last_line_number is some(number) { return number }
  lines = @lines()
  if lines.last() == "" { lines.size - 1 } else { lines.size }
}

fn EditableFile.updated_lines(self, updates: [Update]) -> List<Text> {
  // A line that no update is for stays as it is, though the last one may be given an ending.
  claim every at, line in @lines() {
    if not updates.any(update => @line_number(update) == at + 1) {
      kept = result[if at < @insertion_point() { at } else { at + @added_lines(updates).size }]
      kept == line or (at + 1 == @lines().size == @insertion_point() and kept == "{line}\r")
    }
  }

  claim if updates.is_empty() { result == @lines() }

  var lines = @replaced_lines(updates)
  added = @added_lines(updates)
  if added.is_empty() { return lines }

  point = @insertion_point()
  ending: Text = carriage_return_of(lines[0])
  if point == lines.size {
    lines[point - 1] += ending
    lines.push("")
  }

  lines[..point] + added.map(line => line + ending) + lines[point..]
}

fn EditableFile.differs(self, update: Update) -> Bool {
  @texts.text(@language, update.name, update.form) != update.text
}

pub fn EditableFile.updated(self, updates: [Update]) -> Text {
  claim result == @updated_lines(updates.filter(update => @differs(update))).join("\n")

  // If the file has all of those texts already, it comes back byte for byte.
  claim if updates.all(update => @texts.text(@language, update.name, update.form) == update.text) {
    result == @text
  }

  proof parts_rejoin(@text.bytes, @lines().map(line => line.bytes), "\n")
  @updated_lines(updates.filter(update => @differs(update))).join("\n")
}
