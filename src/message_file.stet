// Puts one language's new texts into a message file, and leaves every other line as it is.
import ./catalog { Catalog }
import ./forms { Form }
import ./sections { Section }

pub data Update { name: Text, form: Form, text: Text }

fn Update.line(self) -> Text { "{@name}.{@form.name} = {@text}" }

pub type MessageFile {
  pub readonly text: Text,
  pub readonly texts: Catalog,
  pub readonly language: Text,

  // These are about the language's section. If it has no texts, its last line is its heading.
  line_numbers: Map<(Text, Form), Int>,
  last_line_number: Int?,
}

fn line_numbers_in(section: Section) -> Map<(Text, Form), Int> {
  var numbers = Map<(Text, Form), Int>()
  for line in section.lines {
    entry = catalog.parse_entry(line)
    numbers[(entry.name, entry.form)] = line.number
  }

  numbers
}

pub fn parse(text: Str, language: Str) -> MessageFile {
  texts = catalog.parse(text)
  found = sections.split(text)
  section = found.first_where(section => section.language == language)
    else return MessageFile { text, texts, language, line_numbers: Map(), last_line_number: none }
  MessageFile {
    text,
    texts,
    language,
    line_numbers: line_numbers_in(section),
    last_line_number: section.lines.last()?.number else section.line_number,
  }
}

// The file is split at each LF, so a line keeps the CR of a CR LF. If the file ends with a line
// ending, the last item is empty.
fn MessageFile.lines(self) -> List<Text> { @text.split('\n').map(line => Text(line)) }

fn carriage_return_of(line: Str) -> Str {
  if line.ends_with("\r") { "\r" } else { "" }
}

fn MessageFile.line_number(self, update: Update) -> Int? {
  @line_numbers.get((update.name, update.form))
}

fn MessageFile.replaced_lines(self, updates: [Update]) -> List<Text> {
  var lines = @lines()
  for update in updates {
    if @line_number(update) is some(number)
        and @texts.text(@language, update.name, update.form) != update.text {
      lines[number - 1] = update.line() + carriage_return_of(lines[number - 1])
    }
  }

  lines
}

fn MessageFile.added_lines(self, updates: [Update]) -> List<Text> {
  added = updates.filter(update => @line_number(update) is none).map(update => update.line())
  if added.is_empty() or @last_line_number is not none { return added }
  ["", "[{@language}]"] + added
}

// Puts the added lines after the first `count`, and ends them as the file's first line ends.
fn inserted(take lines: List<Text>, count: Int, added: [Text]) -> List<Text> {
  if added.is_empty() { return lines }

  ending: Text = carriage_return_of(lines[0])
  if count == lines.size {
    lines[count - 1] += ending
    lines.push("")
  }

  lines[..count] + added.map(line => line + ending) + lines[count..]
}

pub fn MessageFile.updated(self, updates: [Update]) -> Text {
  lines = @replaced_lines(updates)
  end_of_file = if lines.last() == "" { lines.size - 1 } else { lines.size }
  inserted(lines, @last_line_number else end_of_file, @added_lines(updates)).join("\n")
}
