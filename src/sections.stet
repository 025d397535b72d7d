// The layout that rule files and message files share: a heading such as `[pl]` for each language,
// with that language's lines below it. Blank lines and lines that start with # are left out.

pub data Line { number: Int, text: Text }
pub data Section { language: Text, line_number: Int, lines: List<Line> = [] }

// Something that's wrong in a file.
pub data Mistake { line_number: Int, message: Text }

pub fn Line.mistake(self, take message: Text) -> Mistake {
  Mistake { line_number: @number, message }
}

// Whether the text can be a language's code or a message's name.
pub fn is_name(text: Str) -> Bool {
  not text.is_empty() and text.bytes.all(b => b.is_letter() or b.is_digit() or b is '-' | '_' | '.')
}

// A zero byte would cut a message short in C, and the others could take over a terminal.
pub fn is_control(char: Char) -> Bool { char != '\t' and Int(char) is 0..=0x1f | 0x7f..=0x9f }

fn parse_heading(line: Line) -> Text {
  if line.text.strip_prefix("[")?.strip_suffix("]") is some(language) and is_name(language) {
    return language
  }

  fail line.mistake("expected a heading such as [en] or [pt-BR]")
}

pub spec fn are_distinct(sections: [Section]) -> Bool {
  every at, section in sections {
    every earlier in 0..at { sections[earlier].language != section.language }
  }
}

// The numbers of the lines that aren't blank or comments.
spec fn used_numbers(lines: [Str]) -> [Int] {
  last = lines.last() else return []
  above = used_numbers(lines[..lines.size - 1])
  if last.trim().is_blank() or last.trim().starts_with("#") { above } else { above + [lines.size] }
}

pub spec fn Section.numbers(self) -> [Int] { [@line_number] + @lines.map(line => line.number) }

// The heading and the lines are what the file has at their numbers, and no line is a heading.
spec fn Section.is_copied_from(self, lines: [Str]) -> Bool {
  lines.get(@line_number - 1) is some(heading)
    and heading.trim() == "[{@language}]"
    and every line in @lines {
      lines.get(line.number - 1) is some(text)
        and line.text == text.trim()
        and not line.text.starts_with("[")
    }
}

pub fn split(file: Str) -> List<Section> {
  claim if succeeds { are_distinct(result) }

  // No line is lost, changed or moved under another heading.
  claim if succeeds {
    result.flat_map(section => section.numbers()) == used_numbers(file.lines())
      and every section in result { section.is_copied_from(file.lines()) }
  }

  lines = file.lines()
  var sections = List<Section>(), languages = Set<Text>()
  for index, text in lines {
    invariant sections.flat_map(section => section.numbers()) == used_numbers(lines[..index])
    invariant every section in sections { section.is_copied_from(lines) }
    invariant are_distinct(sections)
      and every section in sections { languages.has(section.language) }

    line = Line { number: index + 1, text: text.trim() }
    if line.text.chars.any(is_control) { fail line.mistake("the line has a control character") }
    if line.text.is_blank() or line.text.starts_with("#") { continue }

    if line.text.starts_with("[") {
      language = parse_heading(line)
      if languages.has(language) {
        fail line.mistake("there's already a section for {language}")
      }

      languages.add(language)
      sections.push(Section { language, line_number: line.number })
    } else {
      edit section = sections.last() else fail line.mistake("expected a heading such as [en] first")
      section.lines.push(line)
    }
  }

  sections
}

// `split` reads the whole layout before any line is parsed, so the lines above its mistake may have
// an earlier one. This returns their sections, the last of which may be cut short.
pub fn split_above(file: Str, mistake: Mistake) -> List<Section> {
  claim if succeeds { are_distinct(result) }

  split(file.lines()[..mistake.line_number - 1].join("\n"))
}
