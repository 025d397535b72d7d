// Reads a message file. Each line of a language's section gives the text of one form of one
// message, as in `coins.few = %d monety`.
import ./catalog { Catalog, Translation }
import ./forms { Form }
import ./legibility
import ./sections { Line, Mistake, Section }

// What one line of a section says.
pub data TextLine { name: Str, form: Form, text: Str }

pub fn parse_line(line: Line) -> TextLine {
  (key, some(text)) = line.text.cut('=') else fail line.mistake("expected MESSAGE.FORM = TEXT")
  (name, some(form_name)) = key.trim().cut_last('.')
    else fail line.mistake("expected a message's name and a form, such as coins.one")
  if not sections.is_name(name) {
    fail line.mistake("a message's name is made of ASCII letters, digits, -, _ and .")
  }

  form = Form.from_name(form_name)
    else fail line.mistake("expected a form: zero, one, two, few, many or other")
  TextLine { name, form, text: text.trim() }
}

spec fn gives(lines: [Line], name: Str, form: Form, text: Str) -> Bool {
  any line in lines {
    parse_line(line) returns parsed
      and parsed.name == name
      and parsed.form == form
      and parsed.text == text
  }
}

spec fn mentions(lines: [Line], name: Str) -> Bool {
  any line in lines { parse_line(line) returns parsed and parsed.name == name }
}

// The translation has all that the lines give, and nothing else.
spec fn is_translation_of(translation: Translation, lines: [Line]) -> Bool {
  (every line in lines {
    parse_line(line) returns parsed and translation.given(parsed.name, parsed.form) == parsed.text
  })
    and every name, by_form in translation.texts {
      mentions(lines, name) and every form, text in by_form { gives(lines, name, form, text) }
    }
}

fn parse_translation(lines: [Line]) -> Translation {
  claim if succeeds { is_translation_of(result, lines) }

  var translation = Translation {}
  for at, line in lines {
    invariant is_translation_of(translation, lines[..at])

    TextLine { name, form, text } = parse_line(line)
    edit by_form = translation.texts.get_or_insert(name, Map())
    if by_form.has(form) {
      fail line.mistake("{name}.{form.name} is already given above")
    }

    by_form[form] = text
  }

  translation
}

spec fn has_translations_of(translations: Map<Text, Translation>, found: [Section]) -> Bool {
  translations.keys() == found.map(section => section.language) and every section in found {
    translations.get(section.language) is some(translation)
      and is_translation_of(translation, section.lines)
  }
}

spec fn file_gives(found: [Section], language: Str, name: Str, form: Form, text: Str) -> Bool {
  any section in found {
    section.language == language and gives(section.lines, name, form, text)
  }
}

// The languages and names are those in the sections. A language has a text of its own if, and only
// if, it's visible and the language's section gives it for that message and form.
spec fn is_catalog_of(texts: Catalog, found: [Section]) -> Bool {
  texts.languages() == found.map(section => section.language)
    and (every name: Text {
      texts.names.has(name) == any section in found { mentions(section.lines, name) }
    })
    and every language: Text {
      every name: Text {
        every form: Form {
          every text: Text {
            (texts.own_text(language, name, form) == text)
              == (legibility.is_visible(text) and file_gives(found, language, name, form, text))
          }
        }
      }
    }
}

fn parse_sections(found: [Section]) -> Catalog {
  proved require sections.are_distinct(found)
  claim if succeeds { is_catalog_of(result, found) }

  var translations = Map<Text, Translation>()
  for at, section in found {
    invariant has_translations_of(translations, found[..at])

    translations[section.language] = parse_translation(section.lines)
  }

  Catalog.of(translations)
}

pub fn parse(file: Str) -> Catalog {
  claim if succeeds {
    is_catalog_of(result, sections.split(file)) and not result.names.is_empty()
  }

  found = sections.split(file) catch mistake {
    _ = parse_sections(sections.split_above(file, mistake))
    fail mistake
  }

  texts = parse_sections(found)

  // With nothing to translate, every language would be called ready.
  if texts.names.is_empty() {
    fail Mistake { line_number: 1, message: "the file has no messages" }
  }

  texts
}
