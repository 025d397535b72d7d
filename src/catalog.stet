// The game's messages. Each line of a language's section gives the text of one form of one message,
// as in `coins.few = %d monety`.
import ./forms { Form }
import ./legibility
import ./regions
import ./sections { Line, Mistake, Section }

// One language's texts, by the message's name and then by form.
type Translation { texts: Map<Text, Map<Form, Text>> = Map() }

pub type Catalog {
  // Every message that any language mentions. Each language has to translate them all.
  pub readonly names: List<Text>,
  translations: Map<Text, Translation>,
}

pub fn Catalog.languages(self) -> List<Text> { @translations.keys() }

// What the file gives for the form, which may be blank.
spec fn Translation.given(self, name: Str, form: Form) -> Text? {
  try (try @texts.get(name)).get(form)
}

spec fn Catalog.given(self, language: Str, name: Str, form: Form) -> Text? {
  (try @translations.get(language)).given(name, form)
}

// Returns none if the text is missing, or if a player would see nothing of it.
fn Catalog.own_text(self, language: Str, name: Str, form: Form) -> Str? {
  claim if result is some(found) {
    legibility.is_visible(found) and @given(language, name, form) == found
  }

  claim if @given(language, name, form) is some(given) and legibility.is_visible(given) {
    result == given
  }

  translation = try @translations.get(language)
  by_form = try translation.texts.get(name)
  text = try by_form.get(form)
  if legibility.is_visible(text) { text } else { none }
}

// Returns the text that a player sees. A regional language borrows what it lacks from its base.
pub fn Catalog.text(self, language: Str, name: Str, form: Form) -> Str? {
  // A language's own visible text always wins.
  claim if @given(language, name, form) is some(given) and legibility.is_visible(given) {
    result == given
  }

  // A player never sees a blank, or a text that's meant for another message, form or language.
  claim if result is some(found) {
    legibility.is_visible(found)
      and (@given(language, name, form) == found
        or (regions.base_of(language) is some(base) and @given(base, name, form) == found))
  }

  // What the base gives never has to be copied.
  claim if regions.base_of(language) is some(base)
      and @given(base, name, form) is some(given)
      and legibility.is_visible(given) {
    result is not none
  }

  @own_text(language, name, form) else @own_text(try regions.base_of(language), name, form)
}

pub fn Catalog.is_borrowed(self, language: Str, name: Str, form: Form) -> Bool {
  claim result
    == (@text(language, name, form) is some(found) and @given(language, name, form) != found)
  claim if result { regions.base_of(language) is not none }

  @own_text(language, name, form) is none and @text(language, name, form) is not none
}

// Each message's visible texts, from every section and for every form.
pub type Wordings = Map<Text, Set<Text>>

spec fn Translation.has_wording(self, name: Str, text: Str) -> Bool {
  legibility.is_visible(text) and any form: Form { @given(name, form) == text }
}

fn add_visible(edit found: Set<Text>, by_form: Map<Form, Text>) {
  claim every text: Text {
    found.has(text)
      == ((old found).has(text)
        or (legibility.is_visible(text) and any form: Form { by_form.get(form) == text }))
  }

  for _, text in by_form {
    if legibility.is_visible(text) { found.add(text) }
  }
}

fn Translation.add_wordings(self, edit wordings: Wordings) {
  claim wordings.keys() == (old wordings).keys()
  claim every name, found in wordings {
    every text: Text {
      found.has(text) == ((old wordings)[name].has(text) or @has_wording(name, text))
    }
  }

  for name, by_form in @texts {
    invariant wordings.keys() == (old wordings).keys()
    invariant every done, found in wordings {
      every text: Text {
        found.has(text)
          == ((old wordings)[done].has(text) or (not _rest.has(done) and @has_wording(done, text)))
      }
    }

    add_visible(edit wordings[name], by_form)
  }
}

pub fn Catalog.wordings(self) -> Wordings {
  claim every name: Text { result.has(name) == @names.has(name) }
  claim every name, found in result {
    every text: Text {
      found.has(text) == any _, translation in @translations { translation.has_wording(name, text) }
    }
  }

  var wordings = Map.of(@names, name => (name, Set<Text>()))
  for _, translation in @translations {
    invariant every name: Text { wordings.has(name) == @names.has(name) }
    invariant every name, found in wordings {
      every text: Text {
        found.has(text) == any language, done in @translations {
          not _rest.has(language) and done.has_wording(name, text)
        }
      }
    }

    translation.add_wordings(edit wordings)
  }

  wordings
}

// One line of a section.
pub data Entry { name: Str, form: Form, text: Str }

pub fn parse_entry(line: Line) -> Entry {
  (key, some(text)) = line.text.cut('=') else fail line.mistake("expected MESSAGE.FORM = TEXT")
  (name, some(form_name)) = key.trim().cut_last('.')
    else fail line.mistake("expected a message's name and a form, such as coins.one")
  if not sections.is_name(name) {
    fail line.mistake("a message's name is made of ASCII letters, digits, -, _ and .")
  }

  form = Form.from_name(form_name)
    else fail line.mistake("expected a form: zero, one, two, few, many or other")
  Entry { name, form, text: text.trim() }
}

spec fn gives(lines: [Line], name: Str, form: Form, text: Str) -> Bool {
  any line in lines {
    parse_entry(line) returns entry
      and entry.name == name
      and entry.form == form
      and entry.text == text
  }
}

spec fn mentions(lines: [Line], name: Str) -> Bool {
  any line in lines { parse_entry(line) returns entry and entry.name == name }
}

// The translation has all that the lines give, and nothing else.
spec fn Translation.is_read_from(self, lines: [Line]) -> Bool {
  (every line in lines {
    parse_entry(line) returns entry and @given(entry.name, entry.form) == entry.text
  })
    and every name, by_form in @texts {
      mentions(lines, name) and every form, text in by_form { gives(lines, name, form, text) }
    }
}

fn Translation.of(lines: [Line]) -> Translation {
  claim if succeeds { result.is_read_from(lines) }

  var translation = Translation {}
  for at, line in lines {
    invariant translation.is_read_from(lines[..at])

    Entry { name, form, text } = parse_entry(line)
    edit by_form = translation.texts.get_or_insert(name, Map())
    if by_form.has(form) {
      fail line.mistake("{name}.{form.name} is already given above")
    }

    by_form[form] = text
  }

  translation
}

spec fn has_translations_of(translations: Map<Text, Translation>, found: [Section]) -> Bool {
  translations.keys() == found.map(section => section.language) and every section in found {
    translations.get(section.language) is some(translation)
      and translation.is_read_from(section.lines)
  }
}

spec fn file_gives(found: [Section], language: Str, name: Str, form: Form, text: Str) -> Bool {
  any section in found {
    section.language == language and gives(section.lines, name, form, text)
  }
}

// The languages and names are those in the sections. A language has a text of its own if, and only
// if, it's visible and the language's section gives it for that message and form.
spec fn Catalog.is_read_from(self, found: [Section]) -> Bool {
  @languages() == found.map(section => section.language)
    and (every name: Text {
      @names.has(name) == any section in found { mentions(section.lines, name) }
    })
    and every language: Text {
      every name: Text {
        every form: Form {
          every text: Text {
            (@own_text(language, name, form) == text)
              == (legibility.is_visible(text) and file_gives(found, language, name, form, text))
          }
        }
      }
    }
}

fn Catalog.of(found: [Section]) -> Catalog {
  proved require sections.are_distinct(found)
  claim if succeeds { result.is_read_from(found) }

  var names = Set<Text>(), translations = Map<Text, Translation>()
  for at, section in found {
    invariant has_translations_of(translations, found[..at])
    invariant every name: Text {
      names.has(name) == any done in found[..at] { mentions(done.lines, name) }
    }

    translation = Translation.of(section.lines)
    names.extend(translation.texts.keys())
    translations[section.language] = translation
  }

  Catalog { names: names.keys(), translations }
}

pub fn parse(file: Str) -> Catalog {
  claim if succeeds {
    result.is_read_from(sections.split(file)) and not result.names.is_empty()
  }

  found = sections.split(file) catch mistake {
    _ = Catalog.of(sections.split_above(file, mistake))
    fail mistake
  }

  catalog = Catalog.of(found)

  // With nothing to translate, every language would be called ready.
  if catalog.names.is_empty() {
    fail Mistake { line_number: 1, message: "the file has no messages" }
  }

  catalog
}
