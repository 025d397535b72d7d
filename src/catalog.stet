// The game's messages. Each line of a language's section gives the text of one form of one message,
// as in `coins.few = %d monety`.
import unicode
import ./forms { Form }
import ./sections { Line, Mistake }

// One language's texts, by the message's name and then by form.
type Translation { texts: Map<Text, Map<Form, Text>> = Map() }

pub type Catalog {
  // Every message that any language mentions. Each language has to translate them all.
  pub readonly names: List<Text>,
  translations: Map<Text, Translation>,
}

pub fn Catalog.languages(self) -> List<Text> { @translations.keys() }

// Editors leave direction marks and other invisible characters in lines that look empty.
pub fn is_visible(text: Str) -> Bool {
  text.chars.any(char => not char.is_space() and not unicode.is_default_ignorable(char))
}

// Returns none if the text is missing, or if a player would see nothing of it.
pub fn Catalog.text(self, language: Str, name: Str, form: Form) -> Str? {
  claim if result is some(found) { is_visible(found) }

  translation = try @translations.get(language)
  by_form = try translation.texts.get(name)
  text = try by_form.get(form)
  if is_visible(text) { text } else { none }
}

fn Translation.add(edit self, line: Line) {
  (key, some(text)) = line.text.cut('=') else fail line.mistake("expected MESSAGE.FORM = TEXT")
  (name, some(form_name)) = key.trim().cut_last('.')
    else fail line.mistake("expected a message's name and a form, such as coins.one")
  if not sections.is_name(name) {
    fail line.mistake("a message's name is made of ASCII letters, digits, -, _ and .")
  }

  form = Form.from_name(form_name)
    else fail line.mistake("expected a form: zero, one, two, few, many or other")

  edit by_form = @texts.get_or_insert(name, Map())
  if by_form.has(form) {
    fail line.mistake("{name}.{form.name} is already given above")
  }

  by_form[form] = text.trim()
}

pub fn parse(file: Str) -> Catalog {
  var names = Set<Text>(), translations = Map<Text, Translation>()
  for section in sections.split(file) {
    var translation = Translation {}
    for line in section.lines { translation.add(line) }
    names.extend(translation.texts.keys())
    translations[section.language] = translation
  }

  // With nothing to translate, every language would be called ready.
  if names.is_empty() {
    fail Mistake { line_number: 1, message: "the file has no messages" }
  }

  Catalog { names: names.keys(), translations }
}
