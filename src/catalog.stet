// The game's messages, and which text a player sees: a language's own, or one from its base.
import ./forms { Form }
import ./legibility
import ./regions

// One language's texts, by the message's name and then by form.
pub data Translation { texts: Map<Text, Map<Form, Text>> = Map() }

pub type Catalog {
  // Every message that any language mentions. Each language has to translate them all.
  pub readonly names: List<Text>,
  pub readonly translations: Map<Text, Translation>,
}

pub fn Catalog.of(take translations: Map<Text, Translation>) -> Catalog {
  claim identical(result.translations, old translations)
  claim every name: Text {
    result.names.has(name) == any _, given in result.translations { given.texts.has(name) }
  }

  var names = Set<Text>()
  for _, translation in translations {
    invariant every name: Text {
      names.has(name)
        == any language, done in translations { not _rest.has(language) and done.texts.has(name) }
    }

    names.extend(translation.texts.keys())
  }

  Catalog { names: names.keys(), translations }
}

pub fn Catalog.languages(self) -> List<Text> { @translations.keys() }

// What the file gives for the form, which may be blank.
pub spec fn Translation.given(self, name: Str, form: Form) -> Text? {
  try (try @texts.get(name)).get(form)
}

pub spec fn Catalog.given(self, language: Str, name: Str, form: Form) -> Text? {
  (try @translations.get(language)).given(name, form)
}

// Returns none if the text is missing, or if a player would see nothing of it.
pub fn Catalog.own_text(self, language: Str, name: Str, form: Form) -> Str? {
  claim if result is some(found) {
    legibility.is_visible(found) and @given(language, name, form) == found
  }

  claim if @given(language, name, form) is some(given) and legibility.is_visible(given) {
    result == given
  }

  translation = try @translations.get(language)
  by_form = try translation.texts.get(name)
  text = try by_form.get(form)
  if legibility.is_visible(text) { text } else { none }
}

// Returns the text that a player sees. A regional language borrows what it lacks from its base.
pub fn Catalog.text(self, language: Str, name: Str, form: Form) -> Str? {
  // A language's own visible text always wins.
  claim if @given(language, name, form) is some(given) and legibility.is_visible(given) {
    result == given
  }

  // A player never sees a blank, or a text that's meant for another message, form or language.
  claim if result is some(found) {
    legibility.is_visible(found)
      and (@given(language, name, form) == found
        or (regions.base_of(language) is some(base) and @given(base, name, form) == found))
  }

  // What the base gives never has to be copied.
  claim if regions.base_of(language) is some(base)
      and @given(base, name, form) is some(given)
      and legibility.is_visible(given) {
    result is not none
  }

  @own_text(language, name, form) else @own_text(try regions.base_of(language), name, form)
}

pub fn Catalog.is_borrowed(self, language: Str, name: Str, form: Form) -> Bool {
  claim result
    == (@text(language, name, form) is some(found) and @given(language, name, form) != found)
  claim if result { regions.base_of(language) is not none }

  @own_text(language, name, form) is none and @text(language, name, form) is not none
}
