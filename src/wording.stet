// Gathers the texts that each message has today, so that `import` can tell if an entry is out of
// date.
import ./catalog { Catalog, Translation }
import ./forms { Form }
import ./legibility

// Each message's visible texts, from every section and for every form.
pub type Wordings = Map<Text, Set<Text>>

spec fn has_wording(translation: Translation, name: Str, text: Str) -> Bool {
  legibility.is_visible(text) and any form: Form { translation.given(name, form) == text }
}

fn add_visible(edit found: Set<Text>, by_form: Map<Form, Text>) {
  claim every text: Text {
    found.has(text)
      == ((old found).has(text)
        or (legibility.is_visible(text) and any form: Form { by_form.get(form) == text }))
  }

  for _, text in by_form {
    if legibility.is_visible(text) { found.add(text) }
  }
}

fn add_translation(edit wordings: Wordings, translation: Translation) {
  claim wordings.keys() == (old wordings).keys()
  claim every name, found in wordings {
    every text: Text {
      found.has(text) == ((old wordings)[name].has(text) or has_wording(translation, name, text))
    }
  }

  for name, by_form in translation.texts {
    invariant wordings.keys() == (old wordings).keys()
    invariant every done, found in wordings {
      every text: Text {
        found.has(text)
          == ((old wordings)[done].has(text)
            or (not _rest.has(done) and has_wording(translation, done, text)))
      }
    }

    add_visible(edit wordings[name], by_form)
  }
}

pub fn of(texts: Catalog) -> Wordings {
  claim every name: Text { result.has(name) == texts.names.has(name) }
  claim every name, found in result {
    every text: Text {
      found.has(text)
        == any _, translation in texts.translations { has_wording(translation, name, text) }
    }
  }

  var wordings = Map.of(texts.names, name => (name, Set<Text>()))
  for _, translation in texts.translations {
    invariant every name: Text { wordings.has(name) == texts.names.has(name) }
    invariant every name, found in wordings {
      every text: Text {
        found.has(text) == any language, done in texts.translations {
          not _rest.has(language) and has_wording(done, name, text)
        }
      }
    }

    add_translation(edit wordings, translation)
  }

  wordings
}
