// Answers the port in legacy.stet by calling the game's old module.
// files: legacy
// cc: -Ilegacy legacy/plural.c
#include <stdlib.h>
#include "plural.h"
#include "stet.h"

static Form to_form(enum plural_form form) {
  switch (form) {
    case PLURAL_ZERO: return Form_zero;
    case PLURAL_ONE: return Form_one;
    case PLURAL_TWO: return Form_two;
    case PLURAL_FEW: return Form_few;
    case PLURAL_MANY: return Form_many;
    case PLURAL_OTHER: return Form_other;
  }
  abort();
}

static DeclarationOrNone legacy_declaration(Text language) {
  const struct plural_language *known = plural_find(language.data);
  if (!known) return (DeclarationOrNone){.is_some = false};

  Declaration declaration = {.threshold = known->threshold};
  for (size_t i = 0; i < PLURAL_MAX_DIVISORS; i++) {
    if (known->divisors[i] != 0) stet_push(&declaration.divisors, known->divisors[i]);
  }
  return (DeclarationOrNone){.is_some = true, .value = declaration};
}

static FormList legacy_choose(Text language, IntList counts) {
  const struct plural_language *known = plural_find(language.data);
  if (!known) abort();

  FormList forms = {0};
  for (size_t i = 0; i < counts.size; i++) stet_push(&forms, to_form(known->choose(counts.data[i])));
  return forms;
}

static Text legacy_fill(Text text, int64_t count) {
  size_t size = plural_fill(NULL, 0, text.data, count);
  char *message = stet_allocate(size + 1);
  plural_fill(message, size + 1, text.data, count);
  return (Text){message, size};
}
