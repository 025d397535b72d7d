/* Some of these choices are wrong for their languages. They are what the game has been shipping,
 * and so what new rules are compared with: correct them in a rule file, and not here. */
#include "plural.h"

#include <stdio.h>
#include <string.h>

static enum plural_form choose_japanese(long long n) {
  (void)n;
  return PLURAL_OTHER;
}

static enum plural_form choose_english(long long n) { return n == 1 ? PLURAL_ONE : PLURAL_OTHER; }

static enum plural_form choose_french(long long n) { return n < 2 ? PLURAL_ONE : PLURAL_OTHER; }

static enum plural_form choose_czech(long long n) {
  if (n == 1) return PLURAL_ONE;
  if (n >= 2 && n <= 4) return PLURAL_FEW;
  return PLURAL_OTHER;
}

static enum plural_form choose_russian(long long n) {
  if (n % 100 >= 11 && n % 100 <= 14) return PLURAL_MANY;
  if (n % 10 == 1) return PLURAL_ONE;
  if (n % 10 >= 2 && n % 10 <= 4) return PLURAL_FEW;
  return PLURAL_MANY;
}

static enum plural_form choose_arabic(long long n) {
  if (n == 0) return PLURAL_ZERO;
  if (n == 1) return PLURAL_ONE;
  if (n == 2) return PLURAL_TWO;
  if (n % 100 >= 3 && n % 100 <= 10) return PLURAL_FEW;
  return PLURAL_MANY;
}

static const struct plural_language languages[] = {
    {"ar", choose_arabic, 3, {100}},
    {"cs", choose_czech, 5, {0}},
    {"de", choose_english, 2, {0}},
    {"en", choose_english, 2, {0}},
    {"fr", choose_french, 2, {0}},
    {"ja", choose_japanese, 0, {0}},
    {"pl", choose_russian, 0, {10, 100}},
    {"ru", choose_russian, 0, {10, 100}},
};

const struct plural_language *plural_find(const char *code) {
  for (size_t i = 0; i < sizeof languages / sizeof languages[0]; i++) {
    if (strcmp(languages[i].code, code) == 0) return &languages[i];
  }
  return NULL;
}

/* Writes c at the given position if there's room for it and a final zero. */
static void put(char *out, size_t size, size_t at, char c) {
  if (at + 1 < size) out[at] = c;
}

size_t plural_fill(char *out, size_t size, const char *text, long long n) {
  char digits[24];
  snprintf(digits, sizeof digits, "%lld", n);

  size_t length = 0;
  for (const char *p = text; *p; p++) {
    if (p[0] == '%' && p[1] == 'd') {
      for (const char *digit = digits; *digit; digit++) put(out, size, length++, *digit);
      p++;
    } else {
      put(out, size, length++, *p);
      if (p[0] == '%' && p[1] == '%') p++;
    }
  }

  if (size > 0) out[length < size ? length : size - 1] = '\0';
  return length;
}
