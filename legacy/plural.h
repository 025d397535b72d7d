/* The game's original plural module: a hard-coded choice for each language, and message filling. */
#ifndef PLURAL_H
#define PLURAL_H

#include <stddef.h>

enum plural_form { PLURAL_ZERO, PLURAL_ONE, PLURAL_TWO, PLURAL_FEW, PLURAL_MANY, PLURAL_OTHER };

#define PLURAL_MAX_DIVISORS 2

struct plural_language {
  const char *code;

  /* n must not be negative. */
  enum plural_form (*choose)(long long n);

  /* From n = threshold on, choose depends only on the remainders of n by these divisors. Unused
   * divisors are 0. Keep both up to date when you change choose. */
  int threshold;
  int divisors[PLURAL_MAX_DIVISORS];
};

/* Returns NULL if the module doesn't know the language. */
const struct plural_language *plural_find(const char *code);

/* Copies text to out, with n in place of each "%d" and "%" in place of each "%%". Like snprintf,
 * it writes at most size bytes, including the final zero, and returns the length of the whole
 * message. */
size_t plural_fill(char *out, size_t size, const char *text, long long n);

#endif
