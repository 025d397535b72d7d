# Notes

## Open questions
- Should a changed choice, or a rule that is never selected, hold back a launch? The spec only asks
  for them to be reported, so a language that has all of its text is ready in spite of them.
- May two rules match the same count? Here they may, and the first one wins. That is how "exactly
  one form" is kept, and how a rule can be hidden by those above it.
- Should `check` mention a language that the old module knows and neither file has? Here it doesn't,
  so the example's report is silent about ar, cs, de and ja, and a forgotten language can't fail it.
  The alternative is to list each as not ready, which would stop you checking one language alone.
- Should a number with a leading zero be refused? Here `n = 1,000` is the list of 1 and 0, as in
  CLDR, with no complaint. Refusing it would catch that slip, and would refuse `n % 100 = 01` too.
- Do you need divisors above a billion? Here `check` warns and carries on, so `n % 1000000000000`
  takes hours, and a longer period may never finish. It could refuse those instead, or skip the
  counts between a large divisor's remainders, which would mean a new search and a new proof.

## Rules that must always hold
1. Every count selects exactly one form.
2. A rule is reported as never selected when no count at all selects it, and only then.
3. No change from the old module's choice goes unreported, however large the count, and each is
   shown with the smallest count that causes it.
4. A language isn't marked ready while any reachable form lacks text, so a player of a ready
   language never meets a missing or blank message.
5. A translator is only asked for text that some count needs and that isn't there yet.
6. Messages are filled in just as the old module fills them.

## Other rules
- A change is a pair of an old form and a new one, and is listed once however many counts cause it.
- Every language has to translate every message that any language mentions, even with a blank text.
- No form or language stands in for a missing one. If one of its counts lacks text, `say` prints none.
- A text is missing if it has only spaces, format characters and other invisible ones, such as the
  blank Braille pattern or the placeholder for a pasted picture. ASCII spaces around it are dropped.
- Text for a form that no count selects is ignored.
- A language with messages but no rules isn't ready.
- Language codes are compared exactly, so `pt-BR` isn't `pt`, and `PL` is new to the old module.
- A file is refused at its first mistake. That includes a second section for a language, a second
  text for a form, a control character other than a tab, and a message file with no messages. A
  carriage return or form feed at either end of a line is dropped, like a space. A file that isn't
  UTF-8 is refused as a whole, with no line number.
- `check` warns on standard error, and carries on, if a language's counts to try times the numbers
  and ranges that its rules compare with is above 100,000,000. It stops with no report if a period
  is above the largest count, or the old module contradicts its own declaration.
- The old module's mistakes, such as using the Russian choice for Polish, are kept on purpose.
