# Notes

## Open questions
None.

## Rules that must always hold
1. Every count selects exactly one form.
2. A rule is reported as never selected when no count at all selects it, and only then.
3. No change from the old module's choice goes unreported, however large the count, and each is
   shown with the smallest count that causes it.
4. A language isn't marked ready while a text that some count needs is missing or broken, so a
   player of a ready language never meets a missing, blank or broken message.
5. A translator is only asked for text that some count needs and that's missing or broken.
6. Messages are filled in just as the old module fills them.
7. However large the count, an exported or accepted PO file and our rules agree on which text it
   gets, so no translation lands on the wrong form.
8. An import never loses a text that it doesn't replace, or touches another language's section,
   not even its base's.
9. Importing an untouched export gives back the message file exactly.
10. A language's own visible text always wins, and nothing is ever borrowed but from its base's own
    section, for the same message and form.
11. A language that isn't regional borrows nothing: its texts and verdict come from its own section.
12. An import never takes a text from a fuzzy or out-of-date entry.

## Other rules
- A change is a pair of an old form and a new one, and is listed once however many counts cause it.
- Every language has to translate every message that any language mentions, even with a blank text.
- No form stands in for a missing one, and no language but a regional one's base. If one of its
  counts lacks text, `say` prints none.
- A base lends nothing that it borrows itself, so `en-GB-US` gets no text from `en`.
- The "borrowed" line counts each message and form once, and its number has no separators. A
  language with no rules doesn't get that line, as no count needs its texts.
- A text is missing if it has only spaces, format characters and other invisible ones, such as the
  blank Braille pattern or the placeholder for a pasted picture. ASCII spaces around it are dropped.
- Text for a form that no count selects is ignored, even if it's broken.
- A language with messages but no rules isn't ready, even if it's only there to be a base.
- Language codes are compared exactly, so `pt-BR` doesn't borrow from `PT`, and both `PL` and
  `en-GB` are new to the old module.
- A rule or message file is refused at its first mistake. That includes a second section for a
  language, a second text for a form, a control character other than a tab, and a message file with
  no messages. A carriage return or form feed at either end of a line is dropped, like a space. Any
  file that isn't UTF-8 is refused as a whole, with no line number.
- `check` warns on standard error, and carries on, if a language's counts to try times the numbers
  and ranges that its rules compare with is above 100,000,000. It stops with no report if a period
  is above the largest count, or the old module contradicts its own declaration.
- The old module's mistakes, such as using the Russian choice for Polish, are kept on purpose.
- `export` and `import` warn of and refuse long periods as `check` does, but leave out the old
  module's divisors and SOURCE's. `import` counts those of Plural-Forms, and its comparisons, too.
- A PO file's syntax is checked first, then its header, then its entries in order. Plural-Forms is
  refused at the smallest count that clashes or gets too high a slot.
- A header is read even if it's fuzzy, and its charset is ignored. A second header, Language or
  Plural-Forms is refused.
- In `#~` lines, a msgid or msgstr only counts if a string follows it and no prose comes before it
  on its line. Other comments may stand between the two, but a fuzzy flag there belongs to the next
  entry. Nothing in those lines is refused.
- In Plural-Forms, the number may be on either side of a comparison. A bare `n`, remainder or number
  isn't a condition. Numbers are decimal, and at most the largest count. Nesting of more than 1,000
  levels is refused, but a chain of `&&`, `||` or `?:` may be of any length.
- An entry with no msgctxt is skipped with a warning that gives its msgid. An entry for a message
  that isn't ours is warned of even if it's fuzzy, and may be repeated. It isn't also called out
  of date. A plain `msgstr` counts as one text.
- A fuzzy or out-of-date entry may have any texts, but still counts as its message's one entry. A
  msgid is compared byte for byte, with any spaces around it. A refused file gets no warnings about
  its entries.
- A replaced line keeps its line ending. New lines end as the file's first line does, and a last
  line with no ending gets one if new lines follow it. A new section always gets its own blank line.
