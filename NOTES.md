# Notes

## Rules that must always hold
1. Every count selects exactly one form.
2. A rule is reported as never selected when no count at all selects it, and only then.
3. No change from the old module's choice goes unreported, however large the count, and each is
   shown with the smallest count that causes it.
4. A language isn't marked ready while a text that some count needs is missing or broken, so a
   player of a ready language never meets a missing, blank or broken message. A translator is asked
   for no other text.
5. Messages are filled in just as the old module fills them.
6. However large the count, an exported or accepted PO file and our rules agree on which text it
   gets, so no translation lands on the wrong form.
7. An import never loses a text that it doesn't replace, or touches another language's section, not
   even its base's. Importing an untouched export gives back the message file exactly.
8. An import never takes a text from a fuzzy or out-of-date entry.
9. A language's own visible text always wins. Only a regional language borrows, and only from its
   base's own section, for the same message and form. So no form stands in for another, and
   `en-GB-US` gets no text from `en`.

## Other rules
- A change is a pair of an old form and a new one, and is listed once however many counts cause it.
- The "borrowed" line counts each message and form once. A language with no rules doesn't get that
  line, as no count needs its texts.
- The numbers in the report have no separators, except the total in its last line, as in
  "1000 of 1,000 languages ready".
- A text is missing if it has only spaces, format characters and other invisible ones, such as the
  blank Braille pattern or the mark left by a pasted picture. ASCII spaces around it are dropped.
- Language codes are compared exactly, so `pt-BR` doesn't borrow from `PT`, and both `PL` and
  `en-GB` are new to the old module.
- A rule or message file is refused at its first mistake. That includes a second section for a
  language, a second text for a form, a control character other than a tab, and a message file with
  no messages. A carriage return or form feed at either end of a line is dropped, like a space. Any
  file that isn't UTF-8 is refused as a whole, with no line number.
- The warning about slow work goes to standard error. It comes if a language's counts to try, times
  the numbers and ranges that its rules compare with, is above 100,000,000. `import` counts the
  comparisons in Plural-Forms too.
- The old module's mistakes, such as using the Russian choice for Polish, are kept on purpose.
- A PO file's syntax is checked first, then its header, then its entries in order. Plural-Forms is
  refused at the smallest count that clashes or gets too high a slot.
- A header is read even if it's fuzzy, and its charset is ignored. A second header, Language or
  Plural-Forms is refused.
- In `#~` lines, a msgid or msgstr only counts if a string follows it and no prose comes before it
  on its line. Other comments may stand between the two, but a fuzzy flag there belongs to the next
  entry. Nothing in those lines is refused.
- In Plural-Forms, the number may be on either side of a comparison. A bare `n`, remainder or number
  isn't a condition. Numbers are decimal, and at most the largest count. Nesting of more than 1,000
  levels is refused, but a chain of `&&`, `||` or `?:` may be of any length.
- An entry with no msgctxt is skipped with a warning that gives its msgid. An entry for a message
  that isn't ours is warned of even if it's fuzzy, and may be repeated. It isn't also called out
  of date. A plain `msgstr` counts as one text.
- A fuzzy or out-of-date entry may have any texts, but still counts as its message's one entry. A
  msgid is compared byte for byte, with any spaces around it. A refused file gets no warnings about
  its entries.
- A replaced line keeps its line ending. New lines end as the file's first line does, and a last
  line with no ending gets one if new lines follow it. A new section always gets its own blank line.
