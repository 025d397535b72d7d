# Plural Forms for Launch

A game has to say "1 coin" and "22 coins" in languages with up to six plural forms. Its old C
module, in legacy/, hard-codes the choice of form and fills in the message. This command keeps the
C filling, and takes the choice from a rule file. It tells you what that switch changes, and which
translations are missing or broken, for every count from 0 to 9,223,372,036,854,775,807. It also
sends texts to translators as PO files, and takes them back.

## Running it
You need Stet and a C compiler to build it. If you move the program, keep the folder plurals.foreign
beside it. Its main job is to check a rule file and a message file before a launch. This checks the
example, from the project's top:

    $ stet build -o tmp/plurals
    $ tmp/plurals check example/rules.txt example/messages.txt
    en: ready
      counts 0 to 2 cover every case (period 1)
    fr: not ready
      counts 0 to 1000001 cover every case (period 1000000)
      changed: other becomes many, first at 1000000
      missing text: coins.many, first needed at 1000000
    pl: ready
      counts 0 to 101 cover every case (period 100)
      changed: one becomes many, first at 21
    ru: ready
      counts 0 to 99 cover every case (period 100)
      never selected: the rule for other on line 21
    sl: not ready
      counts 0 to 99 cover every case (period 100)
      new: the old module doesn't know sl
      missing text: coins.two, first needed at 2
    3 of 5 languages ready

A text is *needed* if some count selects its form. A language is *ready* if it has rules and none of
its needed texts is missing or broken. Here, French needs one more text, and so does Slovenian.
Polish is ready, though its players will see a different form at 21 than they used to. You can see
what they get with `say`:

    $ tmp/plurals say example/rules.txt example/messages.txt pl coins 1 21 22
    1 moneta
    21 monet
    22 monety

There are four commands. RULES, MESSAGES and PO are files, and no command changes them.

| Command | What it prints |
|-|-|
| `check RULES MESSAGES` | It prints a verdict and its findings for each language of either file. |
| `say RULES MESSAGES LANGUAGE MESSAGE COUNTS...` | It prints the message for each count, or nothing if one of them lacks a text. |
| `export RULES MESSAGES SOURCE LANGUAGE` | It prints a PO file for translating from the language SOURCE into LANGUAGE. |
| `import RULES MESSAGES LANGUAGE PO` | It prints the message file with the PO file's texts put in. |

The exit code is 0 if all is well, 1 if a language isn't ready or `say` or `export` lacks a text, 2
for bad input, and 3 if output was lost.

## What's proved and what's only tested
The proofs hold for every count and all files that the command accepts, in runs that finish. They
take as given how one line is read into a rule or a text, what the operators in a rule or a formula
mean, which characters are visible, and which texts are broken. Those are only tested.

**These things are proved.**
- Every count selects exactly one form, that of the first rule that matches. `check` lists a rule as
  never selected just when no count selects it.
- `check` lists every change from the old module's choice, each with the smallest count that causes
  it, and lists no false one. This relies on the C code repeating as it declares.
- In "counts 0 to N cover every case", each count has the same rule and old form as one up to N.
- No rule or text is lost or put under another language when a file is read. A language's own
  visible text always wins, and otherwise it can only get its base's own text for that message and
  form.
- `check` lists just the needed texts that are missing or broken, each with the smallest count that
  needs it. It calls a language ready just when it has rules and no such text, and exits with 0 just
  when it has reported that all are ready.
- `say` exits with 0 just when it has printed, for each count, the C module's filling of the text
  that the rules select. It never lacks a text for a message of a ready language.
- `export` makes a slot, which is a numbered text in a PO file, for just the forms that some count
  selects. The formula that it makes gives each count its form's slot.
- `import` only accepts a formula that agrees with the rules on every count. Once it has read one,
  it only refuses it for a period that's too long, or at the smallest count where they disagree.
- `import` takes texts from just the entries that are for your messages, and are neither fuzzy nor
  out of date. It takes each visible text whose slot some count gets, for that count's form.
- `import` keeps each line of the message file that it has no new text for, though the last may be
  given a line ending. If no text differs, the file comes back byte for byte.

**These things are only tested.**
- Nothing is proved about the C code. That it repeats as it declares is checked on 17,000 counts for
  each language at each `check`, and tested on many more. An exception at some other count would go
  unnoticed, so run `stet test` after any edit to legacy/. Its filling is compared with a model.
- Tests show that good files are accepted, and that bad ones are refused at their first mistake.
- Tests cover the wording of the report and the refusals, the order of the findings, and that each
  is listed or counted once. They also cover the warnings about slow work and skipped entries, and
  that N and the period come from no more thresholds and divisors than the two versions declare.
- Writing and reading a PO file's text is only tested. That includes its flags, header and formula,
  each slot's text and example counts, and that an untouched export gives back the message file.
- Tests show that each text that an import takes is written under its own message and form, in the
  language's own section, and that nothing else is added.

`stet prove` checks the proofs, and `stet prove --list-claims` lists them in full. The tests, which
`stet test --scripts` runs, send generated games through all four commands, and compare the answers
with a model that tries each count in turn (src/model.tests). The scripts in test/ run the built
program on large input, and send an export through GNU gettext's tools if they're installed.

## The files
The rule file and the message file are both UTF-8, with a heading for each language. A line that
starts with `#` is a comment.

    [pl]
    one: n = 1
    few: n % 10 = 2..4 and n % 100 != 12..14
    many: otherwise

A rule names a form: `zero`, `one`, `two`, `few`, `many` or `other`. The first rule that matches
wins, and each language needs an `otherwise`. A test compares `n` or `n % DIVISOR` with a list such
as `0, 5..9` by `=` or `!=`, or with one number by `<`, `<=`, `>` or `>=`. Join tests with `and` and
`or`, of which `and` binds more tightly.

    [pl]
    coins.one = %d moneta
    coins.few = %d monety
    coins.many = %d monet

In a message, `%d` is the count and `%%` is a percent sign. Anything else is copied as it is. Every
language has to translate every message that any language mentions, even with a blank text.

## Broken texts
A language isn't ready if some count needs a broken text, whether its own or borrowed. After the
"missing text" lines, `check` prints one such as `broken text: coins.other, first needed at 0` for
each.
- Read a text from the left, as the filling does. It's broken if a `%` that isn't part of `%d` or
  `%%` is followed by an ASCII letter, at once or after only ASCII digits and `$` signs. So `%s`,
  `%D`, `%ld`, `%02d` and `%1$d` are broken. `100% sicher`, `%50 indirim`, `%%s` and a text with no
  `%d` aren't. **That can't catch every slip,** such as `% d`.
- A text is also broken if it has the replacement character, U+FFFD, which a save in the wrong
  encoding can leave in place of a letter. **Other garbling, such as `MÃ¼nzen`, isn't caught.**
- A broken text isn't missing. It still wins over the base's, and counts in the "borrowed" line if
  it's borrowed. `say`, `export` and `import` treat it like any other, so that it can be seen and
  mended.

## Regional languages
A regional language only has to give the texts that differ from its base's.

    [en]
    rank.one = Armor of the first rank
    rank.other = Rank %d

    [en-GB]
    rank.one = Armour of the first rank

Its code is the base's, then `-` or `_`, and then two capital letters or three digits. So `en-GB`
has the base `en`, `es_419` has `es` and `zh-Hant-HK` has `zh-Hant`, but `sr-Latn` and `en-gb` have
none.
- Where its text is missing or blank, it borrows the visible text that the base's own section gives
  for the same message and form. `say`, `check` and `export` treat that as the language's text.
- It needs rules of its own, which choose the form, but it needn't have a section of messages. The
  base needn't have rules, though `check` calls no language ready without them.
- If it borrows texts that some count needs, `check` ends its lines with one such as
  `borrowed: 3 texts from en`. That doesn't hold back "ready".
- `import` puts its texts into its own section, and never the base's. A text that's the same as the
  one it borrows isn't copied, so it goes on following the base. If you change the base while a PO
  file is out, the old text that comes back becomes the language's own, unless its entry is skipped
  as out of date (see below).

## Working with translators
This exports Slovenian, with English as the source, and then imports the same file.

    $ tmp/plurals export example/rules.txt example/messages.txt en sl > tmp/sl.po
    $ tail -n 11 tmp/sl.po
    #. [0] one: 1, 101, 201
    #. [1] two: 2, 102, 202
    #. [2] few: 3, 4, 103
    #. [3] other: 0, 5, 6
    msgctxt "coins"
    msgid "%d coin"
    msgid_plural "%d coins"
    msgstr[0] "%d kovanec"
    msgstr[1] ""
    msgstr[2] "%d kovanci"
    msgstr[3] "%d kovancev"
    $ tmp/plurals import example/rules.txt example/messages.txt sl tmp/sl.po > tmp/messages.txt

**Send `import`'s output to a new file.** If you redirect it to the message file, the shell empties
that first. If either command refuses its input, it prints nothing on standard output.

`export` gives each form that some count selects a numbered slot, and shows its three smallest
counts. Each entry has the source language's texts for 1 and 2, so those can't be missing. Both
languages need rules.

`import` prints the message file with the translator's texts put in. A text that differs replaces
its line, and new ones follow the section's last text line. Every other line stays as it is.
- Slots are matched to forms by the counts that they serve, so a tool may reword Plural-Forms and
  reorder them. It may compare `n` or `n % NUMBER` with a number, and use `!`, `&&`, `||`, `?:` and
  parentheses. If two counts share a slot but not a form, or a form but not a slot, the file is
  refused with "disagrees with the rules, first at N". Any number of semicolons and spaces may
  follow the formula, but nothing else.
- Fuzzy and obsolete entries are skipped, and so are blank or invisible texts, and any slot that no
  count gets. An entry whose msgctxt isn't one of your messages is skipped with a warning.
- A flag may follow `#,` or, as in older files, `#!`. It belongs to the next entry, live or
  obsolete. `#~` lines only make an obsolete entry if they give a msgid and then a msgstr, plain or
  numbered. Others are just comments.
- An entry is out of date if its msgid, or its msgid_plural if it has one, isn't exactly one of that
  message's visible texts, in any section and for any form of the message file. It's skipped, with a
  warning if it isn't fuzzy too. The other entries are imported, and the exit code is 0.
- **That can't catch every stale text.** An old source text passes if another section, or another
  form, still has it. And your own edits to a translation while its PO file is out aren't seen, so
  importing that file undoes them.
- `import` also refuses bad syntax, a missing or wrong Language, a missing Plural-Forms, a slot of
  nplurals or more, a second entry for a message, an entry without nplurals texts, and a text with a
  line break or another control character but a tab. Each refusal names the PO file and the line.

## Choices to know about
These are settled, and are meant to stay as they are.
- A changed choice, or a rule that's never selected, is reported but doesn't hold back a launch. A
  language that has all of its text, and none of it broken, is ready.
- Two rules may match the same count. The first one wins, so a rule can be hidden by those above it.
- `check` says nothing about a language that the old module knows and neither file has. So you can
  check one language alone, but a forgotten language can't fail the check.
- A number may have leading zeros. So `n = 1,000` is the list of 1 and 0, as in CLDR, and not a
  thousand.
- `import` doesn't copy a text that's the same as the borrowed one. To keep such a text when the
  base changes, add it to the regional section by hand.
- A divisor above a billion is allowed. You get a warning, and the command carries on, though
  `n % 1000000000000` takes hours and a longer period may never finish.
- A line break at either end of a PO text is refused, just like one in the middle, and isn't dropped
  as a space, a carriage return or a form feed there is. A text that's all blank is still skipped.

## How a few counts cover them all
Both versions only compare the count with thresholds and take its remainders. The remainders repeat
with a period, the least common multiple of all the divisors. So `check` tries one period from 0,
and one from each threshold, as far as the next. So the time grows with the period, with the number
of far thresholds, and with the length of the rules. With a few short rules, a period of a million
is instant, a billion takes about 15 seconds, and a trillion takes hours. `check` warns before it
starts on a slow language. It stops with no report if a period is above the largest count, or if the
old module contradicts its own declaration. `export` warns of and refuses long periods by the
language's rules alone, and `import` by the rules and the PO file's Plural-Forms.
