# Plural Forms for Launch

A game has to say "1 coin" and "22 coins" in languages with up to six plural forms. Its old C
module, in legacy/, hard-codes the choice of form and fills in the message. This command keeps the
C filling, takes the choice from a rule file, and tells you what the switch changes and which
translations are missing or broken, for every count from 0 to 9,223,372,036,854,775,807. It also
sends texts to translators as PO files, and takes them back.

## Running it
Building needs a C compiler. Keep the folder plurals.foreign beside the program.

    $ stet build -o tmp/plurals
    $ tmp/plurals say example/rules.txt example/messages.txt pl coins 1 21 22
    1 moneta
    21 monet
    22 monety
    $ tmp/plurals check example/rules.txt example/messages.txt
    en: ready
      counts 0 to 2 cover every case (period 1)
    fr: not ready
      counts 0 to 1000001 cover every case (period 1000000)
      changed: other becomes many, first at 1000000
      missing text: coins.many, first needed at 1000000
    pl: ready
      counts 0 to 101 cover every case (period 100)
      changed: one becomes many, first at 21
    ru: ready
      counts 0 to 99 cover every case (period 100)
      never selected: the rule for other on line 21
    sl: not ready
      counts 0 to 99 cover every case (period 100)
      new: the old module doesn't know sl
      missing text: coins.two, first needed at 2
    3 of 5 languages ready

It exits with 0 if all is well, 1 if a language isn't ready or `say` or `export` lacks a text, 2 for
bad input, and 3 if output was lost.

## The files
Both are UTF-8, with a heading for each language. A line that starts with `#` is a comment.

    [pl]
    one: n = 1
    few: n % 10 = 2..4 and n % 100 != 12..14
    many: otherwise

A rule names a form: `zero`, `one`, `two`, `few`, `many` or `other`. The first rule that matches
wins, and each language needs an `otherwise`. A test compares `n` or `n % DIVISOR` with a list such
as `0, 5..9` by `=` or `!=`, or with one number by `<`, `<=`, `>` or `>=`. Join tests with `and` and
`or`, of which `and` binds more tightly.

    [pl]
    coins.one = %d moneta
    coins.few = %d monety
    coins.many = %d monet

In a message, `%d` is the count and `%%` is a percent sign. Anything else is copied as it is.

## Broken texts
A language isn't ready if some count needs a broken text, whether its own or borrowed. After the
"missing text" lines, `check` prints one such as `broken text: coins.other, first needed at 0` for
each.
- Read a text from the left, as the filling does. It's broken if a `%` that isn't part of `%d` or
  `%%` is followed by an ASCII letter, at once or after only ASCII digits and `$` signs. So `%s`,
  `%D`, `%ld`, `%02d` and `%1$d` are broken. `100% sicher`, `%50 indirim`, `%%s` and a text with no
  `%d` aren't. **That can't catch every slip,** such as `% d`.
- A text is also broken if it has the replacement character, U+FFFD, which a save in the wrong
  encoding can leave in place of a letter. **Other garbling, such as `MÃ¼nzen`, isn't caught.**
- A broken text isn't missing. It still wins over the base's, and counts in the "borrowed" line if
  it's borrowed. `say`, `export` and `import` treat it like any other, so that it can be seen and
  mended.

## Regional languages
A regional language only has to give the texts that differ from its base's.

    [en]
    rank.one = Armor of the first rank
    rank.other = Rank %d

    [en-GB]
    rank.one = Armour of the first rank

Its code is the base's, then `-` or `_`, and then two capital letters or three digits. So `en-GB`
has the base `en`, `es_419` has `es` and `zh-Hant-HK` has `zh-Hant`, but `sr-Latn` and `en-gb` have
none.
- Where its text is missing or blank, it borrows the visible text that the base's own section gives
  for the same message and form. `say`, `check` and `export` treat that as the language's text.
- It needs rules of its own, which choose the form, but it needn't have a section of messages. The
  base needn't have rules, though `check` calls no language ready without them.
- If it borrows texts that some count needs, `check` ends its lines with one such as
  `borrowed: 3 texts from en`. That doesn't hold back "ready".
- `import` puts its texts into its own section, and never the base's. A text that's the same as the
  one it borrows isn't copied, so it goes on following the base. If you change the base while a PO
  file is out, the old text that comes back becomes the language's own, unless its entry is skipped
  as out of date (see below).

## Working with translators
    $ tmp/plurals export example/rules.txt example/messages.txt en sl > tmp/sl.po
    $ tail -n 11 tmp/sl.po
    #. [0] one: 1, 101, 201
    #. [1] two: 2, 102, 202
    #. [2] few: 3, 4, 103
    #. [3] other: 0, 5, 6
    msgctxt "coins"
    msgid "%d coin"
    msgid_plural "%d coins"
    msgstr[0] "%d kovanec"
    msgstr[1] ""
    msgstr[2] "%d kovanci"
    msgstr[3] "%d kovancev"
    $ tmp/plurals import example/rules.txt example/messages.txt sl tmp/sl.po > tmp/messages.txt

Neither command changes a file, and a refusal prints nothing on standard output. **Send `import`'s
output to a new file.** If you redirect it to the message file, the shell empties that first.

`export` gives each form that some count selects a numbered slot, and shows its three smallest
counts. Each entry has the source language's texts for 1 and 2, so those can't be missing. Both
languages need rules.

`import` prints the message file with the translator's texts put in. A text that differs replaces
its line, and new ones follow the section's last text line. Every other line stays as it is.
- Slots are matched to forms by the counts that they serve, so a tool may reword Plural-Forms and
  reorder them. It may compare `n` or `n % NUMBER` with a number, and use `!`, `&&`, `||`, `?:` and
  parentheses. If two counts share a slot but not a form, or a form but not a slot, the file is
  refused with "disagrees with the rules, first at N". Any number of semicolons and spaces may
  follow the formula, but nothing else.
- Fuzzy and obsolete entries are skipped, and so are blank or invisible texts, and any slot that no
  count gets. An entry whose msgctxt isn't one of your messages is skipped with a warning.
- A flag may follow `#,` or, as in older files, `#!`. It belongs to the next entry, live or
  obsolete. `#~` lines only make an obsolete entry if they give a msgid and then a msgstr, plain or
  numbered. Others are just comments.
- An entry is out of date if its msgid, or its msgid_plural if it has one, isn't exactly one of that
  message's visible texts, in any section and for any form of the message file. It's skipped, with a
  warning if it isn't fuzzy too. The other entries are imported, and the exit code is 0.
- **That can't catch every stale text.** An old source text passes if another section, or another
  form, still has it. And your own edits to a translation while its PO file is out aren't seen, so
  importing that file undoes them.
- `import` also refuses bad syntax, a missing or wrong Language, a missing Plural-Forms, a slot of
  nplurals or more, a second entry for a message, an entry without nplurals texts, and a text with a
  line break or another control character but a tab. Each refusal names the PO file and the line.

## Choices to know about
These are settled, and are meant to stay as they are.
- A changed choice, or a rule that's never selected, is reported but doesn't hold back a launch. A
  language that has all of its text, and none of it broken, is ready.
- Two rules may match the same count. The first one wins, so a rule can be hidden by those above it.
- `check` says nothing about a language that the old module knows and neither file has. So you can
  check one language alone, but a forgotten language can't fail the check.
- A number may have leading zeros. So `n = 1,000` is the list of 1 and 0, as in CLDR, and not a
  thousand.
- `import` doesn't copy a text that's the same as the borrowed one. To keep such a text when the
  base changes, add it to the regional section by hand.
- A divisor above a billion is allowed. You get a warning, and the command carries on, though
  `n % 1000000000000` takes hours and a longer period may never finish.
- A line break at either end of a PO text is refused, just like one in the middle, and isn't dropped
  as a space, a carriage return or a form feed there is. A text that's all blank is still skipped.

## How a few counts cover them all
Both versions only compare the count with thresholds and take its remainders. The remainders repeat
with a period, the least common multiple of all the divisors. So `check` tries one period from 0,
and one from each threshold, as far as the next. So the time grows with the period, with the number
of far thresholds, and with the length of the rules. With a few short rules, a period of a million
is instant, a billion takes about 15 seconds, and a trillion takes hours. `check` warns before it
starts on a slow language. `export` does the same with the language's rules alone, and `import` with
the rules and the PO file's Plural-Forms.

## What's proved
These hold for every count and all files that the command accepts, in runs that finish.

**Choosing a form**
- A count selects exactly one form, that of the first rule that matches.
- A rule is listed as never selected if, and only if, no count selects it.
- Every change of form is listed, each listed change is real, and no smaller count causes it. This
  compares the rules with the C module's answers below its threshold, and for one period after it,
  repeated.
- In "counts 0 to N cover every case (period P)", every count has the same rule and the same old
  form as some count up to N. N is the highest count that's compared. It ends the first period from
  the last threshold, or is the largest count. P is the divisors' least common multiple, and the
  search for it fails only if it's above the largest count.

**Finding a text**
- No line of a file, other than a blank or a comment, is lost or put under another heading. A
  language's table has a rule for each of its lines, in order.
- A language has a base just when its code has the shape given above, and the base is the code
  without its region.
- If a language's own section gives a visible text for a message and form, that's the one found.
  Otherwise it's the visible one that its base's own section gives for them, or else none. So a
  language that isn't regional only ever gets its own texts.
- The messages to translate are just those that some line mentions.
- Each text that's listed as missing isn't found, and each that's listed as broken is found and is
  broken. Each comes with the smallest count that needs it, and none that a count needs is left out.
  Telling whether a given text is broken is only tested.

**What `check` prints and returns**
- Once both files are read, it makes a report, unless a period is above the largest count or the C
  module contradicts its declaration.
- It prints a verdict for each language of either file, and then the summary.
- Each change, rule that's never selected, and missing or broken text gets a line under its
  language. The line ends with its smallest count, or the rule's line number.
- A language gets a "borrowed" line just when it has rules and borrows a text that some count needs.
  That line comes after its others, and ends with the base.
- A language is printed as ready if, and only if, it has rules and a text that isn't broken is
  found for every message at every count.
- It exits with 0 if all are ready and 1 if one isn't. If it can't read a file, make the report or
  print it, it exits with 2 or 3.

**What `say` prints and returns**
- It exits with 0 just when it has printed a line for each count, in order. Each line is the C
  module's filling of the text for the form that the count selects. If it lacks a text, it prints
  none.
- It never lacks a text for any message of a language that `check` calls ready.

**Exporting**
- The slots are just the forms that some count selects, in order.
- The formula that's made for Plural-Forms gives every count its form's slot.
- Writing those into the file is only tested, and so is that each slot holds its form's text.

**Importing**
- If a PO file is accepted, its formula and the language's rules agree on every count: two counts
  share a slot just when they share a form, and every slot is below nplurals.
- A formula that has been read is only refused for a period that's too long, or at the smallest
  count that clashes or gets too high a slot. The refusal's words are only tested.
- A text is taken just when it's visible, some count gets its slot, and its entry is for one of your
  messages and is neither fuzzy nor out of date. It's taken for the form that its slot serves, and
  has no line break. That it then reaches the printed message file is only tested, and so are the
  warnings about skipped entries.
- A line of the message file is kept, in order, unless it's in the language's own section and a
  different text was taken for its message and form. The last line may be given a line ending.
- If the language already has or borrows every text that's taken, the message file comes back byte
  for byte.

`export` and `import` exit with 0 just when they've printed their file, and print nothing else on
standard output.

## Where the proofs stop
All of this is only tested, unless it says that it's checked.
- **The C code.** That it repeats as it declares is checked on 17,000 counts for each language at
  each `check`, and tested on 200,000, on generated ones, and around each decimal number in its
  source. An exception at some other count would go unnoticed. Its filling is compared with a plain
  version on generated texts.
- **One line of a file.** The proofs take as given how a line is read into a rule or a text, what a
  comparison, `and` and `or` mean, and which characters are visible. Generated rules with numbers of
  any size, and generated message files, are compared with models.
- **Which texts are broken.** The proofs take that as given. It's compared with a model on every
  text of up to six characters from a small alphabet, and tried on each character of Unicode and on
  generated bytes that aren't UTF-8.
- **Refusals.** That good files are accepted and bad ones refused, at their first mistake.
- **The report's words.** The wording of its lines, apart from the endings named above. The order of
  the findings, that each is listed once, and that each borrowed text is counted once. That N and P
  come from no more thresholds and divisors than the two versions declare.
- **The warning.** In `check`, it's proved to come just when the work is above its limit, but
  counting that work is only tested. So is the warning in `export` and `import`.
- **The text of a PO file.** Writing and reading its strings, flags, header and formula, what that
  formula's operators mean, and each slot's three smallest counts. So it's only tested that an
  export shows the right source, own and borrowed texts, and that an untouched one gives back the
  message file. Where GNU gettext is installed, a script also sends an export through its tools.
- **The lines that an import writes,** both replaced and new. That each text that differs is written
  under its own message and form, that new lines go in the language's own section, and that nothing
  else is added. Generated message files are updated and read again.

Generated games, with up to four languages and three messages, are run through the whole command,
both as they're drawn and with their languages made a base and its regions. All that `check` and
`say` print, and their exit codes, are compared with a model that tries each count in turn
(src/model.tests). So are the entries that `export` prints, and each export is imported again. The
scripts in test/ run the built program, on large input too.
