# Reviews

## 2027-01-07, at 42b353c
**No bug found.** The cases for the owner to decide are below.

### What was tried
- About 4,500 generated games, run through the built program and compared with a separate model:
  `check`, `say`, `export` and `import`, with regional languages, thresholds up to the largest count,
  shuffled slots, reworded and clashing formulas, CR LF, byte order marks and odd text. About 900
  exports also went through `msgfmt -c` and `msgcat`, and back. Nothing differed.
- `msginit`, `msgmerge` and `msgunfmt`, and the Plural-Forms of the gettext catalogs at hand.
- Pipes, links, empty, doubled, swapped and cut files, other encodings, odd counts and lost output.
- 300,000 messages, 100,000 languages, 100,000 counts and a 50 MB text each took under 3 s. A period
  of a billion took 10 to 20 s, and 30,000 rules in one language 12 to 33 s, both with the warning.

### For the owner to decide
Each was seen, and is documented or could fairly be wanted. Cases 1 to 8 exit with 0 and no warning.

1. **An old PO file undoes newer work.** Export `de`, change `Münze` to `Taler` in the message file,
   and import the untouched export: `Münze` is back. Or export `en-GB`, change `coin` to `gem` in
   `en`, and import: `en-GB` now has `coin` as its own text, the stale copy that borrowing was meant
   to end. Translations of a source text that has since changed are taken too.
2. **A translator can't make a text follow the base again.** If `en-GB` has its own `%d quid`, a
   blank slot keeps it, and typing the base's `%d coin` stores a copy.
3. **A broken placeholder is ready.** `%s Münzen` for `%d Münzen` is imported, `check` calls the
   language ready, and `say` prints `%s Münzen`.
4. **A file cut short can pass.** Drop the last line of a PO file that ends in a wrapped text, and
   `%d Münzen und` replaces `%d Münzen und noch mehr`. A message file cut inside its last text is
   ready too.
5. **Some of a PO file's texts are dropped in silence.** If an edited export has CR alone for its line
   endings, nothing is imported. GNU gettext finds no texts in it either. A text in a slot that no
   count gets is dropped too, as the ticket asked.
6. **The old flag `#! fuzzy` isn't honored.** The entry is imported, though `msgfmt` calls it fuzzy.
7. **`many: n = 1,000` means 1 or 0** (settled). So 0 gets the text that was meant for 1000.
8. **A forgotten language passes** (settled). With only `en` in both files, `check` says "1 of 1
   language ready", though the old module knows eight.
9. **`import … messages > messages` loses the message file.** The shell empties it, and the command
   exits with 2. The README warns of it, but there's no safe way to update the file in one step.
10. **A base with no rules fails the launch check.** With rules for `en-GB` alone and texts in `en`
    alone, `en-GB` is ready, but `en` is "not ready" and `check` exits with 1.
11. **A Plural-Forms that ends in `;;` is refused.** `msgfmt -c` accepts it, and real Romanian
    catalogs, such as GTK 2's, have it. The refusal names the line, and is easily mended by hand.
12. **An export of 3,000 rules for one language fails `msgfmt -c`,** with "invalid plural
    expression". One of 1,000 rules passes, and `import` takes both.

## 2027-01-07, second review, at a3b436e
**One small bug found.** It takes a hand-edited PO file. Six more cases for the owner follow it.

### What was tried
- 18,000 damaged or rearranged PO files, each given to both `import` and `msgfmt`, to compare the
  texts that they take. Apart from the bug, they only took different texts where a flag was garbled,
  an entry had two lines of flags, or its first slot was empty. 6,000 damaged rule and message files
  went through `check`, `export` and, if exported, back. Nothing panicked.
- The rules of 18 real languages, such as Breton, Cornish and Maltese. Python's gettext read each
  export and agreed with `say` on 1,900 counts. Each export also came back whole from twelve ways
  of rewriting it with GNU gettext's tools.
- The program through a link, on the PATH, renamed and without its folder. Signals during a long
  run, a limit on file size, slow and non-blocking pipes, a closed or full standard error, and
  message names that look like options.
- Formulas at and past the nesting limit, a text wrapped over a million lines, a PO file on one line,
  50,000 warnings, and a gigabyte of output from `say`. Each took under 5 s.

### Bug: a `#~` line below the fuzzy flag lets a fuzzy entry in
Export `pl` from the example files, and edit its entry to read:

    #, fuzzy
    #~
    msgctxt "coins"
    msgid "%d coin"
    msgid_plural "%d coins"
    msgstr[0] "%d moneta"
    msgstr[1] "%d GUESS"
    msgstr[2] "%d monet"

Then run `import example/rules.txt example/messages.txt pl pl.po`.
- **The right answer** is the message file unchanged, since README.md says that fuzzy entries are
  skipped. The file has no obsolete entry that the flag could belong to. `msgfmt -c --statistics`
  accepts it, and counts "1 fuzzy translation".
- **The program** replaces `coins.few = %d monety` with `coins.few = %d GUESS`, gives no warning,
  and exits with 0.

It does the same if that line is `#~ msgstr[1] "old"`, as when a translator keeps an old wording
there. `msgfmt` calls that bad syntax, so skipping the entry or refusing the file would both be
right. None of the tools that were tried writes either line there.

### For the owner to decide
Each was seen, and is documented or could fairly be wanted. None gives a warning. The numbers go on
from the review above.

13. **Borrowing hides a regional text that's under the wrong form.** Give `en-GB` English rules,
    `coins.one = %d quid`, and `coins.many = %d quid` in place of `coins.other`. It's ready, and
    players see "1 quid" but "2 coins". The only hint is `borrowed: 1 text from en`. It's ready too
    if its whole section is lost from the message file.
14. **A base can lend a text that its translator never sees.** Leave `coins.many = TODO` in `fr`,
    whose rules have no `many`, so that its export has no such slot. If the rules of `fr-CA` select
    `many` for 1000000, it's ready, and `say` prints `TODO`.
15. **A text with no `%d` can state the wrong number.** With `coins.one = A coin` in `en`, and
    `one: n = 0,1` for `en-GB`, a player with no coins sees "A coin". A language's own text does the
    same, and `check` doesn't look at which counts such a text serves.
16. **Garbled letters replace good texts.** An untouched `fr` export that's read as Latin-1 and saved
    as UTF-8 turns `pièce` into `piÃ¨ce`. A text with U+FFFD, the mark of a lost letter, is taken too.
17. **A comment after a text is shown to players.** `coins.one = %d coin # short for the HUD` is
    printed whole.
18. **`check` can miss an exception that's added to the C code.** In a copy of the project, English
    was made to choose `one` for 5000, with its declaration unchanged. `check` listed no change, as
    README.md warns. `stet test` caught it, so run the tests after any edit to legacy/.
