# Reviews

## 2027-01-07, at 42b353c
**No bug found.** The cases for the owner to decide are below.

### What was tried
- About 4,500 generated games, run through the built program and compared with a separate model:
  `check`, `say`, `export` and `import`, with regional languages, thresholds up to the largest count,
  shuffled slots, reworded and clashing formulas, CR LF, byte order marks and odd text. About 900
  exports also went through `msgfmt -c` and `msgcat`, and back. Nothing differed.
- `msginit`, `msgmerge` and `msgunfmt`, and the Plural-Forms of the gettext catalogs at hand.
- Pipes, links, empty, doubled, swapped and cut files, other encodings, odd counts and lost output.
- 300,000 messages, 100,000 languages, 100,000 counts and a 50 MB text each took under 3 s. A period
  of a billion took 10 to 20 s, and 30,000 rules in one language 12 to 33 s, both with the warning.

### For the owner to decide
Each was seen, and is documented or could fairly be wanted. Cases 1 to 8 exit with 0 and no warning.

1. **An old PO file undoes newer work.** Export `de`, change `Münze` to `Taler` in the message file,
   and import the untouched export: `Münze` is back. Or export `en-GB`, change `coin` to `gem` in
   `en`, and import: `en-GB` now has `coin` as its own text, the stale copy that borrowing was meant
   to end. Translations of a source text that has since changed are taken too.
2. **A translator can't make a text follow the base again.** If `en-GB` has its own `%d quid`, a
   blank slot keeps it, and typing the base's `%d coin` stores a copy.
3. **A broken placeholder is ready.** `%s Münzen` for `%d Münzen` is imported, `check` calls the
   language ready, and `say` prints `%s Münzen`.
4. **A file cut short can pass.** Drop the last line of a PO file that ends in a wrapped text, and
   `%d Münzen und` replaces `%d Münzen und noch mehr`. A message file cut inside its last text is
   ready too.
5. **Some of a PO file's texts are dropped in silence.** If an edited export has CR alone for its line
   endings, nothing is imported. GNU gettext finds no texts in it either. A text in a slot that no
   count gets is dropped too, as the ticket asked.
6. **The old flag `#! fuzzy` isn't honored.** The entry is imported, though `msgfmt` calls it fuzzy.
7. **`many: n = 1,000` means 1 or 0** (settled). So 0 gets the text that was meant for 1000.
8. **A forgotten language passes** (settled). With only `en` in both files, `check` says "1 of 1
   language ready", though the old module knows eight.
9. **`import … messages > messages` loses the message file.** The shell empties it, and the command
   exits with 2. The README warns of it, but there's no safe way to update the file in one step.
10. **A base with no rules fails the launch check.** With rules for `en-GB` alone and texts in `en`
    alone, `en-GB` is ready, but `en` is "not ready" and `check` exits with 1.
11. **A Plural-Forms that ends in `;;` is refused.** `msgfmt -c` accepts it, and real Romanian
    catalogs, such as GTK 2's, have it. The refusal names the line, and is easily mended by hand.
12. **An export of 3,000 rules for one language fails `msgfmt -c`,** with "invalid plural
    expression". One of 1,000 rules passes, and `import` takes both.
