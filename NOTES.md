# Notes

## Open questions
- Should a changed choice, or a rule that is never selected, hold back a launch? The spec only asks
  for them to be reported, so a language that has all of its text is ready in spite of them.
- May two rules match the same count? Here they may, and the first one wins. That is how "exactly
  one form" is kept, and how a rule can be hidden by those above it.

## Rules that must always hold
1. Every count selects exactly one form.
2. A rule is reported as never selected when no count at all selects it, and only then.
3. No change from the old module's choice goes unreported, however large the count, and each is
   shown with the smallest count that causes it.
4. A language isn't marked ready while any reachable form lacks text, so a player of a ready
   language never meets a missing or blank message.
5. A translator is only asked for text that some count needs and that isn't there yet.
6. Messages are filled in just as the old module fills them.
