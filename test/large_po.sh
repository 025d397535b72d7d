#!/bin/sh
# Runs export and import in the built program, $PROGRAM, on many messages and on slow rules.
set -eu

expect_line() {
  grep -qxF -- "$2" "$1" || { echo "expected '$2' in $1, but got: $(head "$1")"; exit 1; }
}

cat > rules <<END
[en]
one: n = 1
other: otherwise

[en-GB]
one: n = 1
other: otherwise

[ru]
few: n = $(seq -s , 1000000000 1000000000 10000000000)
many: n % 1000000 = 0
other: otherwise
END

section() {
  echo "[$1]"
  seq 50000 | sed "s/.*/message&.$2 = %d \"things\" &/; p; s/\.$2 /.$3 /"
}

section en one other > source
{ cat source; echo; section ru few many; } > messages

"$PROGRAM" export rules messages en ru > ru.po 2> err
expect_line err 'plurals: ru: this may be slow: 11000010 counts to try (period 1000000), with up to 11 comparisons each'
expect_line ru.po '#. [1] many: 0, 1000000, 2000000'

# Every line of the section is new, and then every one is replaced.
"$PROGRAM" import rules source ru ru.po > out 2> err
expect_line err 'plurals: ru: this may be slow: 11000010 counts to try (period 1000000), with up to 22 comparisons each'
cmp messages out

sed '/^\[ru]/,$ s/things/stuff/' messages > stale
"$PROGRAM" import rules stale ru ru.po > out 2> err
cmp messages out

# Every text is borrowed, so the untouched export adds nothing. An edited one adds a section.
"$PROGRAM" export rules source en-GB en-GB > en-GB.po
"$PROGRAM" import rules source en-GB en-GB.po > out
cmp source out

sed /^msgstr/s/things/stuff/ en-GB.po > edited.po
"$PROGRAM" import rules source en-GB edited.po > out
{ cat source; echo; section en-GB one other | sed s/things/stuff/; } | cmp - out

# Every source text has changed since the export.
sed s/things/items/ source > newer
"$PROGRAM" import rules newer en-GB en-GB.po > out 2> err
cmp newer out
test "$(grep -c 'out of date' err)" = 50000
