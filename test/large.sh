#!/bin/sh
# Runs the built program, $PROGRAM, on a long period, a far threshold and many messages.
set -eu

expect_line() {
  grep -qxF -- "$2" "$1" || { echo "expected '$2' in $1, but got: $(head "$1")"; exit 1; }
}

cat > rules <<'END'
[en]
one: n = 1
many: n % 200000000 = 199999999
other: otherwise

[ru]
other: n >= 9000000000000000000 and n % 7 = 3
one: n % 10 = 1 and n % 100 != 11
few: n % 10 = 2..4 and n % 100 != 12..14
many: otherwise
END

for language in en ru; do
  echo "[$language]"
  for form in one few many other; do seq -f "message%.0f.$form = %%d things" 50000; done
done | sed '$d' > messages

code=0
"$PROGRAM" check rules messages > out 2> err || code=$?
test "$code" = 1
expect_line err 'plurals: en: this may be slow: 200000002 counts to try (period 200000000), with up to 2 comparisons each'
expect_line out 'en: ready'
expect_line out '  changed: other becomes many, first at 199999999'
expect_line out 'ru: not ready'
expect_line out '  missing text: message50000.other, first needed at 9000000000000000001'
test "$(grep -c 'missing text' out)" = 1

test "$("$PROGRAM" say rules messages en message50000 $(seq 20000) | tail -n 1)" = '20000 things'

printf '[ru-KZ]\none: n = 1\nother: otherwise\n' > rules
code=0
"$PROGRAM" check rules messages > out || code=$?
test "$code" = 1
expect_line out '  missing text: message50000.other, first needed at 0'
expect_line out '  borrowed: 99999 texts from ru'

sed s/%d/%s/ messages > broken
code=0
"$PROGRAM" check rules broken > out || code=$?
test "$code" = 1
expect_line out '  borrowed: 99999 texts from ru'
test "$(grep -c 'broken text' out)" = 99999

# The period is short enough by itself, but it's tried again after each far threshold.
cat > rules <<END
[ja]
few: n = $(seq -s , 1000000000 1000000000 10000000000)
many: n % 10000000 = 0
other: otherwise
END

printf '[ja]\nscore.few = a\nscore.many = b\nscore.other = c\n' > messages
"$PROGRAM" check rules messages > out 2> err
expect_line err 'plurals: ja: this may be slow: 110000010 counts to try (period 10000000), with up to 11 comparisons each'
expect_line out '  changed: other becomes few, first at 1000000000'
