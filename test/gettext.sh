#!/bin/sh
# Sends the exports of the built program, $PROGRAM, through GNU gettext's tools, and takes them back.
set -eu

for tool in msgfmt msgcat; do
  command -v $tool > /dev/null || { echo "$tool isn't installed" > "$SKIP_FILE"; exit 0; }
done

cat > rules <<'END'
[en]
one: n = 1
other: otherwise

[ru]
one: n % 10 = 1 and n % 100 != 11
few: n % 10 = 2..4 and n % 100 != 12..14
many: n % 10 = 0, 5..9 or n % 100 = 11..14 or n >= 9223372036854775807
other: otherwise
END

cat > source <<'END'
[en]
coins.one = %d coin
coins.other = %d coins
END

cat source - > messages <<'END'

[ru]
coins.one = %d "монета" \n\
coins.few = %d	монеты
coins.many = %d монет, and then so many more words that the line has to be wrapped more than once
END

"$PROGRAM" export rules messages en ru > ru.po
msgfmt --check -o ru.mo ru.po

for options in --width=30 --no-wrap --indent --strict --escape; do
  msgcat $options ru.po > rewritten.po
  "$PROGRAM" import rules source ru rewritten.po | diff messages -
done
