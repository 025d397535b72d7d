#!/bin/sh
# Tests the output and exit codes of the built program, $PROGRAM. It runs in an empty folder.
set -eu

# Runs a command, saves what it prints in the files out and err, and checks its exit code.
expect_exit() {
  expected_code=$1
  shift
  code=0
  "$@" > out 2> err || code=$?
  if [ "$code" != "$expected_code" ]; then
    echo "$*: expected exit code $expected_code, but got $code: $(cat err)"
    exit 1
  fi
}

expect_text() {
  grep -qF -- "$2" "$1" || { echo "expected '$2' in $1, but got: $(cat "$1")"; exit 1; }
}

cat > rules <<'END'
[pl]
one: n = 1
few: n % 10 = 2..4 and n % 100 != 12..14
many: otherwise
END

cat > messages <<'END'
[pl]
coins.one = %d moneta
coins.few = %d monety
END

expect_exit 0 "$PROGRAM" say rules messages pl coins 1 22
printf '1 moneta\n22 monety\n' | diff - out

expect_exit 1 "$PROGRAM" say rules messages pl coins 5
expect_text err 'pl has no text for coins.many'

expect_exit 1 "$PROGRAM" check rules messages
expect_text out 'changed: one becomes many, first at 21'
expect_text out 'missing text: coins.many, first needed at 0'

echo 'coins.many = %d monet' >> messages
expect_exit 0 "$PROGRAM" check rules messages
expect_text out 'pl: ready'

expect_exit 2 "$PROGRAM" say missing messages pl coins 1
expect_text err 'no such file or folder'

expect_exit 0 "$PROGRAM" --help
expect_text out usage

expect_exit 0 "$PROGRAM" export rules messages pl pl
mv out pl.po
expect_exit 0 "$PROGRAM" import rules messages pl pl.po
cmp messages out

# Lost output gives 3, whichever command printed it. Descriptor 4 is a pipe whose reader has gone.
mkfifo pipe
exec 3<> pipe 4> pipe 3<&-
for command in 'check rules messages' 'say rules messages pl coins 1' --help 'say --help' \
    'export rules messages pl pl' 'import rules messages pl pl.po'; do
  for destination in '>&4' '> /dev/full' '>&-'; do
    expect_exit 3 sh -c "\"\$PROGRAM\" $command $destination"
    expect_text err 'the output is incomplete'
  done
done
