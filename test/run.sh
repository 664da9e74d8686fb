#!/bin/sh
# Tests the output and exit codes of the built program, $PROGRAM. It runs in an empty folder.
set -eu

# Runs a command, saves what it prints in the files out and err, and checks its exit code.
expect_exit() {
  expected_code=$1
  shift
  code=0
  "$@" > out 2> err || code=$?
  if [ "$code" != "$expected_code" ]; then
    echo "$*: expected exit code $expected_code, but got $code: $(cat err)"
    exit 1
  fi
}

expect_text() {
  grep -qF -- "$2" "$1" || { echo "expected '$2' in $1, but got: $(cat "$1")"; exit 1; }
}

cat > in <<'END'
meter Main
  reading 2026-01-01 0
  reading 2026-02-01 10
  apartment Flat 1
    reading 2026-01-01 0
    reading 2026-02-01 5
END
expect_exit 0 "$PROGRAM" in
expect_text out 'suspicious loss: 50%'

# The report or the help is lost if standard output is closed, or is on a full disk.
for argument in in --help -h; do
  expect_exit 3 sh -c '"$PROGRAM" "$1" >&-' sh "$argument"
  expect_text err 'the output is incomplete'
  if [ -c /dev/full ]; then
    expect_exit 3 sh -c '"$PROGRAM" "$1" > /dev/full' sh "$argument"
    expect_text err 'the output is incomplete'
  fi
done

# A wrong option has no output to lose.
expect_exit 2 sh -c '"$PROGRAM" --bogus >&-'

echo '    reading 2026-03-01 4' >> in
expect_exit 1 "$PROGRAM" < in
expect_text err 'line 7: the reading is lower'
test ! -s out

expect_exit 2 "$PROGRAM" missing
expect_text err 'no such file or folder'

# A folder on standard input opens, but can't be read.
expect_exit 2 "$PROGRAM" < .
test ! -s out

expect_exit 0 "$PROGRAM" --help
expect_text out usage
