#!/bin/sh
# Tests the output and exit codes of the built program, $PROGRAM. It runs in an empty folder.
set -eu

# Runs a command, saves what it prints in the files out and err, and checks its exit code.
expect_exit() {
  expected_code=$1
  shift
  code=0
  "$@" > out 2> err || code=$?
  if [ "$code" != "$expected_code" ]; then
    echo "$*: expected exit code $expected_code, but got $code: $(cat err)"
    exit 1
  fi
}

expect_text() {
  grep -qF -- "$2" "$1" || { echo "expected '$2' in $1, but got: $(cat "$1")"; exit 1; }
}

printf 'hour 1\n0.25 3\n' > rain
printf 'hour 1\n0.5 0\n' > snow
expect_exit 0 "$PROGRAM" rain snow --bits 4 --max-error 0 --out packed
expect_text packed 'hour 1 step 0.25'

expect_exit 1 "$PROGRAM" rain snow --bits 3 --max-error 0 --out refused
expect_text err 'nothing was written'
test ! -e refused

expect_exit 2 "$PROGRAM" rain missing --bits 4 --max-error 0 --out refused
expect_text err 'no such file or folder'

ln -s rain link
expect_exit 2 "$PROGRAM" rain snow --bits 4 --max-error 0 --out link
expect_text err 'one of the inputs'

echo yesterday > log
expect_exit 2 sh -c '"$PROGRAM" rain snow --bits 4 --max-error 0 --out log >> log'
expect_text err 'standard output'
test "$(cat log)" = yesterday

expect_exit 0 "$PROGRAM" amounts packed
expect_text out '0.75 3'

cat packed | expect_exit 0 "$PROGRAM" amounts /dev/stdin
expect_text out '0.75 3'

printf %s "$(cat packed)" | expect_exit 2 "$PROGRAM" amounts /dev/stdin
expect_text err 'line 12: it has no newline'

for options in '' '--rain rain --snow snow' --help; do
  expect_exit 3 sh -c '"$PROGRAM" amounts packed $1 > /dev/full' sh "$options"
done

expect_exit 0 "$PROGRAM" --help
expect_text out usage
