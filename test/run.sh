#!/bin/sh
# Tests the output and exit codes of the built program, $PROGRAM. It runs in an empty folder.
set -eu

# Runs a command, saves what it prints in the files out and err, and checks its exit code.
expect_exit() {
  expected_code=$1
  shift
  code=0
  "$@" > out 2> err || code=$?
  if [ "$code" != "$expected_code" ]; then
    echo "$*: expected exit code $expected_code, but got $code: $(cat err)"
    exit 1
  fi
}

expect_text() {
  grep -qF -- "$2" "$1" || { echo "expected '$2' in $1, but got: $(cat "$1")"; exit 1; }
}

echo 'packed record A { id: u8, value: u32 }' > in
expect_exit 0 "$PROGRAM" --layout - < in
expect_text out 'A: 5 bytes'

echo 'entry start(a: *A at 3 mod 4) { read a[0].value }' >> in
expect_exit 0 "$PROGRAM" in
expect_text out 'in:2: safe: read a[0].value'

echo 'entry other(a: *A at 3 mod 4) { read a[*].value }' >> in
expect_exit 1 "$PROGRAM" in
expect_text out 'cause: the stride of A is 5 bytes'

expect_exit 0 "$PROGRAM" --entry start in
expect_text out '1 access: 1 safe'
expect_exit 2 "$PROGRAM" --entry "$(printf 'two\nlines')" in
expect_text err 'no entry is named two'
[ "$(wc -l < err)" = 1 ]

# Whatever it has to print, and whichever code it would have had, lost output gives 3.
if [ -w /dev/full ]; then
  for arguments in in '-p in' '--entry start in' '--layout in' --help -h '--layout in --help'; do
    expect_exit 3 sh -c '"$PROGRAM" '"$arguments"' > /dev/full'
    expect_text err 'the output is incomplete'
  done
fi

expect_exit 2 "$PROGRAM" missing
expect_text err 'no such file or folder'

expect_exit 0 "$PROGRAM" --help
expect_text out usage
expect_text out '--entry NAME'
