#!/bin/sh
# Tests the output and exit codes of the built program, $PROGRAM. It runs in an empty folder.
set -eu

# Runs a command, saves what it prints in the files out and err, and checks its exit code.
expect_exit() {
  expected_code=$1
  shift
  code=0
  "$@" > out 2> err || code=$?
  if [ "$code" != "$expected_code" ]; then
    echo "$*: expected exit code $expected_code, but got $code: $(cat err)"
    exit 1
  fi
}

expect_text() {
  grep -qF -- "$2" "$1" || { echo "expected '$2' in $1, but got: $(cat "$1")"; exit 1; }
}

printf 'the Old lot; thence N 4O* E to a stake; thence S 95* W' > deed.txt
expect_exit 0 "$PROGRAM" scan deed.txt
expect_text out 'deed.txt,20,7,bearing,'
expect_text err 'deed.txt: byte 47: bearing out of range: S 95* W'

# A warning is the only sign of a refused call, so losing one is losing output.
expect_exit 3 sh -c '"$PROGRAM" scan deed.txt 2> /dev/full'

expect_exit 0 "$PROGRAM" bench deed.txt deed.txt
expect_text out 'The scanners agree on 2 calls in 108 bytes.'
grep -Eq '^hand +[0-9.]+ +[0-9.]+ +[0-9.]+%$' out
grep -Eq '^table +[0-9.]+ +[0-9.]+ +[0-9.]+%$' out

expect_exit 2 "$PROGRAM" scan missing
expect_text err 'no such file or folder'

# A stream is refused at its start, even if that comes a byte at a time and the stream never ends.
expect_exit 2 sh -c '{ printf "\376"; sleep 0.2; printf "\377"; yes; } | timeout 20 "$PROGRAM" scan'
expect_text err UTF-16

expect_exit 0 "$PROGRAM" --help
expect_text out usage
