#!/bin/sh
# Tests the output and exit codes of the built program, $PROGRAM. It runs in an empty folder.
set -eu

# Runs a command, saves what it prints in the files out and err, and checks its exit code.
expect_exit() {
  expected_code=$1
  shift
  code=0
  "$@" > out 2> err || code=$?
  if [ "$code" != "$expected_code" ]; then
    echo "$*: expected exit code $expected_code, but got $code: $(cat err)"
    exit 1
  fi
}

expect_text() {
  grep -qF -- "$2" "$1" || { echo "expected '$2' in $1, but got: $(cat "$1")"; exit 1; }
}

printf 'çay,simit\nsimit,çay,çay\nekmek\n' > in
printf 'product\tcompanion\ttogether\tlift\nsimit\tçay\t2\t1.50\nçay\tsimit\t2\t1.50\n' > expected
expect_exit 0 "$PROGRAM" in --min-count 2
diff expected out

expect_exit 2 "$PROGRAM" missing
expect_text err 'no such file or folder'

mkdir folder
expect_exit 2 "$PROGRAM" folder
expect_text err "it's a folder"

mkfifo pipe
expect_exit 2 "$PROGRAM" pipe
expect_text err 'has to be a file'

# The list of products is read just once, so it may be a pipe.
expect_exit 0 sh -c 'printf "çay\nsimit\n" | "$PROGRAM" in --min-count 2 --products /dev/stdin'
diff expected out

expect_exit 2 "$PROGRAM" in --products folder
expect_text err "folder: it's a folder"

# Its size is given as 0, although it has text.
if [ -r /proc/version ]; then
  expect_exit 2 "$PROGRAM" /proc/version
  expect_text err 'has to be a file'
fi

if [ -w /dev/full ]; then
  expect_exit 3 sh -c '"$PROGRAM" in > /dev/full'
  expect_text err 'the output is incomplete'
fi

expect_exit 0 "$PROGRAM" --help
expect_text out usage

# An offer that isn't UTF-8 matches neither U+FFFD nor U+10FEFF, which may stand in for its byte.
printf 'a,b,\357\277\275,\364\217\273\277\nc\n' > odd_names
"$PROGRAM" odd_names -c 1 --lift-above 9 --offer "$(printf '\377')" > offered
[ "$(wc -l < offered)" -eq 1 ]
"$PROGRAM" odd_names -c 1 --lift-above 9 --offer "$(printf '\364\217\273\277')" > offered
[ "$(wc -l < offered)" -eq 4 ]
