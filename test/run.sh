#!/bin/sh
# Tests the output and exit codes of the built program, $PROGRAM. It runs in an empty folder.
set -e
set -u

# Runs a command, saves what it prints in the files out and err, and checks its exit code.
expect_exit() {
  expected_code=$1
  shift
  code=0
  "$@" > out 2> err || code=$?
  if [ "$code" != "$expected_code" ]; then
    echo "$*: expected exit code $expected_code, but got $code: $(cat err)"
    exit 1
  fi
}

expect_text() {
  grep -qF -- "$2" "$1" || { echo "expected '$2' in $1, but got: $(cat "$1")"; exit 1; }
}

echo 'command tool' > tool
expect_exit 0 "$PROGRAM" validate tool

expect_exit 2 "$PROGRAM" validate missing
expect_text err 'no such file or folder'

expect_exit 0 "$PROGRAM" --help
expect_text out usage

# Not every system has a device that's always full.
if [ -c /dev/full ]; then
  for action in usage screen completions bash; do
    expect_exit 2 sh -c '"$PROGRAM" "$1" tool > /dev/full' sh "$action"
    expect_text err 'the disk is full'
  done
fi
