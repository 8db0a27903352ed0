#!/bin/sh
# Tests the output and exit codes of the built program, $PROGRAM. It runs in an empty folder.
set -eu

# Runs a command, saves what it prints in the files out and err, and checks its exit code.
expect_exit() {
  expected_code=$1
  shift
  code=0
  "$@" > out 2> err || code=$?
  if [ "$code" != "$expected_code" ]; then
    echo "$*: expected exit code $expected_code, but got $code: $(cat err)"
    exit 1
  fi
}

expect_text() {
  grep -qF -- "$2" "$1" || { echo "expected '$2' in $1, but got: $(cat "$1")"; exit 1; }
}

printf 'event closed\nrule Files: keep until one year after closed\n' > rules
printf 'record,rule,closed\nA,Files,2024-02-29\n' > records
expect_exit 0 "$PROGRAM" rules records --today 2025-03-01
expect_text out 'A: KEEP. Disposal date: 2025-03-02.'
expect_exit 0 "$PROGRAM" rules records --today 2025-03-02
expect_text out 'A: DESTROY. Disposal date: 2025-03-02.'

# Today is the local date. These two zones never share one. Midnight may pass during the run.
for zone in EAST-14 WEST+12; do
  before=$(TZ=$zone date +%F)
  expect_exit 0 env TZ=$zone "$PROGRAM" rules records
  grep -qF "As of $before:" out || expect_text out "As of $(TZ=$zone date +%F):"
done

expect_exit 2 env TZ=Nowhere/Special "$PROGRAM" rules records
expect_text err 'Give the date with --today'

expect_exit 1 "$PROGRAM" records rules
expect_text err 'records:1: expected "event"'

expect_exit 2 "$PROGRAM" rules missing
expect_text err 'no such file or folder'
