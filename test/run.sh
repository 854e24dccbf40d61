#!/bin/sh
# Tests the output and exit codes of the built program, $PROGRAM. It runs in an empty folder.
set -eu

# Runs a command, saves what it prints in the files out and err, and checks its exit code.
expect_exit() {
  expected_code=$1
  shift
  code=0
  "$@" > out 2> err || code=$?
  if [ "$code" != "$expected_code" ]; then
    echo "$*: expected exit code $expected_code, but got $code: $(cat err)"
    exit 1
  fi
}

expect_text() {
  grep -qF -- "$2" "$1" || { echo "expected '$2' in $1, but got: $(cat "$1")"; exit 1; }
}

pages=$(dirname "$0")/../sample/pages.jsonl

expect_exit 0 "$PROGRAM" search "$pages" partial refund --to 2.2
expect_text out 'guides/refunds   2.2      Refund a payment'
expect_text out 'Work saved'

expect_exit 2 "$PROGRAM" search missing refund
expect_text err 'no such file or folder'

expect_exit 2 "$PROGRAM" search "$pages" "$(printf 'card\351')"
expect_text err 'UTF-8'

expect_exit 0 "$PROGRAM" --help
expect_text out usage
