#!/bin/sh
# Tests the output and exit codes of the built program, $PROGRAM. It runs in an empty folder.
set -eu

# Runs a command, saves what it prints in the files out and err, and checks its exit code.
expect_exit() {
  expected_code=$1
  shift
  code=0
  "$@" > out 2> err || code=$?
  if [ "$code" != "$expected_code" ]; then
    echo "$*: expected exit code $expected_code, but got $code: $(cat err)"
    exit 1
  fi
}

expect_text() {
  grep -qF -- "$2" "$1" || { echo "expected '$2' in $1, but got: $(cat "$1")"; exit 1; }
}

pages=$(dirname "$0")/../sample/pages.jsonl

expect_exit 0 "$PROGRAM" search "$pages" partial refund --to 2.2
expect_text out 'guides/refunds   2.2      Refund a payment'
expect_text out 'Work saved'

expect_exit 0 "$PROGRAM" search "$pages" create a charge
expect_text out '#1 was removed in version 3.0.'

expect_exit 0 "$PROGRAM" search "$pages" webhook retry --current -n 1
expect_text out 'guides/webhooks  3.1'

expect_exit 2 "$PROGRAM" search missing refund
expect_text err 'no such file or folder'

# A pipe's time changes as it's written, and that's no reason to refuse it.
mkfifo fifo
{ head -n 30 "$pages"; sleep 0.2; tail -n +31 "$pages"; } > fifo &
expect_exit 0 "$PROGRAM" search fifo refund
expect_text out 'of 64 pages'

cat "$pages" | expect_exit 0 "$PROGRAM" search /dev/stdin refund
expect_text out 'of 64 pages'

# Both commands take a query just when it's UTF-8.
expect_query() {
  word=$(printf "$2")
  printf '{"query":"refund %s"}' "$word" > request
  expect_exit "$1" "$PROGRAM" batch "$pages" < request
  expect_exit "$1" "$PROGRAM" search "$pages" refund "$word"
}

# These are Latin-1, a stray byte, a character that's cut off, an overlong one, a surrogate and one
# that's too high.
for bytes in '\351' '\200' '\360\237\230' '\300\257' '\355\240\200' '\364\220\200\200'; do
  expect_query 2 "card$bytes"
  expect_text err 'UTF-8'
done

# The last of these is the character that stands for a bad byte in an argument.
for bytes in '\303\251' '\360\237\230\200' '\357\277\275' '\364\217\273\251'; do
  expect_query 0 "card$bytes"
done

# The article in --after is compared as it was typed, even if it's that character.
printf '{"article":"%b","version":"1","title":"%s","text":"card"}\n' \
  '\0364\0217\0273\0251' First '\0364\0217\0273\0252' Second > odd
expect_exit 0 "$PROGRAM" search odd card --after "$(printf '19:\364\217\273\251')" -n 1
expect_text out Second

expect_exit 2 "$PROGRAM" search odd card --after "$(printf '19:\351')"
expect_text err --after

expect_exit 0 "$PROGRAM" --help
expect_text out usage
