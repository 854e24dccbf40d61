#!/bin/sh
# Runs the built program, $PROGRAM, on 100,000 pages and 200,000 searches. It runs in an empty folder.
set -eu

# This fails unless the program exits with 0, which it doesn't after a mismatch.
"$(dirname "$0")/../bench/load.py" "$PROGRAM" .

[ "$(grep -c '^{"results":' replies.jsonl)" = 200000 ] || { echo "some replies are missing"; exit 1; }
[ "$(grep -c '"full_scan":' replies.jsonl)" = 100 ] || { echo "some full scans are missing"; exit 1; }
