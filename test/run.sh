#!/bin/sh
# Runs the demos through the built program, from a file and from a pipe.
set -e
demo=$(dirname "$0")/../demo

"$PROGRAM" "$demo/policy.json" "$demo/day.jsonl" > out
diff "$demo/day.txt" out

cat "$demo/day.jsonl" | "$PROGRAM" "$demo/policy.json" > out
diff "$demo/day.txt" out

"$PROGRAM" "$demo/policy.json" "$demo/correction.jsonl" > out
diff "$demo/correction.txt" out
