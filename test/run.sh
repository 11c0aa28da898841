#!/bin/sh
# Runs the demos through the built program, from a file and from a pipe, and then the first
# example in README.md.
set -e
demo=$(dirname "$0")/../demo

"$PROGRAM" "$demo/policy.json" "$demo/day.jsonl" > out
diff "$demo/day.txt" out

cat "$demo/day.jsonl" | "$PROGRAM" "$demo/policy.json" > out
diff "$demo/day.txt" out

"$PROGRAM" "$demo/policy.json" "$demo/correction.jsonl" > out
diff "$demo/correction.txt" out

readme_block() { sed -n "/^\`\`\`$1\$/,/^\`\`\`\$/p" "$demo/../README.md" | grep -v '^```'; }

mkdir tmp
ln -s "$PROGRAM" tmp/main
readme_block text > expected
readme_block sh | grep -v '^stet build$' | sh -e > out
diff expected out
