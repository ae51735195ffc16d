#!/bin/sh
# Runs the built program, $PROGRAM, on the files in example/.
set -eu
example=$(dirname "$0")/../example

"$PROGRAM" "$example/old.jsonl" "$example/new.jsonl" --manual "$example/manual.txt" > out
diff "$example/report.txt" out

blog=$example/blog
"$PROGRAM" "$blog/old.csv" "$blog/new.csv" --manual "$blog/manual.txt" > out
diff "$blog/report.txt" out
