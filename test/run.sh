#!/bin/sh
# Runs the built program, $PROGRAM, on the files in example/.
set -eu
example=$(dirname "$0")/../example

"$PROGRAM" "$example/old.jsonl" "$example/new.jsonl" --manual "$example/manual.txt" > out
diff "$example/report.txt" out
