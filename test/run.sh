#!/bin/sh
# Runs the built program, $PROGRAM, on the demo.
set -eu

demo="$(dirname "$0")/../demo"
"$PROGRAM" "$demo/records.json" --detail > out
diff "$demo/detail.txt" out
"$PROGRAM" - --detail < "$demo/records.json" | diff out -
