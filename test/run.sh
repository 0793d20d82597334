#!/bin/sh
# Runs the built program, $PROGRAM, on the demo.
set -eu

demo="$PWD/demo"
scratch="$(mktemp -d)"
trap 'rm -r -f "$scratch"' EXIT

cd "$scratch"
"$PROGRAM" "$demo/records.json" --detail > out
diff "$demo/detail.txt" out
"$PROGRAM" - --detail < "$demo/records.json" | diff out -
