#!/bin/sh
# Runs the built program, $PROGRAM, on the demo.
set -eu

demo="$(dirname "$0")/../demo"
"$PROGRAM" "$demo/records.json" > out
grep -qF '"credit":13.50' out
"$PROGRAM" - < "$demo/records.json" | diff out -
