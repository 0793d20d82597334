#!/bin/sh
# Runs the built program, $PROGRAM, on the demo.
set -eu

demo="$PWD/demo"
scratch="$(mktemp -d)"
trap 'rm -r -f "$scratch"' EXIT

cd "$scratch"
"$PROGRAM" "$demo/records.json" --detail > out
diff "$demo/detail.txt" out
"$PROGRAM" - --detail < "$demo/records.json" | diff out -

# These are the rows that README.md shows.
"$PROGRAM" "$demo/terms.json" --detail | grep color > out
diff - out <<ROWS
north  color  2026-01-01        0        100    20        0       80      0    0.00
north  color  2026-02-01       80        100    30       50      100      0    0.00
north  color  2026-03-01      100        220   400        0        0     80    9.60
ROWS

"$PROGRAM" "$demo/collection.json" --detail | grep '^north  color' > out
diff - out <<ROWS
north  color  2026-01-01        0        100   360        0        0    260   26.00
north  color  2026-02-01        0        100   250        0        0    150   15.00
north  color  2026-03-01        0        100   100        0        0      0    0.00
ROWS
