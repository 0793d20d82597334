#!/bin/sh
# Adds the library to a new project, as a user would, and runs README's example there.
# demo/credits.stet has to be the same program.
set -eu

library="$PWD"
scratch="$(mktemp -d)"
trap 'rm -r -f "$scratch"' EXIT

stet new "$scratch/billing" tool empty
cd "$scratch/billing"
stet add "$library" leasing/fleet
sed -n '/^```stet$/,/^```$/p' "$library/README.md" | grep -v '^```' > src/main.stet
sed '1d; s#^import fleet$#import leasing/fleet#' "$library/demo/credits.stet" | diff - src/main.stet
cp "$library/demo/records.json" src/
stet run > credits
printf 'Acme 5.00\nBirch 13.50\n' | diff - credits
