#!/bin/sh
# The built program, $PROGRAM, explains itself, and runs README.md's example as it's shown.
set -eu

"$PROGRAM" --help > out
grep -q usage out

readme=$(dirname "$0")/../README.md
"$PROGRAM" compile "$(dirname "$0")/../examples/case.txt" -o fan.bin
"$PROGRAM" decode fan.bin > listing
sed -n '/^    sensor  from/,/^$/s/^    //p' "$readme" | cmp - listing
