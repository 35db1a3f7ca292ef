#!/bin/sh
# The built program, $PROGRAM, starts and explains itself.
set -eu

"$PROGRAM" --help > out
grep -q usage out
