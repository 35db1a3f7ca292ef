#!/bin/sh
# Runs the built program, $PROGRAM, on real files. It starts in an empty folder.
set -eu

expect_exit() {
  expected_code=$1
  shift
  code=0
  "$PROGRAM" "$@" > out 2> err || code=$?
  if [ "$code" != "$expected_code" ]; then
    echo "$*: expected exit code $expected_code, but got $code: $(cat err)"
    exit 1
  fi
}

echo 'cpu: 30=40 50=90 80=255' > case.txt
expect_exit 0 compile case.txt -o short.bin
expect_exit 0 compile case.txt --out fan.bin
cmp short.bin fan.bin

echo 'cpu: 30=40 50=39' > falling.txt
expect_exit 1 compile falling.txt -o falling.bin
test ! -e falling.bin

ln -s case.txt link.txt
expect_exit 2 compile case.txt -o link.txt
ln case.txt hard.txt
expect_exit 2 compile case.txt -o hard.txt
grep -q '^cpu:' case.txt
grep -q '^cpu:' hard.txt

# A pipe hides where the curves came from, and a link counts as what it leads to.
cp case.txt other.txt
cat other.txt | expect_exit 2 compile /dev/stdin -o other.txt
ln -s other.txt other.bin
expect_exit 2 compile case.txt -o other.bin
grep -q "other.bin: it isn't a fan controller image" err
cmp case.txt other.txt

printf 'FAN1 cut short' > other.txt
expect_exit 0 compile case.txt -o other.bin
test -L other.bin
cmp fan.bin other.txt

expect_exit 0 --help
grep -q usage out
