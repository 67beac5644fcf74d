#!/bin/sh
# Tests the files and exit codes of the built program, $PROGRAM. It runs in an empty folder.
set -eu

# Runs the program, saves what it prints in the files out and err, and checks its exit code.
expect_exit() {
  expected_code=$1
  shift
  code=0
  "$PROGRAM" "$@" > out 2> err || code=$?
  if [ "$code" != "$expected_code" ]; then
    echo "expected exit code $expected_code, but got $code: $(cat err)"
    exit 1
  fi
}

# The same command makes the same page, printed or saved, and a page can be replaced.
expect_exit 0 11 --out page.svg
expect_exit 0 11 aaa cc --solve --out page.svg
expect_exit 0 11 aaa cc --solve
cmp out page.svg

# Moves that can't be read leave the last page alone.
cp page.svg before.svg
expect_exit 2 11 a+ --out page.svg
cmp before.svg page.svg

# Half a million moves are read, and played up to the first that's refused.
many=$(head -c 100000 /dev/zero | tr '\0' a)
expect_exit 1 11 "$many" "$many" "$many" "$many" "$many"
grep -qF 'Move 4 (A) is refused: A has landed.' out

# So they are with a hint, which is for the three that were accepted.
expect_exit 1 11 "$many" "$many" "$many" "$many" "$many" --hint 4 --solve
grep -qF 'Way home: CC B+C BBBBBBBBBB' out

# And with the strongest updraft.
expect_exit 1 12 "$many" "$many" "$many" "$many" "$many" --updraft 40 --hint 4 --solve
grep -qF 'Way home: CC B+C BBBBBBBB' out

# An updraft that can't be used leaves the last page alone.
for updraft in 7 41; do
  expect_exit 2 11 --updraft "$updraft" --out page.svg
  cmp before.svg page.svg
done
