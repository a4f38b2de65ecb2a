#!/bin/sh
# Tries --exclude on real links and odd names. It runs $PROGRAM in an empty folder.
set -eu

# Checks a run's exit code, and the files in its headings. The rest are the program's arguments.
expect_run() {
  expected="$1: $2"
  shift 2
  code=0
  "$PROGRAM" "$@" > out 2> err || code=$?
  got="$code: $(sed -n 's/:1: hollow: test_it$//p' out | paste -s -d ' ')"
  [ "$got" = "$expected" ] || { echo "$*: expected '$expected', but got '$got': $(cat err)"; exit 1; }
}

hollow_test() { echo 'def test_it(): pass' | tee "$@" > /dev/null; }

mkdir -p tests/old vendor
hollow_test tests/test_own.py tests/old/test_old.py vendor/test_vendored.py

# A link is the same as what it leads to, whether it's excluded, named or found.
ln -s tests/old linked
ln -s old/test_old.py tests/a_test.py
for path in linked linked/ linked/test_old.py "$PWD/tests/old" tests/a_test.py; do
  expect_run 1 tests/test_own.py --exclude "$path" tests linked
done
rm tests/a_test.py

# A link in an excluded folder doesn't hide the team's own test, though it's met first.
ln -s ../test_own.py tests/old/test_link.py
expect_run 1 'tests/old/test_link.py tests/old/test_old.py' tests
expect_run 1 tests/test_own.py --exclude linked tests

# Nor does it bring in a test from elsewhere, or fail the run by leading nowhere.
ln -s ../../vendor tests/old/folder
ln -s ../../vendor/test_vendored.py tests/old/test_outside.py
ln -s nothing.py tests/old/test_broken.py
ln -s test_loop.py tests/old/test_loop.py
expect_run 1 tests/test_own.py --exclude linked tests tests/old/*

# A link that can't be followed is excluded by its own name, or by its target's.
for target in nothing.py test_link.py ../vendor/test_vendored.py; do
  ln -sf "$target" tests/test_link.py
  expect_run 2 tests/test_own.py --exclude linked tests
  expect_run 1 tests/test_own.py --exclude linked --exclude tests/test_link.py tests
done
expect_run 1 tests/test_own.py --exclude linked --exclude vendor tests
rm tests/test_link.py

# Sign-offs stay if their files are only reached by excluded links, or were moved and left a link.
mkdir tests/moved
hollow_test vendor/test_gone.py tests/test_moved.py tests/moved/test_gone.py tests/moved/test_kept.py
expect_run 0 '' --exclude linked --signoffs signed.txt --sign backlog tests vendor
test "$(wc -l < signed.txt)" = 6
cp signed.txt before.txt
rm vendor/test_gone.py tests/moved/test_gone.py
mv tests/test_moved.py tests/moved tests/old
ln -s old/test_moved.py old/moved tests
expect_run 0 '' --exclude linked --signoffs signed.txt --prune tests tests/old/folder
expect_run 0 '' --exclude linked --signoffs signed.txt --prune tests tests/old/test_outside.py
cmp before.txt signed.txt

# The file of sign-offs may be in an excluded folder.
expect_run 0 '' --exclude linked --signoffs tests/old/signed.txt --sign backlog tests
test "$(cut -f 1 tests/old/signed.txt)" = ../test_own.py

# Names that aren't UTF-8 are told apart.
one=$(printf 'odd/\376') other=$(printf 'odd/\377')
mkdir -p "$one" "$other"
hollow_test "$one/test_a.py" "$other/test_a.py"
"$PROGRAM" --exclude "$one" odd | tail -n 1 | grep -q '^1 test:'

"$PROGRAM" --help | grep -q -- '--exclude PATH'
