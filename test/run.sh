#!/bin/sh
# Tests the output and exit codes of the built program, $PROGRAM. It runs in an empty folder.
set -eu

# Runs a command, saves what it prints in the files out and err, and checks its exit code.
expect_exit() {
  expected_code=$1
  shift
  code=0
  "$@" > out 2> err || code=$?
  if [ "$code" != "$expected_code" ]; then
    echo "$*: expected exit code $expected_code, but got $code: $(cat err)"
    exit 1
  fi
}

expect_text() {
  grep -qF -- "$2" "$1" || { echo "expected '$2' in $1, but got: $(cat "$1")"; exit 1; }
}

mkdir suite
cat > suite/test_fees.py <<'END'
from bank import fee
open("was_run", "w")

def test_fee():
    assert fee(100) == 2
END
expect_exit 0 "$PROGRAM" suite
expect_text out 'suite/test_fees.py:4: effective: test_fee'
test ! -e was_run

echo 'def test_fee(): assert True' >> suite/test_fees.py
ln -s test_fees.py suite/test_link.py
expect_exit 1 "$PROGRAM" suite
expect_text out '2 tests: 0 effective, 0 uncertain, 2 hollow'

expect_exit 2 "$PROGRAM" missing
expect_text err 'no such file or folder'

# Sign-offs hold through links, for odd names, and in another checkout.
mkdir -p work/qa work/tests
echo 'def test_it(): pass' | tee work/tests/test_a.py > "$(printf 'work/tests/test_\t\n\377.py')"
ln -s work/qa linked_qa
ln -s work/tests linked_tests
expect_exit 0 "$PROGRAM" --signoffs linked_qa/signed.txt --sign backlog linked_tests
expect_text work/qa/signed.txt ../tests/test_a.py
cp -R work checkout
ln -s checkout/qa/signed.txt linked.txt
expect_exit 0 "$PROGRAM" --signoffs linked.txt --prune checkout/tests
expect_text out 'signed off: 0 uncertain, 2 hollow; open: 0 uncertain, 0 hollow; lapsed: 0'
test -L linked.txt
diff -r work checkout

# A file that has become a link is read under another path.
mv work/tests/test_a.py work/tests/moved.py
ln -s moved.py work/tests/test_a.py
expect_exit 1 "$PROGRAM" --signoffs work/qa/signed.txt work/tests
expect_text out 'lapsed: ../tests/test_a.py: test_it: backlog'

# Nothing is saved by way of a link to a Python file, or to what isn't a file.
touch empty.py
ln -s empty.py to_python
ln -s unmade.py to_nothing
mkfifo pipe
for file in to_python to_nothing pipe /dev/null; do
  expect_exit 2 timeout 20 "$PROGRAM" --signoffs "$file" --sign backlog suite
  expect_text err "$file"
  test ! -s out
done
test ! -s empty.py
test ! -e unmade.py

expect_exit 0 "$PROGRAM" --help
expect_text out usage
