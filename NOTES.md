# Notes

## Open questions
- **Is a test that calls real code, but has no check at all, hollow?** It can still fail if that
  code raises, and the check may be inside what it calls. It's graded uncertain.
- **Is a hidden test hollow even if its checks are good?** They never run, so they aren't
  reachable. It's graded hollow, and so is a test that's always skipped.
- **Is `assert x == x` a check on a real result, when x is one?** It could fail for a NaN or a broken
  `__eq__`, but the spec names self-comparison as a fault. It's graded hollow.
- **Does expecting an exception count if the test or its mock raises it?** It's a check like any
  other, and with no real code involved it's graded hollow.

## Rules that must always hold
1. A test with a reachable, uncaught check on a real result is never called hollow.
2. Expecting an exception counts as a check.
3. Every test gets exactly one grade, including one hidden by a later test of the same name.
4. A test whose checks are all unreachable, swallowed, self-comparing, constant or repeats of a
   mock's script is never called effective.
5. Every grade comes with evidence that points to a line.
6. The tests are only read. None is run or changed, and a file that can't be read is reported.

## Other rules
- In a folder, the test files are `test*.py`, `*_test.py` and `*_tests.py`. A file that's named on the
  command line is one whatever it's called. A file that's named twice is graded once.
- Hidden folders, `site-packages`, `node_modules` and links to folders aren't searched.
- A folder's other Python files are read for helpers, fixtures and base classes. One that can't be
  parsed is reported, but doesn't change the exit code.
- A test is a `def` in a module or a class whose name starts with `test`, unless it's a fixture or a
  property. A test in another file is listed only if some other file inherits its class.
- An inherited test is listed once, where it's defined, with the grade of its best subclass in that file.
- Python's common builtins, `Decimal`, `Fraction` and dates aren't real code. Any other import is,
  unless it's named like a helper module.
- A function beside the tests may be the code under test, so its result counts as real. The test
  class's methods, fixtures, and functions inside a test are part of the test.
- A constant that real code chose, by a branch or by raising, is a real result. So is a list that real
  code was given, and the record of calls of a mock that it could reach.
- These are at best uncertain: an expected failure, a generator test, an async test in a plain
  `TestCase`, a class that no runner seems to collect, and a test whose only working check is in
  shared setup or teardown.
- These checks are uncertain: comparing two runs of the same real call, the answer of a hand-written
  fake, a fixture or base class that wasn't read, and a check that always fails.
- A test isn't called hollow if it has an unknown decorator, gives real code a function that holds a
  check, or calls something that sounds like a check, such as `verify_ledger()`.
- Helpers are followed 16 deep, without recursion, and for 5,000 calls and loop passes in a test.
  What might be a check beyond that keeps the test from being called hollow.
