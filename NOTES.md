# Notes

## Open questions
- **Is a test that calls real code, but has no check at all, hollow?** It can still fail if that
  code raises, and the check may be inside what it calls. It's graded uncertain.
- **Is a hidden test hollow even if its checks are good?** They never run, so they aren't
  reachable. It's graded hollow, and so is a test that's always skipped.
- **Is `assert x == x` a check on a real result, when x is one?** It could fail for a NaN or a broken
  `__eq__`, but the spec names self-comparison as a fault. It's graded hollow.

## Rules that must always hold
1. A test with a reachable, uncaught check on a real result is never called hollow.
2. Expecting an exception counts as a check.
3. Every test gets exactly one grade, including one hidden by a later test of the same name.
4. A test whose checks are all unreachable, swallowed, self-comparing, constant or repeats of a
   mock's script is never called effective.
5. Every grade comes with evidence that points to a line.
6. The tests are only read. None is run or changed, and a file that can't be read is reported.
