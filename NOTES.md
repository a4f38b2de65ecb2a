# Notes

## Open questions
None.

README.md lists the known cases where rules 1, 3 and 4 aren't kept.

## Rules that must always hold
1. A test with a reachable, uncaught check on a real result is never called hollow, whichever
   standard calls the result went through, and even if only one item of a loop or a table reaches it.
2. Expecting an exception counts as a check.
3. Every test that isn't excluded gets exactly one grade, including one hidden by a later test of the
   same name, and one that unittest runs from outside the test files.
4. A test whose checks are all unreachable, swallowed, self-comparing, constant or repeats of a
   mock's script is never called effective. That includes repeats through the standard library, a real
   object's attribute or a replaced method, a message in place of a condition, and reading back the
   test's own step.
5. Every grade comes with evidence that points to a line.
6. The tests are only read. None is run or changed, and a file that can't be read is reported.
7. A hollow test that's new, or has changed since it was signed off, fails every run that doesn't exclude
   it, until it is signed off.
8. Sign-offs never change a grade or the totals.
9. No sign-off is lost unless it has lapsed. The file of sign-offs is the only one that's ever changed,
   and only by `--sign` or `--prune`. A refusal, a failed save or a run that misses tests leaves it whole.
10. An excluded test is never listed, counted or signed off, and the sign-offs of excluded files never lapse.
11. `--exclude` never changes another test's grade. Without it, nothing is excluded.

## Other rules
- A test that calls real code, but has no check at all, is uncertain.
- A hidden test is hollow even if its checks are good, and so is a test that's always skipped.
- A test is hidden if every way through its file takes its name or its class's, by a definition, an
  assignment, an import or the like. It's uncertain if it may have been kept first, if only an
  exception or constants could leave it its name, or if a later `import *` may take it. A variable that's
  only ever given one constant counts as a constant. Any other branch is taken to go both ways.
- `assert x == x` and `assert x in [x]` are hollow, even when x is a real result. A check on
  `x != x` is effective, since that's how a test looks for NaN.
- `assert abs(x - x) < 0.01` and `assert all(a == a for a in xs)` are hollow too. They're uncertain if
  the tolerance is real, or if real code has run since the difference or the list was made.
- An f-string with any fixed text is always true, so `assert f"got {x}"` is hollow, as
  `assert (x == 2, "why")` is. Any other weak check on a real result is effective.
- Expecting an exception that the test or its mock raises, with no real code involved, is hollow.
- Each part of a list, a tuple, a dict or a `SimpleNamespace` that's written out is as real as it is itself,
  in a script or anywhere else. So is each column of a table or a loop's rows. Their length is a constant, unless
  real keys, other than a dict's members of enums, may turn out to be equal.
- That holds through up to six copies, sums, `enumerate`s, `zip`s, `reversed`s and views of a dict.
- The length and the constants are uncertain if another test could have changed them, or if they're in a
  mock's answer that has a real item, and real code has had the mock or the answer. Any other list that real
  code was given is a real result.
- A mock's list of side effects that has a real item gives its items in turn, while it's sure how far it's got.
- Comparing a mock's answer with its script written again is uncertain. So is comparing it with `None`, if
  the script calls a class or names an enum's member.
- When a real object was given a mock, and a method that's scripted on that mock is called on one of
  the object's attributes, a check on the answer is uncertain. The object's own methods stay real.
- An object is given a mock by the call that returns it, by a call of its method, or by an assignment.
- If the test scripted the very path that it calls, as by `s.repo.find.return_value = 7`, the check is
  hollow. It's uncertain if real code has run since, or if the path may be a real function's, as in
  `bank.fee.return_value = 7`.
- A scripted method of `Mock(wraps=Ledger())` is a mock's answer, and its other methods are real.
- A lambda or a test's own `def` that a patch puts in a method's place is followed like any function in
  the test, so it's real only if it answers from `self` or something else real. A check on it is
  uncertain if it was assigned and real code has run since, if it came by `monkeypatch.context()`, or
  if it's a function beside the tests that names nothing.
- A hand-written fake's answer is real only if real code has had the fake, or if the fake is given a
  real argument and names that parameter in its body.
- Until real code has run, a check is uncertain if it reads back a constant that `monkeypatch.setenv`,
  `monkeypatch.setitem` or `patch.dict` put in, or looks at a mock's calls after `reset_mock()`. Reading
  a module's variable doesn't count as running it, and nor does another patch.
- In a folder, the test files are `test*.py`, `*_test.py` and `*_tests.py`. A file that's named on the
  command line is one whatever it's called. A file that's named twice is graded once.
- Hidden folders, `site-packages`, `node_modules` and links to folders aren't searched. A link to a file
  outside the folder is reported as unreadable.
- A folder's other Python files are read for helpers, fixtures and base classes. One that can't be
  parsed is reported, but doesn't change the exit code.
- A test is a `def` in a module or a class whose name starts with `test`, unless it's a fixture or a
  property. A test in another file is listed if some other file names its class as a base, or if a test
  file's class that a runner may collect inherits that class, at any depth and under any name. It's
  listed even if a subclass overrides it.
- So are the tests, own or inherited, of a `TestCase` that an `__init__.py` defines at its top level, or that
  an `__init__.py` or a test file has imported and still has a name for. `import *` goes by `__all__`.
  There, a base that wasn't read is a `TestCase` only if its name ends with that.
- `runTest` is a test if such a class, or a test file's `TestCase`, has it and no `def` of any other test.
- A runner may collect a `TestCase`, a class whose name starts with `Test`, one with `__test__`, and one
  with a base that the tests name, and that's neither read nor standard.
- An inherited test is listed once, where it's defined, with the grade of its best subclass in that file.
  A class that loses its name doesn't count, so the test is uncertain if no subclass is left to run it.
- A test that would be hollow is uncertain if a subclass in another file may check a real result in a
  teardown method, or after the `yield` of a fixture. Otherwise each test is judged by itself.
- A mark, a fixture, a setup or a teardown that's only there on some ways through its file counts on those
  alone, and the test gets the grade of its best way. Only the ways that define the test count. It's at best
  uncertain if it works only on a way that constants may rule out. Separate conditions are taken to go both
  ways, even if they're opposites.
- Up to 128 such ways are followed. A test that has more, and is effective on none of those, is uncertain.
- `pytestmark` may be built up by `append`, `extend`, `insert`, `+` and `+=`. `pop` and `remove` are taken
  to empty it.
- Setup follows pytest's order, with wider scopes first. Within a scope come the autouse fixtures of each
  `conftest.py`, outermost first, then `setup_module` or `setup_function`, the file's, `setUpClass` or
  `setup_method`, the class's, those in `usefixtures`, and the test's parameters. A fixture follows those that
  it asks for. `setUp` comes last, and then the patches that decorate the test are started.
- Autouse fixtures go by the name of their `def`, and one that comes by `import *` is the importing file's.
  A scope that isn't written out is taken to be the widest, and a fixture that wasn't read has the narrowest.
- Python's common builtins, `Decimal`, `Fraction`, dates, `math`'s constants and `re`'s flags aren't
  real code, and nor are the plain calls that README.md lists. Any other import is, unless it's named
  like a helper module.
- What the rest of the standard library makes from constants, such as `Path("a")` or `os.sep`, is
  real by itself, but uncertain together with a mock's answer. It's real in both cases once real code
  has been given it, or if it may have been read from a file or the like after real code ran.
- `os.environ`, `sys.argv`, `sys.modules` and `sys.path` are real, apart from what the test has just put
  in. `subprocess`, `importlib` and the like count as running the project's code.
- A mock counts as a mock's answer when a standard call is given it. The library may keep it, as it
  does a log handler, so its record of calls is real once real code runs, and uncertain until then.
- A name that `import *` may take from either the standard library or the project is uncertain when
  it's given a mock's answer and nothing real. Otherwise it's real, even if it's given the mock itself.
- A module of the project's with a standard name, such as `statistics.py`, is real code if it was
  read, and is beside or above the test and outside any package.
- An event loop is one that came from `asyncio` or `uvloop`. One from a fixture that wasn't read is
  untraced, as is the result of a test's own coroutine that isn't awaited or run where it's made.
- A check inside such a coroutine is uncertain, as is one in a generator expression that isn't gone
  through where it's made. A check on the coroutine or the generator itself is hollow.
- A function that a standard call is given is real if it's beside the tests, or names anything real.
  Any other function of the test's own is untraced.
- A function beside the tests may be the code under test, so its result counts as real. The test
  class's methods, fixtures, and functions inside a test are part of the test.
- A constant that real code chose, by a branch or by raising, is a real result once the ways have
  met. So is a list that real code was given, and the record of calls of a mock that it could reach.
- These are at best uncertain: an expected failure, a generator test, an async test in a plain
  `TestCase`, a class that no runner seems to collect, a test whose only working check is in shared setup
  or teardown, and one that constants, an empty table, `__test__` or the end of its file may skip.
- These checks are uncertain: comparing two runs of the same real call or two sides that are written
  alike, the answer of a hand-written fake, a fixture or base class that wasn't read, and a check that
  always fails. So is one on a name that a patch may have replaced, where its start, its target or its
  end isn't known, and one on constants whose tolerance or pattern is real.
- A check is at best uncertain if its handler may leave before raising it again, or if it's inside a
  context whose `__exit__` was read and may return something true. So is an expectation that comes from
  a table or a choice, or that the test's own failure would meet.
- A check is at best uncertain if nothing seems to lead to it: it's in a handler that nothing raises
  for, or in a loop that nothing was seen to fill, or after a check that always fails, or after a
  loop, a `with` or a `match` that always leaves.
- Few conditions on constants are worked out. A check that depends on any other, such as
  `if 1 + 1 == 3`, is at best uncertain, unless a loop or a table of parameters varies the constants.
  So is a check on a value that's real only on such a way. `__name__` and `TYPE_CHECKING` are constants.
- Where a loop's or a table's items are constants, or rows of them, a condition is worked out if it
  tests an item's truth, or compares it with constants by `==`, `!=`, `<`, `<=`, `>`, `>=`, `is`,
  `is not`, `in` or `not in`, also under `and`, `or` and `not`. A check that no item reaches is
  unreachable, one that every item makes true is hollow, and no item comes after one that's sure to leave
  the loop. Any other condition on an item goes both ways.
- Such a check is uncertain if the items are in a list that another test, or another run of this one,
  could change. A file's own list can't be changed if the file only ever reads it.
- An item that's a constant stays one, even once real code has been given it.
- A test isn't called hollow if it has an unknown decorator, gives real code a function that holds a
  check, or calls something that sounds like a check, such as `verify_ledger()` or `expect(x).to_be(2)`.
  Nor is it if it relies on a class of its own that a real base, metaclass or decorator may have kept.
- Helpers are followed 16 deep, without recursion, and for 5,000 calls and loop passes in a test.
  What might be a check beyond that keeps the test from being called hollow.
- `--test` has to be spelled as this run's heading spells it, so `./a.py:3` doesn't name `a.py:3`.
- A test's own text is the whole lines from its first decorator to the end of its last statement, with
  the comments and blank lines among them. Its class's decorators aren't part of it.
- The lines that the evidence quotes count whole, with their indentation, and in their order.
- Of two tests that are exactly alike, the earlier is covered first, whichever `--test` names.
- Of two sign-offs that fit the same test, the earlier in the file covers it. Saving keeps their order.
- Links are resolved before a path is made relative, both the test's and that of the file of sign-offs.
  A path is saved as a JSON string if it has a control character, or starts with `"` or a byte-order mark.
- A file is gone if nothing has its name, or a folder does. One that's there but wasn't read isn't gone,
  and nor is one whose folder can't be searched. If the disk fails while that's found out, the run is refused.
- A line is malformed unless it's UTF-8, and has five fields that aren't empty, the grade `hollow` or
  `uncertain`, and a reason that `--sign` would take. A stamp that fits no test is no mistake.
- The file of sign-offs is a Python file if its name, or that of what it links to, ends in `.py`, `.pyi`
  or `.pyw` in any case, or if it's also a PATH or was parsed. A pipe, a device or a broken link is refused too.
- `--sign` makes the file even if there's nothing to sign, but doesn't make its folder. Runs that save the
  same file at once take turns.
- Excluded files are still read for helpers, fixtures and base classes. One that can't be read or parsed
  is still reported, as is an excluded folder that can't be searched, or a named file that's missing there.
- `--exclude` goes by where a file really is, once the links to folders on the way to it are resolved. A
  name that's itself a link is excluded if either it or what it leads to is.
- A link in an excluded folder doesn't exclude the file that it leads to. If the run also finds that file by
  a name that isn't excluded, its tests are listed under that name.
- A broken link exists, so it can be excluded. If the disk fails while it's found out what's excluded, the
  run is refused.
