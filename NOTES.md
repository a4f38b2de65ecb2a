# Notes

## Open questions
Should bases be searched in exactly Python's order? A class that names a base again can now break rules 1, 3 and 4.
That was found during a ticket that allowed no answer to change, so it's only given as a limit.

README.md lists the known cases where rules 1, 3 and 4 aren't kept.

## Rules that must always hold
1. A test with a reachable, uncaught check on a real result is never called hollow, whichever
   standard calls the result went through, and even if only one item of a loop or a table reaches it.
2. Expecting an exception counts as a check.
3. Every test that isn't excluded gets exactly one grade, including one hidden by a later test of the
   same name, and one that unittest runs from outside the test files.
4. A test whose checks are all unreachable, swallowed, self-comparing, constant or repeats of a
   mock's script is never called effective. That includes repeats through the standard library, a real
   object's attribute or a replaced method, a message in place of a condition, and reading back the
   test's own step.
5. Every grade comes with evidence that points to a line.
6. The tests are only read. None is run or changed, and a file that can't be read is reported.
7. A hollow test that's new, or has changed since it was signed off, fails every run that doesn't exclude
   it, until it is signed off.
8. Sign-offs never change a grade or the totals.
9. No sign-off is lost unless it has lapsed. The file of sign-offs is the only one that's ever changed,
   and only by `--sign` or `--prune`. A refusal, a failed save or a run that misses tests leaves it whole.
10. An excluded test is never listed, counted or signed off, and the sign-offs of excluded files never lapse.
11. `--exclude` never changes another test's grade. Without it, nothing is excluded.

## Other rules

### Which files are read
- In a folder, the test files are `test*.py`, `*_test.py` and `*_tests.py`. A file that's named on the
  command line is one whatever it's called, and is graded once however often it's named. Other Python files are
  read for helpers, fixtures and base classes, and don't change the exit code if they can't be parsed.
- Hidden folders, `site-packages` and `node_modules` aren't searched. A link to a file outside the folder is
  reported as unreadable.

### Which tests are listed
- A test is a `def` in a module or a class whose name starts with `test`, unless it's a fixture or a property.
  `runTest` is one too, in a `TestCase` that has no `def` of any other test.
- A runner may collect a `TestCase`, a class whose name starts with `Test`, one with `__test__`, and one
  with a base that the tests name, and that's neither read nor standard.
- Outside the test files, a class's tests are listed if some other file names it as a base, or if it's a
  collected class or an ancestor of one, at any depth and under any name. The collected classes are those of the
  test files that a runner may collect, and each `TestCase` that an `__init__.py` defines at its top level, or that
  an `__init__.py` or a test file has imported and still has a name for. `import *` goes by `__all__`.
- An inherited test is listed once, where it's defined, even if a subclass overrides it. It gets the grade of its
  best subclass in that file that keeps its name, and is uncertain if none is left. If it would be hollow, it's
  uncertain when a subclass in another file may check a real result in a teardown method or after a fixture's `yield`.
- `--test` has to be spelled as this run's heading spells it, so `./a.py:3` doesn't name `a.py:3`. One that
  names no test, or an excluded one, is refused.

### Whether a test runs
- A test is hidden if every way through its file takes its name or its class's, by a definition, an
  assignment, an import or the like. It's uncertain if it may have been kept first, if only an
  exception or constants could leave it its name, or if a later `import *` may take it. A variable that's
  only ever given one constant counts as a constant. Any other branch is taken to go both ways.
- These are at best uncertain: an expected failure, a generator test, an async test in a plain
  `TestCase`, a class that no runner seems to collect, a test whose only working check is in shared setup
  or teardown, and one that constants, an empty table, `__test__` or the end of its file may skip.
- A mark, a fixture, a setup or a teardown that's only there on some ways through its file counts on those
  alone, and the test gets the grade of the best way that defines it. It's uncertain if it works only on a way that
  constants may rule out, or if it has more than 128 ways and is effective on none of the first 128.
- `pytestmark` may be built up by `append`, `extend`, `insert`, `+` and `+=`. `pop` and `remove` are taken
  to empty it.
- Setup follows pytest's order, with wider scopes first. Within a scope come the autouse fixtures of each
  `conftest.py`, outermost first, then `setup_module` or `setup_function`, the file's, `setUpClass` or
  `setup_method`, the class's, those in `usefixtures`, and the test's parameters. `setUp` comes last, and then
  the patches that decorate the test are started. A fixture follows those that it asks for. An autouse one goes by
  the name of its `def`, and is the importing file's if it comes by `import *`. A scope that isn't written out is
  taken to be the widest, and a fixture that wasn't read has the narrowest.

### Checks
- A test that calls real code, but has no check at all, is uncertain. Expecting an exception that the test or its
  mock raises, with no real code involved, is hollow.
- `assert x == x`, `assert x in [x]`, `assert abs(x - x) < 0.01` and `assert all(a == a for a in xs)` are hollow,
  even when x is real. The last two are uncertain if the tolerance is real, or if real code has run since the
  difference or the list was made. A check on `x != x` is effective, since that's how a test looks for NaN.
- A check on something that's always true is hollow. That covers an f-string with any fixed text, a tuple such as
  `(x == 2, "why")`, and a coroutine or a generator itself.
- These checks are uncertain: comparing two runs of the same real call or two sides that are written
  alike, one on a fixture or base class that wasn't read, one on constants whose tolerance or pattern is real,
  and one that always fails.
- A check is at best uncertain if its handler may leave before raising it again, or if it's inside a
  context whose `__exit__` was read and may return something true. So is an expectation that comes from
  a table or a choice, or that the test's own failure would meet.
- A check is at best uncertain if nothing seems to lead to it. It may be in a handler that nothing raises
  for, in a loop that nothing was seen to fill, or in a coroutine or a generator expression that isn't run where
  it's made. Or it may be after a check that always fails, or a loop, a `with` or a `match` that always leaves.
- A test isn't called hollow if it has an unknown decorator, gives real code a function that holds a
  check, or calls something that sounds like a check, such as `verify_ledger()` or `expect(x).to_be(2)`.
  Nor is it if it relies on a class of its own that a real base, metaclass or decorator may have kept.
- Helpers are followed 16 deep, without recursion, and for 5,000 calls and loop passes in a test.
  What might be a check beyond that keeps the test from being called hollow.

### Conditions
- Few conditions on constants are worked out. A check that depends on any other, such as
  `if 1 + 1 == 3`, is at best uncertain, unless a loop or a table of parameters varies the constants.
  So is a check on a value that's real only on such a way. `__name__` and `TYPE_CHECKING` are constants.
- Where a loop's or a table's items are constants, or rows of them, a condition is worked out if it
  tests an item's truth, or compares it with constants by `==`, `!=`, `<`, `<=`, `>`, `>=`, `is`,
  `is not`, `in` or `not in`, also under `and`, `or` and `not`. A check that no item reaches is
  unreachable, one that every item makes true is hollow, and no item comes after one that's sure to leave
  the loop. A constant item stays one, even once real code has been given it.
- Such a check is uncertain if the items are in a list that another test, or another run of this one,
  could change. A file's own list can't be changed if the file only ever reads it.

### What's real
- Any import is real code, unless it's named like a helper module or is the standard library's. A module of
  the project's with a standard name, such as `statistics.py`, is real if it was read, and is beside or above the
  test and outside any package.
- A function beside the tests may be the code under test, so its result counts as real. The test
  class's methods, fixtures, and functions inside a test are part of the test.
- A constant that real code chose, by a branch or by raising, is a real result once the ways have
  met. So is a list that real code was given, and the record of calls of a mock that it could reach.
- Each part of a list, a tuple, a dict or a `SimpleNamespace` that's written out is as real as it is itself, and so
  is each column of a table or a loop's rows. Their length is a constant, unless real keys, other than a dict's
  members of enums, may turn out to be equal. That holds through up to six copies, sums, `enumerate`s, `zip`s,
  `reversed`s and views of a dict. The length and the constants are uncertain if another test could have changed
  them, or if they're in a mock's answer that has a real item, and real code has had the mock or the answer.

### The standard library
- Python's common builtins, `Decimal`, `Fraction`, dates, `math`'s constants and `re`'s flags aren't real code.
- The plain calls add nothing real, however they're imported. They're `asyncio.run`, an event loop's
  `run_until_complete`, `json.loads`, `json.dumps`, `copy.copy`, `copy.deepcopy`, `getattr`, `iter`, `next`,
  `re.match`, `re.search`, `re.fullmatch` and the functions of `math`. A check on their result is hollow if they were
  given only mocks' answers and constants, real if they were given anything real, and otherwise uncertain.
- Any other standard call counts as real code, and what it makes from constants, such as `Path("a")` or `os.sep`,
  is real. But together with a mock's answer and nothing else real it's uncertain, and so is what the library
  reads after it may have saved such an answer. It's real again once real code has been given it, or if it may have
  been read from a file or the like after real code ran.
- A function that a standard call is given is real if it's beside the tests or names anything real, and is
  otherwise untraced. A mock that it's given counts as a mock's answer. The library may keep that, as it does a log
  handler, so its record of calls is real once real code runs, and uncertain until then.
- `os.environ`, `sys.argv`, `sys.modules` and `sys.path` are real. `subprocess`, `importlib` and the like count as
  running the project's code.
- A name that `import *` may take from either the standard library or the project is uncertain when
  it's given a mock's answer and nothing real. Otherwise it's real, even if it's given the mock itself.
- Running a coroutine counts as awaiting it. An event loop is one that came from `asyncio` or `uvloop`. One from
  a fixture that wasn't read is untraced, as is the result of a test's own coroutine that isn't awaited or run where
  it's made.

### Mocks and other stand-ins
- A mock's list of side effects that has a real item gives its items in turn, while it's sure how far it's got.
- Comparing a mock's answer with its script written again is uncertain. So is comparing it with `None`, if
  the script calls a class or names an enum's member.
- A real object is given a mock by the call that returns it, by a call of its method, or by an assignment. When a
  method that's scripted on that mock is then called on one of the object's attributes, a check on the answer is
  uncertain. It's hollow if the test scripted that very path, as by `s.repo.find.return_value = 7`, unless real code
  has run since, or the path may be a real function's, as in `bank.fee.return_value = 7`.
- A scripted method of `Mock(wraps=Ledger())` is a mock's answer, and its other methods are real.
- A lambda or a test's own `def` that a patch puts in a method's place is followed like any function in
  the test, so it's real only if it answers from `self` or something else real. A check on it is
  uncertain if it was assigned and real code has run since, if it came by `monkeypatch.context()`, or
  if it's a function beside the tests that names nothing.
- A hand-written fake's answer is uncertain, unless real code has had the fake, or the fake is given a
  real argument and names that parameter in its body. Then it's real.
- A check is uncertain if it's on a name that a patch may have replaced, where its start, its target or its end
  isn't known.
- Until real code has run, a check is uncertain if it reads back a constant that `monkeypatch.setenv`,
  `monkeypatch.setitem` or `patch.dict` put in, or looks at a mock's calls after `reset_mock()`. Reading
  a module's variable doesn't count as running it, and nor does another patch.

### Sign-offs
- A test's text is the whole lines from its first decorator to the end of its last statement, with the comments
  and blank lines among them, but not its class's decorators. The lines that its evidence quotes count whole, with
  their indentation, and in their order. Line numbers and line endings don't count.
- Of two tests that are exactly alike, the earlier is covered first, whichever `--test` names. Of two sign-offs
  that fit the same test, the earlier in the file covers it.
- A sign-off lapses only if its file was parsed in this run, or is gone from a folder that was named. A file is
  gone if nothing has its name, or a folder does, but not if its folder can't be searched.
- `--sign` replaces any lapsed sign-off with the same path and name. It makes the file even if there's nothing to
  sign, but doesn't make its folder. Its reason can't be blank, or have a tab or other control character.
- The file is saved in order of path and name, with ties as they were, and the report is on it as saved. Runs
  that save it at once take turns. A run that can't read a test file, or finds no tests, signs and drops nothing.
- Links are resolved before a path is made relative, both the test's and that of the file of sign-offs.
  A path is saved as a JSON string if it has a control character, or starts with `"` or a byte-order mark.
- A line is malformed unless it's blank, or is UTF-8 and has five fields that aren't empty, the grade `hollow` or
  `uncertain`, and a reason that `--sign` would take. Either line ending will do, and so will a stamp that fits no test.
- The file is refused if it's malformed, can't be read or saved, or is a pipe, a device, a broken link or a Python
  file. It's a Python file if its name, or that of what it links to, ends in `.py`, `.pyi` or `.pyw` in any case, or if
  it's also a PATH or was parsed. `--sign` and `--prune` are refused without it.
- A refusal has exit code 2 and no report. A run is also refused if the disk fails while it's found out which files
  are gone or excluded.

### Excluding
- `--exclude` goes by where the file in a test's heading really is, once the links to folders on the way to it are
  resolved, even if that file was also named. A name that's itself a link is excluded if either it or what it leads
  to is. But a link in an excluded folder doesn't exclude the file that it leads to, whose tests are listed under any
  name for it that isn't excluded.
- A PATH that doesn't exist is refused. A broken link exists, so it can be excluded.
- An excluded file that can't be read or parsed doesn't stop `--sign` or `--prune`. An excluded folder that can't be
  searched, and a named file that's missing there, are reported in the same way.
- The sign-offs of excluded files aren't counted, even if the file is gone. If every test is excluded, it's a run
  with no tests.
