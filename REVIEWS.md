# Reviews

Each review describes the program at its commit. Bugs 1, 4, 5, 7, 9, 10 and 11 have since been fixed, and the tests
that unittest runs are listed. The owner settled the rest as the program stands, and README.md gives them as limits.

## 2027-01-09, at 8d367c3

I tried about 330 hand-written tests, the suites of CPython, trio, networkx and four other packages, and
files of up to 10,000 tests or 20,000 rows. I tried `--exclude` and sign-offs with links, odd names, a pipe,
broken files and four runs at once. Nothing panicked, and no sign-off was lost unless it had lapsed.

pytest isn't installed here, so the right answers for its tests come from its rules, and not from a run.
Below, `bank` is the real code, and the imports are left out.

### Bugs, worst first

Bugs 1 to 4 call a working test hollow, which SPEC.md rules out, and make the run exit 1. Bugs 5 to 8 call a
test effective that can't fail, against rule 4 of NOTES.md. README.md lists none of them as a limit.

**1. A skip that's set up under a condition makes the whole file hollow.**

```python
if sys.platform == "win32":
    pytestmark = pytest.mark.skip("not on Windows")

def test_fee():
    assert bank.fee(100) == 1
```

It should be effective, since it runs everywhere but on Windows. It's "hollow: the test is always skipped".
That happens to all four tests of trio 0.22.2's `test_highlevel_open_unix_stream.py`, and to the six of its
`test_windows_pipes.py`. These are called hollow too:

- the same mark under `except ImportError:`, under an `if` in a class, in `... if bank.OLD else []`, or
  added by `pytestmark.append` under an `if`
- a `setUp`, `setUpModule` or autouse fixture that skips, and is only defined under `if bank.OLD:`
- a fixture that patches `bank.fee` only by `autouse=bank.OFFLINE`, or by a `usefixtures` mark under an `if`

**2. A nested class doesn't get the fixtures or marks of the class around it.**

```python
@pytest.fixture
def ledger(): return Mock(**{"count.return_value": 3})

class TestReal:
    @pytest.fixture
    def ledger(self): return bank.Ledger()

    class TestCount:
        def test_count(self, ledger): assert ledger.count() == 3
```

It should be effective, since pytest gives it the real ledger. It's "hollow: only repeats a mock's answer".
It goes wrong the other way too. A nested class's test is effective when the outer class has
`@pytest.mark.skip`, or an autouse fixture that patches the very call that's checked. Both should be hollow.

**3. A `@patch` on a base class is applied to its subclass's own tests.**

```python
@patch("bank.fee", Mock(return_value=1))
class Offline(unittest.TestCase):
    def test_other(self): pass

class Live(Offline):
    def test_fee(self): self.assertEqual(bank.fee(100), 1)
```

`test_fee` should be effective: under unittest, it failed when I broke `bank.fee`. It's "hollow: only repeats
a mock's answer". Under a base class with `@patch("bank.send")`, a subclass's `test_a(self, ledger)` is hollow
too, though `ledger` is a fixture that returns a real object.

**4. A subclass's autouse fixture loses to its base's.**

```python
class TestBase:
    @pytest.fixture(autouse=True)
    def base(self): self.ledger = Mock(**{"count.return_value": 3})

class TestLive(TestBase):
    @pytest.fixture(autouse=True)
    def live(self): self.ledger = bank.Ledger()

    def test_count(self): assert self.ledger.count() == 3
```

It should be effective, or uncertain if the order is held to be unknown: `live` comes after `base`, both by
name and as written. It's "hollow: only repeats a mock's answer". So it is with both fixtures in one class.

**5. A mock's answer passes for real if it holds an enum's member or a real object.** With `gw = Mock()`:

```python
gw.get.return_value = {"status": Status.OK, "fee": 1}
assert gw.get() == {"status": Status.OK, "fee": 1}
```

It only repeats the script, so it shouldn't be effective. It's "effective: checks a real result, from
`Status.OK`". So is `gw.get().get("fee") == 1`, though `gw.get()["fee"] == 1` is hollow. So are
`len(gw.all()) == 2` for a script of `[Account(1), Account(2)]`, and `gw.find(1) is not None` for `Account(5)`.

**6. So does the test's own call of a mock, if an argument is an enum's member.**

```python
gw = Mock()
gw.pay(5, Status.OK)
gw.pay.assert_called_once_with(5, Status.OK)
```

It shouldn't be effective, since no real code has had the mock. With `"OK"` for `Status.OK`, it's hollow. It's
"effective: checks how a mock was called, which depends on `Status.OK`". So it is with `bank.EUR` or `account.id`.

**7. One real column makes every column of a table real.**

```python
@pytest.mark.parametrize("status, fee, want", [(Status.OK, 1, 1), (Status.LATE, 2, 2)])
def test_fee(status, fee, want):
    gw = Mock()
    gw.fee.return_value = fee
    assert gw.fee() == want
```

It shouldn't be effective, since it compares a script with a constant, and never uses `status`. It's
effective. So is a `for` loop over rows that each hold an `Account(1)`.

**8. `mocker.patch.multiple` isn't seen as a patch.** After
`mocker.patch.multiple("bank", fee=Mock(return_value=1))`, `assert bank.fee(100) == 1` only repeats the script.
It's effective, though it isn't with `unittest.mock`'s `patch.multiple`.

### For the owner to decide

I saw each of these. They're as README.md or NOTES.md says, but could hurt.

- **A helper that doesn't parse lets a run pass.** With a syntax error in `base.py`, the hollow test that other
  files inherit from it drops out, and the run exits 0. With one in `conftest.py`, a hollow test turns uncertain,
  and `--prune` drops its sign-off and exits 0. Only stderr says so. Should such a run be incomplete?
- **A link to a folder is passed over without a word.** With `tests/vendor` linked to `../shared/vendor`,
  `hollow tests` neither grades those tests nor says that it left them out. Should it say so?
- **`--exclude` treats such a link in two ways.** `--exclude tests tests/vendor` leaves its tests out, but
  `--exclude tests tests/vendor/test_v.py` lists them, under a heading that's below `tests`. That follows
  NOTES.md, but README.md and the ticket go by the heading. Which is wanted?
- **A sign-off outlives a gutted helper.** A smoke test stays signed off once its helper's body is just `pass`.
  Should the stamp cover the helpers that were followed?
- **The limits in "What it can't see" give wrong grades with no warning in the report.** A check after
  `sys.exit(0)`, under `if n % 2` for even items, in a loop over a used-up iterator, on a mock's answer through a
  getter or `monkeypatch.context()`, or on what the test put in `os.environ` is effective. A test is hollow though
  a subclass in another file checks a real result in `setUp`. An earlier ticket let these stand.

## 2027-01-09, at 1323640

I looked where the review above didn't: when patches start and end, the order of setup, what helpers return,
and which tests are found across files. I tried about 400 hand-written cases, 67,000 random splices of them,
22 very long or deep files, odd encodings, and sign-offs with links and a full disk. Nothing panicked, and no
long or deep file took much over 3 s.

As above, `bank` is the real code, and the imports are left out. "Confirmed" means that I ran the test under
unittest, with the real code working and then broken. pytest isn't installed, so the rest go by its rules.

### Bugs, worst first

Bug 9 leaves tests without a grade, and 10 to 13 call a working test hollow. SPEC.md rules out both. Bugs 14
to 18 call a test effective that can't fail, against rule 4 of NOTES.md. README.md lists none as a limit.

**9. A test that's inherited from a helper file can go missing, and the run passes.** Confirmed.

```python
# tests/base.py
class Common:
    def test_open(self): assert True

class Contract(Common):
    def test_fee(self): assert bank.fee(100) == 1

# tests/test_live.py
from base import Contract
class TestLive(Contract, unittest.TestCase): pass
```

unittest runs both tests, so `test_open` should be hollow, and the exit code 1. The report says "1 test:
1 effective", and the run exits 0 with no warning. A direct base's tests go missing too if it's written
`Contract[int]`, or comes through a module that has `from base import Common as Contract`.

**10. A fixture is taken to run under the test's `@patch`.**

```python
@pytest.fixture
def ledger(): return bank.Ledger()

@patch("bank.Ledger")
def test_count(mock_class, ledger): assert ledger.count() == 0
```

It should be effective: the patch starts when the test is called, and the real ledger is made before that.
It's "hollow: only repeats a mock's answer". So it is with the `@patch` on the test's class.

**11. Setup is followed in another order than pytest's.**

```python
# conftest.py
@pytest.fixture(autouse=True)
def send(mocker): return mocker.patch("bank.send")

# test_pay.py
@pytest.fixture(autouse=True)
def paid(): bank.pay(5)

def test_sent(send): send.assert_called_once()
```

It should be effective, since conftest.py's autouse fixtures run before the file's. It's "hollow: no real code
has had the chance to call this mock". Bug 4 is of this kind. These are called hollow too:

- the same test, where an autouse fixture patches and `setUp` or `setup_method` calls the real code
- a check on a module-scoped fixture that returns `bank.fee(1)`, where the test first names a plain fixture
  that patches `bank.fee`. The wider scope is set up first, so the result is real.

**12. A patch in a `contextmanager` outlasts its `with` block.** Confirmed.

```python
@contextlib.contextmanager
def offline():
    with patch("bank.fee", return_value=1): yield

def test_fee():
    with offline(): bank.run()
    assert bank.fee(100) == 1
```

It should be effective, since the patch has ended by the check. It's "hollow: only repeats a mock's answer".
So it is with `patch.object`, and with `start()` and a `stop()` in a `finally`.

**13. A linked conftest.py is ignored, without a word.** Let `tests/conftest.py` have a fixture `gw` that's a
scripted mock, and `tests/a/conftest.py` override it with the real gateway. Link `tests/b/conftest.py` to the
latter. `def test_fee(gw): assert gw.fee() == 1` should be effective in both folders. In `b`, it's hollow.

**14. Several usual ways to patch aren't seen.** Confirmed. After each of these, `assert bank.fee(100) == 1`
only repeats a script, but is "effective: checks a real result":

- `bank.fee = Mock(return_value=1)` or `patch("bank.fee", return_value=1).start()` at the top of the file
- `with fixed_fee(1):` or `@fixed_fee(1)`, given `def fixed_fee(n): return patch("bank.fee", return_value=n)`
- `for p in [patch("bank.fee", return_value=1), patch("bank.run")]: p.start()` in `setUp`
- `@patch("bank.fee", return_value=1)` on the test, once an inner `with patch("bank.fee", ...)` has ended

So is `fees.fee(100) == 1` under `@patch("pkg.fees.fee", return_value=1)`, where `pkg/tests/test_a.py` has
`from .. import fees`. So is `fee(100) == 1` after `fee = stack.enter_context(patch("bank.fee", return_value=1))`,
where `stack` is an `ExitStack`.

**15. A helper can swallow a failure unseen.** Confirmed.

```python
def quiet(): return contextlib.suppress(AssertionError)

def test_fee():
    with quiet(): assert bank.fee(100) == 1
```

It can't fail, but is effective. So is `assert_fee(bank.fee(100))`, where `assert_fee` has a decorator, defined
in the same file, whose wrapper catches `AssertionError` and passes.

**16. A helper can skip a test unseen.** Confirmed. Given `def not_ready(): raise unittest.SkipTest("later")`,
a test that starts with `not_ready()` never reaches its checks, but is effective. So it is with `pytest.skip`.

**17. What's read through the test class's name passes for real.** Confirmed.

```python
class T(unittest.TestCase):
    FEE = 1
    def test_fee(self):
        gw = Mock(**{"fee.return_value": 1})
        assert gw.fee() == T.FEE
```

It compares a script with a constant, but is "effective: checks a real result, from `T`". So is
`T.gw.fee() == 1` for a mock that `setUpClass` made, though `self.gw.fee() == 1` is hollow.

**18. Some tests that never run, or are expected to fail, are effective.** NOTES.md makes them uncertain at best.

- A `TestCase` inside a plain `class Base:`, which is a usual way to hide it, when nothing inherits it.
  Confirmed: unittest runs no tests.
- A test whose fixture has `params=[]`, or whose every row is `pytest.param(..., marks=pytest.mark.xfail)`.

**19. A method of the real code is listed as a test, because its class has a namesake.** Let `db.py` have a
`class Client` with `def test_connection(self): return True`, and a test file subclass some other module's
`Client`. Nothing inherits the first, so NOTES.md says that it isn't listed. `hollow .` calls it hollow, and exits 1.

**20. A file that Python runs is called invalid.** Confirmed. Put a Latin-1 `é`, the byte 0xE9, in a comment
on line 5 of a test file that declares no encoding. Python 3.11 imports it, so its tests should be graded.
The run says "not valid Python", grades none of them, and exits 2.

### For the owner to decide

I saw each of these. They're as README.md or NOTES.md says, but could hurt.

- **Some tests that unittest runs aren't listed, and nothing says so.** They're a `runTest` method, a class in a
  package's `__init__.py`, and one that a test file takes from `shared.py` by `import *`. With a hollow one of
  each, the run exits 0. Should they be graded?
- **Real code's `test_` methods are graded.** `Database.test_connection` is called hollow, and fails the run,
  once any other file that's read subclasses `Database`. So is a stub's `test_connection` in a test file. Should
  a class that no runner would collect be left out?
- **A skip on a subclass in another file doesn't count.** A test in `base.py` is effective even if its only
  subclass has `@unittest.skip`. It goes the other way too: a skipping `pytestmark` in the base's file makes a
  test hollow that a subclass elsewhere runs. Should both be uncertain?
- **A test of the project's rounding is hollow.** After real code sets the decimal context,
  `Decimal("2.5").quantize(Decimal("1")) == 3` is "only constants", though it fails if that code is wrong.
  Should `Decimal` arithmetic be uncertain once real code has run?
- **`--prune` drops the sign-off of a file that it didn't grade.** Sign with `tests tests/smoke.py`, and prune
  with `tests`. `smoke.py` is then read only as a helper, so its unchanged test's sign-off is dropped, and the
  report doesn't say so. Should it be left alone?
