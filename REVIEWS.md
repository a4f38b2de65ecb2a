# Reviews

## 2027-01-09, at 8d367c3

I tried about 330 hand-written tests, the suites of CPython, trio, networkx and four other packages, and
files of up to 10,000 tests or 20,000 rows. I tried `--exclude` and sign-offs with links, odd names, a pipe,
broken files and four runs at once. Nothing panicked, and no sign-off was lost unless it had lapsed.

pytest isn't installed here, so the right answers for its tests come from its rules, and not from a run.
Below, `bank` is the real code, and the imports are left out.

### Bugs, worst first

Bugs 1 to 4 call a working test hollow, which SPEC.md rules out, and make the run exit 1. Bugs 5 to 8 call a
test effective that can't fail, against rule 4 of NOTES.md. README.md lists none of them as a limit.

**1. A skip that's set up under a condition makes the whole file hollow.**

```python
if sys.platform == "win32":
    pytestmark = pytest.mark.skip("not on Windows")

def test_fee():
    assert bank.fee(100) == 1
```

It should be effective, since it runs everywhere but on Windows. It's "hollow: the test is always skipped".
That happens to all four tests of trio 0.22.2's `test_highlevel_open_unix_stream.py`, and to the six of its
`test_windows_pipes.py`. These are called hollow too:

- the same mark under `except ImportError:`, under an `if` in a class, in `... if bank.OLD else []`, or
  added by `pytestmark.append` under an `if`
- a `setUp`, `setUpModule` or autouse fixture that skips, and is only defined under `if bank.OLD:`
- a fixture that patches `bank.fee` only by `autouse=bank.OFFLINE`, or by a `usefixtures` mark under an `if`

**2. A nested class doesn't get the fixtures or marks of the class around it.**

```python
@pytest.fixture
def ledger(): return Mock(**{"count.return_value": 3})

class TestReal:
    @pytest.fixture
    def ledger(self): return bank.Ledger()

    class TestCount:
        def test_count(self, ledger): assert ledger.count() == 3
```

It should be effective, since pytest gives it the real ledger. It's "hollow: only repeats a mock's answer".
It goes wrong the other way too. A nested class's test is effective when the outer class has
`@pytest.mark.skip`, or an autouse fixture that patches the very call that's checked. Both should be hollow.

**3. A `@patch` on a base class is applied to its subclass's own tests.**

```python
@patch("bank.fee", Mock(return_value=1))
class Offline(unittest.TestCase):
    def test_other(self): pass

class Live(Offline):
    def test_fee(self): self.assertEqual(bank.fee(100), 1)
```

`test_fee` should be effective: under unittest, it failed when I broke `bank.fee`. It's "hollow: only repeats
a mock's answer". Under a base class with `@patch("bank.send")`, a subclass's `test_a(self, ledger)` is hollow
too, though `ledger` is a fixture that returns a real object.

**4. A subclass's autouse fixture loses to its base's.**

```python
class TestBase:
    @pytest.fixture(autouse=True)
    def base(self): self.ledger = Mock(**{"count.return_value": 3})

class TestLive(TestBase):
    @pytest.fixture(autouse=True)
    def live(self): self.ledger = bank.Ledger()

    def test_count(self): assert self.ledger.count() == 3
```

It should be effective, or uncertain if the order is held to be unknown: `live` comes after `base`, both by
name and as written. It's "hollow: only repeats a mock's answer". So it is with both fixtures in one class.

**5. A mock's answer passes for real if it holds an enum's member or a real object.** With `gw = Mock()`:

```python
gw.get.return_value = {"status": Status.OK, "fee": 1}
assert gw.get() == {"status": Status.OK, "fee": 1}
```

It only repeats the script, so it shouldn't be effective. It's "effective: checks a real result, from
`Status.OK`". So is `gw.get().get("fee") == 1`, though `gw.get()["fee"] == 1` is hollow. So are
`len(gw.all()) == 2` for a script of `[Account(1), Account(2)]`, and `gw.find(1) is not None` for `Account(5)`.

**6. So does the test's own call of a mock, if an argument is an enum's member.**

```python
gw = Mock()
gw.pay(5, Status.OK)
gw.pay.assert_called_once_with(5, Status.OK)
```

It shouldn't be effective, since no real code has had the mock. With `"OK"` for `Status.OK`, it's hollow. It's
"effective: checks how a mock was called, which depends on `Status.OK`". So it is with `bank.EUR` or `account.id`.

**7. One real column makes every column of a table real.**

```python
@pytest.mark.parametrize("status, fee, want", [(Status.OK, 1, 1), (Status.LATE, 2, 2)])
def test_fee(status, fee, want):
    gw = Mock()
    gw.fee.return_value = fee
    assert gw.fee() == want
```

It shouldn't be effective, since it compares a script with a constant, and never uses `status`. It's
effective. So is a `for` loop over rows that each hold an `Account(1)`.

**8. `mocker.patch.multiple` isn't seen as a patch.** After
`mocker.patch.multiple("bank", fee=Mock(return_value=1))`, `assert bank.fee(100) == 1` only repeats the script.
It's effective, though it isn't with `unittest.mock`'s `patch.multiple`.

### For the owner to decide

I saw each of these. They're as README.md or NOTES.md says, but could hurt.

- **A helper that doesn't parse lets a run pass.** With a syntax error in `base.py`, the hollow test that other
  files inherit from it drops out, and the run exits 0. With one in `conftest.py`, a hollow test turns uncertain,
  and `--prune` drops its sign-off and exits 0. Only stderr says so. Should such a run be incomplete?
- **A link to a folder is passed over without a word.** With `tests/vendor` linked to `../shared/vendor`,
  `hollow tests` neither grades those tests nor says that it left them out. Should it say so?
- **`--exclude` treats such a link in two ways.** `--exclude tests tests/vendor` leaves its tests out, but
  `--exclude tests tests/vendor/test_v.py` lists them, under a heading that's below `tests`. That follows
  NOTES.md, but README.md and the ticket go by the heading. Which is wanted?
- **A sign-off outlives a gutted helper.** A smoke test stays signed off once its helper's body is just `pass`.
  Should the stamp cover the helpers that were followed?
- **The limits in "What it can't see" give wrong grades with no warning in the report.** A check after
  `sys.exit(0)`, under `if n % 2` for even items, in a loop over a used-up iterator, on a mock's answer through a
  getter or `monkeypatch.context()`, or on what the test put in `os.environ` is effective. A test is hollow though
  a subclass in another file checks a real result in `setUp`. An earlier ticket let these stand.
