// Expects exceptions, and puts a check inside a `with` block.
import /src/samples { as_test, graded, grades, method, with_helper }

test "expecting an exception counts as a check" {
  expect graded("with pytest.raises(Overdrawn):\n  pay(-1)") == :effective
  expect graded("with pytest.raises(Exception):\n  pay(-1)\nassert True") == :effective
  expect graded("pytest.raises(Overdrawn, pay, -1)") == :effective
  expect graded("a = Account()\nwith pytest.raises(AttributeError):\n  a.balance = 1") == :effective
  expect graded("a = Account()\nwith pytest.raises(KeyError):\n  del a[1]") == :effective
  expect graded("with pytest.raises(AttributeError):\n  bank.secret") == :effective
  expect graded("with pytest.raises(ImportError):\n  import bank.old") == :effective
  expect graded("with pytest.raises(KeyError), bank.transaction():\n  raise KeyError") == :effective
  expect graded("with pytest.warns(UserWarning):\n  pay(0)") == :effective
  expect graded("with pytest.raises(ValueError):\n  int('x')") == :uncertain
}

test "an expectation that the test meets itself, or never enters, is hollow" {
  expect graded("with pytest.raises(KeyError) as e:\n  raise KeyError('a')\nassert e.value")
    == :hollow
  expect graded("with pytest.raises(Overdrawn):\n  raise Overdrawn(5)") == :hollow
  expect graded("pytest.raises(Overdrawn)\npay(-1)") == :hollow
  expect graded("with pytest.raises(Overdrawn, match='5'):\n  raise Overdrawn(5)") == :uncertain
  expect graded("with pytest.raises(bank.Error):\n  raise Overdrawn(5)") == :uncertain
  expect graded("with pytest.raises(Exception):\n  pay(1)\n  raise Exception") == :uncertain
  expect graded("bank.enter(pytest.raises(Overdrawn))\nassert True") == :uncertain
}

test "an expectation that the test's own failure meets can't fail" {
  expect method("with self.assertRaises(Exception):\n  pay(1)\n  self.fail()") == :uncertain
  expect method("with self.assertRaises(Overdrawn):\n  pay(1)\n  self.fail()") == :effective
}

test "an expectation still counts when it comes out of a table, a loop or a choice" {
  body = "with context: pay(1)\nassert True"
  table_row = each("pytest.raises(Overdrawn)", "pytest.param(pytest.raises(Overdrawn), id='a')")
  expect grades(
    "@pytest.mark.parametrize('context', [{table_row}, contextlib.nullcontext()])\n"
      + as_test(body).replace("()", "(context)")
  ) == [:uncertain]
  expect graded(
    "context = pytest.raises(Overdrawn) if fee(1) else contextlib.nullcontext()\n{body}"
  ) == :uncertain
  expect graded("for context in [pytest.raises(Overdrawn)]:\n  with context: pay(1)\nassert True")
    == :uncertain
  expect graded("for context in [contextlib.suppress(Exception)]:\n  with context: assert fee(1)")
    == :uncertain
}

test "suppress swallows only what it names" {
  expect graded("with contextlib.suppress(AssertionError):\n  assert fee(1)") == :hollow
  expect graded("with contextlib.suppress(KeyError):\n  assert fee(1)") == :effective
  expect graded("with contextlib.suppress(KeyError):\n  pay(1)\n  return\nassert False")
    == :effective
}

test "a real context may stop an exception" {
  expect graded("with bank.quiet():\n  raise KeyError\nassert fee(1)") == :effective
  expect graded("n = 0\nwith bank.quiet():\n  pay(1)\n  n = 1\nassert n == 1") == :uncertain
  expect graded("with bank.session() as s:\n  assert s.id == s.id") == :hollow
}

test "a context or a decorator whose source was read may swallow a failure" {
  quiet = "class Quiet:\n  def __enter__(self): pass\n  def __exit__(self, *error): return True"
  expect with_helper(quiet, "with Quiet(): assert fee(1)") == :uncertain
  expect with_helper(quiet.replace("True", "False"), "with Quiet(): assert fee(1)") == :effective
  wrapper = each("with contextlib.suppress(Exception): f()", "pass")
  expect grades(
    "def quiet(f):\n  def run():\n    {wrapper}\n  return run\n@quiet\n" + as_test("assert fee(1)")
  ) == [:uncertain]
}

test "a context manager's handlers and checks are followed" {
  quiet = "@contextlib.contextmanager\ndef manager():\n  try: yield\n  except Exception: "
  expect with_helper(quiet + "pass", "with manager():\n  assert fee(1)") == :hollow
  expect with_helper(quiet + "pass", "with manager():\n  pay(1)\nassert fee(1)") == :effective
  expect with_helper(quiet + "raise", "with manager():\n  assert fee(1)") == :effective
  expect with_helper(quiet + "return\n  assert False", "with manager():\n  pay(-1)") == :effective
  expect with_helper(quiet + "return\n  assert False", "bank.enter(manager())\nassert True")
    == :uncertain
}
