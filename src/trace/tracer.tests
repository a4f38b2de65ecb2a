import /src/grading { Grade }
import /src/samples {
  as_test, decorated, evidence, graded, grades, grades_among, importing, indented, method,
  with_fixture, with_helper, with_mock,
}

test "setup and helper methods are followed" {
  setup = "def setUp(self):\n  super().setUp()\n  self.account = Account()\n  self.limit = 5"
  expect method("self.assertEqual(self.account.balance, self.limit)", setup) == :effective
  expect method("self.assertEqual(self.limit, 5)", setup) == :hollow
  expect method("pay(lambda: self.note())\nassert self.limit == 5", setup) == :effective
  expect method("self.same(fee(1))", "def same(self, x): self.assertEqual(x, x)") == :hollow
  expect method("self.same(fee(1))", "def same(self, x): self.assertEqual(x, 2)") == :effective
  expect method("assert self.n", "@classmethod\ndef setUpClass(cls): cls.n = 1") == :uncertain
}

test "so is a module's setup, and whatever else runs before a test" {
  name = each("setUpModule", "setup_module")
  script = "m = Mock(return_value=1)\ndef {name}(): m.return_value = fee(1)"
  expect with_helper(script, "assert m() == 1") != :hollow
  expect with_helper("def {name}(): raise unittest.SkipTest()", "assert fee(1)") == :hollow
  expect with_helper("def tearDownModule(): assert fee(1)", "assert True") == :uncertain

  members =
    "def get(self): return 2\ndef __init__(self, name):\n  super().__init__(name)\n  self.get = fee"
  expect method("assert self.get() == 2", members) == :effective
  class = "class TestA:\n  def get(self): return 2\n  def test_it(self): assert self.get() == 2"
  expect grades("{class}\nTestA.get = lambda self: fee(1)") == [:uncertain]
}

test "a check that the test doesn't make itself leaves it uncertain" {
  expect method("assert True", "def tearDown(self): assert fee(1)") == :uncertain
  expect method("self.inherited_from_somewhere()\nassert True") == :uncertain
  expect method("pay(self)\nassert True") == :uncertain
  expect method(
    "pay(self.later)\nassert True",
    "def later(self): self.b()\ndef b(self): self.fail()",
  ) == :uncertain
  expect method("self.addCleanup(self.assertTrue, fee(1))\nassert True") == :uncertain
}

test "a fixture's value is traced" {
  expect with_fixture("\ndef given(): return Account()", "assert given.balance == 0") == :effective
  expect with_fixture("\ndef given(): return 5", "assert given == 5") == :hollow
  expect with_fixture("(name='given')\ndef five(): return 5", "assert given == 5") == :hollow
  expect with_fixture("\ndef given(given): return given", "assert given == 5") == :uncertain
  expect with_fixture("(scope='module')\ndef given(): return []", "assert not given") == :uncertain
  expect grades("def test_it(capsys):\n  pay(1)\n  assert capsys.readouterr().out") == [:effective]
}

test "a test sees a fixture as it is at its yield" {
  cleared = "\ndef given():\n  log = [1]\n  yield log\n  log.append(fee(1))"
  expect with_fixture(cleared, "assert given == [1]") == :hollow
  expect with_fixture(cleared, "pay(given)\nassert given == [1]") == :effective
  expect with_fixture("\ndef given():\n  try: yield\n  except Exception: pass", "assert fee(1)")
    == :effective
  expect with_fixture("\ndef given():\n  if fee(1): yield 1\n  else: yield fee(2)", "assert given")
    == :effective
}

test "a fixture's own check leaves a test uncertain" {
  expect with_fixture(
    "\ndef given():\n  log = []\n  yield log\n  assert not log",
    "pay(given)\nassert True",
  ) == :uncertain
  expect with_fixture("(autouse=True)\ndef audit():\n  yield\n  assert fee(1)", "assert True")
    == :uncertain
  expect with_fixture("\ndef unused():\n  assert fee(1)", "assert True") == :hollow
}

const patching_fixture = "@pytest.fixture\ndef send(mocker): return mocker.patch('bank.send')\n"

test "a fixture that wasn't read may call what an earlier one has patched" {
  expect grades("{patching_fixture}def test_it(send, account): send.assert_called()")
    == [:uncertain]
}

test "not reading a fixture can't make a test hollow" {
  (before, parameters) = each(
    ("", "send, account"),
    ("@pytest.fixture\ndef outer(account): pass\n", "send, outer"),
    ("@pytest.fixture(autouse=True)\ndef outer(send, account): pass\n", "send"),
  )
  check = each("send.assert_called()", "send.assert_not_called()", "assert send.call_count == 1")
  source = "{patching_fixture}{before}def test_it({parameters}): {check}\n"
  expect grades("{source}@pytest.fixture\ndef account(): return Account()") == [:effective]
  expect grades(source) == [:uncertain]
}

test "repeating a mock's script is hollow" {
  expect with_mock("assert m.rate() == 5") == :hollow
  expect with_mock("pay(m)\ngot = m.rate(fee(1))\nassert got * 2 > 9") == :hollow
  expect with_mock("m.find().owner = 'Ann'\nassert m.find(1).owner == 'Ann'") == :hollow
  expect with_mock("m.find.return_value = \{'n': Decimal(1)}\nassert m.find()['n'] == Decimal(1)")
    == :hollow
  expect with_mock("a = Account()\nm.find.return_value = a\nassert m.find() is a") == :hollow
  expect with_mock("m.side_effect = [1, 2]\nassert m() == 1") == :hollow
  expect with_mock("m.side_effect = lambda n: n + 1\nassert m(1) == 2") == :hollow
  expect with_mock("pay(m)\nm.balance = 1\nassert m.balance == 1") == :hollow
  expect with_mock("assert m.anything() is not None") == :hollow
  expect with_mock("m.side_effect = Overdrawn(1)\nwith pytest.raises(Overdrawn):\n  m()") == :hollow
  expect graded("import mock\nassert mock.Mock(**\{'a.return_value': 1}).a() == 1") == :hollow
  expect evidence(as_test("m = Mock()\nm.return_value = 5\nassert m() == 5"))
    == ["5: only repeats a mock's answer, which was set up on line 4"]
}

test "a mock's answer that has been through real code is a real result" {
  expect with_mock("assert fee(m) == m.rate()") == :effective
  expect with_mock("m.rate.return_value = fee(1)\nassert m.rate() == 5") == :effective
  expect with_mock("m.rate.side_effect = fee\nassert m.rate(1) == 5") == :effective
  expect with_mock("if fee(1): m.rate.return_value = 6\nassert m.rate() == 5") == :effective
  expect with_mock("m.balance = 1\npay(m)\nassert m.balance == 1") == :effective
  expect with_mock("m.side_effect = Overdrawn\nwith pytest.raises(Overdrawn):\n  pay(m)")
    == :effective
  expect with_mock("m.rows.return_value = []\npay(m)\nassert m.rows() == []") == :uncertain
  expect graded("assert Mock(wraps=fee)(1) == 2") == :effective
}

test "a mock's calls are a real result once real code can make them" {
  expect with_mock("pay(m)\nm.send.assert_called_once_with(5)") == :effective
  expect with_mock("pay([m.send])\nassert m.method_calls == []") == :effective
  expect with_mock("pay(m)\nassert m.open().close.call_count == 1") == :effective
  expect with_mock("m.send(fee(1))\nm.send.assert_called_with(2)") == :effective
  expect with_mock("if fee(1): m.send()\nm.send.assert_called()") == :effective
  expect with_mock("p = mock.PropertyMock()\ntype(m).x = p\npay(m)\np.assert_called()") != :hollow
  expect with_mock("pay(m)\nm.send(1)\nm.send.assert_called_once()") == :uncertain
}

test "they aren't if only the test makes them, or if the assertion is misspelled" {
  expect with_mock("pay(1)\nm.send.assert_not_called()") == :hollow
  expect with_mock("x = fee(1)\nm.send(x)\nm.send.assert_called_once_with(x)") == :hollow
  expect with_mock("pay(m)\nm.send(1)\nm.send.assert_called_with(1)") == :hollow
  expect with_mock("m.send(1)\nassert m.send.call_count == 1") == :hollow
  expect with_mock(
    each("pay(m)\nassert m.send.called_once_with(5)", "pay(m)\nm.send.assert_called")
  ) == :hollow
}

test "nor are they when real code decides only whether the call and its check are both reached" {
  around = each(
    "if fee(1):\n  BODY",
    "for n in fee(1):\n  BODY",
    "try:\n  pay(1); BODY\nexcept Overdrawn: pass",
  )
  body = each(
    "x = Mock(); x.send(1); x.send.assert_called_with(1)",
    "x = Mock(); x.send(1); assert x.send.call_count == 1",
    "x = Mock(return_value=[1]); assert x() == [1]",
  )
  expect graded(around.replace("BODY", body)) != :effective
}

test "they are once a way that real code chose has met another" {
  calling = each(
    "if fee(1): m.send()",
    "m.send()\nif fee(1): m.send()\nm.send()",
    "for n in fee(1): m.send()",
    "try: pay(1); m.send()\nexcept Overdrawn: pass",
    "def go():\n  if fee(1): return\n  m.send()\ngo()",
  )
  check =
    each("assert m.send.call_count == 2", "assert m.mock_calls", "m.send.assert_called_once()")
  expect with_mock("{calling}\n{check}") != :hollow
  expect with_mock("{calling}\nassert m.send.call_count == 2") == :effective
  expect with_mock("m(1)\nif fee(1): m(2)\nelse: m.assert_called_with(2)") == :uncertain
  expect with_mock("m(1)\nif fee(1): m(2)\nelse: m.assert_not_called()") == :uncertain
  expect with_mock("m.side_effect = [1, 2]\nif fee(1): m()\nassert m() == 1") == :uncertain
}

test "a helper may make a mock, or be the real code that uses one" {
  make = "def make(rate): return Mock(return_value=rate), fee(1)"
  expect with_helper(make, "m, due = make(5)\nassert m() == 5") == :hollow
  expect with_helper(make, "m, due = make(5)\nassert due == 5") == :effective
  expect with_helper(
    "def charge(m): m.send(5)",
    "m = Mock()\ncharge(m)\nm.send.assert_called_with(5)",
  ) == :effective
  expect with_helper("def ask(m): return m()", "assert ask(Mock(return_value=5)) == 5")
    == :uncertain
}

test "a stand-in that's written by hand isn't a real result by itself" {
  fake = "class FakeRates:\n  def rate(self): return 5"
  expect with_helper(fake, "assert FakeRates().rate() == 5") == :uncertain
  expect with_helper(fake, "rates = FakeRates()\npay(rates)\nassert rates.asked") == :effective
}

test "nor is its answer, when it never uses its real argument" {
  (members, call) = each(
    ("def rate(self, currency): return 5", "Fake().rate(bank.EUR)"),
    ("def rate(self, n, currency): return n + self.currency", "Fake().rate(1, currency=bank.EUR)"),
    ("def rate(self, *args, **kwargs): return 5", "Fake().rate(bank.EUR, on=fee(1))"),
    ("@staticmethod\n  def rate(currency, n): return n", "Fake().rate(bank.EUR, 5)"),
    ("def __call__(self, currency): return 5", "Fake()(bank.EUR)"),
    ("def __init__(self, currency): pass", "Fake(bank.EUR).rate()"),
  )
  expect graded("class Fake:\n  {members}\nassert {call} == 5") == :uncertain
}

test "one that uses it, or may, passes a real result on" {
  members = each(
    "def rate(self, currency): return currency.rate",
    "def rate(self, *args): return args[0]",
    "@staticmethod\n  def rate(currency): return currency",
    "pass",
  )
  expect graded("class Fake(Base):\n  {members}\nassert Fake().rate(bank.EUR)") == :effective
}

fn replaced(patching: Str, check: Str) -> Grade {
  body = "def total(self): return 7\n{patching}\nassert {check} == 7"
  grades("def test_it(monkeypatch, mocker):\n{indented(body)}")[0]
}

test "a method that the test has replaced with a plain function only repeats that" {
  patching = each(
    "monkeypatch.setattr(Account, 'total', IT)",
    "monkeypatch.setattr('bank.Account.total', IT)",
    "patch.object(Account, 'total', new=IT).start()",
    "mocker.patch('bank.Account.total', IT)",
  )
  function = each("total", "lambda *args: 7", "staticmethod(lambda: 7)", "classmethod(total)")
  expect replaced(patching.replace("IT", function), "Account().total()") == :hollow
  expect replaced(patching.replace("IT", "property(total)"), "Account().total") == :hollow
  expect replaced(patching.replace("IT", "classmethod(total)"), "Account.total()") == :hollow
  expect decorated("@patch.object(Account, 'n', lambda self: 7)", "assert Account().n()") == :hollow
  expect method(
    "with patch.object(Account, 'n', self.n): assert Account().n()",
    "def n(self): return 7",
  ) == :hollow
}

test "that's uncertain if real code may have changed the function or its answer" {
  patching = each(
    "Account.total = total",
    "rows = [7]\npatch.object(Account, 'total', lambda self: rows).start()",
  )
  expect replaced(patching, "Account().total()") == :uncertain

  // A function beside the tests may be the code under test.
  body = "with patch.object(Account, 'total', total): assert Account().total() == 7"
  expect with_helper("def total(self): return 7", body) == :uncertain
  expect with_helper("def total(self): return self.base", body) == :effective
}

test "a MonkeyPatch of the test's own leaves the method in doubt, until its block ends" {
  patching = "with monkeypatch.context() as m:\n  m.setattr(Account, 'total', total)"
  expect replaced("{patching}\n  x = Account().total()", "x") == :uncertain
  expect replaced("{patching}\n  x = Account().rate()", "x") == :effective
  expect replaced(patching, "Account().total()") == :effective
}

test "a patch that's started on only some ways may leave the real thing in place" {
  (target, check) =
    each(("Account, 'total'", "Account().total()"), ("bank, 'total'", "bank.total(1)"))
  patching = "monkeypatch.setattr({target}, {each("total", "Mock(return_value=7)")})"
  expect replaced("if {each("fee(1)", "'a' in 'b'")}: {patching}", check) != :hollow
}

test "a replacement that answers from self or from a real argument is real" {
  (function, check) = each(
    ("lambda self: self.base + 7", "Account().total()"),
    ("lambda self, n: n", "Account().total(fee(1))"),
    ("lambda self: fee(1)", "Account().total()"),
    ("lambda self: 7 if self.is_open else 0", "Account().total()"),
    ("classmethod(lambda cls: cls.LIMIT)", "Account().total()"),
    ("property(lambda self: self.base)", "Account().total"),
    ("total", "Account().rate()"),
    ("total", "Service().total()"),
  )
  expect replaced("monkeypatch.setattr(Account, 'total', {function})", check) == :effective
}

test "calling the very thing that was patched only repeats its script" {
  expect graded("with patch('bank.fee', return_value=5):\n  pay(1)\n  assert bank.fee(1) == 5")
    == :hollow
  expect graded("with patch('bank.RATE', 5):\n  assert bank.RATE == 5") == :hollow
  expect graded(
    "a = Account()\npatch.object(a, 'total', return_value=5).start()\nassert a.total() == 5"
  ) == :hollow
  expect graded("a = Account()\na.total = Mock(return_value=5)\nassert a.total() == 5") == :hollow
  expect grades(
    "def test_it(monkeypatch):\n  monkeypatch.setattr(bank, 'fee', lambda: 5)\n  assert bank.fee() == 5"
  ) == [:hollow]
  expect grades(
    "def test_it(mocker):\n  mocker.patch('bank.fee', return_value=5)\n  assert bank.fee() == 5"
  ) == [:hollow]
  expect with_fixture(
    "\ndef given():\n  with patch('bank.fee') as m: yield m",
    "given.return_value = 5\nassert bank.fee() == 5",
  ) == :hollow
}

test "it does however the patch is written" {
  expect graded("with patch(target='bank.fee', return_value=5): assert bank.fee() == 5") == :hollow
  expect graded(
    "with patch('bank.fee', return_value=5):\n  from bank import fee\n  assert fee() == 5"
  ) == :hollow
  expect grades(
    "def test_it(class_mocker):\n  class_mocker.patch('bank.fee', return_value=5)\n  assert bank.fee() == 5"
  ) == [:hollow]
  expect graded(
    "with patch.object(Account, 'n', new_callable=mock.PropertyMock, return_value=5):\n  assert Account().n == 5"
  ) == :hollow
}

test "a patch that isn't followed exactly leaves the name that it patches in doubt" {
  patcher = each(
    "patch(f'\{__name__}.fee', return_value=5)",
    "patch('test_bank.fee', return_value=5)",
    "patch.multiple(bank, fee=Mock(return_value=5))",
  )
  expect graded("with {patcher}: assert fee(Account()) == 5") == :uncertain
  expect graded("with {patcher}: assert pay(1) == 5") == :effective
  expect method("self.enterContext(patch('bank.fee', return_value=5))\nassert bank.fee() == 5")
    == :uncertain
}

test "what a patch doesn't cover is still real" {
  expect graded(
    "with patch('bank.count', 0):\n  pay(1)\n  from bank import count\n  assert count == 0"
  ) == :effective
  expect grades(
    "def test_it(mocker):\n  mocker.stop(mocker.patch('bank.fee'))\n  assert bank.fee()"
  ) == [:effective]
  expect graded("with patch('bank.fee', return_value=5):\n  assert fee(1) == 5") == :effective
  expect graded("with patch('bank.fee', return_value=5):\n  pass\nassert bank.fee(1) == 5")
    == :effective
  expect graded(
    "p = patch('bank.fee', return_value=5)\np.start()\np.stop()\nassert bank.fee() == 5"
  ) == :effective
  expect graded("with patch('bank.count', 0):\n  pay(1)\n  assert bank.count == 0") == :effective
  expect graded("a = Account()\nm = a.log = Mock()\nassert a.log is m") == :effective
  expect graded("a = Account()\na.log = Mock(return_value=1)\na.reset()\nassert a.log() == 1")
    == :effective
}

test "real code finds a patched mock once it runs" {
  expect graded("with patch('bank.send') as m:\n  pay(1)\nm.assert_called_once()") == :effective
  expect graded("with patch('bank.send') as m:\n  bank.send(1)\nm.assert_called_once()") == :hollow
  expect graded("log = []\nwith patch('bank.send', log.append):\n  pay(1)\nassert log")
    == :effective
  expect graded("def spy(n): assert n\nwith patch('bank.send', spy):\n  pay(1)\nassert True")
    == :uncertain
}

test "real code can't find a patch that has ended, or change a string" {
  expect graded("with patch('bank.fee', return_value=[1]): x = bank.fee()\npay(1)\nassert x == [1]")
    == :hollow
  expect graded("with patch('bank.send') as m: pass\npay(1)\nm.assert_not_called()") == :hollow
  expect graded("x = 'A'.lower()\npay(x)\nassert x == 'a'") == :hollow
  expect graded("x = 'a b'.split()\npay(x)\nassert x == ['a', 'b']") == :effective
}

test "decorators pass their mocks from the innermost out" {
  source = """
    @patch('bank.c', side_effect=fee)
    class TestFees:
      @patch('bank.b', return_value=2)
      @patch('bank.RATE', 0)
      @patch.object(bank, 'a', side_effect=fee)
      def test_it(self, a, b, c): assert CALLED() == 2
    """
  expect grades(source.replace("CALLED", "b")) == [:hollow]
  expect grades(source.replace("CALLED", each("a", "c", "bank.a"))) == [:effective]
}

const helpers =
  "def same(a, b): assert a == b\ndef make():\n  import mock\n  return mock.Mock(return_value=5)"

test "a helper in another file is followed" {
  line = each(
    "from helpers import same, make",
    "from .helpers import *",
    "from . import helpers as h; same = h.same; make = h.make",
  )
  files: List<(Str, Str)> = [("suite/helpers.py", helpers), ("other/helpers.py", "")]
  expect importing(line, "same(fee(1), 2)", files) == :effective
  expect importing(line, "x = fee(1)\nsame(x, x)", files) == :hollow
  expect importing(line, "assert make()() == 5", files) == :hollow
}

test "so is one whose check has been taken out" {
  files: List<(Str, Str)> = [("suite/checks.py", "def assert_same(a, b): pass")]
  expect importing("from checks import assert_same", "assert_same(fee(1), 2)", files) == :hollow
}

test "an assertion gets the same grade in any file as it does beside the test" {
  body = each(
    "pass",
    "a == b",
    "print(a == b)",
    "assert a == b",
    "assert a == a",
    "try: assert a == b\n  except AssertionError: pass",
  )
  helper = "def assert_same(a, b):\n  {body}"
  module = each("checks", "helpers", "ledger", "utils")
  path = "suite/{module}.py"
  check = "assert_same(fee(1), 2)"
  expect importing("from {module} import assert_same", check, [(path, helper)])
    == with_helper(helper, check)
}

test "a helper in a file that wasn't read leaves a test uncertain" {
  expect importing(
    each("from helpers import same", "from .utils import same"),
    "same(fee(1), 2)\nassert True",
  ) == :uncertain
  expect importing("from tests.things import make", "assert make()() == 5") == :uncertain
}

test "other modules are real code, even beside the tests" {
  source = "RATE = 5\ndef fee(n): return 2\ndef pay(n): assert n"
  place = each("src/bank.py", "suite/bank.py")
  expect importing("", "assert fee(1) == 2", [(place, source)]) == :effective
  expect importing("", "assert bank.RATE == 5", [(place, source)]) == :effective
  expect importing("", "fee(1)\nassert True", [(place, source)]) == :hollow
  expect importing("", "pay(fee(1))\nassert True", [(place, source)]) == :uncertain
  expect importing("", "assert fee(1) == 2", [("tests/bank.py", source)]) == :effective
  expect importing("", "assert bank.RATE == 5", [("tests/bank.py", source)]) == :uncertain
  expect importing("from money import *", "assert round(2.5) == 3") == :effective
}

test "a module isn't part of the tests just because one of its functions checks something" {
  files: List<(Str, Str)> = [("limits.py", "TIERS = (1, 2)\ndef check_limit(n): assert n < 3")]
  line = "from limits import TIERS, check_limit"
  expect importing(line, "assert TIERS == (1, 2)", files) != :hollow
  expect importing(line, "assert check_limit(1) is None", files) != :hollow
}

test "nothing that a module defines is the test's own constant, however the module looks" {
  sign = each("", "import unittest", "def check_limit(n): assert n < 3")
  value = each(
    "1",
    "'a'",
    "None",
    "(1, 2)",
    "((1,), 2)",
    "[1]",
    "\{'k': 1}",
    "\{1}",
    "frozenset([1])",
    "range(2)",
    "1 + 1",
  )
  (definition, use) = each(
    ("X = {value}", "X"),
    ("def X(): return {value}", "X()"),
    ("def X(n): return {value}", "X(1)"),
    ("class X: n = {value}", "X.n"),
    ("def verify_x(n): assert n\nX = verify_x", "X(1)"),
  )
  files: List<(Str, Str)> = [("limits.py", "{sign}\n{definition}")]
  expect importing("from limits import X", "assert {use} == {value}", files) != :hollow
}

test "fixtures come from the nearest conftest.py" {
  source = "def test_it(rate): assert rate == 5"
  fixed = "import pytest\n@pytest.fixture\ndef rate(): return 5"
  from_bank = "import pytest, bank\n@pytest.fixture\ndef rate(): return bank.rate()"
  expect grades_among(source, [("conftest.py", fixed)]) == [:hollow]
  expect grades_among(source, [("conftest.py", fixed), ("suite/conftest.py", from_bank)])
    == [:effective]
  expect grades_among(source, [("other/conftest.py", fixed)]) == [:uncertain]
}

const fixed_rate = "import pytest\n@pytest.fixture\ndef rate(): return 5\n"
const real_rate = "import pytest, bank\n@pytest.fixture\ndef rate(): return bank.rate()\n"

test "a fixture that the file imports comes before conftest.py's" {
  files: List<(Str, Str)> = [("conftest.py", fixed_rate), ("suite/shared.py", real_rate)]
  source = "def test_it(rate): assert rate == 5"
  expect grades_among("from shared import *\n{source}", files) == [:effective]
  expect grades_among("rate = pytest.fixture(bank.rate)\n{source}", files) == [:uncertain]
  expect grades_among("from bank.plugin import rate\n{source}", files) == [:uncertain]
}

// The ways that a file can come to have a fixture, which is in the module NAME unless it's its own.
table Route | line: Str {
  own       | ""
  by_name   | "from NAME import rate\n"
  by_star   | "from NAME import *\n"
}

fn Route.to(self, module: Str, fixture: Str) -> Text {
  if self is :own { fixture } else { @line.replace("NAME", module) }
}

test "the nearest fixture decides the grade, by whatever route each one comes" {
  (near, far, grade) =
    each((real_rate, fixed_rate, Grade.effective), (fixed_rate, real_rate, Grade.hollow))
  near_file = each(Route.all).to("near", near)
  far_file = each(Route.all).to("far", far)
  (in_module, in_folder) = each((near_file[..], ""), ("", near_file[..]))
  files: List<(Str, Str)> = [
    ("near.py", near),
    ("far.py", far),
    ("suite/conftest.py", in_folder),
    ("conftest.py", far_file),
  ]
  expect grades_among("{in_module}def test_it(rate): assert rate == 5", files) == [grade]

  // If the nearer one's source wasn't read, the other can't stand in for it.
  if near_file.ends_with("import rate\n") {
    expect grades_among("{in_module}def test_it(rate): assert rate == 5", files[1..])
      == [:uncertain]
  }
}

test "a subclass in another file may have a fixture of its own" {
  source = "{fixed_rate}class TestA:\n  def test_it(self, rate): assert rate == 5"
  heir = "import test_bank\n{real_rate}class TestB(test_bank.TestA): pass"
  expect grades_among(source, [("suite/test_b.py", heir)]) == [:uncertain]
}

const posting = """
  class Posting(unittest.TestCase):
    def test_it(self):
      pay(1)
      self.assertTrue(True)

  """

fn heir_with(members: Str) -> Text { "class Audited(Posting):\n{indented(members)}" }

fn with_heir_elsewhere(heir: Str) -> Grade {
  imports = "import bank, pytest, unittest\nfrom test_bank import Posting\n"
  grades_among(posting, [("suite/test_b.py", imports + heir)])[0]
}

test "a subclass in another file may check a real result in its teardown" {
  expect with_heir_elsewhere(heir_with("def tearDown(self): assert bank.total() == 0"))
    == :uncertain
}

test "a teardown gives the same grade in any file as it does beside the test" {
  step = each(
    "assert bank.total() == 0",
    "self.assertEqual(self.account.balance, 0)",
    "self.m.send.assert_not_called()",
    "self.assertEqual(self.m.rate(), 5)",
    "self.audit()",
    "bank.close()",
    "assert True",
    "try: assert bank.total()\n  except Exception: pass",
  )
  teardown = each(
    "def tearDown(self):\n  STEP",
    "def teardown_method(self):\n  super().teardown_method()\n  STEP",
    "@pytest.fixture(autouse=True)\ndef around(self):\n  yield\n  STEP",
    "def tearDown(self):\n  STEP\ndef test_it(self): pass",
  )
  members = """
    def setUp(self):
      self.account, self.m = bank.Account(), unittest.mock.Mock(**\{'rate.return_value': 5})
    def audit(self): assert bank.total() == 0
    {teardown.replace("STEP", step)}
    """
  heir = each("", "@unittest.skip('later')\n") + heir_with(members)
  beside = grades(posting + heir)[0]
  expect with_heir_elsewhere(heir) == beside

  // The subclass may be a subclass's, in a third file.
  between = "import test_bank\nclass Middle(test_bank.Posting): pass"
  last = "import bank, pytest, unittest\nfrom test_b import Middle as Posting\n{heir}"
  expect grades_among(posting, [("suite/test_b.py", between), ("suite/test_c.py", last)])[0]
    == beside
}

test "nothing else that such a subclass does counts" {
  members =
    each("pass", "def setUp(self): self.client.open()", "def test_more(self): assert bank.n")
  expect with_heir_elsewhere(heir_with(members)) == :hollow

  // This only has the same name as the test's class.
  namesake = "from bank import Posting\n{heir_with("def tearDown(self): assert bank.total()")}"
  expect with_heir_elsewhere(namesake) == :hollow
}

test "classes are followed across files, and imports may form a cycle" {
  base = "import unittest, test_bank\nclass Base(unittest.TestCase):\n  def same(self, x): self.assertIs(x, x)"
  source = "from base import Base\nclass A(Base):\n  def test_it(self): self.same(fee(1))"
  expect grades_among(source, [("suite/base.py", base)]) == [:hollow]
  heir = "from test_bank import A as Parent\nclass B(Parent):\n  def same(self, x): assert x"
  expect grades_among(source, [("suite/base.py", base), ("suite/test_b.py", heir)]) == [:uncertain]
}

test "a call that the test may not have made leaves room for real code's" {
  expect with_mock("pay(m)\nif 'a' in 'b': m.send(1)\nm.send.assert_called_with(1)") == :uncertain
}

test "a side effect that's set on only one way may not be there" {
  expect with_mock("if fee(1): m.rate.side_effect = lambda: 1\nassert m.rate() == 5") == :effective
  expect with_mock("m.return_value = fee(1)\nif 'a' in 'b': m.side_effect = [1]\nassert m() == 5")
    == :uncertain
}

test "nor may a value that's put back after real code has had the mock" {
  body = each(
    "with contextlib.suppress(Overdrawn):\n  pay(m)\n  m.n = 0\nassert m.n == 0",
    "pay(m)\nif fee(1): m.n = 0\nassert m.n == 0",
    "pay(m)\nif fee(1): m.n = 0\nelse: assert m.n == 0",
  )
  expect graded("m = Mock(n=0)\n{body}") != :hollow
}

test "a mock can be scripted or reset in roundabout ways" {
  expect with_mock("setattr(m.rate, 'return_value', fee(1))\nassert m.rate() == 5") == :effective
  expect with_mock("for x in [m.rate]: x.return_value = fee(1)\nassert m.rate() == 5") == :uncertain
  expect with_mock("def later(): m.rate.return_value = 1\npay(later)\nassert m.rate() == 5")
    == :uncertain
  expect with_mock("m.send()\nif fee(1): m.reset_mock()\nm.send.assert_called()") == :effective
  expect with_mock("pay(lambda: setattr(m.rate, 'return_value', 1))\nassert m.rate() == 5")
    == :uncertain
}

test "a script is still a script when real code had the mock beforehand" {
  expect with_mock("pay(m)\nm.rows.return_value = \{'n': 1}\nassert m.rows() == \{'n': 1}")
    == :hollow
  expect with_mock("pay(m)\nm.rate.side_effect = KeyError\npytest.raises(KeyError, m.rate)")
    == :hollow
  expect with_mock("pay(m)\nm.rows = rows = []\npay(1)\nassert rows == []") == :effective
  expect with_mock("pay(m)\nm.log = log = Mock()\npay(1)\nlog.assert_called()") == :effective
}

test "a script is followed through a with block, a patched class and a patched builtin" {
  expect with_mock("m.__enter__.return_value.n.return_value = 1\nwith m as x:\n  assert x.n() == 1")
    == :hollow
  expect with_mock("with m as x:\n  pay(x)\nx.send.assert_called()") == :effective
  expect graded(
    "with patch('bank.Account.total', return_value=5):\n  assert Account().total() == 5"
  ) == :hollow
  expect graded("with patch('bank.Account.total', return_value=5):\n  assert Account().fee() == 5")
    == :effective
  expect graded(
    "with patch('builtins.open', mock.mock_open(read_data='a')):\n  assert open('f').read() == 'a'"
  ) == :hollow
}

test "a mock that comes out of a list still has the real result that it was given" {
  expect graded("for row in [Mock(total=fee(1))]:\n  assert row.total == 5") == :effective
}

test "a real result in a mock is never hollow, by whatever way the test comes to the mock" {
  finding = each("x = m", "x = [m][-1]", "x = list(\{1: m}.values())[0]", "for x in [m]: pass")
  (giving, check) = each(
    ("IT.total = fee(1)", "assert IT.total == 5"),
    ("IT.rate.return_value = fee(1)", "assert IT.rate() == 5"),
    ("IT.rate.side_effect = fee", "assert IT.rate(1) == 5"),
    ("IT.find().owner.name = fee(1)", "assert IT.find().owner.name == 5"),
    ("IT.rows = [Mock(total=fee(1))]", "assert IT.rows[-1].total == 5"),
    ("IT.send(fee(1))", "assert IT.send.call_args == mock.call(5)"),
    ("IT(fee(1))", "IT.assert_called_with(5)"),
  )
  given = giving.replace("IT", each("m", "x"))
  expect with_mock("{finding}\n{given}\n{check.replace("IT", each("m", "x"))}\nassert True")
    != :hollow
}

test "a subclass in another file counts, however it names its base" {
  heir = each(
    "from test_bank import Posting\nclass Audited(Posting[int]):",
    "from kit import Renamed\nclass Audited(Renamed):",
  )
  others: List<(Str, Str)> = [
    ("suite/kit.py", "import unittest\nfrom test_bank import Posting as Renamed"),
    ("suite/test_b.py", "import bank\n{heir}\n  def tearDown(self): assert bank.total()"),
  ]
  expect grades_among(posting, others) == [:uncertain]
}
