import /src/grading { Grade }
import /src/samples {
  as_test, decorated, evidence, graded, grades, indented, method, with_fixture, with_helper,
  with_mock,
}

test "repeating a mock's script is hollow" {
  expect with_mock("assert m.rate() == 5") == :hollow
  expect with_mock("pay(m)\ngot = m.rate(fee(1))\nassert got * 2 > 9") == :hollow
  expect with_mock("m.find().owner = 'Ann'\nassert m.find(1).owner == 'Ann'") == :hollow
  expect with_mock("m.find.return_value = \{'n': Decimal(1)}\nassert m.find()['n'] == Decimal(1)")
    == :hollow
  expect with_mock("a = Account()\nm.find.return_value = a\nassert m.find() is a") == :hollow
  expect with_mock("m.side_effect = [1, 2]\nassert m() == 1") == :hollow
  expect with_mock("m.side_effect = lambda n: n + 1\nassert m(1) == 2") == :hollow
  expect with_mock("pay(m)\nm.balance = 1\nassert m.balance == 1") == :hollow
  expect with_mock("assert m.anything() is not None") == :hollow
  expect with_mock("m.side_effect = Overdrawn(1)\nwith pytest.raises(Overdrawn):\n  m()") == :hollow
  expect graded("import mock\nassert mock.Mock(**\{'a.return_value': 1}).a() == 1") == :hollow
  expect evidence(as_test("m = Mock()\nm.return_value = 5\nassert m() == 5"))
    == ["5: only repeats a mock's answer, which was set up on line 4"]
}

test "a mock's answer that has been through real code is a real result" {
  expect with_mock("assert fee(m) == m.rate()") == :effective
  expect with_mock("m.rate.return_value = fee(1)\nassert m.rate() == 5") == :effective
  expect with_mock("m.rate.side_effect = fee\nassert m.rate(1) == 5") == :effective
  expect with_mock("if fee(1): m.rate.return_value = 6\nassert m.rate() == 5") == :effective
  expect with_mock("m.balance = 1\npay(m)\nassert m.balance == 1") == :effective
  expect with_mock("m.side_effect = Overdrawn\nwith pytest.raises(Overdrawn):\n  pay(m)")
    == :effective
  expect with_mock("m.rows.return_value = []\npay(m)\nassert m.rows() == []") == :uncertain
  expect graded("assert Mock(wraps=fee)(1) == 2") == :effective
}

test "a mock's calls are a real result once real code can make them" {
  expect with_mock("pay(m)\nm.send.assert_called_once_with(5)") == :effective
  expect with_mock("pay([m.send])\nassert m.method_calls == []") == :effective
  expect with_mock("pay(m)\nassert m.open().close.call_count == 1") == :effective
  expect with_mock("m.send(fee(1))\nm.send.assert_called_with(2)") == :effective
  expect with_mock("if fee(1): m.send()\nm.send.assert_called()") == :effective
  expect with_mock("p = mock.PropertyMock()\ntype(m).x = p\npay(m)\np.assert_called()") != :hollow
  expect with_mock("pay(m)\nm.send(1)\nm.send.assert_called_once()") == :uncertain
}

test "they aren't if only the test makes them, or if the assertion is misspelled" {
  expect with_mock("pay(1)\nm.send.assert_not_called()") == :hollow
  expect with_mock("x = fee(1)\nm.send(x)\nm.send.assert_called_once_with(x)") == :hollow
  expect with_mock("pay(m)\nm.send(1)\nm.send.assert_called_with(1)") == :hollow
  expect with_mock("m.send(1)\nassert m.send.call_count == 1") == :hollow
  expect with_mock(
    each("pay(m)\nassert m.send.called_once_with(5)", "pay(m)\nm.send.assert_called")
  ) == :hollow
}

test "nor are they when real code decides only whether the call and its check are both reached" {
  around = each(
    "if fee(1):\n  BODY",
    "for n in fee(1):\n  BODY",
    "try:\n  pay(1); BODY\nexcept Overdrawn: pass",
  )
  body = each(
    "x = Mock(); x.send(1); x.send.assert_called_with(1)",
    "x = Mock(); x.send(1); assert x.send.call_count == 1",
    "x = Mock(return_value=[1]); assert x() == [1]",
  )
  expect graded(around.replace("BODY", body)) != :effective
}

test "they are once a way that real code chose has met another" {
  calling = each(
    "if fee(1): m.send()",
    "m.send()\nif fee(1): m.send()\nm.send()",
    "for n in fee(1): m.send()",
    "try: pay(1); m.send()\nexcept Overdrawn: pass",
    "def go():\n  if fee(1): return\n  m.send()\ngo()",
  )
  check =
    each("assert m.send.call_count == 2", "assert m.mock_calls", "m.send.assert_called_once()")
  expect with_mock("{calling}\n{check}") != :hollow
  expect with_mock("{calling}\nassert m.send.call_count == 2") == :effective
  expect with_mock("m(1)\nif fee(1): m(2)\nelse: m.assert_called_with(2)") == :uncertain
  expect with_mock("m(1)\nif fee(1): m(2)\nelse: m.assert_not_called()") == :uncertain
  expect with_mock("m.side_effect = [1, 2]\nif fee(1): m()\nassert m() == 1") == :uncertain
}

test "a helper may make a mock, or be the real code that uses one" {
  make = "def make(rate): return Mock(return_value=rate), fee(1)"
  expect with_helper(make, "m, due = make(5)\nassert m() == 5") == :hollow
  expect with_helper(make, "m, due = make(5)\nassert due == 5") == :effective
  expect with_helper(
    "def charge(m): m.send(5)",
    "m = Mock()\ncharge(m)\nm.send.assert_called_with(5)",
  ) == :effective
  expect with_helper("def ask(m): return m()", "assert ask(Mock(return_value=5)) == 5")
    == :uncertain
}

test "a stand-in that's written by hand isn't a real result by itself" {
  fake = "class FakeRates:\n  def rate(self): return 5"
  expect with_helper(fake, "assert FakeRates().rate() == 5") == :uncertain
  expect with_helper(fake, "rates = FakeRates()\npay(rates)\nassert rates.asked") == :effective
}

test "nor is its answer, when it never uses its real argument" {
  (members, call) = each(
    ("def rate(self, currency): return 5", "Fake().rate(bank.EUR)"),
    ("def rate(self, n, currency): return n + self.currency", "Fake().rate(1, currency=bank.EUR)"),
    ("def rate(self, *args, **kwargs): return 5", "Fake().rate(bank.EUR, on=fee(1))"),
    ("@staticmethod\n  def rate(currency, n): return n", "Fake().rate(bank.EUR, 5)"),
    ("def __call__(self, currency): return 5", "Fake()(bank.EUR)"),
    ("def __init__(self, currency): pass", "Fake(bank.EUR).rate()"),
  )
  expect graded("class Fake:\n  {members}\nassert {call} == 5") == :uncertain
}

test "one that uses it, or may, passes a real result on" {
  members = each(
    "def rate(self, currency): return currency.rate",
    "def rate(self, *args): return args[0]",
    "@staticmethod\n  def rate(currency): return currency",
    "pass",
  )
  expect graded("class Fake(Base):\n  {members}\nassert Fake().rate(bank.EUR)") == :effective
}

fn replaced(patching: Str, check: Str) -> Grade {
  body = "def total(self): return 7\n{patching}\nassert {check} == 7"
  grades("def test_it(monkeypatch, mocker):\n{indented(body)}")[0]
}

test "a method that the test has replaced with a plain function only repeats that" {
  patching = each(
    "monkeypatch.setattr(Account, 'total', IT)",
    "monkeypatch.setattr('bank.Account.total', IT)",
    "patch.object(Account, 'total', new=IT).start()",
    "mocker.patch('bank.Account.total', IT)",
  )
  function = each("total", "lambda *args: 7", "staticmethod(lambda: 7)", "classmethod(total)")
  expect replaced(patching.replace("IT", function), "Account().total()") == :hollow
  expect replaced(patching.replace("IT", "property(total)"), "Account().total") == :hollow
  expect replaced(patching.replace("IT", "classmethod(total)"), "Account.total()") == :hollow
  expect decorated("@patch.object(Account, 'n', lambda self: 7)", "assert Account().n()") == :hollow
  expect method(
    "with patch.object(Account, 'n', self.n): assert Account().n()",
    "def n(self): return 7",
  ) == :hollow
}

test "that's uncertain if real code may have changed the function or its answer" {
  patching = each(
    "Account.total = total",
    "rows = [7]\npatch.object(Account, 'total', lambda self: rows).start()",
  )
  expect replaced(patching, "Account().total()") == :uncertain

  // A function beside the tests may be the code under test.
  body = "with patch.object(Account, 'total', total): assert Account().total() == 7"
  expect with_helper("def total(self): return 7", body) == :uncertain
  expect with_helper("def total(self): return self.base", body) == :effective
}

test "a MonkeyPatch of the test's own leaves the method in doubt, until its block ends" {
  patching = "with monkeypatch.context() as m:\n  m.setattr(Account, 'total', total)"
  expect replaced("{patching}\n  x = Account().total()", "x") == :uncertain
  expect replaced("{patching}\n  x = Account().rate()", "x") == :effective
  expect replaced(patching, "Account().total()") == :effective
}

test "a patch that's started on only some ways may leave the real thing in place" {
  (target, check) =
    each(("Account, 'total'", "Account().total()"), ("bank, 'total'", "bank.total(1)"))
  patching = "monkeypatch.setattr({target}, {each("total", "Mock(return_value=7)")})"
  expect replaced("if {each("fee(1)", "'a' in 'b'")}: {patching}", check) != :hollow
}

test "a replacement that answers from self or from a real argument is real" {
  (function, check) = each(
    ("lambda self: self.base + 7", "Account().total()"),
    ("lambda self, n: n", "Account().total(fee(1))"),
    ("lambda self: fee(1)", "Account().total()"),
    ("lambda self: 7 if self.is_open else 0", "Account().total()"),
    ("classmethod(lambda cls: cls.LIMIT)", "Account().total()"),
    ("property(lambda self: self.base)", "Account().total"),
    ("total", "Account().rate()"),
    ("total", "Service().total()"),
  )
  expect replaced("monkeypatch.setattr(Account, 'total', {function})", check) == :effective
}

test "calling the very thing that was patched only repeats its script" {
  expect graded("with patch('bank.fee', return_value=5):\n  pay(1)\n  assert bank.fee(1) == 5")
    == :hollow
  expect graded("with patch('bank.RATE', 5):\n  assert bank.RATE == 5") == :hollow
  expect graded(
    "a = Account()\npatch.object(a, 'total', return_value=5).start()\nassert a.total() == 5"
  ) == :hollow
  expect graded("a = Account()\na.total = Mock(return_value=5)\nassert a.total() == 5") == :hollow
  expect grades(
    "def test_it(monkeypatch):\n  monkeypatch.setattr(bank, 'fee', lambda: 5)\n  assert bank.fee() == 5"
  ) == [:hollow]
  expect grades(
    "def test_it(mocker):\n  mocker.patch('bank.fee', return_value=5)\n  assert bank.fee() == 5"
  ) == [:hollow]
  expect with_fixture(
    "\ndef given():\n  with patch('bank.fee') as m: yield m",
    "given.return_value = 5\nassert bank.fee() == 5",
  ) == :hollow
}

test "it does however the patch is written" {
  expect graded("with patch(target='bank.fee', return_value=5): assert bank.fee() == 5") == :hollow
  expect graded(
    "with patch('bank.fee', return_value=5):\n  from bank import fee\n  assert fee() == 5"
  ) == :hollow
  expect grades(
    "def test_it(class_mocker):\n  class_mocker.patch('bank.fee', return_value=5)\n  assert bank.fee() == 5"
  ) == [:hollow]
  expect graded(
    "with patch.object(Account, 'n', new_callable=mock.PropertyMock, return_value=5):\n  assert Account().n == 5"
  ) == :hollow
}

test "a patch that isn't followed exactly leaves the name that it patches in doubt" {
  patcher = each(
    "patch(f'\{__name__}.fee', return_value=5)",
    "patch('test_bank.fee', return_value=5)",
    "patch.multiple(bank, fee=Mock(return_value=5))",
  )
  expect graded("with {patcher}: assert fee(Account()) == 5") == :uncertain
  expect graded("with {patcher}: assert pay(1) == 5") == :effective
  expect method("self.enterContext(patch('bank.fee', return_value=5))\nassert bank.fee() == 5")
    == :uncertain
}

test "what a patch doesn't cover is still real" {
  expect graded(
    "with patch('bank.count', 0):\n  pay(1)\n  from bank import count\n  assert count == 0"
  ) == :effective
  expect grades(
    "def test_it(mocker):\n  mocker.stop(mocker.patch('bank.fee'))\n  assert bank.fee()"
  ) == [:effective]
  expect graded("with patch('bank.fee', return_value=5):\n  assert fee(1) == 5") == :effective
  expect graded("with patch('bank.fee', return_value=5):\n  pass\nassert bank.fee(1) == 5")
    == :effective
  expect graded(
    "p = patch('bank.fee', return_value=5)\np.start()\np.stop()\nassert bank.fee() == 5"
  ) == :effective
  expect graded("with patch('bank.count', 0):\n  pay(1)\n  assert bank.count == 0") == :effective
  expect graded("a = Account()\nm = a.log = Mock()\nassert a.log is m") == :effective
  expect graded("a = Account()\na.log = Mock(return_value=1)\na.reset()\nassert a.log() == 1")
    == :effective
}

test "real code finds a patched mock once it runs" {
  expect graded("with patch('bank.send') as m:\n  pay(1)\nm.assert_called_once()") == :effective
  expect graded("with patch('bank.send') as m:\n  bank.send(1)\nm.assert_called_once()") == :hollow
  expect graded("log = []\nwith patch('bank.send', log.append):\n  pay(1)\nassert log")
    == :effective
  expect graded("def spy(n): assert n\nwith patch('bank.send', spy):\n  pay(1)\nassert True")
    == :uncertain
}

test "real code can't find a patch that has ended, or change a string" {
  expect graded("with patch('bank.fee', return_value=[1]): x = bank.fee()\npay(1)\nassert x == [1]")
    == :hollow
  expect graded("with patch('bank.send') as m: pass\npay(1)\nm.assert_not_called()") == :hollow
  expect graded("x = 'A'.lower()\npay(x)\nassert x == 'a'") == :hollow
  expect graded("x = 'a b'.split()\npay(x)\nassert x == ['a', 'b']") == :effective
}

test "decorators pass their mocks from the innermost out" {
  source = """
    @patch('bank.c', side_effect=fee)
    class TestFees:
      @patch('bank.b', return_value=2)
      @patch('bank.RATE', 0)
      @patch.object(bank, 'a', side_effect=fee)
      def test_it(self, a, b, c): assert CALLED() == 2
    """
  expect grades(source.replace("CALLED", "b")) == [:hollow]
  expect grades(source.replace("CALLED", each("a", "c", "bank.a"))) == [:effective]
}

test "a call that the test may not have made leaves room for real code's" {
  expect with_mock("pay(m)\nif 'a' in 'b': m.send(1)\nm.send.assert_called_with(1)") == :uncertain
}

test "a side effect that's set on only one way may not be there" {
  expect with_mock("if fee(1): m.rate.side_effect = lambda: 1\nassert m.rate() == 5") == :effective
  expect with_mock("m.return_value = fee(1)\nif 'a' in 'b': m.side_effect = [1]\nassert m() == 5")
    == :uncertain
}

test "nor may a value that's put back after real code has had the mock" {
  body = each(
    "with contextlib.suppress(Overdrawn):\n  pay(m)\n  m.n = 0\nassert m.n == 0",
    "pay(m)\nif fee(1): m.n = 0\nassert m.n == 0",
    "pay(m)\nif fee(1): m.n = 0\nelse: assert m.n == 0",
  )
  expect graded("m = Mock(n=0)\n{body}") != :hollow
}

test "a mock can be scripted or reset in roundabout ways" {
  expect with_mock("setattr(m.rate, 'return_value', fee(1))\nassert m.rate() == 5") == :effective
  expect with_mock("for x in [m.rate]: x.return_value = fee(1)\nassert m.rate() == 5") == :uncertain
  expect with_mock("def later(): m.rate.return_value = 1\npay(later)\nassert m.rate() == 5")
    == :uncertain
  expect with_mock("m.send()\nif fee(1): m.reset_mock()\nm.send.assert_called()") == :effective
  expect with_mock("pay(lambda: setattr(m.rate, 'return_value', 1))\nassert m.rate() == 5")
    == :uncertain
}

test "a script is still a script when real code had the mock beforehand" {
  expect with_mock("pay(m)\nm.rows.return_value = \{'n': 1}\nassert m.rows() == \{'n': 1}")
    == :hollow
  expect with_mock("pay(m)\nm.rate.side_effect = KeyError\npytest.raises(KeyError, m.rate)")
    == :hollow
  expect with_mock("pay(m)\nm.rows = rows = []\npay(1)\nassert rows == []") == :effective
  expect with_mock("pay(m)\nm.log = log = Mock()\npay(1)\nlog.assert_called()") == :effective
}

test "a script is followed through a with block, a patched class and a patched builtin" {
  expect with_mock("m.__enter__.return_value.n.return_value = 1\nwith m as x:\n  assert x.n() == 1")
    == :hollow
  expect with_mock("with m as x:\n  pay(x)\nx.send.assert_called()") == :effective
  expect graded(
    "with patch('bank.Account.total', return_value=5):\n  assert Account().total() == 5"
  ) == :hollow
  expect graded("with patch('bank.Account.total', return_value=5):\n  assert Account().fee() == 5")
    == :effective
  expect graded(
    "with patch('builtins.open', mock.mock_open(read_data='a')):\n  assert open('f').read() == 'a'"
  ) == :hollow
}

test "a mock that comes out of a list still has the real result that it was given" {
  expect graded("for row in [Mock(total=fee(1))]:\n  assert row.total == 5") == :effective
}

test "a real result in a mock is never hollow, by whatever way the test comes to the mock" {
  finding = each("x = m", "x = [m][-1]", "x = list(\{1: m}.values())[0]", "for x in [m]: pass")
  (giving, check) = each(
    ("IT.total = fee(1)", "assert IT.total == 5"),
    ("IT.rate.return_value = fee(1)", "assert IT.rate() == 5"),
    ("IT.rate.side_effect = fee", "assert IT.rate(1) == 5"),
    ("IT.find().owner.name = fee(1)", "assert IT.find().owner.name == 5"),
    ("IT.rows = [Mock(total=fee(1))]", "assert IT.rows[-1].total == 5"),
    ("IT.send(fee(1))", "assert IT.send.call_args == mock.call(5)"),
    ("IT(fee(1))", "IT.assert_called_with(5)"),
  )
  given = giving.replace("IT", each("m", "x"))
  expect with_mock("{finding}\n{given}\n{check.replace("IT", each("m", "x"))}\nassert True")
    != :hollow
}
