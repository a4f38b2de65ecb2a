// Replaces real code with a function or a fake that's written by hand.
import /src/grading { Grade }
import /src/samples { decorated, graded, grades, indented, method, with_helper }

test "a stand-in that's written by hand isn't a real result by itself" {
  fake = "class FakeRates:\n  def rate(self): return 5"
  expect with_helper(fake, "assert FakeRates().rate() == 5") == :uncertain
  expect with_helper(fake, "rates = FakeRates()\npay(rates)\nassert rates.asked") == :effective
}

test "a fake's answer isn't a real result when it never uses its real argument" {
  (members, call) = each(
    ("def rate(self, currency): return 5", "Fake().rate(bank.EUR)"),
    ("def rate(self, n, currency): return n + self.currency", "Fake().rate(1, currency=bank.EUR)"),
    ("def rate(self, *args, **kwargs): return 5", "Fake().rate(bank.EUR, on=fee(1))"),
    ("@staticmethod\n  def rate(currency, n): return n", "Fake().rate(bank.EUR, 5)"),
    ("def __call__(self, currency): return 5", "Fake()(bank.EUR)"),
    ("def __init__(self, currency): pass", "Fake(bank.EUR).rate()"),
  )
  expect graded("class Fake:\n  {members}\nassert {call} == 5") == :uncertain
}

test "a fake that uses its real argument, or may, passes a real result on" {
  members = each(
    "def rate(self, currency): return currency.rate",
    "def rate(self, *args): return args[0]",
    "@staticmethod\n  def rate(currency): return currency",
    "pass",
  )
  expect graded("class Fake(Base):\n  {members}\nassert Fake().rate(bank.EUR)") == :effective
}

fn replaced(patching: Str, check: Str) -> Grade {
  body = "def total(self): return 7\n{patching}\nassert {check} == 7"
  grades("def test_it(monkeypatch, mocker):\n{indented(body)}")[0]
}

test "a method that the test has replaced with a plain function only repeats that" {
  patching = each(
    "monkeypatch.setattr(Account, 'total', IT)",
    "monkeypatch.setattr('bank.Account.total', IT)",
    "patch.object(Account, 'total', new=IT).start()",
    "mocker.patch('bank.Account.total', IT)",
  )
  function = each("total", "lambda *args: 7", "staticmethod(lambda: 7)", "classmethod(total)")
  expect replaced(patching.replace("IT", function), "Account().total()") == :hollow
  expect replaced(patching.replace("IT", "property(total)"), "Account().total") == :hollow
  expect replaced(patching.replace("IT", "classmethod(total)"), "Account.total()") == :hollow
  expect decorated("@patch.object(Account, 'n', lambda self: 7)", "assert Account().n()") == :hollow
  expect method(
    "with patch.object(Account, 'n', self.n): assert Account().n()",
    "def n(self): return 7",
  ) == :hollow
}

test "a replaced method is uncertain if real code may have changed it or its answer" {
  patching = each(
    "Account.total = total",
    "rows = [7]\npatch.object(Account, 'total', lambda self: rows).start()",
  )
  expect replaced(patching, "Account().total()") == :uncertain

  // A function beside the tests may be the code under test.
  body = "with patch.object(Account, 'total', total): assert Account().total() == 7"
  expect with_helper("def total(self): return 7", body) == :uncertain
  expect with_helper("def total(self): return self.base", body) == :effective
}

test "a MonkeyPatch of the test's own leaves the method in doubt, until its block ends" {
  patching = "with monkeypatch.context() as m:\n  m.setattr(Account, 'total', total)"
  expect replaced("{patching}\n  x = Account().total()", "x") == :uncertain
  expect replaced("{patching}\n  x = Account().rate()", "x") == :effective
  expect replaced(patching, "Account().total()") == :effective
}

test "a patch that's started on only some ways may leave the real thing in place" {
  (target, check) =
    each(("Account, 'total'", "Account().total()"), ("bank, 'total'", "bank.total(1)"))
  patching = "monkeypatch.setattr({target}, {each("total", "Mock(return_value=7)")})"
  expect replaced("if {each("fee(1)", "'a' in 'b'")}: {patching}", check) != :hollow
}

test "a replacement that answers from self or from a real argument is real" {
  (function, check) = each(
    ("lambda self: self.base + 7", "Account().total()"),
    ("lambda self, n: n", "Account().total(fee(1))"),
    ("lambda self: fee(1)", "Account().total()"),
    ("lambda self: 7 if self.is_open else 0", "Account().total()"),
    ("classmethod(lambda cls: cls.LIMIT)", "Account().total()"),
    ("property(lambda self: self.base)", "Account().total"),
    ("total", "Account().rate()"),
    ("total", "Service().total()"),
  )
  expect replaced("monkeypatch.setattr(Account, 'total', {function})", check) == :effective
}
