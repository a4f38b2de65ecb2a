// Checks a mock's answers, and its record of calls.
import /src/samples { as_test, evidence, graded, with_helper, with_mock }

test "repeating a mock's script is hollow" {
  expect with_mock("assert m.rate() == 5") == :hollow
  expect with_mock("pay(m)\ngot = m.rate(fee(1))\nassert got * 2 > 9") == :hollow
  expect with_mock("m.find().owner = 'Ann'\nassert m.find(1).owner == 'Ann'") == :hollow
  expect with_mock("m.find.return_value = \{'n': Decimal(1)}\nassert m.find()['n'] == Decimal(1)")
    == :hollow
  expect with_mock("a = Account()\nm.find.return_value = a\nassert m.find() is a") == :hollow
  expect with_mock("m.side_effect = [1, 2]\nassert m() == 1") == :hollow
  expect with_mock("m.side_effect = lambda n: n + 1\nassert m(1) == 2") == :hollow
  expect with_mock("pay(m)\nm.balance = 1\nassert m.balance == 1") == :hollow
  expect with_mock("assert m.anything() is not None") == :hollow
  expect with_mock("m.side_effect = Overdrawn(1)\nwith pytest.raises(Overdrawn):\n  m()") == :hollow
  expect graded("import mock\nassert mock.Mock(**\{'a.return_value': 1}).a() == 1") == :hollow
  expect evidence(as_test("m = Mock()\nm.return_value = 5\nassert m() == 5"))
    == ["5: only repeats a mock's answer, which was set up on line 4"]
}

test "a mock's answer that has been through real code is a real result" {
  expect with_mock("assert fee(m) == m.rate()") == :effective
  expect with_mock("m.rate.return_value = fee(1)\nassert m.rate() == 5") == :effective
  expect with_mock("m.rate.side_effect = fee\nassert m.rate(1) == 5") == :effective
  expect with_mock("if fee(1): m.rate.return_value = 6\nassert m.rate() == 5") == :effective
  expect with_mock("m.balance = 1\npay(m)\nassert m.balance == 1") == :effective
  expect with_mock("m.side_effect = Overdrawn\nwith pytest.raises(Overdrawn):\n  pay(m)")
    == :effective
  expect with_mock("m.rows.return_value = []\npay(m)\nassert m.rows() == []") == :uncertain
  expect graded("assert Mock(wraps=fee)(1) == 2") == :effective
}

test "a script is still a script when real code had the mock beforehand" {
  expect with_mock("pay(m)\nm.rows.return_value = \{'n': 1}\nassert m.rows() == \{'n': 1}")
    == :hollow
  expect with_mock("pay(m)\nm.rate.side_effect = KeyError\npytest.raises(KeyError, m.rate)")
    == :hollow
  expect with_mock("pay(m)\nm.rows = rows = []\npay(1)\nassert rows == []") == :effective
  expect with_mock("pay(m)\nm.log = log = Mock()\npay(1)\nlog.assert_called()") == :effective
}

test "a script is followed through a with block, a patched class and a patched builtin" {
  expect with_mock("m.__enter__.return_value.n.return_value = 1\nwith m as x:\n  assert x.n() == 1")
    == :hollow
  expect with_mock("with m as x:\n  pay(x)\nx.send.assert_called()") == :effective
  expect graded(
    "with patch('bank.Account.total', return_value=5):\n  assert Account().total() == 5"
  ) == :hollow
  expect graded("with patch('bank.Account.total', return_value=5):\n  assert Account().fee() == 5")
    == :effective
  expect graded(
    "with patch('builtins.open', mock.mock_open(read_data='a')):\n  assert open('f').read() == 'a'"
  ) == :hollow
}

test "a side effect that's set on only one way may not be there" {
  expect with_mock("if fee(1): m.rate.side_effect = lambda: 1\nassert m.rate() == 5") == :effective
  expect with_mock("m.return_value = fee(1)\nif 'a' in 'b': m.side_effect = [1]\nassert m() == 5")
    == :uncertain
}

test "a mock's attribute may be real if only some ways put it back after real code had it" {
  body = each(
    "with contextlib.suppress(Overdrawn):\n  pay(m)\n  m.n = 0\nassert m.n == 0",
    "pay(m)\nif fee(1): m.n = 0\nassert m.n == 0",
    "pay(m)\nif fee(1): m.n = 0\nelse: assert m.n == 0",
  )
  expect graded("m = Mock(n=0)\n{body}") != :hollow
}

test "a mock can be scripted or reset in roundabout ways" {
  expect with_mock("setattr(m.rate, 'return_value', fee(1))\nassert m.rate() == 5") == :effective
  expect with_mock("for x in [m.rate]: x.return_value = fee(1)\nassert m.rate() == 5") == :uncertain
  expect with_mock("def later(): m.rate.return_value = 1\npay(later)\nassert m.rate() == 5")
    == :uncertain
  expect with_mock("m.send()\nif fee(1): m.reset_mock()\nm.send.assert_called()") == :effective
  expect with_mock("pay(lambda: setattr(m.rate, 'return_value', 1))\nassert m.rate() == 5")
    == :uncertain
}

test "a mock that comes out of a list still has the real result that it was given" {
  expect graded("for row in [Mock(total=fee(1))]:\n  assert row.total == 5") == :effective
}

test "a real result in a mock is never hollow, by whatever way the test comes to the mock" {
  finding = each("x = m", "x = [m][-1]", "x = list(\{1: m}.values())[0]", "for x in [m]: pass")
  (giving, check) = each(
    ("IT.total = fee(1)", "assert IT.total == 5"),
    ("IT.rate.return_value = fee(1)", "assert IT.rate() == 5"),
    ("IT.rate.side_effect = fee", "assert IT.rate(1) == 5"),
    ("IT.find().owner.name = fee(1)", "assert IT.find().owner.name == 5"),
    ("IT.rows = [Mock(total=fee(1))]", "assert IT.rows[-1].total == 5"),
    ("IT.send(fee(1))", "assert IT.send.call_args == mock.call(5)"),
    ("IT(fee(1))", "IT.assert_called_with(5)"),
  )
  given = giving.replace("IT", each("m", "x"))
  expect with_mock("{finding}\n{given}\n{check.replace("IT", each("m", "x"))}\nassert True")
    != :hollow
}

test "a mock's calls are a real result once real code can make them" {
  expect with_mock("pay(m)\nm.send.assert_called_once_with(5)") == :effective
  expect with_mock("pay([m.send])\nassert m.method_calls == []") == :effective
  expect with_mock("pay(m)\nassert m.open().close.call_count == 1") == :effective
  expect with_mock("m.send(fee(1))\nm.send.assert_called_with(2)") == :effective
  expect with_mock("if fee(1): m.send()\nm.send.assert_called()") == :effective
  expect with_mock("p = mock.PropertyMock()\ntype(m).x = p\npay(m)\np.assert_called()") != :hollow
  expect with_mock("pay(m)\nm.send(1)\nm.send.assert_called_once()") == :uncertain
}

test "a mock's calls aren't real if only the test makes them, or the assertion is misspelled" {
  expect with_mock("pay(1)\nm.send.assert_not_called()") == :hollow
  expect with_mock("x = fee(1)\nm.send(x)\nm.send.assert_called_once_with(x)") == :hollow
  expect with_mock("pay(m)\nm.send(1)\nm.send.assert_called_with(1)") == :hollow
  expect with_mock("m.send(1)\nassert m.send.call_count == 1") == :hollow
  expect with_mock(
    each("pay(m)\nassert m.send.called_once_with(5)", "pay(m)\nm.send.assert_called")
  ) == :hollow
}

test "a mock's calls aren't real if real code only decides whether call and check are reached" {
  around = each(
    "if fee(1):\n  BODY",
    "for n in fee(1):\n  BODY",
    "try:\n  pay(1); BODY\nexcept Overdrawn: pass",
  )
  body = each(
    "x = Mock(); x.send(1); x.send.assert_called_with(1)",
    "x = Mock(); x.send(1); assert x.send.call_count == 1",
    "x = Mock(return_value=[1]); assert x() == [1]",
  )
  expect graded(around.replace("BODY", body)) != :effective
}

test "a mock's calls are real once a way that real code chose has met another" {
  calling = each(
    "if fee(1): m.send()",
    "m.send()\nif fee(1): m.send()\nm.send()",
    "for n in fee(1): m.send()",
    "try: pay(1); m.send()\nexcept Overdrawn: pass",
    "def go():\n  if fee(1): return\n  m.send()\ngo()",
  )
  check =
    each("assert m.send.call_count == 2", "assert m.mock_calls", "m.send.assert_called_once()")
  expect with_mock("{calling}\n{check}") != :hollow
  expect with_mock("{calling}\nassert m.send.call_count == 2") == :effective
  expect with_mock("m(1)\nif fee(1): m(2)\nelse: m.assert_called_with(2)") == :uncertain
  expect with_mock("m(1)\nif fee(1): m(2)\nelse: m.assert_not_called()") == :uncertain
  expect with_mock("m.side_effect = [1, 2]\nif fee(1): m()\nassert m() == 1") == :uncertain
}

test "a call that the test may not have made leaves room for real code's" {
  expect with_mock("pay(m)\nif 'a' in 'b': m.send(1)\nm.send.assert_called_with(1)") == :uncertain
}

test "a helper may make a mock, or be the real code that uses one" {
  make = "def make(rate): return Mock(return_value=rate), fee(1)"
  expect with_helper(make, "m, due = make(5)\nassert m() == 5") == :hollow
  expect with_helper(make, "m, due = make(5)\nassert due == 5") == :effective
  expect with_helper(
    "def charge(m): m.send(5)",
    "m = Mock()\ncharge(m)\nm.send.assert_called_with(5)",
  ) == :effective
  expect with_helper("def ask(m): return m()", "assert ask(Mock(return_value=5)) == 5")
    == :uncertain
}
