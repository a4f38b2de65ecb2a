// Calls builtins, and code that's only known by its name.
import /src/samples { graded, importing, method }

test "Python's own functions don't make a constant real" {
  expect graded("assert len([1, 2]) == 2") == :hollow
  expect graded("assert 'a'.upper() == 'A'") == :hollow
  expect graded("assert Decimal('1.0') + 1 == pytest.approx(2)") == :hollow
  expect graded("xs = list(range(3))\nxs.append(3)\nprint(xs)\nassert sorted(xs) == xs") == :hollow
  expect graded("rows = fee(1)\nassert len(rows) == len(rows)") == :hollow
}

test "Python's own functions don't make a constant real after a standard import *" {
  module = each("math", "unittest.mock", "decimal", "itertools")
  call = each(
    "abs(-2)",
    "all([1])",
    "any([1])",
    "format(2)",
    "max(1, 2)",
    "min(2, 3)",
    "round(2.1)",
    "sum([2])",
  )
  expect importing("from {module} import *", "assert {call} == 2") == :hollow
}

test "Python's own functions pass a real result on" {
  expect graded("assert len(fee(1)) == 2") == :effective
  expect graded("assert ', '.join([fee(1)]) == 'a'") == :effective
  expect graded("xs = []\nxs.append(fee(1))\nassert xs == [2]") == :effective
  expect graded("xs = list(range(3))\npay(*[xs])\nassert xs == [0, 1, 2]") == :effective
  expect graded("log = []\npay(on_done=log.append)\nassert not log") == :effective
  expect graded("d = \{}\nd.setdefault('a', []).append(fee(1))\nassert d == \{}") == :effective
  expect graded("rows = fee(1)\nassert list(rows) == list(rows)") == :uncertain
  expect graded("assert sorted([2, 1], key=fee) == [1, 2]") == :effective
  expect graded("x = 1\nexec('assert fee(x)')") == :uncertain
}

test "a real result that's given as an option isn't lost" {
  body = each(
    "assert Mock(None, fee)(1) == 2",
    "assert mock.mock_open(read_data=fee(1))().read() == 'a'",
    "assert hasattr(Mock(spec=Account), 'deposit')",
    "m = Mock()\nm.attach_mock(Mock(return_value=fee(1)), 'rate')\nassert m.rate() == 2",
    "with patch('bank.main', new_callable=Account) as a: assert a.balance == 0",
    "x = fee(1)\nwith patch('sys.stdout') as out: print(x)\nout.write.assert_any_call('2')",
    "assert 2 == pytest.approx(2.1, abs=fee(1))",
    "with pytest.raises(ValueError, match=bank.MESSAGE): raise ValueError('a')",
    "x = fee(1)\nwith pytest.raises(ValueError, match='2'): raise ValueError(x)",
  )
  expect graded(body) != :hollow
  expect method("self.assertAlmostEqual(1.0, 1.1, delta=fee(1))") != :hollow
}

test "a check in the style of another library leaves a test uncertain" {
  (line, check) = each(
    ("import pytest_check as check", "check.equal(fee(1), 2)"),
    ("from expects import expect, equal", "expect(fee(1)).to(equal(2))"),
    ("from nose.tools import eq_", "eq_(fee(1), 2)"),
    ("import sure", "fee(1).should.equal(2)"),
  )
  expect importing(line, "{check}\nassert True") == :uncertain
}

test "a word for a check counts wherever it stands in a call" {
  word = each("assume", "check", "expect", "must", "should", "verify", "assert_that")
  call = each(
    "WORD(x)",
    "WORD.equal(x, 2)",
    "WORD(x).to.equal(2)",
    "x.WORD.be(2)",
    "bank.WORD(x).is_true()",
  )
  expect graded("x = fee(1)\n{call.replace("WORD", word)}\nassert True") != :hollow
  expect graded("x = fee(1)\n{call.replace("WORD", "ledger")}\nassert True") == :hollow
}

test "the project's own names don't mean what a framework's do" {
  expect graded("assert bank.payroll.raises(2024) == [3]") == :effective
  expect importing("from bank.payroll import raises", "assert raises(2024) == [3]") == :effective
  expect graded("with bank.raises(Overdrawn): pay(1)\nassert True") == :uncertain
  expect graded("try: assert fee(1)\nexcept bank.AssertionError: pass") == :uncertain
  expect graded("try: assert fee(1)\nexcept bank.ERRORS: pass") == :uncertain

  own = "failureException = Overdrawn"
  expect method("try: self.assertTrue(fee(1))\nexcept AssertionError: pass", own) != :hollow
  expect method("try: self.assertTrue(fee(1))\nexcept Overdrawn: pass", own) == :hollow
}
