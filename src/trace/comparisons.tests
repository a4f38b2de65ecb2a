// Compares values that are the same, or that only look so.
import /src/samples { graded, method }

test "comparing a value with itself is hollow" {
  expect graded("due = fee(1)\nexpected = due\nassert due == expected") == :hollow
  expect graded("a = Account()\nassert a.owner.name == a.owner.name") == :hollow
  expect graded("a = Account()\nassert a.rows[0] + 1 <= a.rows[0] + 1") == :hollow
  expect graded("x, y = fee(1), 2\nassert [x, y] == [x, 2]") == :hollow
  expect graded("x = fee(1)\nbox = \{'due': x}\nassert box['due'] is x") == :hollow
  expect graded("assert fee(1) == ANY") == :hollow
}

test "comparing two readings with nothing between them is hollow" {
  reading = each("m.n", "m.send.call_count", "self.n", "n", "f'\{x:>5}'", "x[-1]", "x + 2 * 3")
  check = each("assert IT == IT", "assert IT in (0, IT)", "self.assertEqual(second=IT, first=IT)")
  start = "m, x, n, self.n = Mock(), fee(1), 0, 0\ndef later():\n  nonlocal n\n  n = self.n = 1"
  expect method("{start}\npay(m, later)\n{check.replace("IT", reading)}") == :hollow
  expect graded("x = fee(1)\nassert [0, x][-1] == x") == :hollow
}

test "two copies that are made alike are uncertain, since one may have been changed" {
  made = each("xs[1:]", "xs + ys")
  start = "xs, ys = {each("fee(1)", "[1, 2]")}, [1]\nx, y = {made}, {made}"
  expect graded("{start}\npay(x)\nassert x == y") == :uncertain
  expect graded("x = fee(1)\nassert x[1:] {each("== x[1:]", "in [x[1:]]")}") == :uncertain
}

test "readings that only look alike aren't the same" {
  check = each(
    "x[1:] == x[:1]",
    "f'\{x!r}' == f'\{x!s}'",
    "x in \{0: x}",
    "[x, 0][-1] == x",
    "m.call_count + 1 == [m(), m.call_count + 1][1]",
    "m.call_count == [m.reset_mock(), m.call_count][1]",
    "m.n == [pay(1), m.n][1]",
  )
  expect graded("m, x = Mock(), fee(1)\npay(m)\nassert {check}") == :effective
  expect graded("m = Mock()\npay(m)\nn = m.call_count\npay(m)\nassert m.call_count == n")
    == :effective
}

test "two readings aren't the same once real code has run between them" {
  expect graded("a = Account()\nbefore = a.balance\na.pay(0)\nassert a.balance == before")
    == :effective
  expect graded("before = bank.count\npay(1)\nassert bank.count == before") == :effective
  expect graded("a = Account()\nassert a.x == [a.pay(), a.x][1]") == :effective
  expect graded("a = Account()\nx = a.x\na.y = 1\nassert a.x == x") == :effective
  expect graded("a = Account()\nb = a\nb += 1\nassert a is b") == :effective
  expect graded("x = fee(1)\nassert x != x") == :effective
  expect graded("x = fee(1)\nassert 0 < x == x") == :effective
  expect graded("assert bank.shared() is bank.shared()") == :effective
}

test "running the same real code twice is uncertain" {
  expect graded("expected = fee(100)\nassert fee(100) == expected") == :uncertain
  expect graded("a = Account()\nfirst = a.token\nassert a.token == first") == :uncertain
  expect graded("a = Account()\nassert a.cached is a.cached") == :uncertain
  expect graded("assert fee(100) == fee(101)") == :effective
}

test "comparing two runs of a method, a builtin or a call that's given a list is uncertain" {
  side = each("x.total()", "x.owner().name()", "sorted(x)", "repr(x)", "fee([1])")
  expect graded("x = Account()\nassert {side} == {side}") == :uncertain
  expect graded("x = Account()\na = x.total()\nb = x.total()\nassert a == b") == :uncertain
  expect graded("x = Account()\na = x.total()\nx.pay()\nassert a == x.total()") == :effective
}

test "a value that's compared with itself isn't made effective by what's around it" {
  check = each(
    "np.testing.assert_array_equal(x, x)",
    "import math\nassert math.isclose(x, x)",
    "assert bool(x == x)",
    "assert x in \{x}",
    "if x is not x: pytest.fail()",
    "assert Mock(return_value=bank.OK)() is bank.OK",
  )
  expect graded("x = fee(1)\n{check}") != :effective

  // Real code's hash decides whether a set finds it.
  expect graded("x = fee(1)\nassert x in \{x}") == :uncertain
}
