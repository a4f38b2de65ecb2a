// Compares a value with itself by a difference, or by `all`.
import /src/samples { graded, method }

test "comparing the difference of a value and itself with a constant is hollow" {
  check = each(
    "assert abs(IT - IT) < 0.01",
    "assert 1 / 100 >= math.fabs(IT - IT)",
    "assert IT - IT == pytest.approx(0)",
    "assert not IT - IT",
    "d = abs(IT - IT) / IT\nassert -1 < d < 1",
    "if abs(IT - IT) > 0.01: self.fail()",
    "self.assertAlmostEqual(round(IT - IT, 2), 0)",
    "for n in fee(2): self.assertLess(abs(IT - IT), 0.01)",
  )
  expect method("import math\nx = fee(1)\n{check.replace("IT", each("x", "x.total"))}") == :hollow
}

test "a self-comparison is uncertain if its sides are only alike, or real code has a say in it" {
  check = each(
    "assert abs(fee(2) - fee(2)) < 0.01",
    "assert abs(x - x) < 0.01 * x",
    "d = x - x\npay(d)\nassert d == 0",
    "assert x - x == []",
    "oks = [a == a for a in x]\npay(oks)\nassert all(oks)",
    "oks = (a == a for a in x)\nassert all(oks)",
    "assert all(fee(a) == fee(a) for a in x)",
  )
  expect graded("x = fee(1)\n{check}") == :uncertain
}

test "all of some self-comparisons is hollow" {
  check = each(
    "assert all(a == a for a, b in zip(x, [1, 2]))",
    "assert all([a.n <= a.n and b is b for a in x for b in a if b])",
    "self.assertTrue(all(abs(a - a) < 0.01 for a in x))",
    "assert not any(abs(a - a) > 0.01 for a in x)",
    "assert all(f'got \{a}' for a in x)",
  )
  expect method("x = fee(1)\n{check}") == :hollow
}

test "a check that only looks like a self-comparison is effective" {
  check = each(
    "assert abs(x - 2) < 0.01",
    "assert x - x != 0",
    "assert (x - x).currency == 'EUR'",
    "assert x - x == bank.ZERO",
    "assert fee(2) - fee(2) == -1",
    "assert not any(a != a for a in x)",
    "assert any(a == a for a in x)",
    "assert all(a == a and a for a in x)",
    "assert all(\{a: a == a for a in x})",
    "flags = [False for a in x]\npay(flags)\nassert not any(flags)",
  )
  expect graded("x = fee(1)\n{check}") == :effective
}
