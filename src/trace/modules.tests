// Imports helpers, base classes and real code from other files.
import /src/samples { grades_among, importing, with_helper }

const helpers =
  "def same(a, b): assert a == b\ndef make():\n  import mock\n  return mock.Mock(return_value=5)"

test "a helper in another file is followed" {
  line = each(
    "from helpers import same, make",
    "from .helpers import *",
    "from . import helpers as h; same = h.same; make = h.make",
  )
  files: List<(Str, Str)> = [("suite/helpers.py", helpers), ("other/helpers.py", "")]
  expect importing(line, "same(fee(1), 2)", files) == :effective
  expect importing(line, "x = fee(1)\nsame(x, x)", files) == :hollow
  expect importing(line, "assert make()() == 5", files) == :hollow
}

test "a helper in another file whose check has been taken out makes its test hollow" {
  files: List<(Str, Str)> = [("suite/checks.py", "def assert_same(a, b): pass")]
  expect importing("from checks import assert_same", "assert_same(fee(1), 2)", files) == :hollow
}

test "an assertion gets the same grade in any file as it does beside the test" {
  body = each(
    "pass",
    "a == b",
    "print(a == b)",
    "assert a == b",
    "assert a == a",
    "try: assert a == b\n  except AssertionError: pass",
  )
  helper = "def assert_same(a, b):\n  {body}"
  module = each("checks", "helpers", "ledger", "utils")
  path = "suite/{module}.py"
  check = "assert_same(fee(1), 2)"
  expect importing("from {module} import assert_same", check, [(path, helper)])
    == with_helper(helper, check)
}

test "a helper in a file that wasn't read leaves a test uncertain" {
  expect importing(
    each("from helpers import same", "from .utils import same"),
    "same(fee(1), 2)\nassert True",
  ) == :uncertain
  expect importing("from tests.things import make", "assert make()() == 5") == :uncertain
}

test "classes are followed across files, and imports may form a cycle" {
  base = "import unittest, test_bank\nclass Base(unittest.TestCase):\n  def same(self, x): self.assertIs(x, x)"
  source = "from base import Base\nclass A(Base):\n  def test_it(self): self.same(fee(1))"
  expect grades_among(source, [("suite/base.py", base)]) == [:hollow]
  heir = "from test_bank import A as Parent\nclass B(Parent):\n  def same(self, x): assert x"
  expect grades_among(source, [("suite/base.py", base), ("suite/test_b.py", heir)]) == [:uncertain]
}

test "a module that doesn't support the tests is real code, even beside them" {
  source = "RATE = 5\ndef fee(n): return 2\ndef pay(n): assert n"
  place = each("src/bank.py", "suite/bank.py")
  expect importing("", "assert fee(1) == 2", [(place, source)]) == :effective
  expect importing("", "assert bank.RATE == 5", [(place, source)]) == :effective
  expect importing("", "fee(1)\nassert True", [(place, source)]) == :hollow
  expect importing("", "pay(fee(1))\nassert True", [(place, source)]) == :uncertain
  expect importing("", "assert fee(1) == 2", [("tests/bank.py", source)]) == :effective
  expect importing("", "assert bank.RATE == 5", [("tests/bank.py", source)]) == :uncertain
  expect importing("from money import *", "assert round(2.5) == 3") == :effective
}

test "a module isn't part of the tests just because one of its functions checks something" {
  files: List<(Str, Str)> = [("limits.py", "TIERS = (1, 2)\ndef check_limit(n): assert n < 3")]
  line = "from limits import TIERS, check_limit"
  expect importing(line, "assert TIERS == (1, 2)", files) != :hollow
  expect importing(line, "assert check_limit(1) is None", files) != :hollow
}

test "nothing that a module defines is the test's own constant, however the module looks" {
  sign = each("", "import unittest", "def check_limit(n): assert n < 3")
  value = each(
    "1",
    "'a'",
    "None",
    "(1, 2)",
    "((1,), 2)",
    "[1]",
    "\{'k': 1}",
    "\{1}",
    "frozenset([1])",
    "range(2)",
    "1 + 1",
  )
  (definition, use) = each(
    ("X = {value}", "X"),
    ("def X(): return {value}", "X()"),
    ("def X(n): return {value}", "X(1)"),
    ("class X: n = {value}", "X.n"),
    ("def verify_x(n): assert n\nX = verify_x", "X(1)"),
  )
  files: List<(Str, Str)> = [("limits.py", "{sign}\n{definition}")]
  expect importing("from limits import X", "assert {use} == {value}", files) != :hollow
}
