// Puts a check, or the value that it checks, behind a branch.
import /src/samples { as_test, evidence, graded, grades, indented, method }

test "a check that's never reached is hollow" {
  expect graded("if False:\n  assert fee(1) == 2") == :hollow
  expect grades("STRICT = 0\n" + as_test("if STRICT and fee(1):\n  assert fee(1)")) == [:hollow]
  expect graded("if fee(1):\n  return\nelse:\n  return\nassert fee(2)") == :hollow
  expect evidence(as_test("pay(1)\nreturn\nassert fee(1) == 2"))
    == ["5: never reached, because of the return on line 4"]
}

test "a check on a way that real code may take counts" {
  expect graded("if fee(1):\n  return\nassert fee(2)") == :effective
  expect graded("if fee(1) != 2:\n  assert False") == :effective
  expect graded("if fee(1) == 2:\n  return\nassert False") == :effective
  expect graded("match fee(1):\n  case [x]:\n    assert x") == :effective
  expect graded("match 1:\n  case bank.ONE:\n    return\nassert False") == :effective
  expect graded("if fee(1):\n  assert 'a' in 'b'") == :uncertain
}

test "a constant that real code chose is a real result" {
  expect graded("ok = True\nif fee(1) != 2:\n  ok = False\nassert ok") == :effective
  expect graded("assert (1 if fee(1) else 2) == 1") == :effective
  expect graded("bad = []\nfee(1) and bad.append(1)\nassert not bad") == :effective
  expect graded("x = 1\nif fee(1):\n  pay(1)\nassert x + 1 == 2") == :hollow
}

test "a change that real code chose isn't a real result until its way meets another" {
  expect graded("for n in fee(1):\n  xs = [1]\n  xs.append(2)\n  assert xs == [1, 2]") == :uncertain
  changing = each(
    "if fee(1): xs.append(1)",
    "if fee(1): xs.append(1)\nelse: xs.append(2)",
    "for n in fee(1): xs.append(1)",
    "while True:\n  if fee(1): break\n  xs.append(1)",
    "with contextlib.suppress(Overdrawn): pay(1); xs.append(1)",
    "def go():\n  if fee(1): return\n  xs.append(1)\ngo()",
  )
  expect graded("xs = []\n{changing}\nassert xs == [1]") == :effective
}

test "a failure isn't a real check if real code only leads to its condition" {
  source = "def test_it(given):\n  for n in fee(1):\n    if given != 2:\n      BODY"
  expect grades(source.replace("BODY", "pytest.fail()")) == [:uncertain]
  expect grades(source.replace("BODY", "if n: pytest.fail()")) == [:effective]
  expect grades(source.replace("BODY", "pass\n    pytest.fail()")) == [:effective]
}

test "a condition that a constant settles is hollow" {
  expect graded("assert fee(1) == 2 or 3") == :hollow
  expect graded("assert True or fee(1)") == :hollow
  expect graded("assert fee(1) and True") == :effective
  expect graded("assert (fee(1) or 3) == 3") == :effective
  expect graded("xs = fee(1) or [3]\npay(xs)\nassert xs") == :effective
}

test "a real operand that constants may settle doesn't make the rest of a condition real" {
  settled = each("(fee(1) or 1 + 1)", "('a' in 'ab' or fee(1))")
  rest = each("'a' in 'ab'", "given")
  check = each("{settled} and {rest}", "{rest} and {settled}")
  expect grades("def test_it(given): assert {check}") == [:uncertain]
  expect grades("def test_it(given): assert {check} and fee(2)") == [:effective]
}

test "a check isn't effective if nothing seems to lead to it" {
  body = each(
    "try: x = 1\nexcept KeyError: assert fee(1)",
    "try: raise KeyError\nexcept KeyError: pass\nexcept Overdrawn: assert fee(1)",
    "try: pay(1)\nexcept Exception: pass\nexcept Overdrawn: assert fee(1)",
    "with contextlib.suppress(KeyError): return\nassert fee(1)",
    "x = 1\nif fee(1): return\nx = 2\nwith contextlib.suppress(KeyError): return\nassert fee(1)",
    "for n in [1, 2]: break\nelse: assert fee(1)",
    "for n in range(2): return\nassert fee(1)",
    "match fee(1):\n  case _: return\nassert fee(1)",
    "assert False\nassert fee(1)",
  )
  expect graded(body) == :uncertain
  expect method("(self.assertTrue(n) for n in fee(1))") == :hollow
}

test "a check is effective if one way leads to it, though others may not" {
  start = each(
    "try: int('x')\nexcept ValueError: pass",
    "with contextlib.suppress(KeyError): \{}['k']",
    "for n in [1, 2]:\n  if fee(n): return",
    "for n in [1, 2]: break",
    "for n in fee(1): return",
    "match fee(1):\n  case n if n: return",
    "def stop(): assert False\nif given: stop()",
  )
  expect grades("def test_it(given):\n{indented("{start}\nassert fee(2)")}") == [:effective]
}

test "a check isn't effective if constants decide whether it's reached, in a way that isn't worked out" {
  body = each(
    "if NO: assert fee(1)",
    "if fee(1) and NO: assert fee(1)",
    "if not (fee(1) and NO): return\nassert fee(1)",
    "while NO: assert fee(1)",
    "while not NO: pay(1)\nassert fee(1)",
    "for n in fee(1):\n  if NO: assert n",
    "NO and self.assertTrue(fee(1))",
    "self.assertTrue(fee(1)) if NO else 0",
    "[self.assertTrue(n) for n in fee(1) if NO]",
    "match NO:\n  case True: assert fee(1)",
    "match NO:\n  case False: return\nassert fee(1)",
    "match fee(1):\n  case n if NO: assert n",
    "assert fee(1) or not NO",
  )
  expect method(body.replace("NO", each("(1 + 1 == 3)", "('a' in 'b')", "len([])"))) == :uncertain
  expect graded("assert fee(1) or [0]") == :hollow
}

test "a value isn't a real result if it's real only on a way that constants may rule out" {
  expect graded("x = 2\nif 1 + 1 == 3: x = fee(1)\nassert x == 2") == :uncertain
  expect graded("x = fee(1) if 1 + 1 == 3 else 2\nassert x == 2") == :uncertain
  expect graded("xs = []\nif 1 + 1 == 3: pay(xs)\nassert xs == []") == :uncertain
  expect graded("x = fee(1) if 1 + 1 == 3 else fee(2)\nassert x == 2") == :effective
}

test "a check is effective if constants don't decide whether it's reached, or they vary" {
  body = each(
    "if 'a' in 'b': pay(1)\nassert fee(1)",
    "def go():\n  if 'a' in 'b': return\n  pay(1)\ngo()\nassert fee(1)",
    "for n in [1, 2]:\n  if n % 2: assert fee(n)",
    "seen = []\nwhile len(seen) < 2:\n  if len(seen): assert fee(1)\n  seen.append(1)",
    "match 1:\n  case bank.ONE: assert fee(1)",
    "expected = [1]\nif expected is not None: assert fee(1) == expected",
    "error = KeyError\nif error is not None: pytest.raises(error, pay)",
    "skipped = ()\nassert 'a' in skipped or fee(1)",
    "assert fee(1) and 'a' in 'ab'",
    "assert (fee(1) or 1 + 1) == 2",
  )
  expect graded(body) == :effective
  source = "@pytest.mark.parametrize('n', [1, 2])\ndef test_it(n):\n  if n % 2: assert fee(n)"
  expect grades(source) == [:effective]
}
