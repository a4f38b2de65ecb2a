// Puts a check inside `try`, and has a test raise or skip.
import /src/grading { Grade }
import /src/samples { as_test, evidence, graded }

// Grades a test that has a check in a `try`, with these handlers.
fn guarded(check: Str, handler: Str) -> Grade { graded("try:\n  {check}\n{handler}") }

test "a check whose failure is swallowed is hollow" {
  handler = each(
    "except: pass",
    "except Exception as e: print(e)",
    "except (KeyError, AssertionError): bank.log('failed')",
    "except BaseException: raise unittest.SkipTest()",
    "except KeyError: raise\nexcept Exception: return",
    "finally: return",
  )
  expect guarded("assert fee(1) == 2", handler) == :hollow
}

test "a check whose failure gets out is effective" {
  handler = each(
    "except Overdrawn: pass",
    "except AssertionError: print('failed'); raise",
    "except AssertionError as e: raise e\nexcept Exception: pass",
    "except Exception: raise Overdrawn()",
    "finally: pay(1)",
  )
  expect guarded("assert fee(1) == 2", handler) == :effective
}

test "a handler that may pass a failure on leaves the test uncertain" {
  expect guarded("assert fee(1)", "except Exception:\n  if bank.STRICT: raise") == :uncertain
  expect guarded("assert fee(1)", "except bank.ignored(): pass") == :uncertain
}

test "a failure doesn't get out just because its handler has a raise" {
  handler = each("return\n  raise", "pytest.skip('flaky')\n  raise", "bank.job.fail()")
  expect graded("try: assert fee(1)\nexcept AssertionError:\n  {handler}") == :uncertain
  expect graded(
    "try:\n  try: assert fee(1)\n  except AssertionError: raise KeyError\nexcept KeyError: pass"
  ) == :uncertain
  expect graded("try: assert fee(1)\nfinally: pytest.skip('flaky')") == :uncertain
}

test "the evidence points to the handler that swallows a failure" {
  expect evidence(as_test("try:\n  assert fee(1)\nexcept Exception:\n  pass")) == [
    "4: checks a real result, from `fee(...)` on line 4, but its failure is swallowed on line 5",
  ]
}

test "a try can expect an exception" {
  expect guarded("pay(-1); assert False", "except Overdrawn: pass") == :effective
  expect guarded("pay(-1)", "except Overdrawn: pass\nelse: raise AssertionError") == :effective
  expect guarded("pay(-1)", "except Overdrawn: return\nassert False") == :effective
  expect guarded("ok = False; pay(-1)", "except Overdrawn: ok = True\nassert ok") == :effective
  expect guarded("n = 1; pay(-1); n = 2", "except Overdrawn: pass\nassert n == 2") == :effective
  expect guarded("pay(-1)", "except Overdrawn as e: assert e.code == 5") == :effective
  expect guarded("pay(-1); assert False", "except Exception: pass") == :hollow
  expect guarded("pay(-1)", "except Overdrawn: assert True") == :hollow
  expect guarded("pay(-1)", "except Exception: pass") == :hollow
}

test "a failure that's kept for later still counts" {
  expect guarded("bad = []; assert fee(1)", "except AssertionError: bad.append(1)\nassert not bad")
    == :effective
  expect guarded("return", "finally: assert fee(1)") == :effective
  expect graded("x = 1\nwhile True:\n  try: break\n  finally: x = fee(1)\nassert x") == :effective
}

test "a raise is a check" {
  expect graded("if fee(1) != 2:\n  raise ValueError('wrong')") == :effective
  expect guarded("raise KeyError; assert fee(1)", "except KeyError: pass") == :hollow
}

test "a raise in a handler that gives its exception no name is a check" {
  expect graded("try: pay(1)\nexcept Overdrawn: raise AssertionError('refused')\nassert True")
    == :effective
}

test "an exception that the test raises may still hold a real result" {
  expect guarded("raise Overdrawn(5)", "except Overdrawn as e: assert e.amount == 5") == :effective
  expect graded(
    "x = fee(1)\nwith pytest.raises(KeyError) as e:\n  raise KeyError(x)\nassert e.value.args"
  ) == :effective
}

test "pytest's own failures get past `except Exception`" {
  expect guarded("pay(-1); pytest.fail()", "except Exception: pass") == :effective
  expect guarded("pytest.raises(Overdrawn, pay, 1)", "except Exception: pass") == :effective
  expect guarded("pytest.raises(Overdrawn, pay, 1)", "except: pass") == :hollow
}

test "a fixed check isn't hollow if real code decides whether its failure counts" {
  expect graded("with bank.quiet():\n  pay(1)\n  assert 'a' in 'b'") == :uncertain
  expect guarded("assert 'a' in 'b'", "finally:\n  if fee(1): return") == :uncertain
  leaving = "with contextlib.suppress(Overdrawn):\n  pay(1)\n  if 'a' in 'ab': return"
  expect graded("{leaving}\nassert 'a' in 'b'") == :uncertain
  outer = each("with bank.quiet():", "with contextlib.suppress(Overdrawn):")
  way_out = each("finally: pay(1)", "except AssertionError: pay(1); raise")
  expect graded("{outer}\n  try: assert 'a' in 'b'\n  {way_out}") == :uncertain
}

test "nothing after a skip is reached" {
  expect graded("pytest.skip('later')\nassert fee(1)") == :hollow
  expect graded("if bank.OFFLINE:\n  pytest.skip()\nassert fee(1)") == :effective
}
