// Calls functions that are defined beside the test, or inside it.
import /src/samples { graded, with_helper }

test "a helper's checks are judged with the values that the test gives it" {
  same = "def same(a, b=2, *more, **options):\n  assert a == b"
  expect with_helper(same, "same(fee(1))") == :effective
  expect with_helper(same, "same(2)\nsame(b=fee(1), a=2)") == :effective
  expect with_helper(same, "same(*fee(1))") == :effective
  expect with_helper(same, "x = fee(1)\nsame(x, x)") == :hollow
  expect with_helper(same, "pay(1)\nsame(2)") == :hollow
  expect with_helper(same, "try:\n  same(fee(1))\nexcept Exception:\n  pass") == :hollow
  expect with_helper(same, "pay(1)\nreturn\nsame(fee(1))") == :hollow
  expect with_helper("def positive(n):\n  if n < 1: raise ValueError", "positive(fee(1))")
    == :effective
}

test "a helper that checks nothing makes its test hollow" {
  expect with_helper("def check(x):\n  print(x)", "check(fee(1))") == :hollow
  expect with_helper("def check(x):\n  try: assert x\n  except: pass", "check(fee(1))") == :hollow
  expect with_helper("async def check(x):\n  assert x", "check(fee(1))") == :hollow
  expect graded("def inner():\n  assert fee(1)\npay(1)") == :hollow
  expect graded("async def inner():\n  assert fee(1)\nbank.run(inner())") == :uncertain
}

test "a function beside the tests may be the code under test" {
  expect with_helper("def add(a, b): return a + b", "assert add(1, 2) == 3") == :effective
  expect with_helper("def keep(x): return x", "x = fee(1)\nassert keep(x) == x") == :effective
  expect with_helper("def adder(a): return lambda b: a + b", "assert adder(1)(2) == 3")
    == :effective
  expect with_helper("def fill(xs): xs.append(1)", "xs = []\nfill(xs)\nassert xs") == :effective
  expect with_helper(
    "def validate(n):\n  if n < 0: raise KeyError",
    "pytest.raises(KeyError, validate, -1)",
  ) == :effective
  expect with_helper("def version(): return 2", "assert version() == 2") == :uncertain
  expect with_helper("def bump():\n  global N\n  N = 1\nN = 0", "assert N == 0") == :uncertain
}

test "dead code in a real function isn't taken for the test's check" {
  expect with_helper("def connect(tls):\n  if tls: bank.load_verify_paths()", "connect(False)")
    == :uncertain
}

test "a function inside a test is part of it" {
  expect graded("double = lambda n: n * 2\nassert double(2) == 4") == :hollow
  expect graded("def ok():\n  if fee(1): return True\n  return False\nassert ok()") == :effective
  expect graded("x = 1\ndef load():\n  nonlocal x\n  x = fee(1)\nload()\nassert x") == :effective
}

test "real code may call a function that it's given" {
  expect graded("log = []\npay(lambda n: log.append(n))\nassert not log") == :effective
  expect graded("pay(lambda: log.append(1))\nlog = []\npay(1)\nassert not log") == :effective
  expect graded("n = 0\ndef count():\n  nonlocal n\n  n = 1\npay(count)\nassert n == 0")
    == :effective
  expect graded("def done(n):\n  assert n\npay([done])\nassert True") == :uncertain
  expect graded("def never():\n  raise KeyError\nbank.hook = never\nassert True") == :uncertain
  expect with_helper("def a(x): b(x)\ndef b(x): assert x\nc = bank.partial(a)", "c(1)\nassert True")
    == :uncertain
}

test "a function that real code is given can't get at a variable that it only shares a name with" {
  hook = each(
    "def hook(xs): xs.append(1)",
    "def hook(): bank.xs()",
    "def hook():\n  def xs(): pass\n  xs()",
  )
  expect graded("xs = [1]\n{hook}\npay(hook)\nassert xs == [1]") == :hollow
  using = each(
    "def go(): xs.append(1)",
    "def go(xs=xs): xs.append(1)",
    "class A:\n    def xs(): xs.pop()",
  )
  expect graded("xs = [1]\ndef hook():\n  {using}\npay(hook)\nassert xs == [1]") == :effective
}

test "recursion and runaway helpers are given up on, and never called hollow" {
  expect with_helper("def walk(n):\n  assert n\n  walk(fee(n))", "walk(1)") == :uncertain
  var chain = "def h12(): assert True"
  for n in 0..12 {
    chain.add("\ndef h{n}(): h{n + 1}(); h{n + 1}(); h{n + 1}()")
  }

  expect with_helper(chain, "h0()") == :uncertain
}
