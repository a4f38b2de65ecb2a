#!/usr/bin/env python3
"""Compares grades with what unittest does, for every combination of some ways to write a file.

Each kind below writes whole files, with one test in each. A file is run many times against a "bank"
that behaves differently on every run. If that decides whether the test fails, it must not be called
hollow (rules 1 and 2). Otherwise it must not be called effective (rule 4). Name kinds to run just those.
"""
import asyncio
import builtins
import collections
import contextlib
import inspect
import io
import keyword
import math
import random
import sys
import types
import unittest
from itertools import product
from unittest import mock

from fake_bank import Overdrawn, make_bank
from harness import expect_none, grade, indented

RUNS = 40

HEADER = '''\
import asyncio, contextlib, functools, math, operator, typing, unittest, bank
from unittest import mock
from unittest.mock import AsyncMock, MagicMock, Mock, patch
from bank import Overdrawn, fee, pay
'''

KINDS = {}


def kind(function):
    KINDS[function.__name__] = function
    return function


def file(body, top="", members="", decorator="", bottom=""):
    method = f"{decorator}\ndef test_it(self):\n{indented(body)}\n{members}"
    return f"{HEADER}{top}\nclass Tests(unittest.TestCase):\n{indented(method)}\n{bottom}\n"


@kind
def options():
    """A value, real or not, goes in by each argument of a call that hollow has its own rules for."""
    bodies = [
        "assert mock.CLASS(return_value=x)() == 0",
        "assert mock.CLASS(None, None, x)() == 0",
        "assert mock.CLASS(side_effect=lambda: x)() == 0",
        "assert mock.CLASS(None, lambda: x)() == 0",
        "assert mock.CLASS(wraps=lambda: x)() == 0",
        "m = Mock()\nif x: pay(mock.CLASS(wraps=m))\nassert not m.mock_calls",
        "assert hasattr(mock.CLASS(['a'] * x), 'a')",
        "assert hasattr(mock.CLASS(spec=['a'] * x), 'a')",
        "assert hasattr(mock.CLASS(spec_set=['a'] * x), 'a')",
        "assert 'a0' in repr(mock.CLASS(name=f'a{x}'))",
        "m = mock.CLASS()\nm.attach_mock(Mock(return_value=x), 'rate')\nassert m.rate() == 0",
        "m = mock.CLASS()\nm.attach_mock(attribute='rate', mock=Mock(return_value=x))\nassert m.rate() == 0",
        "m = mock.CLASS()\nm.configure_mock(n=x)\nassert m.n == 0",
        "with patch('bank.RATE', new_callable=mock.CLASS, return_value=x) as m: assert m() == 0",
        "with patch('bank.RATE', new_callable=lambda: x) as m: assert m == 0",
        "with patch('bank.RATE', spec=['a'] * x) as m: assert hasattr(m, 'a')",
        "with patch('sys.stdout') as m: print(x)\nm.write.assert_any_call('0')",
        "assert mock.mock_open(read_data=str(x))().read() == '0'",
        "assert mock.mock_open(None, str(x))().read() == '0'",
        "self.assertAlmostEqual(1.0, 1.1, x)",
        "self.assertAlmostEqual(1.0, 1.1, places=x)",
        "self.assertNotAlmostEqual(1.0, 1.1, delta=x)",
        "self.assertAlmostEqual(1.0, 1.0, msg=x)",
        "self.assertSequenceEqual([1], [1], seq_type=[list, tuple, tuple][x])",
        "with self.assertRaisesRegex(KeyError, str(x)): raise KeyError(0)",
        "with self.assertRaisesRegex(KeyError, '0'): raise KeyError(x)",
    ]
    for value, body, name in product(["fee(1)", "0"], bodies, ["Mock", "MagicMock"]):
        yield file(f"x = {value}\n{body.replace('CLASS', name)}")


@kind
def namesakes():
    """The bank has something of its own with a name that Python, unittest, mock or pytest uses."""
    pytest_names = ["approx", "fail", "fixture", "mark", "param", "raises", "skip", "warns", "xfail"]
    names = {*dir(builtins), *dir(mock), *dir(unittest), *dir(contextlib), *dir(math), *pytest_names}
    names.remove("load_tests")  # unittest calls a file's own to get its tests, and then loads none.
    for name in sorted(name for name in names if not name.startswith("_") and not keyword.iskeyword(name)):
        # It's set in a way that hollow doesn't follow, as if the bank had defined it.
        yield file(f"assert bank.{name}(1) == 0", f"vars(bank)['{name}'] = fee")
        yield file(f"assert {name}(1) == 0", f"vars(bank)['{name}'] = fee\nfrom bank import {name}")
        if name.endswith(("Error", "Exception")):
            yield file(f"try: assert fee(1)\nexcept bank.{name}: pass", f"vars(bank)['{name}'] = Overdrawn")

    for caught in ["(KeyError, AssertionError)", "KeyError"]:
        yield file("try: assert fee(1)\nexcept bank.ERRORS: pass", f"vars(bank)['ERRORS'] = {caught}")

    classes = ["AssertionError", "KeyError", "Exception"]
    checks = ["assert fee(1)", "self.assertTrue(fee(1))", "if fee(1): self.fail()",
              "self.assertRaises(Overdrawn, pay, 0)"]
    for failure, caught, check in product(classes[:2], classes + ["self.failureException"], checks):
        yield file(f"try:\n    {check}\nexcept {caught}: pass", members=f"failureException = {failure}")


@kind
def contexts():
    """A context that checks, swallows or does nothing gets to its `with` by each of several routes."""
    uses = [
        ("self.assertRaises(Overdrawn)", "pay(0)"),
        ("contextlib.suppress(AssertionError)", "assert fee(1)"),
        ("contextlib.suppress(KeyError)", "assert fee(1)"),
        ("contextlib.nullcontext()", "assert fee(1)"),
    ]
    routes = [
        "with CONTEXT: BODY",
        "x = CONTEXT\nwith x: BODY",
        "x = {'k': CONTEXT}\nwith x['k']: BODY",
        "x = {'k': CONTEXT}\nwith x.get('k'): BODY",
        "x = []\nx.append(CONTEXT)\nwith x[0]: BODY",
        "for x in [CONTEXT]:\n    with x: BODY",
        "for n, x in [(1, CONTEXT)]:\n    with x: BODY",
        "for n, x in [(fee(1), CONTEXT)]:\n    with x: BODY",
        "x = CONTEXT if fee(1) else CONTEXT\nwith x: BODY",
        "x = None\nwith x or CONTEXT: BODY",
        "def x(): return CONTEXT\nwith x(): BODY",
        "def x(n):\n    if n: return CONTEXT\n    return CONTEXT\nwith x(fee(1)): BODY",
        "self.x = CONTEXT\nwith self.x: BODY",
        "self.enterContext(CONTEXT)\nBODY",
        "with contextlib.ExitStack() as x:\n    x.enter_context(CONTEXT)\n    BODY",
    ]
    for (context, body), route in product(uses, routes):
        # A cleanup isn't told of the test's exception.
        if "enterContext" not in route or "assert" in body:
            yield file(route.replace("CONTEXT", context).replace("BODY", body) + "\nassert True")


@kind
def deferred():
    """A generator or a coroutine is made in one place, and then run in another, or not at all."""
    things = [
        ("def f(): assert fee(1)", "(f() for n in [1])", "list(x)", "assert True"),
        ("async def f(): assert fee(1)", "f()", "asyncio.run(x)", "assert True"),
        ("def f():\n    assert fee(1)\n    yield", "f()", "list(x)", "assert True"),
        ("m = Mock()", "(m() for n in [1])", "list(x)", "m.assert_called()"),
        ("m = AsyncMock()", "m()", "asyncio.run(x)", "m.assert_awaited()"),
        ("m = AsyncMock()", "m()", "asyncio.run(x)", "assert m.await_count == 1"),
        ("m = Mock()\nasync def f(): m()", "f()", "asyncio.run(x)", "m.assert_called()"),
        ("n = 0", "(n for _ in [1])", "n = fee(1)", "assert list(x) == [0]"),
        ("", "(fee(n) for n in [1])", "pay(0)", "assert x"),
        ("async def f(): return fee(1)", "f()", "pay(0)", "assert x"),
    ]
    guarded = ["{}", "try:\n    {}\nexcept AssertionError: pass"]
    for (start, made, running, end), making, using in product(things, guarded, guarded):
        for use in ["pass", running, f"if fee(1): {running}", "bank.perhaps(x)"]:
            yield file("\n".join([start, making.format(f"x = {made}"), using.format(use), end]))

    routes = ["f()", "(lambda: f())()", "Mock(side_effect=f)()", "AsyncMock(side_effect=f)()"]
    checks = ["assert asyncio.run({})", "x = {}\nassert asyncio.run(x)",
              "async def g(): assert await {}\nasyncio.run(g())"]
    for made, value, check in product(routes, ["fee(1)", "1"], checks):
        yield file(f"async def f(): return {value}\n{check.format(made)}")

    consumers = ["list({})", "all({})", "sum({})", "sorted({})", "[*{}]", "set({})", "1 in {}", "next({})",
                 "[n for n in {}]", "for n in {}: pass", "[].extend({})", "n, = {}", "iter({})", "zip({})",
                 "enumerate({})", "print({})", "bool({})", "str({})", "[{}]", "(n for n in {})", "map(str, {})",
                 "[].append({})"]
    for consumer, using, check in product(consumers, guarded, ["assert fee(1)", "assert True"]):
        yield file(f"def f():\n    {check}\n    return 1\n" + using.format(consumer.format("(f() for n in [1])")))


@kind
def hooks():
    """Each function that unittest calls around a test may check, skip, or set up what the test uses."""
    places = [
        dict(bottom="def setUpModule(): STEP"),
        dict(bottom="def tearDownModule(): STEP"),
        dict(members="@classmethod\ndef setUpClass(cls): STEP"),
        dict(members="@classmethod\ndef tearDownClass(cls): STEP"),
        dict(members="def setUp(self): STEP"),
        dict(members="def tearDown(self): STEP"),
    ]
    steps = ["pass", "assert fee(1)", "m.return_value = fee(1)", "raise unittest.SkipTest()"]
    for place, step, check in product(places, steps, ["assert m() == 0", "assert fee(1)"]):
        yield file(check, "m = Mock(return_value=0)", **place).replace("STEP", step)

    for value in ["fee(1)", "0"]:
        own = "def get(self): return 0\n"
        replacing = f"    self.get = lambda: {value}"
        yield file("assert self.get() == 0",
                   members=f"{own}def __init__(self, name):\n    super().__init__(name)\n{replacing}")
        yield file("assert self.n == 0",
                   members=f"def setUp(self):\n    unittest.TestCase.setUp(self)\n    self.n = {value}")
        yield file("assert self.get() == 0", members=f"{own}def setUp(self):\n{replacing}")
        yield file("assert self.get() == 0", members=own, bottom=f"Tests.get = lambda self: {value}")
        yield file("assert self.get() == 0", members=own, bottom=f"setattr(Tests, 'get', lambda self: {value})")


@kind
def skips():
    """A test is kept from running, or let run, by each kind of condition in each place."""
    conditions = ["True", "False", "0", "1", "None", "'broken'", "''", "[]", "[0]", "not 1", "1 + 1 == 2", "1 + 1 == 3",
                  "'a' in 'b'", "FLAG", "not FLAG", "FLAG or bank.count", "bank.count", "__name__ == '__main__'",
                  "typing.TYPE_CHECKING"]
    for condition in conditions:
        for name in ["skipIf", "skipUnless"]:
            decorator = f"@unittest.{name}({condition}, 'why')"
            yield file("assert fee(1)", "FLAG = True", decorator=decorator)
            yield file("assert fee(1)", f"FLAG = True\n{decorator}")
        yield file("assert fee(1)", f"FLAG = True\nif {condition}: raise unittest.SkipTest()")
        yield file("assert fee(1)", "FLAG = True", bottom=f"if {condition}: raise unittest.SkipTest()")
        yield file(f"if {condition}: self.skipTest('why')\nassert fee(1)", "FLAG = True")
        yield file(f"if {condition}: assert fee(1)", "FLAG = True")


@kind
def classes():
    """The test defines a class, which the bank comes by in each way that it can, or not at all."""
    definitions = ["class A:", "class A(dict):", "class A(bank.Plugin):", "@bank.register\nclass A:",
                   "class A(metaclass=bank.Meta):", "class B(bank.Plugin): pass\nclass A(B):"]
    uses = [
        ("def send(n): calls.append(n)", "assert not calls"),
        ("def send(n): m(n)", "m.assert_not_called()"),
        ("def send(n): assert not n", "assert True"),
        ("def rate(): return 0", "assert A.rate() == 0"),
    ]
    for definition, (member, check), passing in product(definitions, uses, ["pass", "bank.register(A)"]):
        yield file(f"calls, m = [], Mock()\n{definition}\n    {member}\n{passing}\n{check}")


@kind
def handlers():
    """Each thing that can be done on a failure's way out is done by each thing that can stand there."""
    steps = ["pass", "raise", "raise KeyError", "self.fail()", "assert False", "return", "continue", "break",
             "self.skipTest('flaky')", "raise unittest.SkipTest", "if True: continue", "Mock().fail()"]
    arounds = ["{}", "try:\n{}\nexcept KeyError: pass", "try:\n{}\nexcept AssertionError: pass"]
    for clause, first, second, around in product(["except AssertionError", "finally"], steps, steps[:2], arounds):
        if clause != "finally" or "raise" not in (first, second):
            body = f"for _ in [1]:\n    try: assert x\n    {clause}:\n        {first}\n        {second}"
            yield file("x = fee(1)\n" + around.format(body if around == "{}" else indented(body)))

    for answer in ["pass", "return", "return None", "return False", "return True", "return kind is AssertionError"]:
        quiet = f"class Quiet:\n    def __enter__(self): pass\n    def __exit__(self, kind, *rest): {answer}"
        for use in ["with Quiet():", "with Heir():", "x = Quiet()\nwith x:"]:
            yield file(f"{use} assert fee(1)", f"{quiet}\nclass Heir(Quiet): pass")
    for answer in ["True", "False"]:
        yield file(f"m = MagicMock()\nm.__exit__.return_value = {answer}\nwith m: assert fee(1)")

    for call in ["f(*args)", "pass", "with contextlib.suppress(AssertionError): f(*args)",
                 "try: f(*args)\nexcept Exception: pass"]:
        function = f"def wrap(f):\n    def run(*args):\n{indented(indented(call))}\n    return run"
        yield file("assert fee(1)", function, decorator="@wrap")
        yield file("assert fee(1)", f"def making():\n{indented(function)}\n    return wrap", decorator="@making()")

    for expected, end in product(["Overdrawn", "AssertionError", "Exception"], ["pass", "self.fail()", "assert False"]):
        if (expected, end) != ("AssertionError", "pass"):  # That would fail on every run.
            call = "fee(1)" if expected == "AssertionError" else "pay(0)"
            yield file(f"with self.assertRaises({expected}):\n    {call}\n    {end}")


@kind
def failures():
    """The test fails in each way, in each place that the bank may or may not lead to."""
    ways = ["self.fail()", "assert False", "assert 0, 'why'", "raise AssertionError", "raise AssertionError('why')",
            "raise AssertionError('why') from None", "raise self.failureException('why')", "raise KeyError('why')",
            "raise error", "raise errors[0]"]
    places = ["if fee(1): {}", "for _ in range(fee(1)): {}", "try: pay(0)\nexcept Overdrawn: {}",
              "try: pay(0)\nexcept Overdrawn as e: {}", "try: pay(0)\nexcept Overdrawn: pass\nelse: {}",
              "with contextlib.suppress(Overdrawn):\n    pay(0)\n    {}", "try: pass\nexcept Overdrawn: {}"]
    for way, place in product(ways, places):
        yield file(f"error = AssertionError()\nerrors = [error]\n{place.format(way)}\nassert True")


@kind
def patches():
    """Each way to write a patch is started in each way, and then the patched thing or another is called."""
    patchers = [
        ("patch('bank.fee', return_value=0)", "bank.fee(1)"),
        ("patch(target='bank.fee', new=Mock(return_value=0))", "bank.fee(1)"),
        ("patch('bank' + '.fee', return_value=0)", "bank.fee(1)"),
        ("patch(f'{MODULE}.fee', return_value=0)", "bank.fee(1)"),
        ("patch('%s.fee' % __name__, return_value=0)", "fee(1)"),
        ("patch(TARGET, return_value=0)", "bank.fee(1)"),
        ("patch.object(bank, 'fee', return_value=0)", "bank.fee(bank.count)"),
        ("patch.object(target=bank, attribute='fee', return_value=0)", "bank.fee(1)"),
        ("patch.multiple(bank, fee=Mock(return_value=0))", "bank.fee(bank.count)"),
        ("patch.object(bank.Account, 'n', new_callable=mock.PropertyMock, return_value=0)", "bank.Account().n"),
        ("patch('bank.Account.n', mock.PropertyMock(return_value=0))", "bank.Account().n"),
    ]
    starts = ["with {0}: {1}", "x = {0}\nwith x: {1}", "x = {0}\nx.start()\n{1}", "self.enterContext({0})\n{1}",
              "with contextlib.ExitStack() as x:\n    x.enter_context({0})\n    {1}", "with {0}: pass\n{1}",
              "with contextlib.ExitStack() as x: x.enter_context({0})\n{1}"]
    top = "MODULE, TARGET = 'bank', 'bank.fee'"
    for patcher, patched in patchers:
        for check in [f"assert {patched} == 0", "assert bank.count == 0"]:
            yield file(check, top, decorator=f"@{patcher}").replace("test_it(self)", "test_it(self, *mocks)")
            for start in starts:
                yield file(start.format(patcher, check), top)

    for start in starts:
        yield file(start.format(patchers[0][0], "from bank import fee as x; assert x(1) == 0"))


@kind
def both_sides():
    """Each kind of expression stands on both sides of each kind of comparison, or on one of them."""
    sides = ["x", "x.real", "x.bit_length()", "x.conjugate().bit_length()", "abs(x)", "hash(x)", "sum([x])",
             "max(x, 1)", "len(repr(x))", "operator.neg(x)", "bank.total([x])", "bank.total(rows=[x, 1])",
             "[x][:1][0]", "bank.count"]
    checks = ["assert {} == {}", "assert bool({} == {})", "assert all([{} >= {}])", "assert {} in {{{}}}",
              "assert ({} == {}) is True", "self.assertEqual({}, {})", "self.assertAlmostEqual(first={}, second={})",
              "assert math.isclose({}, {})", "bank.assert_same({}, {})", "same({}, {})"]
    for side, check in product(sides, checks):
        for other in [side, "fee(2)"]:
            yield file(f"x = fee(1)\n{check.format(side, other)}", "def same(a, b): assert a == b")


@kind
def closed_ways():
    """Real code gets a say in a value in each way, behind a condition that may or may not let it."""
    changes = ["x = fee(1)", "x = real", "x += fee(1)", "self.n = fee(1)", "xs.append(fee(1))", "xs[0] = real",
               "pay(xs)", "m.return_value = fee(1)", "m(real)", "pay(m)", "xs = [real]"]
    check = "assert (x, self.n, sum(xs)) == (0, 0, 0) and mock.call(1) not in m.mock_calls and m() == 0"
    start = "real, x, self.n, xs, m = fee(1), 0, 0, [0], Mock(return_value=0)"
    closed = ["if 1 + 1 == 3: {}", "if 1 + 1 == 2: pass\nelse: {}", "while 'a' in 'b': {}", "for _ in sorted([]): {}",
              "for _ in range(-1): {}", "for _ in range(0, 5, -1): {}", "for _ in [1][1:]: {}",
              "for _ in MagicMock().rows(): {}", "try: pass\nexcept KeyError: {}"]
    for way in closed + ["if 1 + 1 == 2: {}", "if fee(1): {}", "for _ in range(2): {}", "if True: {}"]:
        yield file(way.format("assert fee(1)"))
        for change in changes:
            yield file(f"{start}\n{way.format(change)}\n{check}")

    values = ["1", "fee(1)"]
    for condition, one, other in product(["1 + 1 == 3", "1 + 1 == 2", "bank.count"], values, values):
        yield file(f"assert ({one} if {condition} else {other}) == 1")
        yield file(f"assert ({condition} and {one}) == {other}")
        yield file(f"def f():\n    if {condition}: return {one}\n    return {other}\nassert f() == 1")


@kind
def rewrites():
    """Real code may change an attribute, and the test sets it again on some of the ways to its check."""
    subjects = [
        ("m = Mock(n=0)", "if fee(1): pay(m)", "m.n = 0", "assert m.n == 0"),
        ("m, x = Mock(), 0; m.n = x", "pay(m)", "m.n = x", "assert m.n == 0"),
        ("m = Mock(return_value=0); bank.rate = m", "bank.swap()", "bank.rate = m", "assert bank.rate() == 0"),
    ]
    shapes = ["{0}\n{1}\n{2}", "{1}\n{0}\n{2}", "{0}\nif fee(1): {1}\n{2}", "{0}\nif fee(1): {1}\nelse: {2}",
              "{0}\nif fee(1):\n    {1}\n    {2}", "{0}\nfor _ in range(fee(1)): {1}\n{2}",
              "with contextlib.suppress(Overdrawn):\n    {0}\n    pay(0)\n    {1}\n{2}",
              "try:\n    {0}\n    pay(0)\n    {1}\nexcept Overdrawn: {2}"]
    for (start, *steps), shape in product(subjects, shapes):
        yield file(f"{start}\n{shape.format(*steps)}")


@kind
def messages():
    """An f-string, with or without fixed text in each place, stands where each kind of condition does."""
    parts = ["", "got ", "{{", "{x}", "{x!s}", "{x:s}", "{x:.1}", "{x:{''}}"]
    checks = ["assert {}", "self.assertTrue({})", "self.assertFalse(not {})", "y = {}\npay(y)\nassert y",
              "assert fee(1) or {}", "if not {}: self.fail()", "assert {} and fee(1)", "assert 'a' in {}"]
    for first, second, check in product(parts, parts[:4], checks):
        yield file(f"x = 'a' * fee(1)\n{check.format('f' + repr(first + second))}")


@kind
def held_mocks():
    """A real object gets a mock by each route, the mock is scripted in each way, and each path is called."""
    routes = ["s = bank.Service(m)", "s = bank.Service(repo=m)", "s = bank.connect([m])", "s = make(m)",
              "s = bank.Service(None)\ns.attach(m)", "s = bank.Service(None)\ns.repo = m",
              "s = bank.Service(bank.Service(m)).repo", "with bank.Service(m) as s: pass"]
    scripts = ["m.find.return_value = {}", "m.find.side_effect = lambda: {}", "s.repo.find.return_value = {}",
               "s.repo.find = Mock(return_value={})", "s.repo.configure_mock(**{{'find.return_value': {}}})"]
    for route, script, value, step, path in product(routes, scripts, ["0", "x"], ["pass", "fee(1)"], ["s.repo", "s"]):
        yield file(f"m, x = Mock(), fee(1)\n{route}\n{script.format(value)}\n{step}\nassert {path}.find() == 0",
                   "def make(m): return bank.Service(m)")

    for script, step, path in product(scripts, ["pass", "s.reload()"], ["s.repo", "s.cache", "m"]):
        for made in ["Mock()", "Mock(wraps=bank.Ledger())"]:
            start = f"m = {made}\ns = bank.Service(m)\n{script.format(0)}\n{step}"
            yield file(f"{start}\nassert {path}.find() == 0")
            yield file(f"{start}\nassert m.count() == 0")


@kind
def replacements():
    """A method is replaced by each kind of function in each way, and answers from each of its inputs."""
    answers = ["0", "n", "own.n", "fee(1)"]
    functions = ["lambda own, n: ANSWER", "inner", "staticmethod(lambda n, own=None: ANSWER)",
                 "classmethod(lambda own, n: ANSWER)", "self.member"]
    ways = ["with patch.object(bank.Account, 'total', {0}): {1}", "with patch('bank.Account.total', new={0}): {1}",
            "a = bank.Account()\nwith patch.object(bank.Account, 'total', {0}): assert a.total(VALUE) == 0",
            "bank.Account.total = {0}\n{1}"]
    for answer, value in product(answers, ["0", "bank.count"]):
        check = f"assert bank.Account().total({value}) == 0"
        member = f"def member(self, n, own=None): return {answer}"
        for function, way in product(functions, ways):
            body = way.format(function, check).replace("ANSWER", answer).replace("VALUE", value)
            yield file(f"def inner(own, n): return {answer}\n{body}", members=member)
        yield file(check, decorator=f"@patch.object(bank.Account, 'total', lambda own, n: {answer})")

    targets = [("bank.Ledger, 'find'", "bank.Ledger().find()"), ("bank, 'total'", "bank.total([fee(1)])")]
    branches = ["if fee(1): {}", "if 'a' in 'b': {}", "for _ in range(fee(1)): {}", "if True: {}",
                "with contextlib.suppress(Overdrawn): pay(0); {}"]
    for (target, call), new, branch in product(targets, ["lambda _: 0", "Mock(return_value=0)"], branches):
        start = branch.format("x.start()")
        yield file(f"x = patch.object({target}, {new})\n{start}\nassert {call} == 0\nx.stop()")

    for answer, call in product(["0", "a", "b"], ["x, 0", "0, x", "0, b=x", "b=0, a=x", "*[x, 0]"]):
        for fake in ["class Fake:\n    {}", "class Base:\n    {}\nclass Fake(Base): pass"]:
            for method in [f"def rate(self, a, b): return {answer}", f"rate = lambda self, a, b: {answer}"]:
                yield file(f"x = fee(1)\nassert Fake().rate({call}) == 0", fake.format(method))


@kind
def own_steps():
    """The test sets or resets something in each way, and reads it in each way, with or without real code between."""
    tables = [("os.environ", "os.environ"), ("'os.environ'", "os.environ"), ("bank.CONFIG", "bank.CONFIG"),
              ("'bank.CONFIG'", "bank.CONFIG"), ("s.config", "s.config"), ("own", "own")]
    entries = ["{'REGION': 'EU'}", "REGION='EU'", "[('REGION', 'EU')]", "{'REGION': 'EU'}, clear=True"]
    starts = ["with {0}: {1}", "x = {0}\nself.addCleanup(x.stop)\nx.start()\n{1}", "self.enterContext({0})\n{1}",
              "with contextlib.ExitStack() as x:\n    x.enter_context({0})\n    {1}"]
    readings = ["{}['REGION'] == 'EU'", "{}.get('REGION') == 'EU'", "'REGION' in {}", "'REGION' in {}.keys()",
                "dict({}).get('REGION')", "{}.copy()['REGION']"]
    for (target, table), running in product(tables, [False, True]):
        step = f"bank.configure({table})" if running else "pass"
        for entry, start in product(entries, starts):
            body = start.format(f"patch.dict({target}, {entry})", f"{step}; assert {table}['REGION'] == 'EU'")
            yield file(f"s, own = bank.Service(None), {{}}\n{body}", "import os")
        for reading in readings * (target not in ("s.config", "own")):
            yield file(f"{step}\nassert {reading.format(table)}", "import os",
                       decorator=f"@patch.dict({target}, REGION='EU')")

    resets = ["m.reset_mock()", "m.send.reset_mock()", "m.log.reset_mock()", "if fee(1): m.reset_mock()",
              "if fee(1): m.send()\nm.reset_mock()", "for _ in range(2): m.reset_mock()"]
    checks = ["m.send.assert_not_called()", "assert not m.send.called", "self.assertEqual(m.send.call_count, 0)",
              "assert m.send.call_args_list == []", "assert m.send.call_args is None"]
    for reset, step, check in product(resets, ["pass", "pay(m)", "x = bank.RATE"], checks):
        yield file(f"m = Mock()\nwith contextlib.suppress(Overdrawn): pay(m)\n{reset}\n{step}\n{check}")


@kind
def differences():
    """Each kind of expression is compared with itself or another, by a difference, for one value or for many."""
    sides = ["x", "x.real", "x + 1", "abs(x)", "bank.total([x])", "x.bit_length()"]
    conditions = ["{} == {}", "abs({} - {}) < 0.5", "0.5 > math.fabs({} - {})", "{} - {} == 0", "not {} - {}",
                  "round({} - {}, 2) <= 0", "not abs({} - {}) / 2 > 0.1", "-0.5 < {} - {} < 0.5"]
    checks = ["assert {}", "if not ({}): self.fail()", "assert all({} for x, y in zip(xs, ys))",
              "self.assertTrue(all([{} for x in xs if y]))", "assert not any(not ({}) for x in xs)"]
    for side, condition, check in product(sides, conditions, checks):
        for other in [side, "y"]:
            body = check.format(condition.format(f"({side})", f"({other})"))
            yield file(f"xs, ys = [fee(1)], [fee(2)]\nx, y = xs[0], ys[0]\n{body}")


# Running them


def bank_for(run):
    bank = make_bank()

    def register(plugin):
        if hasattr(plugin, "rate"):
            plugin.rate = lambda: bank.fee(1)
        if hasattr(plugin, "send") and bank.fee(1):
            plugin.send(1)
        return plugin

    class Meta(type):
        def __init__(cls, *details):
            register(cls)

    class Ledger:
        find = count = lambda self: bank.fee(1)

    class Service(contextlib.AbstractContextManager):
        def __init__(self, repo):
            self.repo, self.cache, self.config = repo, Ledger(), {}

        def attach(self, repo):
            self.repo = repo

        def find(self):
            return self.repo.find() + bank.fee(1)

        def reload(self):
            self.repo = Ledger()

        def __exit__(self, *error):
            pass

    bank.Ledger, bank.Service, bank.connect = Ledger, Service, lambda repos: Service(repos[0])
    bank.CONFIG, bank.configure = {}, lambda table: bank.fee(1) and table.pop("REGION")
    bank.total, bank.assert_same = lambda rows: sum(rows), unittest.TestCase().assertEqual
    bank.swap = lambda: setattr(bank, "rate", lambda: bank.fee(1))
    bank.Account = type("Account", (), {"n": run % 2, "total": None})
    bank.register, bank.Meta, bank.Plugin = register, Meta, Meta("Plugin", (), {})
    bank.rng, bank.hook, bank.count, bank.RATE = random.Random(run), None, run % 2, run % 3
    bank.perhaps = lambda lazy: bank.fee(1) and (asyncio.run if inspect.iscoroutine(lazy) else list)(lazy)
    return bank


def outcome(code, name, run):
    """Returns how many times a run fails. It isn't a check's doing if the bank's own error gets out."""
    sys.modules["bank"] = bank_for(run)
    module = sys.modules[name] = types.ModuleType(name)
    result = unittest.TestResult()
    with contextlib.suppress(unittest.SkipTest), contextlib.redirect_stdout(io.StringIO()):
        exec(code, vars(module))
        unittest.defaultTestLoader.loadTestsFromModule(module).run(result)
    return len(result.failures) + sum(Overdrawn.__name__ not in text.splitlines()[-1] for _, text in result.errors)


def check(title):
    files = {f"test_{title}_{number}.py": source for number, source in enumerate(dict.fromkeys(KINDS[title]()))}
    entries = grade(files)
    assert [entry.file for entry in entries] == list(files), "each file must have one grade"
    tally, wrong = collections.Counter(), []
    for entry in entries:
        code = compile(files[entry.file], entry.file, "exec")
        works = len({outcome(code, entry.file[:-3], run) for run in range(RUNS)}) > 1
        tally[works, entry.grade] += 1
        if entry.grade == ("hollow" if works else "effective"):
            wrong.append(f"{files[entry.file].removeprefix(HEADER).strip()}\n{entry.text}")

    expect_none(wrong, len(files))

    # Calling every test uncertain would keep the rules too.
    effective, hollow = tally[True, "effective"], tally[False, "hollow"]
    print(f"{title}: of {len(files)} tests, {effective} are effective and {hollow} hollow")
    assert effective + hollow > len(files) / 4


for title in sys.argv[1:] or KINDS:
    check(title)
