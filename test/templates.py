"""Python for the random tests to draw from: values, actions, checks and the blocks around them."""
import re

from harness import indented

HEADER = '''\
import ast, asyncio, collections, contextlib, copy, json, math, pickle, re, unittest, bank
from unittest.mock import Mock, patch
from bank import Overdrawn, fee, pay

def check_same(a, b):
    assert a == b

async def soon(value):
    return value

def quietly(action):
    try:
        action()
    except AssertionError:
        pass

@contextlib.contextmanager
def ignoring(error):
    try:
        yield
    except error:
        pass

class Tests(unittest.TestCase):
    def setUp(self):
        self.n = 0

    def same(self, a, b):
        self.assertEqual(a, b)
'''

START = ["a = b = 0", "xs = []", "ys = [0]", "d = {'k': 0}", "m = Mock(n=0)", "m.rate.return_value = 0",
         "it = iter([0, 1, 2, 0])"]

VALUES = [
    "0", "0", "0", "1", "a", "a", "a", "b", "b", "self.n", "len(xs)", "ys[0]", "ys[-1]", "sum(ys)", "d['k']",
    "d.get('k')", "m.n", "m.rate()", "m.send.call_count", "len(m.mock_calls)", "fee(1)", "bank.fee(1)", "bank.count",
    "(V + V)", "(V or V)", "(V and V)", "(V if C else V)", "max(V, V)", "[V, V][1]", "(lambda: V)()",
    "len([n for n in ys if C])", "(a := V)",
    "json.loads(json.dumps(V))", "copy.copy(ys)[-1]", "len(copy.deepcopy(xs))", "getattr(m, 'n')",
    "getattr(self, 'n', V)", "next(iter(xs), V)", "next(it, 0)", "math.floor(V)", "bool(re.match('0', str(V)))",
    "asyncio.run(soon(V))", "json.loads('{}', object_hook=lambda _: V)", "math.floor(fee(1))", "fee(1)",
]
CONDITIONS = ["V", "not V", "V == V", "V == 0", "V != 2", "V <= V", "V < 2", "True", "False", "C or C", "C and C",
              "a == 2", "b not in (0, 2)", "a in ys", "xs"]
ACTIONS = [
    "a = V", "a = V", "b = V", "a = fee(1)", "a += V", "a, b = b, a", "self.n = V", "xs.append(V)", "xs += [V]",
    "ys[0] = V", "ys = ys + [V]", "xs = ys", "ys = list(ys)", "d['k'] = V", "d.update(k=V)", "d['xs'] = xs", "m.n = V",
    "m.rate.return_value = V", "m.rate.side_effect = lambda: b", "m.rate.side_effect = Overdrawn", "m.send(V)",
    "m.xs = xs", "m.reset_mock()", "bank.hook = m.send", "bank.hook = xs.append", "pay(0)", "pay(0)", "pay(xs)", "pay(d)",
    "pay(m)", "pay([m.send, ys])", "pay(lambda n: xs.append(n))", "pay(lambda n: setattr(self, 'n', n))",
    "setattr(m.rate, 'return_value', V)", "return", "raise Overdrawn()",
    "ys = copy.copy(ys)", "d = copy.deepcopy(d)", "d = json.loads(json.dumps(d))", "it = iter(ys)", "next(it, 0)",
    "pay(copy.copy(d))", "pay(next(iter([xs])))", "pay(getattr(m, 'send'))", "a = copy.copy(fee(1))",
]
CHECKS = [
    "assert C", "assert C", "assert V == 0", "assert not xs", "assert ys == [0]", "self.assertEqual(V, V)",
    "self.assertFalse(V)", "self.same(V, 0)", "check_same(V, V)", "self.fail()", "m.send.assert_not_called()",
    "m.send.assert_called()", "m.send.assert_called_once_with(V)", "m.send.assert_called_with(0)",
    "self.assertRaises(Overdrawn, pay, 0)", "quietly(lambda: self.assertFalse(V))",
]
CLASSES = ["Overdrawn", "Overdrawn", "AssertionError", "Exception", "KeyError"]

# Each B is a block, and each L is one that may break or continue.
COMPOUNDS = [
    ["if C:", "B"],
    ["if C:", "B", "else:", "B"],
    ["for n in range(3):", "L"],
    ["for b in range(V):", "L", "else:", "B"],
    ["for a in [0, 1, 2]:", "L", "else:", "B"],
    ["for a, b in [(0, 1), (2, 0)]:", "L"],
    ["for a, xs in enumerate([[], ys]):", "L"],
    ["for b in list(ys):", "L"],
    ["try:", "B", "except E:", "B"],
    ["try:", "B", "except E:", "B", "else:", "B"],
    ["try:", "B", "except E:", "    raise"],
    ["try:", "B", "finally:", "B"],
    ["with contextlib.suppress(E):", "B"],
    ["with ignoring(E):", "B"],
    ["with bank.transaction():", "B"],
    ["with self.assertRaises(E):", "B"],
    ["with self.subTest():", "B"],
    ["with patch('bank.fee', m.rate):", "B"],
    ["with patch('bank.hook', m.send):", "B"],
    ["def inner():", "    nonlocal a, b, xs, ys", "B", "inner()"],
    ["def later(n):", "    nonlocal a, b, xs, ys", "B", "bank.hook = later"],
]


def expand(rng, template, depth=0):
    def fill(match):
        choices = {"V": VALUES, "C": CONDITIONS, "E": CLASSES}[match[0]]
        if depth > 2:
            choices = [choice for choice in choices if not re.search(r"\b[VC]\b", choice)]
        text = expand(rng, rng.choice(choices), depth + 1)
        return f"({text})" if match[0] == "C" else text

    return re.sub(r"\b[VCE]\b", fill, template)


def block(rng, depth, in_loop):
    lines = []
    for _ in range(rng.randint(1, 3 - min(depth, 1))):
        roll = rng.random()
        if roll < 0.35 and depth < 3:
            for part in rng.choice(COMPOUNDS):
                if part in "BL":
                    lines += indented(block(rng, depth + 1, part == "L"))
                else:
                    lines.append(expand(rng, part))
        elif roll < 0.45 and in_loop:
            lines.append(expand(rng, "if C: " + rng.choice(["break", "continue"])))
        else:
            lines.append(expand(rng, rng.choice(CHECKS if roll > 0.85 else ACTIONS)))
    return lines


def as_method(name, body):
    """Returns a method for the class in HEADER, or None if Python refuses it, as it does some uses of :=."""
    source = f"def {name}(self):\n" + "".join(f"    {line}\n" for line in START + body)
    try:
        compile(source, name, "exec")
    except SyntaxError:
        return None
    return indented(source)
