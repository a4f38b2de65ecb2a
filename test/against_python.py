#!/usr/bin/env python3
"""Checks the grades against what really happens.

It writes random tests, and runs each one many times against a "bank" that behaves differently on
every run. A test that passes on one run and fails a check on another has a working check, so it
must not be graded hollow. Pass a seed and a count to try other tests.
"""
import os
import random
import re
import subprocess
import sys
import types
import unittest
from unittest import mock

RUNS = 40

HEADER = '''\
import asyncio, contextlib, copy, json, math, re, unittest, bank
from unittest.mock import Mock, patch
from bank import Overdrawn, fee, pay

def check_same(a, b):
    assert a == b

async def soon(value):
    return value

def quietly(action):
    try:
        action()
    except AssertionError:
        pass

@contextlib.contextmanager
def ignoring(error):
    try:
        yield
    except error:
        pass

class Tests(unittest.TestCase):
    def setUp(self):
        self.n = 0

    def same(self, a, b):
        self.assertEqual(a, b)
'''

START = ["a = b = 0", "xs = []", "ys = [0]", "d = {'k': 0}", "m = Mock(n=0)", "m.rate.return_value = 0",
         "it = iter([0, 1, 2, 0])"]

VALUES = [
    "0", "0", "0", "1", "a", "a", "a", "b", "b", "self.n", "len(xs)", "ys[0]", "ys[-1]", "sum(ys)", "d['k']",
    "d.get('k')", "m.n", "m.rate()", "m.send.call_count", "len(m.mock_calls)", "fee(1)", "bank.fee(1)", "bank.count",
    "(V + V)", "(V or V)", "(V and V)", "(V if C else V)", "max(V, V)", "[V, V][1]", "(lambda: V)()",
    "len([n for n in ys if C])", "(a := V)",
    "json.loads(json.dumps(V))", "copy.copy(ys)[-1]", "len(copy.deepcopy(xs))", "getattr(m, 'n')",
    "getattr(self, 'n', V)", "next(iter(xs), V)", "next(it, 0)", "math.floor(V)", "bool(re.match('0', str(V)))",
    "asyncio.run(soon(V))", "json.loads('{}', object_hook=lambda _: V)", "math.floor(fee(1))", "fee(1)",
]
CONDITIONS = ["V", "not V", "V == V", "V == 0", "V != 2", "V <= V", "V < 2", "True", "False", "C or C", "C and C"]
ACTIONS = [
    "a = V", "a = V", "b = V", "a = fee(1)", "a += V", "a, b = b, a", "self.n = V", "xs.append(V)", "xs += [V]",
    "ys[0] = V", "ys = ys + [V]", "xs = ys", "ys = list(ys)", "d['k'] = V", "d.update(k=V)", "d['xs'] = xs", "m.n = V",
    "m.rate.return_value = V", "m.rate.side_effect = lambda: b", "m.rate.side_effect = Overdrawn", "m.send(V)",
    "m.xs = xs", "m.reset_mock()", "bank.hook = m.send", "bank.hook = xs.append", "pay(0)", "pay(0)", "pay(xs)", "pay(d)",
    "pay(m)", "pay([m.send, ys])", "pay(lambda n: xs.append(n))", "pay(lambda n: setattr(self, 'n', n))",
    "setattr(m.rate, 'return_value', V)", "return", "raise Overdrawn()",
    "ys = copy.copy(ys)", "d = copy.deepcopy(d)", "d = json.loads(json.dumps(d))", "it = iter(ys)", "next(it, 0)",
    "pay(copy.copy(d))", "pay(next(iter([xs])))", "pay(getattr(m, 'send'))", "a = copy.copy(fee(1))",
]
CHECKS = [
    "assert C", "assert C", "assert V == 0", "assert not xs", "assert ys == [0]", "self.assertEqual(V, V)",
    "self.assertFalse(V)", "self.same(V, 0)", "check_same(V, V)", "self.fail()", "m.send.assert_not_called()",
    "m.send.assert_called()", "m.send.assert_called_once_with(V)", "m.send.assert_called_with(0)",
    "self.assertRaises(Overdrawn, pay, 0)", "quietly(lambda: self.assertFalse(V))",
]
CLASSES = ["Overdrawn", "Overdrawn", "AssertionError", "Exception", "KeyError"]

# Each B is a block, and each L is one that may break or continue.
COMPOUNDS = [
    ["if C:", "B"],
    ["if C:", "B", "else:", "B"],
    ["for n in range(3):", "L"],
    ["for b in range(V):", "L", "else:", "B"],
    ["try:", "B", "except E:", "B"],
    ["try:", "B", "except E:", "B", "else:", "B"],
    ["try:", "B", "except E:", "    raise"],
    ["try:", "B", "finally:", "B"],
    ["with contextlib.suppress(E):", "B"],
    ["with ignoring(E):", "B"],
    ["with bank.transaction():", "B"],
    ["with self.assertRaises(E):", "B"],
    ["with self.subTest():", "B"],
    ["with patch('bank.fee', m.rate):", "B"],
    ["with patch('bank.hook', m.send):", "B"],
    ["def inner():", "    nonlocal a, b, xs, ys", "B", "inner()"],
    ["def later(n):", "    nonlocal a, b, xs, ys", "B", "bank.hook = later"],
]


def expand(rng, template, depth=0):
    def fill(match):
        choices = {"V": VALUES, "C": CONDITIONS, "E": CLASSES}[match[0]]
        if depth > 2:
            choices = [choice for choice in choices if not re.search(r"\b[VC]\b", choice)]
        text = expand(rng, rng.choice(choices), depth + 1)
        return f"({text})" if match[0] == "C" else text

    return re.sub(r"\b[VCE]\b", fill, template)


def block(rng, depth, in_loop):
    lines = []
    for _ in range(rng.randint(1, 3 - min(depth, 1))):
        roll = rng.random()
        if roll < 0.35 and depth < 3:
            for part in rng.choice(COMPOUNDS):
                if part in "BL":
                    lines += ["    " + line for line in block(rng, depth + 1, part == "L")]
                else:
                    lines.append(expand(rng, part))
        elif roll < 0.45 and in_loop:
            lines.append(expand(rng, "if C: " + rng.choice(["break", "continue"])))
        else:
            lines.append(expand(rng, rng.choice(CHECKS if roll > 0.85 else ACTIONS)))
    return lines


def write_test(rng, name):
    while True:
        body = START + block(rng, 0, False) + [expand(rng, rng.choice(CHECKS))]
        source = f"def {name}(self):\n" + "".join(f"    {line}\n" for line in body)
        try:
            compile(source, name, "exec")
            return "".join(f"    {line}\n" for line in source.splitlines())
        except SyntaxError:  # Python allows := in only some places.
            pass


class Overdrawn(Exception):
    pass


def make_bank():
    bank = types.ModuleType("bank")

    def meddle(value):
        if isinstance(value, mock.Mock):
            bank.rng.choice([lambda: value(1), lambda: value.send(0), lambda: setattr(value, "n", 1)])()
            meddle(vars(value).get("xs"))
        elif isinstance(value, list):
            for item in list(value):
                meddle(item)
            value.append(1)
        elif isinstance(value, dict):
            value["k"] = 1
            meddle(value.get("xs"))
        elif callable(value):
            value(1)

    def pay(value):
        bank.count = bank.rng.randrange(2)
        hook, bank.hook = bank.hook, None  # A hook may call pay.
        try:
            for target in (value, hook):
                if bank.rng.random() < 0.4:
                    meddle(target)
        finally:
            bank.hook = hook
        if bank.rng.random() < 0.3:
            raise Overdrawn()

    class Transaction:
        def __enter__(self):
            pass

        def __exit__(self, kind, error, traceback):
            return kind is Overdrawn and bank.rng.random() < 0.5

    bank.Overdrawn, bank.pay, bank.transaction = Overdrawn, pay, Transaction
    bank.fee = lambda amount: bank.rng.choice([0, 0, 1, 2])
    return bank


def has_working_check(bank, case, name):
    has_passed = has_failed = False
    for run in range(RUNS):
        bank.rng, bank.hook, bank.count = random.Random(run), None, run % 2
        result = unittest.TestResult()
        case(name).run(result)
        has_passed |= result.wasSuccessful()
        has_failed |= bool(result.failures) and not result.errors
        if has_passed and has_failed:
            return True
    return False


def main(seed=1, count=600):
    rng = random.Random(seed)
    tests = {f"test_{number}": write_test(rng, f"test_{number}") for number in range(count)}
    source = HEADER + "".join(tests.values())
    with open("test_random.py", "w") as file:
        file.write(source)

    report = subprocess.run([os.environ["PROGRAM"], "test_random.py"], capture_output=True, text=True)
    graded = re.findall(r"^test_random.py:\d+: (\w+): Tests.(\w+)$", report.stdout, re.M)
    assert [name for _, name in graded] == list(tests), f"each test must have one grade: {report.stderr}"

    bank = sys.modules["bank"] = make_bank()
    module = {}
    exec(source, module)
    hollow = [name for grade, name in graded if grade == "hollow"]
    wrong = [name for name in hollow if has_working_check(bank, module["Tests"], name)]
    for name in sorted(wrong, key=lambda name: len(tests[name]))[:8]:
        print(f"graded hollow, but real code can make it pass or fail:\n{tests[name]}")
    assert not wrong, f"{len(wrong)} of {len(hollow)} hollow grades are wrong"

    # The test would be hollow itself if nothing were graded hollow, or no run could show a working check.
    effective = [name for grade, name in graded if grade == "effective"][:100]
    assert len(hollow) > count / 10
    assert sum(has_working_check(bank, module["Tests"], name) for name in effective) > len(effective) / 3


main(*map(int, sys.argv[1:]))
