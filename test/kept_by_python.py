#!/usr/bin/env python3
"""Checks the tests that are found, and those called hidden, against what Python keeps (rule 3).

It writes random files in which a few names are defined again and again, and every test has a working
check. It loads each file with every setting of the flags that its branches depend on, and looks for
the test functions that are left. Pass seeds to try other files.
"""
import collections
import contextlib
import itertools
import re
import sys
import types

from harness import expect_none, for_each_seed, grade, indented

COUNT = 600

HEADER = '''\
import bank, contextlib, unittest
from bank import fee, keep, wrap
from unittest.mock import patch
ON = True
OFF = not ON
'''

# T is the name of a test, K that of a class, and F a flag. N is the name of either.
TESTS = [
    ["def T(*args): assert fee(1)"],
    ["def T(*args): assert fee(1)"],
    ["def T(*args):", "    def test_inner(): pass", "    assert fee(1)"],
    ["async def T(*args): assert fee(1)"],
    ["@patch('bank.RATE', 1)", "def T(*args): assert fee(1)"],
    ["@unittest.skipIf(False, '')", "def T(*args): assert fee(1)"],
]

# These take a name, or only look as if they do.
BINDINGS = [
    ["N = None"],
    ["n = N = 1"],
    ["N: int = 1"],
    ["N: int"],
    ["n, N = 1, 2"],
    ["[n, *N] = 1, 2"],
    ["(N := 1)"],
    ["n = F and (N := 1)"],
    ["N = 1", "del N"],
    ["import bank as N"],
    ["from bank import RATE as N"],
    ["bank.N = 1"],
    ["[0 for N in [1]]"],
    ["for N in [1]: pass"],
    ["for N in bank.FLAGS[:F]: pass"],
    ["with contextlib.nullcontext() as N: pass"],
    ["try: bank.needs(F)", "except ImportError as N: pass"],
    ["def helper(N=1): N = 2", "helper()"],
]

# These keep a test in some other way. Those that use a name come straight after its definition.
KEEPERS = [
    ["@keep", "def T(*args): assert fee(1)"],
    ["@wrap", "def T(*args): assert fee(1)"],
    ["def T(*args): assert fee(1)", "T = wrap(T)"],
    ["def T(*args): assert fee(1)", "test_alias = T"],
    ["def T(*args): assert fee(1)", "if F: keep(T)"],
    ["def T(*args): assert fee(1)", "keep(locals()['T'])"],
    ["def T(*args): assert fee(1)", "def helper(kept=T): pass", "keep(helper)"],
    ["def T(*args): assert fee(1)", "@bank.keeping(T)", "def helper(): pass"],
]
MODULE_KEEPERS = [
    ["def helper(): keep(T)", "def T(*args): assert fee(1)", "helper()"],
    ["class K:", "C", "TestAlias = K"],
    ["class K:", "C", "class TestHeir(K): pass"],
    ["class K:", "C", "class K(K):", "C"],
    ["@keep", "class K:", "C"],
    ["class K:", "C", "K.T = None"],
]

# B is a block of the same scope, and C the body of a class.
COMPOUNDS = [
    ["class K:", "C"],
    ["class K:", "C"],
    ["if F:", "B"],
    ["if F:", "B", "else:", "B"],
    ["if F:", "B", "elif F:", "B", "else:", "B"],
    ["if True:", "B"],
    ["if 'a' in 'b':", "B"],
    ["if False:", "B", "else:", "B"],
    ["if ON:", "B"],
    ["if OFF:", "B", "else:", "B"],
    ["for n in range(ON + 1):", "B"],
    ["for n in range(2):", "B"],
    ["for n in bank.FLAGS[:F]:", "B"],
    ["for n in [1]:", "B", "    if F: break", "B", "else:", "B"],
    ["while F:", "B", "    break"],
    ["with contextlib.nullcontext():", "B"],
    ["with contextlib.suppress(ImportError):", "B", "    bank.needs(F)", "B"],
    ["try:", "B", "    bank.needs(F)", "B", "except ImportError:", "B"],
    ["try:", "    bank.needs(F)", "except ImportError:", "B", "else:", "B"],
    ["try:", "B", "finally:", "B"],
    ["match F:", "  case 0:", "B", "  case _:", "B"],
]


class Writer:
    def __init__(self, rng):
        self.rng, self.flags = rng, itertools.count()
        self.has_keepers = rng.random() < 0.4

    def block(self, depth, in_class):
        lines = []
        for _ in range(self.rng.randint(1, 4 - depth) if depth else self.rng.randint(2, 5)):
            keepers = (KEEPERS + ([] if in_class else MODULE_KEEPERS)) if self.has_keepers else TESTS
            kinds = [TESTS, TESTS, BINDINGS] + ([keepers, COMPOUNDS, COMPOUNDS] if depth < 2 else [])
            names = {"T": self.rng.choice(["test_a", "test_b"]), "K": self.rng.choice(["TestA", "TestB"])}
            names["N"] = names[self.rng.choice("TTK")]
            for part in self.rng.choice(self.rng.choice(kinds)):
                if part in ("B", "C"):
                    lines += indented(self.block(depth + 1, in_class or part == "C"))
                else:
                    part = re.sub(r"\bF\b", lambda _: f"bank.FLAGS[{next(self.flags)}]", part)
                    lines.append(re.sub(r"\b[TKN]\b", lambda name: names[name[0]], part))
        return lines


def write_file(rng):
    """Returns a source, and how many flags it has. Each is used once, so no two branches go together."""
    while True:
        writer = Writer(rng)
        source = HEADER + "\n".join(writer.block(0, False)) + "\n"
        flags = next(writer.flags)
        with contextlib.suppress(SyntaxError):
            if flags <= 6 and compile(source, "test", "exec"):
                return source, flags


def make_bank(flags):
    bank = types.ModuleType("bank")
    bank.FLAGS, bank.RATE, bank.fee, bank.kept = [*flags, 0], 0, None, []

    def keep(value):
        bank.kept.append(value)
        return value

    def needs(flag):
        if not flag:
            raise ImportError

    def keeping(value):
        keep(value)
        return lambda function: function

    bank.keep, bank.keeping, bank.needs = keep, keeping, needs
    bank.wrap = lambda function: lambda *args: function(*args)
    return bank


def kept_lines(source, flags):
    """Loads a file, and returns the lines of the tests that anything still refers to."""
    bank = sys.modules["bank"] = make_bank(flags)
    module = {"__name__": "test"}
    exec(compile(source, "test", "exec"), module)
    pending, seen, lines = [*module.values(), *bank.kept], set(), set()
    while pending:
        value = pending.pop()
        if id(value) in seen:
            continue
        seen.add(id(value))
        if isinstance(value, type) and value.__module__ == "test":
            pending += collections.ChainMap(*map(vars, value.__mro__)).values()
        elif isinstance(value, types.FunctionType):
            pending += [cell.cell_contents for cell in value.__closure__ or ()] + list(value.__defaults__ or ())
            if value.__code__.co_filename == "test" and value.__name__.startswith("test"):
                # This is the line of any decorator.
                first = value.__code__.co_firstlineno
                lines.add(first + source.split("\n")[first - 1].lstrip().startswith("@"))
    return lines


def faults(source, flags, entries, tally):
    defined = [at + 1 for at, line in enumerate(source.split("\n")) if re.search(r"def test_[ab]\(", line)]
    if [entry.line for entry in entries] != defined:
        yield f"the tests are on lines {defined}, but {[entry.line for entry in entries]} were graded"

    runs = [kept_lines(source, setting) for setting in itertools.product([0, 1], repeat=flags)]
    for entry in entries:
        is_kept = any(entry.line in lines for lines in runs)
        tally[is_kept, entry.grade] += 1
        if is_kept and entry.grade == "hollow":
            yield f"Python may keep this test:\n{entry.text}"
        if not is_kept and entry.grade == "effective":
            yield f"Python never keeps this test:\n{entry.text}"


def check(rng):
    files = {f"test_{number}.py": write_file(rng) for number in range(COUNT)}
    entries = collections.defaultdict(list)
    for entry in grade({name: source for name, (source, _) in files.items()}):
        entries[entry.file].append(entry)

    tally = collections.Counter()
    wrong = [source + fault for name, (source, flags) in files.items()
             for fault in faults(source, flags, entries[name], tally)]
    expect_none(wrong, tally.total())

    # Calling every test uncertain would keep the rule too.
    kept, lost = (sum(count for (is_kept, _), count in tally.items() if is_kept == side) for side in (True, False))
    print(f"{tally[True, 'effective']} of {kept} kept tests are effective, and {tally[False, 'hollow']} of {lost} others hollow")
    assert tally[True, "effective"] > kept / 2 > 0
    assert tally[False, "hollow"] > lost / 2 > 0


for_each_seed(check, [1, 2])
