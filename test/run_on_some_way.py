#!/usr/bin/env python3
"""Checks that a mark, a fixture or a setup counts only on the ways that have it (rules 1 and 4).

It writes random files with one working test, and things that skip it or patch what it checks, behind
conditions. It loads each file with every setting of its flags, and runs the test with a stand-in for pytest.
The test must be effective if some setting gets to the real code, and hollow if none does. Pass seeds to try
other files.
"""
import itertools
import re
import sys
import types
import unittest
from unittest import mock

from harness import expect_none, for_each_seed, grade, indented

COUNT = 1200

HEADER = '''\
import bank, pytest, unittest
from unittest.mock import patch
@pytest.fixture
def patching(): patch('bank.fee', return_value=1).start()
@pytest.fixture
def skipping(): raise unittest.SkipTest
'''

# F is a flag, M a mark, S a step of setup and N a fixture's name.
WORDS = {
    "M": ["pytest.mark.skip", "pytest.mark.skip('why')", "pytest.mark.slow", "pytest.mark.usefixtures('patching')",
          "pytest.mark.usefixtures('skipping')"],
    "S": ["raise unittest.SkipTest", "patch('bank.fee', return_value=1).start()", "pass"],
    "N": ["first", "second"],
}
STATEMENTS = [
    ["pytestmark = [M]"],
    ["pytestmark = [M, M] if F else []"],
    ["pytestmark = [M if F else M]"],
    ["marks = [M]", "if F: marks = []", "pytestmark = marks"],
    ["pytestmark.append(M)"],
    ["pytestmark.extend([M])"],
    ["pytestmark += [M]"],
    ["pytestmark = pytestmark + [M]"],
    ["pytestmark.clear()"],
    ["@pytest.fixture(autouse=True)", "def N(*args): S"],
    ["@pytest.fixture(autouse=F)", "def N(*args): S"],
    ["@pytest.fixture", "def N(*args): S"],
    ["def SETUP(*args): S"],
]

# B is a block of the same scope.
COMPOUNDS = [
    ["if F:", "B"],
    ["if F:", "B", "else:", "B"],
    ["if F:", "B", "elif F:", "B", "else:", "B"],
    ["if True:", "B"],
    ["try:", "    bank.needs(F)", "except ImportError:", "B"],
    ["try:", "    bank.needs(F)", "except ImportError:", "B", "else:", "B"],
]


class Writer:
    def __init__(self, rng):
        self.rng, self.flags = rng, itertools.count()

    def block(self, setup, depth=0):
        lines = []
        for _ in range(self.rng.randint(1, 3 - depth)):
            for part in self.rng.choice(self.rng.choice([STATEMENTS] + [COMPOUNDS] * (2 - depth))):
                if part == "B":
                    lines += indented(self.block(setup, depth + 1))
                else:
                    part = re.sub(r"\bF\b", lambda _: f"bank.flag({next(self.flags)})", part.replace("SETUP", setup))
                    lines.append(re.sub(r"\b[MSN]\b", lambda word: self.rng.choice(WORDS[word[0]]), part))
        return lines

    def scope(self, setup, inner):
        """Returns a file's lines, or a class's, with `inner` at the end or in one of its blocks."""
        lines = ["pytestmark = []"] + self.block(setup)
        openings = [at for at, line in enumerate(lines) if line.endswith(":") and "try" not in line]
        if not openings or self.rng.random() < 0.7:
            return lines + inner
        at = self.rng.choice(openings) + 1
        indent = re.match(" *", lines[at])[0]
        return lines[:at] + [indent + line for line in inner] + lines[at:]


def write_file(rng):
    """Returns a source, and how many flags it has. Each is used once, so no two branches go together."""
    while True:
        writer, lines = Writer(rng), ["def test_it(*args): assert bank.fee(1)"]
        if rng.random() < 0.5:
            lines = ["class TestIt:"] + indented(writer.scope("setup_method", lines))
        source = HEADER + "\n".join(writer.scope("setup_module", lines)) + "\n"
        if (flags := next(writer.flags)) <= 6:
            return source, flags


class Marks:
    def __getattr__(self, name):
        mark = lambda *given: types.SimpleNamespace(name=name, given=given)
        mark.name = name
        return mark


def fixture(function=None, autouse=False):
    if function is None:
        return lambda function: fixture(function, autouse)
    function.autouse = autouse
    return function


def reaches_real_code(code, flags):
    def needs(flag):
        if not flag:
            raise ImportError

    fee, module = mock.Mock(), {}
    sys.modules["bank"] = types.SimpleNamespace(flag=flags.__getitem__, needs=needs, fee=fee)
    sys.modules["pytest"] = types.SimpleNamespace(mark=Marks(), fixture=fixture)
    exec(code, module)
    scopes = [module] + ([vars(module["TestIt"])] if "TestIt" in module else [])
    marks = [mark for scope in scopes for mark in scope["pytestmark"]]
    if "test_it" not in scopes[-1] or any(mark.name == "skip" for mark in marks):
        return False

    members = {name: member for scope in scopes for name, member in scope.items()}
    steps = [name for scope in scopes for name in WORDS["N"] if name in scope and scope[name].autouse]
    steps += [mark.given[0] for mark in marks if mark.name == "usefixtures"]
    try:
        for name in steps + ["setup_module", "setup_method", "test_it"]:
            members.get(name, lambda: None)()
    except unittest.SkipTest:
        pass
    mock.patch.stopall()
    return fee.called


def check(rng):
    files = {f"test_{number}.py": write_file(rng) for number in range(COUNT)}
    entries = grade({name: source for name, (source, _) in files.items()})
    assert [entry.file for entry in entries] == list(files), "each file must have one grade"
    wrong = []
    for entry in entries:
        source, flags = files[entry.file]
        code = compile(source, entry.file, "exec")
        works = any(reaches_real_code(code, setting) for setting in itertools.product([0, 1], repeat=flags))
        if entry.grade != ("effective" if works else "hollow"):
            wrong.append(f"{source.removeprefix(HEADER)}{entry.text}")

    expect_none(wrong, COUNT)

    hollow = sum(entry.grade == "hollow" for entry in entries)
    print(f"{hollow} of {COUNT} tests are hollow")
    assert COUNT / 10 < hollow < COUNT * 9 / 10


for_each_seed(check, [1, 2])
