#!/usr/bin/env python3
"""Checks the tests that are listed against those that unittest finds (rule 3).

It writes random packages, whose modules take classes from one another by each route, and has unittest
discover their tests. Each of those must be listed once, where it's defined, with the grade that its check
calls for. Pass seeds to try other packages.
"""
import collections
import importlib
import itertools
import os
import re
import shutil
import sys
import types
import unittest

from harness import expect_none, for_each_seed, grade_paths

COUNT = 400

HEADER = ["import typing, unittest, bank", "T = typing.TypeVar('T')"]
MODULES = ["one", "two", "three", "__init__", "test_a", "test_b"]
CHECKS = {"assert True": "hollow", "assert bank.fee(1)": "effective"}

# Each gives some lines, and what class K of module M in package P is called after them. N is a new name.
ROUTES = [
    (["from P.M import K"], "K"),
    (["from .M import K"], "K"),
    (["from .M import K as N"], "N"),
    (["from P.M import *"], "K"),
    (["import P.M"], "P.M.K"),
    (["import P.M as N"], "N.K"),
    (["from . import M"], "M.K"),
    (["from P import M as N"], "N.K"),
    (["from . import M", "N = M.K"], "N"),
    (["try:", "    from P.M import K as N", "except ImportError:", "    N = object"], "N"),
]


class Writer:
    numbers = itertools.count()  # No two classes are namesakes, which README.md gives as a limit.

    def __init__(self, rng, package):
        self.rng, self.package = rng, package
        self.offered = []  # The module and the name of each class so far, and of each other name for one.

    def base(self, module, lines):
        source, name = self.rng.choice(self.offered)
        if source == "__init__" != module:
            lines.append(f"from {self.package} import {name}")
        elif source != module:
            words = {"P": self.package, "M": source, "K": name, "N": f"N{next(self.numbers)}"}
            steps, name = self.rng.choice(ROUTES)
            *steps, name = [re.sub(r"\b[PMKN]\b", lambda word: words[word[0]], text) for text in [*steps, name]]
            lines += steps
            if "." not in name:
                self.offered.append((module, name))
        return name + self.rng.choice(["", "", "[int]"])

    def module(self, module):
        rng, lines = self.rng, list(HEADER)
        for _ in range(rng.randint(1, 3)):
            bases = [self.base(module, lines) for _ in range(rng.choice([0, 1, 1, 2]) if self.offered else 0)]
            if rng.random() < 0.2:
                continue  # The module only passes them on.
            number = next(self.numbers)
            bases += ["unittest.TestCase"] * (module.startswith("test") or rng.random() < 0.3)
            lines.append(f"class K{number}({', '.join(bases)}):")
            lines.append("    def __class_getitem__(cls, item): return cls")
            for method in rng.choice([[], ["runTest"], [f"test_{number}"], [f"test_{number}", "runTest"]]):
                lines.append(f"    def {method}(self): {rng.choice(list(CHECKS))}")
            self.offered.append((module, f"K{number}"))
        if rng.random() < 0.2:
            names = [name for source, name in self.offered if source == module]
            lines.append(f"__all__ = {rng.sample(names, len(names) // 2)}")
        return "\n".join(lines) + "\n"


def place_of(function):
    return os.path.relpath(function.__code__.co_filename), function.__code__.co_firstlineno


def cases_in(suite):
    for test in suite:
        yield from cases_in(test) if isinstance(test, unittest.TestSuite) else [test]


def write_package(rng, package):
    """Returns where the tests are that unittest runs, and the others that NOTES.md lets be listed."""
    names = [f"{package}.{module}".removesuffix(".__init__") for module in MODULES]
    while True:
        writer = Writer(rng, package)
        shutil.rmtree(package, ignore_errors=True)
        os.mkdir(package)
        for module in MODULES:
            with open(f"{package}/{module}.py", "w") as file:
                file.write(writer.module(module))

        importlib.invalidate_caches()
        try:
            modules = [importlib.import_module(name) for name in names]
            cases = list(cases_in(unittest.TestLoader().discover(package, top_level_dir=".")))
            break
        except (AttributeError, ImportError, NameError, TypeError):
            pass  # `__all__` may leave a base out, and Python refuses some orders of them.
        finally:
            for name in names:
                sys.modules.pop(name, None)

    classes = {value for module in modules for value in vars(module).values() if isinstance(value, type)}
    extended = {base for heir in classes for base in heir.__bases__ if base.__module__ != heir.__module__}
    allowed = {place_of(member) for owner in extended for name, member in vars(owner).items() if name.startswith("test")}
    return {place_of(getattr(case, case._testMethodName)) for case in cases}, allowed


def check(rng):
    sys.modules["bank"], sys.dont_write_bytecode = types.ModuleType("bank"), True
    sys.path.insert(0, os.getcwd())
    packages = [f"tests_{number}" for number in range(COUNT)]
    run, allowed = (set().union(*places) for places in zip(*(write_package(rng, package) for package in packages)))

    listed = collections.defaultdict(list)
    for entry in grade_paths(packages):
        listed[entry.file, entry.line].append(entry.grade)

    wrong = [f"{file}:{line} is never run, but is listed" for file, line in listed.keys() - run - allowed]
    for file, line in run:
        with open(file) as source:
            grade = CHECKS[source.read().split("\n")[line - 1].split(": ")[1]]
        if listed[file, line] != [grade]:
            wrong.append(f"{file}:{line} should be {grade}, but its grades are {listed[file, line]}")
    expect_none(wrong, len(run), "are listed wrongly")

    elsewhere = sum("/test_" not in file for file, _ in run)
    print(f"unittest runs {len(run)} tests, of which {elsewhere} are outside the test files")
    assert elsewhere > len(run) / 4


for_each_seed(check, [1, 2])
