"""Grades tests that were drawn from the templates, and runs them against the fake bank."""
import random
import sys
import traceback
import unittest

from fake_bank import make_bank
from harness import expect_none, grade
from templates import HEADER


class Outcome(unittest.TestResult):
    """Notes where a run's checks failed, and whether anything else went wrong."""

    def __init__(self):
        super().__init__()
        self.failed_at, self.is_broken = [], False

    def addFailure(self, test, error):
        frames = traceback.walk_tb(error[2])
        self.failed_at.append(tuple(line for frame, line in frames if frame.f_code.co_filename == "<string>"))

    def addError(self, test, error):
        self.is_broken = True

    def addSubTest(self, test, subtest, error):
        if error:
            (self.addFailure if issubclass(error[0], AssertionError) else self.addError)(test, error)


class Suite:
    """Some methods for the class in HEADER, by name, with the grade that the command gives each."""

    def __init__(self, tests):
        source = HEADER + "".join(tests.values())
        graded = grade({"test_random.py": source})
        assert [entry.name for entry in graded] == [f"Tests.{name}" for name in tests], "each test must have one grade"
        self.tests, self.entries = tests, dict(zip(tests, graded))
        self.bank = sys.modules["bank"] = make_bank()
        self.module = {}
        exec(source, self.module)

    def graded(self, grade):
        return [name for name, entry in self.entries.items() if entry.grade == grade]

    def outcomes(self, name, runs):
        """Runs a test against a bank that behaves differently each time."""
        for run in range(runs):
            self.bank.rng, self.bank.hook, self.bank.count = random.Random(run), None, run % 2
            yield self.module["Tests"](name).run(Outcome())

    def has_working_check(self, name):
        """Whether the bank decides that a check fails: on one run it does, and on another it doesn't."""
        seen = set()
        for outcome in self.outcomes(name, 40):
            if not outcome.is_broken:
                seen.add(frozenset(outcome.failed_at))
            if len(seen) > 1:
                return True
        return False

    def expect_none(self, names, fault):
        expect_none([self.tests[name] + self.entries[name].text for name in names], len(self.tests), f"are {fault}")
