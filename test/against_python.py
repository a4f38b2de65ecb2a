#!/usr/bin/env python3
"""Checks that a test with a working check is never called hollow (rules 1 and 2).

It writes random tests, and runs each one many times against a "bank" that behaves differently on
every run. A check that fails on one run and not on another works, so its test must not be graded
hollow. Pass seeds to try other tests.
"""
from drawing import CHECKS, Suite, as_method, block, expand, for_each_seed

COUNT = 1500


def write_test(rng, name):
    while True:
        if method := as_method(name, block(rng, 0, False) + [expand(rng, rng.choice(CHECKS))]):
            return method


def check(rng):
    suite = Suite({f"test_{number}": write_test(rng, f"test_{number}") for number in range(COUNT)})
    hollow, effective = suite.graded("hollow"), suite.graded("effective")
    suite.expect_none(list(filter(suite.has_working_check, hollow)), "graded hollow, but real code can fail them")

    # The test would be hollow itself if nothing were graded hollow, or no run could show a working check.
    working = sum(map(suite.has_working_check, effective))
    print(f"{len(hollow)} hollow, and {working} of {len(effective)} effective tests shown to work")
    assert len(hollow) > COUNT / 10
    assert working > len(effective) / 3


for_each_seed(check, [1, 5])
