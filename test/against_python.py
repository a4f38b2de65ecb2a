#!/usr/bin/env python3
"""Checks that a test with a working check is never called hollow (rules 1 and 2).

It writes random tests, and runs each one many times against a "bank" that behaves differently on
every run. A check that fails on one run and not on another works, so its test must not be graded
hollow. Pass seeds to try other tests.
"""
import re

from harness import for_each_seed, indented
from suite import Suite
from templates import ACTIONS, CHECKS, COMPOUNDS, as_method, block, expand

COUNT = 1500


def write_test(rng, name):
    while True:
        if method := as_method(name, block(rng, 0, False) + [expand(rng, rng.choice(CHECKS))]):
            return method


# Between them, these look at all that a test starts with.
UNCHANGED = [
    "assert (a, b, self.n, xs, ys, d, next(it, 1)) == (0, 0, 0, [], [0], {'k': 0}, 0)",
    "assert (m.n, m.rate(), m.send.call_count) == (0, 0, 0)",
    "m.send.assert_not_called()",
    "assert not m.mock_calls",
]
OWN_ACTIONS = [action for action in ACTIONS if not re.search("pay|fee|bank", action)]


def steered_block(rng, depth, in_loop):
    """Returns changes that are all constant, so that real code decides only whether they're made."""
    leaving = ["pay(0)", "if fee(1): raise Overdrawn()"] + ["if fee(1): break", "if fee(1): continue"] * in_loop
    lines = [rng.choice(leaving)] if depth and rng.random() < 0.5 else []
    if depth == 2 or (depth and rng.random() < 0.7):
        return lines + [re.sub(r"\bV\b", "1", rng.choice(OWN_ACTIONS))]
    for part in rng.choice(COMPOUNDS):
        if part in "BL":
            lines += indented(steered_block(rng, depth + 1, part == "L"))
        else:
            lines.append(expand(rng, re.sub(r"\b[VC]\b", "fee(1)", part)))
    return lines


def check_steered(rng):
    bodies = [steered_block(rng, 0, False) + [rng.choice(UNCHANGED)] for _ in range(COUNT)]
    suite = Suite({f"test_{number}": as_method(f"test_{number}", body) for number, body in enumerate(bodies)})
    hollow = suite.graded("hollow")
    suite.expect_none(list(filter(suite.has_working_check, hollow)), "graded hollow, but real code can fail them")
    assert len(hollow) > COUNT / 10


def check(rng):
    suite = Suite({f"test_{number}": write_test(rng, f"test_{number}") for number in range(COUNT)})
    hollow, effective = suite.graded("hollow"), suite.graded("effective")
    suite.expect_none(list(filter(suite.has_working_check, hollow)), "graded hollow, but real code can fail them")

    # The test would be hollow itself if nothing were graded hollow, or no run could show a working check.
    working = sum(map(suite.has_working_check, effective))
    print(f"{len(hollow)} hollow, and {working} of {len(effective)} effective tests shown to work")
    assert len(hollow) > COUNT / 10
    assert working > len(effective) / 3
    check_steered(rng)


for_each_seed(check, [1, 5])
