#!/usr/bin/env python3
"""Checks that each part of a written-out value is only as real as it is itself (rules 1 and 4).

It writes random nests of lists, tuples and dicts, with constants and real results in them. A test keeps one
in a variable or a mock's script, makes its way to a part or a length, and checks that. It must be effective
if the bank can fail the check, and hollow if not. If the bank has had a chance to change the value, it only
mustn't be hollow when it can fail. Pass seeds to try other tests.
"""
import itertools

from harness import for_each_seed
from suite import Suite
from templates import as_method

COUNT = 2000

LEAVES = ["0", "1", "'a'", "None", "(1 + 0)", "fee(1)", "bank.fee(1)"]
KEYS = ["k", "fee", "n"]

# Each gives some lines, and an expression for the value after them.
HOLDERS = [
    (["x = {}"], "x"),
    (["m.get.return_value = {}"], "m.get()"),
    (["m.get.side_effect = [fee(1), {}]", "m.get()", "x = m.get()"], "x"),
    (["m.rows = {}"], "m.rows"),
    (["x = Mock(return_value={})"], "x(1)"),
]

# The same for a part of the value X, at the position I, which is J from the end, or under the key K. N is a
# new variable, and T has one for each item. Lines that follow a loop go inside it.
STEPS = {
    "list": [
        ([], "X[I]"), ([], "X[J]"), ([], "list(X)[I]"), ([], "tuple(X)[J]"), (["T, = X"], "NI"),
        (["N, *_ = X"], "N"), (["*_, N = X"], "N"), (["for N in X:"], "N"), (["for N in reversed(X):"], "N"),
        (["for _, N in enumerate(X):"], "N"), (["for N, _ in zip(X, [fee(1), 0, 0]):"], "N"),
    ],
    "dict": [
        ([], "X['K']"), ([], "X.get('K')"), ([], "X.get('K', 0)"), ([], "dict(X)['K']"),
        ([], "X.copy().get('K')"), (["for N in X.values():"], "N"), (["for _, N in X.items():"], "N"),
    ],
    "namespace": [([], "X.K")],
}
ENDS = {
    "leaf": ["X != 2"],
    "list": ["len(X) <= SIZE", "X != []"],
    "dict": ["len(X) <= SIZE", "'k' in X", "X.get('other') is None", "sorted(X)[0] < 'z'", "'other' not in X.keys()"],
    "namespace": [],
}


def draw_shape(rng, depth):
    """Returns a kind, a size, and the shape of each part."""
    if depth == 0:
        return "leaf", 0, None
    return rng.choice(["list", "list", "dict", "dict", "namespace"]), rng.randint(1, 3), draw_shape(rng, depth - 1)


def written(rng, shape):
    kind, size, inner = shape
    if kind == "leaf":
        return rng.choice(LEAVES)
    parts = [written(rng, inner) for _ in range(size)]
    if kind == "list":
        return rng.choice(["[{}]", "({},)"]).format(", ".join(parts))
    named = ", ".join(f"{key}={part}" for key, part in zip(KEYS, parts))
    if kind == "namespace":
        return f"types.SimpleNamespace({named}, status=bank.count)"
    return rng.choice([f"dict({named})", "{" + ", ".join(f"'{key}': {part}" for key, part in zip(KEYS, parts)) + "}"])


def write_test(rng, name):
    """Returns a test, and whether the bank may change its value."""
    shape, numbers, is_lent = draw_shape(rng, rng.randint(1, 3)), itertools.count(), False
    lines, value = rng.choice(HOLDERS)
    body, indent = ["import types"] + [line.format(written(rng, shape)) for line in lines], ""
    while True:
        kind, size, inner = shape
        if rng.random() < 0.1:
            body.append(f"{indent}with contextlib.suppress(Overdrawn): pay({rng.choice([value, 'm'])})")
            is_lent = True
        if ENDS[kind] and (kind == "leaf" or rng.random() < 0.25):
            ends = ENDS[kind] + ["all(n != 2 for n in X)"] * (kind == "list" and inner[0] == "leaf")
            condition = rng.choice(ends).replace("SIZE", str(size)).replace("X", value)
            return as_method(name, body + [f"{indent}assert {condition}"]), is_lent

        at, new = rng.randrange(size), f"n{next(numbers)}_"
        words = {"T": ", ".join(f"N{n}" for n in range(size)), "N": new, "I": at, "J": at - size, "K": KEYS[at], "X": value}
        lines, value = rng.choice(STEPS[kind])
        for word, text in words.items():
            lines, value = [line.replace(word, str(text)) for line in lines], value.replace(word, str(text))
        for line in lines:
            body.append(indent + line)
            indent += "    " * line.endswith(":")
        shape = inner


def check(rng):
    drawn = {f"test_{number}": write_test(rng, f"test_{number}") for number in range(COUNT)}
    suite = Suite({name: source for name, (source, _) in drawn.items()})
    working = set(filter(suite.has_working_check, drawn))
    suite.expect_none(working.intersection(suite.graded("hollow")), "graded hollow, but can fail")

    kept = {name for name, (_, is_lent) in drawn.items() if not is_lent}
    suite.expect_none((kept - working).difference(suite.graded("hollow")), "not graded hollow, but can't fail")
    suite.expect_none((kept & working).difference(suite.graded("effective")), "not graded effective, but can fail")
    print(f"{len(working)} of {COUNT} tests can fail")
    assert COUNT / 10 < len(working) < COUNT * 9 / 10


for_each_seed(check, [1, 2])
