#!/usr/bin/env python3
"""Checks that a test whose checks can't work is never called effective (rule 4).

It writes random tests that are full of real code, but in which each check is unreachable, swallowed,
self-comparing, constant or a repeat of a mock's script. It also runs each one against a "bank" that
misbehaves, to see that none of its checks does fail. Pass seeds to try other tests.
"""
import itertools
import re

from harness import for_each_seed, indented
from suite import Suite
from templates import ACTIONS, CHECKS, COMPOUNDS, as_method, block, expand

COUNT = 1500

# Raising is a check, whether the test does it or has a mock do it.
QUIET_ACTIONS = [action for action in ACTIONS if "Overdrawn" not in action]
QUIET_COMPOUNDS = [compound for compound in COMPOUNDS if "assertRaises" not in compound[0]]

# A hook may be called at any time, as when a mock is only half set up or a handler has gone.
PROMPT_COMPOUNDS = [compound for compound in QUIET_COMPOUNDS if "later" not in compound[0]]

# A subtest reports its own failure.
CONTAINED_COMPOUNDS = [compound for compound in PROMPT_COMPOUNDS if "subTest" not in compound[0]]

# In the templates, V, C and E are as in templates.py. X and Y are new variables, and K is a constant.
# So is I, which can't change. A list would be a real result once real code could get at it.
IMMUTABLES = ["0", "2", "'a'", "None", "(1, 2)", "(1 + 1)", "len('ab')", "1.5", "'A'.lower()"]
CONSTANTS = IMMUTABLES + ["[1]", "{'k': 1}"]

# Each has a block D that never runs. A block Q may run, and its own checks can't work.
UNREACHABLE = [
    ["if NO:", "D"],
    ["if NO:", "D", "else:", "Q"],
    ["if YES:", "Q", "else:", "D"],
    ["if C:", "Q", "elif NO:", "D"],
    ["X = NO", "if X:", "D"],
    ["X = Mock(return_value=NO)", "if X():", "D"],
    ["while NO:", "D"],
    ["for n in EMPTY:", "D"],
    ["X = EMPTY", "for n in X:", "D"],
    ["for n in range(V):", "Q", "    continue", "D"],
    ["for n in range(V):", "Q", "    break", "D"],
    ["for n in range(V):", "    if YES: continue", "D"],
    ["while YES:", "    break", "else:", "D"],
    ["for n in [1, 2]:", "    break", "else:", "D"],
    ["if C:", "Q", "    STOP", "D"],
    ["if C:", "    if YES: STOP", "D"],
    ["if C:", "    if C: STOP", "    else: STOP", "D"],
    ["if C:", "    for n in [1, 2]: STOP", "D"],
    ["if C:", "    with AROUND: return", "D"],
    ["if C:", "    try: STOP", "    finally: pay(0)", "D"],
    ["if C:", "    try: pay(0)", "    finally: STOP", "D"],
    ["if C:", "    def X(): self.skipTest('later')", "    X()", "D"],
    ["try:", "    pass", "except E:", "D"],
    ["try:", "    X = 1", "except E:", "D"],
    ["try:", "    raise KeyError", "D", "except KeyError:", "Q"],
    ["try:", "    raise KeyError", "except KeyError:", "Q", "else:", "D"],
    ["try:", "    pay(0)", "except Exception:", "Q", "except Overdrawn:", "D"],
    ["match 1:", "  case 2:", "D"],
    ["match V:", "  case _:", "Q", "    STOP", "D"],
    ["if C:", "    match V:", "      case _: STOP", "D"],
    ["def X():", "    nonlocal a, b, xs, ys", "D"],
    ["def X():", "    nonlocal a, b, xs, ys", "D", "X"],
    ["def X():", "    nonlocal a, b, xs, ys", "D", "NO and X()"],
    ["def X():", "    nonlocal a, b, xs, ys", "D", "YES or X()"],
    ["def X():", "    nonlocal a, b, xs, ys", "D", "[X() for n in EMPTY]"],
    ["def X():", "    nonlocal a, b, xs, ys", "D", "[X() for n in range(V) if NO]"],
    ["def X():", "    nonlocal a, b, xs, ys", "D", "(X() for n in range(V))"],
    ["def X():", "    nonlocal a, b, xs, ys", "D", "    yield", "X()"],
    ["async def X():", "    nonlocal a, b, xs, ys", "D", "X()"],
    ["def X(Y=NO):", "    nonlocal a, b, xs, ys", "    if not Y: return", "D", "X()"],
]

# Each has a block S whose failures go no further.
SWALLOWED = [
    ["try:", "S", "except ALL:", "Q"],
    ["try:", "S", "except:", "Q", "else:", "Q"],
    ["try:", "S", "except KeyError:", "    raise", "except ALL as X:", "    str(X)"],
    ["try:", "S", "except ALL:", "    STOP"],
    ["try:", "S", "except ALL:", "    if NO: raise"],
    ["try:", "S", "finally:", "    return"],
    ["X = ALL", "try:", "S", "except X:", "Q"],
    ["with contextlib.suppress(ALL):", "S"],
    ["with AROUND, contextlib.suppress(KeyError, ALL):", "S"],
    ["with ignoring(ALL):", "S"],
    ["def X():", "    nonlocal a, b, xs, ys", "S", "quietly(X)"],
]

# Each sets something up, and then gives two expressions that are sure to be equal from then on.
ITSELF = [
    (["X = V"], "X", "X"),
    (["X = V", "Y = X"], "X", "Y"),
    (["X = Y = V"], "Y", "X"),
    (["X = V", "Y = [0, X]"], "Y[1]", "X"),
    (["X = V", "Y = [0, X]"], "Y[-1]", "X"),
    (["X = V", "Y = {'k': X}"], "Y['k']", "X"),
    (["X = V"], "(X, 1)", "(X, 1)"),
    (["X = V"], "X + 1", "X + 1"),
    (["X = V"], "str(X)", "str(X)"),
    (["X = V"], "f'{X}'", "f'{X}'"),
    (["X = V"], "(lambda n: n)(X)", "X"),
    (["X = V", "Y = Mock(return_value=X)"], "Y()", "X"),
    ([], "bank.count", "bank.count"),
    ([], "a", "a"),
    ([], "ys[-1]", "ys[-1]"),
    ([], "ys[1:]", "ys[1:]"),
    ([], "xs", "xs"),
    ([], "len(xs)", "len(xs)"),
    ([], "d['k']", "d['k']"),
    ([], "self.n", "self.n"),
    ([], "m.n", "m.n"),
    ([], "m.send.call_count", "m.send.call_count"),
]
CONSTANT = [
    ([], "K", "K"),
    (["X = K"], "X", "K"),
    (["X = V", "X = K"], "X", "K"),
    (["X, Y = V, K"], "Y", "K"),
    (["X = [K]", "X.append(0)"], "X[0]", "K"),
    (["X = {'k': K}"], "X.get('k')", "K"),
    (["def X(n): return K"], "X(V)", "K"),
    (["X = 2", "pay(X)"], "X", "2"),
]
SCRIPTED = [
    (["X = Mock(return_value=K)"], "X(V)", "K"),
    (["X = Mock()", "X.rate.return_value = K"], "X.rate(V)", "K"),
    (["X = Mock()", "X.rate.return_value = I", "pay(X)"], "X.rate()", "I"),
    (["X = Mock()", "pay(X)", "X.rate.return_value = I"], "X.rate()", "I"),
    (["X = Mock()", "X.find().total = K"], "X.find(V).total", "K"),
    (["X = Mock(total=K)"], "X.total", "K"),
    (["X = Mock(**{'rate.return_value': K})"], "X.rate()", "K"),
    (["X = Mock(side_effect=lambda n: K)"], "X(V)", "K"),
    (["X = Mock(side_effect=[K, 0])", "Y = X(V)"], "Y", "K"),
    (["X = Mock(return_value={'k': K})"], "X(V)['k']", "K"),
    (["X = unittest.mock.AsyncMock(return_value=K)"], "asyncio.run(X(V))", "K"),
    (["with patch('bank.fee', return_value=K): X = bank.fee(1)"], "X", "K"),
    (["with patch.object(bank, 'fee') as Y:", "    Y.return_value = K", "    X = bank.fee(1)"], "X", "K"),
]

# Each leaves a constant or a mock's answer as it is. The last few don't count as plain calls.
PLAIN_STEPS = ["{}", "{}", "{}", "copy.deepcopy({})", "next(iter([{}]))", "asyncio.run(own({}))", "[{}][0]"]
OTHER_STEPS = ["pickle.loads(pickle.dumps({}))", "collections.deque([{}]).pop()", "ast.literal_eval(repr({}))"]

EQUALS = [
    "assert {0} == {1}", "assert {1} == {0}, fee(1)", "assert {0} == {1} and YES", "assert {0} in [{1}]",
    "self.assertEqual({0}, {1})", "self.assertEqual({0}, {1}, msg=fee(1))", "self.assertEqual(first={0}, second={1})",
    "self.assertTrue({0} == {1})", "self.assertIn({0}, (0, {1}))", "self.same({0}, {1})", "check_same({0}, {1})",
    "if not {0} == {1}: self.fail()",
]

# These aren't for a real result, since `x != x` is how a test looks for NaN.
NEVER_DIFFERS = ["assert not ({0} != {1})", "self.assertFalse({0} != {1})", "if {0} != {1}: self.fail()"]

# These can't work either, and are complete as they are.
OTHERS = [
    ["assert YES"],
    ["assert C or YES"],
    ["assert (C, 'a tuple is always true')"],
    ["assert (C for n in ys)"],
    ["assert all(C for n in EMPTY)"],
    ["self.assertTrue('a message', C)"],
    ["assert V == unittest.mock.ANY"],
    ["m.send.assert_called"],
    ["X = Mock()", "pay(0)", "X.send.assert_not_called()"],
    ["X = Mock()", "X.send(K)", "X.send.assert_called_once_with(K)"],
    ["X = Mock()", "Y = V", "X.send(Y)", "X.send.assert_called_with(Y)"],
    ["X = Mock()", "X.send(V)", "assert X.send.call_count == 1"],
    ["X = Mock(side_effect=Overdrawn)", "self.assertRaises(Overdrawn, X)"],
    ["X = Mock(side_effect=KeyError)", "with self.assertRaises(KeyError): X(V)"],
    ["with self.assertRaises(Overdrawn): raise Overdrawn()"],
    ["self.assertRaises(Overdrawn)"],
]

WORDS = {
    "NO": ["False", "0", "None", "''", "[]", "(not YES)", "(1 > 2)", "(1 + 1 == 3)", "('a' in 'b')", "len([])",
           "(NO and C)", "(C and NO)", "(NO or NO)"],
    "YES": ["True", "1", "'a'", "[0]", "(not NO)", "(2 > 1)", "(1 + 1 == 2)", "(1 in [1])", "len('a')",
            "(YES or C)", "(C or YES)", "(YES and YES)"],
    "EMPTY": ["[]", "()", "{}", "''", "range(0)", "range(2, 2)", "list()", "set()", "{}.items()", "enumerate([])",
              "zip([], ys)", "sorted([])", "[n for n in []]"],
    "STOP": ["return", "return", "self.skipTest('later')", "raise unittest.SkipTest()"],
    "ALL": ["AssertionError", "Exception", "BaseException", "(KeyError, AssertionError)", "self.failureException"],
    "AROUND": ["self.subTest()", "bank.transaction()", "patch('bank.hook', m.send)", "contextlib.suppress(KeyError)"],
}


class Writer:
    def __init__(self, rng):
        self.rng, self.numbers = rng, itertools.count()

    def fill(self, template, depth):
        """Returns a template's lines, with its names, words and blocks filled in."""
        number = next(self.numbers)
        names = {"X": f"x{number}", "Y": f"y{number}", "K": self.rng.choice(CONSTANTS), "I": self.rng.choice(IMMUTABLES)}
        lines = []
        for part in template:
            if part in ("B", "L", "Q"):
                lines += indented(self.quiet_block(depth + 1))
            elif part == "D":
                lines += indented(block(self.rng, 2, False) + [expand(self.rng, self.rng.choice(CHECKS))])
            elif part == "S":
                lines += indented(self.contained_block(depth + 1))
            else:
                lines.append(expand(self.rng, self.with_words(re.sub(r"\b[XYKI]\b", lambda name: names[name[0]], part))))
        return lines

    def with_words(self, text):
        return re.sub(rf"\b({'|'.join(WORDS)})\b", lambda word: self.with_words(self.rng.choice(WORDS[word[0]])), text)

    def actions(self):
        return self.rng.choices(QUIET_ACTIONS, k=self.rng.randrange(3))

    def nested(self, lines, compounds):
        """Puts some lines into one block of a compound statement, and real code into the others."""
        compound = self.rng.choice(compounds)
        chosen = self.rng.choice([at for at, part in enumerate(compound) if part in "BL"])
        parts = []
        for at, part in enumerate(compound):
            parts += indented(lines if at == chosen else self.actions() + ["pass"]) if part in "BL" else [part]
        return parts

    def contained_block(self, depth):
        lines = self.actions() + [self.rng.choice(CHECKS)]
        if self.rng.random() < 0.4:
            lines = self.nested(lines, CONTAINED_COMPOUNDS)
        return self.fill(lines, depth)

    def sure_check(self, table, steps, forms):
        setup, left, right = self.rng.choice(table)
        lines = self.actions() + [self.rng.choice(forms).format(self.rng.choice(steps).format(left), right)]
        return setup + (self.nested(lines, PROMPT_COMPOUNDS) if self.rng.random() < 0.3 else lines)

    def quiet_block(self, depth):
        lines = self.fill(self.actions(), depth)
        for _ in range(1 if depth else self.rng.randint(1, 2)):
            kinds = [
                lambda: self.sure_check(ITSELF, ["{}"], EQUALS),
                lambda: self.sure_check(CONSTANT, PLAIN_STEPS, EQUALS + NEVER_DIFFERS),
                lambda: self.sure_check(SCRIPTED, PLAIN_STEPS + OTHER_STEPS, EQUALS + NEVER_DIFFERS),
                lambda: self.rng.choice(OTHERS),
                lambda: self.rng.choice(UNREACHABLE),
                lambda: self.rng.choice(UNREACHABLE),
                lambda: self.rng.choice(SWALLOWED),
                lambda: self.rng.choice(QUIET_COMPOUNDS),
            ]
            lines += self.fill(self.rng.choice(kinds if depth < 2 else kinds[:4])(), depth)
        return lines


def write_test(rng, name):
    while True:
        if method := as_method(name, ["async def own(value): return value"] + Writer(rng).quiet_block(0)):
            return method


def check(rng):
    suite = Suite({f"test_{number}": write_test(rng, f"test_{number}") for number in range(COUNT)})
    failing = [name for name in suite.tests if any(outcome.failed_at for outcome in suite.outcomes(name, 6))]
    suite.expect_none(failing, "badly drawn, since a check can fail")
    suite.expect_none(suite.graded("effective"), "graded effective, but no check can work")

    # Calling every test uncertain would keep the rule too.
    hollow = suite.graded("hollow")
    print(f"{len(hollow)} of {COUNT} tests are hollow, and the rest uncertain")
    assert len(hollow) > COUNT / 2


for_each_seed(check, [1, 2])
