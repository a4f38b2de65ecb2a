#!/usr/bin/env python3
"""Checks that a check is hollow if no item reaches it, and effective if one does (rules 1 and 4).

It writes random tests with loops and tables of constants, and one check on a real result behind
conditions on their items. Then it runs each one, to see whether the check is reached. Pass seeds to
try other tests.
"""
import itertools
import re
import sys
import types
import unittest

from harness import expect_none, for_each_seed, grade, indented

COUNT = 1500

HEADER = "import unittest, pytest, bank\nfrom decimal import Decimal\n"

# The values in each group can be put in order.
GROUPS = [
    ["0", "1", "2", "-1", "300", "True", "False", "1.0", "0.5", "-0.5", "Decimal('2.00')", "Decimal('0.1')"],
    ["''", "'a'", "'ab'", "'A'", "'é'"],
    ["()", "(1,)", "(1, 2)", "(2,)"],
]
OTHERS = ["None", "b''", "b'a'", "[]", "[1]"]
LEAVING = ["return", "raise unittest.SkipTest"]
SEQUENCES = ["[{}]", "[{}]", "({},)", "list(({},))", "reversed([{}])"]


class Writer:
    def __init__(self, rng, name):
        self.rng, self.name, self.numbers, self.top = rng, name, itertools.count(), []

    def table(self):
        """Returns some new variables with the values that suit each, and the rows for them."""
        rng = self.rng
        columns = {f"x{next(self.numbers)}": rng.sample(rng.choice(GROUPS), 3) for _ in range(rng.choice([1, 1, 2]))}
        if len(columns) == 1 and rng.random() < 0.15:
            return dict.fromkeys(columns, GROUPS[0]), rng.choice(["range(3)", "range(2, -2, -1)", "range(1, 300, 99)"])
        cells = [[rng.choice(OTHERS if rng.random() < 0.1 else values) for values in columns.values()]
                 for _ in range(rng.randint(1, 4))]
        rows = ", ".join(row[0] if len(row) == 1 else f"({', '.join(row)})" for row in cells)
        if rng.random() < 0.2 and "[" not in rows:
            self.top.append(f"{self.name}_{next(iter(columns))} = [{rows}]".replace("test", "ROWS"))
            return columns, self.top[-1].split()[0]
        return columns, rng.choice(SEQUENCES).format(rows)

    def condition(self, variables, depth=0):
        rng = self.rng
        if depth < 2 and rng.random() < 0.4:
            form = rng.choice(["({} and {})", "({} or {})", "(not {})"])
            return form.format(self.condition(variables, depth + 1), self.condition(variables, depth + 1))
        if depth and rng.random() < 0.1:
            return "bank.is_open()"
        name = rng.choice(list(variables))
        one, other = rng.choices(variables[name], k=2)
        order = rng.choice(["==", "!=", "<", "<=", ">", ">="])
        return rng.choice([
            name, f"{name} {order} {one}", f"{one} {order} {name}", f"{one} <= {name} < {other}",
            f"{name} == {rng.choice(OTHERS)}", f"{name} {rng.choice(['in', 'not in'])} ({one}, {other})",
            f"{name} {rng.choice(['is', 'is not'])} {rng.choice(['None', 'True', 'False'])}",
        ])

    def block(self, variables, jumps, depth):
        """Returns lines that hold the check."""
        rng, lines = self.rng, []
        for _ in range(rng.randrange(3) if variables else 0):
            lines.append(rng.choice([f"if {self.condition(variables)}: {rng.choice(jumps)}", "bank.pay(1)"]))
        if depth >= 3 or (variables and rng.random() < 0.3):
            return lines + ["assert bank.fee()"]
        if not variables or rng.random() < 0.3:
            columns, rows = self.table()
            lines.append(f"for {', '.join(columns)} in {rows}:")
            inside, ways_out = variables | columns, ["continue", "continue", "break"] + LEAVING
            ending = [f"if {self.condition(inside)}: {rng.choice(ways_out)}"]
            if rng.random() < 0.25:  # The check comes after the loop.
                rest = self.block(variables, jumps, depth + 1)
                return lines + indented(ending) + rng.choice([rest, ["else:"] + indented(rest)])
            return lines + indented(self.block(inside, ways_out, depth + 1) + ending * rng.randrange(2))
        opening = rng.choice(["if {}:", "if {}: pass\nelse:", "ok = {}\nif ok:"]).format(self.condition(variables))
        return lines + opening.split("\n") + indented(self.block(variables, jumps, depth + 1))

    def test(self):
        variables, marks = {}, []
        for _ in range(self.rng.randrange(3)):
            columns, rows = self.table()
            variables |= columns
            marks.append(f"@pytest.mark.parametrize('{', '.join(columns)}', {rows})")
        body = self.block(variables, LEAVING, 0)
        return "\n".join(self.top + marks + [f"def {self.name}({', '.join(variables)}):"] + indented(body)) + "\n"


def parametrize(names, rows):
    """Does as pytest's does, but calls the test for each row itself."""
    names, rows = names.split(", "), list(rows)

    def decorate(test):
        def run(**given):
            for row in rows:
                try:
                    test(**given, **dict(zip(names, row if len(names) > 1 else [row])))
                except unittest.SkipTest:
                    pass
        return run
    return decorate


def is_reached(name, source):
    """Whether any of the bank's answers lead to the check. It's none if that can't be told."""
    module, reached, pending = {}, [], [[]]
    sys.modules["pytest"] = types.SimpleNamespace(mark=types.SimpleNamespace(parametrize=parametrize))
    bank = sys.modules["bank"] = types.SimpleNamespace(pay=id, fee=lambda: not reached.append(True))
    exec(HEADER + source, module)
    for _ in range(200):
        planned, answers = pending.pop(), []

        def is_open():
            if len(answers) >= len(planned):
                pending.append(answers + [True])
            answers.append(len(answers) < len(planned) and planned[len(answers)])
            return answers[-1]

        bank.is_open = is_open
        try:
            module[name]()
        except unittest.SkipTest:
            pass
        except TypeError:  # The test is broken, since it puts values of two kinds in order.
            return None
        if not pending:
            return bool(reached)


def shares_a_list(source):
    """Whether pytest gives one list to several runs of a test, so that one run could change it for the next."""
    tables = [line.partition("', ")[2] for line in source.split("\n") if line.startswith("@")]
    return len(tables) > 1 and any(re.search(r".\[1?\]", rows) for rows in tables)


def check(rng):
    tests = {}
    while len(tests) < COUNT:
        name = f"test_{len(tests)}"
        source = Writer(rng, name).test()
        if (reached := is_reached(name, source)) is not None:
            tests[name] = source, ["effective"] if reached else ["hollow"] + ["uncertain"] * shares_a_list(source)

    entries = grade({"test_items.py": HEADER + "".join(source for source, _ in tests.values())})
    assert [entry.name for entry in entries] == list(tests), "each test must have one grade"
    wrong = [tests[entry.name][0] + entry.text for entry in entries if entry.grade not in tests[entry.name][1]]
    expect_none(wrong, COUNT)

    hollow = sum(entry.grade == "hollow" for entry in entries)
    print(f"{hollow} of {COUNT} tests are hollow")
    assert COUNT / 5 < hollow < COUNT * 4 / 5


for_each_seed(check, [1, 2])
