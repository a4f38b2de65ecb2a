#!/usr/bin/env python3
"""Edits, excludes, signs and prunes random suites, and compares each run with a plain model of the rules.

The model has no stamps. It remembers the text that was signed, and takes the grades and the evidence
from a run without options. Any arguments are seeds.
"""
import os
import random
import re
import subprocess
import sys
import tempfile
from collections import namedtuple
from pathlib import Path

FILES = ["tests/test_a.py", "tests/test_b.py", "tests/deep/test_a.py", "tests2/test_a.py"]
BODIES = ["assert True", "assert True", "assert 1", "assert fee(1)", "fee(1)", "check(fee(1))", "assert True\n    x = 1"]
CHECKS = ["assert x == x", "assert x is x", "assert x"]
BROKEN = "def broken(:\n"

Test = namedtuple("Test", "place entry path name grade text")
Signoff = namedtuple("Signoff", "path name grade text reason")


def run(folder, *arguments):
    done = subprocess.run([os.environ["PROGRAM"], *arguments], cwd=folder, capture_output=True, text=True)
    return done.returncode, done.stdout


def edit(rng, top, suite):
    """Changes one file, and writes it out. `suite` has each file's definitions."""
    path = rng.choice(FILES)
    parts = suite.setdefault(path, [])
    parts[:] = [part for part in parts if part != BROKEN]
    new = f"{rng.choice(['', '', '@pytest.mark.slow' + chr(10)])}def test_{rng.choice('ab')}():\n    {rng.choice(BODIES)}\n"
    at = rng.randint(0, len(parts))
    match rng.randrange(12):
        case 0:
            (top / path).unlink(missing_ok=True)
            del suite[path]
            return
        case 1: parts.append(BROKEN)
        case 2: parts.insert(at, "# A comment.\n\n")
        case 3: parts.insert(at, f"def check(x):\n    {rng.choice(CHECKS)}\n")
        case 4 | 5: parts[at:at + 1] = rng.choice([[], [new]])
        case 6 | 7: parts[at:at] = parts[at:at + 1] * 2
        case _: parts.insert(at, new)
    text = "import pytest\nfrom bank import fee\ndef check(x):\n    assert x == x\n" + "".join(parts)
    (top / path).write_text(text, newline=rng.choice(["\n", "\r\n"]))


def tests_in(report, top, folder):
    for entry in report.split("\n\n")[:-1]:
        name, line, grade, test = re.match(r"(.*):(\d+): (\w+): (.*)", entry).groups()
        lines = (folder / name).read_text().split("\n")
        first = last = int(line) - 1
        first -= lines[first - 1].startswith("@")
        while lines[last + 1].startswith(" "):
            last += 1
        text = lines[first:last + 1], re.findall(r"^ +\d+ \| (.*)", entry, re.M)
        yield Test(f"{name}:{line}", entry + "\n\n", os.path.relpath(folder / name, top / "qa"), test, grade, text)


def standing(signoffs, tests, is_known):
    """Returns the open tests, and the positions of the lapsed sign-offs."""
    left, lapsed = list(tests), []
    for at, signoff in enumerate(signoffs):
        fitting = [test for test in left if test[2:] == signoff[:4]]
        if fitting:
            left.remove(fitting[0])
        elif is_known(signoff.path):
            lapsed.append(at)
    return left, lapsed


def counts(tests):
    return ", ".join(f"{sum(test.grade == grade for test in tests)} {grade}" for grade in ["uncertain", "hollow"])


def check_run(rng, top, suite, signoffs, reason):
    """Runs with random options, and returns the sign-offs that the file then has."""
    folder = top / rng.choice([".", "qa", "tests/deep"])
    named = rng.choice([["."], ["tests"], ["tests2", "tests"], ["tests/deep"], [rng.choice(FILES)]])
    spell = lambda path: rng.choice([str(top / path), os.path.relpath(top / path, folder)])
    paths = [spell(path) for path in named]
    plain_code, plain = run(folder, *paths)
    tests = list(tests_in(plain, top, folder))
    totals = plain.split("\n\n")[-1]
    is_failed = plain_code == 2

    excluded = rng.sample(["qa", "tests", "tests/deep", "tests2", *suite], rng.choice([0, 0, 1, 2]))
    is_within = lambda path, names: any(top / name in [path, *path.parents] for name in names)
    from_written = lambda written: Path(os.path.normpath(top / "qa" / written))
    if excluded:
        tests = [test for test in tests if not is_within(from_written(test.path), excluded)]
        effective = sum(test.grade == "effective" for test in tests)
        totals = f"{len(tests)} test{'s' * (len(tests) != 1)}: {effective} effective, {counts(tests)}\n"
        unread = [top / path for path, parts in suite.items() if BROKEN in parts and is_within(top / path, named)]
        unread += [top / name for name in named if not (top / name).exists()]
        is_failed = not tests or any(not is_within(path, excluded) for path in unread)

    def is_known(written):
        path = from_written(written)
        if is_within(path, excluded):
            return False
        parts = suite.get(str(path.relative_to(top)))
        is_below = any(top / name in path.parents for name in named)
        return is_below if parts is None else BROKEN not in parts and (is_below or path == top / named[0])

    only = rng.choice([[], [], ["hollow"], ["uncertain", "effective"]])
    places = [test.place for test in rng.sample(tests, min(len(tests), rng.choice([0, 0, 1, 2])))]
    signs, prunes = rng.random() < 0.5, rng.random() < 0.15
    listed = lambda left: [t for t in left if (not only or t.grade in only) and (not places or t.place in places)]
    left, lapsed = standing(signoffs, tests, is_known)
    saves = (signs or prunes) and not is_failed
    if saves:
        added = [Signoff(*test[2:], reason) for test in listed(left) if signs and test.grade != "effective"]
        dropped = [at for at in lapsed if prunes or any(new[:2] == signoffs[at][:2] for new in added)]
        kept = [signoff for at, signoff in enumerate(signoffs) if at not in dropped]
        signoffs = sorted(kept + added, key=lambda signoff: signoff[:2])
        left, lapsed = standing(signoffs, tests, is_known)

    report = "".join(test.entry for test in listed(left))
    report += "".join("lapsed: {0}: {1}: {4}\n".format(*signoffs[at]) for at in lapsed)
    report += totals
    report += f"signed off: {counts([t for t in tests if t not in left])}; open: {counts(left)}; lapsed: {len(lapsed)}\n"
    code = 2 if is_failed else int(any(test.grade == "hollow" for test in left))

    options = ["--signoffs", spell("qa/signed.txt")] + ["--sign", reason] * signs + ["--prune"] * prunes
    options += [f"--only={grade}" for grade in only] + [f"--test={place}" for place in places]
    options += [f"--exclude={spell(path)}" for path in excluded]
    files = lambda: {path: path.read_bytes() for path in top.rglob("*") if path.is_file() and not (saves and path.name == "signed.txt")}
    before = files()
    got = run(folder, *options, *paths)
    assert got == (code, report), f"{options + paths}\nexpected {code}:\n{report}\ngot {got[0]}:\n{got[1]}"
    assert files() == before, f"{options + paths} changed a file"
    rows = [line.split("\t") for line in (top / "qa/signed.txt").read_text().splitlines()]
    assert [(*row[:3], row[4]) for row in rows] == [(*s[:3], s.reason) for s in signoffs], (rows, signoffs)
    return signoffs


for seed in sys.argv[1:] or ["1", "2"]:
    print("seed", seed)
    rng, suite, signoffs = random.Random(seed), {}, []
    with tempfile.TemporaryDirectory(dir=".") as name:
        top = Path(name).resolve()
        for folder in ["qa", "tests/deep", "tests2"]:
            (top / folder).mkdir(parents=True)
        (top / "qa/signed.txt").touch()
        for step in range(120):
            for _ in range(rng.randrange(4) if step else 12):
                edit(rng, top, suite)

            # People may delete lines, and a merge may leave them out of order.
            if rng.random() < 0.1:
                pairs = list(zip(signoffs, (top / "qa/signed.txt").read_text().splitlines(True)))
                pairs = rng.sample(pairs, max(len(pairs) - 1, 0))
                signoffs = [signoff for signoff, _ in pairs]
                (top / "qa/signed.txt").write_text("".join(line for _, line in pairs))
            signoffs = check_run(rng, top, suite, signoffs, f"step {step}")
