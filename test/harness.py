"""Runs the command for the scripts, and reports on what they find. It knows nothing of the right grades."""
import functools
import os
import random
import re
import subprocess
import sys
import textwrap
import types
import warnings
from pathlib import Path

# The random tests make on purpose the mistakes that Python warns of.
warnings.simplefilter("ignore")


def indented(code):
    """Indents a text, or each of a list of lines."""
    return textwrap.indent(code, "    ") if isinstance(code, str) else [indented(line) for line in code]


def grade(files):
    """Writes these sources, by name, and grades them."""
    for name, source in files.items():
        Path(name).write_text(source)
    return grade_paths(files)


def grade_paths(paths):
    """Returns the entries of the command's report. Each grade must have evidence that quotes a line."""
    report = subprocess.run([os.environ["PROGRAM"], *paths], capture_output=True, text=True)
    assert report.returncode in (0, 1) and not report.stderr, report.stderr
    lines_of = functools.cache(lambda file: Path(file).read_text().split("\n"))
    entries = []
    for text in report.stdout.split("\n\n")[:-1]:
        heading, *evidence = text.split("\n")
        file, line, given, name = re.fullmatch(r"(\S+):(\d+): (\w+): (\S+)", heading).groups()
        assert f"def {name.split('.')[-1]}(" in lines_of(file)[int(line) - 1], f"it isn't defined there:\n{text}"
        assert any(verdict.startswith(f"         {given}: ") for verdict in evidence[1::2]), f"no evidence:\n{text}"
        for quote in evidence[::2]:
            number, quoted = quote.split(" | ", 1)
            assert int(number) > 0 and lines_of(file)[int(number) - 1].strip() == quoted, f"misquoted:\n{text}"
        entries.append(types.SimpleNamespace(file=file, line=int(line), grade=given, name=name, text=text))
    return entries


def expect_none(wrong, total, fault="are graded wrongly"):
    """Fails if any of `total` tests went wrong, and prints the shortest few of the texts that say how."""
    for text in sorted(wrong, key=lambda text: (len(text), text))[:8]:
        print(text, end="\n\n")
    assert not wrong, f"{len(wrong)} of {total} tests {fault}"


def for_each_seed(check, usual_seeds):
    """Checks the seeds on the command line, or else the usual ones."""
    for seed in map(int, sys.argv[1:] or usual_seeds):
        print(f"seed {seed}", flush=True)
        check(random.Random(seed))
