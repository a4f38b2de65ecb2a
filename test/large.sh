#!/bin/sh
# Grades a suite of 5,000 tests, long chains of calls and classes, large tables, many subclasses and conditions,
# and files as deep as Python's parser allows. Signs off 20,000 tests, of which 5,000 are alike,
# and excludes most of them.
set -eu

python3 - <<'END'
import os

os.mkdir("suite")
for file in range(100):
    with open(f"suite/test_{file}.py", "w") as out:
        out.write("from unittest.mock import Mock\nfrom bank import fee\n")
        for test in range(25):
            out.write(f"def test_real_{test}():\n    assert fee({test}) == 2\n")
            out.write(f"def test_echo_{test}():\n    assert Mock(return_value=2)() == 2\n")

with open("test_deep.py", "w") as out:
    out.write("from bank import fee\n")
    for helper in range(30):
        out.write(f"def helper_{helper}(): return helper_{helper + 1}()" + " + 1" * 2000 + "\n")
    out.write("def test_sums(): assert helper_0()\n")
    out.write("def test_branches():\n    if fee(0): pass\n" + "    elif fee(1): assert False\n" * 800)
    out.write("def test_loops():\n")
    out.writelines(" " * depth + "for n in fee(1):\n" for depth in range(1, 60))
    out.write(" " * 60 + "assert True\n")

with open("test_long.py", "w") as out:
    out.write("import base64, json\nfrom unittest.mock import Mock\nfrom bank import pay\n")
    for name, step, end in [("plain", "json.dumps", "x"), ("other", "base64.b64encode", "x"), ("real", "map", "pay(x)")]:
        out.write(f"def test_{name}():\n    x = Mock(return_value='a')()\n")
        out.write(f"    x = {step}(x)\n" * 3000 + f"    assert {end}\n")

with open("test_diamonds.py", "w") as out:
    out.write("import unittest, bank\nclass A0(unittest.TestCase):\n    def test_it(self): assert bank.fee(1)\n")
    for n in range(40):
        out.write(f"class B{n}(A{n}): pass\nclass C{n}(A{n}): pass\nclass A{n + 1}(B{n}, C{n}): pass\n")

with open("test_items.py", "w") as out:
    out.write("from bank import fee\nROWS = [" + ", ".join(f"('k{n}', {n})" for n in range(50000)) + "]\n")
    out.write("def test_rows():\n for kind, n in ROWS:\n  if n == 7: break\n  if kind == 'k8': assert fee(n)\n")
    out.write("def test_loops():\n")
    for depth in range(1, 19):
        out.write(" " * depth + f"for n{depth} in range(100):\n" + " " * depth + f" if n{depth} == 5: break\n")
    out.write(" " * 19 + "assert fee(1)\n")

with open("test_parts.py", "w") as out:
    out.write("import pytest, bank\nROWS = (" + ", ".join(f"(bank.A{n}, {n})" for n in range(50000)) + ")\n")
    out.write("def test_rows():\n for _, (kind, n) in enumerate(ROWS): assert n >= 0\n")
    out.write("@pytest.mark.parametrize('kind, n', ROWS)\ndef test_table(kind, n): assert n >= 0\n")
    for name, step in [("sums", "x = x + x"), ("copies", "x = list(x)"), ("loops", "for x in [x, [x]]: pass")]:
        out.write(f"def test_{name}():\n x = [bank.fee(1), 1]\n" + f" {step}\n" * 300 + " assert x[0]\n")

with open("test_ways.py", "w") as out:
    out.write("import pytest, bank\npytestmark = []\n")
    out.writelines(f"if bank.old({n}): pytestmark.append(pytest.mark.skip)\n" for n in range(30))
    out.writelines(f"@pytest.fixture(autouse=bank.on({n}))\ndef f{n}(): pass\n" for n in range(30))
    out.writelines(f"def test_{n}(): assert bank.fee(1)\n" for n in range(2000))
    out.writelines(f"def test_other_{n}(): assert True\n" for n in range(100))

os.mkdir("chain")
for file in range(1000):
    with open(f"chain/kit_{file}.py", "w") as out:
        out.write(f"from kit_{file + 1} import K{file + 1} as K{file}\n")
with open("chain/kit_1000.py", "w") as out:
    out.write("class A0:\n    def test_it(self): assert True\n")
    out.writelines(f"class A{n + 1}(A{n}): pass\n" for n in range(500))
    out.write("K1000 = A500\n")
with open("chain/test_it.py", "w") as out:
    out.write("from kit_0 import K0\nclass TestIt(K0): pass\n")

os.mkdir("heirs")
with open("heirs/test_base.py", "w") as out:
    out.write("import unittest\nclass Base(unittest.TestCase):\n")
    out.writelines(f"    def test_{test}(self): assert True\n" for test in range(200))
for file in range(200):
    with open(f"heirs/test_{file}.py", "w") as out:
        out.write("import bank, test_base\nclass A(test_base.Base):\n    def tearDown(self): bank.close()\n")

os.mkdir("backlog")
for file in range(150):
    with open(f"backlog/test_{file}.py", "w") as out:
        out.writelines(f"def test_{test}(): pass\n" for test in range(100))
for file in range(10):
    with open(f"backlog/test_alike_{file}.py", "w") as out:
        out.write("def test_it(): pass\n" * 500)
END

test "$(timeout 10 "$PROGRAM" test_diamonds.py | tail -n 1)" = '1 test: 1 effective, 0 uncertain, 0 hollow'
test "$("$PROGRAM" suite | tail -n 1)" = '5,000 tests: 2,500 effective, 0 uncertain, 2,500 hollow'
test "$("$PROGRAM" test_deep.py | tail -n 1)" = '3 tests: 2 effective, 1 uncertain, 0 hollow'
test "$("$PROGRAM" test_long.py | tail -n 1)" = '3 tests: 1 effective, 1 uncertain, 1 hollow'
test "$(timeout 20 "$PROGRAM" test_items.py | tail -n 1)" = '2 tests: 1 effective, 0 uncertain, 1 hollow'
test "$(timeout 20 "$PROGRAM" test_parts.py | tail -n 1)" = '5 tests: 3 effective, 0 uncertain, 2 hollow'
test "$(timeout 30 "$PROGRAM" test_ways.py | tail -n 1)" = '2,100 tests: 2,000 effective, 100 uncertain, 0 hollow'
test "$(timeout 20 "$PROGRAM" chain | tail -n 1)" = '1 test: 0 effective, 0 uncertain, 1 hollow'
test "$(timeout 20 "$PROGRAM" heirs | tail -n 1)" = '200 tests: 0 effective, 0 uncertain, 200 hollow'

signed() { timeout 40 "$PROGRAM" --signoffs signed.txt "$@" backlog | tail -n 1; }
test "$(signed --sign backlog)" = 'signed off: 0 uncertain, 20,000 hollow; open: 0 uncertain, 0 hollow; lapsed: 0'
test "$(signed --prune $(printf ' --exclude %s' backlog/test_[0-9]*.py))" = 'signed off: 0 uncertain, 5,000 hollow; open: 0 uncertain, 0 hollow; lapsed: 0'
rm backlog/test_[0-9]*.py
test "$(signed --prune --exclude backlog 2> err)" = 'signed off: 0 uncertain, 0 hollow; open: 0 uncertain, 0 hollow; lapsed: 0'
test "$(signed)" = 'signed off: 0 uncertain, 5,000 hollow; open: 0 uncertain, 0 hollow; lapsed: 15,000'
test "$(signed --prune)" = 'signed off: 0 uncertain, 5,000 hollow; open: 0 uncertain, 0 hollow; lapsed: 0'
