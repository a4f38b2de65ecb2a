// Reports on which tests there are, and whether they run.
import server/scenarios { CommandResult }
import ./running { expect_report, expect_suite_report }

test "the report says why a test doesn't run, or its failure doesn't count" with scenarios {
  source = """
    import pytest
    from bank import fee

    def test_fee():
        assert fee(100) == 2

    def test_fee():
        assert fee(200) == 4

    @pytest.mark.skip("later")
    def test_skipped():
        assert fee(1) == 2

    @pytest.mark.xfail
    def test_known_bug():
        assert fee(0) == 0
    """
  stdout = """
    test_a.py:4: hollow: test_fee
         7 | def test_fee():
             hollow: this takes the same name, so the earlier test never runs
         5 | assert fee(100) == 2
             hollow: if it ran: checks a real result, from `fee(...)` on line 5

    test_a.py:7: effective: test_fee
         8 | assert fee(200) == 4
             effective: checks a real result, from `fee(...)` on line 8

    test_a.py:11: hollow: test_skipped
        10 | @pytest.mark.skip("later")
             hollow: the test is always skipped
        12 | assert fee(1) == 2
             hollow: if it ran: checks a real result, from `fee(...)` on line 12

    test_a.py:15: uncertain: test_known_bug
        14 | @pytest.mark.xfail
             uncertain: the test is expected to fail, so a failure isn't reported
        16 | assert fee(0) == 0
             uncertain: apart from that: checks a real result, from `fee(...)` on line 16

    4 tests: 1 effective, 1 uncertain, 2 hollow

    """
  expect_report(source, "", CommandResult { exit_code: 1, stdout })
}

test "a class is listed if it may be collected, and uncertain unless it's seen to be"
    with scenarios {
  base_py = """
    class Contract:
        def test_open(self):
            assert True

    class Unused:
        def test_unused(self):
            assert True
    """
  live_py = """
    from base import Contract

    class Live(Contract):
        pass
    """
  test_a_py = """
    from bank import fee

    class TestOff:
        __test__ = False
        def test_off(self):
            assert fee(1) == 2

    class Fees:
        __test__ = True
        def test_on(self):
            assert fee(1) == 2
    """
  stdout = """
    tests/base.py:2: hollow: Contract.test_open
         3 | assert True
             hollow: only constants are checked

    tests/test_a.py:5: uncertain: TestOff.test_off
         3 | class TestOff:
             uncertain: nothing here shows that a test runner would collect this class
         6 | assert fee(1) == 2
             uncertain: apart from that: checks a real result, from `fee(...)` on line 6

    tests/test_a.py:10: effective: Fees.test_on
        11 | assert fee(1) == 2
             effective: checks a real result, from `fee(...)` on line 11

    3 tests: 1 effective, 1 uncertain, 1 hollow

    """
  files: List<(Str, [u8])> = [
    ("tests/base.py", base_py),
    ("tests/live.py", live_py),
    ("tests/test_a.py", test_a_py),
  ]
  expect_suite_report(files, "tests", CommandResult { exit_code: 1, stdout })
}

test "a test is listed however far back it's inherited from, and however its class is named"
    with scenarios {
  base_py = """
    from typing import Generic, TypeVar
    import bank

    T = TypeVar("T")

    class Root:
        def test_open(self):
            assert True

    class Common(Root):
        def test_fee(self):
            assert bank.fee(100) == 1

    class Contract(Common):
        pass

    class Typed(Generic[T]):
        def test_typed(self):
            assert True

    class Old:
        def test_renamed(self):
            assert True

    class Unused:
        def test_unused(self):
            assert True
    """
  kit_py = "from base import Old as New"
  live_py = """
    import unittest
    from base import Contract, Typed
    from kit import New

    class TestLive(Contract, unittest.TestCase):
        pass

    class TestAgain(Contract, unittest.TestCase):
        pass

    class TestTyped(Typed[int], unittest.TestCase):
        pass

    class TestRenamed(New, unittest.TestCase):
        pass
    """
  stdout = """
    tests/base.py:7: hollow: Root.test_open
         8 | assert True
             hollow: only constants are checked

    tests/base.py:18: hollow: Typed.test_typed
        19 | assert True
             hollow: only constants are checked

    tests/base.py:22: hollow: Old.test_renamed
        23 | assert True
             hollow: only constants are checked

    4 tests: 1 effective, 0 uncertain, 3 hollow

    """
  files: List<(Str, [u8])> = [
    ("tests/base.py", base_py),
    ("tests/kit.py", kit_py),
    ("tests/test_live.py", live_py),
  ]
  expect_suite_report(files, "--only hollow tests", CommandResult { exit_code: 1, stdout })
}

test "a TestCase is listed from __init__.py or where it's imported from, and so is a lone runTest"
    with scenarios {
  init_py = """
    import unittest

    class Smoke(unittest.TestCase):
        def test_package(self):
            assert True

    class Probe:
        def test_connection(self):
            return True
    """
  named_py = """
    import unittest

    class Named(unittest.TestCase):
        def test_named(self):
            assert True

    class NotTaken(unittest.TestCase):
        def test_not_taken(self):
            assert True
    """
  shared_py = """
    import unittest
    import bank

    class Shared(unittest.TestCase):
        def test_star(self):
            assert True

        def test_fee(self):
            assert bank.fee(100) == 1

    class Database:
        def test_connection(self):
            return True
    """
  a_py = """
    import unittest
    import bank
    from tests.shared import *
    from tests.named import Named

    class Single(unittest.TestCase):
        def runTest(self):
            assert True
    """
  b_py = """
    import unittest
    import bank
    from tests.shared import Shared

    class Both(unittest.TestCase):
        def runTest(self):
            assert True

        def test_both(self):
            assert bank.fee(100) == 1
    """
  stdout = """
    tests/__init__.py:4: hollow: Smoke.test_package
         5 | assert True
             hollow: only constants are checked

    tests/named.py:4: hollow: Named.test_named
         5 | assert True
             hollow: only constants are checked

    tests/shared.py:5: hollow: Shared.test_star
         6 | assert True
             hollow: only constants are checked

    tests/test_a.py:7: hollow: Single.runTest
         8 | assert True
             hollow: only constants are checked

    6 tests: 2 effective, 0 uncertain, 4 hollow

    """
  files: List<(Str, [u8])> = [
    ("tests/__init__.py", init_py),
    ("tests/named.py", named_py),
    ("tests/shared.py", shared_py),
    ("tests/test_a.py", a_py),
    ("tests/test_b.py", b_py),
  ]
  expect_suite_report(files, "--only hollow tests", CommandResult { exit_code: 1, stdout })

  excluding = "--exclude tests/named.py --exclude tests/test_a.py"
  signing = "--signoffs signed.txt --sign backlog --test tests/__init__.py:4"
  totals = """
    4 tests: 2 effective, 0 uncertain, 2 hollow
    signed off: 0 uncertain, 1 hollow; open: 0 uncertain, 1 hollow; lapsed: 0

    """
  expect_suite_report(files, "{excluding} {signing} tests", CommandResult {
    exit_code: 1,
    stdout: totals,
  })
}
