// Reports on which tests there are, and whether they run.
import server/scenarios { CommandResult }
import ./running { expect_report, expect_suite_report }

test "the report says why a test doesn't run, or its failure doesn't count" with scenarios {
  source = """
    import pytest
    from bank import fee

    def test_fee():
        assert fee(100) == 2

    def test_fee():
        assert fee(200) == 4

    @pytest.mark.skip("later")
    def test_skipped():
        assert fee(1) == 2

    @pytest.mark.xfail
    def test_known_bug():
        assert fee(0) == 0
    """
  stdout = """
    test_a.py:4: hollow: test_fee
         7 | def test_fee():
             hollow: this takes the same name, so the earlier test never runs
         5 | assert fee(100) == 2
             hollow: if it ran: checks a real result, from `fee(...)` on line 5

    test_a.py:7: effective: test_fee
         8 | assert fee(200) == 4
             effective: checks a real result, from `fee(...)` on line 8

    test_a.py:11: hollow: test_skipped
        10 | @pytest.mark.skip("later")
             hollow: the test is always skipped
        12 | assert fee(1) == 2
             hollow: if it ran: checks a real result, from `fee(...)` on line 12

    test_a.py:15: uncertain: test_known_bug
        14 | @pytest.mark.xfail
             uncertain: the test is expected to fail, so a failure isn't reported
        16 | assert fee(0) == 0
             uncertain: apart from that: checks a real result, from `fee(...)` on line 16

    4 tests: 1 effective, 1 uncertain, 2 hollow

    """
  expect_report(source, "", CommandResult { exit_code: 1, stdout })
}

test "a class is listed if it may be collected, and uncertain unless it's seen to be"
    with scenarios {
  base_py = """
    class Contract:
        def test_open(self):
            assert True

    class Unused:
        def test_unused(self):
            assert True
    """
  live_py = """
    from base import Contract

    class Live(Contract):
        pass
    """
  test_a_py = """
    from bank import fee

    class TestOff:
        __test__ = False
        def test_off(self):
            assert fee(1) == 2

    class Fees:
        __test__ = True
        def test_on(self):
            assert fee(1) == 2
    """
  stdout = """
    tests/base.py:2: hollow: Contract.test_open
         3 | assert True
             hollow: only constants are checked

    tests/test_a.py:5: uncertain: TestOff.test_off
         3 | class TestOff:
             uncertain: nothing here shows that a test runner would collect this class
         6 | assert fee(1) == 2
             uncertain: apart from that: checks a real result, from `fee(...)` on line 6

    tests/test_a.py:10: effective: Fees.test_on
        11 | assert fee(1) == 2
             effective: checks a real result, from `fee(...)` on line 11

    3 tests: 1 effective, 1 uncertain, 1 hollow

    """
  files: List<(Str, [u8])> = [
    ("tests/base.py", base_py),
    ("tests/live.py", live_py),
    ("tests/test_a.py", test_a_py),
  ]
  expect_suite_report(files, "tests", CommandResult { exit_code: 1, stdout })
}
