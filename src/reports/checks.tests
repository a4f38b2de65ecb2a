// Reports on checks that can't fail, or may not be reached.
import server/scenarios { CommandResult }
import ./running { expect_report, expect_suite_report }

test "the report says where a failure is swallowed" with scenarios {
  source = """
    import contextlib
    import pytest
    from bank import Overdrawn, fee, pay

    def test_swallowed():
        try:
            assert fee(1) == 2
        except Exception:
            pass

    def test_suppressed():
        with contextlib.suppress(AssertionError):
            assert fee(1) == 2

    def test_other_error():
        try:
            assert fee(1) == 2
        except KeyError:
            pass

    def test_overdraft():
        with pytest.raises(Overdrawn):
            pay(-1)
    """
  stdout = """
    test_a.py:5: hollow: test_swallowed
         7 | assert fee(1) == 2
             hollow: checks a real result, from `fee(...)` on line 7, but its failure is swallowed on line 8

    test_a.py:11: hollow: test_suppressed
        13 | assert fee(1) == 2
             hollow: checks a real result, from `fee(...)` on line 13, but its failure is swallowed on line 12

    test_a.py:15: effective: test_other_error
        17 | assert fee(1) == 2
             effective: checks a real result, from `fee(...)` on line 17

    test_a.py:21: effective: test_overdraft
        22 | with pytest.raises(Overdrawn):
             effective: expects an exception from real code, such as `pay(...)` on line 23

    4 tests: 2 effective, 0 uncertain, 2 hollow

    """
  expect_report(source, "", CommandResult { exit_code: 1, stdout })
}

test "the report says why a check isn't reached" with scenarios {
  source = """
    from bank import fee

    def test_whole_numbers():
        if 1 > 2:
            assert fee(1) == 2

    def test_fractions():
        if 1.5 > 2:
            assert fee(1) == 2

    def test_fractions_as_items():
        for rate in [0.5, 1.5]:
            if rate > 2:
                assert fee(rate) == 2

    def test_after_return():
        return
        assert fee(1) == 2
    """
  stdout = """
    test_a.py:3: hollow: test_whole_numbers
         5 | assert fee(1) == 2
             hollow: never reached, because the condition on line 4 is always false

    test_a.py:7: uncertain: test_fractions
         9 | assert fee(1) == 2
             uncertain: checks a real result, from `fee(...)` on line 9, but may never be reached, because constants may keep the condition on line 8 false

    test_a.py:11: hollow: test_fractions_as_items
        14 | assert fee(rate) == 2
             hollow: never reached, because the condition on line 13 is false for every item that gets there

    test_a.py:16: hollow: test_after_return
        18 | assert fee(1) == 2
             hollow: never reached, because of the return on line 17

    4 tests: 0 effective, 1 uncertain, 3 hollow

    """
  expect_report(source, "", CommandResult { exit_code: 1, stdout })
}

test "the report quotes a helper in another file" with scenarios {
  helpers_py = """
    import contextlib

    def check_same(got, want):
        assert got == want

    @contextlib.contextmanager
    def quietly():
        try:
            yield
        except Exception:
            pass
    """
  test_a_py = """
    from bank import fee
    from helpers import check_same, quietly

    def test_real():
        check_same(fee(1), 2)

    def test_itself():
        due = fee(1)
        check_same(due, due)

    def test_quiet():
        with quietly():
            assert fee(1) == 2
    """
  stdout = """
    tests/test_a.py:4: effective: test_real
    tests/helpers.py:4 | assert got == want
             effective: checks a real result, from `fee(...)` on line 5 (by way of line 5)

    tests/test_a.py:7: hollow: test_itself
    tests/helpers.py:4 | assert got == want
             hollow: compares a value with itself (by way of line 9)

    tests/test_a.py:11: hollow: test_quiet
        13 | assert fee(1) == 2
             hollow: checks a real result, from `fee(...)` on line 13, but its failure is swallowed at tests/helpers.py:10

    3 tests: 1 effective, 0 uncertain, 2 hollow

    """
  files: List<(Str, [u8])> = [("tests/helpers.py", helpers_py), ("tests/test_a.py", test_a_py)]
  expect_suite_report(files, "tests", CommandResult { exit_code: 1, stdout })
}

test "a self-comparison or a message is hollow, and other weak checks aren't" with scenarios {
  source = """
    from bank import fee, rows

    def test_difference():
        x = fee(1)
        assert abs(x - x) < 0.01

    def test_real_difference():
        x = fee(1)
        assert abs(x - 2) < 0.01

    def test_pairs():
        assert all(a == a for a, b in zip(rows(), [1, 2]))

    def test_no_nan():
        assert not any(a != a for a in rows())

    def test_message():
        assert f"got \{fee(1)}"

    def test_bare_f_string():
        assert f"\{fee(1)}"

    def test_weak():
        assert len(rows()) >= 0
    """
  stdout = """
    test_a.py:7: effective: test_real_difference
         9 | assert abs(x - 2) < 0.01
             effective: checks a real result, from `fee(...)` on line 8

    test_a.py:14: effective: test_no_nan
        15 | assert not any(a != a for a in rows())
             effective: checks a real result, from `rows()` on line 15

    test_a.py:20: effective: test_bare_f_string
        21 | assert f"\{fee(1)}"
             effective: checks a real result, from `fee(...)` on line 21

    test_a.py:23: effective: test_weak
        24 | assert len(rows()) >= 0
             effective: checks a real result, from `rows()` on line 24

    7 tests: 4 effective, 0 uncertain, 3 hollow

    """
  expect_report(source, "--only effective", CommandResult { exit_code: 1, stdout })
}
