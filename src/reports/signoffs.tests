// Reports on tests that are signed off.
import server/scenarios { CommandResult }
import ./running { expect_suite_report }

test "sign-offs that an earlier version saved still cover their tests" with scenarios {
  test_a_py = """
    import pytest
    from bank import fee, pay

    @pytest.mark.skip("later")
    def test_skipped():
        assert fee(1) == 2

    def test_smoke():
        pay(5)
    """
  signed_txt = """
    tests/test_a.py\ttest_skipped\thollow\tae2963a843ba9eccc83217f118e4a5e7\tbacklog
    tests/test_a.py\ttest_smoke\tuncertain\tfadca6bc6ab9fa1fc25a7b937bc50660\ta smoke test
    """
  stdout = """
    2 tests: 0 effective, 1 uncertain, 1 hollow
    signed off: 1 uncertain, 1 hollow; open: 0 uncertain, 0 hollow; lapsed: 0

    """
  files: List<(Str, [u8])> = [("tests/test_a.py", test_a_py), ("signed.txt", signed_txt)]
  expect_suite_report(files, "--signoffs signed.txt tests", CommandResult { exit_code: 0, stdout })
}
