// Reports on mocks and other stand-ins.
import server/scenarios { CommandResult }
import ./running { expect_report }

test "the report says who has called a mock" with scenarios {
  source = """
    from unittest.mock import Mock
    from bank import pay

    def test_by_real_code():
        mail = Mock()
        pay(mail)
        mail.send.assert_called_once_with(5)

    def test_by_the_test():
        mail = Mock()
        mail.send(5)
        mail.send.assert_called_once_with(5)

    def test_misspelt():
        mail = Mock()
        pay(mail)
        mail.send.called_once_with(5)

    def test_never_given():
        mail = Mock()
        pay(5)
        mail.send.assert_not_called()
    """
  stdout = """
    test_a.py:4: effective: test_by_real_code
         7 | mail.send.assert_called_once_with(5)
             effective: checks how a mock was called, which depends on `pay(...)` on line 6

    test_a.py:9: hollow: test_by_the_test
        12 | mail.send.assert_called_once_with(5)
             hollow: checks only the call that the test itself made on line 11

    test_a.py:14: hollow: test_misspelt
        17 | mail.send.called_once_with(5)
             hollow: `called_once_with` isn't an assertion, so the mock just answers it

    test_a.py:19: hollow: test_never_given
        22 | mail.send.assert_not_called()
             hollow: no real code has had the chance to call this mock

    4 tests: 1 effective, 0 uncertain, 3 hollow

    """
  expect_report(source, "", CommandResult { exit_code: 1, stdout })
}
