// Reports on mocks and other stand-ins.
import server/scenarios { CommandResult }
import ./running { expect_report }

test "the report says who has called a mock" with scenarios {
  source = """
    from unittest.mock import Mock
    from bank import pay

    def test_by_real_code():
        mail = Mock()
        pay(mail)
        mail.send.assert_called_once_with(5)

    def test_by_the_test():
        mail = Mock()
        mail.send(5)
        mail.send.assert_called_once_with(5)

    def test_misspelt():
        mail = Mock()
        pay(mail)
        mail.send.called_once_with(5)

    def test_never_given():
        mail = Mock()
        pay(5)
        mail.send.assert_not_called()
    """
  stdout = """
    test_a.py:4: effective: test_by_real_code
         7 | mail.send.assert_called_once_with(5)
             effective: checks how a mock was called, which depends on `pay(...)` on line 6

    test_a.py:9: hollow: test_by_the_test
        12 | mail.send.assert_called_once_with(5)
             hollow: checks only the call that the test itself made on line 11

    test_a.py:14: hollow: test_misspelt
        17 | mail.send.called_once_with(5)
             hollow: `called_once_with` isn't an assertion, so the mock just answers it

    test_a.py:19: hollow: test_never_given
        22 | mail.send.assert_not_called()
             hollow: no real code has had the chance to call this mock

    4 tests: 1 effective, 0 uncertain, 3 hollow

    """
  expect_report(source, "", CommandResult { exit_code: 1, stdout })
}

test "a mock that's read back from a real object is uncertain" with scenarios {
  source = """
    import unittest
    from unittest.mock import Mock
    from bank import Service

    class TestService(unittest.TestCase):
        def setUp(self):
            self.repo = Mock()
            self.repo.find.return_value = 7
            self.service = Service(self.repo)

        def test_read_back(self):
            self.assertEqual(self.service.repo.find(1), 7)

        def test_through_the_service(self):
            self.assertEqual(self.service.find(1), 7)

    def test_by_keyword():
        repo = Mock()
        repo.find.return_value = 7
        assert Service(repo=repo).repo.find(1) == 7

    def test_other_method():
        repo = Mock()
        repo.find.return_value = 7
        assert Service(repo).ledger.total() == 7

    def test_keeps_its_repo():
        repo = Mock()
        assert Service(repo).repo is repo
    """
  stdout = """
    test_a.py:14: effective: TestService.test_through_the_service
        15 | self.assertEqual(self.service.find(1), 7)
             effective: checks a real result, from `self.service.find(...)` on line 15

    test_a.py:22: effective: test_other_method
        25 | assert Service(repo).ledger.total() == 7
             effective: checks a real result, from `Service(...).ledger.total()` on line 25

    test_a.py:27: effective: test_keeps_its_repo
        29 | assert Service(repo).repo is repo
             effective: checks a real result, from `Service(...)` on line 29

    5 tests: 3 effective, 2 uncertain, 0 hollow

    """
  expect_report(source, "--only effective", CommandResult { exit_code: 0, stdout })
}

test "a path that the test scripted, or a scripted method of a spy, repeats the script"
    with scenarios {
  source = """
    from unittest.mock import Mock
    from bank import Ledger, Service

    def test_same_path():
        s = Service(Mock())
        s.repo.find.return_value = 7
        assert s.repo.find(1) == 7

    def test_same_path_after_real_code():
        s = Service(Mock())
        s.repo.find.return_value = 7
        s.reload()
        assert s.repo.find(1) == 7

    def test_through_the_service():
        s = Service(Mock())
        s.repo.find.return_value = 7
        assert s.find(1) == 7

    def test_wrapped_and_scripted():
        ledger = Mock(wraps=Ledger())
        ledger.total.return_value = 7
        assert ledger.total() == 7

    def test_wrapped_only():
        ledger = Mock(wraps=Ledger())
        ledger.total.return_value = 7
        assert ledger.count() == 0
    """
  stdout = """
    test_a.py:15: effective: test_through_the_service
        18 | assert s.find(1) == 7
             effective: checks a real result, from `s.find(...)` on line 18

    test_a.py:25: effective: test_wrapped_only
        28 | assert ledger.count() == 0
             effective: checks a real result, from `ledger.count()` on line 28

    5 tests: 2 effective, 1 uncertain, 2 hollow

    """
  expect_report(source, "--only effective", CommandResult { exit_code: 1, stdout })
}

test "a method that a plain function has replaced isn't real code" with scenarios {
  source = """
    from unittest.mock import patch
    import bank
    from bank import Service

    class Fake:
        def rate(self, currency):
            return 7

    def test_lambda(monkeypatch):
        monkeypatch.setattr(Service, "total", lambda self: 7)
        assert Service().total() == 7

    def test_def():
        def total(self):
            return 7
        with patch.object(Service, "total", total):
            s = Service()
            assert s.total() == 7

    def test_other_method(monkeypatch):
        monkeypatch.setattr(Service, "rate", lambda self: 7)
        assert Service().total() == 14

    def test_fake():
        assert Fake().rate(bank.EUR) == 7
    """
  stdout = """
    test_a.py:20: effective: test_other_method
        22 | assert Service().total() == 14
             effective: checks a real result, from `Service().total()` on line 22

    4 tests: 1 effective, 1 uncertain, 2 hollow

    """
  expect_report(source, "--only effective", CommandResult { exit_code: 1, stdout })
}

test "a real item doesn't make the rest of a script real" with scenarios {
  source = """
    from unittest.mock import Mock
    import bank
    from bank import Account, Service, Status

    def test_constant_part():
        gw = Mock()
        gw.get.return_value = \{"status": Status.OK, "fee": 1}
        assert gw.get().get("fee") == 1

    def test_length():
        gw = Mock()
        gw.all.return_value = [Account(1), Account(2)]
        assert len(gw.all()) == 2

    def test_written_again():
        gw = Mock()
        gw.get.return_value = \{"status": Status.OK, "fee": 1}
        assert gw.get() == \{"status": Status.OK, "fee": 1}

    def test_not_none():
        gw = Mock()
        gw.find.return_value = Account(5)
        assert gw.find(1) is not None

    def test_may_have_grown():
        gw = Mock()
        gw.all.return_value = [Account(1), Account(2)]
        Service(gw).open(3)
        assert len(gw.all()) == 3

    def test_inside():
        gw = Mock()
        gw.find.return_value = Account(5)
        assert gw.find(1).id == 5

    def test_real_part():
        gw = Mock()
        gw.get.return_value = \{"kind": "wire", "fee": bank.fee(100)}
        assert gw.get().get("fee") == 1

    def test_through_the_service():
        gw = Mock()
        gw.all.return_value = [Account(1), Account(2)]
        assert len(Service(gw).active()) == 2
    """
  stdout = """
    test_a.py:31: effective: test_inside
        34 | assert gw.find(1).id == 5
             effective: checks a real result, from `Account(...)` on line 33

    test_a.py:36: effective: test_real_part
        39 | assert gw.get().get("fee") == 1
             effective: checks a real result, from `bank.fee(...)` on line 38

    test_a.py:41: effective: test_through_the_service
        44 | assert len(Service(gw).active()) == 2
             effective: checks a real result, from `Service(...).active()` on line 44

    8 tests: 3 effective, 3 uncertain, 2 hollow

    """
  expect_report(source, "--only effective", CommandResult { exit_code: 1, stdout })
}
