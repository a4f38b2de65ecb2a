// Reports on setup, teardown and marks.
import server/scenarios { CommandResult }
import ./running { expect_suite_report }

test "setup is followed in pytest's order" with scenarios {
  conftest_py = """
    import pytest

    @pytest.fixture(autouse=True)
    def send(mocker):
        return mocker.patch("bank.send", return_value=True)
    """
  file_py = """
    import unittest
    from unittest.mock import Mock, patch
    import pytest
    import bank

    @pytest.fixture(autouse=True)
    def paid():
        bank.pay(5)

    def test_sent(send):
        send.assert_called_once()
    """
  method_py = """
    import unittest
    from unittest.mock import Mock, patch
    import pytest
    import bank

    class TestPay:
        def setup_method(self):
            bank.pay(5)

        def test_sent(self, send):
            send.assert_called_once()
    """
  names_py = """
    import unittest
    from unittest.mock import Mock, patch
    import pytest
    import bank

    class TestBase:
        @pytest.fixture(autouse=True)
        def base(self):
            self.ledger = Mock(**\{"count.return_value": 3})

    class TestLive(TestBase):
        @pytest.fixture(autouse=True)
        def live(self):
            self.ledger = bank.Ledger()

        def test_count(self):
            assert self.ledger.count() == 3
    """
  scope_py = """
    import unittest
    from unittest.mock import Mock, patch
    import pytest
    import bank

    @pytest.fixture(scope="module")
    def fee():
        return bank.fee(100)

    @pytest.fixture
    def offline(mocker):
        mocker.patch("bank.fee", return_value=1)

    def test_fee(offline, fee):
        assert fee == 1
    """
  setup_py = """
    import unittest
    from unittest.mock import Mock, patch
    import pytest
    import bank

    class TestPay(unittest.TestCase):
        @pytest.fixture(autouse=True)
        def watch(self, mocker):
            self.log = mocker.patch("bank.log")

        def setUp(self):
            bank.pay(5)

        def test_logged(self):
            self.log.assert_called_once()
    """
  stdout = "5 tests: 5 effective, 0 uncertain, 0 hollow\n"
  files: List<(Str, [u8])> = [
    ("tests/conftest.py", conftest_py),
    ("tests/test_file.py", file_py),
    ("tests/test_method.py", method_py),
    ("tests/test_names.py", names_py),
    ("tests/test_scope.py", scope_py),
    ("tests/test_setup.py", setup_py),
  ]
  expect_suite_report(files, "--only hollow tests", CommandResult { exit_code: 0, stdout })
}

test "a fixture is real only if it's set up before the patch" with scenarios {
  conftest_py = """
    import pytest

    @pytest.fixture(autouse=True)
    def offline(mocker):
        mocker.patch("bank.fee", return_value=1)
    """
  fee_py = """
    import pytest
    import bank

    @pytest.fixture(autouse=True)
    def fee():
        return bank.fee(100)

    @pytest.fixture(scope="session")
    def early():
        return bank.fee(100)

    def test_patched_first(fee):
        assert fee == 1

    def test_asked_first(early):
        assert early == 1
    """
  stdout = """
    tests/test_fee.py:15: effective: test_asked_first
        16 | assert early == 1
             effective: checks a real result, from `bank.fee(...)` on line 10

    2 tests: 1 effective, 0 uncertain, 1 hollow

    """
  files: List<(Str, [u8])> = [("tests/conftest.py", conftest_py), ("tests/test_fee.py", fee_py)]
  expect_suite_report(files, "--only effective tests", CommandResult { exit_code: 1, stdout })
}

test "a teardown in another file keeps only its own base's tests from being hollow" with scenarios {
  base = """
    import unittest
    from bank import post

    class Posting(unittest.TestCase):
        def test_post(self):
            post(1)
            self.assertTrue(True)

    class Other(unittest.TestCase):
        def test_other(self):
            post(2)
            self.assertTrue(True)
    """
  heir = """
    from test_base import Posting
    from bank import Ledger

    class Audited(Posting):
        def tearDown(self):
            self.assertEqual(Ledger().total(), 0)
    """
  stdout = """
    suite/test_base.py:10: hollow: Other.test_other
        12 | self.assertTrue(True)
             hollow: only constants are checked

    2 tests: 0 effective, 1 uncertain, 1 hollow

    """
  files: List<(Str, [u8])> = [("suite/test_base.py", base), ("suite/test_audited.py", heir)]
  expect_suite_report(files, "--only hollow suite", CommandResult { exit_code: 1, stdout })
}

test "a skip or a patch that's only there under a condition leaves a test effective"
    with scenarios {
  always_py = """
    import sys
    import pytest
    import bank

    pytestmark = pytest.mark.skip("later")

    def test_fee():
        assert bank.fee(100) == 1
    """
  append_py = """
    import sys
    import pytest
    import bank

    pytestmark = []
    if bank.OLD:
        pytestmark.append(pytest.mark.skip("too old"))

    def test_fee():
        assert bank.fee(100) == 1
    """
  choice_py = """
    import sys
    import pytest
    import bank

    pytestmark = pytest.mark.skip("too old") if bank.OLD else []

    def test_fee():
        assert bank.fee(100) == 1
    """
  class_py = """
    import sys
    import pytest
    import bank

    class TestFee:
        if bank.OLD:
            pytestmark = pytest.mark.skip("too old")

        def test_fee(self):
            assert bank.fee(100) == 1
    """
  import_py = """
    import sys
    import pytest
    import bank

    try:
        import numpy
    except ImportError:
        pytestmark = pytest.mark.skip("needs numpy")

    def test_fee():
        assert bank.fee(100) == 1
    """
  offline_py = """
    import sys
    import pytest
    import bank

    @pytest.fixture(autouse=bank.OFFLINE)
    def offline(mocker):
        mocker.patch("bank.fee", return_value=1)

    def test_fee():
        assert bank.fee(100) == 1
    """
  platform_py = """
    import sys
    import pytest
    import bank

    if sys.platform == "win32":
        pytestmark = pytest.mark.skip("not on Windows")

    def test_fee():
        assert bank.fee(100) == 1
    """
  setup_py = """
    import unittest
    import bank

    class TestFee(unittest.TestCase):
        if bank.OLD:
            def setUp(self):
                self.skipTest("too old")

        def test_fee(self):
            assert bank.fee(100) == 1
    """
  stdout = "8 tests: 7 effective, 0 uncertain, 1 hollow\n"
  files: List<(Str, [u8])> = [
    ("tests/test_always.py", always_py),
    ("tests/test_append.py", append_py),
    ("tests/test_choice.py", choice_py),
    ("tests/test_class.py", class_py),
    ("tests/test_import.py", import_py),
    ("tests/test_offline.py", offline_py),
    ("tests/test_platform.py", platform_py),
    ("tests/test_setup.py", setup_py),
  ]
  expect_suite_report(files, "--only uncertain tests", CommandResult { exit_code: 1, stdout })
}
