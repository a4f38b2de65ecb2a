// These tests run the real main on a simulated machine.
import server/scenarios { CommandResult, run_command, start_command }

const fees = """
  from bank import fee

  def test_fee():
      assert fee(100) == 2

  def test_nothing():
      assert True

  def test_fee():
      assert fee(200) == 4
  """

fn with_tool(scene: fn()) {
  files: List<(Str, [u8])> = [
    ("suite/test_fees.py", fees),
    ("suite/deep/good_test.py", "import bank\ndef test_rate(): assert bank.rate()"),
    ("suite/bank.py", "def test_connection(): pass"),
    ("suite/.venv/test_other.py", "def test_other(): pass"),
    ("broken/test_old.py", "def test_old():\n  print 'hello'"),
    ("empty.py", ""),
    ("shared/contract.py", "class Contract:\n  def test_it(self): self.same(1)\n"),
    ("shared/helpers.py", "def same(x):\n  assert x == x\n"),
    ("shared/old.py", "print 1"),
    (
      "shared/test_it.py",
      "import bank, contract, helpers\nclass TestA(contract.Contract): pass\ndef test_b(): helpers.same(bank.fee())",
    ),
    ("escape.py", "def test_it(): assert True  # \u{1b}[2J"),
  ]
  scenarios.run(main, autostart: false, files: files, scene)
}

test "each test is listed with its evidence" with scenarios {
  stdout = """
    suite/test_fees.py:3: hollow: test_fee
         9 | def test_fee():
             hollow: this takes the same name, so the earlier test never runs
         4 | assert fee(100) == 2
             hollow: if it ran: checks a real result, from `fee(...)` on line 4

    suite/test_fees.py:6: hollow: test_nothing
         7 | assert True
             hollow: only constants are checked

    suite/test_fees.py:9: effective: test_fee
        10 | assert fee(200) == 4
             effective: checks a real result, from `fee(...)` on line 10

    3 tests: 1 effective, 0 uncertain, 2 hollow

    """
  with_tool(() => {
    expect run_command("suite/test_fees.py") == CommandResult { exit_code: 1, stdout }
  })
}

test "a folder is searched for test files, and a file is graded once" with scenarios {
  with_tool(() => {
    expect run_command("--only uncertain suite ./suite/test_fees.py suite/deep")
      == CommandResult { exit_code: 1, stdout: "4 tests: 2 effective, 0 uncertain, 2 hollow\n" }
    expect run_command("suite/deep/").exit_code == 0
    expect run_command("suite/bank.py").stdout.contains("hollow: test_connection")
  })
}

test "--test lists only the tests that it names, and leaves the totals and the exit code"
    with scenarios {
  totals = "4 tests: 2 effective, 0 uncertain, 2 hollow\n"
  good = """
    suite/test_fees.py:9: effective: test_fee
        10 | assert fee(200) == 4
             effective: checks a real result, from `fee(...)` on line 10


    """
  both = "--test suite/test_fees.py:6 --test suite/test_fees.py:9"
  with_tool(() => {
    expected = CommandResult { exit_code: 1, stdout: good + totals }
    expect run_command("--test suite/test_fees.py:9 --test suite/test_fees.py:9 suite") == expected
    expect run_command("{both} --only effective suite") == expected
    expect run_command("{both} --only uncertain suite")
      == CommandResult { exit_code: 1, stdout: totals }
    expect run_command("{both} suite").stdout.count("suite/test_fees.py:") == 2
  })
}

test "a --test that names no test is refused" with scenarios {
  place = each("suite/test_fees.py:7", "suite/test_fees.py", "test_fees.py:6", "suite/bank.py:1")
  with_tool(() => {
    expect run_command("--test suite/test_fees.py:6 --test {place} suite")
      == CommandResult { exit_code: 2, stderr: "hollow: --test {place} names no test\n" }
  })
}

test "--test takes an odd name as it is, or as its heading shows it" with scenarios {
  name = each("test_\t.py", "test_ .py")
  with_tool(() => {
    scenarios.write_file("odd/test_\t.py", "def test_it(): pass")
    expect run_command("--test 'odd/{name}:1' odd").stdout.starts_with("odd/test_ .py:1: hollow")
  })
}

test "a file that can't be read is reported, and the others are graded" with scenarios {
  with_tool(() => {
    result = run_command("broken missing.py suite/deep")
    expect result.exit_code == 2
      and result.stdout.ends_with("1 test: 1 effective, 0 uncertain, 0 hollow\n")
    expect result.stderr.starts_with(
      "hollow: broken/test_old.py:2: not valid Python: Missing paren"
    )
    expect result.stderr.ends_with("hollow: missing.py: no such file or folder\n")
  })
}

test "a test file that isn't Python is reported by its line, and the run ends with 2"
    with scenarios {
  test_old_py = """
    def test_old():
        print 'fees'
    """
  test_pay_py = """
    from bank import pay

    def test_smoke():
        pay(5)

    def test_empty():
        pass
    """
  stdout = """
    tests/test_pay.py:3: uncertain: test_smoke
         4 | pay(5)
             uncertain: the test has no check of its own, but fails if real code such as `pay(...)` raises

    tests/test_pay.py:6: hollow: test_empty
         6 | def test_empty():
             hollow: the test has no check, and no error from real code can fail it

    2 tests: 0 effective, 1 uncertain, 1 hollow

    """
  files: List<(Str, [u8])> = [
    ("tests/test_old.py", test_old_py),
    ("tests/test_pay.py", test_pay_py),
  ]
  scenarios.run(main, autostart: false, files: files, () => {
    result = run_command("tests")
    expect result.exit_code == 2 and result.stdout == stdout
    expect result.stderr.contains("tests/test_old.py:2")
  })
}

test "finding no tests isn't a success" with scenarios {
  with_tool(() => {
    expect run_command("empty.py") == CommandResult {
      exit_code: 2,
      stdout: "0 tests: 0 effective, 0 uncertain, 0 hollow\n",
      stderr: "hollow: no tests were found\n",
    }

    expect run_command("").exit_code == 2
  })
}

test "a file's control characters don't reach the terminal" with scenarios {
  with_tool(() => { expect not run_command("escape.py").stdout.has(0x1b) })
}

test "a reader that goes away ends the tool with 141" with scenarios {
  with_tool(() => {
    process = start_command("suite")
    process.close_output()
    expect process.wait_for_exit(1m) == 141
  })
}

test "a folder's other files are read for helpers and inherited tests" with scenarios {
  with_tool(() => {
    result = run_command("shared")
    expect result.exit_code == 1
      and result.stderr.starts_with("hollow: shared/old.py:1: not valid Python")
    expect result.stdout.starts_with("shared/contract.py:2: uncertain: Contract.test_it\n")
    expect result.stdout.contains("shared/helpers.py:2 | assert x == x\n")
    expect result.stdout.contains("hollow: compares a value with itself (by way of line 3)\n")
  })
}

test "a teardown in another file keeps only its own base's tests from being hollow" with scenarios {
  base = """
    import unittest
    from bank import post

    class Posting(unittest.TestCase):
        def test_post(self):
            post(1)
            self.assertTrue(True)

    class Other(unittest.TestCase):
        def test_other(self):
            post(2)
            self.assertTrue(True)
    """
  heir = """
    from test_base import Posting
    from bank import Ledger

    class Audited(Posting):
        def tearDown(self):
            self.assertEqual(Ledger().total(), 0)
    """
  stdout = """
    suite/test_base.py:10: hollow: Other.test_other
        12 | self.assertTrue(True)
             hollow: only constants are checked

    2 tests: 0 effective, 1 uncertain, 1 hollow

    """
  files: List<(Str, [u8])> = [("suite/test_base.py", base), ("suite/test_audited.py", heir)]
  scenarios.run(main, autostart: false, files: files, () => {
    expect run_command("--only hollow suite") == CommandResult { exit_code: 1, stdout }
  })
}

test "a test is listed however far back it's inherited from, and however its class is named"
    with scenarios {
  base_py = """
    from typing import Generic, TypeVar
    import bank

    T = TypeVar("T")

    class Root:
        def test_open(self):
            assert True

    class Common(Root):
        def test_fee(self):
            assert bank.fee(100) == 1

    class Contract(Common):
        pass

    class Typed(Generic[T]):
        def test_typed(self):
            assert True

    class Old:
        def test_renamed(self):
            assert True

    class Unused:
        def test_unused(self):
            assert True
    """
  kit_py = "from base import Old as New"
  live_py = """
    import unittest
    from base import Contract, Typed
    from kit import New

    class TestLive(Contract, unittest.TestCase):
        pass

    class TestAgain(Contract, unittest.TestCase):
        pass

    class TestTyped(Typed[int], unittest.TestCase):
        pass

    class TestRenamed(New, unittest.TestCase):
        pass
    """
  stdout = """
    tests/base.py:7: hollow: Root.test_open
         8 | assert True
             hollow: only constants are checked

    tests/base.py:18: hollow: Typed.test_typed
        19 | assert True
             hollow: only constants are checked

    tests/base.py:22: hollow: Old.test_renamed
        23 | assert True
             hollow: only constants are checked

    4 tests: 1 effective, 0 uncertain, 3 hollow

    """
  files: List<(Str, [u8])> = [
    ("tests/base.py", base_py),
    ("tests/kit.py", kit_py),
    ("tests/test_live.py", live_py),
  ]
  scenarios.run(main, autostart: false, files: files, () => {
    expect run_command("--only hollow tests") == CommandResult { exit_code: 1, stdout }
  })
}

test "a TestCase is listed from __init__.py or where it's imported from, and so is a lone runTest"
    with scenarios {
  init_py = """
    import unittest

    class Smoke(unittest.TestCase):
        def test_package(self):
            assert True

    class Probe:
        def test_connection(self):
            return True
    """
  named_py = """
    import unittest

    class Named(unittest.TestCase):
        def test_named(self):
            assert True

    class NotTaken(unittest.TestCase):
        def test_not_taken(self):
            assert True
    """
  shared_py = """
    import unittest
    import bank

    class Shared(unittest.TestCase):
        def test_star(self):
            assert True

        def test_fee(self):
            assert bank.fee(100) == 1

    class Database:
        def test_connection(self):
            return True
    """
  a_py = """
    import unittest
    import bank
    from tests.shared import *
    from tests.named import Named

    class Single(unittest.TestCase):
        def runTest(self):
            assert True
    """
  b_py = """
    import unittest
    import bank
    from tests.shared import Shared

    class Both(unittest.TestCase):
        def runTest(self):
            assert True

        def test_both(self):
            assert bank.fee(100) == 1
    """
  stdout = """
    tests/__init__.py:4: hollow: Smoke.test_package
         5 | assert True
             hollow: only constants are checked

    tests/named.py:4: hollow: Named.test_named
         5 | assert True
             hollow: only constants are checked

    tests/shared.py:5: hollow: Shared.test_star
         6 | assert True
             hollow: only constants are checked

    tests/test_a.py:7: hollow: Single.runTest
         8 | assert True
             hollow: only constants are checked

    6 tests: 2 effective, 0 uncertain, 4 hollow

    """
  files: List<(Str, [u8])> = [
    ("tests/__init__.py", init_py),
    ("tests/named.py", named_py),
    ("tests/shared.py", shared_py),
    ("tests/test_a.py", a_py),
    ("tests/test_b.py", b_py),
  ]
  scenarios.run(main, autostart: false, files: files, () => {
    expect run_command("--only hollow tests") == CommandResult { exit_code: 1, stdout }

    excluding = "--exclude tests/named.py --exclude tests/test_a.py"
    signing = "--signoffs signed.txt --sign backlog --test tests/__init__.py:4"
    totals = """
      4 tests: 2 effective, 0 uncertain, 2 hollow
      signed off: 0 uncertain, 1 hollow; open: 0 uncertain, 1 hollow; lapsed: 0

      """
    expect run_command("{excluding} {signing} tests")
      == CommandResult { exit_code: 1, stdout: totals }
  })
}

test "setup is followed in pytest's order" with scenarios {
  conftest_py = """
    import pytest

    @pytest.fixture(autouse=True)
    def send(mocker):
        return mocker.patch("bank.send", return_value=True)
    """
  file_py = """
    import unittest
    from unittest.mock import Mock, patch
    import pytest
    import bank

    @pytest.fixture(autouse=True)
    def paid():
        bank.pay(5)

    def test_sent(send):
        send.assert_called_once()
    """
  method_py = """
    import unittest
    from unittest.mock import Mock, patch
    import pytest
    import bank

    class TestPay:
        def setup_method(self):
            bank.pay(5)

        def test_sent(self, send):
            send.assert_called_once()
    """
  names_py = """
    import unittest
    from unittest.mock import Mock, patch
    import pytest
    import bank

    class TestBase:
        @pytest.fixture(autouse=True)
        def base(self):
            self.ledger = Mock(**\{"count.return_value": 3})

    class TestLive(TestBase):
        @pytest.fixture(autouse=True)
        def live(self):
            self.ledger = bank.Ledger()

        def test_count(self):
            assert self.ledger.count() == 3
    """
  scope_py = """
    import unittest
    from unittest.mock import Mock, patch
    import pytest
    import bank

    @pytest.fixture(scope="module")
    def fee():
        return bank.fee(100)

    @pytest.fixture
    def offline(mocker):
        mocker.patch("bank.fee", return_value=1)

    def test_fee(offline, fee):
        assert fee == 1
    """
  setup_py = """
    import unittest
    from unittest.mock import Mock, patch
    import pytest
    import bank

    class TestPay(unittest.TestCase):
        @pytest.fixture(autouse=True)
        def watch(self, mocker):
            self.log = mocker.patch("bank.log")

        def setUp(self):
            bank.pay(5)

        def test_logged(self):
            self.log.assert_called_once()
    """
  stdout = "5 tests: 5 effective, 0 uncertain, 0 hollow\n"
  files: List<(Str, [u8])> = [
    ("tests/conftest.py", conftest_py),
    ("tests/test_file.py", file_py),
    ("tests/test_method.py", method_py),
    ("tests/test_names.py", names_py),
    ("tests/test_scope.py", scope_py),
    ("tests/test_setup.py", setup_py),
  ]
  scenarios.run(main, autostart: false, files: files, () => {
    expect run_command("--only hollow tests") == CommandResult { exit_code: 0, stdout }
  })
}

test "a fixture is real only if it's set up before the patch" with scenarios {
  conftest_py = """
    import pytest

    @pytest.fixture(autouse=True)
    def offline(mocker):
        mocker.patch("bank.fee", return_value=1)
    """
  fee_py = """
    import pytest
    import bank

    @pytest.fixture(autouse=True)
    def fee():
        return bank.fee(100)

    @pytest.fixture(scope="session")
    def early():
        return bank.fee(100)

    def test_patched_first(fee):
        assert fee == 1

    def test_asked_first(early):
        assert early == 1
    """
  stdout = """
    tests/test_fee.py:15: effective: test_asked_first
        16 | assert early == 1
             effective: checks a real result, from `bank.fee(...)` on line 10

    2 tests: 1 effective, 0 uncertain, 1 hollow

    """
  files: List<(Str, [u8])> = [("tests/conftest.py", conftest_py), ("tests/test_fee.py", fee_py)]
  scenarios.run(main, autostart: false, files: files, () => {
    expect run_command("--only effective tests") == CommandResult { exit_code: 1, stdout }
  })
}

test "a skip or a patch that's only there under a condition leaves a test effective"
    with scenarios {
  always_py = """
    import sys
    import pytest
    import bank

    pytestmark = pytest.mark.skip("later")

    def test_fee():
        assert bank.fee(100) == 1
    """
  append_py = """
    import sys
    import pytest
    import bank

    pytestmark = []
    if bank.OLD:
        pytestmark.append(pytest.mark.skip("too old"))

    def test_fee():
        assert bank.fee(100) == 1
    """
  choice_py = """
    import sys
    import pytest
    import bank

    pytestmark = pytest.mark.skip("too old") if bank.OLD else []

    def test_fee():
        assert bank.fee(100) == 1
    """
  class_py = """
    import sys
    import pytest
    import bank

    class TestFee:
        if bank.OLD:
            pytestmark = pytest.mark.skip("too old")

        def test_fee(self):
            assert bank.fee(100) == 1
    """
  import_py = """
    import sys
    import pytest
    import bank

    try:
        import numpy
    except ImportError:
        pytestmark = pytest.mark.skip("needs numpy")

    def test_fee():
        assert bank.fee(100) == 1
    """
  offline_py = """
    import sys
    import pytest
    import bank

    @pytest.fixture(autouse=bank.OFFLINE)
    def offline(mocker):
        mocker.patch("bank.fee", return_value=1)

    def test_fee():
        assert bank.fee(100) == 1
    """
  platform_py = """
    import sys
    import pytest
    import bank

    if sys.platform == "win32":
        pytestmark = pytest.mark.skip("not on Windows")

    def test_fee():
        assert bank.fee(100) == 1
    """
  setup_py = """
    import unittest
    import bank

    class TestFee(unittest.TestCase):
        if bank.OLD:
            def setUp(self):
                self.skipTest("too old")

        def test_fee(self):
            assert bank.fee(100) == 1
    """
  stdout = "8 tests: 7 effective, 0 uncertain, 1 hollow\n"
  files: List<(Str, [u8])> = [
    ("tests/test_always.py", always_py),
    ("tests/test_append.py", append_py),
    ("tests/test_choice.py", choice_py),
    ("tests/test_class.py", class_py),
    ("tests/test_import.py", import_py),
    ("tests/test_offline.py", offline_py),
    ("tests/test_platform.py", platform_py),
    ("tests/test_setup.py", setup_py),
  ]
  scenarios.run(main, autostart: false, files: files, () => {
    expect run_command("--only uncertain tests") == CommandResult { exit_code: 1, stdout }
  })
}
