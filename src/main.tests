// These tests run the real main on a simulated machine.
import server/scenarios { CommandResult, run_command, start_command }

const fees = """
  from bank import fee

  def test_fee():
      assert fee(100) == 2

  def test_nothing():
      assert True

  def test_fee():
      assert fee(200) == 4
  """

fn with_tool(scene: fn()) {
  files: List<(Str, [u8])> = [
    ("suite/test_fees.py", fees),
    ("suite/deep/good_test.py", "import bank\ndef test_rate(): assert bank.rate()"),
    ("suite/bank.py", "def test_connection(): pass"),
    ("suite/.venv/test_other.py", "def test_other(): pass"),
    ("broken/test_old.py", "def test_old():\n  print 'hello'"),
    ("empty.py", ""),
    ("shared/contract.py", "class Contract:\n  def test_it(self): self.same(1)\n"),
    ("shared/helpers.py", "def same(x):\n  assert x == x\n"),
    ("shared/old.py", "print 1"),
    (
      "shared/test_it.py",
      "import bank, contract, helpers\nclass TestA(contract.Contract): pass\ndef test_b(): helpers.same(bank.fee())",
    ),
    ("escape.py", "def test_it(): assert True  # \u{1b}[2J"),
  ]
  scenarios.run(main, autostart: false, files: files, scene)
}

test "each test is listed with its evidence" with scenarios {
  stdout = """
    suite/test_fees.py:3: hollow: test_fee
         9 | def test_fee():
             hollow: this takes the same name, so the earlier test never runs
         4 | assert fee(100) == 2
             hollow: if it ran: checks a real result, from `fee(...)` on line 4

    suite/test_fees.py:6: hollow: test_nothing
         7 | assert True
             hollow: only constants are checked

    suite/test_fees.py:9: effective: test_fee
        10 | assert fee(200) == 4
             effective: checks a real result, from `fee(...)` on line 10

    3 tests: 1 effective, 0 uncertain, 2 hollow

    """
  with_tool(() => {
    expect run_command("suite/test_fees.py") == CommandResult { exit_code: 1, stdout }
  })
}

test "a folder is searched for test files, and a file is graded once" with scenarios {
  with_tool(() => {
    expect run_command("--only uncertain suite ./suite/test_fees.py suite/deep")
      == CommandResult { exit_code: 1, stdout: "4 tests: 2 effective, 0 uncertain, 2 hollow\n" }
    expect run_command("suite/deep/").exit_code == 0
    expect run_command("suite/bank.py").stdout.contains("hollow: test_connection")
  })
}

test "--test lists only the tests that it names, and leaves the totals and the exit code"
    with scenarios {
  totals = "4 tests: 2 effective, 0 uncertain, 2 hollow\n"
  good = """
    suite/test_fees.py:9: effective: test_fee
        10 | assert fee(200) == 4
             effective: checks a real result, from `fee(...)` on line 10


    """
  both = "--test suite/test_fees.py:6 --test suite/test_fees.py:9"
  with_tool(() => {
    expected = CommandResult { exit_code: 1, stdout: good + totals }
    expect run_command("--test suite/test_fees.py:9 --test suite/test_fees.py:9 suite") == expected
    expect run_command("{both} --only effective suite") == expected
    expect run_command("{both} --only uncertain suite")
      == CommandResult { exit_code: 1, stdout: totals }
    expect run_command("{both} suite").stdout.count("suite/test_fees.py:") == 2
  })
}

test "a --test that names no test is refused" with scenarios {
  place = each("suite/test_fees.py:7", "suite/test_fees.py", "test_fees.py:6", "suite/bank.py:1")
  with_tool(() => {
    expect run_command("--test suite/test_fees.py:6 --test {place} suite")
      == CommandResult { exit_code: 2, stderr: "hollow: --test {place} names no test\n" }
  })
}

test "--test takes an odd name as it is, or as its heading shows it" with scenarios {
  name = each("test_\t.py", "test_ .py")
  with_tool(() => {
    scenarios.write_file("odd/test_\t.py", "def test_it(): pass")
    expect run_command("--test 'odd/{name}:1' odd").stdout.starts_with("odd/test_ .py:1: hollow")
  })
}

test "a file that can't be read is reported, and the others are graded" with scenarios {
  with_tool(() => {
    result = run_command("broken missing.py suite/deep")
    expect result.exit_code == 2
      and result.stdout.ends_with("1 test: 1 effective, 0 uncertain, 0 hollow\n")
    expect result.stderr.starts_with(
      "hollow: broken/test_old.py:2: not valid Python: Missing paren"
    )
    expect result.stderr.ends_with("hollow: missing.py: no such file or folder\n")
  })
}

test "a test file that isn't Python is reported by its line, and the run ends with 2"
    with scenarios {
  test_old_py = """
    def test_old():
        print 'fees'
    """
  test_pay_py = """
    from bank import pay

    def test_smoke():
        pay(5)

    def test_empty():
        pass
    """
  stdout = """
    tests/test_pay.py:3: uncertain: test_smoke
         4 | pay(5)
             uncertain: the test has no check of its own, but fails if real code such as `pay(...)` raises

    tests/test_pay.py:6: hollow: test_empty
         6 | def test_empty():
             hollow: the test has no check, and no error from real code can fail it

    2 tests: 0 effective, 1 uncertain, 1 hollow

    """
  files: List<(Str, [u8])> = [
    ("tests/test_old.py", test_old_py),
    ("tests/test_pay.py", test_pay_py),
  ]
  scenarios.run(main, autostart: false, files: files, () => {
    result = run_command("tests")
    expect result.exit_code == 2 and result.stdout == stdout
    expect result.stderr.contains("tests/test_old.py:2")
  })
}

test "finding no tests isn't a success" with scenarios {
  with_tool(() => {
    expect run_command("empty.py") == CommandResult {
      exit_code: 2,
      stdout: "0 tests: 0 effective, 0 uncertain, 0 hollow\n",
      stderr: "hollow: no tests were found\n",
    }

    expect run_command("").exit_code == 2
  })
}

test "a file's control characters don't reach the terminal" with scenarios {
  with_tool(() => { expect not run_command("escape.py").stdout.has(0x1b) })
}

test "a reader that goes away ends the tool with 141" with scenarios {
  with_tool(() => {
    process = start_command("suite")
    process.close_output()
    expect process.wait_for_exit(1m) == 141
  })
}

test "a folder's other files are read for helpers and inherited tests" with scenarios {
  with_tool(() => {
    result = run_command("shared")
    expect result.exit_code == 1
      and result.stderr.starts_with("hollow: shared/old.py:1: not valid Python")
    expect result.stdout.starts_with("shared/contract.py:2: uncertain: Contract.test_it\n")
    expect result.stdout.contains("shared/helpers.py:2 | assert x == x\n")
    expect result.stdout.contains("hollow: compares a value with itself (by way of line 3)\n")
  })
}

fn expect_report(source: Str, options: Str, expected: CommandResult) {
  files: List<(Str, [u8])> = [("test_a.py", source)]
  scenarios.run(main, autostart: false, files: files, () => {
    expect run_command("{options} test_a.py") == expected
  })
}

test "running a mock's coroutine only repeats its answer" with scenarios {
  source = """
    import asyncio
    from unittest.mock import AsyncMock

    def test_balance():
        client = AsyncMock()
        client.balance.return_value = 100
        assert asyncio.run(client.balance("A")) == 100
    """
  stdout = """
    test_a.py:4: hollow: test_balance
         7 | assert asyncio.run(client.balance("A")) == 100
             hollow: only repeats a mock's answer, which was set up on line 6

    1 test: 0 effective, 0 uncertain, 1 hollow

    """
  expect_report(source, "", CommandResult { exit_code: 1, stdout })
}

test "parsing a mock's reply only repeats its answer" with scenarios {
  source = """
    import json
    from unittest.mock import Mock

    def test_body():
        http = Mock()
        http.get.return_value.text = '\{"balance": 100}'
        assert json.loads(http.get("/a").text)["balance"] == 100
    """
  stdout = """
    test_a.py:4: hollow: test_body
         7 | assert json.loads(http.get("/a").text)["balance"] == 100
             hollow: only repeats a mock's answer, which was set up on line 6

    1 test: 0 effective, 0 uncertain, 1 hollow

    """
  expect_report(source, "", CommandResult { exit_code: 1, stdout })
}

test "the plain standard calls add nothing real" with scenarios {
  source = """
    import asyncio, math, re
    import json as js
    from copy import deepcopy
    from unittest.mock import AsyncMock, Mock

    def test_loop():
        client = AsyncMock(return_value=100)
        assert asyncio.get_event_loop().run_until_complete(client()) == 100

    def test_inner():
        client = AsyncMock(return_value=100)
        async def go():
            return await client()
        assert asyncio.run(go()) == 100

    def test_attribute():
        assert getattr(Mock(balance=100), "balance") == 100

    def test_first():
        rows = Mock(return_value=[1, 2])
        assert next(iter(rows())) == 1

    def test_close():
        rate = Mock(return_value=1.5)
        assert math.isclose(rate(), 1.5)

    def test_pattern():
        iban = Mock(return_value="DE12")
        assert re.match("DE", iban())

    def test_copy():
        row = Mock(return_value=\{"amount": 5})
        assert deepcopy(row()) == \{"amount": 5}

    def test_constant():
        assert js.dumps([1]) == "[1]"
    """
  stdout = "8 tests: 0 effective, 0 uncertain, 8 hollow\n"
  expect_report(source, "--only effective", CommandResult { exit_code: 1, stdout })
}

test "the plain standard calls pass on what's real" with scenarios {
  source = """
    import asyncio, copy, json, math, re
    from unittest.mock import AsyncMock, Mock
    import bank

    def test_service():
        client = AsyncMock()
        client.balance.return_value = 100
        assert asyncio.run(bank.Service(client).total()) == 100

    def test_statement():
        assert json.loads(bank.statement())["balance"] == 100

    def test_hook():
        text = Mock(return_value='\{"balance": 100}')
        assert json.loads(text(), object_hook=bank.to_account) == 100

    def test_unchanged():
        order = \{"lines": [1]}
        before = copy.deepcopy(order)
        bank.post(order)
        assert order == before

    def test_filled():
        seen = []
        bank.each(seen.append)
        assert next(iter(seen)) == 1

    def test_close():
        rate = Mock(return_value=1.5)
        assert math.isclose(rate(), bank.rate())

    def test_pattern():
        iban = Mock(return_value="DE12")
        assert re.match(bank.IBAN_PATTERN, iban())

    def test_recorded():
        send = Mock()
        bank.notify(send)
        assert getattr(send, "call_count") == 1
    """
  stdout = "8 tests: 8 effective, 0 uncertain, 0 hollow\n"
  expect_report(source, "--only hollow", CommandResult { exit_code: 0, stdout })
}

test "a plain standard call on something untraced is uncertain" with scenarios {
  source = """
    import json

    def test_reply(reply):
        assert json.loads(reply)["balance"] == 100
    """
  stdout = "1 test: 0 effective, 1 uncertain, 0 hollow\n"
  expect_report(source, "--only effective", CommandResult { exit_code: 0, stdout })
}

test "a standard call that isn't plain leaves a mock's answer uncertain" with scenarios {
  source = """
    import base64, os
    from unittest.mock import Mock
    import bank

    def test_token():
        token = Mock(return_value="YQ==")
        assert base64.b64decode(token()) == b"a"

    def test_exported():
        path = Mock(return_value="out.csv")
        bank.export("out.csv")
        assert os.path.exists(path())
    """
  stdout = "2 tests: 0 effective, 2 uncertain, 0 hollow\n"
  expect_report(source, "--only effective", CommandResult { exit_code: 0, stdout })
}

test "a standard call that isn't plain is real on anything but a mock's answer" with scenarios {
  source = """
    import base64, json, os
    import bank

    def test_token():
        assert base64.b64decode(bank.token()) == b"a"

    def test_exported():
        bank.export("out.csv")
        assert os.path.exists("out.csv")

    def test_saved():
        bank.save("out.json")
        assert json.loads(open("out.json").read()) == \{"balance": 100}
    """
  stdout = "3 tests: 3 effective, 0 uncertain, 0 hollow\n"
  expect_report(source, "--only hollow", CommandResult { exit_code: 0, stdout })
}

test "a mock that's read back from a real object is uncertain" with scenarios {
  source = """
    import unittest
    from unittest.mock import Mock
    from bank import Service

    class TestService(unittest.TestCase):
        def setUp(self):
            self.repo = Mock()
            self.repo.find.return_value = 7
            self.service = Service(self.repo)

        def test_read_back(self):
            self.assertEqual(self.service.repo.find(1), 7)

        def test_through_the_service(self):
            self.assertEqual(self.service.find(1), 7)

    def test_by_keyword():
        repo = Mock()
        repo.find.return_value = 7
        assert Service(repo=repo).repo.find(1) == 7

    def test_other_method():
        repo = Mock()
        repo.find.return_value = 7
        assert Service(repo).ledger.total() == 7

    def test_keeps_its_repo():
        repo = Mock()
        assert Service(repo).repo is repo
    """
  stdout = """
    test_a.py:14: effective: TestService.test_through_the_service
        15 | self.assertEqual(self.service.find(1), 7)
             effective: checks a real result, from `self.service.find(...)` on line 15

    test_a.py:22: effective: test_other_method
        25 | assert Service(repo).ledger.total() == 7
             effective: checks a real result, from `Service(...).ledger.total()` on line 25

    test_a.py:27: effective: test_keeps_its_repo
        29 | assert Service(repo).repo is repo
             effective: checks a real result, from `Service(...)` on line 29

    5 tests: 3 effective, 2 uncertain, 0 hollow

    """
  expect_report(source, "--only effective", CommandResult { exit_code: 0, stdout })
}

test "a path that the test scripted, or a scripted method of a spy, repeats the script"
    with scenarios {
  source = """
    from unittest.mock import Mock
    from bank import Ledger, Service

    def test_same_path():
        s = Service(Mock())
        s.repo.find.return_value = 7
        assert s.repo.find(1) == 7

    def test_same_path_after_real_code():
        s = Service(Mock())
        s.repo.find.return_value = 7
        s.reload()
        assert s.repo.find(1) == 7

    def test_through_the_service():
        s = Service(Mock())
        s.repo.find.return_value = 7
        assert s.find(1) == 7

    def test_wrapped_and_scripted():
        ledger = Mock(wraps=Ledger())
        ledger.total.return_value = 7
        assert ledger.total() == 7

    def test_wrapped_only():
        ledger = Mock(wraps=Ledger())
        ledger.total.return_value = 7
        assert ledger.count() == 0
    """
  stdout = """
    test_a.py:15: effective: test_through_the_service
        18 | assert s.find(1) == 7
             effective: checks a real result, from `s.find(...)` on line 18

    test_a.py:25: effective: test_wrapped_only
        28 | assert ledger.count() == 0
             effective: checks a real result, from `ledger.count()` on line 28

    5 tests: 2 effective, 1 uncertain, 2 hollow

    """
  expect_report(source, "--only effective", CommandResult { exit_code: 1, stdout })
}

test "a method that a plain function has replaced isn't real code" with scenarios {
  source = """
    from unittest.mock import patch
    import bank
    from bank import Service

    class Fake:
        def rate(self, currency):
            return 7

    def test_lambda(monkeypatch):
        monkeypatch.setattr(Service, "total", lambda self: 7)
        assert Service().total() == 7

    def test_def():
        def total(self):
            return 7
        with patch.object(Service, "total", total):
            s = Service()
            assert s.total() == 7

    def test_other_method(monkeypatch):
        monkeypatch.setattr(Service, "rate", lambda self: 7)
        assert Service().total() == 14

    def test_fake():
        assert Fake().rate(bank.EUR) == 7
    """
  stdout = """
    test_a.py:20: effective: test_other_method
        22 | assert Service().total() == 14
             effective: checks a real result, from `Service().total()` on line 22

    4 tests: 1 effective, 1 uncertain, 2 hollow

    """
  expect_report(source, "--only effective", CommandResult { exit_code: 1, stdout })
}

test "a teardown in another file keeps only its own base's tests from being hollow" with scenarios {
  base = """
    import unittest
    from bank import post

    class Posting(unittest.TestCase):
        def test_post(self):
            post(1)
            self.assertTrue(True)

    class Other(unittest.TestCase):
        def test_other(self):
            post(2)
            self.assertTrue(True)
    """
  heir = """
    from test_base import Posting
    from bank import Ledger

    class Audited(Posting):
        def tearDown(self):
            self.assertEqual(Ledger().total(), 0)
    """
  stdout = """
    suite/test_base.py:10: hollow: Other.test_other
        12 | self.assertTrue(True)
             hollow: only constants are checked

    2 tests: 0 effective, 1 uncertain, 1 hollow

    """
  files: List<(Str, [u8])> = [("suite/test_base.py", base), ("suite/test_audited.py", heir)]
  scenarios.run(main, autostart: false, files: files, () => {
    expect run_command("--only hollow suite") == CommandResult { exit_code: 1, stdout }
  })
}

test "a check that no item reaches is hollow" with scenarios {
  source = """
    import pytest
    from bank import fee, kinds

    @pytest.mark.parametrize("kind", ["wire", "card"])
    def test_misspelt(kind):
        if kind == "WIRE":
            assert fee(kind) == 2

    @pytest.mark.parametrize("kind", ["wire", "card"])
    def test_met(kind):
        if kind == "card":
            assert fee(kind) == 2

    @pytest.mark.parametrize("kind, amount", [("wire", 5), ("card", 500)])
    def test_no_row_meets_both(kind, amount):
        if kind == "wire" and amount > 100:
            assert fee(kind, amount) == 2

    @pytest.mark.parametrize("kind", ["wire", "card"])
    @pytest.mark.parametrize("amount", [5, 500])
    def test_two_tables_meet_both(kind, amount):
        if kind == "wire" and amount > 100:
            assert fee(kind, amount) == 2

    def test_every_item_is_passed_over():
        for n in [1, 2]:
            if n in (1, 2, 3):
                continue
            assert fee(n) == 2

    def test_real_items():
        for kind in kinds():
            if kind == "WIRE":
                assert fee(kind) == 2
    """
  stdout = """
    test_a.py:10: effective: test_met
        12 | assert fee(kind) == 2
             effective: checks a real result, from `fee(...)` on line 12

    test_a.py:21: effective: test_two_tables_meet_both
        23 | assert fee(kind, amount) == 2
             effective: checks a real result, from `fee(...)` on line 23

    test_a.py:31: effective: test_real_items
        34 | assert fee(kind) == 2
             effective: checks a real result, from `fee(...)` on line 34

    6 tests: 3 effective, 0 uncertain, 3 hollow

    """
  expect_report(source, "--only effective", CommandResult { exit_code: 1, stdout })
}

test "a check that real code has a say in stays effective" with scenarios {
  source = """
    import os
    from unittest.mock import Mock
    import bank

    def test_setting_changed(monkeypatch):
        monkeypatch.setenv("REGION", "EU")
        bank.configure()
        assert os.environ["REGION"] == "US"

    def test_quiet_after_reset():
        mail = Mock()
        service = bank.Service(mail)
        mail.reset_mock()
        service.run()
        mail.send.assert_not_called()

    def test_replacement_uses_self(monkeypatch):
        monkeypatch.setattr(bank.Service, "total", lambda self: self.base + 7)
        assert bank.Service().total() == 9

    def test_item_is_changed():
        for n in [1, 2]:
            n = bank.fee(n)
            if n > 5:
                assert bank.fee(n) == 2

    def test_list_is_filled():
        amounts = [1, 2]
        bank.add_limits(amounts)
        for n in amounts:
            if n > 5:
                assert bank.fee(n) == 2
    """
  stdout = "5 tests: 5 effective, 0 uncertain, 0 hollow\n"
  expect_report(source, "--only hollow", CommandResult { exit_code: 0, stdout })
}

test "a self-comparison or a message is hollow, and other weak checks aren't" with scenarios {
  source = """
    from bank import fee, rows

    def test_difference():
        x = fee(1)
        assert abs(x - x) < 0.01

    def test_real_difference():
        x = fee(1)
        assert abs(x - 2) < 0.01

    def test_pairs():
        assert all(a == a for a, b in zip(rows(), [1, 2]))

    def test_no_nan():
        assert not any(a != a for a in rows())

    def test_message():
        assert f"got \{fee(1)}"

    def test_bare_f_string():
        assert f"\{fee(1)}"

    def test_weak():
        assert len(rows()) >= 0
    """
  stdout = """
    test_a.py:7: effective: test_real_difference
         9 | assert abs(x - 2) < 0.01
             effective: checks a real result, from `fee(...)` on line 8

    test_a.py:14: effective: test_no_nan
        15 | assert not any(a != a for a in rows())
             effective: checks a real result, from `rows()` on line 15

    test_a.py:20: effective: test_bare_f_string
        21 | assert f"\{fee(1)}"
             effective: checks a real result, from `fee(...)` on line 21

    test_a.py:23: effective: test_weak
        24 | assert len(rows()) >= 0
             effective: checks a real result, from `rows()` on line 24

    7 tests: 4 effective, 0 uncertain, 3 hollow

    """
  expect_report(source, "--only effective", CommandResult { exit_code: 1, stdout })
}

test "a test is listed however far back it's inherited from, and however its class is named"
    with scenarios {
  base_py = """
    from typing import Generic, TypeVar
    import bank

    T = TypeVar("T")

    class Root:
        def test_open(self):
            assert True

    class Common(Root):
        def test_fee(self):
            assert bank.fee(100) == 1

    class Contract(Common):
        pass

    class Typed(Generic[T]):
        def test_typed(self):
            assert True

    class Old:
        def test_renamed(self):
            assert True

    class Unused:
        def test_unused(self):
            assert True
    """
  kit_py = "from base import Old as New"
  live_py = """
    import unittest
    from base import Contract, Typed
    from kit import New

    class TestLive(Contract, unittest.TestCase):
        pass

    class TestAgain(Contract, unittest.TestCase):
        pass

    class TestTyped(Typed[int], unittest.TestCase):
        pass

    class TestRenamed(New, unittest.TestCase):
        pass
    """
  stdout = """
    tests/base.py:7: hollow: Root.test_open
         8 | assert True
             hollow: only constants are checked

    tests/base.py:18: hollow: Typed.test_typed
        19 | assert True
             hollow: only constants are checked

    tests/base.py:22: hollow: Old.test_renamed
        23 | assert True
             hollow: only constants are checked

    4 tests: 1 effective, 0 uncertain, 3 hollow

    """
  files: List<(Str, [u8])> = [
    ("tests/base.py", base_py),
    ("tests/kit.py", kit_py),
    ("tests/test_live.py", live_py),
  ]
  scenarios.run(main, autostart: false, files: files, () => {
    expect run_command("--only hollow tests") == CommandResult { exit_code: 1, stdout }
  })
}

test "a TestCase is listed from __init__.py or where it's imported from, and so is a lone runTest"
    with scenarios {
  init_py = """
    import unittest

    class Smoke(unittest.TestCase):
        def test_package(self):
            assert True

    class Probe:
        def test_connection(self):
            return True
    """
  named_py = """
    import unittest

    class Named(unittest.TestCase):
        def test_named(self):
            assert True

    class NotTaken(unittest.TestCase):
        def test_not_taken(self):
            assert True
    """
  shared_py = """
    import unittest
    import bank

    class Shared(unittest.TestCase):
        def test_star(self):
            assert True

        def test_fee(self):
            assert bank.fee(100) == 1

    class Database:
        def test_connection(self):
            return True
    """
  a_py = """
    import unittest
    import bank
    from tests.shared import *
    from tests.named import Named

    class Single(unittest.TestCase):
        def runTest(self):
            assert True
    """
  b_py = """
    import unittest
    import bank
    from tests.shared import Shared

    class Both(unittest.TestCase):
        def runTest(self):
            assert True

        def test_both(self):
            assert bank.fee(100) == 1
    """
  stdout = """
    tests/__init__.py:4: hollow: Smoke.test_package
         5 | assert True
             hollow: only constants are checked

    tests/named.py:4: hollow: Named.test_named
         5 | assert True
             hollow: only constants are checked

    tests/shared.py:5: hollow: Shared.test_star
         6 | assert True
             hollow: only constants are checked

    tests/test_a.py:7: hollow: Single.runTest
         8 | assert True
             hollow: only constants are checked

    6 tests: 2 effective, 0 uncertain, 4 hollow

    """
  files: List<(Str, [u8])> = [
    ("tests/__init__.py", init_py),
    ("tests/named.py", named_py),
    ("tests/shared.py", shared_py),
    ("tests/test_a.py", a_py),
    ("tests/test_b.py", b_py),
  ]
  scenarios.run(main, autostart: false, files: files, () => {
    expect run_command("--only hollow tests") == CommandResult { exit_code: 1, stdout }

    excluding = "--exclude tests/named.py --exclude tests/test_a.py"
    signing = "--signoffs signed.txt --sign backlog --test tests/__init__.py:4"
    totals = """
      4 tests: 2 effective, 0 uncertain, 2 hollow
      signed off: 0 uncertain, 1 hollow; open: 0 uncertain, 1 hollow; lapsed: 0

      """
    expect run_command("{excluding} {signing} tests")
      == CommandResult { exit_code: 1, stdout: totals }
  })
}

test "setup is followed in pytest's order" with scenarios {
  conftest_py = """
    import pytest

    @pytest.fixture(autouse=True)
    def send(mocker):
        return mocker.patch("bank.send", return_value=True)
    """
  file_py = """
    import unittest
    from unittest.mock import Mock, patch
    import pytest
    import bank

    @pytest.fixture(autouse=True)
    def paid():
        bank.pay(5)

    def test_sent(send):
        send.assert_called_once()
    """
  method_py = """
    import unittest
    from unittest.mock import Mock, patch
    import pytest
    import bank

    class TestPay:
        def setup_method(self):
            bank.pay(5)

        def test_sent(self, send):
            send.assert_called_once()
    """
  names_py = """
    import unittest
    from unittest.mock import Mock, patch
    import pytest
    import bank

    class TestBase:
        @pytest.fixture(autouse=True)
        def base(self):
            self.ledger = Mock(**\{"count.return_value": 3})

    class TestLive(TestBase):
        @pytest.fixture(autouse=True)
        def live(self):
            self.ledger = bank.Ledger()

        def test_count(self):
            assert self.ledger.count() == 3
    """
  scope_py = """
    import unittest
    from unittest.mock import Mock, patch
    import pytest
    import bank

    @pytest.fixture(scope="module")
    def fee():
        return bank.fee(100)

    @pytest.fixture
    def offline(mocker):
        mocker.patch("bank.fee", return_value=1)

    def test_fee(offline, fee):
        assert fee == 1
    """
  setup_py = """
    import unittest
    from unittest.mock import Mock, patch
    import pytest
    import bank

    class TestPay(unittest.TestCase):
        @pytest.fixture(autouse=True)
        def watch(self, mocker):
            self.log = mocker.patch("bank.log")

        def setUp(self):
            bank.pay(5)

        def test_logged(self):
            self.log.assert_called_once()
    """
  stdout = "5 tests: 5 effective, 0 uncertain, 0 hollow\n"
  files: List<(Str, [u8])> = [
    ("tests/conftest.py", conftest_py),
    ("tests/test_file.py", file_py),
    ("tests/test_method.py", method_py),
    ("tests/test_names.py", names_py),
    ("tests/test_scope.py", scope_py),
    ("tests/test_setup.py", setup_py),
  ]
  scenarios.run(main, autostart: false, files: files, () => {
    expect run_command("--only hollow tests") == CommandResult { exit_code: 0, stdout }
  })
}

test "a fixture is real only if it's set up before the patch" with scenarios {
  conftest_py = """
    import pytest

    @pytest.fixture(autouse=True)
    def offline(mocker):
        mocker.patch("bank.fee", return_value=1)
    """
  fee_py = """
    import pytest
    import bank

    @pytest.fixture(autouse=True)
    def fee():
        return bank.fee(100)

    @pytest.fixture(scope="session")
    def early():
        return bank.fee(100)

    def test_patched_first(fee):
        assert fee == 1

    def test_asked_first(early):
        assert early == 1
    """
  stdout = """
    tests/test_fee.py:15: effective: test_asked_first
        16 | assert early == 1
             effective: checks a real result, from `bank.fee(...)` on line 10

    2 tests: 1 effective, 0 uncertain, 1 hollow

    """
  files: List<(Str, [u8])> = [("tests/conftest.py", conftest_py), ("tests/test_fee.py", fee_py)]
  scenarios.run(main, autostart: false, files: files, () => {
    expect run_command("--only effective tests") == CommandResult { exit_code: 1, stdout }
  })
}

test "a skip or a patch that's only there under a condition leaves a test effective"
    with scenarios {
  always_py = """
    import sys
    import pytest
    import bank

    pytestmark = pytest.mark.skip("later")

    def test_fee():
        assert bank.fee(100) == 1
    """
  append_py = """
    import sys
    import pytest
    import bank

    pytestmark = []
    if bank.OLD:
        pytestmark.append(pytest.mark.skip("too old"))

    def test_fee():
        assert bank.fee(100) == 1
    """
  choice_py = """
    import sys
    import pytest
    import bank

    pytestmark = pytest.mark.skip("too old") if bank.OLD else []

    def test_fee():
        assert bank.fee(100) == 1
    """
  class_py = """
    import sys
    import pytest
    import bank

    class TestFee:
        if bank.OLD:
            pytestmark = pytest.mark.skip("too old")

        def test_fee(self):
            assert bank.fee(100) == 1
    """
  import_py = """
    import sys
    import pytest
    import bank

    try:
        import numpy
    except ImportError:
        pytestmark = pytest.mark.skip("needs numpy")

    def test_fee():
        assert bank.fee(100) == 1
    """
  offline_py = """
    import sys
    import pytest
    import bank

    @pytest.fixture(autouse=bank.OFFLINE)
    def offline(mocker):
        mocker.patch("bank.fee", return_value=1)

    def test_fee():
        assert bank.fee(100) == 1
    """
  platform_py = """
    import sys
    import pytest
    import bank

    if sys.platform == "win32":
        pytestmark = pytest.mark.skip("not on Windows")

    def test_fee():
        assert bank.fee(100) == 1
    """
  setup_py = """
    import unittest
    import bank

    class TestFee(unittest.TestCase):
        if bank.OLD:
            def setUp(self):
                self.skipTest("too old")

        def test_fee(self):
            assert bank.fee(100) == 1
    """
  stdout = "8 tests: 7 effective, 0 uncertain, 1 hollow\n"
  files: List<(Str, [u8])> = [
    ("tests/test_always.py", always_py),
    ("tests/test_append.py", append_py),
    ("tests/test_choice.py", choice_py),
    ("tests/test_class.py", class_py),
    ("tests/test_import.py", import_py),
    ("tests/test_offline.py", offline_py),
    ("tests/test_platform.py", platform_py),
    ("tests/test_setup.py", setup_py),
  ]
  scenarios.run(main, autostart: false, files: files, () => {
    expect run_command("--only uncertain tests") == CommandResult { exit_code: 1, stdout }
  })
}

test "a real item doesn't make the rest of a script real" with scenarios {
  source = """
    from unittest.mock import Mock
    import bank
    from bank import Account, Service, Status

    def test_constant_part():
        gw = Mock()
        gw.get.return_value = \{"status": Status.OK, "fee": 1}
        assert gw.get().get("fee") == 1

    def test_length():
        gw = Mock()
        gw.all.return_value = [Account(1), Account(2)]
        assert len(gw.all()) == 2

    def test_written_again():
        gw = Mock()
        gw.get.return_value = \{"status": Status.OK, "fee": 1}
        assert gw.get() == \{"status": Status.OK, "fee": 1}

    def test_not_none():
        gw = Mock()
        gw.find.return_value = Account(5)
        assert gw.find(1) is not None

    def test_may_have_grown():
        gw = Mock()
        gw.all.return_value = [Account(1), Account(2)]
        Service(gw).open(3)
        assert len(gw.all()) == 3

    def test_inside():
        gw = Mock()
        gw.find.return_value = Account(5)
        assert gw.find(1).id == 5

    def test_real_part():
        gw = Mock()
        gw.get.return_value = \{"kind": "wire", "fee": bank.fee(100)}
        assert gw.get().get("fee") == 1

    def test_through_the_service():
        gw = Mock()
        gw.all.return_value = [Account(1), Account(2)]
        assert len(Service(gw).active()) == 2
    """
  stdout = """
    test_a.py:31: effective: test_inside
        34 | assert gw.find(1).id == 5
             effective: checks a real result, from `Account(...)` on line 33

    test_a.py:36: effective: test_real_part
        39 | assert gw.get().get("fee") == 1
             effective: checks a real result, from `bank.fee(...)` on line 38

    test_a.py:41: effective: test_through_the_service
        44 | assert len(Service(gw).active()) == 2
             effective: checks a real result, from `Service(...).active()` on line 44

    8 tests: 3 effective, 3 uncertain, 2 hollow

    """
  expect_report(source, "--only effective", CommandResult { exit_code: 1, stdout })
}

test "a real column doesn't make the rest of a table real" with scenarios {
  source = """
    from unittest.mock import Mock
    import pytest
    import bank
    from bank import Account, Status

    @pytest.mark.parametrize("status, want", [(Status.OK, 1), (Status.LATE, 1)])
    def test_constant_column(status, want):
        assert want == 1

    @pytest.mark.parametrize("status, fee, want", [[Status.OK, 1, 1], [Status.LATE, 2, 2]])
    def test_scripted_column(status, fee, want):
        gw = Mock()
        gw.fee.return_value = fee
        assert gw.fee() == want

    def test_loop():
        for account, fee, want in [(Account(1), 1, 1), (Account(2), 2, 2)]:
            gw = Mock()
            gw.fee.return_value = fee
            assert gw.fee() == want

    @pytest.mark.parametrize("got, want", [(1, 1), (bank.fee(200), 2)])
    def test_one_real_row(got, want):
        assert got == want
    """
  stdout = """
    test_a.py:23: effective: test_one_real_row
        24 | assert got == want
             effective: checks a real result, from `bank.fee(...)` on line 22

    4 tests: 1 effective, 0 uncertain, 3 hollow

    """
  expect_report(source, "--only effective", CommandResult { exit_code: 1, stdout })
}
