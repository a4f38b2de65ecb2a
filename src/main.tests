// Tests the command itself, by running the real main on a simulated machine. reports/ has the tests
// of what it says about each kind of Python.
import server/scenarios { CommandResult, run_command, start_command }

const fees = """
  from bank import fee

  def test_fee():
      assert fee(100) == 2

  def test_nothing():
      assert True

  def test_fee():
      assert fee(200) == 4
  """

fn with_tool(scene: fn()) {
  files: List<(Str, [u8])> = [
    ("suite/test_fees.py", fees),
    ("suite/deep/good_test.py", "import bank\ndef test_rate(): assert bank.rate()"),
    ("suite/bank.py", "def test_connection(): pass"),
    ("suite/.venv/test_other.py", "def test_other(): pass"),
    ("broken/test_old.py", "def test_old():\n  print 'hello'"),
    ("empty.py", ""),
    ("shared/contract.py", "class Contract:\n  def test_it(self): self.same(1)\n"),
    ("shared/helpers.py", "def same(x):\n  assert x == x\n"),
    ("shared/old.py", "print 1"),
    (
      "shared/test_it.py",
      "import bank, contract, helpers\nclass TestA(contract.Contract): pass\ndef test_b(): helpers.same(bank.fee())",
    ),
    ("escape.py", "def test_it(): assert True  # \u{1b}[2J"),
  ]
  scenarios.run(main, autostart: false, files: files, scene)
}

test "each test is listed with its evidence" with scenarios {
  stdout = """
    suite/test_fees.py:3: hollow: test_fee
         9 | def test_fee():
             hollow: this takes the same name, so the earlier test never runs
         4 | assert fee(100) == 2
             hollow: if it ran: checks a real result, from `fee(...)` on line 4

    suite/test_fees.py:6: hollow: test_nothing
         7 | assert True
             hollow: only constants are checked

    suite/test_fees.py:9: effective: test_fee
        10 | assert fee(200) == 4
             effective: checks a real result, from `fee(...)` on line 10

    3 tests: 1 effective, 0 uncertain, 2 hollow

    """
  with_tool(() => {
    expect run_command("suite/test_fees.py") == CommandResult { exit_code: 1, stdout }
  })
}

test "a folder is searched for test files, and a file is graded once" with scenarios {
  with_tool(() => {
    expect run_command("--only uncertain suite ./suite/test_fees.py suite/deep")
      == CommandResult { exit_code: 1, stdout: "4 tests: 2 effective, 0 uncertain, 2 hollow\n" }
    expect run_command("suite/deep/").exit_code == 0
    expect run_command("suite/bank.py").stdout.contains("hollow: test_connection")
  })
}

test "--test lists only the tests that it names, and leaves the totals and the exit code"
    with scenarios {
  totals = "4 tests: 2 effective, 0 uncertain, 2 hollow\n"
  good = """
    suite/test_fees.py:9: effective: test_fee
        10 | assert fee(200) == 4
             effective: checks a real result, from `fee(...)` on line 10


    """
  both = "--test suite/test_fees.py:6 --test suite/test_fees.py:9"
  with_tool(() => {
    expected = CommandResult { exit_code: 1, stdout: good + totals }
    expect run_command("--test suite/test_fees.py:9 --test suite/test_fees.py:9 suite") == expected
    expect run_command("{both} --only effective suite") == expected
    expect run_command("{both} --only uncertain suite")
      == CommandResult { exit_code: 1, stdout: totals }
    expect run_command("{both} suite").stdout.count("suite/test_fees.py:") == 2
  })
}

test "a --test that names no test is refused" with scenarios {
  place = each("suite/test_fees.py:7", "suite/test_fees.py", "test_fees.py:6", "suite/bank.py:1")
  with_tool(() => {
    expect run_command("--test suite/test_fees.py:6 --test {place} suite")
      == CommandResult { exit_code: 2, stderr: "hollow: --test {place} names no test\n" }
  })
}

test "--test takes an odd name as it is, or as its heading shows it" with scenarios {
  name = each("test_\t.py", "test_ .py")
  with_tool(() => {
    scenarios.write_file("odd/test_\t.py", "def test_it(): pass")
    expect run_command("--test 'odd/{name}:1' odd").stdout.starts_with("odd/test_ .py:1: hollow")
  })
}

test "a file that can't be read is reported, and the others are graded" with scenarios {
  with_tool(() => {
    result = run_command("broken missing.py suite/deep")
    expect result.exit_code == 2
      and result.stdout.ends_with("1 test: 1 effective, 0 uncertain, 0 hollow\n")
    expect result.stderr.starts_with(
      "hollow: broken/test_old.py:2: not valid Python: Missing paren"
    )
    expect result.stderr.ends_with("hollow: missing.py: no such file or folder\n")
  })
}

test "a test file that isn't Python is reported by its line, and the run ends with 2"
    with scenarios {
  test_old_py = """
    def test_old():
        print 'fees'
    """
  test_pay_py = """
    from bank import pay

    def test_smoke():
        pay(5)

    def test_empty():
        pass
    """
  stdout = """
    tests/test_pay.py:3: uncertain: test_smoke
         4 | pay(5)
             uncertain: the test has no check of its own, but fails if real code such as `pay(...)` raises

    tests/test_pay.py:6: hollow: test_empty
         6 | def test_empty():
             hollow: the test has no check, and no error from real code can fail it

    2 tests: 0 effective, 1 uncertain, 1 hollow

    """
  files: List<(Str, [u8])> = [
    ("tests/test_old.py", test_old_py),
    ("tests/test_pay.py", test_pay_py),
  ]
  scenarios.run(main, autostart: false, files: files, () => {
    result = run_command("tests")
    expect result.exit_code == 2 and result.stdout == stdout
    expect result.stderr.contains("tests/test_old.py:2")
  })
}

test "finding no tests isn't a success" with scenarios {
  with_tool(() => {
    expect run_command("empty.py") == CommandResult {
      exit_code: 2,
      stdout: "0 tests: 0 effective, 0 uncertain, 0 hollow\n",
      stderr: "hollow: no tests were found\n",
    }

    expect run_command("").exit_code == 2
  })
}

test "a file's control characters don't reach the terminal" with scenarios {
  with_tool(() => { expect not run_command("escape.py").stdout.has(0x1b) })
}

test "a reader that goes away ends the tool with 141" with scenarios {
  with_tool(() => {
    process = start_command("suite")
    process.close_output()
    expect process.wait_for_exit(1m) == 141
  })
}

test "a folder's other files are read for helpers and inherited tests" with scenarios {
  with_tool(() => {
    result = run_command("shared")
    expect result.exit_code == 1
      and result.stderr.starts_with("hollow: shared/old.py:1: not valid Python")
    expect result.stdout.starts_with("shared/contract.py:2: uncertain: Contract.test_it\n")
    expect result.stdout.contains("shared/helpers.py:2 | assert x == x\n")
    expect result.stdout.contains("hollow: compares a value with itself (by way of line 3)\n")
  })
}
