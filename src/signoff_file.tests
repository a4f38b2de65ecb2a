// These tests run the real main on a simulated machine.
import server/scenarios { CommandResult, read_file, run_command, write_file }
import ./main

const two_tests =
  "import bank\ndef test_smoke():\n    bank.post()\ndef test_true():\n    assert True\n"

// The stamp was worked out by sha256sum.
const true_line =
  "../tests/test_a.py\ttest_true\thollow\t299cd640d9dea75b2561713b25cbdc06\tbacklog\n"

const totals = "2 tests: 0 effective, 1 uncertain, 1 hollow\n"

fn with_signoffs(signed: Str, scene: fn()) {
  files: List<(Str, [u8])> = [("tests/test_a.py", two_tests), ("qa/signed.txt", signed)]
  scenarios.run(main.main, autostart: false, files: files, scene)
}

fn stale(path: Str) -> Text { "{path}\ttest_old\thollow\t0\twhy\n" }

test "a covered test is counted, but isn't listed and doesn't fail the run" with scenarios {
  stdout = """
    tests/test_a.py:2: uncertain: test_smoke
         3 | bank.post()
             uncertain: the test has no check of its own, but fails if real code such as `bank.post()` raises

    2 tests: 0 effective, 1 uncertain, 1 hollow
    signed off: 0 uncertain, 1 hollow; open: 1 uncertain, 0 hollow; lapsed: 0

    """
  with_signoffs(true_line, () => {
    expect run_command("--signoffs qa/signed.txt tests") == CommandResult { stdout }
    expect run_command("--signoffs tests/../qa/signed.txt tests/test_a.py")
      == CommandResult { stdout }
  })
}

test "a test that has changed is open again, and its sign-off has lapsed" with scenarios {
  with_signoffs(true_line, () => {
    write_file("tests/test_a.py", two_tests.replace("True", "1"))
    expect run_command("--signoffs qa/signed.txt --only effective tests") == CommandResult {
      exit_code: 1,
      stdout: "lapsed: ../tests/test_a.py: test_true: backlog\n{totals}"
        + "signed off: 0 uncertain, 0 hollow; open: 1 uncertain, 1 hollow; lapsed: 1\n",
    }

    expect read_file("qa/signed.txt") == true_line
  })
}

test "a sign-off lapses only if its file was parsed, or is gone from a named folder"
    with scenarios {
  lapsing = [
    "../tests/z.py", "../tests/test_a.py", "../tests/helper.py", "../tests/old/a.py",
    "../tests/helper.py/a.py", "../tests/.hidden",
  ]
  left = [
    "../other/a.py", "../tests2/a.py", "../tests/broken.py", "../tests/.hidden/test_b.py",
    "../tests/script", "../tests/../a.py",
  ]
  with_signoffs(
    true_line + left.map(path => stale(path)).join("") + lapsing.map(path => stale(path)).join(""),
    () => {
      for name in ["helper.py", ".hidden/test_b.py", "script"] { write_file("tests/{name}", "") }
      write_file("tests/broken.py", "(")
      result = run_command("--signoffs qa/signed.txt --test tests/test_a.py:4 tests")
      expect result.exit_code == 0
      expect result.stdout
        == lapsing.map(path => "lapsed: {path}: test_old: why\n").join("")
          + totals
          + "signed off: 0 uncertain, 1 hollow; open: 1 uncertain, 0 hollow; lapsed: 6\n"
      expect run_command("--signoffs qa/signed.txt tests/test_a.py").stdout.ends_with("lapsed: 1\n")
      expect run_command("--signoffs qa/signed.txt tests/test_a.py tests/helper.py").stdout
        .ends_with("lapsed: 2\n")
    },
  )
}

test "a file that can't hold sign-offs is refused" with scenarios {
  (file, message) = each(
    ("qa/missing.txt", ": no such file or folder"),
    ("qa", ": it's a folder"),
    ("qa/signed.txt", ":3: malformed line: its grade has to be hollow or uncertain"),
    ("tests/test_a.py", ": a Python file can't hold sign-offs"),
    ("qa/empty.PY", ": a Python file can't hold sign-offs"),
    ("script", ": a Python file can't hold sign-offs"),
  )
  with_signoffs("{true_line}\n{true_line.replace("hollow", "fine")}", () => {
    for empty in ["qa/empty.PY", "script"] { write_file(empty, "") }
    expect run_command("--signoffs {file} tests ./script")
      == CommandResult { exit_code: 2, stderr: "hollow: {file}{message}\n" }
  })
}

const sign = "--signoffs qa/signed.txt --sign backlog --only hollow"

test "signing makes the file, and reports on it as it was saved" with scenarios {
  with_signoffs("", () => {
    stdout = totals + "signed off: 0 uncertain, 1 hollow; open: 1 uncertain, 0 hollow; lapsed: 0\n"
    expect run_command("--signoffs qa/new.txt --sign backlog --only hollow tests")
      == CommandResult { stdout }
    expect read_file("qa/new.txt") == true_line
    expect run_command("--signoffs none.txt --sign backlog --only effective tests").exit_code == 1
    expect read_file("none.txt") == ""
  })
}

test "pruning drops only what has lapsed, and saves the rest in order" with scenarios {
  edited = true_line.replace("backlog", "edited")
  with_signoffs(
    (edited + stale("../tests/z.py") + "\n" + stale("../other/a.py")).replace("\n", "\r\n"),
    () => {
      expect run_command("--signoffs qa/signed.txt --prune tests").stdout.ends_with("lapsed: 0\n")
      expect read_file("qa/signed.txt") == stale("../other/a.py") + edited
    },
  )
}

test "a run that misses tests, or finds none, signs and drops nothing" with scenarios {
  paths = each("tests missing.py", "tests broken.py", "empty")
  signed = stale("../tests/z.py") + "\n" + stale("../empty/a.py")
  with_signoffs(signed, () => {
    write_file("broken.py", "(")
    write_file("empty/notes.txt", "")
    result = run_command("{sign} --prune {paths}")
    expect result.exit_code == 2 and result.stdout.ends_with("lapsed: 1\n")
    expect read_file("qa/signed.txt") == signed
    result_for_new = run_command("--signoffs qa/new.txt --sign backlog {paths}")
    expect result_for_new.exit_code == 2 and result_for_new.stdout.ends_with("lapsed: 0\n")
    expect read_file("qa/new.txt") is none
  })
}

test "a refusal prints no report and changes nothing" with scenarios {
  (options, message) = each(
    ("--sign backlog", "need --signoffs"),
    ("--prune", "need --signoffs"),
    ("--signoffs qa/signed.txt --sign ''", "blank"),
    ("--signoffs qa/signed.txt --sign ' '", "blank"),
    ("--signoffs qa/signed.txt --sign 'a\tb'", "control character"),
    ("{sign} --prune --test tests/test_a.py:5", "names no test"),
    ("--signoffs qa/new.txt --prune", "no such file"),
    ("--signoffs qa/new.py --sign backlog", "Python file"),
    ("--signoffs qa/new/signed.txt --sign backlog", "no such file"),
    ("--signoffs qa/notes.txt --sign backlog", "qa/notes.txt:1: malformed line"),
  )
  with_signoffs(stale("../tests/z.py"), () => {
    write_file("qa/notes.txt", "Notes.")
    result = run_command("{options} tests")
    expect result.exit_code == 2 and result.stdout == "" and result.stderr.contains(message)
    expect read_file("qa/signed.txt") == stale("../tests/z.py")
      and read_file("qa/notes.txt") == "Notes."
    expect ["new.txt", "new.py", "new/signed.txt"].all(name => read_file("qa/{name}") is none)
  })
}

test "a save that fails is refused, and leaves the old file whole" with scenarios {
  with_signoffs(stale("../tests/z.py"), () => {
    scenarios.set_disk_fault(:full)
    result = run_command("{sign} --prune tests")
    expect result.exit_code == 2 and result.stdout == "" and result.stderr.contains("qa/signed.txt")
    expect read_file("qa/signed.txt") == stale("../tests/z.py")
  })
}

test "a save is whole whenever the run is cut short" with scenarios {
  with_signoffs(stale("../other/a.py") + stale("../tests/z.py"), () => {
    scenarios.check_all_or_nothing("{sign} --prune tests")
  })
}

test "two reviewers who sign at once keep both sign-offs" with scenarios {
  file = each("qa/signed.txt", "qa/new.txt")
  with_signoffs(stale("../other/a.py"), () => {
    scenarios.check_concurrent(
      "--signoffs {file} --sign one --only hollow tests",
      "--signoffs {file} --sign two --only uncertain tests",
    )
  })
}

const fees = """
  from bank import fee, post

  def check(got):
      assert got == got

  def test_real():
      assert fee(1) == 2

  def test_same():
      check(fee(1))

  def test_smoke():
      post(1)

  def test_true():
      assert True

  """

const new_test = "\ndef test_new():\n    assert 1 == 1\n"

fn expect_run(options: Str, exit_code: Int, lines: [Str]) {
  expect run_command("--signoffs qa/signed.txt {options}")
    == CommandResult { exit_code, stdout: lines.join("\n") + "\n" }
}

test "a suite is signed off, edited, signed again and pruned" with scenarios {
  files: List<(Str, [u8])> = [
    ("tests/test_fees.py", fees),
    ("qa/README.txt", "Sign-offs are kept here.\n"),
  ]
  scenarios.run(main.main, autostart: false, files: files, () => {
    expect_run("--sign backlog --only hollow tests", 0, [
      "4 tests: 1 effective, 1 uncertain, 2 hollow",
      "signed off: 0 uncertain, 2 hollow; open: 1 uncertain, 0 hollow; lapsed: 0",
    ])

    longer = "# Fees.\n\n{fees}{new_test}"
    write_file("tests/test_fees.py", longer.replace("\n", "\r\n"))
    expect_run("--only hollow ./tests", 1, [
      "./tests/test_fees.py:20: hollow: test_new",
      "    21 | assert 1 == 1",
      "         hollow: only constants are checked",
      "",
      "5 tests: 1 effective, 1 uncertain, 3 hollow",
      "signed off: 0 uncertain, 2 hollow; open: 1 uncertain, 1 hollow; lapsed: 0",
    ])
    expect_run("--sign 'a smoke test, QA-7' --test tests/test_fees.py:14 tests", 1, [
      "5 tests: 1 effective, 1 uncertain, 3 hollow",
      "signed off: 1 uncertain, 2 hollow; open: 0 uncertain, 1 hollow; lapsed: 0",
    ])

    edited = longer.replace("got == got", "got is got").replace("True", "fee(0) == 0")
    write_file("tests/test_fees.py", edited)
    expect_run("--only uncertain tests", 1, [
      "lapsed: ../tests/test_fees.py: test_same: backlog",
      "lapsed: ../tests/test_fees.py: test_true: backlog",
      "5 tests: 2 effective, 1 uncertain, 2 hollow",
      "signed off: 1 uncertain, 0 hollow; open: 0 uncertain, 2 hollow; lapsed: 2",
    ])
    expect_run("--sign 'read again' --only hollow tests", 0, [
      "lapsed: ../tests/test_fees.py: test_true: backlog",
      "5 tests: 2 effective, 1 uncertain, 2 hollow",
      "signed off: 1 uncertain, 2 hollow; open: 0 uncertain, 0 hollow; lapsed: 1",
    ])

    write_file("tests/test_fees.py", "def test_real(:\n")
    write_file(
      "tests/test_rates.py",
      "from bank import rate\n\ndef test_rate():\n    assert rate() == 2\n",
    )
    broken = run_command("--signoffs qa/signed.txt --prune --only hollow tests")
    expect broken.exit_code == 2 and broken.stderr.contains("test_fees.py")
    expect broken.stdout
      == "1 test: 1 effective, 0 uncertain, 0 hollow\n"
        + "signed off: 0 uncertain, 0 hollow; open: 0 uncertain, 0 hollow; lapsed: 0\n"

    write_file("tests/test_fees.py", edited + new_test)
    expect_run("--prune --only uncertain tests", 1, [
      "7 tests: 3 effective, 1 uncertain, 3 hollow",
      "signed off: 1 uncertain, 2 hollow; open: 0 uncertain, 1 hollow; lapsed: 0",
    ])
  })
}

test "an empty Python file isn't taken for the file of sign-offs" with scenarios {
  files: List<(Str, [u8])> = [("tests/test_fees.py", fees), ("tests/__init__.py", "")]
  scenarios.run(main.main, autostart: false, files: files, () => {
    expect run_command("--signoffs tests/__init__.py --sign backlog tests") == CommandResult {
      exit_code: 2,
      stderr: "hollow: tests/__init__.py: a Python file can't hold sign-offs\n",
    }

    expect read_file("tests/__init__.py") == ""
  })
}
