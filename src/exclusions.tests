// These tests run the real main on a simulated machine.
import file_details
import server/scenarios { CommandResult, read_file, run_command, write_file }
import ./main

const rates =
  "from bank import rate\n\ndef test_rate():\n    assert True\n\ndef test_smoke():\n    rate(1)\n"

const tax = "def test_tax():\n    assert 1 == 1\n"
const only_fees = "1 test: 1 effective, 0 uncertain, 0 hollow\n"
const none_signed = "signed off: 0 uncertain, 0 hollow; open: 0 uncertain, 0 hollow; lapsed: 0\n"

const open_rate = """
  tests/old/test_rates.py:3: hollow: test_rate
       4 | assert True
           hollow: only constants are checked


  """

fn with_suite(scene: fn()) {
  files: List<(Str, [u8])> = [
    ("tests/test_fees.py", "from bank import fee\n\ndef test_fee():\n    assert fee(1) == 2\n"),
    ("tests/old/test_rates.py", rates),
  ]
  scenarios.run(main.main, autostart: false, files: files, scene)
}

test "an excluded folder is left out however it's spelled, and one with a longer name isn't"
    with scenarios {
  folder = each("tests/old", "./tests/old/", "/here/tests/old", "tests/older/../old/.")
  stdout = """
    tests/older/test_tax.py:1: hollow: test_tax
         2 | assert 1 == 1
             hollow: only constants are checked

    2 tests: 1 effective, 0 uncertain, 1 hollow

    """
  with_suite(() => {
    write_file("tests/older/test_tax.py", tax)
    expect run_command("--exclude {folder} --only hollow --only uncertain tests")
      == CommandResult { exit_code: 1, stdout }
  })
}

test "a file is excluded even if it was also named" with scenarios {
  both = "--exclude ./tests/old/ --exclude tests/older/test_tax.py"
  with_suite(() => {
    write_file("tests/older/test_tax.py", tax)
    expect run_command("{both} --only hollow tests tests/older/test_tax.py")
      == CommandResult { stdout: only_fees }
  })
}

test "an excluded file that doesn't parse is reported, but doesn't stop signing" with scenarios {
  with_suite(() => {
    write_file("tests/older/test_tax.py", tax)
    write_file("tests/old/test_print.py", "print 'rates'\n")
    signing =
      run_command("--exclude tests/old --signoffs signed.txt --sign backlog --only hollow tests")
    expect signing.exit_code == 0
    expect signing.stderr.starts_with("hollow: tests/old/test_print.py:1: not valid Python")
    expect signing.stdout
      == "2 tests: 1 effective, 0 uncertain, 1 hollow\n"
        + "signed off: 0 uncertain, 1 hollow; open: 0 uncertain, 0 hollow; lapsed: 0\n"

    later =
      run_command("--exclude tests/old/test_print.py --signoffs signed.txt --only hollow tests")
    expect later.exit_code == 1
    expect later.stdout
      == open_rate
        + "4 tests: 1 effective, 1 uncertain, 2 hollow\n"
        + "signed off: 0 uncertain, 1 hollow; open: 1 uncertain, 1 hollow; lapsed: 0\n"
    expect run_command("--exclude tests/older tests").exit_code == 2
  })
}

const vendored = "tests/old/test_gone.py\ttest_a\thollow\t0\tvendored\n"
  + "tests/old/test_rates.py\ttest_b\thollow\t0\tvendored\n"

test "pruning leaves the sign-offs of excluded files, even those that are gone" with scenarios {
  with_suite(() => {
    write_file("signed.txt", vendored + "tests/test_gone.py\ttest_c\thollow\t0\tbacklog\n")
    expect run_command("--exclude tests/old --signoffs signed.txt --prune --only hollow tests")
      == CommandResult { stdout: only_fees + none_signed }
    expect read_file("signed.txt") == vendored
    expect run_command("--signoffs signed.txt --only hollow tests") == CommandResult {
      exit_code: 1,
      stdout: open_rate
        + "lapsed: tests/old/test_gone.py: test_a: vendored\n"
        + "lapsed: tests/old/test_rates.py: test_b: vendored\n"
        + "3 tests: 1 effective, 1 uncertain, 1 hollow\n"
        + "signed off: 0 uncertain, 0 hollow; open: 1 uncertain, 1 hollow; lapsed: 2\n",
    }
  })
}

test "a missing PATH, or a --test that's excluded, is refused and changes nothing" with scenarios {
  (options, message) = each(
    ("--exclude tests/odl", "--exclude tests/odl: no such file or folder"),
    ("--exclude tests/old --exclude tests/o*", "--exclude tests/o*: no such file or folder"),
    (
      "--exclude tests/old --test tests/old/test_rates.py:3",
      "--test tests/old/test_rates.py:3 names no test",
    ),
  )
  saving = each("", "--signoffs signed.txt --sign backlog --prune")
  with_suite(() => {
    write_file("signed.txt", vendored)
    expect run_command("{options} {saving} tests")
      == CommandResult { exit_code: 2, stderr: "hollow: {message}\n" }
    expect read_file("signed.txt") == vendored
  })
}

test "a PATH that takes in none of the run's files changes nothing" with scenarios {
  path = each("other", "tests/notes.txt", "signed.txt")
  with_suite(() => {
    write_file("other/test_tax.py", tax)
    write_file("tests/notes.txt", "")
    write_file("signed.txt", vendored)
    expect run_command("--exclude {path} --signoffs signed.txt tests")
      == run_command("--signoffs signed.txt tests")
  })
}

test "if every test is excluded, it's a run with no tests" with scenarios {
  folder = each("tests", ".", "/")
  with_suite(() => {
    expect run_command("--exclude {folder} tests/old") == CommandResult {
      exit_code: 2,
      stdout: "0 tests: 0 effective, 0 uncertain, 0 hollow\n",
      stderr: "hollow: no tests were found\n",
    }

    expect run_command("--exclude {folder} --signoffs new.txt --sign backlog tests").exit_code == 2
    expect read_file("new.txt") is none
  })
}

test "excluded helpers, base classes and subclasses still count toward other tests' grades"
    with scenarios {
  helpers = """
    import bank, unittest
    def same(x): assert x == x
    class Base(unittest.TestCase):
        def settle(self): self.assertEqual(bank.fee(1), 2)
        def test_inherited(self): assert True
    """
  own = """
    import bank, unittest
    from old.helpers import Base, same
    def test_same(): same(bank.fee(1))
    class TestOwn(Base):
        def test_settle(self): self.settle()
    class Posting(unittest.TestCase):
        def test_post(self): assert True
    """
  heir = """
    import bank, test_own
    class Audited(test_own.Posting):
        def tearDown(self): self.assertEqual(bank.total(), 0)
    """
  with_suite(() => {
    write_file("tests/old/helpers.py", helpers)
    write_file("tests/old/test_audited.py", heir)
    write_file("tests/test_own.py", own)
    entries = run_command("tests").stdout
      .split_text("\n\n")
      .filter(entry => entry.starts_with("tests/test_"))
      .join("\n\n")
    expect run_command("--exclude tests/old tests") == CommandResult {
      exit_code: 1,
      stdout: "{entries}\n\n4 tests: 2 effective, 1 uncertain, 1 hollow\n",
    }
  })
}

test "an excluded file or folder that can't be read doesn't make the exit code 2" with scenarios {
  (denied, named) = each(
    ("tests/old/test_rates.py", ""),
    ("tests/old/deep", ""),
    ("tests/old/deep", "tests/old/deep"),
    ("", "tests/old/test_gone.py"),
    ("", "tests/old/gone/test_gone.py"),
  )
  with_suite(() => {
    write_file("tests/old/deep/test_tax.py", tax)
    scenarios.main_host().edit_disk(disk => {
      if not denied.is_empty() { disk.denied = [denied] }
    })

    result = run_command("--exclude tests/old --only hollow tests {named}")
    expect result.exit_code == 0
      and result.stdout == only_fees
      and result.stderr.contains("tests/old")
    expect run_command("--exclude tests/test_fees.py tests {named}").exit_code == 2
  })
}

test "an excluded folder that nobody may enter doesn't make the exit code 2" with scenarios {
  named = each("", "tests/old", "tests/old/test_rates.py")
  with_suite(() => {
    scenarios.main_host().edit_disk(disk => {
      with Fs, Disk, FileInfo, FileControl = edit disk {
        file_details.chmod("tests/old", 0) catch e { panic("{e}") }
      }
    })

    result = run_command("--exclude tests/old --only hollow tests {named}")
    expect result.exit_code == 0 and result.stdout == only_fees and result.stderr.contains("denied")
  })
}

test "a failing disk never lets an excluded test be signed off, or its sign-off be dropped"
    with scenarios {
  with_suite(() => {
    write_file("tests/test_tax.py", tax)
    write_file("signed.txt", vendored)
    scenarios.check_all_or_nothing(
      "--exclude tests/old --signoffs signed.txt --sign backlog --prune tests"
    )
  })
}
