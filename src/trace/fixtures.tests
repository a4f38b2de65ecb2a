// Asks for fixtures, from the test's own file and from others.
import /src/grading { Grade }
import /src/samples { grades, grades_among, with_fixture }

test "a fixture's value is traced" {
  expect with_fixture("\ndef given(): return Account()", "assert given.balance == 0") == :effective
  expect with_fixture("\ndef given(): return 5", "assert given == 5") == :hollow
  expect with_fixture("(name='given')\ndef five(): return 5", "assert given == 5") == :hollow
  expect with_fixture("\ndef given(given): return given", "assert given == 5") == :uncertain
  expect with_fixture("(scope='module')\ndef given(): return []", "assert not given") == :uncertain
  expect grades("def test_it(capsys):\n  pay(1)\n  assert capsys.readouterr().out") == [:effective]
}

test "a test sees a fixture as it is at its yield" {
  cleared = "\ndef given():\n  log = [1]\n  yield log\n  log.append(fee(1))"
  expect with_fixture(cleared, "assert given == [1]") == :hollow
  expect with_fixture(cleared, "pay(given)\nassert given == [1]") == :effective
  expect with_fixture("\ndef given():\n  try: yield\n  except Exception: pass", "assert fee(1)")
    == :effective
  expect with_fixture("\ndef given():\n  if fee(1): yield 1\n  else: yield fee(2)", "assert given")
    == :effective
}

test "a fixture's own check leaves a test uncertain" {
  expect with_fixture(
    "\ndef given():\n  log = []\n  yield log\n  assert not log",
    "pay(given)\nassert True",
  ) == :uncertain
  expect with_fixture("(autouse=True)\ndef audit():\n  yield\n  assert fee(1)", "assert True")
    == :uncertain
  expect with_fixture("\ndef unused():\n  assert fee(1)", "assert True") == :hollow
}

const patching_fixture = "@pytest.fixture\ndef send(mocker): return mocker.patch('bank.send')\n"

test "a fixture that wasn't read may call what an earlier one has patched" {
  expect grades("{patching_fixture}def test_it(send, account): send.assert_called()")
    == [:uncertain]
}

test "not reading a fixture can't make a test hollow" {
  (before, parameters) = each(
    ("", "send, account"),
    ("@pytest.fixture\ndef outer(account): pass\n", "send, outer"),
    ("@pytest.fixture(autouse=True)\ndef outer(send, account): pass\n", "send"),
  )
  check = each("send.assert_called()", "send.assert_not_called()", "assert send.call_count == 1")
  source = "{patching_fixture}{before}def test_it({parameters}): {check}\n"
  expect grades("{source}@pytest.fixture\ndef account(): return Account()") == [:effective]
  expect grades(source) == [:uncertain]
}

test "fixtures come from the nearest conftest.py" {
  source = "def test_it(rate): assert rate == 5"
  fixed = "import pytest\n@pytest.fixture\ndef rate(): return 5"
  from_bank = "import pytest, bank\n@pytest.fixture\ndef rate(): return bank.rate()"
  expect grades_among(source, [("conftest.py", fixed)]) == [:hollow]
  expect grades_among(source, [("conftest.py", fixed), ("suite/conftest.py", from_bank)])
    == [:effective]
  expect grades_among(source, [("other/conftest.py", fixed)]) == [:uncertain]
}

const fixed_rate = "import pytest\n@pytest.fixture\ndef rate(): return 5\n"

const real_rate = "import pytest, bank\n@pytest.fixture\ndef rate(): return bank.rate()\n"

test "a fixture that the file imports comes before conftest.py's" {
  files: List<(Str, Str)> = [("conftest.py", fixed_rate), ("suite/shared.py", real_rate)]
  source = "def test_it(rate): assert rate == 5"
  expect grades_among("from shared import *\n{source}", files) == [:effective]
  expect grades_among("rate = pytest.fixture(bank.rate)\n{source}", files) == [:uncertain]
  expect grades_among("from bank.plugin import rate\n{source}", files) == [:uncertain]
}

// The ways that a file can come to have a fixture, which is in the module NAME unless it's its own.
table Route | line: Str {
  own       | ""
  by_name   | "from NAME import rate\n"
  by_star   | "from NAME import *\n"
}

fn Route.to(self, module: Str, fixture: Str) -> Text {
  if self is :own { fixture } else { @line.replace("NAME", module) }
}

test "the nearest fixture decides the grade, by whatever route each one comes" {
  (near, far, grade) =
    each((real_rate, fixed_rate, Grade.effective), (fixed_rate, real_rate, Grade.hollow))
  near_file = each(Route.all).to("near", near)
  far_file = each(Route.all).to("far", far)
  (in_module, in_folder) = each((near_file[..], ""), ("", near_file[..]))
  files: List<(Str, Str)> = [
    ("near.py", near),
    ("far.py", far),
    ("suite/conftest.py", in_folder),
    ("conftest.py", far_file),
  ]
  expect grades_among("{in_module}def test_it(rate): assert rate == 5", files) == [grade]

  // If the nearer one's source wasn't read, the other can't stand in for it.
  if near_file.ends_with("import rate\n") {
    expect grades_among("{in_module}def test_it(rate): assert rate == 5", files[1..])
      == [:uncertain]
  }
}

test "a subclass in another file may have a fixture of its own" {
  source = "{fixed_rate}class TestA:\n  def test_it(self, rate): assert rate == 5"
  heir = "import test_bank\n{real_rate}class TestB(test_bank.TestA): pass"
  expect grades_among(source, [("suite/test_b.py", heir)]) == [:uncertain]
}
