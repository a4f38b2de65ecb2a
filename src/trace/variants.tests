// Puts marks, fixtures and setup under conditions.
import /src/grading { Grade }
import /src/samples { evidence, grades, grades_among }

const working = "def test_it(): assert bank.fee(1)\n"
const skip = "pytestmark = pytest.mark.skip"

test "a skip that constants may decide leaves a test uncertain" {
  expect grades("if 1 + 1 == {each(2, 3)}: {skip}\n{working}") == [:uncertain]
  fixture = "@pytest.fixture(autouse='a' in 'b')\ndef off(): pytest.skip()\n"
  expect grades(fixture + working) == [:uncertain]
  expect evidence("if 1 + 1 == 2: {skip}\n{working}")[0]
    .starts_with("2: the test only works on a way that may never be taken, because constants")
}

test "a harmless mark doesn't leave a test uncertain, whatever decides it" {
  expect grades("if 1 + 1 == 2: pytestmark = pytest.mark.slow\n{working}") == [:effective]
}

test "a hollow test's evidence is from a way on which it runs" {
  expect evidence("{skip}\nif bank.NEW: pytestmark = []\ndef test_it(): assert True")
    == ["4: only constants are checked"]
}

test "a conditional expected failure counts only on its own way" {
  failing = "if bank.OLD: pytestmark = pytest.mark.xfail\n"
  expect grades(failing + working) == [:effective]
  expect grades("{failing}else: {skip}\n{working}") == [:uncertain]
}

test "a conditional mark on a test or a row counts only on its own way" {
  (other, grade) = each(("slow", Grade.effective), ("skip('new')", Grade.hollow))
  mark = "pytest.mark.skip if sys.platform == 'win32' else pytest.mark.{other}"
  expect grades("import sys\nmark = {mark}\n@mark\n{working}") == [grade]

  table_of = "@pytest.mark.parametrize('n', [pytest.param(1, marks={mark})])"
  expect (grades("import sys\n{table_of}\n{working}") == [:effective]) == (grade is :effective)
}

test "a fixture's flag may have been set on the same way as a mark" {
  source = """
    try:
      import numpy
      OFFLINE = True
    except ImportError:
      OFFLINE = False
      {skip}
    @pytest.fixture(autouse=OFFLINE)
    def offline(mocker): mocker.patch('bank.fee')

    """
  expect grades(source + working) == [:hollow]
  expect grades(source.replace(skip, "pass") + working) == [:effective]
}

test "a conditional fixture counts only on its own way, from whichever file it comes" {
  off = "@pytest.fixture(autouse=True)\ndef off(): pytest.skip()"
  others: List<(Str, Str)> = [("suite/more.py", "import pytest\n{off}")]
  taking = each("from more import *", "from more import off")
  expect grades_among("if bank.OLD: {taking}\n{working}", others) == [:effective]
  expect grades_among("if bank.OLD: {taking}\nelse: {taking}\n{working}", others) == [:hollow]

  conftest = "import bank, pytest\nif bank.OLD:\n  {off.replace("\n", "\n  ")}"
  expect grades_among(working, [("conftest.py", conftest)]) == [:effective]
}

test "where an override isn't there, the test gets the fixture that it overrides" {
  conftest = "import bank, pytest\n@pytest.fixture\ndef rate(): return RATE"
  source = "if bank.OLD:\n  @pytest.fixture\n  def rate(): return 5\ndef test_it(rate): assert rate"
  expect grades_among(source, [("conftest.py", conftest.replace("RATE", "bank.rate()"))])
    == [:effective]
  expect grades_among(source, [("conftest.py", conftest.replace("RATE", "6"))]) == [:hollow]
}

test "a base's conditional setUp counts only on its own way, also when it's called by super" {
  base = "class Base(unittest.TestCase):\n  if bank.OLD:\n    def setUp(self): self.skipTest('')\n"
  own = each("pass", "def setUp(self): super().setUp()")
  expect grades("{base}class A(Base):\n  {own}\n  def test_it(self): assert fee(1)") == [:effective]
}

test "a list keeps its first marks, whatever may be added to it" {
  adding = "pytestmark.append(pytest.mark.xfail)\n"
  expect grades("pytestmark = [pytest.mark.skip]\nif bank.OLD: {adding}{adding}{working}")
    == [:hollow]
}

test "many conditional marks don't multiply" {
  mark = each("skip", "slow")
  marks = "pytestmark = []\n" + "if bank.old(): pytestmark.append(pytest.mark.{mark})\n".repeat(60)
  expect grades("{marks}{working}def test_other(): assert True") == [:effective, :hollow]
  expect grades("{marks}pytestmark.insert(0, pytest.mark.skip)\n{working}") == [:hollow]
}

fn optional_fixtures(count: Size) -> Text {
  List.filled_by(count, n => "@pytest.fixture(autouse=bank.on({n}))\ndef f{n}(): pass\n").join("")
}

test "a test with too many ways to follow isn't called hollow, unless it's always skipped" {
  hollow = "def test_other(): assert True\n"
  expect grades(optional_fixtures(7) + working + hollow) == [:effective, :hollow]
  expect grades("{optional_fixtures(40)}{working}{hollow}@pytest.mark.skip\ndef test_off(): pass")
    == [:effective, :uncertain, :hollow]
}
