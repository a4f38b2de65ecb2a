// Grades Python that's written out in a test.
import ./audit { Graded }
import ./grading { Grade }
import ./project { File, Project }
import ./syntax

// These go on one line above each sample, so a sample's own first line is line 2.
const imports = "import contextlib, unittest, pytest, bank; from unittest import mock; "
  + "from unittest.mock import ANY, MagicMock, Mock, patch; from decimal import Decimal; "
  + "from bank import Account, Overdrawn, Service, fee, pay\n"

// Reads files, each of which is a name and a source. Those named test_*.py are test files.
pub fn project_of(sources: [(Str, Str)]) -> Frozen<Project> {
  var files = List<File>()
  for at, (name, source) in sources {
    is_test_file = "/{name}".contains("/test_")
    files.push(File.new(name, "/work/{name}", syntax.parse(source, at), is_test_file))
  }

  Frozen.of(Project.new(files))
}

pub fn audited(sources: [(Str, Str)]) -> List<Graded> { audit.grade_project(project_of(sources)) }

// Returns the grade of each test in a file.
pub fn grades(source: Str) -> List<Grade> { grades_among(source, []) }

// The same for a file in the folder suite, with other files around it.
pub fn grades_among(source: Str, others: [(Str, Str)]) -> List<Grade> {
  whole = imports + source
  audited([("suite/test_bank.py", whole[..])] + others)
    .filter(found => found.place.file == 0)
    .map(found => found.grade)
}

// Returns the evidence for the first test in a file.
pub fn evidence(source: Str) -> List<Text> {
  audited([("test_bank.py", imports + source)])[0].findings
    .map(finding => "{finding.place.line}: {finding.explanation}")
}

pub fn indented(lines: Str) -> Text { "  {lines.replace("\n", "\n  ")}\n" }

// Makes a test function, whose body starts on line 3.
pub fn as_test(body: Str, parameters: Str = "") -> Text {
  "def test_it({parameters}):\n{indented(body)}"
}

// Grades such a function, in a file that starts with the lines in `top`.
pub fn graded(body: Str, top: Str = "", parameters: Str = "") -> Grade {
  grades(top + as_test(body, parameters))[0]
}

// Returns the grade that a body gets for these items, which is the same in a loop and in a table.
pub fn for_items(names: Str, items: Str, body: Str, top: Str = "") -> Grade {
  in_loop = "def test_loop():\n{indented("for {names} in {items}:\n{indented(body)}")}"
  in_table =
    "@pytest.mark.parametrize('{names}', {items})\ndef test_table({names}):\n{indented(body)}"
  found = grades("{top}\n{in_loop}{in_table}")
  expect found[0] == found[1]
  found[0]
}

// Grades a test that has this definition beside it.
pub fn with_helper(helper: Str, body: Str) -> Grade { grades("{as_test(body)}{helper}\n")[0] }

// Grades a method of a TestCase that has these other members.
pub fn method(body: Str, members: Str = "pass") -> Grade {
  members_and_test = "def test_it(self):\n{indented(body)}{members}"
  grades("class Fees(unittest.TestCase):\n{indented(members_and_test)}")[0]
}

// Grades a test that has these lines above it.
pub fn decorated(decorator: Str, body: Str = "assert fee(1)") -> Grade {
  grades("{decorator}\n{as_test(body)}")[0]
}

// Grades a test that asks for `given`. `fixture` goes on from `@pytest.fixture`.
pub fn with_fixture(fixture: Str, body: Str) -> Grade {
  grades("@pytest.fixture{fixture}\ndef test_it(given):\n{indented(body)}")[0]
}

// Grades a test that has this import above it, with other files around it.
pub fn importing(line: Str, body: Str, others: [(Str, Str)] = []) -> Grade {
  grades_among("{line}\n{as_test(body)}", others)[0]
}

// Grades a test that starts with a scripted mock, `m`.
pub fn with_mock(body: Str) -> Grade { graded("m = Mock()\nm.rate.return_value = 5\n{body}") }
