// Grades Python that's written out in a test.
import /src/audit { Graded }
import /src/grading { Grade }
import /src/project { File, Project }
import /src/roster { Roster }
import /src/syntax

// These go on one line above each sample, so a sample's own first line is line 2.
const imports = "import contextlib, unittest, pytest, bank; from unittest import mock; "
  + "from unittest.mock import ANY, MagicMock, Mock, patch; from decimal import Decimal; "
  + "from bank import Account, Overdrawn, Service, fee, pay\n"

// Grades the first of these files, each of which is a name and a source.
fn audited(sources: [(Str, Str)]) -> List<Graded> {
  var files = List<File>()
  for at, (name, source) in sources {
    is_test_file = at == 0 or name.contains("/test_")
    files.push(File.new(name, "/work/{name}", syntax.parse(source, at), is_test_file))
  }

  project = Frozen.of(Project.new(files))
  audit.grade_file(project, Frozen.of(Roster.new(project)), 0)
}

// Returns the grade of each test in a file.
pub fn grades(source: Str) -> List<Grade> { grades_among(source, []) }

// The same for a file in the folder suite, with other files around it.
pub fn grades_among(source: Str, others: [(Str, Str)]) -> List<Grade> {
  whole = imports + source
  audited([("suite/test_bank.py", whole[..])] + others).map(found => found.grade)
}

// Returns the evidence for the first test in a file.
pub fn evidence(source: Str) -> List<Text> {
  audited([("test_bank.py", imports + source)])[0].findings
    .map(finding => "{finding.place.line}: {finding.explanation}")
}

// Makes a test function, whose body starts on line 3.
pub fn as_test(body: Str) -> Text { "def test_it():\n    {body.replace("\n", "\n    ")}\n" }

pub fn graded(body: Str) -> Grade { grades(as_test(body))[0] }
