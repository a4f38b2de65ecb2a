// hollow [--only GRADE]... [--test PATH:LINE]... PATH...
//
// Grades Python tests as effective, hollow or uncertain, and prints the evidence.
import cli
import io
import system
import ./audit { Graded }
import ./grading { Grade }
import ./project { Project }
import ./report
import ./sources { Sources }

// Finds Python tests that cannot fail. Each PATH is a file, or a folder to search.
data Options {
  paths: Paths,
  only: List<Grade>,  // list only the tests with this grade
  tests: List<Text>,  // list only this test, written as in its heading
}

type Paths = List<cli.File> where it.size > 0

Options is cli.Cli {
  paths as "PATH", only as "--only GRADE", tests as "--test PATH:LINE"
}

data NoSuchTest { place: Text }

// Returns whether `--only` and `--test` let each test be listed.
fn select(project: Project, tests: [Graded], options: Options) -> List<Bool> {
  wanted = Set.of(options.tests)
  var unmet = copy wanted, is_selected = List<Bool>()
  for graded in tests {
    spellings = report.spellings(project, graded.place).filter(place => wanted.has(place))
    for place in spellings { _ = unmet.swap_remove(place) }
    is_selected.push(
      (options.only.is_empty() or options.only.has(graded.grade))
        and (wanted.is_empty() or not spellings.is_empty())
    )
  }

  if options.tests.first_where(place => unmet.has(place)) is some(place) {
    fail NoSuchTest { place }
  }

  is_selected
}

fn print_report(project: Project, tests: [Graded], is_selected: [Bool]) {
  io.with_stdout(add => {
    for at, graded in tests {
      if is_selected[at] { add(report.entry(project, graded)) }
    }

    add(report.summary(tests.map(graded => graded.grade)))
  })
}

fn exit_code(grades: [Grade], is_incomplete: Bool) -> u8 {
  // Success means that tests were found, every test file was read, and no test is hollow.
  claim (result == 0)
    == (grades.size > 0 and not is_incomplete and every grade in grades { grade is not :hollow })

  // A run that missed tests can't pass for one that only found hollow ones.
  claim (result == 1) == (not is_incomplete and any grade in grades { grade is :hollow })
  claim result <= 2

  if is_incomplete or grades.is_empty() { 2 } else if grades.has(:hollow) { 1 } else { 0 }
}

fn complain(message: Str) { Log.line("hollow: {system.unquoted_line(message)}") }

fn main() -> u8 {
  options = cli.read<Options>("hollow") catch e { return cli.report(e) }
  var read = Sources.new()
  for path in options.paths { read.add(path.path(), "{path}") }
  for problem in read.problems { complain(problem) }

  project = Frozen.of(Project.new(take read.files))
  tests = audit.grade_project(project)
  is_selected = select(project, tests, options) catch e {
    complain("--test {e.place} names no test")
    return 2
  }

  print_report(project, tests, is_selected) catch e {
    return io.report(2, "hollow: the report is incomplete: {e}")
  }

  if tests.is_empty() { complain("no tests were found") }
  exit_code(tests.map(graded => graded.grade), read.is_incomplete)
}
