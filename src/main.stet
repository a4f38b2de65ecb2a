// hollow [--only GRADE]... PATH...
//
// Grades Python tests as effective, hollow or uncertain, and prints the evidence.
import cli
import io
import system
import ./audit
import ./grading { Grade }
import ./project { Project }
import ./report
import ./sources { Sources }

// Finds Python tests that cannot fail. Each PATH is a file, or a folder to search.
data Options {
  paths: Paths,
  only: List<Grade>,  // list only the tests with this grade
}

type Paths = List<cli.File> where it.size > 0

Options is cli.Cli { paths as "PATH", only as "--only GRADE" }

// Prints the report, and returns the grades.
fn print_report(project: Frozen<Project>, only: [Grade]) -> List<Grade> {
  var grades = List<Grade>()
  io.with_stdout(add => {
    for file in 0..project.files.size {
      for graded in audit.grade_file(project, file) {
        grades.push(graded.grade)
        if only.is_empty() or only.has(graded.grade) { add(report.entry(project, graded)) }
      }
    }

    add(report.summary(grades))
  })

  grades
}

fn exit_code(grades: [Grade], is_incomplete: Bool) -> u8 {
  // Success means that tests were found, every test file was read, and no test is hollow.
  claim (result == 0)
    == (grades.size > 0 and not is_incomplete and every grade in grades { grade is not :hollow })

  // A run that missed tests can't pass for one that only found hollow ones.
  claim (result == 1) == (not is_incomplete and any grade in grades { grade is :hollow })
  claim result <= 2

  if is_incomplete or grades.is_empty() { 2 } else if grades.has(:hollow) { 1 } else { 0 }
}

fn complain(message: Str) { Log.line("hollow: {system.unquoted_line(message)}") }

fn main() -> u8 {
  options = cli.read<Options>("hollow") catch e { return cli.report(e) }
  var read = Sources.new()
  for path in options.paths { read.add(path.path(), "{path}") }
  for problem in read.problems { complain(problem) }

  project = Frozen.of(Project.new(take read.files))
  grades = print_report(project, options.only) catch e {
    return io.report(2, "hollow: the report is incomplete: {e}")
  }

  if grades.is_empty() { complain("no tests were found") }
  exit_code(grades, read.is_incomplete)
}
