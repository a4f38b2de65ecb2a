// hollow [--exclude PATH]... [--only GRADE]... [--test PATH:LINE]...
// [--signoffs FILE [--sign REASON] [--prune]] PATH...
//
// Grades Python tests as effective, hollow or uncertain, and prints the evidence.
import cli
import io
import system
import ./audit { Graded }
import ./coverage { Request }
import ./exclusions { Exclusions }
import ./grading { Grade }
import ./project { Project }
import ./real_paths
import ./report
import ./signoff_file { Standing }
import ./signoffs { Reason }
import ./sources { Sources }

// Finds Python tests that cannot fail. Each PATH is a file, or a folder to search.
data Options {
  paths: Paths,
  excluded: List<cli.File>,  // leave out the tests in this file or folder
  only: List<Grade>,         // list only the tests with this grade
  tests: List<Text>,         // list only this test, written as in its heading
  signoffs: cli.File?,       // leave out the tests that are signed off in this file
  sign: Reason?,             // sign off the hollow and uncertain tests that would be listed
  prune: Bool,               // drop the sign-offs that have lapsed
} where signoffs is not none or (sign is none and not prune), "--sign and --prune need --signoffs"

type Paths = List<cli.File> where it.size > 0

Options is cli.Cli {
  paths as "PATH",
  excluded as "--exclude PATH",
  only as "--only GRADE",
  tests as "--test PATH:LINE",
  signoffs as "--signoffs FILE",
  sign as "--sign REASON"
}

// Nothing changes a file but the update of the sign-offs. `folder_of` only opens a folder to read.
claim never uses files except [files.read, real_paths.folder_of, signoff_file.consult]

data NoSuchTest { place: Text }

// Returns whether `--only` and `--test` let each test be listed.
fn select(project: Project, tests: [Graded], options: Options) -> List<Bool> {
  wanted = Set.of(options.tests)
  var unmet = copy wanted, is_selected = List<Bool>()
  for graded in tests {
    spellings = report.spellings(project, graded.place).filter(place => wanted.has(place))
    for place in spellings { _ = unmet.swap_remove(place) }
    is_selected.push(
      (options.only.is_empty() or options.only.has(graded.grade))
        and (wanted.is_empty() or not spellings.is_empty())
    )
  }

  if options.tests.first_where(place => unmet.has(place)) is some(place) {
    fail NoSuchTest { place }
  }

  is_selected
}

fn print_report(project: Project, tests: [Graded], is_selected: [Bool], standing: Standing?) {
  grades = tests.map(graded => graded.grade)
  io.with_stdout(add => {
    for at, graded in tests {
      is_covered = standing is some(found) and found.is_covered[at]
      if is_selected[at] and not is_covered { add(report.entry(project, graded)) }
    }

    if standing is some(found) {
      for signoff in found.lapsed { add(report.lapse(signoff)) }
    }

    add(report.summary(grades))
    if standing is some(found) { add(report.signoff_summary(grades, found)) }
  })
}

fn exit_code(grades: [Grade], is_covered: [Bool], is_incomplete: Bool) -> u8 {
  require is_covered.size == grades.size

  // Success means that tests were found, every test file was read, and no hollow test is open.
  claim (result == 0)
    == (grades.size > 0
      and not is_incomplete
      and every at, grade in grades { grade is not :hollow or is_covered[at] })

  // A run that missed tests can't pass for one that only found hollow ones.
  claim (result == 1)
    == (not is_incomplete and any at, grade in grades { grade is :hollow and not is_covered[at] })
  claim result <= 2

  if is_incomplete or grades.is_empty() { return 2 }
  for at, grade in grades {
    if grade is :hollow and not is_covered[at] { return 1 }
  }

  0
}

fn complain(message: Str) { Log.line("hollow: {system.unquoted_line(message)}") }

fn refuse(message: Str) -> u8 {
  complain(message)
  2
}

fn main() -> u8 {
  options = cli.read<Options>("hollow") catch e { return cli.report(e) }
  exclusions = Exclusions.new(options.excluded) catch e {
    return refuse("--exclude {e.unquoted()}")
  }

  var read = Sources.new()
  for path in options.paths {
    read.add(path.path(), "{path}", exclusions) catch e { return refuse(e.unquoted()) }
  }

  for problem in read.problems { complain(problem) }

  project = Frozen.of(Project.new(take read.files))
  tests = audit.grade_project(project)
  is_selected = select(project, tests, options) catch e {
    return refuse("--test {e.place} names no test")
  }

  var standing: Standing? = none
  if options.signoffs is some(file) {
    request = Request { reason: options.sign, is_selected, prunes: options.prune }
    standing = signoff_file.consult(
      file.path(),
      options.paths,
      exclusions,
      project,
      tests,
      request,
      read.is_incomplete,
    ) catch e {
      return refuse(match e {
        io.Error(error) => error.unquoted()
        signoff_file.IsPython(_) => "{file}: a Python file can't hold sign-offs"
        signoffs.Malformed(bad) => "{file}:{bad.line}: malformed line: {bad.mistake.message}"
      })
    }
  }

  print_report(project, tests, is_selected, standing) catch e {
    return io.report(2, "hollow: the report is incomplete: {e}")
  }

  if tests.is_empty() { complain("no tests were found") }
  is_covered = standing?.is_covered else List.filled(tests.size, false)
  exit_code(tests.map(graded => graded.grade), is_covered, read.is_incomplete)
}
