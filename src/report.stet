// Writes the grades and their evidence for people to read.
import printf
import ./audit { Graded }
import ./grading { Finding, Grade }
import ./project { Project }
import ./signoff_file { Standing }
import ./signoffs { Signoff }
import ./syntax { Place }

// Returns a heading, and then each line of evidence with what it shows.
pub fn entry(project: Project, graded: Graded) -> Text {
  entry_lines(project, graded).map(line => "{printable(line)}\n").join("") + "\n"
}

// A file's own text mustn't be able to forge a line of the report, or control the terminal.
fn printable(line: Str) -> Text { printf.replace_control_chars(line.replace("\t", " ")) }

// Returns a heading's PATH:LINE as it's printed, and with its file's exact name.
pub fn spellings(project: Project, place: Place) -> List<Text> {
  exact = located(project, place)
  [printable(exact), exact]
}

fn entry_lines(project: Project, graded: Graded) -> List<Text> {
  // No heading stands alone, and no finding is left out.
  claim result.size >= 3 and result.size == 1 + 2 * graded.findings.size

  var lines: List<Text> = ["{located(project, graded.place)}: {graded.grade.name}: {graded.name}"]
  for finding in graded.findings {
    place = finding.place
    label = if place.file == graded.place.file { "{place.line}" } else { located(project, place) }
    lines.push("{label.pad_start(6)} | {project.line_at(place).trim()}")
    lines.push("         {finding.grade().name}: {finding.explanation}{by_way_of(finding)}")
  }

  lines
}

fn located(project: Project, place: Place) -> Text {
  "{project.files[place.file].name}:{place.line}"
}

fn by_way_of(finding: Finding) -> Text {
  if finding.caller is some(caller) { " (by way of line {caller.line})" } else { "" }
}

pub fn summary(grades: [Grade]) -> Text {
  counts = Grade.all.reversed().map(grade => count_of(grade, grades))
  "{grades.size.with_noun("test", "tests")}: {counts.join(", ")}\n"
}

pub fn lapse(signoff: Signoff) -> Text {
  path = signoffs.written_path(signoff.key.path)
  printable("lapsed: {path}: {signoff.key.name}: {signoff.reason}") + "\n"
}

pub fn signoff_summary(grades: [Grade], standing: Standing) -> Text {
  var signed = List<Grade>(), open = List<Grade>()
  for at, grade in grades {
    if standing.is_covered[at] { signed.push(grade) } else { open.push(grade) }
  }

  lapsed = standing.lapsed.size.with_commas()
  "signed off: {doubtful_counts(signed)}; open: {doubtful_counts(open)}; lapsed: {lapsed}\n"
}

fn doubtful_counts(grades: [Grade]) -> Text {
  "{count_of(:uncertain, grades)}, {count_of(:hollow, grades)}"
}

fn count_of(grade: Grade, grades: [Grade]) -> Text {
  "{grades.count(given => given == grade).with_commas()} {grade.name}"
}
