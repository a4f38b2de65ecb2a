// Gives each test in a file its grade.
import ./discovery { Test }
import ./grading { Finding, Grade }
import ./project { Project }
import ./roster { Roster }
import ./syntax { Place }
import ./trace/tracer { Elsewhere, Tracer }

pub type Graded {
  pub readonly name: Text,
  pub readonly place: Place,
  pub readonly grade: Grade,
  pub readonly findings: List<Finding>,
}
  // Every grade follows from its evidence, and at least one line of that has the same grade.
  claim @grade == grading.grade(@findings)
  claim any finding in @findings { finding.grade() == @grade }

pub fn grade_project(project: Frozen<Project>) -> List<Graded> {
  // All that's listed, counted or signed off comes from here.
  claim every graded in result { is_included(project, graded.place) }

  roster = Frozen.of(Roster.new(project))
  var tests = List<Graded>()
  for file in 0..project.files.size { tests.append(grade_file(project, roster, file)) }
  tests
}

fn grade_file(project: Frozen<Project>, roster: Frozen<Roster>, file: Size) -> List<Graded> {
  claim every graded in result { is_included(project, graded.place) }

  tests = discovery.find_tests(project.files[file].tree.root)
    .filter(found => not project.files[found.function.place.file].is_excluded)
    .filter(found => roster.lists(found, project.files[file].is_test_file))
    .map(found => allowing_for_imports(project, found))

  if tests.is_empty() { return [] }
  loaded = Tracer.new(project, roster, file)
  var elsewhere = Elsewhere()
  grade_all(tests, found => loaded.examine(found, edit elsewhere))
}

spec fn is_included(project: Project, heading: Place) -> Bool {
  heading.file < project.files.size and not project.files[heading.file].is_excluded
}

// A later `import *` takes a test's name, or its class's, unless the module keeps that to itself.
fn allowing_for_imports(project: Project, take found: Test) -> Test {
  claim result.function.place == old found.function.place

  if found.presence is not :present { return found }
  by = project.later_star_import(found.function.place, found.name.cut('.').0) else return found
  Test { ..found, presence: :rebound(by) }
}

fn grade_all(tests: [Test], examine: fn(Test) -> List<Finding>) -> List<Graded> {
  // Each test has exactly one grade, which follows from the evidence that's shown with it.
  claim result.size == tests.size
  claim every at, graded in result {
    graded.name == tests[at].name
      and graded.place == tests[at].function.place
      and graded.grade == grading.grade(graded.findings)
  }

  claim every at, graded in result {
    if tests[at].presence is :hidden(_) { graded.grade is :hollow }
  }

  var all_graded = List<Graded>()
  for found in tests {
    findings = allowing_for_presence(found, examine(found))
    grade = grading.grade(findings)
    all_graded.push(Graded { name: found.name, place: found.function.place, grade, findings })
  }

  all_graded
}

fn allowing_for_presence(subject: Test, take findings: List<Finding>) -> List<Finding> {
  claim result.size > 0
  claim if subject.presence is :hidden(_) { grading.grade(result) is :hollow }
  claim if subject.presence is :rebound(_) | :nested(_) { grading.grade(result) is :uncertain }
  claim if subject.presence is :present { grading.grade(result) == grading.grade(old findings) }

  match subject.presence {
    :present if findings.is_empty() =>
      grading.held_back([], :unsure, subject.function.place, "nothing was found out about the test")
    :present => findings
    :hidden(by) => grading.held_back(
      findings,
      :unreachable,
      by.place,
      "this takes the same name, so the earlier test never runs",
    )
    :rebound(by) => grading.held_back(
      findings,
      :unsure,
      by.place,
      "this takes the test's name, but the test may live on in another form",
    )
    :nested(by) => grading.held_back(
      findings,
      :unsure,
      by.place,
      "the test's class is made inside this function, and may never be run",
    )
  }
}
