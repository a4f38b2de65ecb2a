// The rules that turn what was found out about a test's checks into its grade.
import ./syntax { Place }

pub type Grade = hollow | uncertain | effective

// Whether a run of the test can get to a check.
pub type Reach = unreachable | unsure | reachable

// Whether something keeps a check's failure from failing the test.
pub type Catching = uncaught | unsure | swallowed

// What decides whether a check passes.
pub type Basis =
  | real_result
  | expected_exception  // Real code has to raise.
  | unknown             // It couldn't be traced, or may not be a check at all.
  | mock_script
  | itself
  | constant  // It comes out the same whatever real code does.
  | no_check

pub data Check { reach: Reach, catching: Catching, basis: Basis }

// One line of evidence. If the line is in a helper, `caller` is the test's line that led there.
pub data Finding { place: Place, caller: Place?, check: Check, explanation: Text }

pub table grade_of(reach: Reach, catching: Catching, basis: Basis) -> Grade {
  :unreachable | _          | _                                   => :hollow
  _            | :swallowed | _                                   => :hollow
  _            | _          | :mock_script or :itself or :constant or :no_check => :hollow
  :reachable   | :uncaught  | :real_result or :expected_exception => :effective
  _            | _          | _                                   => :uncertain
}

pub fn Finding.grade(self) -> Grade { grade_of(@check.reach, @check.catching, @check.basis) }

spec fn works(check: Check) -> Bool {
  check.reach is :reachable
    and check.catching is :uncaught
    and check.basis is :real_result | :expected_exception
}

spec fn cannot_work(check: Check) -> Bool {
  check.reach is :unreachable
    or check.catching is :swallowed
    or check.basis is :mock_script | :itself | :constant | :no_check
}

// A test is as good as its best check. It takes evidence to call one hollow.
pub fn grade(findings: [Finding]) -> Grade {
  claim (result is :effective) == any finding in findings { works(finding.check) }
  claim (result is :hollow)
    == (findings.size > 0 and every finding in findings { cannot_work(finding.check) })
  claim findings.is_empty() or any finding in findings { finding.grade() == result }

  if findings.any(finding => finding.grade() is :effective) { return :effective }
  if findings.any(finding => finding.grade() is :uncertain) { return :uncertain }
  if findings.is_empty() { :uncertain } else { :hollow }
}

// The harm would be to throw away a test that might protect something.
pub proof fn nothing_cancels_a_check(findings: [Finding], at: Size) {
  require at < findings.size

  spec check = findings[at].check
  claim if check.reach is not :unreachable
      and check.catching is not :swallowed
      and check.basis is :real_result | :expected_exception | :unknown {
    grade(findings) is not :hollow
  }
}

// Adds a finding. A line that's met again, as in a loop, keeps the better of its two findings.
pub fn add(edit findings: List<Finding>, take finding: Finding) {
  claim if works((old finding).check) or (any kept in old findings { works(kept.check) }) {
    any kept in findings { works(kept.check) }
  }

  claim if not cannot_work((old finding).check)
      or (any kept in old findings { not cannot_work(kept.check) }) {
    any kept in findings { not cannot_work(kept.check) }
  }

  // Nor does it make up a check that works.
  claim if grade(findings) is :effective {
    works((old finding).check) or grade(old findings) is :effective
  }

  at = findings.find_last_where(
    kept => kept.place == finding.place and kept.caller == finding.caller
  ) else return findings.push(finding)
  if rank(finding) > rank(findings[at]) { findings[at] = finding }
}

// Among hollow findings, one from a pass that reached the line says more.
fn rank(finding: Finding) -> Int {
  if finding.check.reach is :unreachable { -1 } else { Int(finding.grade()) }
}

// Lowers the findings of a test that doesn't run, or may not, and puts the reason first.
pub fn held_back(findings: [Finding], reach: Reach, place: Place, reason: Str) -> List<Finding> {
  require reach is not :reachable
  claim result.size == findings.size + 1 and result[0].place == place
  claim if reach is :unreachable {
    every finding in result { finding.check.reach is :unreachable }
  }

  claim if reach is :unsure { result.size > 0 and not cannot_work(result[0].check) }
  claim grade(result) == if reach is :unreachable { Grade.hollow } else { :uncertain }

  check = Check { reach, catching: :uncaught, basis: :unknown }
  var lowered: List<Finding> = [Finding { place, caller: none, check, explanation: reason }]
  for finding in findings {
    var changed = finding
    if reach is :unreachable and finding.grade() is not :hollow {
      changed.explanation = "if it ran: {finding.explanation}"
    } else if finding.grade() is :effective {
      changed.explanation = "apart from that: {finding.explanation}"
    }

    if finding.check.reach is not :unreachable { changed.check.reach = reach }
    lowered.push(changed)
  }

  lowered
}
