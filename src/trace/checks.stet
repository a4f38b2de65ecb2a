// Judges each check, and words the evidence.
part of tracer

// Records a check that passes if `condition` is true, and otherwise raises `failure`.
fn Tracer.check_that(
  edit self,
  node: Node,
  condition: Id,
  failure: Str = exceptions.assertion_error,
) {
  var truth = @truth(condition)
  if truth == some(false) { return @check_not_reached(node, failure) }
  if truth is none {
    trace = @trace_of(condition)

    // The items that get here may settle it, whatever real code says.
    if not trace.is_fixed() and @decision(condition) == some(true) { truth = true }
    @act(trace)
  }

  (basis, explanation) = @judge(node, condition, truth)
  @record(node, basis, explanation, failure)
}

// Returns what decides a condition that isn't sure to be false, and says so in words.
fn Tracer.judge(self, node: Node, condition: Id, truth: Bool?) -> (Basis, Text) {
  trace = @trace_of(condition)
  if @things[condition].shape is :self_comparison and trace.origin is not :scripted {
    (:itself, "compares a value with itself")
  } else if @things[condition].shape is :repeat {
    (:unknown, "both sides come from the same real code, so this only shows that it's repeatable")
  } else if trace.is_fixed() and truth is none and @is_contingent(node) {
    (
      :unknown,
      "only fixed values are checked, but if they fail, this is a check that real code doesn't lead here",
    )
  } else if trace.origin is :scripted {
    (:mock_script, "only repeats a mock's answer, which was set up {@locate(trace.source)}")
  } else if trace.is_fixed() {
    (:constant, "only constants are checked")
  } else if truth == some(true) {
    (:constant, "the condition is true whatever the values in it are")
  } else if @may_always_be(condition, true) {
    (:unknown, "constants may keep the condition true, whatever else is in it")
  } else if trace.origin is :real {
    (:real_result, "checks a real result, from {@describe(trace)}")
  } else if trace.is_read_back {
    (:unknown, "may only read back what the test put there, in {@describe(trace)}")
  } else if trace.is_relayed() {
    (
      :unknown,
      "may only repeat a mock's answer through the standard library, in {@describe(trace)}",
    )
  } else {
    (:unknown, "checks {@describe(trace)}, which couldn't be traced to real code")
  }
}

// Whether real code may decide if a failure here comes about, or gets out.
fn Tracer.is_contingent(self, node: Node) -> Bool {
  not @steering_at(node).is_fixed()
    or @fate_of(exceptions.assertion_error).0 is :unsure
    or @may_lose_failure()
}

// Records a check that fails whenever it's reached, such as `assert False`.
fn Tracer.check_not_reached(edit self, node: Node, failure: Str) {
  steering = @steering_at(node)

  // Real code that only leads to `if x: fail()` has no more say than it has in `assert not x`.
  is_real = steering.origin is :real and @blocks.unreal_branch_at != some(@real_code.activity)
  cause = match steering.origin {
    :real if is_real => "depends on {@describe(steering)}"
    :real => "depends on a condition that couldn't be traced to real code"
    :unknown => "depends on {@describe(steering)}, and that couldn't be traced"
    else => "doesn't seem to depend on real code"
  }

  basis = if is_real { Basis.real_result } else { :unknown }
  @record(node, basis, "fails if it's reached, which {cause}", failure)
  obstacle = "the check {@locate(node)} always fails"
  for edit guard in @blocks.guards { guard.own_failure = OwnFailure { class: failure, obstacle } }
  @obstruct(obstacle)
}

// Records a check that raises `failure` if it doesn't pass.
fn Tracer.record(
  edit self,
  node: Node,
  basis: Basis,
  explanation: Str,
  failure: Str = exceptions.assertion_error,
) {
  // A check makes its test effective only if it's on an open way, uncaught and on something real.
  claim if grading.grade(@evidence.findings) is :effective
      and grading.grade(old @evidence.findings) is not :effective {
    @is_live
      and @state.obstacles.is_empty()
      and (old @fate_of(failure)).0 is :uncaught
      and basis is :real_result | :expected_exception
  }

  // Such a check does make it effective, unless it's in shared setup.
  claim if @is_live
      and @state.obstacles.is_empty()
      and (old @fate_of(failure)).0 is :uncaught
      and basis is :real_result | :expected_exception
      and not @progress.is_in_shared_code {
    grading.grade(@evidence.findings) is :effective
  }

  // The harm would be to lose a check that may work, wherever it is.
  claim if @is_live
      and (old @fate_of(failure)).0 is not :swallowed
      and basis is :real_result | :expected_exception | :unknown {
    grading.grade(@evidence.findings) is not :hollow
  }

  if not @is_live { return }
  (catching, clause) = @fate_of(failure)
  fate = match (catching, clause) {
    (:swallowed, some(by)) => ", but its failure is swallowed {@locate(by)}"
    (:unsure, some(by)) => ", but its failure may be swallowed {@locate(by)}"
    else => ""
  }

  reach = if @state.obstacles.is_empty() { grading.Reach.reachable } else { :unsure }
  doubt = match @state.obstacles.last() {
    some(reason) if grading.grade_of(:reachable, catching, basis) is :effective =>
      ", but may never be reached, because {reason}"
    else => ""
  }

  @add_finding(node, Check { reach, catching, basis }, explanation + fate + doubt)
}

fn Tracer.add_finding(edit self, node: Node, check: Check, explanation: Str) {
  // The first call is that of the test itself.
  caller = if @progress.is_in_shared_code { none } else { @stack.calls.get(1)?.site }
  var finding = Finding { place: node.place, caller, check, explanation }
  @evidence.count += 1

  // A check in shared setup can fail the test, but may have nothing to do with what it's for.
  if @progress.is_in_shared_code {
    if finding.grade() is :hollow { return }
    if @progress.is_tearing_down { @evidence.teardown_check = node.place }
    finding.check.basis = :unknown
    finding.explanation = "in shared setup or teardown: {explanation}"
  }

  grading.add(edit @evidence.findings, finding)
}

// Records that there may be a working check, which may run at any time and so can't be caught here.
fn Tracer.doubt(edit self, node: Node, explanation: Str) {
  @add_finding(node, Check { reach: :reachable, catching: :uncaught, basis: :unknown }, explanation)
}

fn Tracer.describe(self, trace: Trace) -> Text { "{quoted(trace.source)} {@locate(trace.source)}" }

fn Tracer.locate(self, node: Node) -> Text {
  place = node.place
  if place.file == @file { return "on line {place.line}" }
  "at {@project.files[place.file].name}:{place.line}"
}

// Returns a short form of an expression, for use in a sentence.
fn quoted(node: Node) -> Text {
  match node.kind {
    :identifier | :attribute | :call | :subscript => "`{abridged(node)}`"
    :parameter | :function_def | :async_function_def | :class_def => "`{node.text}`"
    :lambda => "the lambda"
    :import_statement | :import_from => "this import"
    :alias => "`{syntax.alias_names(node).1}`"
    else => "the value"
  }
}

fn abridged(node: Node) -> Text {
  match node.kind {
    :identifier => node.text
    :attribute => "{abridged(node.child(:subject))}.{node.text}"
    :subscript => "{abridged(node.child(:subject))}[...]"
    :call =>
      "{abridged(node.child(:callee))}({if node.find(:argument) is none { "" } else { "..." }})"
    else => "(...)"
  }
}
