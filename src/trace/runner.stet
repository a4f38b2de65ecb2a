// Takes a test through the steps that unittest or pytest would, in each class that runs it.
// setup.stet has those before and after its body.
part of tracer

// Returns what was found about a test's checks, in the order that they were met.
pub fn Tracer.examine(self, subject: Test, edit elsewhere: Elsewhere) -> List<Finding> {
  node = subject.function
  function = @modules.definitions.get(node.place) else {
    if subject.presence is :nested(_) or @detours > max_detours {
      return grading.held_back([], :unsure, node.place, "its definition couldn't be followed")
    }

    return grading.held_back([], :unreachable, node.place, "this definition is never reached")
  }

  definition = subject.class else return @examine_in(function, none).findings
  class =
    @modules.definitions.get(definition.place) else panic("it's defined along with its methods")
  heirs = @heirs_of(class)
  is_open = heirs.any(id => @roster.is_extended_elsewhere(@things[id].node))
  runners = heirs.filter(id => {
    @runs_test(id, class, node.text)
      and (subject.presence is not :present or @is_sure_to_remain(@things[id].node))
  })

  if runners.is_empty() and not is_open {
    reason = "nothing here shows that a test runner would collect this class"
    return grading.held_back(
      @examine_in(function, class).findings,
      :unsure,
      definition.place,
      reason,
    )
  }

  // A test that several classes inherit is as good as it is in the best of them.
  var best = @examine_in(function, runners.first() else class, is_open).findings
  for runner in runners.last_items(max(runners.size - 1, 0)) {
    if grading.grade(best) is :effective { break }
    findings = @examine_in(function, runner, is_open).findings
    if Int(grading.grade(findings)) > Int(grading.grade(best)) { best = findings }
  }

  if is_open
      and grading.grade(best) is :hollow
      and @teardown_elsewhere(function, class, edit elsewhere) is some(place) {
    check = Check { reach: :reachable, catching: :uncaught, basis: :unknown }
    explanation = "a subclass in another file may check a real result here, in its teardown"
    best.push(Finding { place, caller: none, check, explanation })
  }

  best
}

// Whether a runner runs this test of `class` as part of `heir`.
fn Tracer.runs_test(self, heir: Id, class: Id, name: Str) -> Bool {
  @is_collected(heir)
    and @inherits_unchanged(heir, class, name)
    and (name != discovery.default_test or @roster.runs_default_test(@things[heir].node))
}

// The tracer doesn't follow a base that's real code, even where the roster has read it. So it takes
// any base that it didn't follow for a TestCase.
fn Tracer.is_collected(self, class: Id) -> Bool {
  lineage = @lineage(class)
  signs = Signs {
    has_test_name: has_test_name(@things[class].node),
    may_be_test_case: not @class_of(class).other_bases.is_empty(),
    test_flag: @find_member(lineage, "__test__").map(flag => @truth(flag) != some(false)),
  }

  signs.is_collected(has_init: @find_member(lineage, "__init__") is not none)
}

fn Tracer.is_sure_to_remain(self, class: Node) -> Bool {
  not @test_file.replaced_classes.has(class.place) and not @modules.obstacles.has(class.place)
}

fn Tracer.inherits_unchanged(self, heir: Id, class: Id, name: Str) -> Bool {
  heir == class
    or (@get(@class_of(class).scope, name) is some(own)
      and @find_member(@lineage(heir), name) == some(own))
}

// `is_open` says that the class has subclasses in other files.
fn Tracer.examine_in(self, function: Id, class: Id?, is_open: Bool = false) -> Outcome {
  classes = if class is some(id) { [id] + @class_of(id).ancestors } else { [] }
  var count = 0
  @best_outcome(function, class, is_open, @course_to([function] + classes), edit count)
}

fn Tracer.outcome_on(self, function: Id, class: Id?, is_open: Bool, course: Course) -> Outcome {
  thing = copy @things[function]
  :function(details) = thing.shape else panic("a def makes a function")
  var run = Tracer { ..self, course }
  decorators = run.decorators_of(details, class)
  run.run_test(function, details, class, decorators)
  if is_open
      and run.instance?.is_relied_on == some(true)
      and grading.grade(run.evidence.findings) is :hollow {
    run.doubt(@things[function].node, "a subclass in another file may replace what this test uses")
  }

  var findings = take run.evidence.findings
  if @why_it_may_not_start(function, details, class) is some(reason) {
    findings = grading.held_back(findings, :unsure, thing.node.place, reason)
  }

  // A skip goes last, since nothing else matters then.
  for decorator in decorators.sorted_by(decorator => decorator.mark is some(:skip)) {
    findings = allowing_for(decorator, findings)
  }

  teardown_check = if run.course.is_skipped { none } else { run.evidence.teardown_check }
  Outcome { findings, course: run.course, teardown_check }
}

fn Tracer.why_it_may_not_start(self, id: Id, function: Function, class: Id?) -> Text? {
  node = @things[id].node
  if @modules.obstacles.get(node.place) is some(reason) {
    return "this definition may never be reached, because {reason}"
  }

  if @modules.failures.get(node.place.file) is some(reason) {
    return "its file may never be loaded to the end, because {reason}"
  }

  flags = [id, @stack.frame.scope].filter_map(owner => @get(owner, "__test__"))
  if flags.any(flag => @truth(flag) == some(false)) {
    return "`__test__` is false, so pytest leaves the test out"
  }

  if function.outline.is_generator {
    return "the test is a generator, whose body most runners never start"
  }

  bases = @class_of(try class).other_bases
  is_plain = not bases.is_empty() and bases.all(base => base == "unittest.TestCase")
  if node.kind is :async_function_def and is_plain and not is_wrapped(function.decorators) {
    return "a plain TestCase never awaits an async test"
  }

  none
}

fn Tracer.run_test(edit self, id: Id, function: Function, class: Id?, decorators: [Decorator]) {
  node = copy @things[id].node
  var call = Call { node, use: :effect }
  if class is some(owner) {
    instance = @add(Thing { shape: :instance, node, trace: unknown(node), may_check: true })
    @instance = Instance { id: instance, lineage: @lineage(owner) }
    if not @has_decorator(id, "staticmethod") { call.positional.push(instance) }
  }

  @add_parameters(edit call, decorators)
  @set_up(edit call, decorators)
  @start_decorating_patches(decorators, edit call)

  first = @things.size
  is_set_up = @is_live
  finding_count = @evidence.count
  @real_code.last = none
  _ = @follow(id, function, call, true)
  @is_live = true
  @state.selection = :all
  @note_unused_functions(first)
  if @evidence.count == finding_count { @note_no_checks(node) }
  @progress.is_tearing_down = true
  if is_set_up { @tear_down() }
  if @detours > max_detours {
    @doubt(node, "the test has too many calls and loops to follow them all")
  }
}

fn Tracer.add_parameters(edit self, edit call: Call, decorators: [Decorator]) {
  is_alone = decorators.count(decorator => decorator.mark is some(:parametrize(_))) == 1
  for decorator in decorators {
    some(:parametrize(parameters)) = decorator.mark else continue
    rows = @open_parameters(decorator.node, parameters, is_alone)
    for at, name in parameters.names {
      parameter = if copy @modules.columns.get(decorator.value) is some(columns) {
        @take_column(columns[at], is_alone)
      } else {
        @add(Thing {
          shape: if parameters.trace.is_fixed() { :container } else { :opaque },
          node: decorator.node,
          trace: Trace { ..parameters.trace, varies: true },
          may_check: parameters.may_check,
        })
      }

      call.named[name] = @as_part(parameter, rows, row => row.at(:integer(at)))
    }
  }
}

// What only this table has is as it was written, unless other tables give it to several runs.
fn Tracer.take_column(edit self, column: Column, is_alone: Bool) -> Id {
  if is_alone {
    for id in column.own { @things[id].edit_value(thing => thing.touched = none) }
  }

  column.value
}

fn Tracer.note_no_checks(edit self, function: Node) {
  first = function.child(:body)
  if first.kind is :expression_statement and first.child(:subject).text.contains(">>>") {
    @doubt(first, "the test has no check of its own, but its docstring may be run by doctest")
  } else if copy @real_code.last is some(call) {
    @doubt(
      call,
      "the test has no check of its own, but fails if real code such as {quoted(call)} raises",
    )
  } else {
    @record(function, :no_check, "the test has no check, and no error from real code can fail it")
  }
}
