// Follows `with` blocks, including those that expect an exception.
part of tracer

// Something like `pytest.raises(ValueError)`.
data Expectation {
  classes: List<Text>,  // It's empty if a warning or a log record is expected.
  pattern: Id?,
  failure: Text,  // What it raises if it's disappointed.
}

// Follows a `with` block, from the first of these items on.
fn Tracer.run_with(edit self, node: Node, items: [Node]) {
  [item, ..] = items else return @run_block(node.all(:body))
  context = @evaluate(item.child(:subject), :context)
  thing = copy @things[context]
  match thing.shape {
    :expectation(expectation) => {
      info = @derive(thing.node, [])
      @open_expectation(thing.node, expectation)
      @run_entered(node, items, info)
      @touch(info, @close_expectation(thing.node, expectation))
    }
    :suppressor(handled) => {
      @open_guard([Clause { node: thing.node, handled }])
      @run_entered(node, items, context)
      guard = @close_guard()
      @carry_on(node, guard, guard.activity else constant(node))
    }
    :manager(function, call) => @run_with_manager(node, items, context, function, call)
    :patcher(patcher) => {
      stand_in = @start_patch(patcher)
      @run_entered(node, items, stand_in)
      @stop_patch(patcher)

      // If real code hasn't found it by now, it won't.
      if @stand_ins.planted.find(stand_in) is some(at) { _ = @stand_ins.planted.remove(at) }
    }
    :subtest => {
      @open_guard([])
      @blocks.guards[@blocks.guards.size - 1].reports_failures = true
      finding_count = @evidence.count
      @run_entered(node, items, context)
      guard = @close_guard()
      if guard.raised is not none {
        @carry_on(node, guard, constant(node))
      } else if @evidence.count != finding_count {
        failed = @interrupted(node, guard, constant(node))
        @meet_here(node, obstructed(failed, "the subtest {@locate(node)} would have to fail first"))
      }
    }
    else => @run_with_unseen(node, items, context)
  }
}

fn Tracer.run_entered(edit self, node: Node, items: [Node], value: Id) {
  if items[0].find(:target) is some(target) { @assign(target, value) }
  @run_with(node, items[1..])
}

// A call of a function that's decorated with `contextmanager`.
fn Tracer.make_manager(edit self, callee: Id, call: Call) -> Id {
  holds = [callee] + call.arguments()
  @add(Thing { shape: :manager(callee, call), node: call.node, trace: unknown(call.node), holds })
}

// The manager may be the code under test, so what it gives and is given counts as real.
fn Tracer.run_with_manager(edit self, node: Node, items: [Node], context: Id, id: Id, call: Call) {
  thing = copy @things[id]
  :function(function) = thing.shape else panic("a manager is a function")
  if not @can_follow(id) {
    _ = @hand_over(call.node, [context], real(call.node))
    return @run_with_unseen(node, items, context)
  }

  @act(real(call.node))
  @note_run(real(call.node))
  first = @things.size
  yielded = @follow_to_yield(id, function, call)
  @open_guard(yielded.clauses)
  @run_entered(node, items, @as_real(call, id, yielded.value, first))
  guard = @close_guard()
  @touch(context, real(call.node))
  @note_run(real(call.node))
  @recent = Recent {}
  if not yielded.clauses.is_empty() { @carry_on(node, guard, real(call.node)) }
}

// Unless there's a sign that it won't, such a context is trusted to let a failed assertion out. It
// may stop other exceptions.
fn Tracer.run_with_unseen(edit self, node: Node, items: [Node], context: Id) {
  source = items[0].child(:subject)
  value = if @things[context].shape is :mock {
    @enter_mock(source, context)
  } else {
    @next_item(source, context)
  }

  @share_gifts(context, value)
  if @holds_check(context) {
    @record(source, :unknown, "{quoted(source)} may expect an exception", exceptions.untraced)
  }

  var clauses = @possible_clauses(source, context)
  if @exit_may_swallow(context) {
    clauses.push(Clause { node: source, handled: ["BaseException"], outcome: :unsure })
  }

  @open_guard(clauses)
  @blocks.guards[@blocks.guards.size - 1].is_unseen = true
  maybe_patched = @stand_ins.maybe_patched
  @run_entered(node, items, value)
  if is_monkeypatch(source) { @stand_ins.maybe_patched = maybe_patched }
  guard = @close_guard()
  _ = @next_item(source, context)  // Leaving it runs code too.
  if guard.activity is not none or guard.raised is not none {
    @carry_on(node, guard, unknown(source))
  }
}

// Whether a context's `__exit__` was read or scripted, and may return something true.
fn Tracer.exit_may_swallow(self, context: Id) -> Bool {
  ["__exit__", "__aexit__"].any(name => {
    if @things[context].shape is :mock {
      return @get(context, name) is some(exit)
        and @get(exit, "return_value") is some(answer)
        and @truth(answer) != some(false)
    }

    @stand_ins.made_by.get(context) is some(class)
      and @things[class].shape is :class(_)
      and @find_member(@lineage(class), name) is some(exit)
      and has_node(@things[exit].node.all(:body), may_return_true)
  })
}

fn may_return_true(statement: Node) -> Bool {
  statement.kind is :return_statement
    and statement.find(:subject) is some(value)
    and value.kind is not :none_literal
    and value.text != "False"
}

// Whether a value may be something like an expectation, or have one in it.
fn Tracer.holds_check(self, value: Id) -> Bool {
  @parts_of([value], enters_mocks: false).any(id => @things[id].may_check)
}

// Returns a clause for each `suppress` that a context may turn out to be.
fn Tracer.possible_clauses(self, node: Node, context: Id) -> List<Clause> {
  @suppressors_in([context]).map(id => {
    :suppressor(handled) = @things[id].shape else panic("only suppressors were kept")
    Clause { node, handled, outcome: :unsure }
  })
}

fn Tracer.suppressors_in(self, values: [Id]) -> List<Id> {
  @parts_of(values, enters_mocks: false).filter(id => @things[id].shape is :suppressor(_))
}

// An ExitStack is a context that isn't followed, and goes on to act as any that it's given. A
// TestCase can be given one too.
fn Tracer.add_to_exit_stack(edit self, node: Node, context: Id) {
  if copy @things[context].shape is :patcher(patcher) {
    @stand_ins.maybe_patched.extend(patcher.names)
    @put_entries(patcher)
  }

  clauses = @possible_clauses(node, context)
  for edit guard in @blocks.guards {
    if guard.is_unseen { guard.clauses.extend(clauses) }
  }
}

// Goes on after a block whose exceptions are stopped.
fn Tracer.carry_on(edit self, node: Node, guard: Guard, cause: Trace) {
  // If the block may have jumped elsewhere, an exception can be what leads on from it.
  fork = Fork { ..@fork(), jump_count: guard.jump_count }
  has_ended = not @is_live
  @stack.steering = @steering_at(node).or(cause)
  var way = @interrupted(node, guard, cause)
  if guard.activity is none and guard.raised is none {
    way = obstructed(way, "nothing seems to raise in the block {@locate(node)}")
  }

  @meet_here(node, way)
  if not has_ended { @close(fork) }
}

// Follows a call such as `pytest.raises(E)`, or `assertRaises(E, f, x)`, which calls `f` itself.
fn Tracer.call_expectation(edit self, call: Call, is_exception: Bool, failure: Str) -> Id {
  node = call.node
  takes_pattern =
    node.last_name().lower_ascii().contains("regex") or node.last_name().ends_with("Message")
  expected = call.positional.first() else call.named.get("expected_exception")
  classes: List<Text> = if not is_exception {
    []
  } else if expected is some(id) {
    @exception_classes(id)
  } else {
    [exceptions.untraced]
  }

  expectation = Expectation {
    classes,
    pattern: if takes_pattern { call.arguments().get(1) } else { call.named.get("match") },
    failure,
  }

  at = if takes_pattern { 2 } else if node.last_name() == "deprecated_call" { 0 } else { 1 }
  callee = call.positional.get(at) else call.spread.first()
  if callee is none or node.last_name().ends_with("Logs") {
    if call.use is :effect {
      @record(node, :no_check, "{quoted(node)} does nothing outside a `with` statement")
    }

    return @add(Thing {
      shape: :expectation(expectation),
      node,
      trace: constant(node),
      may_check: true,
    })
  }

  function = callee else panic("tested above")
  @open_expectation(node, expectation)
  rest = call.positional.last_items(max(call.positional.size - at - 1, 0))
  inner = node.all(:argument).get(at) else node
  _ = @call(function, Call { ..call, node: inner, use: :value, positional: copy rest })
  @make_opaque(@close_expectation(node, expectation))
}

fn Tracer.open_expectation(edit self, node: Node, expectation: Expectation) {
  @open_guard([Clause { node, handled: expectation.classes }])
}

// Judges an expectation, and returns the origin of what was raised.
fn Tracer.close_expectation(edit self, node: Node, expectation: Expectation) -> Trace {
  guard = @close_guard()
  cause = guard.activity else constant(node)

  // The library may be passing on what the test's own coroutine raised.
  staged = if @is_live and not cause.via_library { none } else { guard.raised }
  fails_by_itself = @is_live
    and guard.own_failure is some(failure)
    and expectation.is_met_by(failure.class)
    and @state.obstacles.has(failure.obstacle)
  @carry_on(node, guard, cause)

  if fails_by_itself {
    @record(
      node,
      :unknown,
      "the test's own failure meets this, even if real code raises nothing",
      expectation.failure,
    )
  } else if staged is some(raised) and expectation.is_met_by(raised.class) {
    is_message_fixed = if expectation.pattern is some(pattern) {
      @trace_of(pattern).or(raised.contents).is_fixed()
    } else {
      true
    }

    if cause.is_fixed() and is_message_fixed {
      (basis, who) = if raised.trace.origin is :scripted {
        (Basis.mock_script, "a mock was told to raise")
      } else {
        (Basis.constant, "the test raises itself")
      }

      @record(
        node,
        basis,
        "expects an exception that {who} {@locate(raised.trace.source)}",
        expectation.failure,
      )
      return raised.contents
    }

    @record(
      node,
      :unknown,
      "expects an exception that's raised {@locate(raised.trace.source)} even if real code raises none",
      expectation.failure,
    )
  } else if cause.origin is :real {
    what = if expectation.classes.is_empty() {
      "a warning or a log record, or none,"
    } else {
      "an exception"
    }

    @record(
      node,
      :expected_exception,
      "expects {what} from real code, such as {@describe(cause)}",
      expectation.failure,
    )
  } else {
    @record(node, :unknown, "what it expects couldn't be traced to real code", expectation.failure)
  }

  unknown(node).or(cause)
}

// Whether raising this class is sure to satisfy it, with no real code involved.
fn Expectation.is_met_by(self, class: Str) -> Bool {
  @classes.any(handled => exceptions.catches(handled, class) is :swallowed)
    and (@pattern is none or known.is_builtin_exception(class))
}
