// Follows calls into functions whose source was read.
//
// Such a function may be a helper, or it may be the code under test. Its checks count either way.
// Unless it's plainly part of the test, its result is taken to be a real one.
part of tracer

// These keep the time that a test takes within bounds. Past either, a call isn't followed.
const max_call_depth = 16
const max_detours = 5000

data Function {
  scope: Id,
  outline: Frozen<Outline>,
  defaults: Map<Text, Id>,
  decorators: List<Decorator>,
  class: Id?,        // For a method, the scope of its class.
  is_in_test: Bool,  // It's defined inside code that's part of the test.
}

fn Tracer.make_function(edit self, node: Node) -> Id {
  var defaults = Map<Text, Id>()
  for parameter in node.all(:parameter) {
    if parameter.find(:subject) is some(value) { defaults[parameter.text] = @evaluate(value) }
  }

  function = Function {
    scope: @closure_scope(),
    class: if @stack.frame.is_class { some(@stack.frame.scope) } else { @stack.frame.class },
    decorators: @evaluate_decorators(node),
    outline: Frozen.of(Outline.new(node)),
    defaults,
    is_in_test: @stack.frame.is_in_test,
  }

  @add(Thing { shape: :function(function), node, trace: unknown(node) })
}

// Counts a call or a loop's pass, and returns false if there have been too many.
fn Tracer.take_detour(edit self) -> Bool {
  @detours += 1
  @detours <= max_detours
}

fn Tracer.can_follow(edit self, function: Id) -> Bool {
  is_recursive = @stack.calls.any(
    active => active.function == function or @is_same_definition(active.function, function)
  )
  not is_recursive and @stack.calls.size < max_call_depth and @take_detour()
}

fn Tracer.call_function(edit self, callee: Id, function: Function, call: Call) -> Id {
  definition = copy @things[callee].node
  is_deferred = definition.kind is :async_function_def and not call.is_awaited
  if is_deferred and call.use is :effect {
    @report_unreached([definition], "the call {@locate(call.node)} is never awaited")
    return @make(:scalar, call.node)
  }

  if function.decorators.any(decorator => decorator.mark is some(:context_manager)) {
    return @make_manager(callee, call)
  }

  if function.outline.is_generator or not @can_follow(callee) { return @call_unseen(callee, call) }

  if not is_deferred { return @follow_call(callee, function, call) }

  // A coroutine runs at some later time, when anything may have happened.
  for id in [callee] + call.arguments() { @touch(id, unknown(call.node)) }
  result = @follow_deferred(call.node, tracer => tracer.follow_call(callee, function, call))
  trace = unknown(call.node).or(@trace_of(result))
  @add(Thing { shape: :opaque, node: trace.source, trace, holds: [callee], nature: :coroutine })
}

fn Tracer.follow_call(edit self, callee: Id, function: Function, call: Call) -> Id {
  definition = copy @things[callee].node
  var patched_call = call
  @start_decorating_patches(function.decorators, edit patched_call)

  // Nobody wants a helper's result if all that it does is to check.
  only_checks = call.use is :effect and function.outline.only_checks(definition.text)
  finding_count = @evidence.count
  is_given_self = call.arguments().any(id => @things[id].shape is :instance)
  result = if function.is_in_test or only_checks or is_given_self {
    @follow(callee, function, patched_call, true)
  } else {
    @follow_as_real(callee, function, patched_call)
  }

  @stop_decorating_patches(function.decorators)

  if only_checks and @evidence.count == finding_count {
    @record(call.node, :no_check, "{quoted(definition)} {@locate(definition)} makes no check")
  }

  result
}

fn Tracer.follow_as_real(edit self, callee: Id, function: Function, call: Call) -> Id {
  node = call.node
  @act(real(node))
  @note_run(real(node))
  was_live = @is_live
  (obstacles, selection) = (@state.obstacles, @state.selection)
  first = @things.size
  result = @follow(callee, function, call, false)
  @is_live = was_live  // Real code that raises now may not once it's changed.
  @state.obstacles = obstacles
  @state.selection = selection
  @as_real(call, callee, result, first)
}

// Returns what a call that may be of real code gives, in place of the value that following it gave.
// The things from `first` on were made during the call.
fn Tracer.as_real(edit self, call: Call, callee: Id, result: Id, first: Id) -> Id {
  node = call.node
  thing = copy @things[result]

  // A function that only returns a constant may as well be a table of expected values.
  is_given = call.arguments().is_empty() and thing.shape is :literal(_)
  inner = @trace_of(result)
  is_answer = inner.origin is :scripted or inner.is_relayed()
  is_doubtful = is_given or thing.shape is :self_comparison or is_answer
  for id in call.arguments() { @touch(id, real(node)) }

  @act(real(node))

  // Real code doesn't make mocks, so this is a helper that does.
  if @is_mock(result) and result >= first { return result }
  if thing.shape is :display(Display { kind: :tuple, items, .. })
      and items.any(id => @is_mock(id)) {
    var parts = List<Id>()
    for id in items {
      is_new_mock = @is_mock(id) and id >= first
      part = if is_new_mock { id } else { @derive_opaque(node, real(node), [id], none) }
      @share_gifts(id, part)
      parts.push(part)
    }

    return @make_display(thing.node, Display { kind: :tuple, items: parts })
  }

  @touch(result, real(node))
  trace = if is_doubtful { inner.blurred(node) } else { real(node) }
  outcome = Thing { shape: :opaque, node, trace, may_check: @things[result].may_check }
  id = @call_result(outcome, "call {call.named.keys()}", [callee] + call.arguments())
  @share_gifts(result, id)
  @give_arguments(callee, call, id)
  id
}

// A call that's being followed.
data Active { function: Id, site: Place }

// Follows a function's body, and returns what it does.
fn Tracer.follow(edit self, callee: Id, function: Function, call: Call, is_in_test: Bool) -> Id {
  definition = copy @things[callee].node
  scope = @make(:scope(function.scope), definition)
  raises_to_check = is_in_test or function.outline.raises_to_check(definition.text)
  outer = replace(edit @stack.frame, Frame {
    scope,
    class: function.class,
    use: call.use,
    is_in_test,
    raises_to_check,
  })

  steering = @stack.steering
  @stack.calls.push(Active { function: callee, site: call.node.place })
  @progress.followed.add(definition.place)

  @bind_parameters(definition, function, call)
  if definition.kind is :lambda {
    @give_back(definition, @evaluate(definition.child(:body), call.use))
  } else {
    @run_block(definition.all(:body))
    if @is_live {
      @give_back(definition, @make(:literal(:nothing), definition))
    }
  }

  _ = @stack.calls.pop()
  @stack.steering = steering
  var inner = replace(edit @stack.frame, outer)
  @resume(inner.returned.take())
  if not function.outline.has_closures { @forget(scope) }
  inner.result else @make(:scalar, call.node)
}

fn Tracer.give_back(edit self, node: Node, value: Id) {
  if not @is_live { return }
  @stack.frame.result = if copy @stack.frame.result is some(earlier) {
    @either_way(
      node,
      (value, @state.obstacles),
      (earlier, @stack.frame.returned?.obstacles else []),
    )
  } else {
    value
  }

  @stack.frame.returned = @meet(node, @stack.frame.returned.take(), @here())
  @stack.frame.return_count += 1
  @stop("of the return {@locate(node)}")
}

// Drops the variables of a call that has ended.
fn Tracer.forget(edit self, scope: Id) {
  @state.slots.retain((slot, _) => slot.0 != scope)
  @state.versions.retain((slot, _) => slot.0 != scope)
  for edit guard in @blocks.guards { guard.writes.retain(((slot, _)) => slot.0 != scope) }
}

fn Tracer.bind_parameters(edit self, definition: Node, function: Function, call: Call) {
  parameters = definition.all(:parameter)
  for at, passed in call.passed_to(parameters) {
    parameter = parameters[at]
    name = parameter.text.trim_chars("*")
    value = match passed {
      :single(given) => given else @missing_argument(parameter, function.defaults.get(name), call)
      :rest(items) => @gather(parameter, Display { kind: :tuple, items }, call)
      :keywords(named) => @gather(parameter, @keyword_display(parameter, named), call)
    }

    @bind(name, value)
  }
}

// Returns the value of `*args` or `**kwargs`.
fn Tracer.gather(edit self, parameter: Node, take display: Display, call: Call) -> Id {
  if not call.spread.is_empty() { return @derive(parameter, display.parts() + call.spread) }
  @make_implied(parameter, display)
}

fn Tracer.missing_argument(edit self, parameter: Node, default_value: Id?, call: Call) -> Id {
  if call.spread.is_empty() { return default_value else @make_opaque(unknown(parameter)) }
  @derive(parameter, call.spread + if default_value is some(id) { [id] } else { [] })
}

fn Tracer.evaluate_await(edit self, node: Node, use: Use) -> Id {
  subject = node.child(:subject)
  if subject.kind is :call { return @evaluate_call(subject, use, is_awaited: true) }
  @next_item(node, @evaluate(subject))
}

// Notes that code which isn't followed may call a function at any time. Returns whether that might
// make a check.
fn Tracer.release_function(edit self, function: Function, by: Trace) -> Bool {
  var may_check = function.outline.has_check or (function.is_in_test and function.outline.has_raise)
  if function.outline.mentions.any(
    name => known.is_script(name) or name is "setattr" | "configure_mock"
  ) {
    @stand_ins.may_be_rescripted = true
  }

  var uses_self = @is_test_method(function)
  for name in function.outline.free_names {
    scope = @scope_of(name, function.scope)
    slot: Slot = (scope else function.scope, name)
    if function.is_in_test { @real_code.watched[slot] = by }
    if function.outline.outer_names.has(name) { @escapes.volatile[slot] = by }
    id = @get(slot.0, name) else continue
    if @things[id].shape is :instance {
      uses_self = true
      continue
    }

    @touch(id, by)
    if @things[id].may_check { may_check = true }
  }

  if uses_self and @release_members(function.outline.mentions, by) { may_check = true }

  for id in function.defaults.values() { @touch(id, by) }
  may_check
}

// Gives values to code that isn't followed, and returns whether any of them might make a check.
fn Tracer.hand_over(edit self, node: Node, values: [Id], by: Trace) -> Bool {
  if by.via_library { @lend(values) }
  for id in values { @touch(id, by) }
  checker = values.first_where(id => @things[id].may_check) else return false
  @doubt(
    node,
    "{@describe(unknown(@things[checker].node))} may make a check, in code that can't be followed",
  )
  true
}

// Reports the checks in functions that the test defines and never uses.
fn Tracer.note_unused_functions(edit self, first: Id) {
  for id in first..@things.size {
    thing = copy @things[id]
    :function(function) = thing.shape else continue
    if function.is_in_test
        and thing.touched is none
        and not @progress.followed.has(thing.node.place) {
      @report_unreached([thing.node], "{quoted(thing.node)} is never called")
    }
  }
}
