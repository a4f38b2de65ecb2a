// Follows calls.
part of tracer

data Call {
  node: Node,
  use: Use = :value,
  is_awaited: Bool = false,
  positional: List<Id> = [],
  named: Map<Text, Id> = Map(),

  // The arguments whose places aren't known, since they come from `*` or `**`, or after one.
  spread: List<Id> = [],
}

fn Call.arguments(self) -> List<Id> { @positional + @named.values() + @spread }

fn Call.argument(self, position: Size, name: Str) -> Id? {
  @positional.get(position) else @named.get(name)
}

fn Call.bound_to(self, instance: Id) -> Call {
  Call { ..self, positional: [instance] + @positional }
}

// What a call has for one parameter.
type Passed = single(Id?) | rest(List<Id>) | keywords(Map<Text, Id>)

// Matches the arguments to these parameters, as Python does. It leaves out those that are spread.
fn Call.passed_to(self, parameters: [Node]) -> List<Passed> {
  var positional = @positional.reversed(), named = copy @named
  parameters.map(parameter => if parameter.text.starts_with("**") {
    Passed.keywords(named)
  } else if parameter.text.starts_with("*") {
    Passed.rest(replace(edit positional, []).reversed())
  } else {
    Passed.single(positional.pop() else named.swap_remove(parameter.text))
  })
}

fn Tracer.evaluate_call(edit self, node: Node, use: Use, is_awaited: Bool = false) -> Id {
  callee = @evaluate(node.child(:callee), :path)
  awaited = if @runs_coroutine(node, callee) { awaited_argument(node) } else { none }
  call = @evaluate_arguments(node, use, awaited, @takes_items(callee))
  if @progress.is_loading { @note_list_call(callee, call) }
  result = @call(callee, Call { ..call, is_awaited })

  // A plain function may have returned the coroutine that's awaited.
  if is_awaited and @things[result].is_deferred() { @next_item(node, result) } else { result }
}

// `awaited` is the first argument's value, if it's a coroutine that the call will run.
fn Tracer.evaluate_arguments(
  edit self,
  node: Node,
  use: Use,
  awaited: Node? = none,
  takes_items: Bool = false,
) -> Call {
  var call = Call { node, use }
  for at, argument in node.all(:argument) {
    value = if at == 0 and awaited is some(coroutine) {
      @evaluate_call(coroutine, use, is_awaited: true)
    } else if argument.kind is :starred {
      @evaluate_items(argument.child(:subject))
    } else if at == 0 and takes_items and argument.kind is :generator {
      @evaluate_items(argument)
    } else {
      @evaluate(value_of(argument))
    }

    match argument.kind {
      :keyword if not argument.text.is_empty() => call.named[argument.text] = value
      :keyword => if @entries_of(value) is some(entries) {
        for name, entry in entries { call.named[name] = entry }
      } else {
        call.spread.push(value)
      }
      _ if not call.spread.is_empty() => call.spread.push(value)
      :starred => if @items_in_order(value) is some(items) {
        call.positional.extend(items)
      } else {
        call.spread.push(value)
      }
      else => call.positional.push(value)
    }
  }

  @note_twins(node, call.arguments())
  call
}

// The first of these that has an answer gives it. What the test has just put into a dict comes
// before what the dict was written with. Both come before the callee's shape, which would take a
// value as a whole, so that one real part made all of it real.
fn Tracer.call(edit self, callee: Id, call: Call) -> Id {
  @read_entries(callee, call) else @call_on_layout(callee, call) else @call_by_shape(callee, call)
}

// A member goes by its owner's shape before its own trace, since a mock's is fixed too.
fn Tracer.call_by_shape(edit self, callee: Id, call: Call) -> Id {
  thing = copy @things[callee]
  match thing.shape {
    :imported(dotted) if thing.trace.is_fixed() and known.meaning(dotted) is some(meaning) =>
      @call_with_echo(callee, dotted, meaning, call)
        else @call_noting_items(callee, dotted, meaning, call)
    :imported(dotted)
      if dotted.strip_prefix("unittest.TestCase.") is some(name)
        and is_test_case_method(name)
        and call.positional is [own, ..]
        and @things[own].shape is :instance =>
          @call_test_case_method(name, Call { ..call, positional: copy call.positional[1..] })
    :function(function) => @call_function(callee, function, call)
    :imported("builtins.super") => @make(:super, call.node)
    :method(instance, function) => @call_method(instance, function, call)
    :mock => @call_mock(callee, call)
    :member(owner, name) if copy @things[owner].shape is :patcher(patcher) =>
      @call_patcher_method(patcher, name, call.node)
    :member(owner, name) if @things[owner].shape is :mock => @call_mock_method(owner, name, call)
    :class(_) if names.is_stand_in(thing.node.text) => @make_fake(callee, call)
    :member(owner, name) if @things[owner].shape is :instance => @call_test_case_method(name, call)
    :member(owner, name) if thing.trace.is_fixed() => @call_member(owner, name, call)
    _ if call.node.last_name() is "setenv" | "setitem" and @is_monkeypatch_method(callee) =>
      @set_entry(callee, call)
    _ if call.node.last_name() == "setattr" and @is_monkeypatch_method(callee) =>
      @replace_for_a_while(callee, call)
    else => @call_on_path(callee, call)
  }
}

// Whether the operands are empty is asked first, since the call may touch them.
fn Tracer.call_noting_items(
  edit self,
  callee: Id,
  dotted: Str,
  meaning: known.Meaning,
  call: Call,
) -> Id {
  is_empty = @gives_nothing(dotted, call)
  value = @noting_emptiness(@call_known(callee, dotted, meaning, call), is_empty)
  @noting_view(value, names.last_part(dotted), call.positional, call)
}

fn Tracer.call_known(edit self, callee: Id, dotted: Str, meaning: known.Meaning, call: Call) -> Id {
  node = call.node
  arguments = call.arguments()
  specs = arguments.filter_map(id => @get(id, Hidden.spec.slot))
  match meaning {
    :measure => @derive_scalar(node, [callee] + arguments + specs, "call")
    :convert
      if node.last_name() == "range"
        and arguments.size == 1
        and @truth(arguments[0]) == some(false) =>
          @make_display(node, Display { kind: :empty_range })
    :convert => @derive_scalar(node, [callee] + arguments + specs)
    :build => @derive(node, [callee] + arguments)
    :plain(_) if dotted == "math.isclose" and @is_given_twins(call) =>
      @add(Thing { shape: :repeat, node, trace: unknown(node) })
    :plain(plain) => @call_plain(callee, plain, call)
    :pass_on => match call.positional[..] {
      [value, ..] => @allowing_for_options(node, value, arguments[1..])
      else => @derive(node, arguments)
    }
    :print => if call.named.has("file") {
      @call_unseen(callee, call)
    } else {
      // Standard output may be one of the things that are patched.
      given = @trace_of_all(arguments, node)
      if not given.is_fixed() { @expose_patches(given) }
      @make(:literal(:nothing), node)
    }
    :decorate if dotted.starts_with("builtins.") => @wrap_function(callee, call)
    :decorate => @add(Thing { shape: :mark(@make_mark(dotted, call)), node, trace: unknown(node) })
    :mock => @call_mock_class(callee, call)
    :patch => {
      patcher = match names.last_part(dotted) {
        "multiple" => @make_multiple_patcher(call)
        "dict" => @make_dict_patcher(callee, call)
        else => @make_patcher(call)
      }

      @add(Thing { shape: :patcher(patcher), node, trace: unknown(node), holds: arguments })
    }
    :start_patch if dotted.ends_with(".dict") => @start_patch(@make_dict_patcher(callee, call))
    :start_patch => @start_patch(@make_patcher(call))
    :set_entry => @set_entry(callee, call)
    :stop_patches => {
      @stop_all_patches()
      @make(:literal(:nothing), node)
    }
    :set_attribute => @call_setattr(callee, call)
    :suppress => @make(:suppressor(arguments.flat_map(id => @exception_classes(id))), node)
    :expect_exception | :expect_warning => {
      is_pytest = dotted.starts_with("pytest.")
      failure = if is_pytest { exceptions.pytest_failure } else { exceptions.assertion_error }
      @call_expectation(call, meaning is :expect_exception, failure)
    }
    :fail_test => {
      @check_not_reached(node, exceptions.pytest_failure)
      @make(:literal(:nothing), node)
    }
    :skip_test => {
      @skip(node)
      @make(:literal(:nothing), node)
    }
    :reflect => {
      @doubt(node, "{quoted(node)} can run code and reach variables in ways that can't be followed")
      @make_opaque(unknown(node))
    }
  }
}

// A fixed value is unknown if real code may decide an option that goes with it, such as a
// tolerance.
fn Tracer.allowing_for_options(edit self, node: Node, value: Id, options: [Id]) -> Id {
  trace = @trace_of(value)
  if not trace.is_fixed() or @trace_of_all(options, node).is_fixed() { return value }
  @make_opaque(trace.blurred(node))
}

fn Tracer.call_setattr(edit self, callee: Id, call: Call) -> Id {
  if call.positional is [owner, key, value] and copy @things[key].shape is :literal(:text(name)) {
    @set_attribute(call.node, owner, name, value)
    return @make(:literal(:nothing), call.node)
  }

  @stand_ins.may_be_rescripted = true
  @call_unseen(callee, call)
}

// Calls a method of a string, a list or the like.
fn Tracer.call_member(edit self, owner: Id, name: Str, call: Call) -> Id {
  arguments = call.arguments()
  if @things[owner].shape is :literal(:text(_)) and known.gives_scalar(name) {
    return @derive_scalar(call.node, [owner] + arguments)
  }

  is_empty = arguments.is_empty() and @seems_empty(owner)
  if not known.only_reads(name) { @change(call.node, owner, arguments) }
  value = @noting_emptiness(@derive(call.node, [owner] + arguments), is_empty)
  @noting_view(value, name, [owner] + arguments, call)
}

// Calls code that isn't followed. It may keep its arguments, and change them at any time.
fn Tracer.call_unseen(edit self, callee: Id, call: Call) -> Id {
  node = call.node
  library = @library_trace(callee, call)
  is_real = library is not none or match @things[callee].shape {
    :imported(_) => @things[callee].trace.origin is not :unknown
    :function(_) => true
    else => @trace_of(callee).origin is :real
  }

  given = @trace_of_all(call.arguments(), node)
  trace = library else if is_real { real(node) } else { @untraced_result(callee, call) }

  // Reading a file doesn't make the object that read it any more real.
  is_reading = library is not none and trace.is_own() and not given.is_own()
  @touch(callee, if is_reading { from_library(node) } else { trace })

  name = node.last_name()
  if name is "enter_context" | "enter_async_context" | "enterContext" | "enterClassContext" {
    for id in call.arguments() { @add_to_exit_stack(node, id) }
  }

  if names.is_assertion(name) and @is_given_twins(call) {
    @record(node, :unknown, "{quoted(node)} seems to be given the same value twice")
  } else if names.is_assertion(name) and given.origin is :real {
    @record(node, :real_result, "{quoted(node)} is given a real result, from {@describe(given)}")
  } else if @why_it_may_check(callee, call, is_real) is some(reason) {
    @record(node, :unknown, "{quoted(node)} may make a check, {reason}", exceptions.any_error)
  }

  if not @is_own_step(callee, call) { @note_run(trace) }
  result = @unseen_result(callee, call, call.arguments(), trace)
  if names.is_class(name) { @stand_ins.made_by[result] = callee }
  if trace.is_own() { @give_arguments(callee, call, result) }
  result
}

// Code that couldn't be traced may be the project's own, and so do more than repeat its arguments.
fn Tracer.untraced_result(self, callee: Id, call: Call) -> Trace {
  trace = @trace_of(callee).blurred(call.node)
  if trace.has_answer { return trace }  // It may as well be a mock.
  for id in @used_arguments(callee, call) {
    given = @trace_of(id)
    if given.origin is :real { return real(given.source) }
  }

  trace
}

// Notes that code which isn't followed has run with the values in `given`, and returns its result.
fn Tracer.unseen_result(edit self, callee: Id, call: Call, given: [Id], trace: Trace) -> Id {
  @act(trace)
  may_check = @hand_over(call.node, given, trace) or @things[callee].may_check
  holds = if trace.via_library { [callee] + given } else { [] }
  thing = Thing { shape: :opaque, node: call.node, trace, holds, may_check }
  @call_result(thing, "call {call.named.keys()}", [callee] + call.arguments())
}

fn Tracer.why_it_may_check(self, callee: Id, call: Call, is_real: Bool) -> Text? {
  name = call.node.last_name()
  if not is_real { return "since it couldn't be traced" }
  if names.is_assertion(name)
      or (call.use is :effect | :context and names.has_word_for_check(call.node.dotted_name())) {
    return "going by its name"
  }

  if @things[callee].may_check { "since it may lead to one that can't be followed" } else { none }
}
