// Follows mocks: what they're told to answer, and who calls them.
//
// Once real code has a mock, the mock's record of calls and its plain attributes are real results.
// Its scripted answers never are, since real code is trusted not to script it again.
part of tracer

// A call that the test itself made.
data OwnCall {
  call: Call,
  activity: Int,  // RealCode.activity at the time.
  tally: Id,
  is_sure: Bool,  // Nothing but the test decided that it was made.
}

// `stamp` is in a slot of its own, which keeps it only on ways that are sure to have made the
// write.
data Write { activity: Int, stamp: Id }

fn Tracer.note_write(edit self, node: Node, slot: Slot) {
  stamp = @make(:scalar, node)
  @set(slot.0, Hidden.stamp.slot_for(slot.1), stamp)
  @stand_ins.written_at[slot] = Write { activity: @real_code.activity, stamp }
}

// Whether the test has set a slot since real code last ran. It's none if only some ways have.
fn Tracer.is_fresh(self, slot: Slot) -> Bool? {
  write = @stand_ins.written_at.get(slot) else return false
  if write.activity != @real_code.activity { return false }
  if @is_set_every_way(slot) { true } else { none }
}

fn Tracer.is_set_every_way(self, slot: Slot) -> Bool {
  @stand_ins.written_at.get(slot) is some(write)
    and @get(slot.0, Hidden.stamp.slot_for(slot.1)) == some(write.stamp)
}

fn Tracer.make_mock(edit self, node: Node) -> Id {
  @add(Thing { shape: :mock, node, trace: scripted(node) })
}

// Follows `Mock(...)`.
fn Tracer.call_mock_class(edit self, callee: Id, call: Call) -> Id {
  if call.named.get("wraps") is some(id) and @trace_if_called([id], call.node).origin is :real {
    spy = @call_unseen(callee, call)
    @things[spy].edit_value(thing => thing.nature = :spy)
    @configure_path((spy, ""), call)
    return spy
  }

  mock = @make_mock(call.node)
  @configure(mock, call)
  if @things[callee].shape is :imported(dotted) and dotted.ends_with(".PropertyMock") {
    @set(mock, Hidden.property.slot, @make(:scalar, call.node))
  }

  // What's given by position, or by one of these names, isn't followed to where it ends up.
  loose = call.positional.last_items(max(call.positional.size - 1, 0))
    + ["read_data", "wraps"].filter_map(name => call.named.get(name))
  if not loose.all(id => @is_scalar(id)) { @script_unseen(mock, call.node, loose) }
  spec = call.positional.first_items(1) + spec_options.filter_map(name => call.named.get(name))
  if not @trace_of_all(spec, call.node).is_fixed() {
    @set(mock, Hidden.spec.slot, @make_opaque(unknown(call.node)))
  }

  mock
}

// These say what a mock looks like, and not what it answers.
const spec_options: List<Text> = ["name", "spec", "spec_set", "autospec", "create", "instance"]

fn Tracer.is_property(self, id: Id) -> Bool { @get(id, Hidden.property.slot) is not none }

// Notes that these values have gone into a mock's script, in some way that isn't followed.
fn Tracer.script_unseen(edit self, mock: Id, node: Node, values: [Id]) {
  @touch(mock, unknown(node))
  @hold(node, mock, values)
  @set(mock, "side_effect", @make_opaque(unknown(node)))
}

fn Tracer.configure(edit self, mock: Id, call: Call) {
  for key, value in call.named {
    if spec_options.has(key) { continue }

    path = key.split('.').list()
    var owner = mock
    for name in path[..path.size - 1] { owner = @attribute(call.node, owner, name, :path) }
    @set_attribute(call.node, owner, path[path.size - 1], value)
  }

  if not call.spread.is_empty() { @script_unseen(mock, call.node, call.spread) }
}

// Returns what may have used a mock, apart from the test itself.
fn Tracer.user_of(self, mock: Id) -> Trace? {
  by = try @things[mock].touched
  if by.is_fixed() { none } else { by }
}

// The same for what may have called it, or decided whether the test does.
fn Tracer.caller_of(self, mock: Id) -> Trace? {
  var by = @user_of(mock)
  if @get(mock, Hidden.calls.slot) is some(tally) {
    trace = @trace_of(tally)
    if not trace.is_fixed() { by = (by else trace).or(trace) }
  }

  if by is none { none } else { @own_reset(mock) else by }
}

// Returns the test's last call of a mock, unless real code has decided whether it was made.
fn Tracer.own_call(self, mock: Id) -> OwnCall? {
  own = try @stand_ins.own_calls.get(mock)
  tally = try @get(mock, Hidden.calls.slot)
  if tally == own.tally or (own.is_sure and @trace_of(tally).is_fixed()) { own } else { none }
}

fn Tracer.set_on_mock(edit self, node: Node, mock: Id, name: Str, value: Id) {
  // Its operators aren't followed.
  if name.starts_with("__") and not name.ends_with("enter__") { @touch(mock, unknown(node)) }
  if @things[value].trace.origin is :constant and @things[value].shape is not :imported(_) {
    // It's still the test's own constant too, so it isn't an answer until the mock gives it back.
    script = Trace { ..@things[value].trace, origin: :scripted, source: node }
    @things[value].edit_value(thing => thing.trace = script)
  }

  // Real code that has the mock already can't get at the new value until it next runs.
  @add_parts(node, mock, [value])
  if @user_of(mock) is not none { @stand_ins.planted.push(value) }
  @set(mock, name, value)
  if name == "side_effect" {
    @set(mock, Hidden.position.slot, @make(:literal(:integer(0)), node))
  }

  @note_write(node, (mock, name))
}

fn Tracer.mock_attribute(edit self, node: Node, mock: Id, name: Str, use: Use) -> Id {
  if known.is_mock_method(name) { return @make_member(node, mock, name) }
  if name is "await_count" | "await_args" | "await_args_list" and @may_be_awaited_later(mock) {
    return @make_record(node, mock, name, unknown(node))
  }

  if name is "called" | "call_count" | "await_count" {
    return @make_record(node, mock, name, @caller_of(mock))
  }

  if name is "call_args" | "call_args_list" | "mock_calls" | "method_calls" | "await_args"
      | "await_args_list" {
    return @make_record(node, mock, name, @history(mock, node))
  }

  stored = @get(mock, name)
  is_child = stored is none or (stored is some(id) and @things[id].shape is :mock | :function(_))
  is_scripted_child = stored is some(id)
    and ["return_value", "side_effect"].any(part => @stand_ins.written_at.has((id, part)))
  is_script = known.is_script(name) or (is_child and (use is :path or is_scripted_child))
  is_fresh = @is_fresh((mock, name))
  if @user_of(mock) is some(by) and not is_script and is_fresh != some(true) {
    kept = if by.via_library { stored else mock } else { mock }
    trace = by.or(@things[mock].trace).or(@trace_of(kept))
    value = @add(Thing {
      shape: :opaque,
      node,
      trace: if is_fresh is none { trace.blurred(node) } else { trace },
    })

    return @as_reading(value, ".{name}", [mock, stored else mock])
  }

  if stored is some(value) {
    @mark_answer(value, @things[value].trace.source)
    return if is_script { @answer(node, value) } else { value }
  }

  child = @make_mock(node)
  @set_on_mock(node, mock, name, child)
  if copy @user_of(mock) is some(by) { @touch(child, by) }
  if @own_reset(mock) is some(reset) { @note_reset(reset.source, child) }
  _ = @stand_ins.written_at.swap_remove((mock, name))
  child
}

// Whether the only awaits that a mock can have had are of the test's own calls, at some later time.
fn Tracer.may_be_awaited_later(self, mock: Id) -> Bool {
  @stand_ins.unawaited.has(mock) and @user_of(mock) is none
}

// Whether it's a child that a mock made by itself, and so would make on any other way too.
fn Tracer.is_made_on_demand(self, slot: Slot, value: Id) -> Bool {
  @things[slot.0].shape is :mock
    and @things[value].shape is :mock
    and not @stand_ins.written_at.has(slot)
}

// Notes that the test has got a value from a mock, along with any items in it.
fn Tracer.mark_answer(edit self, value: Id, source: Node) {
  thing = copy @things[value]
  if thing.trace.has_answer or thing.is_handed_back { return }
  mark = Trace { ..constant(source), has_answer: true }
  @things[value].edit_value(answer => {
    answer.trace = answer.trace.or(mark)
    answer.is_handed_back = true
  })

  is_laid_out =
    thing.detail.choices is not none or (thing.nature is :proxy and thing.detail.view is not none)
  items = if thing.shape is :display(display) {
    display.parts()
  } else if is_laid_out {
    thing.holds
  } else {
    []
  }

  for id in items { @mark_answer(id, source) }
}

// Real code that was given a scripted list probably didn't change it, but it may have.
fn Tracer.answer(edit self, node: Node, value: Id) -> Id {
  thing = copy @things[value]
  is_shared_data =
    thing.shape is :display(_) | :container and thing.touched is some(by) and not by.is_fixed()
  if not is_shared_data { return value }
  @add(Thing {
    shape: :opaque,
    node,
    trace: scripted(node).blurred(node),
    identity: Identity { reading: value },
  })
}

fn Tracer.make_record(edit self, node: Node, mock: Id, name: Str, by: Trace?) -> Id {
  if by is some(trace) { return @as_reading(@make_opaque(trace), ".{name}", [mock]) }
  @add(Thing { shape: :container, node, trace: @things[mock].trace, holds: [mock] })
}

// Returns what has a say in the calls of a mock and its children, or in their arguments, if
// anything but the test does.
fn Tracer.history(self, mock: Id, node: Node) -> Trace? {
  var trace = constant(node), pending: List<Id> = [mock], seen = Set<Id>()
  while pending.pop() is some(id) {
    if @things[id].shape is not :mock {
      trace = trace.or(@trace_of(id))
    } else if seen.add(id) {
      trace = (@caller_of(id) else trace).or(trace)
      pending.extend(@things[id].holds)
    }
  }

  if trace.is_fixed() { none } else { @own_reset(mock) else trace }
}

// Returns the origin of some part of these mocks, when it isn't known which.
fn Tracer.trace_within(self, mocks: [Id], node: Node) -> Trace {
  trace = @trace_of_all(@parts_of(mocks, enters_mocks: true), node)
  if trace.is_fixed() { trace } else { trace.blurred(node) }
}

fn Tracer.call_mock(edit self, mock: Id, call: Call) -> Id {
  node = call.node
  @recent.readings.clear()
  _ = @real_code.own_steps.reset.swap_remove(mock)
  @hold(node, mock, call.arguments())
  earlier = @get(mock, Hidden.calls.slot).map(id => @trace_of(id))
  tally = @add(Thing { shape: :scalar, node, trace: earlier else constant(node) })
  @set(mock, Hidden.calls.slot, tally)
  if not call.is_awaited and call.use is not :effect { @stand_ins.unawaited.add(mock) }
  is_sure = @steering_at(node).is_fixed()
  @stand_ins.own_calls[mock] = OwnCall { call, activity: @real_code.activity, tally, is_sure }

  if @stand_ins.may_be_rescripted and @user_of(mock) is not none {
    return @make_opaque(scripted(node).blurred(node))
  }

  if @side_effect(mock) is some(effect) { return @run_side_effect(mock, effect, call) }
  @mock_attribute(node, mock, "return_value", :value)
}

fn Tracer.side_effect(self, mock: Id) -> Id? {
  effect = try @get(mock, "side_effect")
  if @things[effect].shape is :literal(:nothing) { none } else { effect }
}

fn Tracer.run_side_effect(edit self, mock: Id, effect: Id, call: Call) -> Id {
  node = call.node
  source = scripted(@things[effect].node)
  class = @exception_class(effect)
  if @is_exception_class(class) {
    if @fate_of(class).0 is not :swallowed { @check_not_reached(node, class) }
    @raise(node, Raised { class, trace: source, contents: source.or(@trace_of(effect)) })
    return @make(:scalar, node)
  }

  if @things[effect].shape is :display(_) | :container {
    @mark_answer(effect, source.source)

    // How far it has got depends on how the code got here.
    steering = @steering_at(node)
    if not steering.is_fixed() { @touch(effect, steering) }
    item = @next_side_effect(node, mock, effect) else return @next_item(node, @answer(node, effect))
    is_raised = @is_exception_class(@exception_class(item))
    return if is_raised { @run_side_effect(mock, item, call) } else { item }
  }

  // Mocks that are each other's side effects would go round for ever.
  if not @take_detour() { return @make_opaque(unknown(node)) }
  result = @call(effect, call)
  @mark_answer(result, source.source)
  if @things[result].trace.origin is :constant {
    @things[result].edit_value(thing => thing.trace = source)
  }

  result
}

// Returns the item that a mock has got to in a list of side effects, if that's sure, and matters.
fn Tracer.next_side_effect(edit self, node: Node, mock: Id, effects: Id) -> Id? {
  :literal(:integer(at)) = copy @things[try @get(mock, Hidden.position.slot)].shape else return none
  @set(mock, Hidden.position.slot, @make(:literal(:integer(at + 1)), node))
  if @things[effects].touched is not none or @user_of(mock) is not none { return none }
  @part_under(node, effects, :integer(at))
}

fn Tracer.is_exception_class(self, class: Str) -> Bool {
  is_handled = @blocks.guards.any(
    guard => guard.clauses.any(clause => clause.handled.any(name => name == class))
  )
  class != exceptions.untraced
    and (is_handled
      or known.is_builtin_exception(class)
      or class.ends_with("Error")
      or class.ends_with("Exception"))
}

fn Tracer.call_mock_method(edit self, mock: Id, name: Str, call: Call) -> Id {
  node = call.node
  @recent.readings.clear()
  if name == "configure_mock" {
    @configure(mock, call)
  } else if name == "attach_mock" {
    if call.argument(0, "mock") is some(child)
        and call.argument(1, "attribute") is some(key)
        and copy @things[key].shape is :literal(:text(attribute)) {
      @set_on_mock(node, mock, attribute, child)
    } else {
      @script_unseen(mock, node, call.arguments())
    }
  } else if name.starts_with("assert_") {
    @check_calls(mock, name, call)
  } else if name == "reset_mock" {
    @stand_ins.own_calls.clear()
    @touch(mock, @steering_at(node))
    @note_reset(node, mock)
  } else {
    if call.use is :effect {
      @record(node, :no_check, "`{name}` isn't an assertion, so the mock just answers it")
    }

    return @make_mock(node)
  }

  @make(:literal(:nothing), node)
}

// Judges an assertion such as `assert_called_with`.
fn Tracer.check_calls(edit self, mock: Id, name: Str, call: Call) {
  node = call.node
  if name.contains("await") and @may_be_awaited_later(mock) {
    return @record(
      node,
      :unknown,
      "the test called this mock, and what awaits that couldn't be traced",
    )
  }

  own = @own_call(mock)
  has_arguments = name.ends_with("_with") or name.contains("_any_") or name.contains("_has_")
  is_repeated = own is some(last) and (not has_arguments or @has_same_arguments(last.call, call))
  is_latest =
    is_repeated and own?.activity == some(@real_code.activity) and not name.contains("_not_")
  by = if has_arguments and not is_repeated { @history(mock, node) } else { @caller_of(mock) }
  trace = if is_repeated {
    by else constant(node)
  } else {
    (by else constant(node)).or(@trace_of_all(call.arguments(), node))
  }

  is_sure_to_pass = if name.contains("_not_") {
    @get(mock, Hidden.calls.slot) is none
  } else {
    is_repeated and not name.contains("_once")
  }

  is_made_every_way = own?.tally == @get(mock, Hidden.calls.slot)
  if not trace.is_fixed() and is_latest and (name.contains("_once") or not is_made_every_way) {
    @record(
      node,
      :unknown,
      "the test made this call itself, though real code could have made another",
    )
  } else if not trace.is_fixed() and not is_latest {
    @act(trace)
    basis = if trace.origin is :real { Basis.real_result } else { :unknown }
    @record(node, basis, "checks how a mock was called, which depends on {@describe(trace)}")
  } else if @is_contingent(node) and not is_sure_to_pass {
    @check_that(node, @make(:scalar, node))
  } else if own is some(last) {
    @record(
      node,
      :mock_script,
      "checks only the call that the test itself made {@locate(last.call.node)}",
    )
  } else {
    @record(node, :mock_script, "no real code has had the chance to call this mock")
  }
}

fn Tracer.has_same_arguments(self, one: Call, other: Call) -> Bool {
  one.spread.is_empty()
    and other.spread.is_empty()
    and one.named.keys() == other.named.keys()
    and @are_same(one.arguments(), other.arguments())
}

// Returns what `with mock as x` gives.
fn Tracer.enter_mock(edit self, node: Node, mock: Id) -> Id {
  name = if @get(mock, "__aenter__") is none { "__enter__" } else { "__aenter__" }
  @call(@mock_attribute(node, mock, name, :path), Call { node })
}
