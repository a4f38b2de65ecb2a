// Follows calls of Python's standard library.
part of tracer

// Follows a call that adds nothing real, so that its result is as real as what it's given.
fn Tracer.call_plain(edit self, callee: Id, plain: known.Plain, call: Call) -> Id {
  node = call.node
  var operands = call.arguments()
  if plain is :find_loop and call.use is not :effect and @trace_of_all(operands, node).is_fixed() {
    return @add(@imported(node, known.event_loop))
  }

  if plain is :find_loop { return @call_unseen(callee, call) }
  [first, ..] = copy operands else return @derive_scalar(node, [])
  var called = if plain is :iterate and operands.size > 1 { operands } else { call.named.values() }
  var given = constant(node)
  if plain is :get_attribute {
    if call.positional is [_, key, ..] and copy @things[key].shape is :literal(:text(name)) {
      value = @attribute(node, first, name, call.use)
      operands = [value] + operands[2..]
      if operands.size == 1 or (call.use is :path and @trace_of(operands[1]).is_fixed()) {
        return value
      }
    } else {
      given = @trace_within([first], node)
    }
  } else if plain is :run {
    called = operands[1..]
    given = @trace_if_called(called, node)
    is_done = awaited_argument(node) is not none or @things[first].shape is not :opaque
    if is_done and given.is_fixed() { return first }

    // The coroutine was followed when it was made, but it's now that its real code may raise.
    @act(@trace_if_called(copy @things[first].holds, node))
  }

  given = @trace_of_all(operands, node).or(@trace_if_called(called, node)).or(given)
  if not given.is_fixed() {
    if plain is :advance and @things[first].is_iterator() { @use_up(node, first) }
    trace = if given.has_answer { relayed(node) } else { given }
    if plain is :run | :advance { @note_run(trace) }
    return @unseen_result(callee, call, operands, trace)
  }

  for id in called {
    if @things[id].shape is :mock | :member(_, _) { @touch(id, @steering_at(node)) }
  }

  value = @plain_result(node, plain, operands)
  if given.has_answer {
    @things[value].edit_value(thing => thing.trace = thing.trace.or(scripted(given.source)))
  }

  value
}

// Returns the result of such a call, when the test alone decides it.
fn Tracer.plain_result(edit self, node: Node, plain: known.Plain, operands: [Id]) -> Id {
  first = copy @things[operands[0]]
  trace = @trace_of_all(operands, node)
  match plain {
    :compute => @derive_scalar(node, operands)
    :shallow_copy | :deep_copy if @is_scalar(operands[0]) => @derive_scalar(node, operands)
    :shallow_copy if first.shape is :display(_) | :container =>
      @add(Thing { shape: :container, node, trace, holds: first.holds })

    // What's built has new lists and dicts, and shares anything else.
    :parse | :deep_copy => {
      inner = @add(Thing { shape: :container, node, trace })
      shared = @parts_of(operands, enters_mocks: false)
        .filter(id => @things[id].shape is :mock | :member(_, _))
      holds = if plain is :parse { [inner] } else { [inner] + shared }
      @add(Thing { shape: :container, node, trace, holds })
    }
    :iterate => @add(Thing { shape: :container, node, trace, holds: operands, nature: :iterator })
    :advance => {
      sources = if first.is_iterator() { first.holds + operands[1..] } else { copy operands }
      is_scalar = sources.all(id => @is_flat(id)) and operands[1..].all(id => @is_scalar(id))
      @use_up(node, operands[0])
      if is_scalar { return @add(Thing { shape: :scalar, node, trace }) }
      @add(Thing { shape: :container, node, trace, holds: sources })
    }
    else => @derive(node, operands)
  }
}

// Notes that an iterator has moved on, so that what's left in it depends on how the code got here.
fn Tracer.use_up(edit self, node: Node, iterator: Id) {
  steering = @steering_at(node)
  @things[iterator].edit_value(thing => thing.trace = thing.trace.or(steering))
}

// Returns the coroutine of a call such as `asyncio.run(f())`, if it's made on the spot.
fn awaited_argument(call: Node) -> Node? {
  value = value_of(try call.find(:argument))
  if value.kind is :call { value } else { none }
}

// Returns the origin of any other call's result, if it's a call of the standard library.
fn Tracer.library_trace(edit self, callee: Id, call: Call) -> Trace? {
  node = call.node
  owner = @trace_of(callee)
  var access = standard.Access.reads
  match copy @things[callee].shape {
    :imported(dotted) if owner.is_fixed() => access = try standard.access(dotted)
    :imported(dotted) if owner.via_library => access = standard.access(dotted) else {
      // It came by `import *`, and may as well be the project's. It's that if it takes a mock.
      if call.arguments().any(id => @things[id].shape is :mock) { return none }
      standard.Access.runs
    }
    :function(_) => return none
    else => if not owner.via_library { return none }
  }

  if access is :runs { @real_code.has_run_own_code = true }
  given = @trace_if_called(call.arguments(), node)
  if given.is_own() { return real(node) }
  if given.has_answer or owner.has_answer {
    if access is :reads { @real_code.may_have_saved_answer = true }
    return relayed(node)
  }

  may_read = access is :runs
    or given.origin is :unknown
    or (access is :reads and not names.is_class(node.last_name()))
  if may_read and @real_code.has_run_own_code { return real(node) }
  if may_read and @real_code.may_have_saved_answer { relayed(node) } else { from_library(node) }
}

// The library may keep what it's given, as it does a log handler, where real code will find it.
fn Tracer.lend(edit self, values: [Id]) {
  for id in values {
    if @is_answer(id) { continue }
    items = @items_of(id) else []
    lent = if items.any(item => @is_answer(item)) { items } else { [id] }
    @real_code.lent.extend(lent.filter(part => not @is_answer(part)))
  }
}

fn Tracer.is_answer(self, id: Id) -> Bool {
  @things[id].shape is not :mock and @things[id].trace.has_answer
}

// Notes that code has run which may be the project's own.
fn Tracer.note_own_code(edit self, by: Trace) {
  @real_code.has_run_own_code = true
  if not by.is_own() { return }
  lent = if @state.obstacles.is_empty() {
    replace(edit @real_code.lent, [])
  } else {
    copy @real_code.lent
  }

  for id in lent { @touch(id, by) }
}

// Returns the origin of these values, and of what any function or mock among them would return.
fn Tracer.trace_if_called(self, ids: [Id], node: Node) -> Trace {
  var trace = constant(node), pending = ids.reversed(), seen = Set<Id>()
  while pending.pop() is some(id) {
    if not seen.add(id) { continue }
    thing = @things[id]
    match thing.shape {
      :method(_, function) => pending.push(function)
      :function(function) if function.is_in_test or @is_test_method(function) => {
        trace = trace.or(thing.trace)
        pending.extend(@mentioned_by(function))
      }
      :function(_) => trace = trace.or(real(thing.node))
      :mock => {
        trace = trace.or(@trace_of(id))
        pending.extend(["return_value", "side_effect"].filter_map(name => @get(id, name)))
      }
      else => trace = trace.or(@trace_of(id))
    }
  }

  trace
}

// Returns the values that a function names, among its outer variables and the members of `self`.
fn Tracer.mentioned_by(self, function: Function) -> List<Id> {
  var values = function.defaults.values()
  for name in function.outline.mentions {
    if @get(@scope_of(name, function.scope) else function.scope, name) is some(id) {
      values.push(id)
    }

    own = @instance else continue
    if (@get(own.id, name) else @find_member(own.lineage, name)) is some(id) { values.push(id) }
  }

  values
}
