// Follows calls.
part of tracer

fn Tracer.evaluate_call(edit self, node: Node, use: Use) -> Id {
  callee = @evaluate(node.child(:callee))
  arguments = @evaluate_all(node.all(:argument))
  @call_unseen(node, callee, arguments, use)
}

// Calls code that isn't followed. It may keep its arguments, and change them at any time.
fn Tracer.call_unseen(edit self, node: Node, callee: Id, arguments: [Id], use: Use) -> Id {
  is_real = @trace_of(callee).origin is :real
  given = @trace_of_all(arguments, node)
  name = node.last_name()
  if names.is_assertion(name) and given.origin is :real {
    @record(node, :real_result, "{quoted(node)} is given a real result, from {@describe(given)}")
  } else if not is_real {
    @doubt(node, "{quoted(node)} couldn't be traced, and may make a check")
  } else if names.is_assertion(name) or (use is :effect and names.sounds_like_check(name)) {
    @doubt(node, "{quoted(node)} may make a check, going by its name")
  }

  trace = if is_real { real(node) } else { unknown(node).or(given) }
  if is_real and @first_real_call is none { @first_real_call = node }
  for argument in arguments { @touch(argument, trace) }
  @call_result(Thing { shape: :opaque, node, trace }, "call", [callee] + arguments)
}
