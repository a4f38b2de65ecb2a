// Follows generator expressions and coroutines, which run some time after they're made, or never.
part of tracer

// Follows such code where it's made, as a way that may be taken.
fn Tracer.follow_deferred(edit self, node: Node, body: fn(edit Tracer) -> Id) -> Id {
  not_run = @here()
  finding_count = @evidence.count
  steering = replace(edit @stack.steering, unknown(node).or(@steering_at(node)))
  @obstruct("what's made {@locate(node)} isn't run there")
  value = body(edit self)
  @meet_here(node, not_run)
  @stack.steering = steering

  // By the time that it runs, the variables and the handlers around it may be different.
  if @evidence.count != finding_count {
    @doubt(node, "this holds a check, which is only made if it's run later")
  }

  value
}

fn Tracer.evaluate_generator(edit self, node: Node) -> Id {
  items = @follow_deferred(node, tracer => tracer.evaluate_comprehension(node))
  @add(Thing {
    shape: :container,
    node,
    trace: unknown(node),
    holds: [items],
    nature: :generator,
    is_from_nothing: @seems_empty(items),
    identity: Identity { echo: @things[items].identity.echo },
  })
}

// Evaluates something whose items are gone through on the spot.
fn Tracer.evaluate_items(edit self, node: Node) -> Id {
  if node.kind is :generator { @evaluate_comprehension(node) } else { @evaluate(node) }
}

// Whether a call runs the coroutine that it's given, as any event loop's method does.
fn Tracer.runs_coroutine(self, call: Node, callee: Id) -> Bool {
  match @things[callee].shape {
    :imported(dotted) if known.meaning(dotted) is some(:plain(:run)) => true
    :imported(_) | :opaque => call.last_name() == "run_until_complete"
    else => false
  }
}

// Whether a call goes through the items of its first argument.
fn Tracer.takes_items(self, callee: Id) -> Bool {
  match @things[callee].shape {
    :imported(dotted) => dotted.strip_prefix("builtins.") is some(name) and known.takes_items(name)
    :member(_, name) => name is "extend" | "join" | "update"
    else => false
  }
}
