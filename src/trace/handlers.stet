// Follows `try` and `raise`, and works out whether a check's failure would be swallowed.
part of tracer

// An `except` clause, or something that acts like one.
data Clause {
  node: Node,
  handled: List<Text>,

  // What it does with a failure that it catches. It's `uncaught` if it passes the failure on.
  outcome: Catching = :swallowed,
  may_convert: Bool = false,  // What it passes on may be of another class.
}

// A block that something may interrupt.
data Guard {
  clauses: List<Clause>,
  entry: Way,
  jump_count: Int,          // That of its frame, as it was entered.
  is_unseen: Bool = false,  // It's a context that isn't followed, which may stop an exception.
  has_finally: Bool = false,
  reports_failures: Bool = false,  // It's a subtest, so no handler outside it gets a say.

  // The values that slots have been given inside it, any of which they may have on the way out.
  writes: Set<(Slot, Id)> = Set(),

  // The least fixed code that has run inside it, and so may have raised.
  activity: Trace? = none,

  // The last exception that the test, or a mock, raised inside it.
  raised: Raised? = none,

  // The last check inside it that always fails.
  own_failure: OwnFailure? = none,
}

// `obstacle` stands on the ways that have met the check.
data OwnFailure { class: Text, obstacle: Text }

data Raised {
  class: Text,
  trace: Trace,     // Who decided to raise it.
  contents: Trace,  // Where the exception's class and arguments come from.
}

fn Tracer.open_guard(edit self, take clauses: List<Clause>) {
  @blocks.guards.push(Guard { clauses, entry: @here(), jump_count: @stack.frame.jump_count() })
}

fn Tracer.close_guard(edit self) -> Guard { @blocks.guards.pop() else panic("a guard was opened") }

// Returns the way out of a block that was interrupted at any point. `cause` did the interrupting.
fn Tracer.interrupted(edit self, node: Node, guard: Guard, cause: Trace) -> Way {
  var state = try guard.entry
  steering = replace(edit @stack.steering, @steering_at(node).or(cause))
  for (slot, id) in guard.writes {
    state.slots[slot] = @either_in(node, slot, id, state.slots.get(slot))
  }

  @stack.steering = steering
  state
}

// Notes that code has run which the test doesn't decide, and which may raise.
fn Tracer.act(edit self, by: Trace) {
  if by.is_fixed() { return }
  @real_code.activity += 1
  if not by.via_library and not by.has_answer { @note_own_code(by) }
  @expose_patches(by)
  if @is_live and @fate_of(exceptions.any_error).0 is not :swallowed { @real_code.last = by.source }

  for edit guard in @blocks.guards { guard.activity = by.or(guard.activity else by) }
}

// Returns what becomes of an exception that's raised here, and the clause that's responsible.
fn Tracer.fate_of(self, class: Str) -> (Catching, Node?) {
  var fate: (Catching, Node?) = (:uncaught, none), raised = class
  for guard in reverse @blocks.guards {
    if guard.reports_failures { break }
    for clause in guard.clauses {
      matches = clause.handled.map(handled => exceptions.catches(handled, raised))
      is_sure = matches.has(:swallowed)
      if is_sure and clause.outcome is :swallowed and fate.0 is :uncaught {
        return (:swallowed, clause.node)
      }

      if (is_sure or matches.has(:unsure)) and clause.outcome is not :uncaught {
        fate = (:unsure, clause.node)
      }

      if is_sure {
        if clause.may_convert { raised = exceptions.untraced }
        break
      }
    }
  }

  fate
}

// Whether code that runs on a failure's way out may raise something else in its place, which a
// block further out may then stop.
fn Tracer.may_lose_failure(self) -> Bool {
  outermost = @blocks.guards.find_where(guard => guard.is_unseen or not guard.clauses.is_empty())
    else return false
  @blocks.guards[outermost + 1..].any(guard => {
    guard.has_finally
      or guard.clauses.any(clause => clause.is_sure_to_catch(exceptions.assertion_error))
  })
}

fn Tracer.run_try(edit self, node: Node) {
  if node.find(:finalbody) is none { return @run_handled(node) }
  if node.all(:finalbody).first_where(is_failure) is some(failure) {
    @obstruct("what's raised {@locate(failure)} takes the place of any failure")
  }

  jump_count = @stack.frame.jump_count()
  @open_guard([])
  @blocks.guards[@blocks.guards.size - 1].has_finally = true
  @run_handled(node)
  guard = @close_guard()
  if @is_live
      and @stack.frame.jump_count() == jump_count
      and guard.activity is none
      and guard.raised is none {
    return @run_block(node.all(:finalbody))
  }

  // The `finally` block runs on the ways that raise or jump, as well as the one that carries on.
  ended = @here()
  reason = @stop_reason
  @resume(@interrupted(node, guard, guard.activity else constant(node)))
  @run_block(node.all(:finalbody))
  if @stack.frame.jump_count() != jump_count { @add_to_jumps(node) }
  @resume(ended)
  @stop_reason = reason
  if @is_live and @take_detour() { @run_block(node.all(:finalbody)) }
}

// Lets the jumps that are under way see what a `finally` block has done.
fn Tracer.add_to_jumps(edit self, node: Node) {
  var ways = @stack.frame.innermost_loop
  if ways.broke is not none { ways.broke = @meet(node, ways.broke, @here()) }
  if ways.continued is not none { ways.continued = @meet(node, ways.continued, @here()) }
  @stack.frame.innermost_loop = ways
  if @stack.frame.returned is not none {
    @stack.frame.returned = @meet(node, @stack.frame.returned.take(), @here())
  }
}

fn Tracer.run_handled(edit self, node: Node) {
  handlers = node.all(:handler)
  @open_guard(finally_clauses(node.all(:finalbody)))
  var clauses = List<Clause>()
  for handler in handlers { clauses.push(@clause_for(handler)) }
  fork = @fork()
  @open_guard(clauses)
  @run_block(node.all(:body))
  guard = @close_guard()
  cause = guard.activity else constant(node)
  @stack.steering = @steering_at(node).or(cause)
  @run_block(node.all(:orelse))
  for at, handler in handlers {
    ended = @here()
    @resume(@interrupted(node, guard, cause))
    if not guard.seems_to_reach(at) {
      @obstruct("nothing seems to raise what's handled {@locate(handler)}")
    }

    @run_handler(handler, cause.or(guard.raised?.contents else cause))
    @meet_here(node, ended)
  }

  _ = @close_guard()
  @close(fork)
}

// Whether the block was seen to run something whose exception would go to this one of its clauses.
fn Guard.seems_to_reach(self, at: Size) -> Bool {
  clause = @clauses[at]
  if @activity is none {
    return @raised is some(raised) and clause.is_sure_to_catch(raised.class)
  }

  clause.handled.any(class => not @clauses[..at].any(earlier => earlier.is_sure_to_catch(class)))
}

fn Clause.is_sure_to_catch(self, class: Str) -> Bool {
  @handled.any(handled => exceptions.catches(handled, class) is :swallowed)
}

fn Tracer.run_handler(edit self, handler: Node, cause: Trace) {
  if not handler.text.is_empty() {
    @bind(handler.text, @add(Thing {
      shape: if cause.is_fixed() { :scalar } else { :opaque },
      node: handler,
      trace: cause,
    }))
  }

  outer = replace(edit @stack.frame.handler, handler)
  @run_block(handler.all(:body))
  @stack.frame.handler = outer
}

// A `finally` block that jumps or skips throws away the exception that was on its way.
fn finally_clauses(block: [Node]) -> List<Clause> {
  if not has_node(block, is_way_out) { return [] }
  is_sure = block.any(
    statement => statement.kind is :return_statement | :break_statement | :continue_statement
  )
  [
    Clause {
      node: block[0],
      handled: ["BaseException"],
      outcome: if is_sure { :swallowed } else { :unsure },
    },
  ]
}

fn Tracer.clause_for(edit self, handler: Node) -> Clause {
  handled = match handler.find(:condition) {
    some(classes) => @exception_classes(@evaluate(classes, :path))
    none => ["BaseException"]
  }

  body = handler.all(:body)
  outcome: Catching = match body.find_where(is_failure) {
    some(at) if not has_node(body[..at], is_way_out) => :uncaught
    _ if has_node(body, is_failure) => :unsure
    else => :swallowed
  }

  may_convert = has_node(body, node => is_failure(node) and not passes_on(node, handler))
  Clause { node: handler, handled, outcome, may_convert }
}

// Whether any node in a block fits, outside the functions that the block defines.
fn has_node(block: [Node], fits: fn(Node) -> Bool) -> Bool {
  var is_found = false
  for statement in block {
    syntax.walk(statement, node => {
      if fits(node) { is_found = true }
      not is_found and not node.is_function()
    })
  }

  is_found
}

// Whether a statement fails the test, going only by how it's written.
fn is_failure(statement: Node) -> Bool {
  match statement.kind {
    :raise_statement => not is_way_out(statement)
    :expression_statement =>
      statement.child(:subject).dotted_name() is "fail" | "pytest.fail" | "self.fail"
    :assert_statement => statement.child(:condition).text == "False"
    else => false
  }
}

// The same for one that may leave its block without failing the test.
fn is_way_out(statement: Node) -> Bool {
  match statement.kind {
    :return_statement | :break_statement | :continue_statement => true
    :raise_statement | :expression_statement =>
      statement.find(:subject)?.last_name() is some("SkipTest" | "skip" | "skipTest" | "xfail")
    else => false
  }
}

// Whether a statement raises the exception that a handler has caught.
fn passes_on(statement: Node, handler: Node) -> Bool {
  if statement.kind is not :raise_statement { return false }
  subject = statement.find(:subject) else return true
  subject.kind is :identifier and subject.text == handler.text
}

// Names the class of an exception, or the classes in a tuple.
fn Tracer.exception_classes(self, id: Id) -> List<Text> {
  (@items_of(id) else [id]).map(item => @exception_class(item))
}

fn Tracer.exception_class(self, id: Id) -> Text {
  thing = @things[id]
  match thing.shape {
    :class(_) => thing.node.text
    :imported("pytest.fail.Exception") => exceptions.pytest_failure
    :imported(dotted) if names.is_class(names.last_part(dotted)) => {
      name = names.last_part(dotted)

      // Only Python's own classes are sure to catch a failure. A name in capitals may be a tuple.
      is_namesake = not dotted.starts_with("builtins.")
        and exceptions.catches(name, exceptions.assertion_error) is :swallowed
      if is_namesake or name == name.upper_ascii() { exceptions.untraced } else { name }
    }
    _ if thing.node.kind is :call and names.is_class(thing.node.last_name()) =>
      thing.node.last_name()
    else => exceptions.untraced
  }
}

fn Tracer.run_raise(edit self, node: Node) {
  subject = node.find(:subject)
  is_passing_on = @stack.frame.handler is some(handler) and passes_on(node, handler)
  if subject is some(exception) and not is_passing_on {
    // Making an exception doesn't count as running real code.
    is_new = exception.kind is :call and names.is_class(exception.last_name())
    value = @evaluate(if is_new { exception.child(:callee) } else { exception }, :path)
    arguments = if is_new { @evaluate_arguments(exception, :value).arguments() } else { [] }
    class = @exception_class(value)

    if class == "SkipTest" { return @skip(node) }

    // Raising and catching is how a test may get about, unless what it raises is a failure.
    is_check = @stack.frame.raises_to_check and @fate_of(class).0 is not :swallowed
    if is_check or class == exceptions.assertion_error { @check_not_reached(node, class) }

    return @raise(node, Raised {
      class,
      trace: constant(node),
      contents: @trace_of_all([value] + arguments, node),
    })
  }

  if not is_passing_on { @check_not_reached(node, exceptions.untraced) }
  @stop("of the raise {@locate(node)}")
}

fn Tracer.raise(edit self, node: Node, raised: Raised) {
  for edit guard in @blocks.guards {
    guard.raised = Raised {
      ..raised,
      contents: raised.contents.or(guard.raised?.contents else raised.contents),
    }
  }

  @stop("of the exception that's raised {@locate(node)}")
}

fn Tracer.skip(edit self, node: Node) {
  @raise(node, Raised { class: "SkipTest", trace: constant(node), contents: constant(node) })
  @stop_reason = "the test is skipped {@locate(node)}"
}
