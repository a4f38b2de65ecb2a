// Follows both ways of a branch, and reports the checks that no way reaches.
part of tracer

// How things stand on one way through the code, or none if no run comes that way.
type Way = State?

fn Tracer.here(self) -> Way {
  if @is_live { @state } else { none }
}

fn Tracer.resume(edit self, take way: Way) {
  @is_live = way is not none
  @state = take way else return
}

// Notes that perhaps no run comes this way, whatever real code does. It's still followed, but no
// check on it is effective. `reason` finishes the sentence "may never be reached, because …".
fn Tracer.obstruct(edit self, reason: Str) { @state.obstacles.push(reason) }

fn obstructed(take way: Way, reason: Str) -> Way {
  var state = try take way
  state.obstacles.push(reason)
  state
}

// Where two ways meet, only the obstacles from before they parted still count.
fn shared_obstacles(one: [Text], other: [Text]) -> List<Text> {
  var size = 0
  while size < min(one.size, other.size) and one[size] == other[size] { size += 1 }
  copy one[..size]
}

// Ends this way through the code. `reason` finishes the sentence "never reached, because …".
fn Tracer.stop(edit self, reason: Str) {
  if @is_live { @stop_reason = reason }
  @is_live = false
}

// Returns the way on from a point where two ways meet.
fn Tracer.meet(edit self, node: Node, take one: Way, take other: Way) -> Way {
  if one is none { return other }
  if other is none { return one }
  first = take one else panic("tested above")
  second = take other else panic("tested above")
  obstacles = shared_obstacles(first.obstacles, second.obstacles)
  first_new = @things.size
  var slots = take first.slots, others = take second.slots
  if first.obstacles.size > obstacles.size { @discount_all(node, edit slots, others) }
  if second.obstacles.size > obstacles.size { @discount_all(node, edit others, slots) }
  for slot in slots.keys() {
    if not others.has(slot) { slots[slot] = @either_in(node, slot, slots[slot], none) }
  }

  for slot, id in others { slots[slot] = @either_in(node, slot, id, slots.get(slot)) }

  versions = if @progress.is_loading {
    own = own_obstacles(first.obstacles, second.obstacles)
    @meet_versions(node, [take first.versions, take second.versions], own, slots, first_new)
  } else {
    Slots()
  }

  State { slots, versions, obstacles, selection: first.selection.or_else(second.selection) }
}

// Returns a value from a way that may never be taken. It can't be what makes a choice real.
fn Tracer.discounted(edit self, node: Node, value: Id, other: Id? = none) -> Id {
  is_real = @trace_of(value).origin is :real
  if not is_real or (other is some(id) and @trace_of(id).origin is :real) { return value }
  @choose(node, unknown(node), [value])
}

// The same for all that such a way has set.
fn Tracer.discount_all(edit self, node: Node, edit slots: Slots, others: Slots) {
  for slot, edit id in slots {
    other = others.get(slot) else @modules.slots.get(slot)
    if other is some(rival) and rival != id { id = @discounted(node, id, rival) }
  }
}

// Returns a value that stands for those of two ways, each with the obstacles on it.
fn Tracer.either_way(edit self, node: Node, one: (Id, List<Text>), other: (Id, List<Text>)) -> Id {
  shared_count = shared_obstacles(one.1, other.1).size
  first = if one.1.size > shared_count { @discounted(node, one.0, other.0) } else { one.0 }
  second = if other.1.size > shared_count { @discounted(node, other.0, one.0) } else { other.0 }
  first_new = @things.size
  value = @either(node, first, second)
  if @progress.is_loading and value >= first_new {
    @set_variants(value, Variants {
      junction: value,
      values: [other.0, one.0],
      obstacles: own_obstacles(other.1, one.1),
    })
  }

  value
}

fn Tracer.meet_here(edit self, node: Node, take other: Way) { @resume(@meet(node, @here(), other)) }

// Returns a value that stands for both. Which it is depends on whatever steered the code.
fn Tracer.either(edit self, node: Node, one: Id, other: Id?) -> Id {
  steering = @steering_at(node)
  if other is some(id) {
    if @stands_for(one, id) { return one }
    if @stands_for(id, one) { return id }
  } else if steering.is_fixed() or not @trace_of(one).is_fixed() {
    return one
  }

  choices = [one, other else one]
  trace = @trace_of_all(choices, node).or(steering)
  if not trace.is_fixed() { return @choose(node, trace, choices) }
  is_scalar = choices.all(id => @is_scalar(id))
  value = if is_scalar { @derive_scalar(node, choices) } else { @derive(node, choices) }
  @things[value].edit_value(thing => thing.trace.varies = trace.varies)
  value
}

fn Tracer.stands_for(self, one: Id, other: Id) -> Bool {
  match (@things[one].shape, @things[other].shape) {
    (:literal(a), :literal(b)) => a == b
    (:imported(a), :imported(b)) =>
      one == other or (a == b and (@things[one].node.kind is :alias or a == known.event_loop))
    (:imported(_), :literal(:nothing)) => @things[one].node.kind is :alias  // An optional import.
    (:function(a), :function(b)) if a.defaults.is_empty() and a.decorators.is_empty() =>
      one == other or (a.scope == b.scope and @is_same_definition(one, other))
    else => one == other
  }
}

// A line can hold several lambdas, but only one `def`.
fn Tracer.is_same_definition(self, one: Id, other: Id) -> Bool {
  [one, other].all(id => @things[id].node.kind is not :lambda)
    and @things[one].node.place == @things[other].node.place
}

// What has decided that the code gets this far, by a condition or by not raising.
fn Tracer.steering_at(self, node: Node) -> Trace {
  var steering = @stack.steering else constant(node)
  for guard in @blocks.guards {
    activity = guard.activity else continue
    if not guard.clauses.is_empty() { steering = steering.or(activity) }
    if guard.is_unseen { steering = steering.or(unknown(activity.source)) }
  }

  steering
}

// What to go back to when the ways of a branch have met again.
data Fork { steering: Trace?, jump_count: Int }

fn Frame.jump_count(self) -> Int { @return_count + @innermost_loop.jump_count }

fn Tracer.fork(self) -> Fork {
  Fork { steering: @stack.steering, jump_count: @stack.frame.jump_count() }
}

fn Tracer.steer(edit self, value: Id) {
  trace = @trace_of(value)
  @stack.steering = trace.or(@stack.steering else trace)
  @act(trace)
}

// Goes on as if a condition's truth were `taken`, and returns the other way. If constants may
// decide it in some way that isn't worked out, either way may be one that's never taken.
fn Tracer.split(edit self, branch: Node, condition: Id, taken: Bool = true) -> Way {
  var other = @here()
  if @may_always_be(condition, taken) { other = obstructed(other, @perhaps_always(branch, taken)) }
  if @may_always_be(condition, not taken) { @obstruct(@perhaps_always(branch, not taken)) }
  verdict = @verdict_of(condition) else return other
  if not verdict.is_sure { @is_selection_sure = false }
  if @is_live {
    @stop_reason = "no item gets past the condition {@locate(branch)}"
  }

  @resume(@narrowed(@here(), verdict.when(taken)))
  @narrowed(other, verdict.when(not taken))
}

// If one way jumped elsewhere, the condition still decides whether what follows is reached.
fn Tracer.close(edit self, fork: Fork) {
  if @stack.frame.jump_count() == fork.jump_count { @stack.steering = fork.steering }
}

fn Tracer.run_if(edit self, node: Node) {
  condition = @evaluate(node.child(:condition))
  if @decision(condition) is some(is_true) {
    reason = @always(node, condition, is_true)
    if not is_true { @report_unreached(node.all(:body), reason) }
    @run_block(node.all(if is_true { :body } else { :orelse }))
    if is_true { @report_unreached(node.all(:orelse), reason) }
    return
  }

  fork = @fork()
  @steer(condition)
  is_real = @trace_of(condition).origin is :real
  outer =
    replace(edit @blocks.unreal_branch_at, if is_real { none } else { some(@real_code.activity) })
  otherwise = @split(node, condition)
  @run_block(node.all(:body))
  after_body = @here()
  @resume(otherwise)
  @run_block(node.all(:orelse))
  @meet_here(node, after_body)
  @blocks.unreal_branch_at = outer
  @close(fork)
}

fn Tracer.always(self, branch: Node, condition: Id, is_true: Bool) -> Text {
  if @truth(condition) is not none { return "the condition {@locate(branch)} is always {is_true}" }
  "the condition {@locate(branch)} is {is_true} for every item that gets there"
}

fn Tracer.perhaps_always(self, branch: Node, is_true: Bool) -> Text {
  "constants may keep the condition {@locate(branch)} {is_true}"
}

// Any case may match, or none.
fn Tracer.run_match(edit self, node: Node) {
  subject = @evaluate(node.child(:subject))
  fork = @fork()
  @steer(subject)
  var after: Way = none
  for case in node.all(:item) {
    unmatched = @enter_case(case, subject)
    @run_block(case.all(:body))
    after = @meet(node, after, @here())
    @resume(unmatched)
  }

  @meet_here(node, after)
  @close(fork)
}

// Goes on as if a case has matched, and returns the other way.
fn Tracer.enter_case(edit self, case: Node, subject: Id) -> Way {
  pattern = case.child(:target)
  compared = [subject] + @match_pattern(pattern, subject)
  unmatched = if pattern.kind is :capture and pattern.children.is_empty() {
    obstructed(@here(), "the case {@locate(pattern)} takes anything")
  } else if @trace_of_all(compared, pattern).is_settled() {
    @split(pattern, @make(:scalar, pattern))
  } else {
    @here()
  }

  condition = @evaluate(case.find(:condition) else return unmatched)
  @steer(condition)
  @meet(pattern, unmatched, @split(pattern, condition))
}

// Binds a pattern's names, and returns the values that it looks up.
fn Tracer.match_pattern(edit self, pattern: Node, subject: Id) -> List<Id> {
  if pattern.kind is :identifier | :attribute {
    value = @evaluate(pattern)
    @steer(value)
    return [value]
  }

  if pattern.kind is :capture and not pattern.text.is_empty() {
    @bind(
      pattern.text,
      @either(pattern, @derive(pattern, [subject]), @get(@stack.frame.scope, pattern.text)),
    )
  }

  var values = List<Id>()
  for inner in pattern.children { values.extend(@match_pattern(inner, subject)) }
  values
}

fn Tracer.evaluate_conditional(edit self, node: Node) -> Id {
  condition = @evaluate(node.child(:condition))
  if @decision(condition) is some(is_true) {
    return @evaluate(node.child(if is_true { :body } else { :orelse }))
  }

  fork = @fork()
  @steer(condition)
  otherwise = @split(node, condition)
  one = (@evaluate(node.child(:body)), @state.obstacles)
  after_one = @here()
  @resume(otherwise)
  other = (@evaluate(node.child(:orelse)), @state.obstacles)
  @meet_here(node, after_one)
  value = @either_way(node, one, other)
  @close(fork)
  value
}

// Follows `and` or `or`, from the first of these operands on.
fn Tracer.evaluate_bool_op(edit self, node: Node, operands: [Node], use: Use) -> Id {
  deciding = node.text == "Or"  // The truth of an operand that settles the answer.
  first = @evaluate(operands[0])
  if operands.size == 1 { return first }
  if @decision(first) is some(is_true) {
    return if is_true == deciding { first } else { @evaluate_bool_op(node, operands[1..], use) }
  }

  first_verdict = @verdict_of(first)
  fork = @fork()
  @steer(first)
  first_may_decide = @may_always_be(first, deciding)
  first_may_not = @may_always_be(first, not deciding)
  first_is_real = @trace_of(first).origin is :real
  decided = @split(node, first, not deciding)
  rest = @evaluate_bool_op(node, operands[1..], use)
  verdict = @joined_verdict(first_verdict, @verdict_of(rest), deciding)
  is_decided = @truth(rest) == some(deciding)
  may_be_decided = first_may_decide or @may_always_be(rest, deciding)

  // An operand that's real but may never decide mustn't make the other count as real.
  may_be_undecided = if @may_always_be(rest, not deciding) {
    first_may_not or (not first_is_real and @trace_of(rest).origin is :real)
  } else {
    first_may_not and first_is_real and @trace_of(rest).origin is not :real
  }

  @meet_here(node, decided)
  @close(fork)

  // An assertion that a constant always fails would have been noticed.
  counted = if first_may_decide and use is not :check {
    @discounted(node, rest, first)
  } else {
    rest
  }

  trace = @trace_of_all([first, counted], node)
  value = if trace.is_fixed() {
    @derive(node, [first, rest])
  } else {
    @choose(node, trace, [first, rest])
  }

  if is_decided { @recent.truths[value] = deciding }
  if may_be_decided { @recent.leanings.add((value, deciding)) }
  if may_be_undecided { @recent.leanings.add((value, not deciding)) }
  @with_joined_verdict(value, [first, rest], verdict)
}

// Reports the checks in statements that never run.
fn Tracer.report_unreached(edit self, block: [Node], reason: Str) {
  var checks = List<Node>()
  for statement in block {
    syntax.walk(statement, node => {
      if outline.is_check(node) or @calls_checker(node) { checks.push(node) }
      true
    })
  }

  for check in checks {
    @add_finding(
      check,
      Check { reach: :unreachable, catching: :uncaught, basis: :unknown },
      "never reached, because {reason}",
    )
  }
}

// Whether a statement calls what is, or sounds like, a helper that makes a check.
fn Tracer.calls_checker(self, statement: Node) -> Bool {
  if statement.kind is not :expression_statement { return false }
  call = statement.child(:subject)
  if call.kind is not :call { return false }
  name = call.last_name()
  helper = @scope_of(name, @stack.frame.scope).map(scope => @get(scope, name)) else none
  (@stack.frame.is_in_test and names.sounds_like_check(name))
    or (helper is some(id)
      and @things[id].shape is :function(function)
      and function.outline.has_check)
}
