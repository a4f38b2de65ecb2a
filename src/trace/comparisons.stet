// Works out comparisons, and notices when both sides are the same thing.
part of tracer

// Recent operations on real values, each under a key made of the operation and its operands.
type Recent {
  readings: Map<Text, Id> = Map(),    // Since the start of the statement, with no call between.
  likenesses: Map<Text, Id> = Map(),  // Since real code last did something else.

  // Real values whose truth is known, such as `x or 1`, until a call may have changed them.
  truths: Map<Id, Bool> = Map(),

  // Those whose truth a constant may settle, such as `x or a in b`, each with that truth.
  leanings: Set<(Id, Bool)> = Set(),

  // What the items say about such values, for as long as that's sure.
  verdicts: Map<Id, Verdict> = Map(),

  echoes: Map<Id, Echo> = Map(),  // Those that are sure, until a call may have changed them.
}

// Returns the result of an operation that only reads, such as `account.balance`.
fn Tracer.read_real(edit self, take thing: Thing, operation: Str, operands: [Id]) -> Id {
  likeness = @key(operation, operands, operand => operand.identity.likeness)
  thing.identity.likeness = @recent.likenesses.get_or_insert(likeness, @things.size)
  @as_reading(@add(thing), operation, operands)
}

// Notes that a new thing is equal to any that the same operation has just given, and returns it.
fn Tracer.as_reading(edit self, id: Id, operation: Str, operands: [Id]) -> Id {
  key = @key(operation, operands, operand => operand.identity.reading)
  first = @recent.readings.get_or_insert(key, id)
  @things[id].edit_value(thing => thing.identity.reading = first)
  id
}

// Returns a new list. It's only like another that's made in the same way, since either may be
// changed.
fn Tracer.derive_copy(edit self, node: Node, operands: [Id], operation: Str) -> Id {
  key = @key(
    operation,
    operands,
    operand => operand.identity.likeness else operand.identity.reading,
  )
  id = @derive(node, operands)
  first = @recent.likenesses.get_or_insert(key, id)
  @things[id].edit_value(thing => thing.identity.likeness = first)
  id
}

// Returns the result of a call, which is like that of the last one if it's the same call. The first
// operand is what's called.
fn Tracer.call_result(edit self, take thing: Thing, operation: Str, operands: [Id]) -> Id {
  key = @key(operation, operands, operand => operand.identity.likeness)
  @recent.readings.clear()
  @recent.truths.clear()
  @recent.leanings.clear()
  @recent.verdicts.clear()
  @recent.echoes.clear()
  if not @recent.likenesses.has(key) {
    // The method that's called is the same one the next time.
    method = @things[operands[0]].identity.likeness
    @recent.likenesses.retain((_, first) => some(first) == method)
  }

  thing.identity.likeness = @recent.likenesses.get_or_insert(key, @things.size)
  @add(thing)
}

fn Tracer.key(self, operation: Str, operands: [Id], first_like: fn(Thing) -> Id?) -> Text {
  var key = copy operation
  for id in operands {
    match @things[id].shape {
      :literal(literal) => key.add(" {literal_key(literal)}")
      :imported(dotted) if operation.starts_with("call") => key.add(" {dotted}")
      else => key.add(" #{first_like(@things[id]) else id}")
    }
  }

  key
}

// Two literals have the same key only if they're of one type, and equal.
fn literal_key(literal: Value) -> Text {
  match literal {
    :nothing => "None"
    :flag(is_true) => "{is_true}"
    :integer(number) => "{number}"
    :float(number) => "f{number.bits()}"
    :text(text) => "{text.size}'{text}"
    :bytes(spelling) | :other(some(spelling)) => spelling
    :unknown | :other(none) | :decimal(_) | :collection(_) => panic("no literal has this value")
  }
}

fn Tracer.evaluate_comparison(edit self, node: Node) -> Id {
  operands = @evaluate_all(node.children)
  @note_twins(node, operands)
  var links = List<Id>()
  for at, operator in node.text.words().list() {
    links.push(@compare(node, operator, operands[at], operands[at + 1]))
  }

  open = links.filter(link => @truth(link) != some(true))
  if open.size <= 1 or open.all(link => @things[link].shape is :repeat) {
    return open.first() else links[0]
  }

  var verdict = @verdict_of(open[0])
  for link in open[1..] {
    verdict = @joined_verdict(verdict, @verdict_of(link), deciding: false)
  }

  @with_verdict(@derive_scalar(node, open), verdict)
}

// Notes that the first two of an expression's operands are alike, if it made them in the same way.
fn Tracer.note_twins(edit self, node: Node, operands: [Id]) {
  [left, right, ..] = operands else return
  [one, other, ..] =
    node.children.filter(child => child.role is not :callee).map(value_of) else return
  is_list_of_one = other.kind is :list | :set | :tuple and other.children.size == 1
  if is_list_of_one
      and @items_of(right) is some([item])
      and is_written_alike(one, other.children[0]) {
    return @make_alike(left, item)
  }

  if is_written_alike(one, other) { @make_alike(left, right) }
}

fn Tracer.make_alike(edit self, first: Id, second: Id) {
  likeness = @things[first].identity.likeness else first
  @things[second].edit_value(thing => thing.identity.likeness = likeness)
}

fn value_of(argument: Node) -> Node {
  if argument.kind is :keyword { argument.child(:subject) } else { argument }
}

fn is_written_alike(one: Node, other: Node) -> Bool {
  if one.kind != other.kind or one.text != other.text or one.children.size != other.children.size {
    return false
  }

  for at, child in one.children {
    if not is_written_alike(child, other.children[at]) { return false }
  }

  true
}

// Whether a call's first two arguments aren't fixed, and are the same or come from the same code.
fn Tracer.is_given_twins(self, call: Call) -> Bool {
  call.arguments() is [left, right, ..]
    and not @trace_of(left).is_fixed()
    and (@is_same(left, right) or @is_alike(left, right))
}

// A comparison of two values. `operator` is ast's name for it, and any other name stands for one
// that's never worked out. `trace` is that of both sides.
data Comparison { node: Node, operator: Str, left: Id, right: Id, trace: Trace }

// Several of these may fit, and the first that does gives the answer. So they go from the surest
// that the comparison can't fail to the least sure:
// - A value that's compared with itself has a sure outcome too, but the evidence should say why.
// - A difference of zero may be sure, where reading back or repeating only leaves a doubt.
// - Where both of those fit, the evidence names the test's own step.
// - Going by parts comes last, since it calls whatever is left a real result.
fn Tracer.compare(edit self, node: Node, operator: Str, left: Id, right: Id) -> Id {
  comparison = Comparison { node, operator, left, right, trace: @trace_of_all([left, right], node) }
  @compare_with_itself(comparison)
    else @compare_surely(comparison)
    else @compare_zero(node, operator, left, right)
    else @compare_read_back(comparison)
    else @compare_repeats(comparison)
    else @compare_by_parts(comparison)
}

fn is_reflexive(operator: Str) -> Bool { operator is "Eq" | "LtE" | "GtE" }

fn Tracer.compare_with_itself(edit self, comparison: Comparison) -> Id? {
  Comparison { node, operator, left, right, trace } = comparison
  is_itself = match operator {
    "Is" => left == right
    "In" => (@items_in_order(right) else []).any(item => @is_same(left, item))
    else => is_reflexive(operator) and @is_same(left, right)
  }

  if not is_itself or (left != right and trace.is_fixed()) { return none }

  // Nothing that's made from the answer is real.
  answer = if trace.is_fixed() { trace } else { trace.blurred(node) }
  @add(Thing { shape: :self_comparison, node, trace: answer })
}

fn Tracer.compare_surely(edit self, comparison: Comparison) -> Id? {
  Comparison { node, operator, left, right, trace } = comparison
  is_true = try @outcome(operator, left, right)
  @add(Thing { shape: :literal(:flag(is_true)), node, trace })
}

fn Tracer.compare_read_back(edit self, comparison: Comparison) -> Id? {
  Comparison { node, operator, left, right, trace } = comparison
  if trace.is_fixed() or not @compares_own_entries(operator, left, right) { return none }
  @make_opaque(read_back(node))
}

// Two reads of a property may give different objects, which a test of a cache looks for.
fn Tracer.compare_repeats(edit self, comparison: Comparison) -> Id? {
  Comparison { node, operator, left, right, trace } = comparison
  is_repeat = match operator {
    "Is" => @is_same(left, right)
      or @is_read_back(left, right)
      or (@things[left].shape is :imported(_) and @is_alike(left, right))
    "In" => @members_of(right).any(item => @is_alike(left, item))
    else => is_reflexive(operator) and @is_alike(left, right)
  }

  if not is_repeat or trace.is_fixed() { return none }
  @add(Thing { shape: :repeat, node, trace: trace.blurred(node) })
}

// The items' verdict is asked for first, since comparing may touch an item and so lose its values.
fn Tracer.compare_by_parts(edit self, comparison: Comparison) -> Id {
  Comparison { node, operator, left, right, trace } = comparison
  verdict = @compared_verdict(node, operator, left, right)
  if @compare_layouts(node, operator, left, right) is some(answer) {
    return @with_verdict(answer, verdict)
  }

  if verdict is none { return @derive_scalar(node, [left, right]) }

  // This leaves both sides as they are, even if the item came from something real.
  @act(trace)
  shape: Shape = if trace.is_fixed() { :scalar } else { :opaque }
  @with_verdict(@add(Thing { shape, node, trace }), verdict)
}

// Whether two values are one object, one reading of it, or built alike from such values.
// Lists that share parts could take for ever to compare, so it only looks `depth` levels down.
fn Tracer.is_same(self, left: Id, right: Id, depth: Int = 4) -> Bool {
  if (@things[left].identity.reading else left) == (@things[right].identity.reading else right) {
    return true
  }

  if @things[left].shape is :literal(one) and @things[right].shape is :literal(other) {
    return one == other
  }

  one = @intact_display(left) else return false
  other = @intact_display(right) else return false
  depth > 0
    and one.kind == other.kind
    and @are_same(one.items, other.items, depth - 1)
    and @are_same(one.values, other.values, depth - 1)
}

fn Tracer.are_same(self, left: [Id], right: [Id], depth: Int = 4) -> Bool {
  if left.size != right.size { return false }
  for at, one in left {
    if not @is_same(one, right[at], depth) { return false }
  }

  true
}

fn Tracer.is_alike(self, left: Id, right: Id) -> Bool {
  (@things[left].identity.likeness else left) == (@things[right].identity.likeness else right)
    or @is_read_back(left, right)
}

// Returns the answer to a comparison, where that's sure.
fn Tracer.outcome(self, operator: Str, left: Id, right: Id) -> Bool? {
  is_anything = [left, right].any(id => @things[id].shape is :imported("unittest.mock.ANY"))
  if operator == "Eq" and (is_anything or @is_same(left, right)) { return true }
  if operator == "IsNot" and left == right { return false }
  is_object = @things[left].shape is :display(_)
    or (@things[left].shape is :imported(_) and @things[left].trace.is_fixed())
  if operator is "Is" | "IsNot" and is_object and @things[right].shape is :literal(:nothing) {
    return operator == "IsNot"
  }

  if operator is "In" | "NotIn" and @items_of(right) is some([]) { return operator == "NotIn" }
  :literal(one) = @things[left].shape else return none
  :literal(other) = @things[right].shape else return none
  compare_literals(operator, one, other)
}

// Only these few comparisons of literals are worked out, though constants.compare knows many more.
// Any other, such as `1.5 > 2`, leaves a check behind it uncertain. That wouldn't do for the items
// of a loop, since a condition on an item goes both ways unless it's worked out.
fn compare_literals(operator: Str, one: Value, other: Value) -> Bool? {
  match (one, other, operator) {
    (:integer(_), :integer(_), "Eq" | "NotEq" | "Lt" | "LtE" | "Gt" | "GtE")
      | (:text(_), :text(_), "Eq" | "NotEq" | "Lt" | "LtE" | "Gt" | "GtE")
      | (:flag(_), :flag(_), "Eq" | "NotEq" | "Is" | "IsNot") =>
        constants.compare(operator, one, other)

    // No other literal is None, even one whose value isn't worked out.
    (:nothing, _, "Eq" | "Is") | (_, :nothing, "Eq" | "Is") => one == other
    (:nothing, _, "NotEq" | "IsNot") | (_, :nothing, "NotEq" | "IsNot") => one != other
    else => none
  }
}

fn Tracer.negate(edit self, node: Node, value: Id) -> Id {
  if @truth(value) is some(is_true) {
    return @add(Thing { shape: :literal(:flag(not is_true)), node, trace: @trace_of(value) })
  }

  if @is_zero(value) or @things[value].shape is :repeat {
    return @echoed(node, value, if @recent.echoes.has(value) { true } else { none })
  }

  verdict = @verdict_of(value)?.negated()
  opposite = @with_verdict(@derive_scalar(node, [value]), verdict)
  for is_true in [false, true] {
    if @recent.leanings.has((value, is_true)) { @recent.leanings.add((opposite, not is_true)) }
  }

  opposite
}
