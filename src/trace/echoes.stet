// Follows a self-comparison through a difference, as in `abs(x - x) < 0.01`, or through `all`.
//
// What leads up to it stays real, since a check such as `(x - x).currency == "EUR"` can work.
part of tracer

type Echo =
  | zero                 // It's the difference of a value and itself.
  | each(is_true: Bool)  // It's a comprehension whose items all have this truth.

// `is_sure` says that it's the same value on both sides, and that nothing can have changed the
// result.
fn Tracer.note_echo(edit self, id: Id, echo: Echo, is_sure: Bool) {
  @things[id].edit_value(thing => thing.identity.echo = echo)
  if is_sure { @recent.echoes[id] = echo }
}

fn Tracer.is_zero(self, id: Id) -> Bool { @things[id].identity.echo is some(:zero) }

// Follows `-` or `/`, on operands that aren't both fixed.
fn Tracer.subtract_or_divide(edit self, node: Node, left: Id, right: Id) -> Id {
  if node.text == "Sub" { @note_twins(node, [left, right]) }
  (is_zero, is_sure) = if node.text == "Sub" {
    (@is_same(left, right) or @is_alike(left, right), @is_same(left, right))
  } else {
    (@is_zero(left), @recent.echoes.has(left))
  }

  id = @derive(node, [left, right], node.text)
  if is_zero { @note_echo(id, :zero, is_sure) }
  id
}

// Notes what the items of a comprehension have in common. `elements` has one for each pass.
fn Tracer.note_elements(edit self, id: Id, elements: [(Id, Bool?)]) {
  (first, truth) = elements.first() else return
  if @things[id].trace.is_fixed() { return }
  is_sure = truth is not none and elements.all(element => element.1 == truth)
  if @things[first].shape is :self_comparison | :repeat {
    @note_echo(id, :each(true), is_sure)
  } else if is_sure {
    // These are often only a list's first values, so nothing is left of them once it may be
    // changed.
    @recent.echoes[id] = :each(truth == some(true))
  }
}

// Follows a call of a known function, if it's given an echo that has a bearing on its result.
fn Tracer.call_with_echo(
  edit self,
  callee: Id,
  dotted: Str,
  meaning: known.Meaning,
  call: Call,
) -> Id? {
  first = try call.positional.first()
  is_sure = @recent.echoes.has(first)
  match (dotted, try (@recent.echoes.get(first) else @things[first].identity.echo)) {
    ("builtins.abs" | "builtins.float" | "builtins.round" | "math.fabs", :zero) => {
      id = @call_known(callee, dotted, meaning, call)
      @note_echo(id, :zero, is_sure)
      id
    }
    ("math.isclose", :zero) => @echoed(call.node, first, none)
    ("builtins.all", :each(true)) => @echoed(call.node, first, if is_sure { true } else { none })
    ("builtins.any", :each(true)) if not is_sure => @echoed(call.node, first, none)
    ("builtins.any", :each(false)) => @echoed(call.node, first, false)
    else => none
  }
}

// Returns the result of comparing an echo's zero with something, unless that may be a real check.
// `!=` is one, since it's how a test looks for NaN.
fn Tracer.compare_zero(edit self, node: Node, operator: Str, left: Id, right: Id) -> Id? {
  is_left = @is_zero(left)
  (zero, other) = if is_left { (left, right) } else { (right, left) }
  if not @is_zero(zero) or operator is not "Eq" | "Lt" | "LtE" | "Gt" | "GtE" { return none }
  is_tolerance = operator != "Eq" and (operator is "Lt" | "LtE") == is_left
  if not @trace_of(other).is_fixed() {
    return if is_tolerance { @echoed(node, zero, none) } else { none }
  }

  limit = @constant_of(other)
  answer = match limit.number() {
    some(_) if is_left => constants.compare(operator, :integer(0), limit)
    some(_) => constants.compare(operator, limit, :integer(0))
    none => if is_tolerance { some(true) } else { none }
  }

  if @recent.echoes.has(zero) { return @echoed(node, zero, answer) }
  if operator == "Eq" and answer == some(false) { none } else { @echoed(node, zero, none) }
}

// Returns a truth that an echo settles, or probably does if `answer` is none.
fn Tracer.echoed(edit self, node: Node, echo: Id, answer: Bool?) -> Id {
  shape: Shape = match answer {
    none => :repeat
    some(true) if @things[echo].identity.echo is not none => :self_comparison
    some(is_true) => :literal(:flag(is_true))
  }

  @add(Thing { shape, node, trace: unknown(node) })
}
