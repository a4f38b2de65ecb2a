// The tracer's values. A thing stands for one Python object, so aliases share what happens to it.
part of tracer

// A position in Tracer.things.
type Id = Size

// Where a value comes from. One that's made from several takes the last of their origins.
type Origin = constant | scripted | unknown | real

data Trace {
  origin: Origin,
  source: Node,  // The expression that a report names as the origin.

  // What the standard library gives counts as real, until a mock's answer goes into it too. Then
  // it's unknown. Both flags are dropped once the project's own code has a say in the value.
  has_answer: Bool = false,
  via_library: Bool = false,

  // A loop or a table of parameters may give it another value each time.
  varies: Bool = false,

  // It's unknown because it may only be what the test itself put into something real.
  is_read_back: Bool = false,
}

fn constant(source: Node) -> Trace { Trace { origin: :constant, source } }
fn scripted(source: Node) -> Trace { Trace { origin: :scripted, source, has_answer: true } }
fn unknown(source: Node) -> Trace { Trace { origin: :unknown, source } }
fn real(source: Node) -> Trace { Trace { origin: :real, source } }
fn from_library(source: Node) -> Trace { Trace { origin: :real, source, via_library: true } }
fn varying(source: Node) -> Trace { Trace { origin: :constant, source, varies: true } }
fn relayed(source: Node) -> Trace { from_library(source).or(scripted(source)) }
fn read_back(source: Node) -> Trace { Trace { origin: :unknown, source, is_read_back: true } }
fn repeated(source: Node) -> Trace { read_back(source).or(scripted(source)) }

fn Trace.or(self, other: Trace) -> Trace {
  claim result.is_own() == (@is_own() or other.is_own())
  claim if (@has_answer or other.has_answer) and not result.is_own() {
    result.has_answer and result.origin is not :real
  }

  claim if result.is_fixed() { @is_fixed() and other.is_fixed() }

  if @is_own() or other.is_own() {
    return real(if @origin is :real { @source } else { other.source })
  }

  has_answer = @has_answer or other.has_answer
  via_library = @via_library or other.via_library
  last = if other.rank() > @rank() { other } else { self }
  origin = if has_answer and via_library { Origin.unknown } else { last.origin }
  Trace { ..last, origin, has_answer, via_library, varies: @varies or other.varies }
}

// Of two traces, the one with the higher rank names the source.
fn Trace.rank(self) -> Int {
  if @is_relayed() { return Int(Origin.real) + 1 }
  if @origin is :constant and not @has_answer { -1 } else { Int(@origin) }
}

// Returns an unknown trace, which remembers only whether a mock's answer went into this one.
fn Trace.blurred(self, source: Node) -> Trace {
  Trace { ..unknown(source), has_answer: @has_answer }
}

// All that a trace says, apart from its source and whether it's read back.
data Provenance { origin: Origin, has_answer: Bool, via_library: Bool, varies: Bool }

fn Trace.provenance(self) -> Provenance {
  Provenance {
    origin: @origin,
    has_answer: @has_answer,
    via_library: @via_library,
    varies: @varies,
  }
}

// Whether it's real by more than the standard library.
fn Trace.is_own(self) -> Bool { @origin is :real and not @via_library }

// Whether it's a mock's answer that the standard library has had.
fn Trace.is_relayed(self) -> Bool { @has_answer and @via_library }

// Whether the test alone decides the value.
fn Trace.is_fixed(self) -> Bool { Int(@origin) < Int(Origin.unknown) }

// Whether it's also the same each time.
fn Trace.is_settled(self) -> Bool { @is_fixed() and not @varies }

type Shape =
  | literal(Value)    // One that constants.literal may give.
  | scalar            // Some value that can't change, such as a sum.
  | display(Display)  // A tuple, a list, a set or a dict, as it was written.
  | container         // Some value that's built from fixed ones, and may be changed.
  | opaque            // A real or unknown object.
  | imported(Text)    // A builtin, a module or something in one, by its full name.
  | function(Function)
  | self_comparison                // The true result of comparing a value with itself.
  | repeat                         // The result of comparing two runs of the same real code.
  | member(owner: Id, name: Text)  // A method that the tracer knows, bound to its object.
  | expectation(Expectation)
  | suppressor(handled: List<Text>)
  | class(Class)
  | instance  // The test's `self`.
  | method(instance: Id, function: Id)
  | super
  | subtest
  | mark(Mark)
  | manager(function: Id, Call)
  | mock
  | patcher(Patcher)
  | scope(outer: Id?)

fn Shape.is_mutable(self) -> Bool {
  self is :display(_)
    | :container
    | :member(_, _)
    | :instance
    | :method(_, _)
    | :manager(_, _)
    | :mock
    | :patcher(_)
}

// How a thing behaves, where its shape doesn't say.
type Nature =
  | plain
  | iterator   // Any operation on it may use it up.
  | generator  // An iterator whose code has yet to run.
  | coroutine  // Its code has yet to run too.
  | proxy      // What's done to it is done to what it holds. It's one of those, or a view of them.
  | message    // An f-string with some fixed text, so it's never empty.
  | spy        // A mock that wraps something real.

// What a thing may be the same as, apart from itself.
data Identity {
  path: Path? = none,    // The attributes that it was read by.
  original: Id? = none,  // The real value that the test put where this was read from.
  echo: Echo? = none,    // What's left in it of comparing a value with itself.

  // An earlier thing that the same operation gave. See Recent.
  reading: Id? = none,
  likeness: Id? = none,
}

// What a thing is in each case, where it stands for several values or is made from others' parts.
data Detail {
  item: Frozen<Item>? = none,          // Its value for each item of a loop or a table.
  verdict: Frozen<Verdict>? = none,    // Its truth for each of them.
  view: Frozen<View>? = none,          // The call that rearranged other things' items into it.
  choices: Frozen<Choices>? = none,    // The parts of a written-out value that it's one of.
  variants: Frozen<Variants>? = none,  // What it is on each way that its file may be loaded.
}

data Thing {
  shape: Shape,
  nature: Nature = :plain,
  node: Node,  // The expression or the definition that made it.
  trace: Trace,
  holds: List<Id> = [],
  is_from_nothing: Bool = false,  // It's made from what seems empty, as `sorted([])` is.
  identity: Identity = Identity {},
  detail: Detail = Detail {},

  // The rest say what has happened to it since it was made.
  touched: Trace? = none,        // What may have changed it.
  is_changed: Bool = false,      // The test has changed it.
  is_handed_back: Bool = false,  // The test has got it from a mock, even if it's real.

  // Calling it may make a check that the tracer can't see. It's worked out when it's touched.
  may_check: Bool = false,
}

fn Thing.is_iterator(self) -> Bool { @nature is :iterator | :generator }

// Whether it's a generator or a coroutine, and not what that gives.
fn Thing.is_deferred(self) -> Bool { @nature is :generator | :coroutine }

// Such an object is as real as whatever is put into it. Touching it touches what it was made from.
fn Thing.is_from_library(self) -> Bool { @shape is :opaque and @trace.via_library }

fn Tracer.add(edit self, take thing: Thing) -> Id {
  @things.push(Frozen.of(thing))
  @things.size - 1
}

fn Tracer.make(edit self, take shape: Shape, node: Node) -> Id {
  @add(Thing { shape, node, trace: constant(node) })
}

fn Tracer.make_opaque(edit self, trace: Trace) -> Id {
  @add(Thing { shape: :opaque, node: trace.source, trace })
}

// Returns the origin of a value as it is now, including all that it holds.
fn Tracer.trace_of(self, id: Id) -> Trace { @trace_of_all([id], @things[id].node) }

fn Tracer.trace_of_all(self, ids: [Id], node: Node) -> Trace {
  var trace = constant(node), pending = ids.reversed(), seen = Set<Id>()
  while pending.pop() is some(id) and not trace.is_own() {
    thing = @things[id]
    trace = trace.or(thing.trace)

    // A mock doesn't become a real result by being used, but it's no longer sure how it behaves.
    if thing.shape is :mock {
      if @caller_of(id) is not none { trace = trace.or(unknown(thing.node)) }
      continue
    }

    if thing.touched is some(touched) and not thing.is_tuple() { trace = trace.or(touched) }
    if thing.shape is :opaque { continue }
    if not thing.holds.is_empty() and seen.add(id) { pending.extend(thing.holds) }
  }

  trace
}

// Returns these things and all that they hold.
fn Tracer.parts_of(self, ids: [Id], enters_mocks: Bool) -> List<Id> {
  var pending = ids.reversed(), parts = Set<Id>()
  while pending.pop() is some(id) {
    thing = @things[id]
    if parts.add(id) and (enters_mocks or thing.shape is not :mock) { pending.extend(thing.holds) }
  }

  parts.keys()
}

// Notes that a thing, and all that it holds, may be changed from now on by `by`.
fn Tracer.touch(edit self, id: Id, user: Trace) {
  thing = copy @things[id]
  is_released = thing.shape is :function(_) | :class(_) and not user.is_fixed()
  has_parts = thing.nature is :proxy or thing.is_from_library()
  if not thing.shape.is_mutable() and not is_released and not has_parts { return }

  // A touch outlasts its way, which may be one that's never taken.
  sure = if user.origin is :real and not @state.obstacles.is_empty() {
    user.blurred(user.source)
  } else {
    user
  }

  by = (thing.touched else sure).or(sure)
  if thing.touched?.provenance() == some(by.provenance()) { return }
  @things[id].edit_value(changed => changed.touched = by)
  for held in thing.holds { @touch(held, by) }

  may_check = if thing.shape is :function(function) {
    @release_function(function, by)
  } else {
    false
  }

  if may_check or thing.holds.any(held => @things[held].may_check) {
    @things[id].edit_value(changed => changed.may_check = true)
  }
}

// What goes into an object outlasts its way too.
fn Tracer.add_parts(edit self, node: Node, owner: Id, values: [Id]) {
  for value in values {
    part = if @state.obstacles.is_empty() { value } else { @discounted(node, value) }
    @things[owner].edit_value(thing => thing.holds.push(part))
  }
}

// Notes that an object refers to these values, so that whatever has it has them.
fn Tracer.hold(edit self, node: Node, owner: Id, values: [Id]) {
  @add_parts(node, owner, values)
  by = copy @things[owner].touched else return
  if @things[owner].shape is :mock {
    _ = @hand_over(node, values, by)
  } else {
    for id in values { @touch(id, by) }
  }
}

// Returns the result of one of Python's own operations, which may share parts with its operands.
// Name the `operation` if doing it twice in a row is sure to give equal results.
fn Tracer.derive(edit self, node: Node, operands: [Id], operation: Str? = none) -> Id {
  trace = @use_operands(node, operands)
  if trace.is_fixed() {
    return @add(Thing { shape: :container, node, trace, holds: copy operands })
  }

  @derive_opaque(node, trace, operands, operation)
}

// The same for a result that can't change, such as a length.
fn Tracer.derive_scalar(edit self, node: Node, operands: [Id], operation: Str? = none) -> Id {
  trace = @use_operands(node, operands)
  if not trace.is_fixed() { return @derive_opaque(node, trace, operands, operation) }
  id = @add(Thing { shape: :scalar, node, trace })
  name = operation else return id
  if operands.all(operand => @is_scalar(operand)) { @as_reading(id, name, operands) } else { id }
}

fn Tracer.use_operands(edit self, node: Node, operands: [Id]) -> Trace {
  trace = @trace_of_all(operands, node)
  for id in operands {
    if @things[id].is_iterator() { @use_up(node, id) }
  }

  trace
}

// An operator of a real object is real code, which gets the other operands.
fn Tracer.derive_opaque(
  edit self,
  node: Node,
  trace: Trace,
  operands: [Id],
  operation: Str?,
) -> Id {
  @act(trace)
  for operand in operands {
    if trace.is_own() or not @things[operand].is_from_library() { @touch(operand, trace) }
  }

  suppressors = if trace.via_library { [] } else { @suppressors_in(operands) }
  thing = Thing {
    shape: :opaque,
    node,
    trace,
    holds: if trace.via_library { copy operands } else { suppressors },
    may_check: operands.any(id => @things[id].may_check),
  }

  if operation is some(name) { @read_real(thing, name, operands) } else { @add(thing) }
}

// Returns a value that's one of these. Nothing runs, and they're left alone until it's used.
fn Tracer.choose(edit self, node: Node, trace: Trace, choices: [Id]) -> Id {
  may_check = choices.any(id => @things[id].may_check)
  id = @add(Thing { shape: :opaque, node, trace, holds: copy choices, may_check, nature: :proxy })
  for choice in choices { @share_gifts(choice, id) }
  id
}

fn Tracer.is_scalar(self, id: Id) -> Bool { @things[id].shape is :literal(_) | :scalar }

// Returns what `bool(value)` is sure to be. Like compare_literals, it leaves some literals out.
fn Tracer.truth(self, id: Id) -> Bool? {
  match @things[id].shape {
    _ if @things[id].is_deferred() or @things[id].nature is :message => true
    :self_comparison => true
    :mock if @user_of(id) is none => true
    :literal(value) if value is :nothing | :flag(_) | :integer(_) | :text(_) => value.truth()
    :display(_) => not (try @intact_display(id)).items.is_empty()
    :opaque => @recent.truths.get(id)
    else => none
  }
}

// Whether `bool(value)` is always `is_true`, or may be for all that was worked out.
fn Tracer.may_always_be(self, id: Id, is_true: Bool) -> Bool {
  if @truth(id) is some(truth) { return truth == is_true }
  @trace_of(id).is_settled() or @recent.leanings.has((id, is_true))
}
