// Follows loops and comprehensions.
part of tracer

// The ways out of the innermost loop's body.
data Loop { finished: Way = none, broke: Way = none, continued: Way = none, jump_count: Int = 0 }

// Follows a loop's body again and again, until another pass could show nothing new.
fn Tracer.repeat(edit self, node: Node, pass: fn(edit Tracer)) -> Loop {
  outer = replace(edit @stack.frame.innermost_loop, Loop {})
  first_new = @things.size
  @stack.steering = (@stack.steering else varying(node)).or(varying(node))
  var seen = Set<(Slot, Vagueness)>(), is_first = true
  while @is_live {
    top = @here()
    depth = @blocks.tables.size
    pass(edit self)
    @close_tables(depth)
    @meet_here(node, @stack.frame.innermost_loop.continued.take())
    if not @is_live { break }
    @meet_here(node, top)
    known_before = seen.size
    for slot, id in @state.slots {
      if slot.0 < first_new { seen.add((slot, @vagueness(node, id, first_new))) }
    }

    if (seen.size == known_before and not is_first) or not @take_detour() { break }
    is_first = false
  }

  replace(edit @stack.frame.innermost_loop, outer)
}

// How well a slot's value is known. There are only a few of these, so a loop's passes soon end.
data Vagueness { value: Provenance, steering: Provenance, is_new: Bool, is_touched: Bool }

fn Tracer.vagueness(self, node: Node, id: Id, first_new: Id) -> Vagueness {
  Vagueness {
    value: @trace_of(id).provenance(),
    steering: @steering_at(node).provenance(),
    is_new: id >= first_new,
    is_touched: @things[id].touched is not none,
  }
}

fn Tracer.finish_loop(edit self, node: Node, take way: Way) {
  @stack.frame.innermost_loop.finished =
    @meet(node, @stack.frame.innermost_loop.finished.take(), way)
}

fn Tracer.run_for(edit self, node: Node) {
  iterable = @evaluate_items(node.child(:iterable))
  if @items_of(iterable) is some([]) {
    @report_unreached(node.all(:body), "the loop {@locate(node)} has nothing to go through")
    return @run_block(node.all(:orelse))
  }

  fork = @fork()
  may_leave =
    has_node(node.all(:body), inner => is_way_out(inner) or inner.kind is :raise_statement)
  exits = if may_leave {
    @go_through_in_order(node, iterable)
  } else {
    @go_through(node, iterable, :all).0
  }

  @leave_loop(node, exits, fork)
}

// Follows a `for` loop's passes for these of its items. Returns the ways out, and the items after
// which it may go on.
fn Tracer.go_through(edit self, node: Node, iterable: Id, items: Selection) -> (Loop, Selection) {
  // What the test itself has filled is gone through at least once.
  is_empty = @seems_empty(iterable)
  var needs_pass = @trace_of(@extent_of(node, iterable)).is_fixed() and not is_empty
  var going_on = Selection.nothing
  depth = @blocks.tables.size
  exits = @repeat(node, tracer => {
    tracer.steer(tracer.extent_of(node, iterable))
    var finished = tracer.here()
    if needs_pass {
      finished =
        obstructed(finished, "the loop {tracer.locate(node)} doesn't seem to run to its end")
    }

    tracer.finish_loop(node, finished)
    needs_pass = false
    if is_empty { tracer.obstruct_loop(node) }
    item = tracer.next_listed_item(node, iterable, node.child(:iterable))
    is_listed = tracer.blocks.tables.size > depth
    if is_listed and items is not :all { tracer.resume(tracer.narrowed(tracer.here(), items)) }
    tracer.assign(node.child(:target), item)
    tracer.run_block(node.all(:body))
    going_on = if is_listed { going_on.or_else(tracer.items_going_on(depth)) } else { :all }
  })

  (exits, going_on)
}

// Returns the items that get to the end of this pass of the loop whose table is at `depth`.
fn Tracer.items_going_on(self, depth: Size) -> Selection {
  continued = @stack.frame.innermost_loop.continued?.selection else :nothing
  continued.or_else(if @is_live { @state.selection } else { :nothing }).for_some(depth + 1)
}

// The same for a loop that an item may leave, so that those after it get no pass. Which those are
// is only known once it's been followed, so it may have to be followed again.
fn Tracer.go_through_in_order(edit self, node: Node, iterable: Id) -> Loop {
  listing = @constant_of(iterable, [node.child(:iterable)])
  size = listing.items()?.size else 0
  if size == 0 { return @go_through(node, iterable, :all).0 }

  depth = @blocks.tables.size
  before = copy self
  var (exits, going_on) = @go_through(node, iterable, :all)
  if @blocks.verdict_count == before.blocks.verdict_count { return exits }
  if listing.is_shared() { @is_selection_sure = false }
  reached = going_on.for_every_earlier(depth, size)
  if listing.is_ordered()
      and before.state.selection.and_also(reached) != before.state.selection
      and @take_detour() {
    @go_back_to_loop(before)
    exits = @go_through(node, iterable, reached).0
  }

  Loop { ..exits, finished: @narrowed(exits.finished, going_on.for_every(depth)) }
}

fn Tracer.obstruct_loop(edit self, node: Node) {
  @obstruct("the loop {@locate(node)} seems to have nothing to go through")
}

// Whether nothing was seen to go into it, though that isn't sure.
fn Tracer.seems_empty(self, id: Id) -> Bool {
  thing = @things[id]
  match thing.shape {
    :literal(:text(text)) => text.is_empty()
    :display(_) => thing.holds.is_empty() and thing.touched?.origin != some(:real)
    :mock => @user_of(id) is none  // A MagicMock has no items unless it's told to.
    else => thing.is_from_nothing and thing.touched is none
  }
}

// Whether a call of a known function seems to give an empty collection, or its size.
fn Tracer.gives_nothing(self, dotted: Str, call: Call) -> Bool {
  if not call.spread.is_empty() { return false }
  match (dotted.trim_prefix("builtins."), call.positional[..]) {
    ("dict" | "frozenset" | "list" | "set" | "tuple", []) => call.named.is_empty()
    (
      "enumerate" | "frozenset" | "iter" | "len" | "list" | "reversed" | "set" | "sorted" | "tuple",
      [first, ..],
    ) => @seems_empty(first)
    ("zip", _) => call.positional.any(id => @seems_empty(id))
    ("range", [start, stop]) if @outcome("GtE", start, stop) is some(is_empty) => is_empty
    ("range", [stop]) if @things[stop].shape is :literal(:integer(count)) => count <= 0
    ("range", [start, stop, step]) if @things[step].shape is :literal(:integer(size)) =>
      @outcome(if size < 0 { "LtE" } else { "GtE" }, start, stop) == some(true)
    ("range", [stop] | [_, stop]) => @seems_empty(stop)
    else => false
  }
}

fn Tracer.noting_emptiness(edit self, id: Id, is_empty: Bool) -> Id {
  if is_empty {
    @things[id].edit_value(thing => thing.is_from_nothing = true)
  }

  id
}

fn Tracer.next_item(edit self, node: Node, iterable: Id) -> Id {
  @recent = Recent {}  // A generator may do anything.
  if @any_member(node, iterable) is some(member) { return member }
  @note_use(iterable)
  item = if @is_flat(iterable) {
    @derive_scalar(node, [iterable])
  } else {
    @derive(node, [iterable])
  }

  @things[item].edit_value(thing => thing.trace.varies = true)
  item
}

// Whether none of its items can change.
fn Tracer.is_flat(self, iterable: Id) -> Bool {
  @things[iterable].shape is not :mock and @things[iterable].holds.all(held => @is_scalar(held))
}

fn Tracer.run_while(edit self, node: Node) {
  fork = @fork()
  exits = @repeat(node, tracer => {
    condition = tracer.evaluate(node.child(:condition))
    truth = tracer.decision(condition)
    if truth is none { tracer.steer(condition) }
    if truth != some(true) { tracer.finish_loop(node, tracer.split(node, condition)) }
    if truth == some(false) { tracer.stop(tracer.always(node, condition, false)) }
    tracer.run_block(node.all(:body))
  })

  @leave_loop(node, exits, fork)
}

fn Tracer.leave_loop(edit self, node: Node, exits: Loop, fork: Fork) {
  if exits.finished is none {
    @stop_reason = "the loop {@locate(node)} never runs to its end"
  }

  @resume(exits.finished)
  @run_block(node.all(:orelse))
  @meet_here(node, exits.broke)
  @close(fork)
}

fn Tracer.run_loop_jump(edit self, node: Node) {
  var ways = replace(edit @stack.frame.innermost_loop, Loop {})
  ways.jump_count += 1
  if node.kind is :break_statement {
    ways.broke = @meet(node, ways.broke.take(), @here())
    @stop("of the break {@locate(node)}")
  } else {
    ways.continued = @meet(node, ways.continued.take(), @here())
    @stop("of the continue {@locate(node)}")
  }

  @stack.frame.innermost_loop = ways
}

fn Tracer.evaluate_comprehension(edit self, node: Node) -> Id {
  clauses = node.all(:item)
  first = @evaluate_items(clauses[0].child(:iterable))
  var parts: List<Id> = [@extent_of(node, first)], is_empty = true, elements = List<(Id, Bool?)>()
  if @items_of(first) is not some([]) {
    obstacle_count = @state.obstacles.size
    starts_empty = @seems_empty(first)
    shadowed = @variables_assigned_by(clauses)
    fork = @fork()
    exits = @repeat(node, tracer => {
      tracer.finish_loop(node, tracer.here())
      if starts_empty { tracer.obstruct_loop(node) }
      if tracer.run_clauses(node, first, edit parts) is some(element) {
        elements.push((element, tracer.truth(element)))
      }

      if tracer.state.obstacles.size <= obstacle_count { is_empty = false }
    })

    @resume(exits.finished)
    @close(fork)
    for (name, before) in shadowed { @restore((@stack.frame.scope, name), before) }
  }

  value = @derive(node, parts)
  if is_empty and @things[value].trace.origin is :real {
    @things[value].edit_value(thing => thing.trace = thing.trace.blurred(node))
  }

  @note_elements(value, elements)
  @noting_emptiness(value, is_empty)
}

// Follows one pass of a comprehension, and adds all that goes into its result to `parts`. Returns
// the item that it gives, which for a dict is its key.
fn Tracer.run_clauses(edit self, node: Node, first: Id, edit parts: List<Id>) -> Id? {
  for at, clause in node.all(:item) {
    iterable = if at == 0 { first } else { @evaluate_items(clause.child(:iterable)) }
    extent = @extent_of(clause, iterable)
    @steer(extent)
    if at > 0 and @seems_empty(iterable) { @obstruct_loop(clause) }
    @assign(clause.child(:target), @next_listed_item(clause, iterable, clause.child(:iterable)))
    parts.push(extent)
    for filter in clause.all(:condition) {
      condition = @evaluate(filter)
      if @truth(condition) is none and @decision(condition) == some(false) {
        @obstruct(@always(filter, condition, false))
        return none
      }

      @steer(condition)
      _ = @split(filter, condition)
      parts.push(condition)
    }
  }

  made = @evaluate_all(node.all(:key) + node.all(:subject))
  parts.extend(made)
  made[0]
}

// Returns the variables that a comprehension has its own copies of, with their values outside it.
fn Tracer.variables_assigned_by(self, clauses: [Node]) -> List<(Text, Id?)> {
  var variables = List<(Text, Id?)>()
  for clause in clauses {
    syntax.walk(clause.child(:target), node => {
      if node.kind is :identifier {
        variables.push((node.text, @state.slots.get((@stack.frame.scope, node.text))))
      }

      true
    })
  }

  variables
}

fn Tracer.restore(edit self, slot: Slot, value: Id?) {
  if value is some(id) { @state.slots[slot] = id } else { _ = @state.slots.swap_remove(slot) }
}
