// Where values are kept. Unlike a thing, a slot belongs to just one way through the code.
part of tracer

// A variable of a scope, an attribute of an object, or a hidden slot of either.
type Slot = (Id, Text)
type Slots = Map<Slot, Id>

// What becomes of a slot where two ways meet that disagree about it.
type Merge =
  | plain           // It has either value. If only one way has set it, it has that way's.
  | absence_counts  // Not being set is a value too, so it's as real as whatever chose the way.
  | falls_back      // Where it isn't set, something else is used, which isn't worked out.
  | touches_owner   // Whoever chose the way may have changed the object that has the slot.

// The slots that the tracer keeps for itself, under names that no Python variable can have. A name
// that ends in a space is the start of several. See slot_for.
table Hidden | slot: Str    | merge: Merge {
  // Of any object.
  stamp      | "<set> "     | :absence_counts  // The write that last set some other slot.
  changed    | "<changed>"  | :touches_owner   // Who decided to change the object.
  script     | "<script> "  | :plain           // The stand-in that's at the end of some path.

  // Of a mock.
  calls      | "<calls>"    | :absence_counts  // It gets a new value at each call.
  reset      | "<reset>"    | :absence_counts  // The last `reset_mock()`.
  position   | "<position>" | :plain           // How many of its side effects it has given.
  spec       | "<spec>"     | :plain           // The test alone doesn't decide what it looks like.
  property   | "<property>" | :plain           // It's a PropertyMock, so reading it calls it.

  // Of a stand-in that's written by hand.
  wrapped    | "<wrapped>"  | :plain  // The function in a `staticmethod` or the like.
  fake_class | "<class>"    | :plain  // A fake's class.

  // These only have versions, which variants.stet merges.
  defined    | "<defined>"  | :plain  // A `def` or a `class` has been run.
  contents   | "<contents>" | :plain  // What's in a list by now.
  star       | "<star> "    | :plain  // A module has imported `*` from some other.
}

// Returns the name of one such slot, which is about this attribute, path or module.
fn Hidden.slot_for(self, subject: Str) -> Text { @slot + subject }

fn Hidden.has_slot(self, name: Str) -> Bool {
  if @slot.ends_with(" ") { name.starts_with(@slot) } else { name == @slot }
}

fn merge_of(name: Str) -> Merge {
  // On a way without a side effect, a mock gives its return value.
  if name == "side_effect" { return :falls_back }
  if not name.starts_with("<") { return :plain }
  Hidden.all.first_where(hidden => hidden.has_slot(name))?.merge else :plain
}

fn Tracer.get(self, owner: Id, name: Str) -> Id? {
  slot: Slot = (owner, name)
  @state.slots.get(slot) else @modules.slots.get(slot)
}

fn Tracer.set(edit self, owner: Id, name: Str, value: Id) {
  slot: Slot = (owner, name)
  for edit guard in @blocks.guards { guard.writes.add((slot, value)) }
  @state.slots[slot] = value
  @note_version(owner, name, value)
}

fn Tracer.bind(edit self, name: Str, value: Id) {
  scope = @stack.frame.outer_names.get(name) else @stack.frame.scope
  if @real_code.watched.get((scope, name)) is some(by) {
    _ = @hand_over(@things[value].node, [value], copy by)
  }

  @set(scope, name, value)
}

// Returns the nearest scope that has a variable.
fn Tracer.scope_of(self, name: Str, innermost: Id) -> Id? {
  var scope = innermost
  while @get(scope, name) is none {
    :scope(some(outer)) = @things[scope].shape else return none
    scope = outer
  }

  scope
}

// Returns what a slot holds once two ways have met. One of them may not have set it.
fn Tracer.either_in(edit self, node: Node, slot: Slot, one: Id, other: Id?) -> Id {
  second = other else @modules.slots.get(slot)
  if second == some(one) { return one }
  match (merge_of(slot.1), second) {
    (:touches_owner, _) => {
      @touch(slot.0, @trace_of_all([one, second else one], node))
      one
    }
    (_, some(_)) => @either(node, one, second)
    (:absence_counts, none) => @either(node, one, @make(:scalar, node))
    (:falls_back, none) =>
      @choose(node, @trace_of(one).or(@steering_at(node)).or(unknown(node)), [one])
    (:plain, none) => if @is_made_on_demand(slot, one) { one } else { @either(node, one, none) }
  }
}
