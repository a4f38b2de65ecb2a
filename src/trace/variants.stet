// Keeps apart the ways that a file may be loaded, as far as a test's marks and setup go.
//
// A file is only followed once, and its variables stand for all of those ways. But each also has a
// version, which says what it is on each. A test is followed once for each way that it depends on.
part of tracer

// What something is on each of the two ways that met at `junction`. It's none where it isn't there.
data Variants { junction: Id, values: [Id?; 2], obstacles: [Text?; 2] }

// One of those ways, and why it may never be taken.
data Turn { junction: Id, side: Size, obstacle: Text? }

// The way that one run of a test takes its files to have been loaded.
data Course {
  turns: Map<Id, Turn> = Map(),

  // The turns that this run has taken for want of one, each with the other that it could have.
  open: List<(Turn, Turn)> = [],

  is_skipped: Bool = false,  // No more turns can make any difference.
}

// This keeps the time that a test takes within bounds. Past it, the test isn't called hollow.
const max_courses = 128

// Returns the versions of the slots where two ways meet. `slots` has their values there, and the
// things from `first_new` on were made for those.
fn Tracer.meet_versions(
  edit self,
  node: Node,
  ways: [Slots; 2],
  obstacles: [Text?; 2],
  slots: Slots,
  first_new: Id,
) -> Slots {
  var versions = copy ways[0]
  for slot, id in ways[1] { versions[slot] = id }
  junction = @make(:scalar, node)
  for slot, edit version in versions {
    earlier = @modules.versions.get(slot)
    var values: [Id?; 2] = [ways[0].get(slot) else earlier, ways[1].get(slot) else earlier]
    if values[0] == values[1] { continue }
    for edit value in values {
      // A list that one way has left alone has what it was made with.
      if value is none and slot.1 == Hidden.contents.slot { value = @add(@things[slot.0].value) }
    }

    // If the slot's new value has them too, they go wherever that's assigned.
    version = if slots.get(slot) is some(id) and id >= first_new {
      id
    } else {
      @make(:scalar, node)
    }

    @set_variants(version, Variants { junction, values, obstacles })
  }

  versions
}

fn Tracer.set_variants(edit self, id: Id, take variants: Variants) {
  kept = Frozen.of(variants)
  @things[id].edit_value(thing => thing.detail.variants = kept)
}

// Returns the obstacle that each of two ways has met since they parted.
fn own_obstacles(one: [Text], other: [Text]) -> [Text?; 2] {
  shared_count = shared_obstacles(one, other).size
  [one[shared_count..].last(), other[shared_count..].last()]
}

fn Tracer.note_version(edit self, owner: Id, name: Str, value: Id) {
  slot: Slot = (owner, name)
  if @progress.is_loading { @state.versions[slot] = value }
}

fn Tracer.version_of(self, owner: Id, name: Str) -> Id? {
  slot: Slot = (owner, name)
  @state.versions.get(slot)
    else @state.slots.get(slot)
    else @modules.versions.get(slot)
    else @get(owner, name)
}

// Follows a call that may change a list of marks.
fn Tracer.note_list_call(edit self, callee: Id, call: Call) {
  (list, method): (Id, Text) = match @things[callee].shape {
    :member(owner, name) => (owner, name)
    else => (@path_of(callee).0, @path_of(callee).1.trim_prefix("."))
  }

  is_harmless = call.positional.all(id => @as_mark(@things[id].node, id) is some(:harmless))
  if method is "clear" | "pop" | "remove" {
    @note_contents(call.node, list, [])
  } else if method is "append" | "extend" | "insert" and not is_harmless {
    @note_contents(call.node, list, [list] + call.positional)
  }
}

// The same for the result of an operator, which it returns.
fn Tracer.noting_sum(edit self, node: Node, sum: Id, operands: [Id]) -> Id {
  if @progress.is_loading and node.text == "Add" { @note_contents(node, sum, operands) }
  sum
}

// Notes that a list has these things in it from now on, or whatever is in them now.
fn Tracer.note_contents(edit self, node: Node, list: Id, parts: [Id]) {
  var copies = List<Id>()
  for id in parts {
    copies.push(@version_of(id, Hidden.contents.slot) else @add(@things[id].value))
  }

  whole = @make_implied(node, Display { kind: :list, items: copies })
  @note_version(list, Hidden.contents.slot, whole)
}

// Returns everything that a version is on any way.
fn Tracer.variants_of(self, version: Id) -> List<Id> {
  var pending: List<Id> = [version], seen = Set<Id>()
  while pending.pop() is some(id) {
    if seen.add(id) and @things[id].detail.variants is some(variants) {
      pending.extend(variants.values.filter_map(value => value))
    }
  }

  seen.keys().filter(id => @things[id].detail.variants is none)
}

// Returns what a version is on this run's course.
fn Tracer.on_course(edit self, version: Id?) -> Id? {
  var id = try version
  while copy @things[id].detail.variants is some(variants) { id = try @turn_at(variants) }
  id
}

// Takes just one turn. Unless the course says otherwise, it leads to where there's nothing.
fn Tracer.turn_at(edit self, variants: Variants) -> Id? {
  junction = variants.junction
  if not @course.turns.has(junction) {
    (side, other): (Size, Size) = if variants.values[1] is none { (1, 0) } else { (0, 1) }
    turn = Turn { junction, side, obstacle: variants.obstacles[side] }
    @course.turns[junction] = turn
    if not @course.is_skipped {
      @course.open.push((turn, Turn { junction, side: other, obstacle: variants.obstacles[other] }))
    }
  }

  variants.values[@course.turns[junction].side]
}

fn Tracer.member_on_course(edit self, scopes: [Id], name: Str) -> Id? {
  for scope in scopes {
    if @on_course(@version_of(scope, name)) is some(id) { return id }
  }

  none
}

// Whether a value is true on this run's course. One that isn't worked out may be either.
fn Tracer.is_true_on_course(edit self, value: Id) -> Bool {
  id = @on_course(value) else return false
  if @truth(id) is some(is_true) { return is_true }
  obstacles = [@why_always(id, true), @why_always(id, false)]
  @turn_at(Variants {
    junction: @things[id].identity.likeness else id,
    values: [none, id],
    obstacles,
  }) is not none
}

fn Tracer.why_always(self, value: Id, is_true: Bool) -> Text? {
  if @may_always_be(value, is_true) { @perhaps_always(@things[value].node, is_true) } else { none }
}

// Returns the turns that lead to these definitions.
fn Tracer.course_to(self, definitions: [Id]) -> Course {
  var course = Course {}
  for definition in definitions {
    var version = @version_of(definition, Hidden.defined.slot)
    while version is some(id) and @things[id].detail.variants is some(variants) {
      side: Size = if variants.values[0] is none { 1 } else { 0 }
      junction = variants.junction
      _ = course.turns.get_or_insert(junction, Turn { junction, side, obstacle: none })
      version = variants.values[side]
    }
  }

  course
}

// What was found out about a test, on one course or on the best of several.
data Outcome { findings: List<Finding>, course: Course = Course {}, teardown_check: Place? = none }

fn Outcome.is_effective(self) -> Bool { grading.grade(@findings) is :effective }

// Of two hollow outcomes, one where the test runs says more.
fn Outcome.rank(self) -> Int {
  match grading.grade(@findings) {
    :hollow => if @course.is_skipped { 0 } else { 1 }
    :uncertain => 2
    :effective => 3
  }
}

// Follows a test on each course that takes these turns, until it's sure to be effective.
fn Tracer.best_outcome(
  self,
  test_id: Id,
  class: Id?,
  is_open: Bool,
  start: Course,
  edit count: Int,
) -> Outcome {
  count += 1
  if count > max_courses {
    reason = "the test's marks and setup depend on too many conditions to follow them all"
    return Outcome { findings: grading.held_back([], :unsure, @things[test_id].node.place, reason) }
  }

  var best = @outcome_on(test_id, class, is_open, start)
  var open = copy best.course.open
  while open.pop() is some((taken, other)) {
    if best.is_effective() and taken.obstacle is none { continue }
    var next = copy start
    for (turn, _) in open { next.turns[turn.junction] = turn }
    next.turns[other.junction] = other
    second = @best_outcome(test_id, class, is_open, next, edit count)
    if best.is_effective() and second.is_effective() { continue }
    best = better(@after_turn(best, taken), @after_turn(second, other))
  }

  best
}

fn Tracer.after_turn(self, take outcome: Outcome, turn: Turn) -> Outcome {
  if outcome.is_effective() and turn.obstacle is some(obstacle) {
    reason = "the test only works on a way that may never be taken, because {obstacle}"
    place = @things[turn.junction].node.place
    outcome.findings = grading.held_back(outcome.findings, :unsure, place, reason)
  }

  outcome
}

fn better(take one: Outcome, take other: Outcome) -> Outcome {
  // The harm would be to lose a way on which the test works, or to make one up.
  claim (grading.grade(result.findings) is :effective)
    == (grading.grade(old one.findings) is :effective
      or grading.grade(old other.findings) is :effective)
  claim (grading.grade(result.findings) is :hollow)
    == (grading.grade(old one.findings) is :hollow and grading.grade(old other.findings) is :hollow)

  teardown_check = one.teardown_check else other.teardown_check
  if other.rank() > one.rank() {
    Outcome { ..other, teardown_check }
  } else {
    Outcome { ..one, teardown_check }
  }
}
