// Follows a test through its code without running it, and reports on each check that it meets.
//
// The tracer works like an interpreter whose values say where they came from. What it can't follow
// becomes an unknown value or a doubt, so a gap here makes a test uncertain and not hollow.
part things, helpers
part statements
part expressions
part calls
part checks
part comparisons
part branches
part loops
part handlers
part contexts

import /src/discovery { Test }
import /src/exceptions
import /src/grading { Basis, Catching, Check, Finding }
import /src/known
import /src/names
import /src/outline { Outline }
import /src/project { Project }
import /src/python
import /src/syntax { Node, Place }

// A variable of a scope, or an attribute of an object.
type Slot = (Id, Text)
type Slots = Map<Slot, Id>

// The function or module whose code is being followed.
data Frame {
  scope: Id,
  innermost_loop: Loop = Loop {},

  use: Use = :value,         // What its caller wants its result for.
  is_in_test: Bool = false,  // It's part of the test, and can't be the code under test.
  raises_to_check: Bool = false,
  outer_names: Map<Text, Id> = Map(),  // The scope of each `global` and `nonlocal` variable.
  returned: Way = none,
  result: Id? = none,
  return_count: Int = 0,
  handler: Node? = none,  // The `except` clause that's being followed.
}

pub type Tracer {
  project: Frozen<Project>,
  file: Size,
  frame: Frame,
  things: List<Frozen<Thing>> = [],
  slots: Slots = Map(),

  // The slots as loading the modules left them. They're kept apart so that tests can share them.
  settled: Frozen<Slots> = Frozen.of(Slots()),

  // The function that each `def` made.
  definitions: Frozen<Map<Place, Id>> = Frozen.of(Map<Place, Id>()),

  recent: Recent = Recent {},

  // Whether any run gets to the code that's being followed, and if not, why.
  is_live: Bool = true,
  stop_reason: Text = "",

  // The least fixed of the conditions that led here.
  steering: Trace? = none,

  // The blocks around this point that may be interrupted, with the innermost last.
  guards: List<Guard> = [],

  calls: List<Active> = [],
  followed: Set<Place> = Set(),
  detours: Int = 0,

  // The variables that code which isn't followed may read, and those that it may assign.
  watched: Map<Slot, Trace> = Map(),
  volatile: Map<Slot, Trace> = Map(),

  findings: List<Finding> = [],
  finding_count: Int = 0,
  first_real_call: Node? = none,
}

// Follows the top level of a file, ready for its tests.
pub fn Tracer.new(project: Frozen<Project>, file: Size) -> Tracer {
  var tracer = Tracer { project, file, frame: Frame { scope: 0 } }
  tracer.load(file)
  tracer.findings.clear()
  tracer.first_real_call = none
  if tracer.detours <= max_detours { tracer.detours = 0 }
  tracer
}

fn Tracer.load(edit self, file: Size) {
  root = @project.files[file].tree.root
  @frame = Frame { scope: @make(:scope(none), root) }
  @run_block(root.children)
  @steering = none

  // Any test may change what a module holds, and the order of tests isn't known.
  for id in @frame.scope..@things.size {
    if @things[id].shape.is_mutable() { @touch(id, unknown(@things[id].node)) }
  }

  syntax.walk(root, node => {
    if node.kind is :global_names {
      for name in node.text.words() { @volatile[(@frame.scope, name)] = unknown(node) }
    }

    true
  })

  loaded = replace(edit @slots, Slots())
  @settled.edit_value(settled => {
    for slot, id in loaded { settled[slot] = id }
  })
}

// Returns what was found about a test's checks, in the order that they were met.
pub fn Tracer.examine(self, subject: Test) -> List<Finding> {
  var run = copy self
  run.run_test(subject)
  take run.findings
}

fn Tracer.run_test(edit self, subject: Test) {
  node = subject.function
  id = @definitions.get(node.place)
    else return @doubt(node, "the test's definition couldn't be followed")
  thing = copy @things[id]
  :function(function) = thing.shape else panic("a def makes a function")

  first = @things.size
  _ = @follow(id, function, Call { node, use: :effect }, true)
  @is_live = true
  @note_unused_functions(first)
  if @detours > max_detours {
    @doubt(node, "the test has too many calls and loops to follow them all")
  }

  if @findings.is_empty() { @note_no_checks(node) }
}

fn Tracer.note_no_checks(edit self, function: Node) {
  if @first_real_call is some(call) {
    @doubt(
      call,
      "the test has no check of its own, but fails if real code such as {quoted(call)} raises",
    )
  } else {
    @record(function, :no_check, "the test has no check, and no error from real code can fail it")
  }
}

fn Tracer.get(self, owner: Id, name: Str) -> Id? {
  slot: Slot = (owner, name)
  @slots.get(slot) else @settled.get(slot)
}

fn Tracer.set(edit self, owner: Id, name: Str, value: Id) {
  slot: Slot = (owner, name)
  for edit guard in @guards { guard.writes.add((slot, value)) }
  @slots[slot] = value
}

fn Tracer.bind(edit self, name: Str, value: Id) {
  scope = @frame.outer_names.get(name) else @frame.scope
  if @watched.get((scope, name)) is some(by) {
    _ = @hand_over(@things[value].node, [value], copy by)
  }

  @set(scope, name, value)
}

// Returns the nearest scope that has a variable.
fn Tracer.scope_of(self, name: Str, innermost: Id) -> Id? {
  var scope = innermost
  while @get(scope, name) is none {
    :scope(some(outer)) = @things[scope].shape else return none
    scope = outer
  }

  scope
}
