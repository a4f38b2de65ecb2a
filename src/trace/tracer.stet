// Follows a test through its code without running it, and reports on each check that it meets.
//
// The tracer works like an interpreter whose values say where they came from. What it can't follow
// becomes an unknown value or a doubt, so a gap here makes a test uncertain and not hollow. Start
// with things.stet, for the values, and runner.stet, which takes a test from setup to teardown.
part things
part slots
part statements
part expressions
part calls
part library
part checks
part comparisons
part echoes
part branches
part loops
part items
part values
part layouts
part deferred
part handlers
part contexts
part helpers
part classes
part assertions
part runner
part heirs
part decorators
part setup
part fixtures
part variants
part mocks
part patches
part paths
part replacements
part steps
part modules

import /src/bindings
import /src/constants { Value }
import /src/discovery { Test }
import /src/exceptions
import /src/grading { Basis, Catching, Check, Finding }
import /src/known
import /src/names
import /src/outline { Outline }
import /src/project { Project }
import /src/python
import /src/selections { Selection }
import /src/standard
import /src/syntax { Node, Place }

// The function or module whose code is being followed.
data Frame {
  scope: Id,
  innermost_loop: Loop = Loop {},

  is_class: Bool = false,
  class: Id? = none,         // For a method, the scope of its class.
  use: Use = :value,         // What its caller wants its result for.
  is_in_test: Bool = false,  // It's part of the test, and can't be the code under test.
  raises_to_check: Bool = false,
  outer_names: Map<Text, Id> = Map(),  // The scope of each `global` and `nonlocal` variable.
  returned: Way = none,
  result: Id? = none,
  return_count: Int = 0,
  handler: Node? = none,  // The `except` clause that's being followed.
}

// What loading the modules has made.
data Modules {
  scopes: Map<Size, Id> = Map(),         // By file.
  stars: Map<Size, List<Text>> = Map(),  // The modules that each file imports `*` from.

  // These are kept apart from a test's own slots, so that the tests can share them.
  slots: Frozen<Slots> = Frozen.of(Slots()),
  versions: Frozen<Slots> = Frozen.of(Slots()),

  // What each `def` and `class` made, outside functions.
  definitions: Frozen<Map<Place, Id>> = Frozen.of(Map<Place, Id>()),
  obstacles: Map<Place, Text> = Map(),  // Why one of those may never be reached.
  failures: Map<Size, Text> = Map(),    // The same for the end of a file.
  classes: List<Id> = [],
  fixtures: List<Id> = [],
  // What each `parametrize` was given.
  tables: Frozen<Map<Id, Value>> = Frozen.of(Map<Id, Value>()),
  columns: Frozen<Map<Id, List<Column>>> = Frozen.of(Map<Id, List<Column>>()),  // By mark.
}

pub type Tracer {
  project: Frozen<Project>,
  file: Size,
  frame: Frame,
  things: List<Frozen<Thing>> = [],
  slots: Slots = Map(),

  // See variants.stet. Versions are only made while a file is being loaded.
  is_loading: Bool = false,
  versions: Slots = Map(),
  course: Course = Course {},

  modules: Modules = Modules {},
  fixture_modules: List<List<Holder>> = [],  // See fixture_levels.
  replaced_classes: Set<Place> = Set(),
  only_read: Set<Id> = Set(),  // The file's lists, sets and dicts that nothing can change.

  recent: Recent = Recent {},

  // Whether any run gets to the code that's being followed, and if not, why.
  is_live: Bool = true,
  stop_reason: Text = "",

  // Why perhaps none does, with the earliest reason first.
  obstacles: List<Text> = [],

  // The tables of constants that are being gone through, with the innermost last, and their items
  // that can come this way. That isn't sure once it depends on a list that may have been changed.
  tables: List<Id> = [],
  selection: Selection = :all,
  is_selection_sure: Bool = true,
  verdict_count: Int = 0,  // How many conditions the items have had a say in.

  // The least fixed of the conditions that led here.
  steering: Trace? = none,

  // If the innermost `if` has a condition that isn't real, what `activity` was as it was entered.
  unreal_branch_at: Int? = none,

  // The blocks around this point that may be interrupted, with the innermost last.
  guards: List<Guard> = [],

  calls: List<Active> = [],
  followed: Set<Place> = Set(),
  detours: Int = 0,  // Calls and extra passes, which max_detours limits.
  pauses: List<Pause> = [],

  // The variables that code which isn't followed may read, and those that it may assign.
  watched: Map<Slot, Trace> = Map(),
  volatile: Map<Slot, Trace> = Map(),

  instance: Instance? = none,
  is_in_shared_code: Bool = false,  // It's setup or teardown, which isn't this test's alone.
  is_tearing_down: Bool = false,
  teardown_check: Place? = none,  // The last check there that may work.

  // How many times code has run that the test doesn't decide.
  activity: Int = 0,

  // When each attribute of a mock, or each stand-in, was last set.
  written_at: Map<Slot, Write> = Map(),
  own_calls: Map<Id, OwnCall> = Map(),
  own_steps: OwnSteps = OwnSteps {},
  unawaited: Set<Id> = Set(),  // The mocks whose results the test has kept without awaiting them.

  // The test may have changed a mock's script in some way that wasn't followed.
  may_be_rescripted: Bool = false,

  // The attributes that are patched now, and the stand-ins that real code hasn't yet had a chance
  // to find.
  patched: Set<Slot> = Set(),
  planted: List<Id> = [],

  // The names that a patch has had, if it isn't known where it is or when it ends.
  maybe_patched: Set<Text> = Set(),

  // Who may have written what the standard library reads, such as a file.
  has_run_own_code: Bool = false,
  may_have_saved_answer: Bool = false,

  // What the library has been given since the project's own code last ran.
  lent: List<Id> = [],

  // The class of each real object that the test has made, whose patches apply to it.
  made_by: Map<Id, Id> = Map(),

  // The mocks that each real object may have kept, and the other objects that have kept some.
  given: Map<Path, Set<Id>> = Map(),

  findings: List<Finding> = [],
  finding_count: Int = 0,
  last_real_code: Node? = none,  // The last whose errors would fail the test.
}

// Follows the top level of a file, ready for its tests.
pub fn Tracer.new(project: Frozen<Project>, file: Size) -> Tracer {
  var tracer = Tracer { project, file, frame: Frame { scope: all_modules } }
  _ = tracer.make(:scope(none), project.files[file].tree.root)
  tracer.replaced_classes = discovery.replaced_classes(project.files[file].tree.root)
  tracer.enter(file)
  tracer.only_read = tracer.displays_named(bindings.only_read_in(project.files[file].tree.root))
  tracer
}

// Gets ready to run tests as a runner does that finds them in this file.
fn Tracer.enter(edit self, file: Size) {
  @frame.scope = @load(file)
  @fixture_modules.clear()
  for source in [file] + @project.conftests(file) {
    var holders = List<Holder>()
    @add_fixture_module(edit holders, source, [])
    @fixture_modules.push(holders)
  }
}

// Notes that other tests may have changed the things from `first` on, since their order isn't
// known.
fn Tracer.share(edit self, first: Id) {
  for id in first..@things.size {
    thing = copy @things[id]
    if thing.shape.is_mutable() { @touch(id, unknown(thing.node)) }
  }

  @activity += 1

  // What these lead to has to be worked out again, now that more is defined.
  for id in first..@things.size {
    if @things[id].shape is :function(_) | :class(_) and @things[id].touched is not none {
      @things[id].edit_value(thing => thing.touched = none)
    }
  }

  own = @instance?.id else return
  for slot, id in copy @slots {
    if slot.0 == own and id >= first and @is_scalar(id) {
      @slots[slot] = @make_opaque(@things[id].trace.blurred(@things[id].node))
    }
  }
}
