// What the tracer knows as it goes, and what it carries over when it leaves off.
//
// It leaves off in three places: to load another file, to go back to a `yield`, and to go back to
// the start of a loop. By default a field is part of how things stand in the Python that's being
// followed. So another file starts without it, and going back undoes it. A new field belongs with
// those, unless it has the same reason as one of Tracer's first few, which the functions at the end
// of this file carry over.
part of tracer

pub type Tracer {
  // These never change.
  project: Frozen<Project>,
  roster: Frozen<Roster>,
  file: Size,

  // The objects, and what's known of them, are shared with each file that's loaded.
  things: List<Frozen<Thing>> = [],
  modules: Modules = Modules {},
  escapes: Escapes = Escapes {},

  // Going back to a `yield` keeps these, since the generator's call has ended for its caller, and
  // the code after the `yield` will run in the end.
  stack: Stack,
  evidence: Evidence = Evidence {},
  course: Course = Course {},

  // Going back never undoes work, so it keeps this count of calls and extra passes.
  detours: Int = 0,

  // It's false once the items that come this way depend on a list that may have been changed. Going
  // back to the start of a loop keeps it, since the second time round relies on the first.
  is_selection_sure: Bool = true,

  // The rest have the default.
  is_live: Bool = true,    // Whether any run gets to the code that's being followed.
  stop_reason: Text = "",  // If none does, why.
  state: State = State {},
  blocks: Blocks = Blocks {},
  recent: Recent = Recent {},
  test_file: TestFile = TestFile {},
  instance: Instance? = none,
  progress: Progress = Progress {},
  stand_ins: StandIns = StandIns {},
  real_code: RealCode = RealCode {},
}

// What loading the modules has made.
data Modules {
  scopes: Map<Size, Id> = Map(),         // By file.
  stars: Map<Size, List<Text>> = Map(),  // The modules that each file imports `*` from.

  // These are kept apart from a test's own slots, so that the tests can share them.
  slots: Frozen<Slots> = Frozen.of(Slots()),
  versions: Frozen<Slots> = Frozen.of(Slots()),

  // What each `def` and `class` made, outside functions.
  definitions: Frozen<Map<Place, Id>> = Frozen.of(Map<Place, Id>()),
  obstacles: Map<Place, Text> = Map(),  // Why one of those may never be reached.
  failures: Map<Size, Text> = Map(),    // The same for the end of a file.
  classes: List<Id> = [],
  fixtures: List<Id> = [],
  // What each `parametrize` was given.
  tables: Frozen<Map<Id, Value>> = Frozen.of(Map<Id, Value>()),
  columns: Frozen<Map<Id, List<Column>>> = Frozen.of(Map<Id, List<Column>>()),  // By mark.
}

// What code that isn't followed can get at for good, in whichever file it was given the chance.
data Escapes {
  volatile: Map<Slot, Trace> = Map(),  // The variables that it may assign.

  // The mocks that each real object may have kept, and the other objects that have kept some.
  given: Map<Path, Set<Id>> = Map(),
}

// The calls that are under way.
data Stack {
  frame: Frame,
  calls: List<Active> = [],
  pauses: List<Pause> = [],  // The `yield`s that the innermost generator has come to.
  steering: Trace? = none,   // The least fixed of the conditions that led here.
}

// The function or module whose code is being followed.
data Frame {
  scope: Id,
  innermost_loop: Loop = Loop {},

  is_class: Bool = false,
  class: Id? = none,         // For a method, the scope of its class.
  use: Use = :value,         // What its caller wants its result for.
  is_in_test: Bool = false,  // It's part of the test, and can't be the code under test.
  raises_to_check: Bool = false,
  outer_names: Map<Text, Id> = Map(),  // The scope of each `global` and `nonlocal` variable.
  returned: Way = none,
  result: Id? = none,
  return_count: Int = 0,
  handler: Node? = none,  // The `except` clause that's being followed.
}

// What has been found out about the test's checks.
data Evidence {
  findings: List<Finding> = [],
  count: Int = 0,                 // This includes those that weren't worth keeping.
  teardown_check: Place? = none,  // The last check in a teardown that may work.
}

// What differs from one way through the code to another. branches.stet parts and joins the ways.
data State {
  slots: Slots = Map(),
  versions: Slots = Map(),  // These are only made while a file is being loaded. See variants.stet.
  obstacles: List<Text> = [],  // Why perhaps no run comes this way, with the earliest reason first.
  selection: Selection = :all,  // The items of Blocks.tables that can come this way.
}

// The blocks around the code that's being followed. Each list has the innermost last.
data Blocks {
  guards: List<Guard> = [],  // Those that may be interrupted.
  tables: List<Id> = [],     // The loops and tables of constants that are being gone through.
  verdict_count: Int = 0,    // How many conditions their items have had a say in.

  // If the innermost `if` has a condition that isn't real, RealCode.activity as it was entered.
  unreal_branch_at: Int? = none,
}

// What's worked out once for all of a file's tests.
data TestFile {
  fixture_modules: List<List<Holder>> = [],  // See fixture_levels.
  replaced_classes: Set<Place> = Set(),
  only_read: Set<Id> = Set(),  // Its lists, sets and dicts that nothing can change.
}

// How far the tracer has got with a test.
data Progress {
  is_loading: Bool = false,
  is_in_shared_code: Bool = false,  // It's setup or teardown, which isn't this test's alone.
  is_tearing_down: Bool = false,
  followed: Set<Place> = Set(),  // The functions that have been called.
}

// What the test has done with mocks and patches.
data StandIns {
  // When each attribute of a mock, or each stand-in, was last set.
  written_at: Map<Slot, Write> = Map(),
  own_calls: Map<Id, OwnCall> = Map(),
  unawaited: Set<Id> = Set(),  // The mocks whose results the test has kept without awaiting them.

  // The test may have changed a mock's script in some way that wasn't followed.
  may_be_rescripted: Bool = false,

  patched: Set<Slot> = Set(),  // The attributes that are patched now.
  planted: List<Id> = [],      // The stand-ins that real code hasn't yet had a chance to find.

  // The names that a patch has had, if it isn't known where it is or when it ends.
  maybe_patched: Set<Text> = Set(),

  // The class of each real object that the test has made, whose patches apply to it.
  made_by: Map<Id, Id> = Map(),
}

// What has run that the test doesn't decide, and what that can see.
data RealCode {
  activity: Int = 0,   // How many times any has run.
  last: Node? = none,  // The last whose errors would fail the test.

  // Who may have written what the standard library reads, such as a file.
  has_run_own_code: Bool = false,
  may_have_saved_answer: Bool = false,

  lent: List<Id> = [],  // What the library has been given since the project's own code last ran.
  watched: Map<Slot, Trace> = Map(),  // The variables that code which isn't followed may read.
  own_steps: OwnSteps = OwnSteps {},
}

// Returns a tracer for the top level of another file, which has the shared fields until
// end_loading. Nothing else that's under way in the importer has a bearing on it.
fn Tracer.start_loading(edit self, scope: Id) -> Tracer {
  Tracer {
    project: copy @project,
    roster: copy @roster,
    file: @file,
    things: replace(edit @things, []),
    modules: replace(edit @modules, Modules {}),
    escapes: replace(edit @escapes, Escapes {}),
    stack: Stack { frame: Frame { scope } },
    progress: Progress { is_loading: true },
  }
}

fn Tracer.end_loading(edit self, take loader: Tracer) {
  @things = take loader.things
  @modules = take loader.modules
  @escapes = take loader.escapes

  // The importer's next real code may find what the file gave the library. And if the file was too
  // much to follow, so is the test.
  @real_code.lent.extend(loader.real_code.lent)
  if loader.detours > max_detours { @detours = loader.detours }
}

// Goes back to how things stood at a `yield`, once the rest of its generator has been followed.
fn Tracer.go_back_to_yield(edit self, take paused: Tracer) {
  self = Tracer { ..paused, stack: @stack, evidence: @evidence, course: @course, detours: @detours }
}

// Goes back to the start of a loop, to follow it for fewer items. What the others found is dropped.
fn Tracer.go_back_to_loop(edit self, take before: Tracer) {
  self = Tracer { ..before, detours: @detours, is_selection_sure: @is_selection_sure }
}
