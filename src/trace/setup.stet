// Follows a test's setup and teardown, in the order that pytest would.
part of tracer

// When a hook is called. The autouse fixtures of each level come between the first four.
type Stage = first | with_file | with_class | last | teardown

// Where a hook is looked for, and which tests it's for.
type Home =
  | module    // It's in the file, for all of them.
  | function  // It's in the file, for those that aren't in a class.
  | class

// The methods and functions that unittest and pytest call by name, in order within each stage.
table Hook          | method: Str         | stage: Stage | home: Home | lifetime: Lifetime {
  init              | "__init__"          | :first       | :class     | :function
  set_up_module     | "setUpModule"       | :with_file   | :module    | :module
  setup_module      | "setup_module"      | :with_file   | :module    | :module
  setup_function    | "setup_function"    | :with_file   | :function  | :function
  set_up_class      | "setUpClass"        | :with_class  | :class     | :class
  setup_class       | "setup_class"       | :with_class  | :class     | :class
  setup_method      | "setup_method"      | :with_class  | :class     | :function
  setup             | "setup"             | :with_class  | :class     | :function
  set_up            | "setUp"             | :last        | :class     | :function
  async_set_up      | "asyncSetUp"        | :last        | :class     | :function
  teardown          | "teardown"          | :teardown    | :class     | :function
  teardown_function | "teardown_function" | :teardown    | :function  | :function
  teardown_method   | "teardown_method"   | :teardown    | :class     | :function
  async_tear_down   | "asyncTearDown"     | :teardown    | :class     | :function
  tear_down         | "tearDown"          | :teardown    | :class     | :function
  teardown_class    | "teardown_class"    | :teardown    | :class     | :class
  tear_down_class   | "tearDownClass"     | :teardown    | :class     | :class
  teardown_module   | "teardown_module"   | :teardown    | :module    | :module
  tear_down_module  | "tearDownModule"    | :teardown    | :module    | :module
}

const hook_methods: Set<Text> = Set.of(Hook.all.map(hook => copy hook.method))

fn is_hook(method: Str) -> Bool { hook_methods.has(method) }

// `asker` is what wants the fixture.
type SetupStep = hook(Hook) | fixture(name: Text, asker: Node)

// Adds the fixtures that the test asks for to its call, which has the parameters from its tables.
fn Tracer.set_up(edit self, edit call: Call, decorators: [Decorator]) {
  var fixtures = TestFixtures {
    visible: @visible_fixtures(),
    values: replace(edit call.named, Map()),
  }

  @progress.is_in_shared_code = true
  for step in @setup_steps(fixtures, call, decorators) {
    match step {
      :hook(hook) => @run_hook(hook)
      :fixture(name, asker) => _ = @fixture_value(edit fixtures, name, asker)
    }
  }

  @fill_parameters(edit fixtures, edit call, decorators)
  @progress.is_in_shared_code = false
}

// Returns the steps in order. A fixture that one of them asks for may yet be brought forward.
fn Tracer.setup_steps(
  edit self,
  fixtures: TestFixtures,
  call: Call,
  decorators: [Decorator],
) -> List<SetupStep> {
  var steps = hooks_at(:first)
  for level in reverse file_level + 1..@fixture_levels().size {
    steps.extend(@automatic_steps(fixtures, level, call.node))
  }

  steps.extend(hooks_at(:with_file))
  steps.extend(@automatic_steps(fixtures, file_level, call.node))
  steps.extend(hooks_at(:with_class))
  steps.extend(@automatic_steps(fixtures, class_level, call.node))
  for decorator in decorators {
    some(:use_fixtures(listed)) = decorator.mark else continue
    for name in listed { steps.push(:fixture(name, decorator.node)) }
  }

  steps.extend(asked_for_by(call, decorators))
  @add_indirect_steps(fixtures, edit steps)
  steps.extend(hooks_at(:last))
  lifetimes = steps.map(step => @lifetime_of(fixtures, step))
  List.filled_by(steps.size, at => at).sorted_by(at => Int(lifetimes[at])).map(at => steps[at])
}

fn hooks_at(stage: Stage) -> List<SetupStep> {
  Hook.all.filter(hook => hook.stage == stage).map(hook => SetupStep.hook(hook))
}

fn asked_for_by(call: Call, decorators: [Decorator]) -> List<SetupStep> {
  wanted_parameters(call, decorators).map(parameter => SetupStep.fixture(parameter.text, parameter))
}

fn Tracer.automatic_steps(
  edit self,
  fixtures: TestFixtures,
  level: Size,
  asker: Node,
) -> List<SetupStep> {
  fixtures.visible
    .filter(offer => offer.level == level and @is_automatic(offer))
    .sorted_by(offer => copy @things[offer.function].node.text)
    .map(offer => SetupStep.fixture(offer.name, asker))
}

fn Tracer.is_automatic(edit self, offer: Offer) -> Bool {
  offer.fixture.autouse is some(flag) and @is_on_course(offer) and @is_true_on_course(flag)
}

// Adds the fixtures that these ask for in turn, since one with a wider scope goes before them all.
fn Tracer.add_indirect_steps(edit self, fixtures: TestFixtures, edit steps: List<SetupStep>) {
  var seen = Set.of(fixtures.values.keys()), at = 0
  while copy steps.get(at) is some(step) {
    at += 1
    if step is :fixture(name, _) and seen.add(name) and @offer_for(fixtures, name) is some(offer) {
      (function, call) = @fixture_call(offer.function)
      steps.extend(asked_for_by(call, function.decorators))
    }
  }
}

fn Tracer.lifetime_of(edit self, fixtures: TestFixtures, step: SetupStep) -> Lifetime {
  match step {
    :hook(hook) => hook.lifetime
    :fixture(name, _) => @offer_for(fixtures, name)?.fixture.lifetime else :function
  }
}

fn Tracer.tear_down(edit self) {
  @progress.is_in_shared_code = true
  for hook in Hook.all {
    if hook.stage is :teardown { @run_hook(hook) }
  }

  @progress.is_in_shared_code = false
}

// Runs a hook, if the test has it.
fn Tracer.run_hook(edit self, hook: Hook) {
  owner: Instance? = match hook.home {
    :module => none
    :function => if @instance is none { none } else { return }
    :class => copy @instance else return
  }

  id = @member_on_course(owner?.lineage else [@stack.frame.scope], hook.method) else return
  if owner is not none and edit @instance is some(own) { own.is_relied_on = true }
  thing = copy @things[id]
  :function(function) = thing.shape else {
    _ = @call(id, Call { node: thing.node })
    return
  }

  first = @things.size
  var call = Call { node: thing.node, use: :effect }
  if owner is some(own) { call.positional.push(own.id) }
  @start_decorating_patches(function.decorators, edit call)
  if @is_live { _ = @follow(id, function, call, true) }
  @stop_decorating_patches(function.decorators)
  if hook.stage is not :teardown and hook.lifetime is not :function { @share(first) }
}
