// Follows a test's setup in the order that pytest would.
part of tracer

// The methods and functions that unittest and pytest call by name.
table setup_lifetime(method: Str) -> Lifetime? {
  "setUpModule" or "setup_module" => :module
  "setUpClass" or "setup_class"   => :class
  "__init__" or "setup_function" or "setup_method" or "setup" => :function
  "setUp" or "asyncSetUp"         => :function
  else                            => none
}

// `asker` is what wants the fixture.
type SetupStep = method(name: Text) | fixture(name: Text, asker: Node)

// Adds the fixtures that the test asks for to its call, which has the parameters from its tables.
fn Tracer.set_up(edit self, edit call: Call, decorators: [Decorator]) {
  var fixtures = TestFixtures {
    visible: @visible_fixtures(),
    values: replace(edit call.named, Map()),
  }

  @progress.is_in_shared_code = true
  for step in @setup_steps(fixtures, call, decorators) {
    match step {
      :method(name) => @run_shared(name)
      :fixture(name, asker) => _ = @fixture_value(edit fixtures, name, asker)
    }
  }

  @fill_parameters(edit fixtures, edit call, decorators)
  @progress.is_in_shared_code = false
}

// Returns the steps in order. A fixture that one of them asks for may yet be brought forward.
fn Tracer.setup_steps(
  edit self,
  fixtures: TestFixtures,
  call: Call,
  decorators: [Decorator],
) -> List<SetupStep> {
  var steps = methods("__init__")
  for level in reverse file_level + 1..@fixture_levels().size {
    steps.extend(@automatic_steps(fixtures, level, call.node))
  }

  steps.extend(methods("setUpModule setup_module setup_function"))
  steps.extend(@automatic_steps(fixtures, file_level, call.node))
  steps.extend(methods("setUpClass setup_class setup_method setup"))
  steps.extend(@automatic_steps(fixtures, class_level, call.node))
  for decorator in decorators {
    some(:use_fixtures(listed)) = decorator.mark else continue
    for name in listed { steps.push(:fixture(name, decorator.node)) }
  }

  steps.extend(asked_for_by(call, decorators))
  @add_indirect_steps(fixtures, edit steps)
  steps.extend(methods("setUp asyncSetUp"))
  lifetimes = steps.map(step => @lifetime_of(fixtures, step))
  List.filled_by(steps.size, at => at).sorted_by(at => Int(lifetimes[at])).map(at => steps[at])
}

fn methods(listed: Str) -> List<SetupStep> { listed.words().map(name => SetupStep.method(name)) }

fn asked_for_by(call: Call, decorators: [Decorator]) -> List<SetupStep> {
  wanted_parameters(call, decorators).map(parameter => SetupStep.fixture(parameter.text, parameter))
}

fn Tracer.automatic_steps(
  edit self,
  fixtures: TestFixtures,
  level: Size,
  asker: Node,
) -> List<SetupStep> {
  fixtures.visible
    .filter(offer => offer.level == level and @is_automatic(offer))
    .sorted_by(offer => copy @things[offer.function].node.text)
    .map(offer => SetupStep.fixture(offer.name, asker))
}

fn Tracer.is_automatic(edit self, offer: Offer) -> Bool {
  offer.fixture.autouse is some(flag) and @is_on_course(offer) and @is_true_on_course(flag)
}

// Adds the fixtures that these ask for in turn, since one with a wider scope goes before them all.
fn Tracer.add_indirect_steps(edit self, fixtures: TestFixtures, edit steps: List<SetupStep>) {
  var seen = Set.of(fixtures.values.keys()), at = 0
  while copy steps.get(at) is some(step) {
    at += 1
    if step is :fixture(name, _) and seen.add(name) and @offer_for(fixtures, name) is some(offer) {
      (function, call) = @fixture_call(offer.function)
      steps.extend(asked_for_by(call, function.decorators))
    }
  }
}

fn Tracer.lifetime_of(edit self, fixtures: TestFixtures, step: SetupStep) -> Lifetime {
  match step {
    :method(name) => setup_lifetime(name) else panic("it's a method for setup")
    :fixture(name, _) => @offer_for(fixtures, name)?.fixture.lifetime else :function
  }
}
