// Finds pytest's fixtures, and sets up those that a test asks for.
part of tracer

// pytest's scopes, in the order that it sets them up.
type Lifetime = session | package | module | class | function

data Fixture { name: Text?, autouse: Id?, lifetime: Lifetime }

fn Tracer.make_fixture(self, call: Call) -> Fixture {
  text =
    @texts_in(call.named.filter_map((name, id) => if name == "name" { some(id) } else { none }))
  Fixture {
    name: text.first(),
    autouse: call.named.get("autouse"),
    lifetime: call.named.get("scope").map(id => @lifetime_named(id)) else :function,
  }
}

// A scope that isn't written out may be the widest.
fn Tracer.lifetime_named(self, scope: Id) -> Lifetime {
  :literal(:text(name)) = @things[scope].shape else return :session
  Lifetime.from_name(name) else :session
}

fn Function.fixture(self) -> Fixture? {
  for decorator in @decorators {
    if decorator.mark is some(:fixture(fixture)) { return fixture }
  }

  none
}

// A scope that pytest looks in for fixtures, and the versions of the imports of `*` that lead to
// it.
data Holder { scope: Id, imports: List<Id> = [] }

// Returns the test's, with the nearest first. The class and its bases are one level, and so is each
// file with those that it imports `*` from.
fn Tracer.fixture_levels(self) -> List<List<Holder>> {
  [(@instance?.lineage else []).map(scope => Holder { scope })] + @test_file.fixture_modules
}

const class_level = 0
const file_level = 1

// A fixture that the test can use, on some course.
data Offer { name: Text, function: Id, fixture: Fixture, holder: Holder, level: Size }

// The nearest come first.
fn Tracer.visible_fixtures(self) -> List<Offer> {
  var visible = List<Offer>()
  for level, holders in @fixture_levels() {
    for holder in holders {
      for id in reverse @modules.fixtures {
        written = @things[id].node.text
        :function(function) = @things[id].shape else panic("a fixture is a function")
        is_here = (function.class else function.scope) == holder.scope
          or (@version_of(holder.scope, written) is some(version) and @variants_of(version).has(id))
        if is_here and function.fixture() is some(fixture) {
          visible.push(Offer {
            name: fixture.name else written,
            function: id,
            fixture,
            holder,
            level,
          })
        }
      }
    }
  }

  visible
}

// Whether a fixture is there on this run's course. What has taken its name may be a wrapper for it.
fn Tracer.is_on_course(edit self, offer: Offer) -> Bool {
  for version in offer.holder.imports {
    if @on_course(version) is none { return false }
  }

  value = @member_on_course([offer.holder.scope], copy @things[offer.function].node.text)
  value is some(id) and (id == offer.function or @things[id].shape is :opaque)
}

// The fixtures of one test.
type TestFixtures {
  visible: List<Offer>,
  values: Map<Text, Id>,  // Those that have been set up, and the parameters from a table.
  started: Set<Id> = Set(),
}

// A fixture that asks for its own name gets the one that it overrides.
fn Tracer.offer_for(edit self, fixtures: TestFixtures, name: Str) -> Offer? {
  for offer in fixtures.visible {
    if offer.name == name and not fixtures.started.has(offer.function) and @is_on_course(offer) {
      return offer
    }
  }

  none
}

// Returns the parameters that pytest fills, given what a function's call has so far.
fn wanted_parameters(call: Call, decorators: [Decorator]) -> List<Node> {
  mock_count = decorators.count(
    decorator => decorator.mark is some(:patch(patcher)) and patcher.replacement is none
  )
  parameters = call.node.all(:parameter)
  parameters[min(call.positional.size + mock_count, parameters.size)..].filter(
    parameter => parameter.find(:subject) is none and not parameter.text.starts_with("*")
  )
}

fn Tracer.fill_parameters(
  edit self,
  edit fixtures: TestFixtures,
  edit call: Call,
  decorators: [Decorator],
) {
  for parameter in wanted_parameters(call, decorators) {
    call.named[parameter.text] = @fixture_value(edit fixtures, parameter.text, parameter)
  }
}

// Returns a fixture's function, and the start of its call.
fn Tracer.fixture_call(self, id: Id) -> (Function, Call) {
  :function(function) = @things[id].shape else panic("a fixture is a function")
  var call = Call { node: @things[id].node }
  if function.class is not none and @instance is some(own) { call.positional.push(own.id) }
  (function, call)
}

fn Tracer.fixture_value(edit self, edit fixtures: TestFixtures, name: Str, parameter: Node) -> Id {
  if fixtures.values.get(name) is some(value) { return value }
  found = @offer_for(fixtures, name)?.function
  if edit @instance is some(own) { own.is_relied_on = true }
  value = if found is some(id) and not @may_be_overridden(id, name) {
    @set_up_fixture(edit fixtures, id)
  } else {
    @unseen_fixture(name, parameter)
  }

  fixtures.values[name] = value
  value
}

// Whether something nearer has a fixture's name, and may be a fixture whose source wasn't read.
fn Tracer.may_be_overridden(edit self, fixture: Id, name: Str) -> Bool {
  scopes = @fixture_levels().flat_map(holders => holders.map(holder => holder.scope))
  nearest = @member_on_course(scopes, name) else return false
  thing = @things[nearest]
  @things[fixture].node.text == name and match thing.shape {
    :imported(dotted) => dotted.cut_last('.') is (module, some(_))
      and standard.access(dotted) is none
      and @project.resolve(thing.node.place.file, module) is none
    :opaque | :mark(_) => true
    else => false
  }
}

fn Tracer.unseen_fixture(edit self, name: Str, parameter: Node) -> Id {
  if name == "monkeypatch" { return @add(@imported(parameter, "pytest.monkeypatch")) }
  if name is "mocker" | "class_mocker" | "module_mocker" | "package_mocker" | "session_mocker" {
    return @add(@imported(parameter, "pytest.mocker"))
  }

  if names.sounds_like_check(name) {
    @doubt(parameter, "the fixture `{name}` may make a check, going by its name")
  }

  @real_code.has_run_own_code = true
  if known.is_real_fixture(name) { return @make_opaque(real(parameter)) }
  @act(unknown(parameter))
  @make_opaque(unknown(parameter))
}

fn Tracer.set_up_fixture(edit self, edit fixtures: TestFixtures, id: Id) -> Id {
  fixtures.started.add(id)
  thing = copy @things[id]
  var (function, call) = @fixture_call(id)
  @fill_parameters(edit fixtures, edit call, function.decorators)
  @start_decorating_patches(function.decorators, edit call)

  first = @things.size
  value = if function.outline.is_generator {
    @follow_to_yield(id, function, call).value
  } else {
    @follow(id, function, call, true)
  }

  @stop_decorating_patches(function.decorators)
  if function.fixture()?.lifetime != some(:function) { @share(first) }
  if not is_wrapped(function.decorators) { return value }
  @touch(value, unknown(thing.node))
  @make_opaque(unknown(thing.node))
}
