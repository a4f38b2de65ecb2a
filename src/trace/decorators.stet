// Follows decorators and pytest's marks.
part of tracer

// A decorator whose meaning is known.
type Mark =
  | skip
  | possible_skip  // Constants decide whether it's a skip, in a way that isn't worked out.
  | expected_failure
  | parametrize(Parameters)
  | fixture(Fixture)
  | use_fixtures(names: List<Text>)
  | context_manager
  | patch(Patcher)
  | harmless

data Parameters {
  names: List<Text>,
  is_single: Bool,  // Each row is the one parameter's value, and not a tuple of it.
  rows: Id,
  trace: Trace,
  may_check: Bool,
}

data Decorator {
  node: Node,
  value: Id,
  mark: Mark?,                // It's none if the decorator may do anything.
  may_swallow: Bool = false,  // Its source would stop a failed assertion, or never call the test.
}

// Returns a definition's decorators, with the innermost first.
fn Tracer.evaluate_decorators(edit self, definition: Node) -> List<Decorator> {
  var decorators = List<Decorator>()
  for node in reverse definition.all(:decorator) {
    value = @evaluate(node, :path)
    maker = if node.kind is :call and node.child(:callee).kind is not :call {
      @evaluate(node.child(:callee), :path)
    } else {
      value
    }

    may_swallow = (@things[maker].shape is :function(function) and function.outline.has_catch_all)
      or @drops_argument(value, maker)
    decorators.push(Decorator { node, value, mark: @as_mark(node, value), may_swallow })
  }

  decorators
}

// Whether a decorator never names the function that it's given. `maker` is what returned it.
fn Tracer.drops_argument(self, decorator: Id, maker: Id) -> Bool {
  source = @things[maker].node
  if @things[maker].shape is not :function(_) { return false }
  definitions = if decorator == maker {
    [source]
  } else {
    source.all(:body).filter(node => node.is_function())
  }

  [definition] = definitions else return false
  parameter = definition.find(:parameter) else return false
  not Outline.new(definition).mentions.has(parameter.text.trim_chars("*"))
}

fn Tracer.as_mark(self, node: Node, value: Id) -> Mark? {
  match @things[value].shape {
    :mark(mark) => mark
    :patcher(patcher) => :patch(patcher)
    :opaque if node.dotted_name().ends_with("patch.dict") => :harmless
    :imported(dotted) if known.meaning(dotted) is some(:decorate) =>
      @make_mark(dotted, Call { node })
    else => none
  }
}

fn Tracer.make_mark(self, dotted: Str, call: Call) -> Mark {
  condition = call.argument(0, "condition")
  is_true = if condition is some(id) and @things[id].shape is :literal(:flag(_) | :integer(_)) {
    @truth(id)
  } else {
    none
  }

  // pytest evaluates a condition that's given as a string.
  code = if condition is some(id) { copy @texts_in([id]).first() } else { none }
  match dotted {
    "unittest.skip" | "pytest.mark.skip" => :skip
    "pytest.mark.skipif" if condition is none and call.spread.is_empty() => :skip
    "pytest.mark.skipif" if code is some("True" | "1") => :possible_skip
    "pytest.mark.skipif" if code is not none => :harmless
    "unittest.skipIf" | "pytest.mark.skipif" if condition is some(id) => @skip_when(id, true)
    "unittest.skipUnless" if condition is some(id) => @skip_when(id, false)
    "unittest.expectedFailure" => :expected_failure
    "pytest.mark.xfail" if condition is none or is_true == some(true) => :expected_failure
    "pytest.mark.parametrize" => @make_parametrize(call)
    "pytest.mark.usefixtures" => :use_fixtures(@texts_in(call.positional))
    "pytest.fixture" | "pytest_asyncio.fixture" => :fixture(@make_fixture(call))
    "contextlib.contextmanager" | "contextlib.asynccontextmanager" => :context_manager
    else => :harmless
  }
}

fn Tracer.skip_when(self, condition: Id, is_true: Bool) -> Mark {
  if @truth(condition) == some(is_true) { return :skip }
  if @may_always_be(condition, is_true) { :possible_skip } else { :harmless }
}

fn Tracer.make_parametrize(self, call: Call) -> Mark {
  listed = call.argument(0, "argnames") else return :harmless
  values = call.argument(1, "argvalues") else return :harmless

  // pytest reads the table later, so the file may yet add to it.
  if @seems_empty(values) or (@items_of(values) is some(rows) and rows.all(row => @has_skip(row))) {
    return :possible_skip
  }

  if call.named.has("indirect") { return :harmless }
  joined = @texts_in(@items_of(listed) else [listed]).join(" ").replace(",", " ")
  :parametrize(Parameters {
    names: joined.words().map(name => copy name),
    is_single: @things[listed].shape is :literal(:text(text)) and not text.has(','),
    rows: values,
    trace: @trace_of(values),
    may_check: @holds_check(values),
  })
}

// Whether a row has a skip in it, on every way that's sure to be taken.
fn Tracer.has_skip(self, row: Id) -> Bool {
  var seen = Set<Id>()
  @finds_skip(row, edit seen)
}

fn Tracer.finds_skip(self, id: Id, edit seen: Set<Id>) -> Bool {
  thing = @things[id]
  if @as_mark(thing.node, id) is some(:skip) { return true }
  if thing.shape is :mock or not seen.add(id) { return false }
  if @version_of(id, Hidden.contents.slot) is some(contents) {
    return @finds_skip(contents, edit seen)
  }

  variants = thing.detail.variants else return thing.holds.any(held => @finds_skip(held, edit seen))
  skips = variants.values.map(value => value is some(inner) and @finds_skip(inner, edit seen))
  skips.has(true) and [0, 1].all(side => skips[side] or variants.obstacles[side] is not none)
}

fn Tracer.texts_in(self, values: [Id]) -> List<Text> {
  values.filter_map(id => if @things[id].shape is :literal(:text(text)) {
    some(copy text)
  } else {
    none
  })
}

fn is_wrapped(decorators: [Decorator]) -> Bool {
  decorators.any(decorator => decorator.mark is none)
}

// Returns what a decorated function's name stands for. A decorator may keep it, and call it later.
fn Tracer.decorated(edit self, id: Id) -> Id {
  thing = copy @things[id]
  :function(function) = thing.shape else return id
  wrapper = function.decorators.first_where(decorator => decorator.mark is none) else return id
  trace = real(thing.node)
  may_check = @hand_over(wrapper.node, [id], trace)
  @add(Thing { shape: :opaque, node: thing.node, trace, may_check })
}

// Returns the decorators of a test, its classes and its module, including each `pytestmark`, as
// they are on this run's course.
fn Tracer.decorators_of(edit self, function: Function, class: Id?) -> List<Decorator> {
  var written = function.decorators, scopes = List<Id>()
  if class is some(id) {
    for owner in [id] + @class_of(id).ancestors { written.extend(@class_of(owner).decorators) }
    scopes.extend(@lineage(id))
  }

  var decorators = List<Decorator>()
  for decorator in written {
    value = @on_course(decorator.value) else decorator.value
    mark = @as_mark(decorator.node, value)
    @add_decorator(edit decorators, Decorator { ..decorator, value, mark })
  }

  var seen = Set<Id>()
  for scope in scopes + [@stack.frame.scope] {
    var marks = List<Decorator>()
    @add_marks(edit marks, @version_of(scope, "pytestmark"), edit seen)
    decorators.extend(marks.reversed())
  }

  decorators
}

fn Tracer.add_decorator(edit self, edit decorators: List<Decorator>, take decorator: Decorator) {
  if decorator.mark is some(:skip) { @course.is_skipped = true }
  decorators.push(decorator)
}

// Adds a mark, or those in a list. It goes backward, so that a skip that was appended is met before
// the conditions on all that came earlier, which then don't matter.
fn Tracer.add_marks(edit self, edit decorators: List<Decorator>, version: Id?, edit seen: Set<Id>) {
  value = version else return
  if not seen.add(value) { return }
  thing = copy @things[value]
  if @version_of(value, Hidden.contents.slot) is some(contents) {
    @add_marks(edit decorators, contents, edit seen)
  } else if thing.detail.variants is some(variants) {
    @add_marks(edit decorators, @turn_at(variants), edit seen)
  } else if @as_mark(thing.node, value) is some(mark) {
    @add_decorator(edit decorators, Decorator { node: thing.node, value, mark })
  } else {
    for part in reverse listed_in(thing) { @add_marks(edit decorators, part, edit seen) }
  }
}

// Returns what went into a list or a tuple, even one such as `[*marks, skip]`.
fn listed_in(thing: Thing) -> List<Id> {
  match thing.shape {
    :display(display) if display.kind is :list | :tuple => display.items
    _ if thing.node.kind is :list | :tuple => thing.holds
    else => []
  }
}

// Returns a test's findings as they stand with this decorator on it.
fn allowing_for(decorator: Decorator, take findings: List<Finding>) -> List<Finding> {
  // Only a skip makes a test hollow, and no decorator makes one effective.
  claim if decorator.mark is some(:skip) {
    grading.grade(result) is :hollow
  } else {
    grading.grade(result) is :uncertain or grading.grade(result) == grading.grade(old findings)
  }

  claim if decorator.mark is some(:expected_failure | :possible_skip) {
    grading.grade(result) is :uncertain
  }

  place = decorator.node.place
  match decorator.mark {
    some(:skip) => grading.held_back(findings, :unreachable, place, "the test is always skipped")
    some(:expected_failure) => grading.held_back(
      findings,
      :unsure,
      place,
      "the test is expected to fail, so a failure isn't reported",
    )
    some(:possible_skip) =>
      grading.held_back(findings, :unsure, place, "constants may keep the test skipped")
    some(_) => findings
    none if decorator.may_swallow =>
      grading.held_back(findings, :unsure, place, "this decorator may swallow the test's failures")
    none if grading.grade(findings) is :hollow =>
      grading.held_back(findings, :unsure, place, "this decorator may add a check of its own")
    none => findings
  }
}
