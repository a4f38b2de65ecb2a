// Finds the tests in a file. It reads the definitions as they're written, so it also finds those
// that a test runner would never see.
import ./bindings { Definition, Later, Rebinding }
import ./syntax { Node, Place }

// Whether a test is still there when Python has finished loading its file. Each case holds the
// statement that's responsible.
pub type Presence =
  | present
  | hidden(Node)   // A later statement takes its name, or its class's.
  | rebound(Node)  // The same, but that isn't sure, or it may have been kept in some other way.
  | nested(Node)   // Its class is made inside a function.

pub data Test { name: Text, function: Node, class: Node?, presence: Presence }

// A module, a class, or a function that may define classes.
data Scope { node: Node, prefix: Text, presence: Presence, constants: Frozen<Set<Text>> }

// unittest runs this method of a TestCase that has no other test.
pub const default_test = "runTest"

// Returns the tests in the order of their lines, with every method of that name among them.
pub fn find_tests(module: Node) -> List<Test> {
  var tests = List<Test>()
  constants = bindings.constants_of(module)
  search(edit tests, Scope { node: module, prefix: "", presence: :present, constants }, Later())
  tests.sort_by(found => found.function.place.line)
  tests
}

// `after` has the names that are taken once the scope's own statements have run.
fn search(edit tests: List<Test>, scope: Scope, after: Later) {
  for definition in bindings.definitions(scope.node.all(:body), after, scope.constants) {
    node = definition.node
    name = scope.prefix + node.text
    if node.kind is :class_def {
      inside = Scope { ..scope, node, prefix: "{name}.", presence: presence_in(scope, definition) }
      search(edit tests, inside, definition.members)
      continue
    }

    class = if scope.node.kind is :class_def { some(scope.node) } else { none }
    is_default = class is not none and node.text == default_test
    if is_default or (is_test(node) and not scope.node.is_function()) {
      tests.push(Test { name, function: node, class, presence: presence_in(scope, definition) })
    }

    if not is_test(node) {
      search(
        edit tests,
        Scope { ..scope, node, prefix: "{name}.", presence: :nested(node) },
        Later(),
      )
    }
  }
}

// Returns the classes that lose their names, and those inside them. Only an heir can run their
// tests.
pub fn replaced_classes(module: Node) -> Set<Place> {
  replaced_in(module, false, bindings.constants_of(module))
}

fn replaced_in(scope: Node, is_replaced: Bool, constants: Frozen<Set<Text>>) -> Set<Place> {
  var places = Set<Place>()
  for definition in bindings.definitions(scope.all(:body), Later(), constants) {
    if definition.node.kind is not :class_def { continue }
    is_lost = is_replaced or definition.rebinding is not none
    if is_lost { places.add(definition.node.place) }
    places.add_all(replaced_in(definition.node, is_lost, constants))
  }

  places
}

fn presence_in(scope: Scope, definition: Definition) -> Presence {
  own = match definition.rebinding {
    some(rebinding) => presence_after(scope, definition.node, rebinding)
    none => :present
  }

  match scope.presence {
    _ if own is :hidden(_) => own
    :present => own

    // It may have been kept in some other way than in its class.
    :hidden(by) => presence_after(scope, definition.node, Rebinding { by, is_sure: true })
    else => scope.presence
  }
}

pub fn is_test(function: Node) -> Bool {
  function.text.starts_with("test")
    and not function.all(:decorator)
      .any(decorator => decorator.last_name() is "fixture" | "property" | "setter")
}

fn presence_after(scope: Scope, definition: Node, rebinding: Rebinding) -> Presence {
  by = rebinding.by
  if is_used_before(scope, definition, by) {
    // A class that's used is nearly always a base, whose tests are then inherited.
    return if definition.kind is :class_def { :present } else { :rebound(by) }
  }

  may_be_registered = definition.all(:decorator).any(decorator => not only_marks(decorator))
  if may_be_registered or not rebinding.is_sure { :rebound(by) } else { :hidden(by) }
}

// Whether anything reads the definition's name while it still has it. A function's body counts
// only if something that runs by then names the function.
fn is_used_before(scope: Scope, definition: Node, rebinding: Node) -> Bool {
  var last_line = rebinding.place.line
  syntax.walk(rebinding, node => {
    last_line = max(last_line, node.place.line)
    true
  })

  var pending = List<Text>(), helpers = Map<Text, List<Node>>()
  for statement in scope.node.all(:body) {
    walk_eagerly(statement, node => {
      if node.place.line > last_line { return }
      if node.place.line > definition.place.line and is_read(node) { pending.push(node.text) }
      if node.kind is :function_def | :class_def { helpers.get_or_insert(node.text, []).push(node) }
    })
  }

  while pending.pop() is some(name) {
    if name == definition.text or name is "globals" | "locals" | "vars" { return true }
    for helper in helpers.swap_remove(name) else [] {
      syntax.walk(helper, node => {
        if is_read(node) { pending.push(node.text) }
        true
      })
    }
  }

  false
}

fn is_read(node: Node) -> Bool { node.kind is :identifier and node.role is not :target }

// Visits all that runs along with a statement, which leaves out the bodies of its functions.
fn walk_eagerly(statement: Node, visit: fn(Node)) {
  var pending: List<Node> = [statement]
  while pending.pop() is some(node) {
    visit(node)
    pending.extend(node.children.filter(child => child.role is not :body or not node.is_function()))
  }
}

// Whether a decorator is one of the usual ones, which keep no copy of what they decorate.
fn only_marks(decorator: Node) -> Bool {
  decorator.dotted_name().split('.').any(name => {
    name is "mark" | "patch" | "skip" | "skipIf" | "skipUnless" | "expectedFailure" | "staticmethod"
  })
}
