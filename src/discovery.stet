// Finds the tests in a file. It reads the definitions as they're written, so it also finds those
// that a test runner would never see.
import ./python
import ./syntax { Node }

// Whether a test is still there when Python has finished loading its file. Each case holds the
// statement that's responsible.
pub type Presence =
  | present
  | hidden(Node)   // A later statement takes its name, or its class's.
  | rebound(Node)  // The same, but it may have been kept in some other way first.
  | nested(Node)   // Its class is made inside a function.

pub data Test { name: Text, function: Node, class: Node?, presence: Presence }

// A module, a class, or a function that may define classes.
data Scope { node: Node, prefix: Text, presence: Presence }

// Returns the tests in the order of their lines.
pub fn find_tests(module: Node) -> List<Test> {
  var tests = List<Test>()
  search(edit tests, Scope { node: module, prefix: "", presence: :present }, module.children, Map())
  tests.sort_by(found => found.function.place.line)
  tests
}

// `later` has, for each name, the next statement that's sure to bind it after this block.
fn search(edit tests: List<Test>, scope: Scope, block: [Node], take later: Map<Text, Node>) {
  for statement in reverse block {
    if statement.kind is :class_def or statement.is_function() {
      add_definition(edit tests, scope, statement, later.get(statement.text))
    } else {
      for role in [python.Role.body, :orelse, :finalbody, :handler, :item] {
        inner = statement.all(role).filter(child => has_definitions(child))
        if role is :handler | :item {
          for branch in inner { search(edit tests, scope, branch.children, copy later) }
        } else if not inner.is_empty() {
          search(edit tests, scope, statement.all(role), copy later)
        }
      }
    }

    for name in names_bound_by(statement) { later[name] = statement }
  }
}

fn add_definition(edit tests: List<Test>, scope: Scope, definition: Node, rebinding: Node?) {
  name = scope.prefix + definition.text
  own = if rebinding is some(statement) {
    presence_after(scope, definition, statement)
  } else {
    :present
  }

  presence = if own is :hidden(_) or scope.presence is :present { own } else { scope.presence }

  if definition.kind is :class_def {
    inside = Scope { node: definition, prefix: "{name}.", presence }
    search(edit tests, inside, definition.all(:body), Map())
  } else if not is_test(definition) {
    inside = Scope { node: definition, prefix: "{name}.", presence: :nested(definition) }
    search(edit tests, inside, definition.all(:body), Map())
  } else if not scope.node.is_function() {
    class = if scope.node.kind is :class_def { some(scope.node) } else { none }
    tests.push(Test { name, function: definition, class, presence })
  }
}

fn is_test(function: Node) -> Bool {
  function.text.starts_with("test")
    and not function.all(:decorator)
      .any(decorator => decorator.last_name() is "fixture" | "property" | "setter")
}

fn has_definitions(node: Node) -> Bool {
  node.kind is :class_def | :function_def | :async_function_def
    or (node.role is :body | :orelse | :finalbody | :handler or node.kind is :match_case)
      and node.children.any(child => has_definitions(child))
}

fn names_bound_by(statement: Node) -> List<Text> {
  is_bare_annotation = statement.kind is :assignment and statement.find(:subject) is none
  match statement.kind {
    :function_def | :async_function_def | :class_def => [statement.text]
    :assignment | :deletion if not is_bare_annotation =>
      statement.all(:target).filter(target => target.kind is :identifier).map(target => target.text)
    :import_from => statement.children.map(alias => syntax.alias_names(alias).1)
    else => []
  }
}

fn presence_after(scope: Scope, definition: Node, rebinding: Node) -> Presence {
  if is_used_before(scope, definition, rebinding) {
    // A class that's used is nearly always a base, whose tests are then inherited.
    return if definition.kind is :class_def { :present } else { :rebound(rebinding) }
  }

  may_be_registered = definition.all(:decorator).any(decorator => not only_marks(decorator))
  if may_be_registered { :rebound(rebinding) } else { :hidden(rebinding) }
}

// Whether anything reads the definition's name while it still has it. A function's body doesn't
// count, since that runs later.
fn is_used_before(scope: Scope, definition: Node, rebinding: Node) -> Bool {
  var last_line = rebinding.place.line, is_used = false
  syntax.walk(rebinding, node => {
    last_line = max(last_line, node.place.line)
    true
  })

  for statement in scope.node.all(:body) {
    syntax.walk(statement, node => {
      is_between = definition.place.line < node.place.line <= last_line
      if is_between and node.kind is :identifier and node.role is not :target {
        if node.text == definition.text or node.text is "globals" | "locals" | "vars" {
          is_used = true
        }
      }

      not node.is_function()
    })
  }

  is_used
}

// Whether a decorator is one of the usual ones, which keep no copy of what they decorate.
fn only_marks(decorator: Node) -> Bool {
  decorator.dotted_name().split('.').any(name => {
    name is "mark" | "patch" | "skip" | "skipIf" | "skipUnless" | "expectedFailure" | "staticmethod"
  })
}
