// What can be told about a function from how it's written, without following it.
import ./exceptions
import ./names
import ./syntax { Node }

pub data Outline {
  // These cover the functions inside it too.
  mentions: Set<Text> = Set(),     // The names of variables and attributes.
  outer_names: Set<Text> = Set(),  // Those that are declared `global` or `nonlocal`.
  free_names: Set<Text> = Set(),   // The variables that may belong to a scope outside it.
  has_check: Bool = false,
  has_raise: Bool = false,
  has_catch_all: Bool = false,  // A handler or a `suppress` stops a failed assertion.

  // These cover only its own statements.
  has_closures: Bool = false,
  has_effects: Bool = false,  // It changes an object, or makes a call for its effect.
  returns_value: Bool = false,
  is_generator: Bool = false,
}

pub fn Outline.new(function: Node) -> Outline {
  var outline = Outline { returns_value: function.kind is :lambda }
  for statement in function.all(:body) {
    syntax.walk(statement, node => {
      outline.add_anywhere(node)
      true
    })

    syntax.walk(statement, node => {
      outline.add_own(node)
      not node.is_function() and node.kind is not :class_def
    })
  }

  outline.free_names = free_names(function).union(outline.outer_names)
  outline
}

// Leaves out only the parameters and the inner functions, whose names are often used again.
fn free_names(function: Node) -> Set<Text> {
  var used = Set<Text>()
  var own = Set.of(function.all(:parameter).map(parameter => copy parameter.text.trim_chars("*")))
  for statement in function.all(:body) {
    syntax.walk(statement, node => {
      if node.kind is :identifier { used.add(node.text) }
      if not node.is_function() and node.kind is not :class_def { return true }
      if not node.text.is_empty() { own.add(node.text) }
      syntax.walk(node, inner => {
        if inner.kind is :identifier { used.add(inner.text) }
        true
      })

      false
    })
  }

  used.difference(own)
}

// Returns the variables that a function's body names.
pub fn variables_in(function: Node) -> Set<Text> {
  var variables = Set<Text>()
  for statement in function.all(:body) {
    syntax.walk(statement, node => {
      if node.kind is :identifier { variables.add(node.text) }
      true
    })
  }

  variables
}

fn Outline.add_anywhere(edit self, node: Node) {
  match node.kind {
    :identifier | :attribute => @mentions.add(node.text)
    :global_names | :nonlocal_names => for name in node.text.words() { @outer_names.add(name) }
    :raise_statement => @has_raise = true
    :handler => if is_catch_all(node) { @has_catch_all = true }
    :call => if node.last_name() == "suppress" and node.all(:argument).any(catches_failure) {
      @has_catch_all = true
    }
    else => {}
  }

  if is_check(node) or calls_checking_function(node) { @has_check = true }
}

fn Outline.add_own(edit self, node: Node) {
  match node.kind {
    :function_def | :async_function_def | :lambda | :class_def => @has_closures = true
    :return_statement => if node.find(:subject) is not none { @returns_value = true }
    :yield_expression => @is_generator = true
    :attribute | :subscript => if node.role is :target { @has_effects = true }
    :global_names | :nonlocal_names | :aug_assignment => @has_effects = true
    :expression_statement => {
      subject = node.child(:subject)
      is_harmless =
        is_check(subject) or calls_checking_function(node) or subject.last_name() == "print"
      if subject.kind is :call | :await_expression and not is_harmless { @has_effects = true }
    }
    else => {}
  }
}

fn is_catch_all(handler: Node) -> Bool {
  if handler.all(:body).any(statement => statement.kind is :raise_statement) { return false }
  classes = handler.find(:condition) else return true
  ([classes] + classes.children).any(catches_failure)
}

fn catches_failure(class: Node) -> Bool {
  exceptions.catches(class.last_name(), exceptions.assertion_error) is :swallowed
}

pub fn has_assertion(function: Node) -> Bool {
  var is_found = false
  syntax.walk(function, node => {
    if is_check(node) { is_found = true }
    not is_found
  })

  is_found
}

// Whether a node is a check, going only by how it's written.
pub fn is_check(node: Node) -> Bool {
  match node.kind {
    :assert_statement => true
    :raise_statement => node.find(:subject)?.last_name() == some("AssertionError")
    :call => names.is_assertion(node.last_name()) or node.last_name() is "fail" | "raises" | "warns"
    else => false
  }
}

// Whether it's a statement such as `check_total(x)`. A method of that name is likelier to be real
// code.
fn calls_checking_function(node: Node) -> Bool {
  if node.kind is not :expression_statement { return false }
  call = node.child(:subject)
  call.kind is :call
    and call.child(:callee).kind is :identifier
    and names.sounds_like_check(call.last_name())
}

// Whether all that a function of this name can do is to check, so that it can't be real code.
pub fn Outline.only_checks(self, name: Str) -> Bool {
  names.sounds_like_check(name)
    and not @returns_value
    and not @has_effects
    and (@has_check or not @has_raise)
}

// Whether a function's `raise` is there to report on its arguments, and isn't part of some other
// job.
pub fn Outline.raises_to_check(self, name: Str) -> Bool {
  not @returns_value and (not @has_effects or names.sounds_like_check(name))
}
