// Follows classes. Only a test's own class is looked into. Any other may be the code under test.
part of tracer

data Class {
  scope: Id,            // It holds the members.
  ancestors: List<Id>,  // Those whose source was read, in the order that Python searches them.
  decorators: List<Decorator>,
  other_bases: List<Text>,  // The full names of the rest, including those of its ancestors.

  // A test defined it, and code that isn't followed had a hand in that, and may have kept it.
  is_given_away: Bool = false,
}

fn Tracer.define_class(edit self, node: Node) {
  bases = @evaluate_all(node.all(:base))
  var class = Class {
    scope: @make(:scope(@closure_scope()), node),
    ancestors: [],
    decorators: @evaluate_decorators(node),
    other_bases: [],
  }

  for base in bases { class.inherit(base, @things[base].shape) }
  options = @evaluate_arguments(node, :value).arguments()
  class.is_given_away = @stack.frame.is_in_test
    and (is_wrapped(class.decorators) or (bases + options).any(id => @may_take_heirs(id)))

  body = Frame { scope: class.scope, is_class: true, is_in_test: @stack.frame.is_in_test }
  outer = replace(edit @stack.frame, body)
  @run_block(node.all(:body))
  @stack.frame = outer

  members =
    @state.slots.filter_map((slot, id) => if slot.0 == class.scope { some(id) } else { none })
  id = @add(Thing { shape: :class(class), node, trace: real(node), holds: members + bases })
  if @class_of(id).is_given_away { _ = @hand_over(node, [id], unknown(node)) }
  @define(node, id)
}

// Whether a base or a metaclass may run the project's code on each class that's made with it.
fn Tracer.may_take_heirs(self, id: Id) -> Bool {
  if @things[id].shape is :class(class) { return class.is_given_away }
  trace = @trace_of(id)
  not trace.is_fixed() and not trace.via_library
}

fn Class.inherit(edit self, base: Id, shape: Shape) {
  match shape {
    :class(parent) => {
      line = [base] + parent.ancestors
      @ancestors.retain(id => not line.has(id))  // A shared ancestor comes after all its heirs.
      @ancestors.extend(line)
      for name in parent.other_bases { @other_bases.push_unique(name) }
    }
    :imported("builtins.object" | "abc.ABC") => {}
    :imported(dotted) => @other_bases.push(dotted)
    else => @other_bases.push("?")
  }
}

// Returns the scope that a function defined here can see, which is never a class's.
fn Tracer.closure_scope(self) -> Id {
  if @stack.frame.is_class and @things[@stack.frame.scope].shape is :scope(some(outer)) {
    outer
  } else {
    @stack.frame.scope
  }
}

fn Tracer.class_of(self, id: Id) -> Class {
  :class(class) = @things[id].shape else panic("it was made by define_class")
  class
}

// Returns the scopes of a class and its ancestors.
fn Tracer.lineage(self, class: Id) -> List<Id> {
  ([class] + @class_of(class).ancestors).map(id => @class_of(id).scope)
}

fn Tracer.find_member(self, scopes: [Id], name: Str) -> Id? {
  @get(try scopes.first_where(scope => @get(scope, name) is not none), name)
}

// A static method can be followed, unless other code may have replaced the test's own. Anything
// else in the class is real.
fn Tracer.class_attribute(edit self, node: Node, class: Id, name: Str) -> Id {
  member = @find_member(@lineage(class), name)
  if member is some(id)
      and @things[id].shape is :function(function)
      and not @has_decorator(id, "classmethod")
      and not (function.is_in_test and @things[class].touched is not none) {
    return id
  }

  @derive(node, [class], ".{name}")
}

fn Tracer.has_decorator(self, function: Id, name: Str) -> Bool {
  @things[function].node.all(:decorator).any(decorator => decorator.last_name() == name)
}

// The `self` of the test that's being followed. It also stands for `cls`.
data Instance {
  id: Id,
  lineage: List<Id>,
  is_relied_on: Bool = false,  // The test has used something that a subclass could replace.
}

fn Tracer.is_test_method(self, function: Function) -> Bool {
  function.class is some(class) and @instance?.lineage.has(class) == some(true)
}

fn Tracer.instance_attribute(edit self, node: Node, instance: Id, name: Str) -> Id {
  value =
    @get(instance, name) else return @inherited(node, instance, @instance?.lineage else [], name)
  if edit @instance is some(own) { own.is_relied_on = true }
  by = copy @things[instance].touched else return value
  if not @is_scalar(value) { return value }
  @as_reading(@make_opaque(by.or(@trace_of(value))), ".{name}", [instance, value])
}

// Looks for a member in these classes, and then in unittest.TestCase.
fn Tracer.inherited(edit self, node: Node, instance: Id, scopes: [Id], name: Str) -> Id {
  member = if is_hook(name) { @member_on_course(scopes, name) } else { @find_member(scopes, name) }

  if member is none and name == "failureException" {
    return @add(@imported(node, "builtins.AssertionError"))
  }

  if member is none and is_test_case_method(name) {
    return @add(Thing {
      shape: :member(instance, name),
      node,
      trace: unknown(node),
      may_check: true,
    })
  }

  if edit @instance is some(own) { own.is_relied_on = true }
  id = member else {
    // It isn't a mock's answer just because `self` has a mock.
    held = @trace_of(instance)
    trace = if held.is_own() or held.via_library { real(held.source) } else { unknown(held.source) }
    return @derive_opaque(node, trace, [instance], ".{name}")
  }

  if @things[id].shape is not :function(_) {
    // A method that's wrapped by a decorator still gets `self`.
    if @things[id].node.is_function() { @touch(instance, real(node)) }

    // Another test may have assigned to it through the class.
    return if @is_scalar(id) { @make_opaque(unknown(node)) } else { id }
  }

  if @has_decorator(id, "staticmethod") { return id }
  if @has_decorator(id, "property") or @has_decorator(id, "cached_property") {
    return @call(id, Call { node, positional: [instance] })
  }

  @bind_function(node, instance, id)
}

// Follows `super().name`.
fn Tracer.super_attribute(edit self, node: Node, name: Str) -> Id {
  own = copy @instance else return @make_opaque(unknown(node))
  at = own.lineage.find_where(scope => some(scope) == @stack.frame.class)
    else return @make_opaque(unknown(node))
  @inherited(node, own.id, own.lineage[at + 1..], name)
}

// Notes that code which isn't followed may use these members of `self`. Returns whether that might
// make a check.
fn Tracer.release_members(edit self, mentions: Set<Text>, by: Trace) -> Bool {
  own = copy @instance else return false
  @touch(own.id, by)
  var may_check = false
  for name in mentions {
    id = @get(own.id, name) else @find_member(own.lineage, name) else continue
    @touch(id, by)
    if @things[id].may_check { may_check = true }
  }

  may_check
}
