// Follows the functions and the fakes that a test writes by hand, to take the place of real code.
part of tracer

// Follows a call of one of those three.
fn Tracer.wrap_function(edit self, callee: Id, call: Call) -> Id {
  wrapper = @call_unseen(callee, call)
  if call.positional is [id, ..] and @things[id].shape is :function(_) {
    @set(wrapper, Hidden.wrapped.slot, id)
  }

  wrapper
}

fn Tracer.unwrapped(self, id: Id) -> Id { @get(id, Hidden.wrapped.slot) else id }

fn Tracer.is_wrapped_by(self, id: Id, name: Str) -> Bool {
  if @unwrapped(id) == id { @has_decorator(id, name) } else { @things[id].node.last_name() == name }
}

// A lambda that's written in a patch is part of the test, even where the patch is a decorator.
fn Tracer.adopt_lambda(edit self, id: Id, patch: Node) {
  thing = copy @things[id]
  :function(function) = thing.shape else return
  if not function.is_in_test and has_node([patch], node => node == thing.node) {
    @things[id].edit_value(own => own.shape = :function(Function { ..function, is_in_test: true }))
  }
}

// Follows the `setattr` of a MonkeyPatch that the test made itself, whose end may not be seen.
fn Tracer.replace_for_a_while(edit self, callee: Id, call: Call) -> Id {
  patcher = @make_patcher(call)
  if patcher.replacement is some(id) and @is_stand_in(id) and not @is_mock(id) {
    @stand_ins.maybe_patched.extend(patcher.names)
  }

  @call_unseen(callee, call)
}

// Returns what an attribute of something real gives, if a stand-in decides that.
fn Tracer.replaced_attribute(edit self, node: Node, owner: Id, name: Str, use: Use) -> Id? {
  if @stand_ins.written_at.is_empty() { return none }
  (holder, key) = @slot_on(owner, name)
  if @get(holder, key) is none { return @replaced_member(node, owner, name, use) }
  value = try @stand_in_at(owner, name, use)
  if not @is_set_every_way((holder, key)) { return @make_opaque(repeated(node)) }
  if @is_property(value) { return @call(value, Call { node }) }
  if @is_wrapped_by(value, "classmethod") { return @bind_function(node, owner, @unwrapped(value)) }
  if @is_wrapped_by(value, "staticmethod") { @unwrapped(value) } else { value }
}

// The same for an attribute that an object has from its class.
fn Tracer.replaced_member(edit self, node: Node, object: Id, name: Str, use: Use) -> Id? {
  class = copy try @stand_ins.made_by.get(object)
  slot = @slot_on(class, name)
  value = try @get(slot.0, slot.1)
  is_read = @is_property(value) or @is_wrapped_by(value, "property")
  if not @stand_ins.written_at.has(slot) or not (use is :path or is_read) { return none }
  is_in_place = @stand_in_at(class, name, :path) is not none and @is_set_every_way(slot)
  if not is_in_place or not @is_stand_in(value) {
    may_be_stand_in = @is_stand_in(value) or @is_constant_function(@unwrapped(value))
    return if may_be_stand_in { @make_opaque(repeated(node)) } else { none }
  }

  function = @unwrapped(value)
  if @things[function].shape is not :function(_) or @is_wrapped_by(value, "staticmethod") {
    return if is_read { @call(function, Call { node }) } else { function }
  }

  receiver = if @is_wrapped_by(value, "classmethod") { class } else { object }
  method = @bind_function(node, receiver, function)
  if is_read { @call(method, Call { node }) } else { method }
}

fn Tracer.is_constant_function(self, id: Id) -> Bool {
  @things[id].shape is :function(function) and function.outline.mentions.is_empty()
}

fn Tracer.bind_function(edit self, node: Node, receiver: Id, function: Id) -> Id {
  @add(Thing { shape: :method(receiver, function), node, trace: unknown(node), holds: [function] })
}

fn Tracer.call_method(edit self, receiver: Id, function: Id, call: Call) -> Id {
  result = @call(function, call.bound_to(receiver))
  is_replacement = @things[receiver].shape is not :instance
  if is_replacement and not call.arguments().has(result) {
    @answer(call.node, result)
  } else {
    result
  }
}

// A stand-in class isn't followed. Its object is unknown until real code has it.
fn Tracer.make_fake(edit self, class: Id, call: Call) -> Id {
  node = call.node
  _ = @hand_over(node, [class], real(node))
  holds = @arguments_used_by(class, "__init__", call)
  fake = @add(Thing { shape: :container, node, trace: unknown(node), holds })
  @set(fake, Hidden.fake_class.slot, class)
  fake
}

// Returns a call's arguments, without those that a fake's method is seen never to use.
fn Tracer.used_arguments(self, callee: Id, call: Call) -> List<Id> {
  (owner, dotted) = @path_of(callee)
  class = @get(owner, Hidden.fake_class.slot) else return call.arguments()
  @arguments_used_by(class, dotted.strip_prefix(".") else "__call__", call)
}

fn Tracer.arguments_used_by(self, class: Id, name: Str, call: Call) -> List<Id> {
  method = @find_member(@lineage(class), name) else return call.arguments()
  if @things[method].shape is not :function(_) { return call.arguments() }
  definition = @things[method].node
  variables = outline.variables_in(definition)
  var parameters = definition.all(:parameter), used = copy call.spread
  takes_self = parameters.first() is some(first)
    and not first.text.has('*')
    and not @has_decorator(method, "staticmethod")
  if takes_self { _ = parameters.remove(0) }
  for at, passed in call.passed_to(parameters) {
    if not variables.has(parameters[at].text.trim_chars("*")) { continue }
    match passed {
      :single(given) => if given is some(id) { used.push(id) }
      :rest(items) => used.extend(items.reversed())  // So the evidence names the last real one.
      :keywords(named) => used.extend(named.values())
    }
  }

  used
}
