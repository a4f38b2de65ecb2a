// Follows statements.
part of tracer

fn Tracer.run_block(edit self, block: [Node]) {
  for at, statement in block {
    if not @is_live { return @report_unreached(block[at..], @stop_reason) }
    @run(statement)
  }
}

fn Tracer.run(edit self, node: Node) {
  @recent.readings.clear()
  match node.kind {
    :pass_statement => {}
    :expression_statement => @run_expression(node.child(:subject))
    :assert_statement => @check_that(node, @evaluate(node.child(:condition), :check))
    :assignment => if node.find(:subject) is some(subject) {
      value = @evaluate(subject)
      for target in node.all(:target) { @assign(target, value) }
    }
    :aug_assignment => @run_aug_assignment(node)
    :deletion => for target in node.children { @assign(target, @make(:scalar, target)) }
    :if_statement => @run_if(node)
    :match_block => @run_match(node)
    :for_loop => @run_for(node)
    :while_loop => @run_while(node)
    :break_statement | :continue_statement => @run_loop_jump(node)
    :with_block => @run_with(node, node.all(:item))
    :try_block => @run_try(node)
    :raise_statement => @run_raise(node)
    :global_names | :nonlocal_names => @declare_outer(node)
    :return_statement => @run_return(node)
    :import_statement | :import_from => @run_import(node)
    :function_def | :async_function_def => @define(node, @make_function(node))
    :class_def => @define_class(node)
    else => @doubt(node, "this kind of statement can't be followed")
  }
}

fn Tracer.run_expression(edit self, node: Node) {
  if node.kind is :generator {
    _ = @evaluate(node.child(:item).child(:iterable))
    return @report_unreached([node], "the generator {@locate(node)} is thrown away")
  }

  _ = @evaluate(node, :effect)
  if node.kind is :attribute and names.is_assertion(node.text) {
    @record(node, :no_check, "{quoted(node)} is named but never called")
  } else if node.kind is :comparison {
    @record(node, :no_check, "the comparison's result is thrown away")
  }
}

fn Tracer.run_return(edit self, node: Node) {
  value = if node.find(:subject) is some(subject) {
    @evaluate(subject, @stack.frame.use)
  } else {
    @make(:literal(:nothing), node)
  }

  @give_back(node, value)
}

fn Tracer.declare_outer(edit self, node: Node) {
  var module = @stack.frame.scope
  while @things[module].shape is :scope(some(outer)) { module = outer }
  for name in node.text.words() {
    @stack.frame.outer_names[name] = if node.kind is :global_names {
      module
    } else {
      @scope_of(name, @stack.frame.scope) else @stack.frame.scope
    }
  }
}

fn Tracer.run_aug_assignment(edit self, node: Node) {
  target = node.child(:target)
  operands = @evaluate_all([target, node.child(:subject)])
  @change(node, operands[0], operands[1..])  // A list is extended in place.
  is_scalar = operands.all(operand => @is_scalar(operand))
  if is_scalar { return @assign(target, @derive_scalar(node, operands)) }
  @assign(target, @noting_sum(node, @derive(node, operands), operands))
}

fn Tracer.assign(edit self, target: Node, value: Id) {
  match target.kind {
    :identifier => @bind(target.text, value)
    :attribute =>
      @set_attribute(target, @evaluate(target.child(:subject), :path), target.text, value)
    :subscript => {
      parts = @evaluate_all(target.children)
      @note_use(parts[0])
      @change(target, parts[0], [parts[1], value])
    }
    :starred => @assign(target.child(:subject), value)
    else => @unpack(target, value)
  }
}

fn Tracer.set_attribute(edit self, node: Node, owner: Id, name: Str, value: Id) {
  if known.is_script(name) and not @is_mock(@path_of(owner).0) {
    @stand_ins.may_be_rescripted = true
  }

  match @things[owner].shape {
    :mock => @set_on_mock(node, owner, name, value)
    :instance => {
      @hold(node, owner, [value])
      @set(owner, name, value)
    }
    :function(_) if name == "__test__" => @set(owner, name, value)
    :imported(_) | :opaque | :class(_) => @set_on_real(node, owner, name, value)
    else => @change(node, owner, [value])
  }
}

fn Tracer.unpack(edit self, pattern: Node, value: Id) {
  targets = pattern.children
  items = @items_in_order(value) else []
  is_exact = items.size == targets.size and not targets.any(target => target.kind is :starred)
  var row = @item_of(value), offset = 0
  for at, target in targets {
    if target.kind is :starred {
      row = none
      offset = targets.size  // The rest are counted from the end.
    }

    part = if is_exact {
      items[at]
    } else if target.kind is :starred and @mixed_layouts(value) is not none {
      @choose(target, @trace_of(value), [value])
    } else {
      found = @part_under(target, value, :integer(at - offset)) else @derive(target, [value])
      @as_part(found, row, whole => whole.at(:integer(at)))
    }

    @assign(target, part)
  }
}

// Puts values into an object, in a way that isn't followed exactly.
fn Tracer.change(edit self, node: Node, owner: Id, values: [Id]) {
  if @is_scalar(owner) { return }
  trace = @trace_of(owner)
  if not trace.is_fixed() {
    @recent = Recent {}
    @act(trace)
    _ = @hand_over(node, values, trace)
    if trace.via_library or @things[owner].nature is :proxy {
      @touch(owner, trace.or(@trace_of_all(values, node)))
    }
  }

  if not @things[owner].shape.is_mutable() { return }
  @things[owner].edit_value(thing => thing.is_changed = true)
  @recent.verdicts.clear()
  @add_parts(node, owner, values)
  @note_change(node, owner)

  // Either may be a part of what it was derived from, which then holds these values too.
  if @things[owner].shape is :container | :member(_, _)
      and not values.all(value => @is_scalar(value)) {
    @touch(owner, unknown(node).or(@trace_of_all(values, node)))
  }
}

// Real code that decides on a change has a say in the object only once this way meets one without
// the change. Until then it's the same on every run that gets here. See either_in.
fn Tracer.note_change(edit self, node: Node, owner: Id) {
  steering = @steering_at(node)
  if steering.is_fixed() { return @touch(owner, steering) }
  @touch(owner, varying(node))
  earlier = @get(owner, Hidden.changed.slot).map(id => @trace_of(id))
  @set(owner, Hidden.changed.slot, @make_opaque(steering.or(earlier else steering)))
}

fn Tracer.define(edit self, node: Node, id: Id) {
  if @stack.calls.is_empty() {
    @modules.definitions.edit_value(definitions => definitions[node.place] = id)
    if @state.obstacles.last() is some(reason) { @modules.obstacles[node.place] = reason }
    @note_version(id, Hidden.defined.slot, id)
    if node.kind is :class_def { @modules.classes.push(id) }
    if @things[id].shape is :function(function) and function.fixture() is not none {
      @modules.fixtures.push(id)
    }
  }

  @bind(node.text, @decorated(id))
}
