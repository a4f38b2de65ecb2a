// Follows expressions.
part of tracer

// What an expression is evaluated for.
type Use =
  | value
  | check    // It's asserted.
  | effect   // Its value is thrown away.
  | context  // It's entered by a `with` statement.
  | path     // It's called, or an attribute of it is wanted.

fn Tracer.evaluate(edit self, node: Node, use: Use = :value) -> Id {
  match node.kind {
    :none_literal | :bool_literal | :int_literal | :text_literal | :other_literal =>
      @make(:literal(constants.literal(node)), node)
    :tuple => @evaluate_display(node, :tuple)
    :list => @evaluate_display(node, :list)
    :set => @evaluate_display(node, :set)
    :dict => @evaluate_display(node, :dict)
    :identifier => @look_up(node)
    :attribute => @attribute(node, @evaluate(node.child(:subject), :path), node.text, use)
    :subscript =>
      @subscript(node, @evaluate(node.child(:subject)), @evaluate(node.child(:subscript)))
    :comparison => @evaluate_comparison(node)
    :comprehension => @evaluate_comprehension(node)
    :generator => @evaluate_generator(node)
    :conditional => @evaluate_conditional(node)
    :bool_op => @evaluate_bool_op(node, node.children, use)
    :unary_op if node.text == "Not" => @negate(node, @evaluate(node.child(:subject)))
    :binary_op | :unary_op => @operate(node, @evaluate_all(node.children))
    :formatted => @evaluate_formatted(node)
    :starred => @derive(node, [@evaluate_items(node.child(:subject))])
    :named_expression => {
      value = @evaluate(node.child(:subject))
      @assign(node.child(:target), value)
      value
    }
    :call => @evaluate_call(node, use)
    :await_expression => @evaluate_await(node, use)
    :yield_expression => @evaluate_yield(node)
    :lambda => @make_function(node)
    else => {
      @doubt(node, "this kind of expression can't be followed")
      @make_opaque(unknown(node))
    }
  }
}

fn Tracer.evaluate_all(edit self, nodes: [Node]) -> List<Id> {
  var values = List<Id>()
  for node in nodes { values.push(@evaluate(node)) }
  values
}

// Follows an f-string, one of its fields, or a slice.
fn Tracer.evaluate_formatted(edit self, node: Node) -> Id {
  if node.text.is_empty() and node.children.is_empty() { return @make(:literal(:text("")), node) }
  id = @derive_scalar(node, @evaluate_all(node.children), "'{node.text}'")
  has_fixed_text = node.text.is_empty()
    and node.children.any(part => part.kind is not :formatted and not part.text.is_empty())
  if has_fixed_text { @things[id].edit_value(thing => thing.nature = :message) }
  id
}

// Scalars go first, since their result can't change, whatever the operator.
fn Tracer.operate(edit self, node: Node, operands: [Id]) -> Id {
  if node.text == "USub" and @things[operands[0]].shape is :literal(:integer(number)) {
    return @add(Thing { shape: :literal(:integer(-number)), node, trace: @trace_of(operands[0]) })
  }

  if operands.all(operand => @is_scalar(operand)) {
    return @derive_scalar(node, operands, node.text)
  }

  if node.text is "Add" | "Sub" | "Mult" | "Div" | "FloorDiv" | "Mod" | "Pow" | "USub" {
    return @noting_sum(node, @calculate(node, operands), operands)
  }

  // Streams and pipelines give the other operators effects.
  @recent = Recent {}
  @derive(node, operands)
}

// A sum of displays with a real part keeps its parts apart, so that's tried before it's taken as a
// whole. What's made from any other display is a new collection, so it's neither a difference of
// zero nor the same as another that's made alike.
fn Tracer.calculate(edit self, node: Node, operands: [Id]) -> Id {
  if node.text == "Add" and @make_view(node, node.text, operands) is some(sum) {
    sum
  } else if operands.any(id => @things[id].shape is :display(_)) {
    @derive_copy(node, operands, node.text)
  } else if node.text is "Sub" | "Div" and not @trace_of_all(operands, node).is_fixed() {
    @subtract_or_divide(node, operands[0], operands[1])
  } else {
    @derive(node, operands, node.text)
  }
}

fn Tracer.subscript(edit self, node: Node, owner: Id, key: Id) -> Id {
  // A generic base stands for its class. Inside a test, it may be what's being tested.
  if node.role is :base and @things[owner].shape is :class(_) and not @stack.frame.is_in_test {
    return owner
  }

  @note_use(owner)
  is_slice = node.child(:subscript).kind is :formatted and node.child(:subscript).text.has(':')
  if is_slice {
    is_empty = @starts_past_end(node.child(:subscript), owner)
    return @noting_emptiness(@derive_copy(node, [owner, key], "[:]"), is_empty)
  }

  if not @real_code.own_steps.entries.is_empty()
      and @own_entry(node, @path_of(owner), key) is some(value) {
    return value
  }

  if @item_at(owner, key) is some(item) { return item }
  row = @item_of(owner)
  at = @constant_of(key)
  part = @part_under(node, owner, at) else @derive(node, [owner, key], "[]")
  @as_part(part, row, whole => whole.at(at))
}

fn Tracer.starts_past_end(self, slice: Node, owner: Id) -> Bool {
  if @seems_empty(owner) { return true }
  slice.text == "_::"
    and slice.children[0].text.to_int() is some(start)
    and @items_in_order(owner) is some(items)
    and start >= items.size
}

fn Tracer.item_at(self, owner: Id, key: Id) -> Id? {
  match @things[key].shape {
    :literal(:integer(at)) => {
      items = try @items_in_order(owner)
      items.get(if at < 0 { items.size + at } else { at })
    }
    :literal(:text(name)) => (try @entries_of(owner)).get(name)
    else => none
  }
}

fn Tracer.look_up(edit self, node: Node) -> Id {
  scope = @scope_of(node.text, @stack.frame.scope) else return @look_up_unassigned(node)
  value = @get(scope, node.text) else panic("the scope has the variable")
  if copy @things[value].shape is :imported(dotted) {
    for name in [node.text[..], names.last_part(dotted)] {
      if @maybe_stand_in(node, name) is some(stand_in) { return stand_in }
    }
  }

  by = copy @escapes.volatile.get((scope, node.text)) else return value
  @as_reading(@derive_opaque(node, by.or(@trace_of(value)), [value], none), node.text, [
    scope,
    value,
  ])
}

fn Tracer.attribute(edit self, node: Node, owner: Id, name: Str, use: Use) -> Id {
  thing = copy @things[owner]
  if thing.shape is :imported(_) | :opaque | :class(_)
      and @replaced_attribute(node, owner, name, use) is some(value) {
    return value
  }

  is_patchable = thing.shape is :imported(_) or @stand_ins.made_by.has(owner)
  if is_patchable and @maybe_stand_in(node, name) is some(value) { return value }

  match thing.shape {
    :patcher(_) => @make_member(node, owner, name)
    :imported(dotted) => {
      if @loaded_member(node, dotted, name) is some(value) { return value }
      var member = @imported_from(node, dotted, name)
      if thing.may_check { member.may_check = true }
      if use is not :path { @act(member.trace) }  // It may be a property.
      @read_real(member, ".{name}", [owner])
    }
    :mock => @mock_attribute(node, owner, name, use)
    :instance => @instance_attribute(node, owner, name)
    :super => @super_attribute(node, name)
    :class(_) => @class_attribute(node, owner, name)
    :literal(_) | :scalar | :display(_) => @make_member(node, owner, name)
    :container if @trace_of(owner).is_fixed() => @container_attribute(node, owner, name)
    else => @layout_attribute(node, owner, name) else @unseen_attribute(node, owner, name, use)
  }
}

fn Tracer.make_member(edit self, node: Node, owner: Id, name: Str) -> Id {
  @add(Thing { shape: :member(owner, name), node, trace: constant(node), holds: [owner] })
}

// A container may stand for any mock that it holds, as an item of `[a, b]` does.
fn Tracer.container_attribute(edit self, node: Node, owner: Id, name: Str) -> Id {
  mocks = @parts_of([owner], enters_mocks: false).filter(id => @things[id].shape is :mock)
  stored = @trace_of_all(mocks.filter_map(mock => @get(mock, name)), node)
  trace = stored.or(@trace_within(mocks, node))
  member = @make_member(node, owner, name)
  if not trace.is_fixed() { @things[member].edit_value(thing => thing.trace = trace) }
  member
}
