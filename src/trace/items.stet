// Works out conditions on the items of a loop, or of a table of parameters, where those are
// constants.
//
// The code is still followed for all of the items at once. Each way through it keeps a selection of
// the items that can come that way, and ends if there are none.
part of tracer

// A value that depends on which item a table is at. `token` is one of Blocks.tables.
data Item { token: Id, values: List<Value>, is_sure: Bool }

// The items for which a condition may be true, and may be false. It holds while `token` is open.
data Verdict { token: Id, if_true: Selection, if_false: Selection, is_sure: Bool }

fn Verdict.when(self, is_true: Bool) -> Selection {
  if is_true { @if_true } else { @if_false }
}

fn Verdict.negated(self) -> Verdict { Verdict { ..self, if_true: @if_false, if_false: @if_true } }

fn Verdict.and_then(self, other: Verdict) -> Verdict {
  Verdict {
    token: @token,
    if_true: @if_true.and_also(other.if_true),
    if_false: @if_false.or_else(@if_true.and_also(other.if_false)),
    is_sure: @is_sure and other.is_sure,
  }
}

fn Tracer.open_table(edit self, node: Node) -> Id {
  token = @make(:scalar, node)
  @blocks.tables.push(token)
  token
}

// Ends a loop's pass. What's left of its items says nothing about the next pass's.
fn Tracer.close_tables(edit self, depth: Size) {
  if @blocks.tables.size <= depth { return }
  @blocks.tables.truncate(depth)
  @state.selection = @state.selection.for_some(depth)
  leave_tables(edit @stack.frame.returned, depth)
  leave_tables(edit @stack.frame.innermost_loop.broke, depth)
  leave_tables(edit @stack.frame.innermost_loop.continued, depth)
}

fn leave_tables(edit way: Way, depth: Size) {
  if edit way is some(state) { state.selection = state.selection.for_some(depth) }
}

// Returns the item for a pass of a loop over `source`, and opens a table if its items are known.
fn Tracer.next_listed_item(edit self, node: Node, iterable: Id, source: Node) -> Id {
  listing = @constant_of(iterable, [source])
  values = listing.items() else []
  if values.is_empty() { return @next_item(node, iterable) }

  // What's done to an item isn't done to its list.
  rows = if @things[iterable].shape is :display(_) {
    @add(@things[iterable].value)
  } else {
    iterable
  }

  item = Item { token: @open_table(node), values, is_sure: not listing.is_shared() }
  @as_item(@next_item(node, rows), item)
}

// Notes that a new thing has these values, and returns it.
fn Tracer.as_item(edit self, id: Id, take item: Item) -> Id {
  is_scalar = @trace_of(id).is_fixed() and not item.values.any(value => value.may_change())
  kept = Frozen.of(item)
  @things[id].edit_value(thing => {
    thing.detail.item = kept
    if is_scalar {
      thing.shape = :scalar
      thing.holds = []
    }
  })

  id
}

// Returns what a thing is for each item, if its table is still at the same one.
fn Tracer.item_of(self, id: Id) -> Frozen<Item>? {
  item = try @things[id].detail.item
  if not @blocks.tables.has(item.token) { return none }
  if @is_scalar(id) { return item }
  touches = @parts_of([id], enters_mocks: false).filter_map(part => @things[part].touched)
  if touches.is_empty() and @things[id].shape is not :opaque { return item }
  is_changed = @trace_of(id).origin is not :unknown
  Frozen.of(Item { ..item.value, values: item.values.map(value => value.lent(is_changed)) })
}

// Notes that a new thing is a part of a row, if that's an item, and returns it.
fn Tracer.as_part(edit self, id: Id, row: Frozen<Item>?, part: fn(Value) -> Value) -> Id {
  whole = row else return id
  is_sure = whole.is_sure and not whole.values.any(value => value.is_shared())
  @as_item(id, Item { token: whole.token, values: whole.values.map(part), is_sure })
}

fn Tracer.verdict_on(self, item: Item, answer: fn(Value) -> Bool?) -> Verdict {
  depth = @blocks.tables.find(item.token) else panic("item_of saw that it's open")
  answers = item.values.map(answer)
  Verdict {
    token: item.token,
    if_true: selections.of_items(depth, answers.map(given => given != some(false))),
    if_false: selections.of_items(depth, answers.map(given => given != some(true))),
    is_sure: item.is_sure and not item.values.any(value => value.has_shared()),
  }
}

// Returns what the items say about a value's truth, if they say anything.
fn Tracer.verdict_of(self, id: Id) -> Verdict? {
  if @blocks.tables.is_empty() { return none }
  if @item_of(id) is some(item) { return @verdict_on(item, value => value.truth()) }
  if @things[id].touched is not none { return none }
  verdict = try (@recent.verdicts.get(id) else @things[id].detail.verdict?.value)
  if @blocks.tables.has(verdict.token) { verdict } else { none }
}

// The same for a comparison of an item with a constant.
fn Tracer.compared_verdict(self, node: Node, operator: Str, left: Id, right: Id) -> Verdict? {
  if @blocks.tables.is_empty() { return none }
  is_left = @things[left].detail.item is not none
  item = try @item_of(if is_left { left } else { right })
  other = @constant_of(if is_left { right } else { left }, node.children)
  if other is :unknown | :other(_) { return none }
  verdict = @verdict_on(item, value => {
    if is_left {
      constants.compare(operator, value, other)
    } else {
      constants.compare(operator, other, value)
    }
  })

  Verdict { ..verdict, is_sure: verdict.is_sure and not other.has_shared() }
}

// The same for `first and rest`, or for `or` if `deciding` is true.
fn Tracer.joined_verdict(self, first: Verdict?, rest: Verdict?, deciding: Bool) -> Verdict? {
  if first is none and rest is none { return none }
  either_way = Verdict {
    token: try @blocks.tables.last(),
    if_true: :all,
    if_false: :all,
    is_sure: true,
  }

  one = Verdict { ..(first else either_way), token: either_way.token }
  other = rest else either_way
  if deciding { one.negated().and_then(other.negated()).negated() } else { one.and_then(other) }
}

// Gives a verdict to a new thing whose truth can't change, and returns it.
fn Tracer.with_verdict(edit self, id: Id, verdict: Verdict?) -> Id {
  kept = Frozen.of(verdict else return id)
  @things[id].edit_value(thing => thing.detail.verdict = kept)
  id
}

// The same for one of some operands, whose truth may change if they can.
fn Tracer.with_joined_verdict(edit self, id: Id, operands: [Id], verdict: Verdict?) -> Id {
  now = verdict else return id
  @recent.verdicts[id] = now
  is_lasting = operands.all(
    operand => @is_scalar(operand) or @things[operand].detail.verdict?.is_sure == some(true)
  )
  @with_verdict(id, Verdict { ..now, is_sure: now.is_sure and is_lasting })
}

// Returns what a condition is sure to be on this way through the code.
fn Tracer.decision(edit self, condition: Id) -> Bool? {
  if @truth(condition) is some(is_true) { return is_true }
  verdict = try @verdict_of(condition)
  @blocks.verdict_count += 1
  if not verdict.is_sure or not @is_selection_sure { return none }
  [true, false].first_where(
    is_true => @state.selection.and_also(verdict.when(not is_true)) is :nothing
  )
}

// Returns a way with only these items left on it.
fn Tracer.narrowed(self, take way: Way, selection: Selection) -> Way {
  var state = try take way
  state.selection = state.selection.and_also(selection)
  if state.selection is not :nothing { return state }
  if @is_selection_sure {
    none
  } else {
    obstructed(state, "no item that's written out leads there")
  }
}

// Notes the rows of the tables in a file that's just been loaded, which is when pytest reads them.
fn Tracer.read_tables(edit self) {
  named = Set.of(@state.slots.values())
  for id in @stack.frame.scope..@things.size {
    thing = copy @things[id]
    :mark(:parametrize(parameters)) = thing.shape else continue
    if not @modules.columns.has(id)
        and @columns_of(thing.node, parameters, named) is some(columns) {
      @modules.columns.edit_value(by_mark => by_mark[id] = columns)
    }

    if @modules.tables.has(parameters.rows) { continue }
    var listing = @constant_of(parameters.rows, thing.node.all(:argument).map(value_of))

    // A list in a row may be changed later, if it can be reached by a name too.
    inner = @parts_of([parameters.rows], enters_mocks: false)[1..]
    has_name = inner.any(
      part => named.has(part)
        and @things[part].shape is :display(_)
        and not @things[part].is_tuple()
    )
    if has_name and edit listing is :collection(rows) {
      rows.items = rows.items.map(row => row.lent(is_changed: false))
    }

    @modules.tables.edit_value(tables => tables[parameters.rows] = listing)
  }
}

// One parameter of a table that isn't fixed all through. `own` has the parts of it that nothing
// else has had, or has a name for.
data Column { value: Id, own: List<Id> }

fn Tracer.columns_of(
  edit self,
  node: Node,
  parameters: Parameters,
  named: Set<Id>,
) -> List<Column>? {
  [layout] = try @mixed_layouts(parameters.rows) else return none
  var columns = List<Column>()
  for at in 0..parameters.names.size {
    var cells = List<Id>(), by = layout.trace.or(varying(node))
    for row in layout.members() {
      if copy @things[row].detail.view is some(view) and view.name == "param" {
        cells.push(try view.operands.get(at))
      } else if not parameters.is_single and @only_layout(row) is some(inner) and inner.is_exact {
        cells.push(try inner.members().get(at))
        by = by.or(inner.trace)
      } else {
        cells.push(row)
      }
    }

    value = @one_of(node, parameters.rows, cells, by)
    parts = @parts_of([value], enters_mocks: true)
    others = Set.of(@parts_of(parts.filter(id => named.has(id)), enters_mocks: true))
    own = parts.filter(id => @things[id].touched is none and not others.has(id))
    columns.push(Column { value, own: own.filter(id => @things[id].shape.is_mutable()) })
  }

  columns
}

// Opens a test's table, if its rows are known, and returns them. pytest gives the same objects to
// several runs of a test that has other tables too.
fn Tracer.open_parameters(
  edit self,
  node: Node,
  parameters: Parameters,
  is_alone: Bool,
) -> Frozen<Item>? {
  listing = copy try @modules.tables.get(parameters.rows)
  var rows = List<Value>()
  for given in try listing.items() {
    row = match given {
      :collection(param) if param.kind is :param => constants.collection(:tuple, param.items)
      _ if parameters.is_single => constants.collection(:tuple, [given])
      else => given
    }

    is_skipped = row.truth() == some(false)
    if not is_skipped {
      rows.push(if is_alone { row } else { row.lent(is_changed: false) })
    }
  }

  if rows.is_empty() { return none }
  Frozen.of(Item { token: @open_table(node), values: rows, is_sure: not listing.is_shared() })
}
