// Follows the parts of a value that's written out, so that a real one doesn't make the rest real.
//
// A value that's fixed all through needs none of this, since whatever is made from it is fixed too.
// What's fixed here but isn't worked out, such as a length, is said to vary, so that a condition on
// it goes both ways.
part of tracer

type Arrangement = row | set | dict | namespace

data Layout {
  arrangement: Arrangement,
  keys: List<Id> = [],  // A set's items are keys.
  items: List<Id> = [],
  trace: Trace,           // Who decides that these are its parts.
  is_exact: Bool = true,  // Otherwise it may have any number of each, in any order.
}

// What a loop over it gives.
fn Layout.members(self) -> [Id] {
  if @arrangement is :row { @items[..] } else { @keys[..] }
}

// The things that a value is one of, and who decides which.
data Choices { ids: List<Id>, trace: Trace, depth: Int }

// A layout is worked out through views and choices, each of which may double it. Past this many, a
// value is only followed as a whole.
const max_layout_depth = 6

// Returns the depth of a view of these things, or of a choice among them.
fn Tracer.depth_above(self, ids: [Id]) -> Int {
  1
    + (ids
        .map(id => @things[id].detail.choices?.depth else @things[id].detail.view?.depth else 0)
        .max()
      else 0)
}

// Returns each layout that a value may have, if they're known and it isn't fixed all through.
fn Tracer.mixed_layouts(edit self, id: Id) -> List<Layout>? {
  thing = @things[id]
  if thing.shape is not :display(_) and thing.nature is not :proxy { return none }
  is_mixed = if thing.touched is none { not @trace_of(id).is_fixed() } else { @has_real_part(id) }
  if is_mixed { @layouts_of(id) } else { none }
}

// Whether some part of it wasn't fixed to begin with.
fn Tracer.has_real_part(self, id: Id) -> Bool {
  @parts_of([id], enters_mocks: false).any(part => not @things[part].trace.is_fixed())
}

fn Tracer.layouts_of(edit self, id: Id) -> List<Layout>? {
  thing = copy @things[id]
  if thing.detail.choices is some(choices) {
    var layouts = List<Layout>()
    for choice in choices.ids {
      for layout in try @layouts_of(choice) {
        layouts.push(Layout { ..layout, trace: layout.trace.or(choices.trace) })
      }
    }

    return layouts
  }

  trace = try @layout_trace(id)
  if thing.nature is :proxy or thing.detail.view?.name is some("dict" | "SimpleNamespace") {
    layouts = try @viewed_layouts(thing.node, try thing.detail.view)
    return layouts.map(layout => Layout { ..layout, trace: layout.trace.or(trace) })
  }

  :display(Display { kind, items, values }) = thing.shape else return none
  layout = match kind {
    :dict => Layout { arrangement: :dict, keys: items, items: values, trace }
    :set => Layout { arrangement: :set, keys: items, trace }
    :tuple | :list | :empty_range => Layout { arrangement: :row, items, trace }
  }

  [layout]
}

fn Tracer.only_layout(edit self, id: Id) -> Layout? {
  [layout] = try @layouts_of(id) else return none
  layout
}

// What real code has had is a real result all through, unless it's a mock's answer.
fn Tracer.layout_trace(self, id: Id) -> Trace? {
  thing = @things[id]
  own = if thing.nature is :proxy { constant(thing.node) } else { thing.trace }
  by = thing.touched else return own
  if thing.is_tuple() { return own }
  is_in_doubt = by.origin is :unknown or (thing.is_handed_back and @has_real_part(id))
  if is_in_doubt and not thing.is_changed { own.blurred(thing.node) } else { none }
}

// Returns the layouts of what a call gives that only rearranges its operands.
fn Tracer.viewed_layouts(edit self, node: Node, view: View) -> List<Layout>? {
  first = try view.operands.first()
  if view.name == "zip" { return [try @zipped(node, view.operands)] }
  if view.name == "Add" { return [try @joined(first, try view.operands.get(1))] }
  var layouts = List<Layout>()
  for source in try @layouts_of(first) {
    layouts.push(match (view.name[..], source.arrangement) {
      (_, :namespace) => return none
      ("copy", _) | ("dict", :dict) => source
      ("SimpleNamespace", _) => Layout { ..source, arrangement: :namespace }
      ("keys", :dict) => Layout { ..source, arrangement: :set, items: [] }

      // Unlike constants, real items decide for themselves which are equal, and how they're sorted.
      ("frozenset" | "keys" | "set" | "sorted", _) => return none
      (name, :set) if name != "list" => return none
      (name, _) => try @viewed_row(node, name, source)
    })
  }

  layouts
}

// One number stands for all that `enumerate` gives, since a layout doesn't work out constants.
fn Tracer.viewed_row(edit self, node: Node, name: Str, source: Layout) -> Layout? {
  trace = @size_trace(node, source)
  columns = try views.columns(
    name,
    copy source.members(),
    () => if source.arrangement is :dict { some(source.items) } else { none },
    size => List.filled(size, @add(Thing { shape: :scalar, node, trace: varying(node) })),
  )
  row = syntax.implied_by(node)
  items = views.items(columns, cells => @make_display(row, Display { kind: :tuple, items: cells }))
  Layout { arrangement: :row, items, trace, is_exact: source.is_exact }
}

fn Tracer.joined(edit self, one: Id, other: Id) -> Layout? {
  (left, right) = (try @only_layout(one), try @only_layout(other))
  if left.arrangement is not :row or right.arrangement is not :row { return none }
  Layout {
    arrangement: :row,
    items: left.items + right.items,
    trace: left.trace.or(right.trace),
    is_exact: left.is_exact and right.is_exact,
  }
}

// Unlike views.zipped, this makes one row that stands for all of them, since what's zipped may be
// any fixed value, whose items aren't known.
fn Tracer.zipped(edit self, node: Node, operands: [Id]) -> Layout? {
  var cells = List<Id>(), trace = varying(node)
  for id in operands {
    extent = @trace_of(@extent_of(node, id))
    if extent.origin is :real or @seems_empty(id) or @things[id].is_iterator() { return none }
    cells.push(@any_member(node, id) else try @fixed_item(node, id))
    trace = trace.or(extent)
  }

  row = @make_implied(node, Display { kind: :tuple, items: cells })
  Layout { arrangement: :row, items: [row], trace, is_exact: false }
}

fn Tracer.fixed_item(edit self, node: Node, iterable: Id) -> Id? {
  if @trace_of(iterable).is_fixed() { @next_item(node, iterable) } else { none }
}

// Real keys may turn out to be equal, so they have a say in how many there are. A dict's are taken
// not to be if they're members of enums.
fn Tracer.size_trace(self, node: Node, layout: Layout) -> Trace {
  if layout.keys.size < 2 { return layout.trace }
  is_dict = layout.arrangement is :dict
  keys = @trace_of_all(layout.keys.filter(id => not (is_dict and @is_enum_member(id))), node)
  if keys.is_fixed() or not layout.trace.has_answer {
    layout.trace.or(keys)
  } else {
    layout.trace.blurred(node)
  }
}

// Returns what stands for the number of a value's items, which is itself unless it's written out.
fn Tracer.extent_of(edit self, node: Node, id: Id) -> Id {
  layouts = @mixed_layouts(id) else return id
  var trace = varying(node)
  for layout in layouts { trace = trace.or(@size_trace(node, layout)) }
  if trace.origin is :real { return id }
  @add(Thing { shape: if trace.is_fixed() { :scalar } else { :opaque }, node, trace })
}

// Returns a value that's one of these parts of `whole`. `by` decides which.
fn Tracer.one_of(edit self, node: Node, whole: Id, parts: [Id], by: Trace) -> Id {
  chooser = if by.origin is :real { by.blurred(node) } else { by }
  var trace = @trace_of_all(parts.reversed(), node).or(chooser)
  if trace.is_fixed() and parts.all(id => @is_scalar(id)) {
    return @add(Thing { shape: :scalar, node, trace })
  }

  if trace.is_fixed() {
    return @add(Thing { shape: :container, node, trace, holds: copy parts })
  }

  // A function among real values is taken to be one too, since it can't be followed from here.
  has_function = @parts_of(parts, enters_mocks: false).any(id => @things[id].shape is :function(_))
  if has_function and trace.origin is not :real { trace = trace.or(@trace_of(whole)) }
  choices = Choices { ids: Set.of(parts).keys(), trace: by, depth: @depth_above(parts) }
  kept = if choices.depth <= max_layout_depth { some(Frozen.of(choices)) } else { none }
  @add(Thing {
    shape: :opaque,
    node,
    trace,
    holds: copy parts,
    may_check: parts.any(id => @things[id].may_check),
    nature: :proxy,
    detail: Detail { choices: kept },
  })
}

// Returns what a loop over a value gives, if it's written out.
fn Tracer.any_member(edit self, node: Node, whole: Id) -> Id? {
  var members = List<Id>(), by = varying(node)
  for layout in try @mixed_layouts(whole) {
    members.extend(layout.members())
    by = by.or(layout.trace)
  }

  @one_of(node, whole, members, by)
}

// Returns `whole[key]`, or `otherwise` if a dict has no such key.
fn Tracer.part_under(edit self, node: Node, whole: Id, key: Value, otherwise: Id? = none) -> Id? {
  var parts = List<Id>(), by = constant(node)
  for layout in try @mixed_layouts(whole) {
    (part, is_sure) = try @find_part(layout, key, otherwise)
    parts.push(part)
    by = by.or(if is_sure { layout.trace } else { layout.trace.blurred(node) })
  }

  if parts is [part] and by.is_settled() { return part }
  @one_of(node, whole, parts, by)
}

// It isn't sure if a later key may be the same.
fn Tracer.find_part(self, layout: Layout, key: Value, otherwise: Id?) -> (Id, Bool)? {
  if not layout.is_exact { return none }
  if layout.arrangement is :row {
    :integer(at) = key else return none
    return (try layout.items.get(if at < 0 { layout.items.size + at } else { at }), true)
  }

  var is_sure = true
  for at, item in reverse layout.items {
    match constants.compare("Eq", @constant_of(layout.keys[at]), key) {
      some(true) => return (item, is_sure)
      some(false) => {}
      none => is_sure = false
    }
  }

  if is_sure { (try otherwise, true) } else { none }
}

// Follows an attribute of a value that's written out, but isn't a display itself.
fn Tracer.layout_attribute(edit self, node: Node, owner: Id, name: Str) -> Id? {
  layouts = try @mixed_layouts(owner)
  if layouts.all(layout => layout.arrangement is :namespace) {
    return @part_under(node, owner, :text(name))
  }

  is_read = known.only_reads(name) and layouts.all(layout => layout.arrangement is not :namespace)
  if is_read { @make_member(node, owner, name) } else { none }
}

// Follows a call that reads or rearranges a value that's written out.
fn Tracer.call_on_layout(edit self, callee: Id, call: Call) -> Id? {
  thing = copy @things[callee]
  if not thing.trace.is_fixed() or not call.spread.is_empty() { return none }
  node = call.node
  match (thing.shape, call.positional[..]) {
    (:member(owner, name), [key, ..]) if name is "get" | "pop" => {
      if not (try @mixed_layouts(owner)).all(layout => layout.arrangement is :dict) { return none }
      otherwise = call.positional.get(1) else @make(:literal(:nothing), node)
      part = try @part_under(node, owner, @constant_of(key), otherwise)
      if name == "pop" { @change(node, owner, []) }
      part
    }
    (:member(owner, name), []) => @make_view(node, name, [owner])
    (:imported("builtins.bool" | "builtins.len"), [whole]) => {
      extent = @extent_of(node, whole)
      if extent == whole { none } else { @as_reading(extent, "call", [callee, whole]) }
    }
    (:imported(dotted), []) if dotted is "builtins.dict" | "types.SimpleNamespace" =>
      @make_entries(names.last_part(dotted), call)
    (:imported("pytest.param"), cells) if not @trace_of_all(cells, node).is_fixed() => {
      trace = @trace_of_all(call.arguments(), node)
      @noting_view(@choose(node, trace, call.arguments()), "param", cells, call)
    }
    (:imported("builtins.zip"), operands) => @make_view(node, "zip", operands)
    (:imported(dotted), [whole, ..]) if dotted.strip_prefix("builtins.") is some(name) => {
      is_plain = call.arguments().size == 1
        or (name == "enumerate" and @trace_of_all(call.arguments()[1..], node).is_fixed())
      if is_plain and @make_view(node, name, call.arguments()) is some(view) { return view }
      if name == "dict" or not known.takes_items(name) { return none }
      @call(callee, Call {
        ..call,
        positional: [try @fixed_keys(node, whole)] + call.positional[1..],
      })
    }
    else => none
  }
}

// Follows `dict(a=1)` or `SimpleNamespace(a=1)`. Even a fixed one may be a part of one that isn't.
fn Tracer.make_entries(edit self, name: Str, call: Call) -> Id? {
  if call.named.is_empty() { return none }
  node = call.node
  entries = @make_implied(node, @keyword_display(node, call.named))
  trace = @trace_of_all(call.arguments(), node)
  if not trace.is_fixed() { return @make_view(node, name, [entries]) }
  view = Frozen.of(View { name, operands: [entries] })
  @add(Thing { shape: :container, node, trace, holds: [entries], detail: Detail { view } })
}

// Returns the result of a call that rearranges items, which leaves its operands alone until it's
// used.
fn Tracer.make_view(edit self, node: Node, name: Str, operands: [Id]) -> Id? {
  depth = @depth_above(operands)
  if depth > max_layout_depth or operands.all(id => @mixed_layouts(id) is none) { return none }
  view = Frozen.of(View { name, operands: copy operands, depth })
  var trace = varying(node), parts = List<Id>()
  for layout in try @viewed_layouts(node, view) {
    parts.extend(layout.keys + layout.items)
    trace = trace.or(layout.trace)
  }

  if parts.is_empty() { return none }

  // A dict's keys go on changing with it, which only matters if they may be kept.
  trace = @trace_of_all(parts.reversed(), node).or(trace)
  if trace.is_fixed() and (name != "keys" or node.role is not :subject) {
    return @add(Thing { shape: :container, node, trace, holds: parts, detail: Detail { view } })
  }

  @add(Thing {
    shape: :opaque,
    node,
    trace: if trace.is_fixed() { @trace_of_all(operands, node) } else { trace },
    holds: copy operands,
    may_check: operands.any(id => @things[id].may_check),
    nature: :proxy,
    detail: Detail { view },
  })
}

// Returns a list of a dict's keys, if real code has a say in its values alone.
fn Tracer.fixed_keys(edit self, node: Node, id: Id) -> Id? {
  var keys = List<Id>(), trace = varying(node)
  for layout in try @mixed_layouts(id) {
    if layout.arrangement is :row | :namespace { return none }
    keys.extend(layout.keys)
    trace = trace.or(layout.trace)
  }

  if not @trace_of_all(keys, node).is_fixed() { return none }
  @add(Thing {
    shape: if trace.is_fixed() { :container } else { :opaque },
    node,
    trace,
    holds: keys,
  })
}

// Returns the result of a comparison that a real part has no say in, or only as the script that's
// written again.
fn Tracer.compare_layouts(edit self, node: Node, operator: Str, left: Id, right: Id) -> Id? {
  if operator is "In" | "NotIn" | "other" and @fixed_keys(node, right) is some(keys) {
    return @derive_scalar(node, [left, keys])
  }

  (one, other) = (@script_behind(left), @script_behind(right))
  if operator is "Eq" | "NotEq" | "Is" | "IsNot"
      and [(one, other), (other, one)].any(((answer, second)) => {
        @things[second].shape is :literal(:nothing) and @is_scripted_object(answer)
      }) {
    return @make_opaque(repeated(node))
  }

  if operator is "Eq" | "Is" and @is_script_again(one, other) {
    return @make_opaque(repeated(node))
  }

  if operator == "In"
      and @only_layout(other)?.members().any(id => @is_script_again(one, id)) == some(true) {
    return @make_opaque(repeated(node))
  }

  if operator is not "Eq" | "NotEq" or [one, other].all(id => @mixed_layouts(id) is none) {
    return none
  }

  trace = try @trace_of_equality(node, one, other)
  @add(Thing { shape: if trace.is_fixed() { :scalar } else { :opaque }, node, trace })
}

// Returns the script of an answer that real code may have changed, and any other value as it is.
fn Tracer.script_behind(self, id: Id) -> Id {
  thing = @things[id]
  script = thing.identity.reading else return id
  if thing.trace.has_answer and @things[script].shape is :display(_) { script } else { id }
}

// Whether a mock gave it, from a script that plainly makes an object or names an enum's member.
fn Tracer.is_scripted_object(self, id: Id) -> Bool {
  thing = @things[id]
  if thing.detail.choices is some(choices) {
    return choices.ids.all(choice => @is_scripted_object(choice))
  }

  is_made = thing.node.kind is :call
    and (thing.detail.view is not none or names.is_class(thing.node.last_name()))
  thing.is_handed_back and not thing.trace.is_fixed() and (is_made or @is_enum_member(id))
}

// Whether it's written like `Status.OK`.
fn Tracer.is_enum_member(self, id: Id) -> Bool {
  node = @things[id].node
  node.kind is :attribute
    and names.is_class(node.text)
    and names.is_class(node.child(:subject).last_name())
}

// Whether a mock gave one of two real values, and the other is its script written again.
fn Tracer.is_script_again(self, one: Id, other: Id) -> Bool {
  (first, second) = (@things[one], @things[other])
  (first.is_handed_back or second.is_handed_back)
    and not first.trace.is_fixed()
    and first.node.kind is :attribute | :call
    and first.node != second.node
    and is_written_alike(first.node, second.node)
}

// Returns who decides whether two values are equal, unless a real part may. It only looks `depth`
// levels down, as is_same does.
fn Tracer.trace_of_equality(edit self, node: Node, one: Id, other: Id, depth: Int = 4) -> Trace? {
  if @is_script_again(one, other) { return repeated(node) }
  trace = @trace_of_all([one, other], node)
  if trace.is_fixed() { return trace }
  if depth == 0 { return none }
  var found = varying(node)
  (lefts, rights) = (try @layouts_of(one), try @layouts_of(other))
  if lefts.size > 1 and rights.size > 1 { return none }
  for left in lefts {
    for right in rights {
      if not left.is_exact or not right.is_exact { return none }
      found = found.or(@size_trace(node, left)).or(@size_trace(node, right))
      if left.members().size != right.members().size { continue }
      for (a, b) in try @paired_parts(left, right) {
        if not @is_same(a, b) {
          found = found.or(try @trace_of_equality(node, a, b, depth - 1))
        }
      }
    }
  }

  if found.origin is :real { none } else { found }
}

// Returns the parts that Python compares, in two layouts of the same size.
fn Tracer.paired_parts(self, left: Layout, right: Layout) -> List<(Id, Id)>? {
  if left.arrangement != right.arrangement { return none }
  if left.arrangement is :row {
    return List.filled_by(left.items.size, at => (left.items[at], right.items[at]))
  }

  var pairs = List<(Id, Id)>()
  for at, key in left.keys {
    is_in_order = @is_same(key, right.keys[at]) or @is_script_again(key, right.keys[at])
    other = if is_in_order { at } else { try right.keys.find_where(id => @is_same(key, id)) }
    pairs.push((key, right.keys[other]))
    if left.arrangement is not :set { pairs.push((left.items[at], right.items[other])) }
  }

  pairs
}
