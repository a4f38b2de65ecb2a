// Says which of Python's constants a thing is.
part of tracer

// A call that only rearranges the items that it's given, such as `enumerate(xs)` or `d.items()`.
data View { name: Text, operands: List<Id>, depth: Int = 0 }

// Notes that a call's result is such a view, if it is, and returns it.
fn Tracer.noting_view(edit self, id: Id, name: Str, operands: [Id], call: Call) -> Id {
  if views.is_view(name) and call.spread.is_empty() {
    start = ["start"].filter_map(option => call.named.get(option))
    view = Frozen.of(View { name, operands: operands + start })
    @things[id].edit_value(thing => thing.detail.view = view)
  }

  id
}

// `written` has the expressions whose values can't have been used for anything else. Lists that
// share parts could take for ever to copy, so it only looks `depth` levels down.
fn Tracer.constant_of(self, id: Id, written: [Node] = [], depth: Int = 5) -> Value {
  thing = @things[id]
  match thing.shape {
    :literal(value) => value
    :scalar if thing.detail.view is none => constants.written_as(thing.node)
    _ if depth == 0 => :unknown
    :display(display) => @as_it_stands(id, @display_value(display, depth))
    _ if thing.detail.view is some(view) => {
      value = @view_of(id, view, depth)
      if written.has(thing.node) or view.name is "param" | "range" { return value }
      is_copy =
        thing.shape is :container and view.name is "frozenset" | "list" | "set" | "sorted" | "tuple"
      if is_copy { @as_it_stands(id, value) } else { :unknown }
    }
    else => :unknown
  }
}

// Allows for what may have been done to a collection since it was made.
fn Tracer.as_it_stands(self, id: Id, take value: Value) -> Value {
  thing = @things[id]
  by = thing.touched else return value
  if thing.is_tuple() or @test_file.only_read.has(id) { return value }
  :collection(given) = value else return value
  if thing.is_changed or by.origin is not :unknown { return :unknown }
  :collection(constants.Collection { ..given, is_shared: true })
}

fn Tracer.display_value(self, display: Display, depth: Int) -> Value {
  items = display.items.map(id => @constant_of(id, [], depth - 1))
  match display.kind {
    :tuple => constants.collection(:tuple, items)
    :list | :empty_range => constants.collection(:list, items)
    :set => constants.collection(:set, items)
    :dict => constants.dict(items, display.values.map(id => @constant_of(id, [], depth - 1)))
  }
}

fn Tracer.view_of(self, id: Id, view: View, depth: Int) -> Value {
  if view.name == "param" and @has_skip(id) { return constants.collection(:param, []) }
  call = @things[id].node
  written = call.all(:argument).map(value_of)
  constants.view(view.name, view.operands.map(operand => @constant_of(operand, written, depth - 1)))
}

// Returns the file's lists, sets and dicts that have these names.
fn Tracer.displays_named(self, listed: Set<Text>) -> Set<Id> {
  Set.of(@modules.slots.filter_map((slot, id) => {
    if listed.has(slot.1) and @things[id].node.place.file == @file { some(id) } else { none }
  }))
}
