// Follows displays, which are tuples, lists, sets and dicts whose items are written out.
//
// This is the only form in which they're kept. values.stet reads one as a constant, for conditions
// on its items, and layouts.stet reads one by its parts, where some of those are real.
part of tracer

type DisplayKind = tuple | list | set | dict | empty_range

// `items` are what a loop over it gives. For a dict they're its keys, and each has a value.
data Display { kind: DisplayKind, items: List<Id> = [], values: List<Id> = [] }

fn Display.parts(self) -> List<Id> { @items + @values }

// Only what it holds can change.
fn Thing.is_tuple(self) -> Bool { @shape is :display(Display { kind: :tuple, .. }) }

fn Tracer.evaluate_display(edit self, node: Node, kind: DisplayKind) -> Id {
  var items = @evaluate_all(node.children)
  size = if kind is :dict { node.all(:key).size } else { items.size }
  has_spread =
    node.children.any(item => item.kind is :starred) or (kind is :dict and size * 2 != items.size)
  if has_spread { return @derive(node, items) }
  values = items.split_off(size)
  @make_display(node, Display { kind, items, values })
}

fn Tracer.make_display(edit self, node: Node, take display: Display) -> Id {
  holds = display.parts()
  @add(Thing { shape: :display(display), node, trace: constant(node), holds })
}

// The same for one that Python makes by itself at `origin`, as it does `*args` or a row of a `zip`.
fn Tracer.make_implied(edit self, origin: Node, take display: Display) -> Id {
  @make_display(syntax.implied_by(origin), display)
}

// Returns the dict that these keyword arguments make.
fn Tracer.keyword_display(edit self, node: Node, named: Map<Text, Id>) -> Display {
  items = named.keys().map(name => @make(:literal(:text(name)), node))
  Display { kind: :dict, items, values: named.values() }
}

// Returns a thing's display, if nothing can have changed its items.
fn Tracer.intact_display(self, id: Id) -> read Display? {
  thing = @things[id]
  :display(display) = thing.shape else return none
  if thing.touched is none or display.kind is :tuple { display } else { none }
}

// Returns all that such a display holds, including a dict's values.
fn Tracer.items_of(self, id: Id) -> List<Id>? { @intact_display(id)?.parts() }

// The same for a list or a tuple.
fn Tracer.items_in_order(self, id: Id) -> List<Id>? {
  display = try @intact_display(id)
  if display.kind is :dict | :set { none } else { display.items }
}

// The same for a list, a tuple or a set. Anything else has none that are known.
fn Tracer.members_of(self, id: Id) -> List<Id> {
  display = @intact_display(id) else return []
  if display.kind is :dict { [] } else { display.items }
}

// The same for a dict whose keys are strings.
fn Tracer.entries_of(self, id: Id) -> Map<Text, Id>? {
  display = try @intact_display(id)
  if display.kind is not :dict { return none }
  var entries = Map<Text, Id>()
  for at, key in display.items {
    :literal(:text(name)) = @things[key].shape else return none
    entries[name] = display.values[at]
  }

  entries
}
