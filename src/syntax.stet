// The syntax tree of a Python file.
import ./python { Extent, Kind, Python, Role, Row }

// A node is shared, so that the analysis can keep one without copying what's below it.
pub type Node = Frozen<Syntax>

// A line of one of the files that were read.
pub data Place { file: Size, line: Size }

pub data Syntax { kind: Kind, role: Role, text: Text, place: Place, children: List<Node> }

// `extents` has each `def` under its line.
pub data Tree { root: Node, lines: List<Text>, extents: Map<Size, Extent> }

// `file` is the number that the tree's places will have.
pub fn parse(source: [u8], file: Size) -> Tree {
  var parsed = Python.parse(source)
  extents = Map.of(parsed.extents, extent => (extent.line, extent))
  Tree { root: assemble(take parsed.rows, file), lines: take parsed.lines, extents }
}

// Returns the lines of the `def` on this line, with its decorators.
pub fn Tree.definition_at(self, line: Size) -> [Text] {
  extent = @extents.get(line) else panic("there's a def on this line")
  @lines[extent.first - 1..extent.last]
}

// Works backward, so that a node's children are finished before it is.
fn assemble(take rows: List<Row>, file: Size) -> Node {
  var finished = List<Node>()
  while rows.pop() is some(row) {
    var children = finished.split_off(finished.size - row.child_count)
    children.reverse()
    place = Place { file, line: row.line }
    finished.push(Frozen.of(Syntax {
      kind: row.kind,
      role: row.role,
      text: row.text,
      place,
      children,
    }))
  }

  finished.pop() else panic("the first row is the module")
}

// Returns a node for a value that has no expression of its own, but comes about at `origin`. The
// evidence points there, without naming the value after what's written there.
pub fn implied_by(origin: Node) -> Node {
  Frozen.of(Syntax {
    kind: :other,
    role: :subject,
    text: "",
    place: origin.place,
    children: [origin],
  })
}

pub fn Syntax.find(self, role: Role) -> Node? { @children.first_where(child => child.role == role) }

// Returns a child that Python's grammar requires.
pub fn Syntax.child(self, role: Role) -> Node { @find(role) else panic("a {@kind} has a {role}") }

pub fn Syntax.all(self, role: Role) -> List<Node> { @children.filter(child => child.role == role) }

pub fn Syntax.is_function(self) -> Bool { @kind is :function_def | :async_function_def | :lambda }

// Returns the last name in `a.b.c` or `a.b.c()`, and an empty text for any other expression.
pub fn Syntax.last_name(self) -> Text {
  match @kind {
    :identifier | :attribute => @text
    :call => @child(:callee).last_name()
    else => ""
  }
}

// Visits this node and those below it, in order. `visit` returns whether to go below a node.
pub fn walk(root: Node, visit: fn(Node) -> Bool) {
  var pending: List<Node> = [root]
  while pending.pop() is some(node) {
    if visit(node) {
      for child in reverse node.children { pending.push(child) }
    }
  }
}

// Returns `a.b.c` for `a.b.c` or `a.b(1).c()`. Any part that isn't a name is left empty.
pub fn Syntax.dotted_name(self) -> Text {
  match @kind {
    :identifier => @text
    :attribute => "{@child(:subject).dotted_name()}.{@text}"
    :call => @child(:callee).dotted_name()
    else => ""
  }
}

// Returns the name that's imported, and the one that it's given.
pub fn alias_names(alias: Node) -> (Text, Text) {
  (imported, given) = alias.text.cut(' ')
  (imported, given else imported)
}
