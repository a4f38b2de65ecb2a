// Follows expressions.
part of tracer

// What an expression is evaluated for.
type Use = value | effect

fn Tracer.evaluate(edit self, node: Node, use: Use = :value) -> Id {
  match node.kind {
    :none_literal => @make(:literal(:nothing), node)
    :bool_literal => @make(:literal(:flag(node.text == "True")), node)
    :int_literal =>
      @make(:literal(:integer(node.text.to_int() else panic("python.py wrote it"))), node)
    :text_literal => @make(:literal(:text(node.text)), node)
    :other_literal => @make(:literal(:other(node.text)), node)
    :list | :tuple | :set => @make_sequence(node, @evaluate_all(node.children))
    :identifier => @look_up(node)
    :attribute => @attribute(node, @evaluate(node.child(:subject)), node.text)
    :comparison | :formatted => @derive_scalar(node, @evaluate_all(node.children))
    :binary_op | :unary_op | :subscript | :dict => @derive(node, @evaluate_all(node.children))
    :call => @evaluate_call(node, use)
    else => {
      @doubt(node, "this kind of expression can't be followed")
      @make_opaque(unknown(node))
    }
  }
}

fn Tracer.evaluate_all(edit self, nodes: [Node]) -> List<Id> {
  var values = List<Id>()
  for node in nodes { values.push(@evaluate(node)) }
  values
}

fn Tracer.make_sequence(edit self, node: Node, items: [Id]) -> Id {
  @add(Thing { shape: :sequence(copy items), node, trace: constant(node), holds: copy items })
}

fn Tracer.look_up(edit self, node: Node) -> Id {
  scope =
    @scope_of(node.text, @frame.scope) else return @make_imported(node, "builtins.{node.text}")
  @get(scope, node.text) else panic("the scope has the variable")
}

fn Tracer.attribute(edit self, node: Node, owner: Id, name: Str) -> Id {
  match @things[owner].shape {
    :imported(dotted) => @make_imported(node, "{dotted}.{name}")
    else => @derive(node, [owner])
  }
}
