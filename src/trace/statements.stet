// Follows statements.
part of tracer

fn Tracer.run_block(edit self, block: [Node]) {
  for statement in block { @run(statement) }
}

fn Tracer.run(edit self, node: Node) {
  match node.kind {
    :pass_statement => {}
    :expression_statement => _ = @evaluate(node.child(:subject), :effect)
    :assert_statement => @check_that(node, @evaluate(node.child(:condition)))
    :assignment => if node.find(:subject) is some(subject) {
      value = @evaluate(subject)
      for target in node.all(:target) { @assign(target, value) }
    }
    :import_statement | :import_from => @run_import(node)
    :function_def | :async_function_def => @define_function(node)
    else => @doubt(node, "this kind of statement can't be followed")
  }
}

fn Tracer.assign(edit self, target: Node, value: Id) {
  match target.kind {
    :identifier => @bind(target.text, value)
    else => @doubt(target, "this kind of assignment can't be followed")
  }
}

fn Tracer.run_import(edit self, node: Node) {
  for alias in node.children {
    (name, given) = syntax.alias_names(alias)
    if node.kind is :import_from {
      @bind(given, @make_imported(alias, "{node.text}.{name}"))
    } else if given == name {
      top = name.cut('.').0
      @bind(top, @make_imported(alias, top))
    } else {
      @bind(given, @make_imported(alias, name))
    }
  }
}

fn Tracer.make_imported(edit self, node: Node, dotted: Str) -> Id {
  @add(Thing { shape: :imported(dotted), node, trace: real(node) })
}

fn Tracer.define_function(edit self, node: Node) {
  id = @add(Thing {
    shape: :function(Function { scope: @frame.scope }),
    node,
    trace: unknown(node),
  })

  @definitions.edit_value(definitions => definitions[node.place] = id)
  @bind(node.text, id)
}
