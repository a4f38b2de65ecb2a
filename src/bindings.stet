// Works out which definitions in a module or a class lose their names to later statements.
//
// It goes backward through the statements, and along every way that they can be run.
import ./known
import ./syntax { Node }
import ./views

// A statement that takes a name. It isn't sure to if an exception, or a loop that doesn't go as it
// seems to, can get round it.
pub data Rebinding { by: Node, is_sure: Bool }

// The names that are taken from some point on, whichever way the branches go.
pub type Later = Map<Text, Rebinding>

pub data Definition {
  node: Node,
  rebinding: Rebinding?,
  members: Later,  // For a class, those that are taken from outside it, as by `del A.test_b`.
}

// What follows each way of leaving a block early, and the file's variables that never change.
data Around {
  constants: Frozen<Set<Text>>,
  broke: Later = Later(),
  continued: Later = Later(),
  caught: List<Later> = [],
}

// Returns the functions and classes that a scope defines, in no particular order.
pub fn definitions(body: [Node], after: Later, constants: Frozen<Set<Text>>) -> List<Definition> {
  var found = List<Definition>()
  _ = before_block(edit found, body, after, Around { constants })
  found
}

fn before_block(
  edit found: List<Definition>,
  block: [Node],
  take later: Later,
  around: Around,
) -> Later {
  for statement in reverse block {
    later = before(edit found, statement, later, around)
    if may_raise(statement) {
      for caught in around.caught { later = mostly(later, caught) }
    }
  }

  later
}

fn before(
  edit found: List<Definition>,
  statement: Node,
  take later: Later,
  around: Around,
) -> Later {
  match statement.kind {
    :function_def | :async_function_def | :class_def => {
      members = if statement.kind is :class_def {
        members_of(statement.text, later)
      } else {
        Later()
      }

      found.push(Definition { node: statement, rebinding: later.get(statement.text), members })
      taking(later, [statement.text], statement)
    }
    :if_statement => {
      body = before_block(edit found, statement.all(:body), later, around)
      orelse = before_block(edit found, statement.all(:orelse), later, around)
      branching(statement.child(:condition), body, orelse, around)
    }
    :for_loop | :while_loop => before_loop(edit found, statement, later, around)
    :try_block => before_try(edit found, statement, later, around)
    :match_block => before_match(edit found, statement, later, around)
    :with_block => {
      inside = Around { ..around, caught: around.caught + [later] }
      body = before_block(edit found, statement.all(:body), later, inside)
      taking(body, statement.all(:item).flat_map(item => names_bound_by(item)), statement)
    }
    :break_statement => around.broke
    :continue_statement => around.continued
    else => taking(later, names_bound_by(statement), statement)
  }
}

fn before_loop(edit found: List<Definition>, node: Node, after: Later, around: Around) -> Later {
  orelse = before_block(edit found, node.all(:orelse), after, around)

  // After a pass, the loop either ends, or goes on and may yet break.
  continued = mostly(orelse, after)
  inside = Around { ..around, broke: after, continued }
  body = before_block(edit found, node.all(:body), continued, inside)
  if node.kind is :while_loop {
    return branching(node.child(:condition), body, orelse, around)
  }

  entered = taking(body, node.all(:target).flat_map(target => names_in(target)), node)
  if is_constant(node.child(:iterable), around.constants) {
    mostly(entered, orelse)
  } else {
    both(entered, orelse)
  }
}

fn before_try(edit found: List<Definition>, node: Node, later: Later, around: Around) -> Later {
  after = before_block(edit found, node.all(:finalbody), later, around)
  for handler in node.all(:handler) {
    _ = before_block(edit found, handler.all(:body), after, around)
  }

  orelse = before_block(edit found, node.all(:orelse), after, around)
  before_block(edit found, node.all(:body), orelse, Around {
    ..around,
    caught: around.caught + [after],
  })
}

fn before_match(edit found: List<Definition>, node: Node, after: Later, around: Around) -> Later {
  var rest = after
  for case in reverse node.all(:item) {
    body = before_block(edit found, case.all(:body), after, around)
    pattern = case.child(:target)
    takes_anything = pattern.kind is :capture and pattern.children.is_empty()
    rest = if takes_anything and case.find(:condition) is none {
      mostly(body, rest)
    } else {
      both(body, rest)
    }
  }

  rest
}

fn branching(condition: Node, if_true: Later, if_false: Later, around: Around) -> Later {
  if condition.kind is :bool_literal | :int_literal {
    return if condition.text is "False" | "0" { if_false } else { if_true }
  }

  if not is_constant(condition, around.constants) { return both(if_true, if_false) }
  var later = mostly(if_true, if_false)
  for name, rebinding in mostly(if_false, if_true) { later[name] = rebinding }
  later
}

// Joins two ways, either of which may be taken.
fn both(one: Later, other: Later) -> Later {
  var later = mostly(one, other)
  later.retain((name, _) => other.has(name))
  later
}

// Joins the usual way with one that may never be taken.
fn mostly(take usual: Later, rare: Later) -> Later {
  for name, edit rebinding in usual { rebinding = joined(rebinding, rare.get(name)) }

  usual
}

// Keeps the later statement, since the definition can be used up to there.
fn joined(one: Rebinding, other: Rebinding?) -> Rebinding {
  second = other else return Rebinding { ..one, is_sure: false }
  by = if second.by.place.line > one.by.place.line { second.by } else { one.by }
  Rebinding { by, is_sure: one.is_sure and second.is_sure }
}

fn taking(take later: Later, names: [Text], by: Node) -> Later {
  for name in names { later[name] = Rebinding { by, is_sure: true } }
  later
}

// The class's name may stand for another by then.
fn members_of(class: Str, later: Later) -> Later {
  var members = Later()
  for name, rebinding in later {
    if name.cut('.') is (owner, some(member)) and owner == class {
      members[member] = Rebinding { ..rebinding, is_sure: false }
    }
  }

  members
}

fn may_raise(statement: Node) -> Bool {
  is_plain_function = statement.is_function()
    and statement.children.all(child => child.role is :body | :parameter)
    and statement.all(:parameter).all(parameter => parameter.children.is_empty())
  not is_plain_function and statement.kind is not :pass_statement
}

// Returns the variables that a module gives a constant, and that nothing else in it assigns to.
pub fn constants_of(module: Node) -> Frozen<Set<Text>> {
  var counts = Map<Text, Int>(), constants = Set<Text>()
  syntax.walk(module, node => {
    if node.role is :target {
      for name in names_in(node) { counts.increment(name) }
    }

    true
  })

  for statement in module.children {
    if statement.kind is not :assignment { continue }
    value = statement.find(:subject) else continue
    if is_constant(value, constants) {
      constants.extend(names_bound_by(statement).filter(name => counts.get(name) == some(1)))
    }
  }

  Frozen.of(constants)
}

// Returns the variables and attributes that a module only gives a list, a set or a dict that's
// written out, and only ever reads, so that nothing can change that.
pub fn only_read_in(module: Node) -> Set<Text> {
  var displays = Set<Text>(), others = Set<Text>()
  syntax.walk(module, node => {
    is_display = node.kind is :assignment
      and node.children is [_, value]
      and value.kind is :dict | :list | :set
    for child in node.children {
      if child.kind is not :identifier | :attribute { continue }
      if is_display {
        displays.add(child.text)
      } else if not only_reads(node, child) {
        others.add(child.text)
      }
    }

    true
  })

  displays.difference(others)
}

fn only_reads(node: Node, operand: Node) -> Bool {
  match node.kind {
    :comparison => true
    :attribute => known.only_reads(node.text)
    :subscript => node.role is not :item | :target
    :call => operand.role is :argument
      and (node.last_name() is "len" | "parametrize" or views.is_view(node.last_name()))
    else => operand.role is :iterable
  }
}

fn is_constant(expression: Node, constants: Set<Text>) -> Bool {
  var has_variable = false
  syntax.walk(expression, node => {
    if node.kind is :identifier and node.text != "range" and not constants.has(node.text) {
      has_variable = true
    }

    not has_variable
  })

  not has_variable
}

fn names_bound_by(statement: Node) -> List<Text> {
  match statement.kind {
    :import_from => statement.children.map(alias => syntax.alias_names(alias).1)
    :import_statement =>
      statement.children.map(alias => copy syntax.alias_names(alias).1.cut('.').0)
    :assignment if statement.find(:subject) is none => []  // It's only an annotation.
    :expression_statement => names_bound_by(statement.child(:subject))
    else => statement.all(:target).flat_map(target => names_in(target))
  }
}

// An attribute is given by its dotted name.
fn names_in(target: Node) -> List<Text> {
  match target.kind {
    :identifier | :attribute => [target.dotted_name()]
    :tuple | :list | :starred => target.children.flat_map(part => names_in(part))
    else => []
  }
}
