// Asks Python's ast module to parse a file. python.py answers the port, and runs none of the file.

// The classes of ast's nodes that the analysis tells apart. python.py maps the rest to `other`.
pub type Kind =
  // Statements
  | function_def
  | async_function_def
  | class_def
  | import_statement
  | import_from
  | assignment
  | aug_assignment
  | deletion
  | global_names
  | nonlocal_names
  | if_statement
  | for_loop
  | while_loop
  | with_block
  | match_block
  | try_block
  | return_statement
  | raise_statement
  | break_statement
  | continue_statement
  | assert_statement
  | expression_statement
  | pass_statement
  // Expressions
  | identifier
  | attribute
  | subscript
  | call
  | starred
  | named_expression
  | lambda
  | bool_op
  | binary_op
  | unary_op
  | comparison
  | conditional
  | formatted
  | dict
  | set
  | list
  | tuple
  | comprehension
  | generator
  | await_expression
  | yield_expression
  | none_literal
  | bool_literal
  | int_literal
  | text_literal
  | other_literal
  // Parts of those
  | module
  | parameter
  | alias
  | with_item
  | match_case
  | capture
  | handler
  | clause
  | keyword
  | other

// The field of its parent that holds a node. python.py lists the fields that each stands for.
pub type Role =
  | body
  | orelse
  | finalbody
  | handler
  | decorator
  | base
  | parameter
  | target
  | subject
  | condition
  | iterable
  | item
  | key
  | callee
  | argument
  | subscript
  | other

// `text` is the node's name, operator or literal. A node's children follow it, each with its own.
pub data Row { kind: Kind, role: Role, text: Text, line: Size, child_count: Size }

// The lines of the `def` on `line`, from its first decorator to the end of its last statement.
pub data Extent { line: Size, first: Size, last: Size }

// Evidence quotes a node's line, so each row has to have one.
pub data Parsed { rows: List<Row>, extents: List<Extent>, lines: List<Text> }
  where rows.all(row => 1 <= row.line <= lines.size)

pub data InvalidPython { line: Size?, message: Text }

pub port Python {
  parse(source: [u8]) readonly -> Parsed fails InvalidPython
}
