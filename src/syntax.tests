fn outline(node: Node) -> Text {
  label = if node.text.is_empty() { "{node.kind.name}" } else { node.text }
  if node.children.is_empty() { return label }
  "{label}({node.children.map(child => outline(child)).join(" ")})"
}

fn first_statement(source: Str) -> Text { outline(parse(source, 0).root.child(:body)) }

test "a tree keeps its children in order" {
  expect first_statement("assert a.b(1, c='x') == -2")
    == "assert_statement(Eq(call(b(a) 1 c(x)) USub(2)))"
  expect first_statement("def f(a, b=1, *c, d=None, **e): pass")
    == "f(a b(1) *c d(none_literal) **e pass_statement)"
  expect first_statement("from ..a import b as c, d") == "..a(b c d)"
}

test "lines are counted as Python counts them" {
  tree = parse("a = '\u{c}'\r\nb = 2\rc = 3\n", 7)
  expect tree.root.children[2].place == Place { file: 7, line: 3 }
  expect tree.lines[2] == "c = 3"
}

test "a file is decoded as it declares" {
  expect parse(concat(["# coding: latin-1\n'", [0xa3], "'"]), 0).lines[1] == "'£'"
}

test "a node's line is the one that it's on, whatever the encoding and the line endings" {
  ending = each("\n", "\r", "\r\n")
  top = each("", "\u{feff}", "# coding: unicode_escape\n", "\r# coding: latin-1\r")
  tree = parse("{top}a = 1 {ending}\u{c}{ending}b = 2", 0)
  expect tree.lines[tree.root.children[1].place.line - 1] == "b = 2"
}

test "an encoding can make line endings of its own" {
  top = each("\r# coding: unicode_escape\r", "# coding: unicode_escape\n \r")
  tree = parse(top + `\na = 1\nb = 2`, 0)
  expect tree.lines[tree.root.children[1].place.line - 1] == "b = 2"
}

test "a def's text runs from its first @ to the end of its last statement" {
  top = each("", "@a\n@b(\n  1)\n", "@(\n  # @\n  a\n  @ b)\n\n", "@ \\\n  a\n")
  text = top + each("def f(): pass", "async def f(\n):\n  # Why.\n\n  g('''\n@\n'''\n  )  # So.")
  source = "@z\ndef e(): pass\n{text}" + each("", "\n  # After.\n@z\ndef g(): pass\n")
  tree = parse(source.replace("\n", each("\n", "\r", "\r\n")), 0)
  expect tree.definition_at(tree.root.children[1].place.line).join("\n") == text
}

test "literals that Stet can't hold are kept as text" {
  expect first_statement(`'\ud800'`) == `expression_statement('\ud800')`
  expect first_statement("9223372036854775808") == "expression_statement(0x8000000000000000)"
}

test "a file that isn't Python is refused" {
  expect parse("a = 1\ndef (", 0) fails python.InvalidPython { line: 2, .. }
  expect parse([0], 0) fails python.InvalidPython { .. }
  expect parse([0xff], 0) fails python.InvalidPython { .. }
  expect parse("a" + ".b".repeat(100_000), 0) fails python.InvalidPython { .. }
}
