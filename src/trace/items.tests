// Puts a check behind conditions on the items of a loop or a table.
import /src/samples { as_test, evidence, for_items, graded, grades }

test "a check is hollow if no item meets its condition, and effective if one does" {
  body = each(
    "if IT: assert fee(1)",
    "if not (IT): pay(n)\nelse: assert fee(1)",
    "pay(n)\nif fee(n) and (IT): assert fee(1)",
    "while IT: assert fee(1)",
    "ok = IT\npay(n)\nif ok: assert fee(1)",
    "def go(n):\n  if not (IT): return\n  assert fee(1)\ngo(n)",
    "assert not (IT) or fee(1)",
    "assert fee(1) if IT else True",
    "assert all(fee(k) for k in [1] if IT)",
    "match 1:\n  case _ if IT: assert fee(1)",
  )
  (unmet, met) = each(
    ("n > 2", "n >= 2"),
    ("n > 60 * 60", "n > 2 - 1"),
    ("not n", "not n < 2"),
    ("n is None", "n is not None"),
    ("n in (0, 3)", "n not in [1]"),
    ("1 < n < 2", "1.5 < n <= 2"),
    ("n == 1 and n != 1", "n == 0 or n == 2"),
  )
  expect for_items("n", "[1, 2]", body.replace("IT", unmet)) == :hollow
  expect for_items("n", "[1, 2]", body.replace("IT", met)) == :effective
}

test "a check that every item makes true is hollow, whatever real code adds to it" {
  expect for_items("n", "[1, 2]", "assert (fee(n) == 0 or n > 0) or [0]") == :hollow
  expect for_items("n", "[1, 2]", "assert fee(n) == 0 or n > 0") == :hollow
  expect for_items("n", "[1, 2]", "assert fee(n) == 0 or n > 1") == :effective
}

test "the evidence names the condition that no item meets" {
  expect evidence(as_test("for n in [1, 2]:\n  if n > 5:\n    assert fee(n)"))
    == ["5: never reached, because the condition on line 4 is false for every item that gets there"]
}

test "one row has to meet every condition on the way" {
  (names, start) = each(
    ("kind, n", "pay(kind)"),
    ("row", "kind, n = row"),
    ("row", "kind, n, *rest = row"),
    ("row", "kind, n = row[0], row[-1]"),
  )
  rows = each("[('wire', 5), ('card', 500)]", "(['wire', 5], ['card', 500])")
  body = "{start}\nif kind == 'wire':\n  if n > LIMIT: assert fee(n)"
  expect for_items(names, rows, body.replace("LIMIT", "100")) == :hollow
  expect for_items(names, rows, body.replace("LIMIT", "1")) == :effective
}

test "a condition on a row's constant is worked out, whatever else the row holds" {
  rows = "[('wire', {each("[1]", "Decimal(1)", "bank.EUR")}), ('card', None)]"
  expect for_items("kind, more", rows, "pay(more)\nif kind == 'WIRE': assert fee(1)") == :hollow
  expect for_items("row", "[\{'kind': 'wire'}]", "if row['kind'] == 'WIRE': assert fee(1)")
    == :hollow
}

test "the items may come from a range, a string, a dict or a builtin" {
  (names, items) = each(
    ("n", "range(1, 9, 4)"),
    ("n", "\{1: 9, 5: 9}"),
    ("n", "\{9: 1, 8: 5}.values()"),
    ("n", "sorted(\{5, 1})"),
    ("n", "list(reversed([1, 5]))"),
    ("k, n", "\{'a': 1, 'b': 5}.items()"),
    ("n, k", "enumerate('abcde', 1)"),
    ("k, n", "zip('ab', [1, 5, 9])"),
  )
  expect for_items(names, items, "pay(n)\nif n > 5: assert fee(n)") == :hollow
  expect for_items(names, items, "pay(n)\nif n == 5: assert fee(n)") == :effective
}

test "a table's rows may be written in each of pytest's ways" {
  rows = each(
    "['n'], [(1,), (2,)]",
    "argvalues=[pytest.param(1, id='a'), 2], argnames='n'",
    "('k', 'n'), [pytest.param(9, 1), (9, 2)]",
    "'n', [2, pytest.param(9, marks=pytest.mark.skip)]",
  )
  source = "@pytest.mark.parametrize({rows})\ndef test_it(n):\n  if n > LIMIT: assert fee(n)"
  expect grades(source.replace("LIMIT", "2")) == [:hollow]
  expect grades(source.replace("LIMIT", "1")) == [:effective]
}

test "no item reaches a check after one that has left the loop" {
  leaving = each("break", "return", "pytest.skip('later')")
  body = "for n in ITEMS:\n  if n == 1: {leaving}\n  assert fee(n)"
  expect graded(body.replace("ITEMS", "[1, 2]")) == :hollow
  expect graded(body.replace("ITEMS", each("[2, 1]", "\{1, 2}"))) == :effective
  expect graded(body.replace("ITEMS", "[1, 2]").replace("n == 1", "n == 1 and fee(n)"))
    == :effective
}

test "a value that a dict has replaced can't leave the loop" {
  expect graded("for n in \{'a': 1, 'a': 2}.values():\n  if n == 1: break\n  assert fee(n)")
    == :effective
}

test "no run gets to the end of a loop that an item always leaves" {
  body = "for n in [1, 2]:\n  if n > LIMIT: break\nelse: assert fee(1)"
  expect graded(body.replace("LIMIT", each("0", "1"))) == :hollow
  expect graded(body.replace("LIMIT", "2")) == :effective
}

test "a condition on an item that isn't worked out goes both ways" {
  condition = each("n % 2 == 7", "n == k", "len(k) > 9", "k.startswith('x')", "n > bank.LIMIT")
  expect for_items("n, k", "[(1, 'a'), (2, 'b')]", "if {condition}: assert fee(n)") == :effective
  expect for_items("n", "[1, fee(1)]", "if n > 5: assert fee(n)") == :effective
}

test "a condition goes both ways if its item, or the list of them, may have changed" {
  body = each(
    "xs = [1]\nfor n in xs:\n  if n > 5: assert fee(n)\n  else: xs.append(9)",
    "xs = [1]\nys = list(xs)\nys[0] = 9\nfor n in ys:\n  if n > 5: assert fee(n)",
    "for xs in [[], []]:\n  pay(xs)\n  if xs: assert fee(1)",
    "for xs in [[], []]:\n  ys = xs or []\n  ys.append(1)\n  if ys: assert fee(1)",
    "for row in [\{'n': 1}]:\n  row['n'] = 9\n  if row['n'] > 5: assert fee(1)",
    "last = 0\nfor n in [1, 2]:\n  if n == 2 and last == 1: assert fee(n)\n  last = n",
    "for n in [1, 2]:\n  if n == 1: first = n\n  elif first == 1: assert fee(n)",
    "xs = [9]\nfor n in [1, 2]:\n  if n in xs: assert fee(n)\n  xs.append(2)",
  )
  expect graded(body) == :effective
}

test "a file's list is sure if the file only reads it, and otherwise another test may add to it" {
  body = "for kind in KINDS:\n  if kind == 'WIRE': assert fee(1)"
  expect for_items("k", "KINDS", "if k == 'WIRE': assert fee(1)", "KINDS = ['wire']") == :hollow
  expect for_items("k", "['a']", "if k in KINDS: assert fee(1)", "KINDS = \{'wire'}") == :hollow
  changing = each("KINDS.append('WIRE')", "pay(KINDS)", "KINDS[0] = 'WIRE'", "ks = KINDS")
  source = "KINDS = ['wire']\n{as_test(body)}def later(): {changing}"
  expect grades(source) == [:uncertain]
  expect grades(source.replace("== 'WIRE'", "== 'wire'")) == [:effective]
}

test "a list in one of several tables may have been changed by an earlier run of the test" {
  tables = "@pytest.mark.parametrize('xs', [[]])\n@pytest.mark.parametrize('n', [1, 2])"
  expect grades("{tables}\ndef test_it(xs, n):\n  if xs: assert fee(n)\n  xs.append(n)")
    == [:uncertain]
}

test "a list in a table may have been changed if it has a name of its own" {
  rows = each("[LOG]", "[pytest.param(LOG)]")
  source = "LOG = []\n@pytest.mark.parametrize('xs', {rows})\ndef test_it(xs):\n  pay(LOG)"
  expect grades("{source}\n  if xs: assert fee(1)") == [:uncertain]
}

test "a table is read once its file has been loaded" {
  source = """
    ROWS = [['wire', 1]]
    @pytest.mark.parametrize('kind, n', ROWS)
    def test_it(kind, n):
      if kind == 'WIRE': assert fee(n)

    """
  expect grades(source + "def later(): ROWS.append(['WIRE', 1])") == [:hollow]
  changing = each("ROWS.append(['WIRE', 1])", "for row in ROWS: row[0] = 'WIRE'", "pay(ROWS)")
  expect grades(source + changing) == [:effective]
}
