// Puts a check in a loop or a comprehension, or after one.
import /src/samples { as_test, graded, grades }

test "a check in a loop that can't get to it is hollow" {
  expect graded("cases = []\nfor case in cases:\n  assert fee(case)") == :hollow
  expect graded("for n in range(0):\n  assert fee(n)") == :hollow
  expect graded("while False:\n  assert fee(1)") == :hollow
  expect graded("for n in fee(1):\n  continue\n  assert n") == :hollow
  expect graded("while True:\n  pay(1)\nassert fee(1)") == :hollow
  expect graded("assert all(fee(n) for n in [])") == :hollow
}

test "a check in a loop isn't effective if nothing seems to go into the loop" {
  items = each(
    "''",
    "set()",
    "range(2, 2)",
    "range(len([]))",
    "\{}.items()",
    "enumerate(sorted([], key=abs))",
    "zip(fee(1), [])",
    "[n for n in []]",
    "CASES",
  )
  body = each("for n in ITEMS: assert fee(n)", "assert all(fee(n) for n in ITEMS)")
  expect grades("CASES = []\n" + as_test(body.replace("ITEMS", items))) == [:uncertain]
}

test "a check in a loop is effective once the test or real code may have filled the loop" {
  start = each(
    "xs = set()\nxs.add(1)",
    "xs = list()\npay(xs)",
    "xs = []\npay(xs)\nxs = sorted(xs)",
    "xs = dict(a=[])",
    "xs = range(2, 0, -1)",
    "xs = [n for n in [1, 2] if n % 2]",
  )
  expect graded("{start}\nfor n in xs: assert fee(n)") == :effective
}

test "a loop's later passes count as much as its first" {
  expect graded("for n in [1, 2]:\n  assert fee(n)") == :effective
  expect graded("a = b = c = 1\nfor n in [1, 2, 3, 4]:\n  assert a\n  a = b\n  b = c\n  c = fee(n)")
    == :effective
  expect graded("a = b = c = fee(0)\nfor n in 'abc':\n  assert a == b\n  b = c\n  c = fee(n)")
    == :effective
  expect graded("n = 0\nwhile n < 3:\n  if n == 2:\n    assert fee(n)\n  n += 1") == :effective
  expect graded("total = 0\nfor n in [1, 2]:\n  total += n\nassert total == 3") == :hollow
}

test "real code can decide how a loop goes" {
  expect graded("count = 0\nfor row in fee(1):\n  count += 1\nassert count == 0") == :effective
  expect graded("for n in [1, 2]:\n  if fee(n):\n    break\nelse:\n  assert False") == :effective
  expect graded("while True:\n  if fee(1):\n    break\nassert fee(2)") == :effective
  expect graded("assert [n for n in [1, 2] if fee(n)] == [1]") == :effective
}

test "a comprehension has its own variables, and a generator is always true" {
  expect graded("x = fee(1)\n[x for x in [1]]\nassert x") == :effective
  expect graded("y = 1\n[y := fee(n) for n in [1]]\nassert y") == :effective
  expect graded("assert (row > 0 for row in fee(1))") == :hollow
}
