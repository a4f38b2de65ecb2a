// Follows a value into containers, choices and other names for it.
import /src/samples { graded, with_mock }

test "a list that real code was given is a real result" {
  expect graded("log = []\npay(log)\nassert log == []") == :effective
  expect graded("log = []\nalias = log\npay([alias])\nassert log") == :effective
  expect graded("log = []\nassert log == []\npay(log)") == :hollow
}

test "a real result is followed into a container and out again" {
  expect graded("box = \{}\nbox['due'] = fee(1)\nassert box == \{}") == :effective
  expect graded("xs = []\nalias = xs\nxs += [fee(1)]\nassert alias") == :effective
  expect graded("rows = [[1]]\nrows[-1][0] = fee(1)\nassert rows == [[1]]") == :effective
  expect graded("xs = [1]\nxs[0] = 2\nassert xs == [2]") == :hollow
}

test "a value isn't made real by a function that a loop defines again, or by sharing a tuple" {
  expect graded("for n in fee(1):\n  x = [1]\n  def go(): assert x == [1]\n  go()") == :hollow
  expect graded("x = (1, 2)\npay(x)\nassert sum(x) == 3") == :hollow
  expect graded("x = (1, [])\npay(x)\nassert x == (1, [])") == :effective
  expect graded("x = []\nm = Mock(return_value=x)\npay(x)\nassert m() == x") == :hollow
  expect graded("f = (lambda: 1) if fee(1) else (lambda: 2)\nassert f() == 1") == :effective
}

test "a value that real code may have chosen is left alone until the choice is used" {
  start = "xs = [1]\n" + each("y = xs if fee(1) else []", "y = fee(1) or xs", "if fee(1): y = xs")
  expect graded("{start}\nassert xs == [1]") == :hollow
  using = each("pay(y)", "pay([y])", "y.append(2)", "y[0] = 2", "y += [2]", "del y[0]")
  expect graded("{start}\n{using}\nassert xs == [1]") == :effective
  checker = "def go(): assert fee(1)\nf = go if fee(2) else print"
  expect graded("{checker}\n{each("f()", "pay(f)")}\nassert True") == :uncertain
}

test "values that refer to themselves or share their parts are no trouble" {
  expect with_mock("m.side_effect = m\nassert m()") == :uncertain
  expect graded("x = y = 1\n" + "x = (x, x); y = (y, y)\n".repeat(60) + "assert x == y") == :hollow
  expect graded("xs = []\nxs.append(xs)\npay(xs)\nassert xs") == :effective
}
