// Defines classes other than the test's own, and bases for that.
import /src/samples { graded, grades, with_helper }

test "a class other than the test's own may be the code under test" {
  till = "class Till:\n  LIMIT = 5\n  def total(self):\n    if self: raise KeyError\n    return 0"
  expect with_helper(till, "assert Till().total() == 0") == :effective
  expect with_helper(till, "assert Till.LIMIT == 5") == :effective
  expect with_helper(till, "Till().total()\nassert True") == :hollow
  expect with_helper("class Spy:\n  def send(self, x): assert x", "pay(Spy())\nassert True")
    == :uncertain
  expect graded("log = []\nclass Spy:\n  def send(self): log.append(1)\npay(Spy())\nassert log")
    == :effective
}

test "real code has a class of the test's as soon as it helps to make it" {
  spy = "calls = []\nclass Spy(bank.Plugin):\n  def send(self, n): calls.append(n)"
  expect graded("{spy}\npay(1)\nassert calls == [1]") == :uncertain
  expect graded("class Spy(bank.Plugin):\n  def send(self, n): assert n\npay(1)\nassert True")
    == :uncertain
  expect graded("class A(metaclass=bank.Meta):\n  def f(): return 1\nassert A.f() == 1") != :hollow
}

test "a base that's written with its type's parameters is followed" {
  base = "class Base(unittest.TestCase):\n  def same(self, x): self.assertIs(x, x)\n"
  expect grades("{base}class A(Base[int]):\n  def test_it(self): self.same(fee(1))") == [:hollow]
  expect graded(
    "class A(bank.Final): pass\nwith pytest.raises(TypeError):\n  class B(A[int]): pass"
  ) == :effective
}
