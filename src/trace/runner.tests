// Grades tests that several classes run, or that may not be run at all.
import /src/samples { as_test, grades, grades_among, indented }

test "an inherited test is as good as it is in its best subclass" {
  base = "class Base:\n  def get(self): return 1\n  def test_it(self): assert self.get()\n"
  plain = "class TestA(Base): pass\n"
  expect grades(base + plain) == [:hollow]
  expect grades(base + plain + "class TestB(Base):\n  def get(self): return fee(1)") == [:effective]
  expect grades("class Fees:\n  def test_it(self): assert fee(1)") == [:uncertain]
  expect grades("if False:\n  def test_it(): assert fee(1)") == [:hollow]
}

test "a class that has lost its name runs its tests only through an heir" {
  base = "class TestA:\n  def test_it(self): assert fee(1)\n"
  expect grades(base + each("class TestA(TestA): pass", "class TestB(TestA): pass\ndel TestA"))
    == [:effective]
  expect grades(base + "class TestA(TestA):\n  def test_it(self): assert fee(2)")
    == [:uncertain, :effective]
  expect grades(base + "class TestB(TestA): pass\ndel TestA, TestB") == [:uncertain]
  again = "class TestA(TestA):\n  def test_it(self): pass"
  expect grades("for n in fee(1):\n{indented(base + again)}")[0] == :uncertain
}

test "a test is uncertain if constants may keep it from being defined" {
  expect grades("if 'a' in 'b':\n  def test_it(): assert fee(1)") == [:uncertain]
  expect grades("if bank.ONLINE:\n  def test_it(): assert fee(1)") == [:effective]
}

test "a test that constants, or a later import *, may hide is uncertain" {
  working = as_test("assert fee(1)")
  expect grades("IS_NEW = True\n{working}if IS_NEW:\n  def test_it(): pass")[0] == :uncertain
  other: List<(Str, Str)> = [("suite/more.py", "def test_it(): pass")]
  expect grades_among("{working}from more import *", other) == [:uncertain]
  expect grades_among("from more import *\n{working}", other) == [:effective]
}
