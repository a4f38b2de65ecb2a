// Lists the tests in a few files, of which those named test_*.py are test files.
import ./samples { audited }

fn listed(sources: [(Str, Str)]) -> List<Text> {
  audited(sources).map(found => "{found.name} {found.grade}")
}

const contract = """
  class Common:
    def test_open(self): assert True
  class Contract(Common): pass

  """

test "a grandparent's test is listed if any runner may collect the subclass" {
  heir = each(
    "class TestLive(Contract): pass",
    "class Live(Contract, unittest.IsolatedAsyncioTestCase): pass",
    "class Live(Contract, bank.Case): pass",
    "class Live(Contract): __test__ = True",
    "class TestLive(Contract if bank.OLD else object): pass",
    "def make():\n  class TestLive(Contract): pass",
    "class Outer:\n  class TestLive(Contract): pass",
  )
  source = "import bank, unittest\nfrom base import Contract\n{heir}"
  expect listed([("base.py", contract), ("test_a.py", source)]) == ["Common.test_open hollow"]
}

test "a grandparent's test isn't listed for a namesake's subclass, or one that isn't collected" {
  (file, heir) = each(
    ("test_a.py", "from base import Contract\nclass Stub(Contract, dict): pass"),
    ("test_a.py", "from bank import Contract\nclass TestLive(Contract): pass"),
    ("test_a.py", "from base import *\nclass Contract: pass\nclass TestLive(Contract): pass"),
    ("live.py", "from base import Contract\nclass TestLive(Contract): pass"),
  )
  expect listed([("base.py", contract), (file, heir)]).is_empty()
}

test "a base may be inside another class" {
  base = "{contract}class Bases:\n  class Inner(Contract): pass"
  expect listed([("base.py", base), ("test_a.py", "import base\nclass TestA(base.Bases.Inner): 1")])
    == ["Common.test_open hollow"]
}

test "an inherited test that a later class hides gets a grade too" {
  base = "class Common:\n  def test_fee(self): assert fee(1)\n{contract}"
  expect listed([("base.py", base), ("test_a.py", "import base\nclass TestA(base.Contract): pass")])
    == ["Common.test_fee hollow", "Common.test_open hollow"]
}

test "imports and bases may go round in a circle" {
  base = "from kit import *\nfrom kit import X\nclass Other(X, TestA): pass\n{contract}"
  kit = "from base import *\nfrom base import X\nfrom test_a import *"
  heir = "from kit import Contract, Other\nclass TestA(Contract, Other): pass"
  expect listed([("base.py", base), ("kit.py", kit), ("test_a.py", heir)])
    == ["Common.test_open hollow"]
}

const smoke = """
  from django.test import SimpleTestCase
  class Smoke(SimpleTestCase):
    def test_up(self): assert True
  class TestPlain:
    def test_plain(self): assert True
  class Client(bank.Session):
    def test_connection(self): assert True
  def test_function(): assert True

  """

test "only a TestCase is listed from an __init__.py, or for being imported" {
  expect listed([("tests/__init__.py", smoke)]) == ["Smoke.test_up hollow"]
  importing = each("from shared import *", "from shared import Client, Smoke as S, TestPlain")
  expect listed([("shared.py", smoke), (each("test_a.py", "tests/__init__.py"), importing)])
    == ["Smoke.test_up hollow"]
}

test "an imported TestCase isn't listed if the importer is left with no name for it" {
  (exports, importing) = each(
    ("", "import shared"),
    ("", "def load():\n  from shared import Smoke"),
    ("", "from shared import *\ndel Smoke"),
    ("__all__ = ['Client']", "from shared import *"),
  )
  expect listed([("shared.py", smoke + exports), ("test_a.py", importing)]).is_empty()
  expect listed([("shared.py", smoke), ("kit.py", "from shared import *")]).is_empty()
}

test "runTest is listed only where unittest has no other test to run" {
  base = """
    import bank, unittest
    class Base:
      def get(self): return 1
      def runTest(self): assert self.get()

    """
  lone = "class A(Base, unittest.TestCase): pass\n"
  busy = """
    class B(Base, unittest.TestCase):
      def get(self): return bank.fee(1)
      def test_b(self): assert bank.fee(1)

    """
  expect listed([("test_a.py", base + "class TestA(Base): pass")]).is_empty()
  expect listed([("test_a.py", base + busy)]) == ["B.test_b effective"]
  expect listed([("test_a.py", base + lone + busy)])
    == ["Base.runTest hollow", "B.test_b effective"]
  expect listed([("test_a.py", base + busy + "class C(B): test_b = None")])
    == ["Base.runTest effective", "B.test_b effective"]
}
