// Gives a test's class a subclass in another file.
import /src/grading { Grade }
import /src/samples { grades, grades_among, indented }

const posting = """
  class Posting(unittest.TestCase):
    def test_it(self):
      pay(1)
      self.assertTrue(True)

  """

fn heir_with(members: Str) -> Text { "class Audited(Posting):\n{indented(members)}" }

fn with_heir_elsewhere(heir: Str) -> Grade {
  imports = "import bank, pytest, unittest\nfrom test_bank import Posting\n"
  grades_among(posting, [("suite/test_b.py", imports + heir)])[0]
}

test "a subclass in another file may check a real result in its teardown" {
  expect with_heir_elsewhere(heir_with("def tearDown(self): assert bank.total() == 0"))
    == :uncertain
}

test "a teardown gives the same grade in any file as it does beside the test" {
  step = each(
    "assert bank.total() == 0",
    "self.assertEqual(self.account.balance, 0)",
    "self.m.send.assert_not_called()",
    "self.assertEqual(self.m.rate(), 5)",
    "self.audit()",
    "bank.close()",
    "assert True",
    "try: assert bank.total()\n  except Exception: pass",
  )
  teardown = each(
    "def tearDown(self):\n  STEP",
    "def teardown_method(self):\n  super().teardown_method()\n  STEP",
    "@pytest.fixture(autouse=True)\ndef around(self):\n  yield\n  STEP",
    "def tearDown(self):\n  STEP\ndef test_it(self): pass",
  )
  members = """
    def setUp(self):
      self.account, self.m = bank.Account(), unittest.mock.Mock(**\{'rate.return_value': 5})
    def audit(self): assert bank.total() == 0
    {teardown.replace("STEP", step)}
    """
  heir = each("", "@unittest.skip('later')\n") + heir_with(members)
  beside = grades(posting + heir)[0]
  expect with_heir_elsewhere(heir) == beside

  // The subclass may be a subclass's, in a third file.
  between = "import test_bank\nclass Middle(test_bank.Posting): pass"
  last = "import bank, pytest, unittest\nfrom test_b import Middle as Posting\n{heir}"
  expect grades_among(posting, [("suite/test_b.py", between), ("suite/test_c.py", last)])[0]
    == beside
}

test "a subclass in another file counts, however it names its base" {
  heir = each(
    "from test_bank import Posting\nclass Audited(Posting[int]):",
    "from kit import Renamed\nclass Audited(Renamed):",
  )
  others: List<(Str, Str)> = [
    ("suite/kit.py", "import unittest\nfrom test_bank import Posting as Renamed"),
    ("suite/test_b.py", "import bank\n{heir}\n  def tearDown(self): assert bank.total()"),
  ]
  expect grades_among(posting, others) == [:uncertain]
}

test "only the teardown of a subclass in another file counts" {
  members =
    each("pass", "def setUp(self): self.client.open()", "def test_more(self): assert bank.n")
  expect with_heir_elsewhere(heir_with(members)) == :hollow

  // This only has the same name as the test's class.
  namesake = "from bank import Posting\n{heir_with("def tearDown(self): assert bank.total()")}"
  expect with_heir_elsewhere(namesake) == :hollow
}
