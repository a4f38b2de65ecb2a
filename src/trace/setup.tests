// Follows setup and teardown. The first tests put two steps in each pair of places.
import /src/grading { Grade }
import /src/samples { grades, grades_among, method, with_helper }

type Width = session | package | module | class | function

// These are in the order that pytest sets them up, within one scope.
type Spot =
  | outer_conftest
  | inner_conftest
  | plain_function  // setup_module
  | file_first
  | starred  // The file has it by `import *`.
  | file_last
  | plain_method  // setUpClass or setup_method
  | class_first
  | base
  | class_last
  | listed  // It's in `usefixtures`.
  | named_first
  | named_last
  | set_up

// Returns a step's definition. It's none if there's no such step.
fn step(spot: Spot, width: Width, body: Str) -> Text? {
  heading = match (spot, width) {
    (:plain_function, :module) => "def setup_module():"
    (:plain_method, :class) => "@classmethod\ndef setUpClass(cls):"
    (:plain_method, :function) => "def setup_method(self):"
    (:set_up, :function) => "def setUp(self):"
    (:plain_function | :plain_method | :set_up, _) => return none
    (:listed | :named_first | :named_last, _) =>
      "@pytest.fixture(scope='{width}')\ndef {name_of(spot, width)}():"
    else => "@pytest.fixture(scope='{width}', autouse=True)\ndef {name_of(spot, width)}(*_):"
  }

  "{heading} {body}\n"
}

// Names are in the opposite order, except within a file or a class.
fn name_of(spot: Spot, width: Width) -> Text {
  letter = match spot {
    :outer_conftest => "z"
    :inner_conftest => "y"
    :file_first => "t"
    :starred => "u"
    :file_last => "v"
    :class_first => "m"
    :base => "n"
    :class_last => "o"
    :listed => "c"
    :named_first => "b"
    else => "a"
  }

  "{letter}_{width}"
}

// Returns the grade of a test that checks a mock's calls, after these steps.
fn grade_after(steps: [(Spot, Width, Text)]) -> Grade {
  var texts = Map<Spot, Text>(), listed = List<Text>(), named = List<Text>()
  for (spot, width, text) in steps.sorted_by(given => Int(given.0)) {
    texts.get_or_insert(spot, "").add(text)
    if spot is :listed { listed.push("'{name_of(spot, width)}'") }
    if spot is :named_first | :named_last { named.push(name_of(spot, width)) }
  }

  top = "import bank, pytest\nfrom unittest.mock import patch\n"
  in_file =
    written(texts, [:file_last, :named_last, :named_first, :listed, :file_first, :plain_function])
  in_class = written(texts, [:set_up, :class_last, :class_first, :plain_method])
  source = """
    from more import *
    {in_file}
    class Base:
      {"{written(texts, [:base])}pass".replace("\n", "\n  ")}
    class TestPay(Base):
      {in_class.replace("\n", "\n  ")}@pytest.mark.usefixtures({listed.join(", ")})
      def test_it(self, {named.join(", ")}): bank.send.assert_called_once()
    """
  outer = top + written(texts, [:outer_conftest])
  inner = top + written(texts, [:inner_conftest])
  more = top + written(texts, [:starred])
  grades_among(source, [("conftest.py", outer), ("suite/conftest.py", inner), ("more.py", more)])[0]
}

fn written(texts: Map<Spot, Text>, spots: [Spot]) -> Text {
  spots.filter_map(spot => texts.get(spot)).join("")
}

test "real code finds a patch exactly when pytest sets the patch up first" {
  set_time_limit(120s)
  patch_spot = each(Spot.all)
  patch_width = each(Width.all)
  patching = step(patch_spot, patch_width, "patch('bank.send').start()") else return
  for spot in Spot.all {
    for width in Width.all {
      if (spot, width) == (patch_spot, patch_width) { continue }
      paying = step(spot, width, "bank.pay(5)") else continue
      grade = grade_after([(patch_spot, patch_width, patching), (spot, width, paying)])
      is_first = (Int(patch_width), Int(patch_spot)) < (Int(width), Int(spot))
      expect (spot, width, grade is :effective) == (spot, width, is_first)
    }
  }
}

const offline = "@pytest.fixture(autouse=True)\ndef offline(mocker): mocker.patch('bank.fee')\n"

test "a fixture follows those that it asks for, and a wider one of those goes first of all" {
  asking = "@pytest.fixture(autouse=True)\ndef early(offline): return bank.fee(1)\n"
  expect grades("{asking}{offline}def test_it(early): assert early == 1") == [:hollow]

  wide = "@pytest.fixture(scope='module')\ndef wide(): return bank.fee(1)\n"
  passing = "@pytest.fixture\ndef passed(wide): return wide\n"
  expect grades("{offline}{wide}{passing}def test_it(passed): assert passed == 1") == [:effective]
}

test "a patch that decorates a test or a fixture starts after the fixtures that it asks for" {
  ledger = "@pytest.fixture\ndef ledger(): return bank.Ledger()\n"
  expect grades("{ledger}@patch('bank.Ledger')\ndef test_it(m, ledger): assert ledger.n == 0")
    == [:effective]
  counting = "@pytest.fixture\n@patch('bank.Ledger')\ndef n(m, ledger): return ledger.n\n"
  expect grades("{ledger}{counting}def test_it(n): assert n == 0") == [:effective]
}

test "setup and helper methods are followed" {
  setup = "def setUp(self):\n  super().setUp()\n  self.account = Account()\n  self.limit = 5"
  expect method("self.assertEqual(self.account.balance, self.limit)", setup) == :effective
  expect method("self.assertEqual(self.limit, 5)", setup) == :hollow
  expect method("pay(lambda: self.note())\nassert self.limit == 5", setup) == :effective
  expect method("self.same(fee(1))", "def same(self, x): self.assertEqual(x, x)") == :hollow
  expect method("self.same(fee(1))", "def same(self, x): self.assertEqual(x, 2)") == :effective
  expect method("assert self.n", "@classmethod\ndef setUpClass(cls): cls.n = 1") == :uncertain
}

test "a module's setup is followed, and so is whatever else runs before a test" {
  name = each("setUpModule", "setup_module")
  script = "m = Mock(return_value=1)\ndef {name}(): m.return_value = fee(1)"
  expect with_helper(script, "assert m() == 1") != :hollow
  expect with_helper("def {name}(): raise unittest.SkipTest()", "assert fee(1)") == :hollow
  expect with_helper("def tearDownModule(): assert fee(1)", "assert True") == :uncertain

  members =
    "def get(self): return 2\ndef __init__(self, name):\n  super().__init__(name)\n  self.get = fee"
  expect method("assert self.get() == 2", members) == :effective
  class = "class TestA:\n  def get(self): return 2\n  def test_it(self): assert self.get() == 2"
  expect grades("{class}\nTestA.get = lambda self: fee(1)") == [:uncertain]
}

test "a check that the test doesn't make itself leaves it uncertain" {
  expect method("assert True", "def tearDown(self): assert fee(1)") == :uncertain
  expect method("self.inherited_from_somewhere()\nassert True") == :uncertain
  expect method("pay(self)\nassert True") == :uncertain
  expect method(
    "pay(self.later)\nassert True",
    "def later(self): self.b()\ndef b(self): self.fail()",
  ) == :uncertain
  expect method("self.addCleanup(self.assertTrue, fee(1))\nassert True") == :uncertain
}
