fn listed(source: Str) -> List<Text> {
  find_tests(syntax.parse(source, 0).root).map(found => match found.presence {
    :present => found.name
    :hidden(by) => "{found.name} hidden by {by.place.line}"
    :rebound(by) => "{found.name} rebound by {by.place.line}"
    :nested(by) => "{found.name} nested in {by.place.line}"
  })
}

test "tests are found in modules, classes and their blocks" {
  source = """
    def test_a():
        def test_inner(): pass
    async def test_b(): pass
    @pytest.fixture
    def test_client(): pass
    class A:
        def helper(self): pass
        class B:
            def test_c(self): pass
    try:
        def test_d(): pass
    except ImportError:
        def test_d(): pass
    def make():
        class C:
            def test_e(self): pass
    """
  expect listed(source)
    == ["test_a", "test_b", "A.B.test_c", "test_d", "test_d", "make.C.test_e nested in 14"]
}

test "a later definition hides a test, or all of a class" {
  source = """
    def test_a(): pass
    if x:
        def test_a(): pass
    def test_a(): pass
    class T:
        def test_a(self): pass
    class T:
        def test_b(self): super(T, self).test_b()
        test_b = None
        def test_c(self): pass
    """
  expect listed(source) == [
    "test_a hidden by 4",
    "test_a hidden by 4",
    "test_a",
    "T.test_a hidden by 7",
    "T.test_b hidden by 9",
    "T.test_c",
  ]
}

test "a test isn't hidden by a definition that may not run" {
  expect listed("def test_a(): pass\nif x:\n  def test_a(): pass") == ["test_a", "test_a"]
  expect listed("def test_a(): pass\ntest_a: int") == ["test_a"]
}

test "a test is hidden if every way takes its name" {
  later = each(
    "if x: test_a = 1\nelse: del test_a",
    "if True: import bank as test_a",
    "with x as test_a: pass",
    "try: pass\nfinally: (test_a := 1)",
    "while True:\n  test_a = 1\n  break",
  )
  expect listed("def test_a(): pass\n{later}")[0].starts_with("test_a hidden by")
  expect listed("def test_a(): pass\nwith x:\n  def test_a(): pass")
    == ["test_a hidden by 3", "test_a"]
}

test "a test is in doubt if only an exception or an empty loop would leave it its name" {
  later = each(
    "try:\n  import x\n  test_a = 1\nexcept ImportError: pass",
    "for n in [1]:\n  pass\n  test_a = 1",
    "if 1 + 1 == 2:\n  pass\n  test_a = 1",
  )
  expect listed("def test_a(): pass\n{later}") == ["test_a rebound by 4"]
  expect listed("try:\n  def test_a(): pass\n  import x\n  test_a = 1\nexcept ImportError: pass")
    == ["test_a rebound by 4"]
  expect listed("for n in x:\n  def test_a(): pass\n  if n: break\n  test_a = 1") == ["test_a"]
  expect listed("class T:\n  def test_a(s): pass\ndel T.test_a") == ["T.test_a rebound by 3"]
}

test "a test isn't hidden if it may have been kept" {
  keeping =
    each("@uses(test_a)\ndef f(): pass", "def f(x=test_a):\n  pass", "def f(): keep(test_a)\nf()")
  expect listed("def test_a(): pass\n{keeping}\ntest_a = 1") == ["test_a rebound by 4"]
  expect listed("class T:\n  @keep\n  def test_a(s): pass\nT = 1") == ["T.test_a rebound by 4"]
  expect listed("def test_a(): pass\ntest_b = test_a\ndef test_a(): pass")
    == ["test_a rebound by 3", "test_a"]
  expect listed("def test_a(): pass\ntest_a = wrap(\n test_a)") == ["test_a rebound by 2"]
  expect listed("@expand(1)\ndef test_a(): pass\ndef test_a(): pass")[0] == "test_a rebound by 3"
  expect listed("class T:\n  def test_a(s): pass\nclass T(T): pass") == ["T.test_a"]
}

table Name | text: Str {
  a        | "test_a"
  b        | "test_b"
  c        | "test_c"
}

test "each definition is listed once, and only the last of a name is present" (names: List<Name>) {
  source = names.map(name => "def {name.text}(): pass\n").join("")
  var expected = List<Text>()
  for at, name in names {
    expected.push(match names[at + 1..].find(name) {
      some(distance) => "{name.text} hidden by {at + distance + 2}"
      none => "{name.text}"
    })
  }

  expect listed(source) == expected
}
