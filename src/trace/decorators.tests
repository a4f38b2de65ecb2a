// Puts decorators and marks on a test.
import /src/samples { as_test, decorated, graded, grades }

test "a test that's always skipped is hollow" {
  expect decorated(
    each("@pytest.mark.skip", "@unittest.skip('later')", "@unittest.skipUnless(0, '')")
  ) == :hollow
  expect decorated("off = pytest.mark.skipif(True, reason='')\n@off\n@bank.retry") == :hollow
  expect decorated("pytestmark = [pytest.mark.skip()]") == :hollow
  expect grades("@unittest.skip('')\nclass TestA:\n  def test_it(self): assert fee(1)") == [:hollow]
}

test "a test that may run is graded by its checks" {
  expect decorated(
    each("@pytest.mark.skipif(bank.OFFLINE)", "@pytest.mark.skipif('x > 1')", "@bank.retry(3)")
  ) == :effective
  expect decorated("@pytest.mark.slow", "assert True") == :hollow
}

test "a test that constants may keep from ever running isn't effective" {
  test_it = as_test("assert fee(1)")
  expect grades("@unittest.skipIf('broken', '')\n{test_it}") == [:hollow]
  expect grades("@pytest.mark.skipif(reason='later')\n{test_it}") == [:hollow]
  before = each(
    "@pytest.mark.skipif(1 + 1 == 2, reason='')",
    "@pytest.mark.skipif('True', reason='')",
    "@pytest.mark.parametrize('n', [])",
    "@pytest.mark.parametrize('n', [pytest.param(1, marks=pytest.mark.skip)])",
    "__test__ = False",
  )
  expect grades("{before}\n{test_it}") == [:uncertain]
  behind = each("pytest.skip('later', allow_module_level=True)", "test_it.__test__ = False")
  expect grades("{test_it}{behind}") == [:uncertain]
  expect grades("if __name__ == '__main__':\n  def test_it(): assert fee(1)") == [:uncertain]
}

test "a test that a skip leaves some way to run is effective" {
  before = each(
    "@pytest.mark.skipif('sys.maxsize < 9', reason='')",
    "@pytest.mark.skipif(bank.IS_OLD, reason='')",
    "@pytest.mark.parametrize('n', [1, pytest.param(2, marks=pytest.mark.skip)])",
  )
  expect grades("{before}\n{as_test("assert fee(1)")}") == [:effective]
}

test "a decorator that may change the outcome leaves a test uncertain" {
  quiet =
    "def quiet(f):\n  def run():\n    try: f()\n    except Exception: pass\n  return run\n@quiet"
  expect decorated(quiet) == :uncertain
  expect decorated("@pytest.mark.xfail") == :uncertain
  expect decorated("@bank.must_raise(Overdrawn)", "pay(-1)\nassert True") == :uncertain
  expect graded("log = []\n@bank.on_pay\ndef note(): log.append(1)\npay(1)\nassert log")
    == :effective
  expect grades("class A(unittest.TestCase):\n  async def test_it(self): assert fee(1)")
    == [:uncertain]
}

test "a parameter is as real as its table" {
  source = "@pytest.mark.parametrize('a, b', [(1, 1), (2, TWO)])\ndef test_it(a, b): assert A == b"
  expect grades(source.replace("TWO", "2").replace("A", "a")) == [:hollow]
  expect grades(source.replace("TWO", "2").replace("A", "fee(a)")) == [:effective]
  expect grades(source.replace("TWO", "fee(2)").replace("A", "a")) == [:effective]
}
