import ./audit
import ./samples { project_of }

const helpers = """
  def same(x):
      print(x)
      assert x == x
  """

const suite = """
  import bank, pytest
  from helpers import same

  class TestFees:
      @pytest.mark.slow
      def test_fee(self):
          # A small one.
          same(bank.fee(
              1
          ))

      def test_other(self): pass
  """

// Returns the stamp of the first test, once a text in either file has been replaced.
fn stamp_with(before: Str, after: Str) -> Text {
  expect suite.contains(before) or helpers.contains(before)
  (tests, helping) = (suite.replace(before, after), helpers.replace(before, after))
  read = project_of([("test_a.py", tests), ("helpers.py", helping)])
  stamp(read, audit.grade_project(read)[0])
}

// This was worked out by sha256sum.
const original = "71e0c5d4f6e8a69f8c46a01c4096faec"

test "a stamp changes with the test's text, its decorators and the lines that are quoted" {
  (before, after) = each(
    ("slow", "fast"),
    ("    @pytest.mark.slow\n", ""),
    ("small", "large"),
    ("  1\n", "  2\n"),
    ("  ))", "  ))  # Done."),
    ("one.\n", "one.\n\n"),
    ("x == x", "x is x"),
    ("x == x", "x == x  # Always."),
    ("x == x", "x == x\n    assert True"),
  )
  expect stamp_with(before, after) != original
}

test "a stamp doesn't change with line numbers, or with lines that aren't quoted" {
  (before, after) = each(
    ("\n", "\n"),
    ("\n", "\r\n"),
    ("\n", "\r"),
    ("import bank", "\u{feff}# Fees.\n\nimport bank"),
    ("def same", "\n\ndef same"),
    ("print(x)", "print(x, x)"),
    ("    @pytest", "    # Slow.\n    @pytest"),
    ("  ))\n", "  ))\n\n    # Next.\n"),
    ("pass", "assert True"),
    ("\n\n    def test_other(self): pass", ""),
  )
  expect stamp_with(before, after) == original
}
