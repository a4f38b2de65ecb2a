// Grades the plainest checks, and reads their evidence.
import /src/samples { as_test, evidence, graded, grades, method }

test "a check on a real result is effective" {
  expect graded("assert fee(100) == 2") == :effective
  expect graded("due = fee(100)\ntotal = [due + 1]\nassert total == [3]") == :effective
  expect graded("assert bank.RATE == 5") == :effective
  expect graded("np.testing.assert_allclose(fee(1), 2)") == :effective
  expect evidence(as_test("a = Account(5)\nassert a.balance == 5"))
    == ["4: checks a real result, from `Account(...)` on line 3"]
}

test "a check on constants is hollow" {
  expect graded("pay(5)\nassert True") == :hollow
  expect graded("due = fee(100)\ndue = 2\nassert due + 1 == 3") == :hollow
  expect graded("assert (fee(100) == 2, 'a tuple is always true')") == :hollow
  expect grades("RATE = 5\n" + as_test("assert RATE == 5")) == [:hollow]
}

test "what can't be traced is uncertain" {
  expect grades("def test_it(account):\n  assert account.balance == 5") == [:uncertain]
  expect grades("LOG = []\n" + as_test("assert LOG == []")) == [:uncertain]
  expect graded("bank.verify_ledger()\nassert True") == :uncertain
  expect graded("assert False") == :uncertain
}

test "a test with no check is hollow, unless real code can fail it" {
  expect graded("pass") == :hollow
  expect graded("pay(5)") == :uncertain
  expect graded(each("bank.RATE", "import bank.old", "'>>> fee(1)'")) == :uncertain
}

test "a comparison without assert is hollow" { expect graded("fee(1) == 2") == :hollow }

test "a message in place of a condition is always true" {
  message =
    each("f'got \{fee(1)}'", "f'\{fee(1)!r:>5} '", "f'\{fee(1)}' 'short'", "f'\{bank.RATE=}'")
  check =
    each("assert IT", "self.assertTrue(IT)", "x = IT\npay(1)\nassert x", "assert fee(2) or IT")
  expect method(check.replace("IT", message)) == :hollow
}

test "an f-string that may be empty, or that's compared, is a real result" {
  check = each(
    "f'\{fee(1)}'",
    "f'\{fee(1):.0s}\{fee(2)}' ''",
    "f'got \{fee(1)}' == 'got 2'",
    "f'got \{fee(1)}' and fee(2)",
    "len(fee(1)) >= 0",
  )
  expect graded("assert {check}") == :effective
}

test "the evidence says what may stand in a check's way" {
  expect evidence(as_test("try: pass\nexcept KeyError: assert fee(1)")) == [
    "4: checks a real result, from `fee(...)` on line 4, but may never be reached, because nothing seems to raise what's handled on line 4",
  ]
}

test "the evidence names the real code that ran last, which is usually the point of the test" {
  expect evidence(as_test("with pytest.raises(Overdrawn):\n  pay(Account())"))
    == ["3: expects an exception from real code, such as `pay(...)` on line 4"]
}
