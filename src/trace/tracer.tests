import ./samples { as_test, evidence, graded, grades }

test "a check on a real result is effective" {
  expect graded("assert fee(100) == 2") == :effective
  expect graded("due = fee(100)\ntotal = [due + 1]\nassert total == [3]") == :effective
  expect graded("assert bank.RATE == 5") == :effective
  expect graded("np.testing.assert_allclose(fee(1), 2)") == :effective
  expect evidence(as_test("a = Account(5)\nassert a.balance == 5"))
    == ["4: checks a real result, from `Account(...)` on line 3"]
}

test "a check on constants is hollow" {
  expect graded("pay(5)\nassert True") == :hollow
  expect graded("due = fee(100)\ndue = 2\nassert due + 1 == 3") == :hollow
  expect graded("assert (fee(100) == 2, 'a tuple is always true')") == :hollow
  expect grades("RATE = 5\n" + as_test("assert RATE == 5")) == [:hollow]
}

test "a list that real code was given is a real result" {
  expect graded("log = []\npay(log)\nassert log == []") == :effective
  expect graded("log = []\nalias = log\npay([alias])\nassert log") == :effective
  expect graded("log = []\nassert log == []\npay(log)") == :hollow
}

test "what can't be traced is uncertain" {
  expect grades("def test_it(account):\n  assert account.balance == 5") == [:uncertain]
  expect grades("LOG = []\n" + as_test("assert LOG == []")) == [:uncertain]
  expect graded("bank.verify_ledger()\nassert True") == :uncertain
  expect graded("assert False") == :uncertain
}

test "a test with no check is hollow, unless real code can fail it" {
  expect graded("pass") == :hollow
  expect graded("pay(5)") == :uncertain
}
