// Patches real code, and checks what's patched and what isn't.
import /src/samples { graded, grades, method, with_fixture }

test "calling the very thing that was patched only repeats its script" {
  expect graded("with patch('bank.fee', return_value=5):\n  pay(1)\n  assert bank.fee(1) == 5")
    == :hollow
  expect graded("with patch('bank.RATE', 5):\n  assert bank.RATE == 5") == :hollow
  expect graded(
    "a = Account()\npatch.object(a, 'total', return_value=5).start()\nassert a.total() == 5"
  ) == :hollow
  expect graded("a = Account()\na.total = Mock(return_value=5)\nassert a.total() == 5") == :hollow
  expect grades(
    "def test_it(monkeypatch):\n  monkeypatch.setattr(bank, 'fee', lambda: 5)\n  assert bank.fee() == 5"
  ) == [:hollow]
  expect grades(
    "def test_it(mocker):\n  mocker.patch('bank.fee', return_value=5)\n  assert bank.fee() == 5"
  ) == [:hollow]
  expect with_fixture(
    "\ndef given():\n  with patch('bank.fee') as m: yield m",
    "given.return_value = 5\nassert bank.fee() == 5",
  ) == :hollow
}

test "calling what was patched only repeats its script, however the patch is written" {
  expect graded("with patch(target='bank.fee', return_value=5): assert bank.fee() == 5") == :hollow
  expect graded(
    "with patch('bank.fee', return_value=5):\n  from bank import fee\n  assert fee() == 5"
  ) == :hollow
  expect grades(
    "def test_it(class_mocker):\n  class_mocker.patch('bank.fee', return_value=5)\n  assert bank.fee() == 5"
  ) == [:hollow]
  expect graded(
    "with patch.object(Account, 'n', new_callable=mock.PropertyMock, return_value=5):\n  assert Account().n == 5"
  ) == :hollow
}

test "a patch that isn't followed exactly leaves the name that it patches in doubt" {
  patcher = each(
    "patch(f'\{__name__}.fee', return_value=5)",
    "patch('test_bank.fee', return_value=5)",
    "patch.multiple(bank, fee=Mock(return_value=5))",
  )
  expect graded("with {patcher}: assert fee(Account()) == 5") == :uncertain
  expect graded("with {patcher}: assert pay(1) == 5") == :effective
  expect method("self.enterContext(patch('bank.fee', return_value=5))\nassert bank.fee() == 5")
    == :uncertain
}

test "what a patch doesn't cover is still real" {
  expect graded(
    "with patch('bank.count', 0):\n  pay(1)\n  from bank import count\n  assert count == 0"
  ) == :effective
  expect grades(
    "def test_it(mocker):\n  mocker.stop(mocker.patch('bank.fee'))\n  assert bank.fee()"
  ) == [:effective]
  expect graded("with patch('bank.fee', return_value=5):\n  assert fee(1) == 5") == :effective
  expect graded("with patch('bank.fee', return_value=5):\n  pass\nassert bank.fee(1) == 5")
    == :effective
  expect graded(
    "p = patch('bank.fee', return_value=5)\np.start()\np.stop()\nassert bank.fee() == 5"
  ) == :effective
  expect graded("with patch('bank.count', 0):\n  pay(1)\n  assert bank.count == 0") == :effective
  expect graded("a = Account()\nm = a.log = Mock()\nassert a.log is m") == :effective
  expect graded("a = Account()\na.log = Mock(return_value=1)\na.reset()\nassert a.log() == 1")
    == :effective
}

test "real code finds a patched mock once it runs" {
  expect graded("with patch('bank.send') as m:\n  pay(1)\nm.assert_called_once()") == :effective
  expect graded("with patch('bank.send') as m:\n  bank.send(1)\nm.assert_called_once()") == :hollow
  expect graded("log = []\nwith patch('bank.send', log.append):\n  pay(1)\nassert log")
    == :effective
  expect graded("def spy(n): assert n\nwith patch('bank.send', spy):\n  pay(1)\nassert True")
    == :uncertain
}

test "real code can't find a patch that has ended, or change a string" {
  expect graded("with patch('bank.fee', return_value=[1]): x = bank.fee()\npay(1)\nassert x == [1]")
    == :hollow
  expect graded("with patch('bank.send') as m: pass\npay(1)\nm.assert_not_called()") == :hollow
  expect graded("x = 'A'.lower()\npay(x)\nassert x == 'a'") == :hollow
  expect graded("x = 'a b'.split()\npay(x)\nassert x == ['a', 'b']") == :effective
}

test "patches that decorate a test pass their mocks from the innermost out" {
  source = """
    @patch('bank.c', side_effect=fee)
    class TestFees:
      @patch('bank.b', return_value=2)
      @patch('bank.RATE', 0)
      @patch.object(bank, 'a', side_effect=fee)
      def test_it(self, a, b, c): assert CALLED() == 2
    """
  expect grades(source.replace("CALLED", "b")) == [:hollow]
  expect grades(source.replace("CALLED", each("a", "c", "bank.a"))) == [:effective]
}
