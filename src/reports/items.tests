// Reports on the items of loops and tables.
import server/scenarios { CommandResult }
import ./running { expect_report }

test "a check that no item reaches is hollow" with scenarios {
  source = """
    import pytest
    from bank import fee, kinds

    @pytest.mark.parametrize("kind", ["wire", "card"])
    def test_misspelt(kind):
        if kind == "WIRE":
            assert fee(kind) == 2

    @pytest.mark.parametrize("kind", ["wire", "card"])
    def test_met(kind):
        if kind == "card":
            assert fee(kind) == 2

    @pytest.mark.parametrize("kind, amount", [("wire", 5), ("card", 500)])
    def test_no_row_meets_both(kind, amount):
        if kind == "wire" and amount > 100:
            assert fee(kind, amount) == 2

    @pytest.mark.parametrize("kind", ["wire", "card"])
    @pytest.mark.parametrize("amount", [5, 500])
    def test_two_tables_meet_both(kind, amount):
        if kind == "wire" and amount > 100:
            assert fee(kind, amount) == 2

    def test_every_item_is_passed_over():
        for n in [1, 2]:
            if n in (1, 2, 3):
                continue
            assert fee(n) == 2

    def test_real_items():
        for kind in kinds():
            if kind == "WIRE":
                assert fee(kind) == 2
    """
  stdout = """
    test_a.py:10: effective: test_met
        12 | assert fee(kind) == 2
             effective: checks a real result, from `fee(...)` on line 12

    test_a.py:21: effective: test_two_tables_meet_both
        23 | assert fee(kind, amount) == 2
             effective: checks a real result, from `fee(...)` on line 23

    test_a.py:31: effective: test_real_items
        34 | assert fee(kind) == 2
             effective: checks a real result, from `fee(...)` on line 34

    6 tests: 3 effective, 0 uncertain, 3 hollow

    """
  expect_report(source, "--only effective", CommandResult { exit_code: 1, stdout })
}

test "a check that real code has a say in stays effective" with scenarios {
  source = """
    import os
    from unittest.mock import Mock
    import bank

    def test_setting_changed(monkeypatch):
        monkeypatch.setenv("REGION", "EU")
        bank.configure()
        assert os.environ["REGION"] == "US"

    def test_quiet_after_reset():
        mail = Mock()
        service = bank.Service(mail)
        mail.reset_mock()
        service.run()
        mail.send.assert_not_called()

    def test_replacement_uses_self(monkeypatch):
        monkeypatch.setattr(bank.Service, "total", lambda self: self.base + 7)
        assert bank.Service().total() == 9

    def test_item_is_changed():
        for n in [1, 2]:
            n = bank.fee(n)
            if n > 5:
                assert bank.fee(n) == 2

    def test_list_is_filled():
        amounts = [1, 2]
        bank.add_limits(amounts)
        for n in amounts:
            if n > 5:
                assert bank.fee(n) == 2
    """
  stdout = "5 tests: 5 effective, 0 uncertain, 0 hollow\n"
  expect_report(source, "--only hollow", CommandResult { exit_code: 0, stdout })
}

test "a real column doesn't make the rest of a table real" with scenarios {
  source = """
    from unittest.mock import Mock
    import pytest
    import bank
    from bank import Account, Status

    @pytest.mark.parametrize("status, want", [(Status.OK, 1), (Status.LATE, 1)])
    def test_constant_column(status, want):
        assert want == 1

    @pytest.mark.parametrize("status, fee, want", [[Status.OK, 1, 1], [Status.LATE, 2, 2]])
    def test_scripted_column(status, fee, want):
        gw = Mock()
        gw.fee.return_value = fee
        assert gw.fee() == want

    def test_loop():
        for account, fee, want in [(Account(1), 1, 1), (Account(2), 2, 2)]:
            gw = Mock()
            gw.fee.return_value = fee
            assert gw.fee() == want

    @pytest.mark.parametrize("got, want", [(1, 1), (bank.fee(200), 2)])
    def test_one_real_row(got, want):
        assert got == want
    """
  stdout = """
    test_a.py:23: effective: test_one_real_row
        24 | assert got == want
             effective: checks a real result, from `bank.fee(...)` on line 22

    4 tests: 1 effective, 0 uncertain, 3 hollow

    """
  expect_report(source, "--only effective", CommandResult { exit_code: 1, stdout })
}
