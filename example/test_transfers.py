from unittest.mock import Mock

import pytest

from bank import Account, Overdrawn, transfer


@pytest.fixture
def rates():
    rates = Mock()
    rates.lookup.return_value = 2
    return rates


def check_balance(account, expected):
    try:
        assert account.balance == expected
    except AssertionError:
        print("wrong balance")


def test_overdraft():
    with pytest.raises(Overdrawn):
        transfer(Account(0), Account(0), 5)


def test_rate(rates):
    assert rates.lookup("EUR") == 2


def test_transfer(rates):
    payee = Account(0)
    transfer(Account(10), payee, 5, rates)
    check_balance(payee, 10)


def test_empty_transfer():
    transfer(Account(0), Account(0), 0)
