"""The real code that the random tests are run against. It misbehaves as its `rng` decides."""
import types
from unittest import mock


class Overdrawn(Exception):
    pass


def make_bank():
    bank = types.ModuleType("bank")

    def meddle(value):
        if isinstance(value, mock.Mock):
            bank.rng.choice([lambda: value(1), lambda: value.send(0), lambda: setattr(value, "n", 1)])()
            meddle(vars(value).get("xs"))
        elif isinstance(value, list):
            for item in list(value):
                meddle(item)
            value.append(1)
        elif isinstance(value, dict):
            value["k"] = 1
            meddle(value.get("xs"))
        elif callable(value):
            value(1)

    def pay(value):
        bank.count = bank.rng.randrange(2)
        hook, bank.hook = bank.hook, None  # A hook may call pay.
        try:
            for target in (value, hook):
                if bank.rng.random() < 0.4:
                    meddle(target)
        finally:
            bank.hook = hook
        if bank.rng.random() < 0.3:
            raise Overdrawn()

    class Transaction:
        def __enter__(self):
            pass

        def __exit__(self, kind, error, traceback):
            return kind is Overdrawn and bank.rng.random() < 0.5

    bank.Overdrawn, bank.pay, bank.transaction = Overdrawn, pay, Transaction
    bank.fee = lambda amount: bank.rng.choice([0, 0, 1, 2])
    return bank
