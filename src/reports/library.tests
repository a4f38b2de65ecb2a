// Reports on values that go through the standard library.
import server/scenarios { CommandResult }
import ./running { expect_report }

test "running a mock's coroutine only repeats its answer" with scenarios {
  source = """
    import asyncio
    from unittest.mock import AsyncMock

    def test_balance():
        client = AsyncMock()
        client.balance.return_value = 100
        assert asyncio.run(client.balance("A")) == 100
    """
  stdout = """
    test_a.py:4: hollow: test_balance
         7 | assert asyncio.run(client.balance("A")) == 100
             hollow: only repeats a mock's answer, which was set up on line 6

    1 test: 0 effective, 0 uncertain, 1 hollow

    """
  expect_report(source, "", CommandResult { exit_code: 1, stdout })
}

test "parsing a mock's reply only repeats its answer" with scenarios {
  source = """
    import json
    from unittest.mock import Mock

    def test_body():
        http = Mock()
        http.get.return_value.text = '\{"balance": 100}'
        assert json.loads(http.get("/a").text)["balance"] == 100
    """
  stdout = """
    test_a.py:4: hollow: test_body
         7 | assert json.loads(http.get("/a").text)["balance"] == 100
             hollow: only repeats a mock's answer, which was set up on line 6

    1 test: 0 effective, 0 uncertain, 1 hollow

    """
  expect_report(source, "", CommandResult { exit_code: 1, stdout })
}

test "the plain standard calls add nothing real" with scenarios {
  source = """
    import asyncio, math, re
    import json as js
    from copy import deepcopy
    from unittest.mock import AsyncMock, Mock

    def test_loop():
        client = AsyncMock(return_value=100)
        assert asyncio.get_event_loop().run_until_complete(client()) == 100

    def test_inner():
        client = AsyncMock(return_value=100)
        async def go():
            return await client()
        assert asyncio.run(go()) == 100

    def test_attribute():
        assert getattr(Mock(balance=100), "balance") == 100

    def test_first():
        rows = Mock(return_value=[1, 2])
        assert next(iter(rows())) == 1

    def test_close():
        rate = Mock(return_value=1.5)
        assert math.isclose(rate(), 1.5)

    def test_pattern():
        iban = Mock(return_value="DE12")
        assert re.match("DE", iban())

    def test_copy():
        row = Mock(return_value=\{"amount": 5})
        assert deepcopy(row()) == \{"amount": 5}

    def test_constant():
        assert js.dumps([1]) == "[1]"
    """
  stdout = "8 tests: 0 effective, 0 uncertain, 8 hollow\n"
  expect_report(source, "--only effective", CommandResult { exit_code: 1, stdout })
}

test "the plain standard calls pass on what's real" with scenarios {
  source = """
    import asyncio, copy, json, math, re
    from unittest.mock import AsyncMock, Mock
    import bank

    def test_service():
        client = AsyncMock()
        client.balance.return_value = 100
        assert asyncio.run(bank.Service(client).total()) == 100

    def test_statement():
        assert json.loads(bank.statement())["balance"] == 100

    def test_hook():
        text = Mock(return_value='\{"balance": 100}')
        assert json.loads(text(), object_hook=bank.to_account) == 100

    def test_unchanged():
        order = \{"lines": [1]}
        before = copy.deepcopy(order)
        bank.post(order)
        assert order == before

    def test_filled():
        seen = []
        bank.each(seen.append)
        assert next(iter(seen)) == 1

    def test_close():
        rate = Mock(return_value=1.5)
        assert math.isclose(rate(), bank.rate())

    def test_pattern():
        iban = Mock(return_value="DE12")
        assert re.match(bank.IBAN_PATTERN, iban())

    def test_recorded():
        send = Mock()
        bank.notify(send)
        assert getattr(send, "call_count") == 1
    """
  stdout = "8 tests: 8 effective, 0 uncertain, 0 hollow\n"
  expect_report(source, "--only hollow", CommandResult { exit_code: 0, stdout })
}

test "a plain standard call on something untraced is uncertain" with scenarios {
  source = """
    import json

    def test_reply(reply):
        assert json.loads(reply)["balance"] == 100
    """
  stdout = "1 test: 0 effective, 1 uncertain, 0 hollow\n"
  expect_report(source, "--only effective", CommandResult { exit_code: 0, stdout })
}

test "a standard call that isn't plain leaves a mock's answer uncertain" with scenarios {
  source = """
    import base64, os
    from unittest.mock import Mock
    import bank

    def test_token():
        token = Mock(return_value="YQ==")
        assert base64.b64decode(token()) == b"a"

    def test_exported():
        path = Mock(return_value="out.csv")
        bank.export("out.csv")
        assert os.path.exists(path())
    """
  stdout = "2 tests: 0 effective, 2 uncertain, 0 hollow\n"
  expect_report(source, "--only effective", CommandResult { exit_code: 0, stdout })
}

test "a standard call that isn't plain is real on anything but a mock's answer" with scenarios {
  source = """
    import base64, json, os
    import bank

    def test_token():
        assert base64.b64decode(bank.token()) == b"a"

    def test_exported():
        bank.export("out.csv")
        assert os.path.exists("out.csv")

    def test_saved():
        bank.save("out.json")
        assert json.loads(open("out.json").read()) == \{"balance": 100}
    """
  stdout = "3 tests: 3 effective, 0 uncertain, 0 hollow\n"
  expect_report(source, "--only hollow", CommandResult { exit_code: 0, stdout })
}
