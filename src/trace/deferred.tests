// Puts a check in a generator or a coroutine, or on one.
import /src/samples { graded, with_helper }

test "a check in a generator or a coroutine isn't made until that's run" {
  (start, made, running) = each(
    ("def f(): assert fee(1)", "x = (f() for n in [1])", "list(x)"),
    ("async def f(): assert fee(1)", "x = f()", "asyncio.run(x)"),
  )
  expect graded("import asyncio\n{start}\n{made}") == :uncertain
  expect graded("import asyncio\n{start}\ntry: {made}\nexcept Exception: pass\n{running}")
    == :uncertain
  expect graded("import asyncio\n{start}\n{made}\ntry: {running}\nexcept Exception: pass")
    == :uncertain
}

test "real code that's given a generator or a coroutine decides whether it's run" {
  expect graded("m = Mock()\npay(m(n) for n in [1, 2])\nassert m.call_count == 1") != :hollow
  expect graded("m = mock.AsyncMock()\npay(m())\nm.assert_awaited()") != :hollow
}

test "any event loop runs a coroutine, and passes on what it raises" {
  expect graded("async def f(): assert fee(1)\nbank.loop.run_until_complete(f())") == :effective
  raising = "import asyncio\nasync def f(): raise KeyError"
  expect graded("{raising}\nwith pytest.raises(KeyError): asyncio.run(asyncio.wait_for(f(), 1))")
    == :uncertain
}

test "a generator or a coroutine that hasn't been run is always true" {
  expect with_helper("async def is_paid(): return fee(1) == 2", "assert is_paid()") == :hollow
  expect graded("x = (fee(n) == 2 for n in [1])\npay(1)\nassert x") == :hollow
}

test "what a coroutine gives when it's run is real, even if a plain function handed it on" {
  start = "import asyncio\nasync def f(): return fee(1)\ndef make(): return f()"
  check =
    each("assert asyncio.run(make())", "async def go(): assert await make()\nasyncio.run(go())")
  expect graded("{start}\n{check}") == :effective
}
