// Puts values through Python's standard library, and grades a check on what comes out.
import /src/grading { Grade }
import /src/samples { as_test, evidence, graded, grades, grades_among }

const imports = "import asyncio, copy, json, math, re; import json as js; from math import *; "
  + "from asyncio import run as wait; from copy import deepcopy; from re import fullmatch; "
  + "import base64, collections, datetime, functools, hashlib, io, os.path; from pathlib import Path; "
  + "from base64 import b64decode as decode\n"

fn with_library(body: Str) -> Grade { graded(body, top: imports) }

// Each puts `x` through a call that adds nothing real.
table PlainStep | code: Str {
  run           | "x = asyncio.run(x)"
  run_inner     | "async def go(value): return value\nx = wait(go(x), debug=True)"
  complete      | "x = asyncio.get_event_loop().run_until_complete(x)"
  own_loop      | "loop = asyncio.new_event_loop()\nx = loop.run_until_complete(future=x)"
  loads         | "x = json.loads(x, parse_float=Decimal)"
  dumps         | "x = js.dumps(obj=x, default=str)"
  shallow       | "x = copy.copy(x)"
  deep          | "x = deepcopy([x])"
  attribute     | "x = getattr(x, 'real')"
  defaulted     | "x = getattr(x, 'real', None)"
  any_name      | "x = getattr(x, 'RE'.lower())"
  iterate       | "x = iter(x)"
  first         | "x = next(iter([x]))"
  fallback      | "x = next(iter([]), x)"
  pattern       | "x = re.match(x, 'a').group(0)"
  search        | "x = re.search('a', x, re.I | re.MULTILINE)"
  whole         | "x = fullmatch('a', string=x)"
  close         | "x = math.isclose(math.pi, x)"
  starred       | "x = sqrt(x)"
}

// Each puts `x` through some other part of the library.
table OtherStep | code: Str {
  function      | "x = base64.b64encode(x)"
  renamed       | "x = decode(s=x).decode()"
  builtin       | "x = list(map(str, x))"
  of_type       | "x = datetime.date.fromisoformat(x).year"
  constant      | "x = os.path.join(os.sep, x)"
  compiled      | "x = re.compile('a').match(x)"
  operator      | "x = Path('a') / x"
  compared      | "x = Path(x) == Path('a')"
  updated       | "digest = hashlib.sha256()\ndigest.update(x)\nx = digest.hexdigest()"
  printed       | "out = io.StringIO()\nprint(x, file=out)\nx = out.getvalue()"
  hooked        | "x = json.loads(x, object_pairs_hook=collections.OrderedDict)"
  closure       | "def get(value=x): return value\nx = functools.partial(get)()"
  timed         | "async def go(value): return value\nx = wait(asyncio.wait_for(go(x), 1))"
}

type Step = plain(PlainStep) | other(OtherStep)

fn Step.code(self) -> Str {
  match self {
    :plain(step) => step.code
    :other(step) => step.code
  }
}

// Each leaves a mock's answer in `x`.
table Answer | code: Str {
  returned   | "x = Mock(return_value='a')()"
  listed     | "x = Mock(return_value=['a'])()"
  item       | "x = Mock(return_value=\{'rows': ['a']})()['rows'][0]"
  unpacked   | "x, y = Mock(return_value=('a', 'b'))()"
  attribute  | "m = Mock()\nm.get.return_value.text = 'a'\nx = m.get(fee(1)).text"
  in_turn    | "x = Mock(side_effect=['a', 'b'])()"
  computed   | "x = Mock(side_effect=lambda: ['a'])()[0]"
  unset      | "x = Mock().rate()"
  used       | "m = Mock(return_value='a')\npay(m)\nx = m()"
  patched    | "with patch('bank.fee', return_value='a'): x = bank.fee(1)"
}

// Each leaves a real result in `x`.
table RealResult | code: Str {
  returned       | "x = fee(1)"
  constant       | "x = bank.RATE"
  listed         | "x = [fee(1)]"
  filled         | "x = []\npay(x)"
  chosen         | "x = 'a' if fee(1) else 'b'"
  answered       | "x = Mock(return_value=fee(1))()"
  recorded       | "m = Mock()\npay(m)\nx = m.call_count"
  saved          | "pay('out')\nx = open('out').read()"
}

fn graded_after(start: Str, steps: [Str]) -> Grade {
  with_library("{start}\n{steps.join("\n")}\nassert x == 'a'")
}

test "plain calls leave a value as real as it was" (first: PlainStep, rest: List<PlainStep>) {
  set_time_limit(120s)
  steps = ([first] + rest).map(step => step.code)
  for answer in Answer.all { expect graded_after(answer.code, steps) == :hollow }
  for result in RealResult.all { expect graded_after(result.code, steps) == :effective }
  expect graded_after("x = 'a'", steps) == :hollow
  expect graded_after("from helpers import x", steps) == :uncertain
}

test "a call that isn't plain makes a mock's answer uncertain, and leaves a real result real" (
  before: List<Step>,
  other: OtherStep,
  after: List<Step>,
) {
  set_time_limit(120s)
  steps = (before + [Step.other(other)] + after).map(step => step.code())
  for answer in Answer.all { expect graded_after(answer.code, steps) == :uncertain }
  for result in RealResult.all { expect graded_after(result.code, steps) == :effective }
}

fn with_client(body: Str) -> Grade { with_library("m = mock.AsyncMock(return_value=5)\n{body}") }

test "running a coroutine counts as awaiting it" {
  expect with_client("later = m()\nassert wait(later) == 5") == :hollow
  expect with_client("async def go(): assert await m() == 5\nwait(go())") == :hollow
  expect with_client("async def go(): assert await fee(m) == 5\nwait(go())") == :effective
  expect with_client("async def go(): await m()\nwait(go())\nm.assert_awaited()") == :hollow
  expect with_client("wait(pay(m))\nm.assert_awaited()") == :effective
  expect with_client("assert wait(m(), loop_factory=bank.loop) == 5") == :effective
  expect with_client("m.side_effect = KeyError\nwith pytest.raises(KeyError): wait(m())") == :hollow
  expect with_library("async def go(): await pay(1)\npytest.raises(Overdrawn, wait, go())")
    == :effective
}

test "only an event loop's run_until_complete is plain" {
  making = each(
    "loop = asyncio.get_event_loop_policy().new_event_loop()",
    "try: loop = asyncio.get_running_loop()\nexcept RuntimeError: loop = asyncio.new_event_loop()",
  )
  expect with_client("{making}\nassert loop.run_until_complete(m()) == 5") == :hollow
  expect with_client("assert bank.Batch().run_until_complete(m()) == 5") == :effective
}

test "a function that a plain call may call is as real as what it uses" {
  hooked = "assert json.loads(Mock(return_value='\{}')(), object_hook=HOOK)"
  hook = each("fee", "lambda d: Account(d)", "Mock(side_effect=fee)")
  expect with_library(hooked.replace("HOOK", hook)) == :effective
  expect grades("{imports}def hook(d): return 1\n{as_test(hooked.replace("HOOK", "hook"))}")
    == [:effective]
  expect with_library(hooked.replace("HOOK", "lambda d: d")) == :uncertain
  expect with_library("assert next(iter(lambda: fee(1), 0))") == :effective
  expect with_library("assert next(iter(Mock(return_value=1), 0))") == :hollow
}

test "real code can change what a plain call returns, but not what it copied" {
  expect with_library("rows = json.loads('[[1]]')\nfor row in rows: pay(row)\nassert rows")
    == :effective
  expect with_library("rows = [[1]]\npay(copy.copy(rows))\nassert rows == [[1]]") == :effective
  expect with_library("rows = [[1]]\npay(next(iter(rows)))\nassert rows == [[1]]") == :effective
  expect with_library("rows = [[1]]\npay(deepcopy(rows))\nassert rows == [[1]]") == :hollow
  expect with_library("rows = [1]\nsame = copy.copy(rows)\npay(rows)\nassert same == [1]")
    == :hollow
  expect with_library("n = next(iter([1]))\npay(n)\nassert n == 1") == :hollow
}

test "real code can decide how far an iterator has got" {
  moving = each("if fee(1): next(it)", "if fee(1): list(it)", "for n in it:\n  if fee(n): break")
  expect with_library("it = iter([1, 2, 3])\n{moving}\nassert next(it) == 2") == :effective
  expect with_library("it = (n for n in [1, 2])\nif fee(1): next(it)\nassert next(it) == 2")
    == :effective
}

test "an item isn't real just because real code decided to take it" {
  expect with_library("if fee(1): assert next(iter([[1]])) == [1]") == :uncertain
}

test "a copy or a second reading of a real result isn't the result itself" {
  check = each("copy.copy(x) == x", "deepcopy(x) == x", "json.loads(json.dumps(x)) == x")
  expect with_library("x = fee(1)\nassert {check}") == :effective
  expect with_library("x = fee(1)\nassert next(x) == next(x)") == :uncertain
}

test "getattr reads a mock as a dot does" {
  expect with_library("assert getattr(Mock(**\{'a.return_value': 1}), 'a', None)() == 1") == :hollow
  expect with_library("m = Mock()\npay(m)\ngetattr(m, 'send').assert_called()") == :effective
  expect with_library("assert getattr(Mock(spec=[]), 'a', fee(1)) == 1") == :effective
  expect with_library("for name in ['a']: assert getattr(Mock(a=fee(1)), name) == 1") == :uncertain
  expect with_library("assert next(iter([Mock(a=1)])).a == 1") == :hollow
  expect with_library("assert next(iter([Mock(a=fee(1))])).a == 1") == :effective
}

fn with_answer(body: Str) -> Grade { with_library("m = Mock(return_value='a')\n{body}") }

test "a call that isn't plain counts as real code when it's given no mock's answer" {
  expect with_library("assert decode('YQ==') == b'a'") == :effective
  expect with_library("from helpers import reply\nassert decode(reply) == b'a'") == :effective
  expect with_answer("from helpers import service\nassert decode(service(m))") == :effective
  expect with_library("out = 'a'\npay(Mock(return_value=out))\nassert os.path.exists(out)")
    == :effective
  expect with_answer("import importlib\nassert importlib.import_module('bank').fee(m())")
    == :effective
}

test "a mock's answer can be checked against what real code may have written" {
  check = each(
    "open('out').read() == m()",
    "re.search(m(), Path('out').read_text())",
    "os.environ['OUT'] == m()",
  )
  expect with_answer("pay(1)\nassert {check}") == :effective
}

test "a mock's answer that's saved and read back isn't a real result" {
  saving = "Path('out').write_text(m())"
  expect with_answer("{saving}\nassert open('out').read() == 'a'") == :uncertain
  expect with_answer("{saving}\npay(1)\nassert open('out').read() == 'b'") == :effective
  expect with_answer("decode(m())\nassert os.path.exists('out')") == :effective
}

test "a value from the library alone doesn't make a mock's answer real" {
  expect with_answer("pay(m)\nassert decode(m()) == decode('a')") == :uncertain
  expect with_answer("assert open(os.path.join(os.path.dirname(__file__), m()))") == :uncertain
  expect with_answer("d = collections.defaultdict(list)\nd[1].append(m())\nassert d") == :uncertain
  expect with_library("x = Mock(rows=[1]).rows\ncollections.deque([x])\npay(1)\nassert x")
    == :uncertain
  expect with_answer("with pytest.raises(ValueError): decode(m())") == :uncertain
  expect with_library("assert Mock(return_value=Path('a'))().name == 'a'") == :uncertain
}

test "real code can get at what the library was given" {
  body = each(
    "q = collections.deque([m()])\npay(q)\nassert not q",
    "text = io.StringIO(m())\npay(map(str, text))\nassert text.tell()",
    "import logging\nlogging.root.addHandler(m)\npay(1)\nm.handle.assert_called()",
    "import logging\nlogging.basicConfig(handlers=[m, m()])\npay(1)\nm.handle.assert_called()",
    "with contextlib.redirect_stdout(m): pay(1)\nm.write.assert_called_with(m())",
    "assert list(map(lambda n: fee(n), m())) == [1]",
  )
  expect with_answer(body) == :effective
}

test "a helper or a shared mock doesn't hide that a value is a mock's answer" {
  above =
    "{imports}M = Mock(text='a')\ndef unpack(x): return decode(x)\ndef run(x): return wait(x)\n"
  body = each(
    "assert decode(M.text)",
    "assert unpack(M.text)",
    "m = mock.AsyncMock(return_value=1)\nasync def go(): return await m()\nassert run(go())",
  )
  expect grades(above + as_test(body)) == [:uncertain]
}

test "the evidence names the mock's script, or the call that it went through" {
  start = "import base64, json\nm = Mock(return_value=\{'text': '1'})\n"
  expect evidence(as_test("{start}assert json.loads(m()['text'])"))
    == ["5: only repeats a mock's answer, which was set up on line 4"]
  expect evidence(as_test("{start}assert base64.b64decode(m()['text'])")) == [
    "5: may only repeat a mock's answer through the standard library, in `base64.b64decode(...)` on line 5",
  ]
}

fn starring(modules: Str, body: Str) -> Grade {
  lines = modules.words().map(module => "from {module} import *\n").join("")
  grades(lines + as_test("m = Mock(return_value=4)\n{body}"))[0]
}

test "a name that the project's `import *` may supply isn't taken for the library's" {
  expect starring("math ledger", "assert log(1) == 0") == :effective
  expect starring("re ledger", "assert S(1) == 1") == :effective
  expect starring("ledger math unittest.mock", "assert total(m()) == 1") == :effective
  expect starring("ledger base64", "post(m)\nm.send.assert_called()") == :effective
  expect starring("ledger base64", "assert Book.of(m())") == :effective
}

test "a name that the library may supply doesn't make a mock's answer effective" {
  expect starring("ledger math", "assert sqrt(m()) == 2") == :hollow
  expect starring("math ledger", "assert sqrt(m()) == 2") == :uncertain
  expect starring("ledger", each("assert hex(m())", "assert abs(m())")) == :uncertain
  expect starring(each("base64", "base64 ledger", "ledger base64"), "assert b64encode(m())")
    == :uncertain
}

test "the project's own module is real code, even with a standard name" {
  source = "import copy, statistics\n" + as_test(
    each("assert copy.copy(1) == 1", "assert statistics.mean(Mock(return_value=[1])()) == 1")
  )
  own: List<(Str, Str)> = [("copy.py", ""), ("suite/statistics.py", "")]
  expect grades_among(source, own) == [:effective]
}

test "a module inside a package doesn't take a standard name" {
  package: List<(Str, Str)> = [("suite/__init__.py", ""), ("suite/copy.py", "")]
  expect grades_among("import copy\n" + as_test("assert copy.copy(1) == 1"), package) == [:hollow]
}
