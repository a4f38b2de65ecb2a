// Puts values through Python's standard library, and grades a check on what comes out.
import /src/grading { Grade }
import ./samples { as_test, grades }

const imports = "import asyncio, copy, json, math, re; import json as js; from math import *; "
  + "from asyncio import run as wait; from copy import deepcopy; from re import fullmatch\n"

fn graded(body: Str) -> Grade { grades(imports + as_test(body))[0] }

// Each puts `x` through a call that adds nothing real.
table PlainStep | code: Str {
  run           | "x = asyncio.run(x)"
  run_inner     | "async def go(value): return value\nx = wait(go(x), debug=True)"
  complete      | "x = asyncio.get_event_loop().run_until_complete(x)"
  own_loop      | "loop = asyncio.new_event_loop()\nx = loop.run_until_complete(future=x)"
  loads         | "x = json.loads(x, parse_float=Decimal)"
  dumps         | "x = js.dumps(obj=x, default=str)"
  shallow       | "x = copy.copy(x)"
  deep          | "x = deepcopy([x])"
  attribute     | "x = getattr(x, 'real')"
  defaulted     | "x = getattr(x, 'real', None)"
  any_name      | "x = getattr(x, 'RE'.lower())"
  iterate       | "x = iter(x)"
  first         | "x = next(iter([x]))"
  fallback      | "x = next(iter([]), x)"
  pattern       | "x = re.match(x, 'a').group(0)"
  search        | "x = re.search('a', x, re.I | re.MULTILINE)"
  whole         | "x = fullmatch('a', string=x)"
  close         | "x = math.isclose(math.pi, x)"
  starred       | "x = sqrt(x)"
}

// Each leaves a mock's answer in `x`.
table Answer | code: Str {
  returned   | "x = Mock(return_value='a')()"
  listed     | "x = Mock(return_value=['a'])()"
  item       | "x = Mock(return_value=\{'rows': ['a']})()['rows'][0]"
  unpacked   | "x, y = Mock(return_value=('a', 'b'))()"
  attribute  | "m = Mock()\nm.get.return_value.text = 'a'\nx = m.get(fee(1)).text"
  in_turn    | "x = Mock(side_effect=['a', 'b'])()"
  computed   | "x = Mock(side_effect=lambda: ['a'])()[0]"
  unset      | "x = Mock().rate()"
  used       | "m = Mock(return_value='a')\npay(m)\nx = m()"
  patched    | "with patch('bank.fee', return_value='a'): x = bank.fee(1)"
}

// Each leaves a real result in `x`.
table RealResult | code: Str {
  returned       | "x = fee(1)"
  constant       | "x = bank.RATE"
  listed         | "x = [fee(1)]"
  filled         | "x = []\npay(x)"
  chosen         | "x = 'a' if fee(1) else 'b'"
  answered       | "x = Mock(return_value=fee(1))()"
  recorded       | "m = Mock()\npay(m)\nx = m.call_count"
  saved          | "pay('out')\nx = open('out').read()"
}

fn graded_after(start: Str, steps: [Str]) -> Grade {
  graded("{start}\n{steps.join("\n")}\nassert x == 'a'")
}

test "plain calls leave a value as real as it was" (first: PlainStep, rest: List<PlainStep>) {
  steps = ([first] + rest).map(step => step.code)
  for answer in Answer.all { expect graded_after(answer.code, steps) == :hollow }
  for result in RealResult.all { expect graded_after(result.code, steps) == :effective }
  expect graded_after("x = 'b'", steps) == :hollow
  expect graded_after("from helpers import x", steps) == :uncertain
}
