// Reads back something that the test has just done itself.
import /src/grading { Grade }
import /src/samples { as_test, evidence, graded, grades }

fn with_patchers(body: Str) -> Grade {
  graded(body, top: "import os\n", parameters: "monkeypatch, mocker")
}

table Setting | code: Str {
  setenv      | "monkeypatch.setenv('REGION', 'EU')"
  by_keyword  | "monkeypatch.setenv(name='REGION', value='EU')"
  in_a_loop   | "for k in ['REGION', 'ZONE']: monkeypatch.setenv(k, 'EU')"
  setitem     | "monkeypatch.setitem(os.environ, 'REGION', 'EU')"
  own_patcher | "mp = pytest.MonkeyPatch()\nmp.setenv('REGION', 'EU')"
  started     | "p = patch.dict(os.environ, \{'REGION': 'EU'})\npay(1)\np.start()"
  by_name     | "patch.dict('os.environ', REGION='EU').start()"
  from_mocker | "mocker.patch.dict(os.environ, values=\{'REGION': 'EU'})"
}

table Reading | code: Str {
  item        | "os.environ['REGION'] == 'EU'"
  get         | "os.environ.get('REGION', '').lower() == 'eu'"
  getenv      | "os.getenv('REGION') == 'EU'"
  member      | "'REGION' in os.environ"
  copied      | "os.environ.copy()['REGION'] == 'EU'"
  rebuilt     | "dict(os.environ)['REGION'] == 'EU'"
  in_items    | "('REGION', 'EU') in os.environ.items()"
}

test "a setting that's read straight back isn't a real result" {
  between = each("pass", "monkeypatch.setenv('KEY', bank.KEY)", "patch('bank.fee').start()")
  check = "assert {each(Reading.all).code}"
  expect with_patchers("pay(1)\n{each(Setting.all).code}\n{between}\n{check}\n{check}")
    == :uncertain
  expect with_patchers("with monkeypatch.context() as m:\n  m.setenv('REGION', 'EU')\n  {check}")
    == :uncertain
  read_back = "{Setting.setenv.code}\nassert os.environ['REGION']"
  expect evidence("import os\n" + as_test(read_back, "monkeypatch, mocker"))
    == ["5: may only read back what the test put there, in `os.environ[...]` on line 5"]
}

test "a setting that's read back is a real result once real code has run" {
  running = each(
    "pay(1)",
    "import bank.setup",
    "s.region = 1",
    "s.region",
    "s[1]",
    "s[1] = 1",
    "with s: pass",
  )
  check = "assert {each(Reading.all).code}"
  expect with_patchers("s = Service()\n{each(Setting.all).code}\n{running}\n{check}") == :effective
}

test "a setting that the test didn't make, or whose patch has ended, is a real result" {
  body = each(
    "monkeypatch.setenv('ZONE', 'EU')",
    "patch.dict(bank.CONFIG, REGION='EU').start()",
    "with patch.dict(os.environ, REGION='EU'): pass",
    "monkeypatch.setenv('REGION', 'EU')\nmonkeypatch.undo()",
  )
  expect with_patchers("pay(1)\n{body}\nassert os.environ['REGION'] == 'EU'") == :effective
  expect with_patchers("{Setting.setenv.code}\nassert os.environ['REGION'] == bank.EU")
    == :effective
}

test "a real value that's put in is still real, but not when it's compared with itself" {
  start = "monkeypatch.setenv('REGION', bank.EU)"
  expect with_patchers("{start}\nassert os.environ['REGION'] == 'EU'") == :effective
  expect with_patchers("{start}\nassert os.environ['REGION'] == bank.EU") == :uncertain
}

test "what's read back from any patched dict is uncertain until real code has run" {
  config = each("bank.CONFIG", "s.config", "own")
  check = each("{config}['fee'] == 2", "{config} == \{'fee': 2}", "{config}.get('fee')")
  start = "s, own = Service(), \{}\npay(own)\nwith patch.dict({config}, \{'fee': 2}):"
  expect with_patchers("{start}\n  assert {check}") == :uncertain
  expect with_patchers("{start}\n  pay(1)\n  assert {check}") == :effective
}

test "a decorator puts its values in after the fixtures have run" {
  source = """
    import os
    @pytest.fixture
    def given(): pay(1)
    @patch.dict(os.environ, REGION='EU')
    def test_it(given): assert os.environ['REGION'] == 'EU'
    """
  expect grades(source) == [:uncertain]
}

test "a mock has no calls to check just after it's reset" {
  reset = each("m.reset_mock()", "m.send.reset_mock()", "m.send(fee(1))\nm.reset_mock()")
  check = each(
    "m.send.assert_not_called()",
    "assert m.send.call_count == 0",
    "assert not m.send.mock_calls",
  )
  start = "m = Mock()\ns = Service(m)\ns.run()"
  expect with_patchers("{start}\n{reset}\n{check}") == :uncertain
  expect with_patchers("{start}\n{reset}\ns.run()\n{check}") == :effective
  expect with_patchers("{start}\nm.log.reset_mock()\n{check}") == :effective
  expect with_patchers("{start}\nif fee(1): m.reset_mock()\n{check}") == :effective
}
