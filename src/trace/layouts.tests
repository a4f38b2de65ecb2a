// Checks the parts of scripts and tables that have something real in them.
import /src/grading { Grade }
import /src/samples { for_items, graded, grades }

const reply = "\{'status': bank.Status.OK, 'fee': 1}"
const accounts = "[Account(1), Account(2)]"

fn scripted_as(script: Str, body: Str) -> Grade {
  graded("gw = Mock()\ngw.get.return_value = {script}\n{body}")
}

test "a script's constants and length are hollow, or uncertain once real code has had the mock" {
  (script, condition) = each(
    (reply, "gw.get().get('fee') == 1"),
    (reply, "gw.get().pop('fee') == 1"),
    (reply, "'fee' in gw.get()"),
    (reply, "len(gw.get()) == 2"),
    (reply, "sorted(gw.get()) == ['fee', 'status']"),
    ("dict(status=bank.Status.OK, fee=1)", "gw.get()['fee'] == 1"),
    ("\{bank.Status.OK: 2, 'fee': 1}", "gw.get()['fee'] == 1"),
    ("[{reply}]"[..], "[row['fee'] for row in gw.get()] == [1]"),
    (accounts, "len(gw.get()) == 2"),
    (accounts, "gw.get() != []"),
    (accounts, "bool(gw.get())"),
  )
  expect scripted_as(script, "assert {condition}") == :hollow
  expect scripted_as(script, "Service(gw).run()\nassert {condition}") == :uncertain
}

test "a script's parts are uncertain if real code ran after the test had taken the answer" {
  running = each("Service(gw).open(3)", "pay(got)")
  expect scripted_as(accounts, "got = gw.get()\n{running}\nassert len(got) == 3") == :uncertain
  expect scripted_as(accounts, "got = gw.get()\n{running}\nassert got[2].id == 3") == :effective
}

test "a list of side effects gives its items in turn" {
  script = "gw = Mock(side_effect=[1, fee(1), Overdrawn()])\n"
  expect graded("{script}assert gw() == 1") == :hollow
  expect graded("{script}gw()\nassert gw() == 1") == :effective
  expect graded("{script}for _ in range(2): assert gw() == 1") == :effective
  expect graded("{script}gw(), gw()\nwith pytest.raises(Overdrawn): gw()") == :hollow
}

test "comparing an answer with its script written again is uncertain" {
  (script, again) = each(
    (reply, reply),
    (reply, "\{'fee': 1, 'status': bank.Status.OK}"),
    (reply, "dict(status=bank.Status.OK, fee=1)"),
    (accounts, accounts),
    ("Account(5)", "Account(5)"),
  )
  running = each("pass", "pay(1)", "Service(gw).run()")
  condition = each("gw.get() == {again}", "{again} == gw.get()")
  expect scripted_as(script, "{running}\nassert {condition}") == :uncertain
  expect scripted_as(accounts, "{running}\nassert Account(2) in gw.get()") == :uncertain
}

test "checking that a scripted object isn't None is uncertain" {
  check = each("assert gw.get() is not None", "if gw.get() is None: pytest.fail('')")
  expect scripted_as(each("Account(5)", "bank.Status.OK"), check) == :uncertain
  expect scripted_as(accounts, "for a in gw.get(): assert a is not None") == :uncertain
  expect scripted_as("bank.find(5)", check) == :effective
}

test "a check on a script's real part is effective" {
  (script, condition) = each(
    ("Account(5)", "gw.get().id == 5"),
    ("Account(5)", "gw.get() == Account(6 - 1)"),
    ("Account(5)", "gw.get().owner is not None"),
    (reply, "gw.get().get('status').code == 200"),
    (reply, "gw.get() == \{'status': 200, 'fee': 1}"),
    (accounts, "[a.id for a in gw.get()] == [1, 2]"),
    (accounts, "len(set(gw.get())) == 2"),
  )
  expect scripted_as(script, "assert {condition}") == :effective
}

test "real keys, and real code that's given a list, have a say in its length" {
  expect graded("assert len(\{Account(1), Account(1)}) == 1") == :effective
  expect graded("assert len(\{Account(1): 1, Account(1): 2}) == 1") == :effective
  expect graded("for n in \{Account(1): 1, Account(1): 2}.values(): assert n == 2") == :uncertain
  expect graded("xs = {each(accounts, "list((Account(1), 2))")}\npay(xs)\nassert len(xs) == 3")
    == :effective
  expect graded("d = {reply}\nkeys = d.keys()\npay(d)\nassert len(keys) == 3") == :effective
}

test "each column is as real as its own cells" {
  rows = each(
    "[(bank.OK, CELL), (bank.LATE, 1)]",
    "[[Account(1), 1], [Account(2), CELL]]",
    "[(bank.OK, CELL)] + [(bank.LATE, 1)]",
    "zip([bank.OK, bank.LATE], [1, CELL])",
    "\{bank.Status.OK: CELL, bank.Status.LATE: 1}.items()",
  )
  body = "pay(given); assert want == 1"
  expect for_items("given, want", rows.replace("CELL", each("1", "[1]")), body) == :hollow
  expect for_items("given, want", rows.replace("CELL", "fee(1)"), body) == :effective
  expect for_items("given, want", rows.replace("CELL", "1"), "assert given.id == want")
    == :effective
}

test "each part of a row that's taken whole is as real as it is itself" {
  expect for_items("row", "[{reply}]", "assert row['fee'] == 1") == :hollow
  expect for_items("row", "[{reply}]", "assert row['status'] == 1") == :effective
  expect for_items("row", "[{reply}]", "pay(row); assert row['fee'] == 1") == :effective
}

test "a list in a column is real once real code may have had it, by any name" {
  expect for_items("k, log", "[(bank.OK, [])]", "pay(log); assert log") == :effective
  expect for_items("k, log", "[(bank.OK, LOG)]", "pay(LOG); assert log", "LOG = []") == :effective
  expect for_items("k, log", "[(bank.OK, LOG)]", "assert log", "LOG = []") == :uncertain
}

test "a table's columns are told apart however its rows are given" {
  rows = each("[pytest.param(bank.OK, 1, id='ok'), (bank.LATE, 1)]", "ROWS")
  source = "ROWS = [[bank.OK, 1]]\n@pytest.mark.parametrize('k, n', {rows})\ndef test_it(k, n): "
  expect grades("{source}assert n == 1") == [:hollow]
  expect grades("{source}assert k == 1") == [:effective]
}

test "a row that's added later may make a column real" {
  source = "ROWS = [(bank.OK, 1)]\n@pytest.mark.parametrize('k, n', ROWS)\ndef test_it(k, n): "
  expect grades("{source}assert n == 1\nROWS.append((bank.OK, fee(1)))") == [:effective]
}

test "a check behind a condition on a constant part is still reached" {
  condition = each("d.get('fee')", "len(d) == 2", "'fee' in d", "d != \{}", "'fee' in list(d)")
  expect graded("d = {reply}\nif {condition}: assert fee(1)") == :effective
}

test "a method that's called Add isn't taken for a sum" {
  expect graded("xs = [fee(1)]\nassert xs.Add()") == :effective
  expect graded("xs = [fee(1)]\nassert xs.other()") == :effective
}
