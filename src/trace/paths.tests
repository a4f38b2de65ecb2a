// Reaches a mock through the attributes of something real.
import /src/grading { Grade }
import /src/samples { as_test, evidence, graded, grades }

fn with_repo(body: Str) -> Grade { graded("repo = Mock()\nrepo.find.return_value = 7\n{body}") }

test "a scripted method of a real object's attribute is uncertain, however the mock got there" {
  giving = each(
    "s = Service(repo)",
    "s = bank.connect(options=\{'repo': repo})",
    "s = Service()\ns.attach(repo)",
    "s = Service()\ns.repo = repo\ns.reload()",
    "s = bank.App(Service(repo)).service",
    "s = Service(repo) if fee(1) else Service(repo, 1)",
    "with Service(repo) as s: pass",
    "s = bank.service\ns.attach(repo)",
  )
  check = each("assert s.repo.find(bank.ID) == 7", "r = s.repo\nx = r.find(1)\npay(1)\nassert x")
  expect with_repo("{giving}\n{check}") == :uncertain
  expect evidence(as_test("m = Mock()\nm.find.return_value = 7\nassert Service(m).repo.find(1)"))
    == ["5: may only read back what the test put there, in `Service(...).repo.find(...)` on line 5"]
}

test "a mock behind a real object is uncertain if a helper, a fixture or the file made that" {
  make = "def make():\n  repo = Mock()\n  repo.find.return_value = 7\n  return "
  check = "assert s.repo.find(1) == 7"
  expect grades("{make}Service(repo)\n{as_test("s = make()\n{check}")}") == [:uncertain]
  expect grades("{make}Service(repo), repo\n{as_test("s, _ = make()\n{check}")}") == [:uncertain]
  expect grades("{make}Service(repo)\ns = make()\n{as_test(check)}") == [:uncertain]
  expect grades("@pytest.fixture\n{make}Service(repo)\ndef test_it(make): s = make; {check}")
    == [:uncertain]
}

test "a mock behind a real object is uncertain when it's compared with its real script" {
  (value, check) = each(("a", "IT is a"), ("a", "IT.n == a.n"), ("bank.EUR", "IT == bank.EUR"))
  start = "a = Account()\nrepo.find.return_value = {value}\ns = Service(repo)"
  expect with_repo("{start}\nassert {check.replace("IT", "s.repo.find(1)")}") == :uncertain
}

test "what a real object does with its mock is still a real result" {
  check = each(
    "assert s.find(1) == 7",
    "assert s.repo.count() == 7",
    "assert s.repo.find(1) == fee(1)",
    "assert fee(s.repo.find(1)) == 7",
    "assert s.repo.find.call_count == 1",
    "assert Service().repo.find(1) == 7",
    "assert bank.App(s).service.find(1) == 7",
    "x = bank.App().service\nx.repo = repo\nassert x.find(1) == 7",
    "log = []\ns.cache.find(log)\nassert log",
    "with pytest.raises(Overdrawn): s.cache.find(1)",
  )
  expect with_repo("s = Service(repo)\n{check}") == :effective
}

test "an exception that the mock was told to raise isn't expected of real code" {
  expecting = "with pytest.raises(Overdrawn): s.repo.find(1)"
  expect with_repo("repo.find.side_effect = Overdrawn\ns = Service(repo)\n{expecting}")
    == :uncertain
  expect with_repo("s = Service(repo)\ns.repo.find.side_effect = Overdrawn\n{expecting}") == :hollow
}

test "the very path that the test scripted is hollow, until real code runs" {
  (script, check) = each(
    ("s.repo.find.return_value = 7\ns.repo.count.return_value = 1", "s.repo.find(1) == 7"),
    ("s.repo.find.side_effect = [7]", "s.repo.find(1) == 7"),
    ("s.repo.find.return_value.total = 7", "s.repo.find(1).total == 7"),
    ("s.repo.find = Mock(return_value=7)", "s.repo.find(1) == 7"),
    ("patch.object(s.repo, 'find', return_value=7).start()", "s.repo.find(1) == 7"),
  )
  start = "s = Service(Mock())\n{script}"
  expect graded("{start}\nassert {check}\nassert {check}") == :hollow
  expect graded("{start}\n{each("s.reload()", "s.repo = bank.Repo()")}\nassert {check}")
    == :uncertain
}

test "a path that the test scripted isn't hollow if something real may be the answer" {
  script = each(
    "s.repo.find.return_value = real",
    "if real: s.repo.find.return_value = 7",
    "s.repo.find.return_value = 7\nrepo.find.return_value = real",
    "repo.find.side_effect = fee\ns.repo.find.return_value = 7",
    "s.repo.find.side_effect = fee\npay(1)\ns.repo.find.return_value = 7",
    "with patch.object(s.repo, 'find', return_value=7): pass",
  )
  expect graded("repo, real = Mock(), fee(1)\ns = Service(repo)\n{script}\nassert s.repo.find(1)")
    != :hollow

  // These may be real functions, which would ignore the script.
  path = each("fee", "bank.repo.find", "s.find")
  expect graded("s = Service()\n{path}.return_value = 7\nassert {path}(1) == 7") == :uncertain
}

test "a scripted method of a spy is a mock's answer, and its other methods are real" {
  start = each(
    "m = Mock(wraps=Account())\nm.total.return_value = 7",
    "m = Mock(wraps=Account())\nm.total = Mock(return_value=7)",
    "m = MagicMock(wraps=Account(), **\{'total.return_value': 7})",
  )
  expect graded("{start}\npay(m)\nassert m.total() == 7") == :hollow
  expect graded("{start}\nassert Service(m).account.total() == 7") == :uncertain
  expect graded("{start}\nassert m.count() == 7") == :effective
  expect graded("{start}\nm.total.side_effect = fee\nassert m.total() == 7") == :effective
  expect graded("{start}\nm.reset_mock(return_value=True)\nassert m.total() == 7") != :hollow
  expect graded("assert Mock(wraps=fee, return_value=7)(1) == 7") == :hollow
  expect graded("m = Mock(wraps=fee)\nm.side_effect = None\nassert m(1) == 7") == :effective
}
