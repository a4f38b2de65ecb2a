const key = Key { path: "a.py", name: "test_a", grade: :hollow, stamp: "1" }

fn signed_off(keys: [Key]) -> List<Signoff> { keys.map(fit => Signoff { key: fit, reason: "old" }) }

fn known() -> Set<Text> { Set.of<Text>(["a.py"]) }

test "a sign-off covers a test only if its path, name, grade and stamp are the same" {
  changed = each(
    Key { ..key, path: "b.py" },
    Key { ..key, name: "test_b" },
    Key { ..key, grade: :uncertain },
    Key { ..key, stamp: "2" },
  )
  expect covered([changed, key], signed_off([key])) == [false, true]
  expect lapsed(signed_off([key]), [changed], known()) == [true]
}

test "each sign-off covers one test, the earliest that's left" {
  expect covered([key, key, key], signed_off([key, key])) == [true, true, false]
  expect lapsed(signed_off([key, key, key]), [key, key], known()) == [false, false, true]
}

test "a sign-off whose file isn't known is left alone" {
  expect lapsed(signed_off([Key { ..key, path: "b.py" }, key]), [], known()) == [false, true]
}

fn summed_up(signed: [Signoff]) -> Text {
  signed.map(one => "{one.key.path} {one.key.name} {one.key.stamp} {one.reason}").join(", ")
}

test "signing adds the open tests that are selected and not effective, in order" {
  tests = [
    Key { ..key, path: "b.py" },
    Key { ..key, name: "test_z", grade: :uncertain },
    Key { ..key, name: "test_good", grade: :effective },
    key,
    key,
    Key { ..key, name: "test_unselected" },
  ]
  request = Request {
    reason: "new",
    is_selected: [true, true, true, true, true, false],
    prunes: false,
  }

  expect summed_up(revised(signed_off([key]), tests, known(), request))
    == "a.py test_a 1 old, a.py test_a 1 new, a.py test_z 1 new, b.py test_a 1 new"
}

test "signing replaces the lapsed sign-offs of that name, and pruning drops them all" {
  signed = signed_off([
    Key { ..key, path: "b.py" },
    Key { ..key, name: "test_b" },
    Key { ..key, stamp: "2" },
    key,
    Key { ..key, stamp: "3", grade: :uncertain },
  ])
  tests = [key, Key { ..key, stamp: "4" }]
  signing = Request { reason: "new", is_selected: [true, true], prunes: false }
  expect summed_up(revised(signed, tests, known(), signing))
    == "a.py test_a 1 old, a.py test_a 4 new, a.py test_b 1 old, b.py test_a 1 old"
  expect summed_up(revised(signed, tests, known(), Request { ..signing, prunes: true }))
    == "a.py test_a 1 old, a.py test_a 4 new, b.py test_a 1 old"
  expect summed_up(revised(signed, tests, known(), Request {
    ..signing,
    reason: none,
    prunes: true,
  })) == "a.py test_a 1 old, b.py test_a 1 old"
}
