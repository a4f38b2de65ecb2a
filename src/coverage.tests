const key = Key { path: "a.py", name: "test_a", grade: :hollow, stamp: "1" }

fn signed_off(keys: [Key]) -> List<Signoff> { keys.map(fit => Signoff { key: fit, reason: "old" }) }

fn known() -> Set<Text> { Set.of<Text>(["a.py"]) }

test "a sign-off covers a test only if its path, name, grade and stamp are the same" {
  changed = each(
    Key { ..key, path: "b.py" },
    Key { ..key, name: "test_b" },
    Key { ..key, grade: :uncertain },
    Key { ..key, stamp: "2" },
  )
  expect covered([changed, key], signed_off([key])) == [false, true]
  expect lapsed(signed_off([key]), [changed], known()) == [true]
}

test "each sign-off covers one test, the earliest that's left" {
  expect covered([key, key, key], signed_off([key, key])) == [true, true, false]
  expect lapsed(signed_off([key, key, key]), [key, key], known()) == [false, false, true]
}

test "a sign-off whose file isn't known is left alone" {
  expect lapsed(signed_off([Key { ..key, path: "b.py" }, key]), [], known()) == [false, true]
}
