fn signoff(path: Str, grade: Grade, reason: Reason) -> Signoff {
  Signoff { key: Key { path, name: "T.test_a", grade, stamp: "0f" }, reason }
}

test "each sign-off is a line of five fields" {
  expect format([signoff("../a b.py", :hollow, " QA-7 "), signoff("b.py", :uncertain, "prüfen")])
    == "../a b.py\tT.test_a\thollow\t0f\t QA-7 \nb.py\tT.test_a\tuncertain\t0f\tprüfen\n"
}

test "blank lines, either line ending and a byte-order mark are accepted" {
  text = each("", "\u{feff}", "\n \t\n")
    + "b.py\tT.test_a\thollow\t0f\tone\n\na.py\tT.test_a\tuncertain\t0f\ttwo"
    + each("", "\n", "\n\n")
  expect parse(text.replace("\n", each("\n", "\r\n")))
    == [signoff("b.py", :hollow, "one"), signoff("a.py", :uncertain, "two")]
}

expect parse("") == []

test "a malformed line is refused by its number" {
  (line, mistake) = each(
    ("a.py\ttest_a\thollow\t0f", Mistake.bad_fields),
    ("a.py\ttest_a\thollow\t0f\twhy\tnot", Mistake.bad_fields),
    ("\ttest_a\thollow\t0f\twhy", Mistake.bad_fields),
    ("a.py\t\thollow\t0f\twhy", Mistake.bad_fields),
    ("a.py\ttest_a\thollow\t\twhy", Mistake.bad_fields),
    ("<<<<<<< HEAD", Mistake.bad_fields),
    ("\"a.py\ttest_a\thollow\t0f\twhy", Mistake.bad_path),
    ("a.py\ttest_a\teffective\t0f\twhy", Mistake.bad_grade),
    ("a.py\ttest_a\tHollow\t0f\twhy", Mistake.bad_grade),
    ("a.py\ttest_a\thollow\t0f\t ", Mistake.bad_reason),
    ("a.py\ttest_a\thollow\t0f\t\u{1b}[2J", Mistake.bad_reason),
  )
  _ = parse("a.py\ttest_a\thollow\t0f\twhy\r\n\n{line}\n") catch e {
    expect e == Malformed { line: 3, mistake }
    return
  }

  expect false
}

expect parse(concat(["\na.py\ttest_a\thollow\t0f\tpr", [0xfc], "fen"])) fails Malformed {
  line: 2,
  mistake: :not_utf8,
}

test "a reason isn't blank, and has no control character" {
  expect Reason.of(each("", " ", "\u{a0}", "a\tb", "a\n", "a\r", "a\u{7f}", "a\u{85}")) is none
}

test "any path and reason are read back as they were saved" (tail: Text, why: Text) {
  path = each("a", "\"", "\u{feff}", "\t", "\n", "\\", " ", "\u{10feff}") + tail
  saved = [signoff(path, :hollow, Reason.of(why) else "why")]
  expect parse(format(saved)) == saved
}
