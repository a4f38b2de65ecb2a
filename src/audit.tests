import ./syntax

// Grades a file as if the tracer had nothing to say about any test.
fn without_findings(source: Str) -> List<(Grade, Size)> {
  tests = discovery.find_tests(syntax.parse(source, 0).root)
  grade_all(tests, _ => []).map(graded => (graded.grade, graded.findings[0].place.line))
}

test "a test with no findings is uncertain, and its evidence points to its definition" {
  expect without_findings("\ndef test_a(): pass") == [(:uncertain, 2)]
}

test "a hidden test with no findings is still hollow" {
  expect without_findings("def test_a(): pass\ndef test_a(): pass")
    == [(:hollow, 2), (:uncertain, 2)]
}
