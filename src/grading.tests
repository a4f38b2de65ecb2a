fn at_line(
  line: Size,
  basis: Basis,
  reach: Reach = :reachable,
  catching: Catching = :uncaught,
) -> Finding {
  check = Check { reach, catching, basis }
  Finding { place: Place { file: 0, line }, caller: none, check, explanation: "" }
}

test "a test is as good as its best check" {
  expect grade([]) == :uncertain
  expect grade([at_line(1, :itself), at_line(2, :real_result, catching: :swallowed)]) == :hollow
  expect grade([at_line(1, :itself), at_line(2, :unknown)]) == :uncertain
  expect grade([at_line(1, :real_result, reach: :unsure)]) == :uncertain
  expect grade([at_line(1, :unknown), at_line(2, :expected_exception)]) == :effective
}

test "a line that's met twice is listed once, with its better finding" {
  var findings = List<Finding>()
  add(edit findings, at_line(1, :no_check, reach: :unreachable))
  add(edit findings, at_line(1, :constant))
  add(edit findings, at_line(2, :real_result))
  add(edit findings, at_line(2, :constant))
  expect findings == [at_line(1, :constant), at_line(2, :real_result)]
}
