// Runs the real main on a simulated machine. The tests in this folder compare its whole report,
// down to the words of the evidence.
import server/scenarios { CommandResult, run_command }
import /src/main

// Grades one file, which is called test_a.py.
pub fn expect_report(source: Str, options: Str, expected: CommandResult) {
  expect_suite_report([("test_a.py", source)], "{options} test_a.py", expected)
}

pub fn expect_suite_report(files: [(Str, [u8])], arguments: Str, expected: CommandResult) {
  scenarios.run(main.main, autostart: false, files: files, () => {
    expect run_command(arguments) == expected
  })
}
