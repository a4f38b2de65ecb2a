// Which exceptions a handler catches. An exception class is known by its own name alone.
import ./grading { Catching }

pub const assertion_error = "AssertionError"

// What `pytest.fail` and `pytest.raises` raise. Unlike AssertionError, it isn't an Exception.
pub const pytest_failure = "Failed"

// Stands for whatever real code might raise.
pub const any_error = "Exception"

// Stands for a class that couldn't be traced.
pub const untraced = "?"

// Whether `except handled:` stops `raised`.
pub fn catches(handled: Str, raised: Str) -> Catching {
  // A failed assertion is swallowed by its own class and those above it, and by no other.
  claim if raised == "AssertionError" {
    (result is :swallowed) == (handled is "AssertionError" | "Exception" | "BaseException")
  }

  claim if raised == "Failed" and handled is "Exception" | "AssertionError" { result is :uncaught }

  if handled == "BaseException" { return :swallowed }
  if handled == untraced or raised == untraced { return :unsure }
  if handled == raised { return :swallowed }
  if raised is "Failed" | "SystemExit" | "KeyboardInterrupt" | "BaseException" { return :uncaught }
  if handled == "Exception" { return :swallowed }

  // Any other class may be derived from the one that's handled.
  if raised == assertion_error or raised == any_error { :uncaught } else { :unsure }
}

expect catches("ValueError", "AssertionError") == :uncaught
expect catches("LookupError", "KeyError") == :unsure
