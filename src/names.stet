// What a name suggests about code whose source can't be seen.

// Splits both snake_case and camelCase.
pub fn words(name: Str) -> List<Text> {
  var spaced = "", is_after_lower = false
  for letter in name.chars {
    if letter is 'A'..='Z' and is_after_lower { spaced.push(' ') }
    spaced.push_char(if letter is '_' | '.' | '/' { ' ' } else { letter.lower_ascii() })
    is_after_lower = letter is 'a'..='z'
  }

  spaced.words().map(word => copy word)
}

expect words("_assertHTTPCode_is") == ["assert", "httpcode", "is"]

// Such a function is taken to fail unless its arguments are right.
pub fn is_assertion(name: Str) -> Bool { name.trim_prefix("_").starts_with("assert") }

// Such a function may be a check, if it's called for its effect.
pub fn sounds_like_check(name: Str) -> Bool {
  verbs: List<Text> = [
    "check", "compare", "confirm", "ensure", "exit", "expect", "fail", "raise", "raises", "require",
    "reraise", "test", "validate",
  ]

  parts = words(name)
  parts.first() is some(first) and verbs.has(first)
    or parts.any(word => word is "assert" | "assertions" | "checks" | "must" | "should" | "verify")
}

expect sounds_like_check("checkTotal") and sounds_like_check("total_should_be")
expect not sounds_like_check("checkout") and not sounds_like_check("deposit_check")

// Whether a call such as `expect(x).to.equal(2)` may be one, by its dotted name. The parts before
// the last are often the names of variables, so they have to be just the word.
pub fn has_word_for_check(dotted: Str) -> Bool {
  sounds_like_check(last_part(dotted)) or dotted.split('.').any(part => {
    is_assertion(part)
      or part is "assume" | "check" | "eq_" | "expect" | "must" | "ok_" | "should" | "verify"
  })
}

// Returns `c` for `a.b.c`.
pub fn last_part(dotted: Str) -> Str { dotted.cut_last('.').1 else dotted }

pub fn is_class(name: Str) -> Bool { name.trim_prefix("_").get(0) is some('A'..='Z') }

pub fn is_stand_in(class: Str) -> Bool {
  words(class).any(word => word is "dummy" | "fake" | "mock" | "stub")
}

// Whether a module is surely there for the tests' sake.
pub fn is_support_module(dotted: Str) -> Bool {
  top = words(dotted.trim_chars(".").cut('.').0)
  top.any(word => word is "helpers" | "support" | "test" | "testing" | "testutils")
    or words(dotted).any(word => word is "conftest" | "fakes" | "fixtures" | "mocks" | "tests")
}

// Whether it might be.
pub fn may_hold_helpers(dotted: Str) -> Bool {
  dotted.trim_chars(".") is "base" | "common" | "util" | "utils"
    or words(dotted)
      .any(word => word is "assertions" | "checks" | "helper" | "helpers" | "test" | "testing")
}

expect is_support_module("..helpers") and is_support_module("bank.tests.util")
expect not is_support_module("click.testing") and may_hold_helpers("click.testing")
expect not may_hold_helpers("bank.utils") and not may_hold_helpers("unittest")
