// Decides which tests are covered, and which sign-offs have lapsed.
import ./signoffs { Key, Signoff }

// Returns whether each test is covered.
pub fn covered(tests: [Key], signed: [Signoff]) -> List<Bool> {
  // Of the tests that some sign-offs fit, the earliest are covered, one for each.
  claim result.size == tests.size
  claim every at, key in tests {
    result[at] == (copies(tests[..at], key) < copies(keys_of(signed), key))
  }

  // The harm would be to pass a test that nobody has signed off as it is now.
  claim every at, key in tests {
    if result[at] {
      any signoff in signed { signoff.key == key }
    }
  }

  paired(tests, signed.map(signoff => signoff.key))
}

// Returns whether each sign-off has lapsed. `known` has the files that were parsed, or are gone.
pub fn lapsed(signed: [Signoff], tests: [Key], known: Set<Text>) -> List<Bool> {
  claim result.size == signed.size
  claim every at in 0..signed.size { result[at] == has_lapsed(signed, at, tests, known) }

  is_used = paired(signed.map(signoff => signoff.key), tests)
  List.filled_by(signed.size, at => not is_used[at] and known.has(signed[at].key.path))
}

// Its file is known, and earlier sign-offs have covered all the tests that it fits.
spec fn has_lapsed(signed: [Signoff], at: Int, tests: [Key], known: Set<Text>) -> Bool {
  require 0 <= at < signed.size

  key = signed[at].key
  known.has(key.path) and copies(keys_of(signed)[..at], key) >= copies(tests, key)
}

spec fn keys_of(signed: [Signoff]) -> [Key] { signed.map(signoff => signoff.key) }

spec fn copies(keys: [Key], key: Key) -> Int { keys.count(other => other == key) }

// Pairs equal keys in order, and returns whether each of `keys` has a partner.
fn paired(keys: [Key], partners: [Key]) -> List<Bool> {
  claim result.size == keys.size
  claim every at, key in keys {
    result[at] == (copies(keys[..at], key) < copies(partners, key))
  }

  var free = Map<Key, Int>(), is_paired = List<Bool>()
  for at, key in partners {
    invariant every other: Key { (free.get(other) else 0) == copies(partners[..at], other) }

    free[key] = (free.get(key) else 0) + 1
  }

  for at, key in keys {
    invariant every other: Key {
      (free.get(other) else 0) == copies(partners, other) - copies(keys[..at], other)
    }

    invariant is_paired.size == at and every done in 0..at {
      is_paired[done] == (copies(keys[..done], keys[done]) < copies(partners, keys[done]))
    }

    left = free.get(key) else 0
    is_paired.push(left > 0)
    free[key] = left - 1
  }

  is_paired
}
