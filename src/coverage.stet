// Decides which tests are covered, and which sign-offs have lapsed.
import ./signoffs { Key, Reason, Signoff }

// What a run is asked to do. Given a reason, it signs off the open tests that are selected.
pub data Request { reason: Reason?, is_selected: List<Bool>, prunes: Bool }

// Returns whether each test is covered.
pub fn covered(tests: [Key], signed: [Signoff]) -> List<Bool> {
  // Of the tests that some sign-offs fit, the earliest are covered, one for each.
  claim result.size == tests.size
  claim every at, key in tests {
    result[at] == (copies(tests[..at], key) < copies(keys_of(signed), key))
  }

  // The harm would be to pass a test that nobody has signed off as it is now.
  claim every at, key in tests {
    if result[at] {
      any signoff in signed { signoff.key == key }
    }
  }

  paired(tests, signed.map(signoff => signoff.key))
}

// Returns whether each sign-off has lapsed. `known` has the files that were parsed, or are gone.
pub fn lapsed(signed: [Signoff], tests: [Key], known: Set<Text>) -> List<Bool> {
  claim result.size == signed.size
  claim every at in 0..signed.size { result[at] == has_lapsed(signed, at, tests, known) }

  is_used = paired(signed.map(signoff => signoff.key), tests)
  List.filled_by(signed.size, at => not is_used[at] and known.has(signed[at].key.path))
}

// Returns the sign-offs to save.
pub fn revised(
  signed: [Signoff],
  tests: [Key],
  known: Set<Text>,
  request: Request,
) -> List<Signoff> {
  require request.is_selected.size == tests.size

  // No sign-off is lost unless it has lapsed.
  claim every at, signoff in signed { has_lapsed(signed, at, tests, known) or result.has(signoff) }

  // Nor is one of two lines that are alike, if each has a test.
  claim every line: Signoff {
    result.count(other => other == line) >= range_list(0, signed.size)
      .count(at => signed[at] == line and not has_lapsed(signed, at, tests, known))
  }

  // Nothing is signed off unless it was asked for.
  claim every signoff in result {
    signed.has(signoff)
      or (request.reason == some(signoff.reason)
        and may_sign(signoff.key, tests, request.is_selected))
  }

  added = if request.reason is some(reason) {
    new_signoffs(signed, tests, request.is_selected, reason)
  } else {
    []
  }

  replaced = Set.of(added.map(signoff => (signoff.key.path, signoff.key.name)))
  is_lapsed = lapsed(signed, tests, known)
  var saved = List<Signoff>()
  for at, signoff in signed {
    invariant every kept in saved { signed.has(kept) }

    is_unwanted = request.prunes or replaced.has((signoff.key.path, signoff.key.name))
    if not (is_lapsed[at] and is_unwanted) { saved.push(signoff) }
  }

  saved.append(added)
  saved.sort_by(signoff => (signoff.key.path[..], signoff.key.name[..]))
  saved
}

fn new_signoffs(
  signed: [Signoff],
  tests: [Key],
  is_selected: [Bool],
  reason: Reason,
) -> List<Signoff> {
  require is_selected.size == tests.size
  claim every signoff in result {
    signoff.reason == reason and may_sign(signoff.key, tests, is_selected)
  }

  is_covered = covered(tests, signed)
  var added = List<Signoff>()
  for at, key in tests {
    if is_selected[at] and not is_covered[at] and key.grade is not :effective {
      added.push(Signoff { key, reason })
    }
  }

  added
}

// Its file is known, and earlier sign-offs have covered all the tests that it fits.
spec fn has_lapsed(signed: [Signoff], at: Int, tests: [Key], known: Set<Text>) -> Bool {
  require 0 <= at < signed.size

  key = signed[at].key
  known.has(key.path) and copies(keys_of(signed)[..at], key) >= copies(tests, key)
}

spec fn may_sign(key: Key, tests: [Key], is_selected: [Bool]) -> Bool {
  require is_selected.size == tests.size

  key.grade is not :effective and any at, other in tests { other == key and is_selected[at] }
}

spec fn keys_of(signed: [Signoff]) -> [Key] { signed.map(signoff => signoff.key) }

spec fn copies(keys: [Key], key: Key) -> Int { keys.count(other => other == key) }

// Pairs equal keys in order, and returns whether each of `keys` has a partner.
fn paired(keys: [Key], partners: [Key]) -> List<Bool> {
  claim result.size == keys.size
  claim every at, key in keys {
    result[at] == (copies(keys[..at], key) < copies(partners, key))
  }

  var free = Map<Key, Int>(), is_paired = List<Bool>()
  for at, key in partners {
    invariant every other: Key { (free.get(other) else 0) == copies(partners[..at], other) }

    free[key] = (free.get(key) else 0) + 1
  }

  for at, key in keys {
    invariant every other: Key {
      (free.get(other) else 0) == copies(partners, other) - copies(keys[..at], other)
    }

    invariant is_paired.size == at and every done in 0..at {
      is_paired[done] == (copies(keys[..done], keys[done]) < copies(partners, keys[done]))
    }

    left = free.get(key) else 0
    is_paired.push(left > 0)
    free[key] = left - 1
  }

  is_paired
}
