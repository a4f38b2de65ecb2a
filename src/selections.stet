// Sets of the items that some tables may be at together.
//
// A table is a loop's items or a test's rows of parameters. Each is known by its depth, which is 0
// for the outermost. Items that go with the same items of the outer tables share a branch, so a
// selection stays small however many combinations there are.

pub type Selection = all | nothing | by_item(Frozen<Split>)

// Each branch is used, differs from the others, and depends only on tables further out. The
// branches are in the order of their first items. So two selections of the same combinations are
// equal.
pub data Split { depth: Size, branch_of: List<Size>, branches: List<Selection> }

// Returns the combinations in which this table is at an item that's chosen.
pub fn of_items(depth: Size, is_chosen: [Bool]) -> Selection {
  split(depth, is_chosen.map(chosen => if chosen { Size(1) } else { 0 }), key => {
    if key == 1 { :all } else { :nothing }
  })
}

// `keys` has a number for each item, and `branch` gives the selection that goes with a number.
fn split(depth: Size, keys: [Size], branch: fn(Size) -> Selection) -> Selection {
  var made = Split { depth, branch_of: [], branches: [] }, positions = Map<Size, Size>()
  for key in keys {
    if not positions.has(key) {
      selection = branch(key)
      made.branches.push_unique(selection)
      positions[key] = made.branches.find(selection) else panic("it was just added")
    }

    made.branch_of.push(positions.get(key) else panic("it was just added"))
  }

  if made.branches is [only] { only } else { :by_item(Frozen.of(made)) }
}

pub fn Selection.and_also(self, other: Selection) -> Selection { combined(self, other, :nothing) }
pub fn Selection.or_else(self, other: Selection) -> Selection { combined(self, other, :all) }

// `deciding` is the one of `all` and `nothing` that settles the answer by itself.
fn combined(one: Selection, other: Selection, deciding: Selection) -> Selection {
  :by_item(first) = one else return if one == deciding { one } else { other }
  :by_item(second) = other else return if other == deciding { other } else { one }
  if first.depth < second.depth { return combined(other, one, deciding) }
  if first.depth > second.depth {
    return split(first.depth, first.branch_of, at => combined(first.branches[at], other, deciding))
  }

  count = second.branches.size
  pairs = List.filled_by(
    first.branch_of.size,
    at => Size(first.branch_of[at] * count + second.branch_of[at]),
  )
  split(first.depth, pairs, pair => {
    combined(first.branches[pair / count], second.branches[pair % count], deciding)
  })
}

// Returns the combinations of the tables outside `depth` that go with some items of the rest.
pub fn Selection.for_some(self, depth: Size) -> Selection { @outside(depth, :all) }

// The same for those that go with all of their items.
pub fn Selection.for_every(self, depth: Size) -> Selection { @outside(depth, :nothing) }

fn Selection.outside(self, depth: Size, deciding: Selection) -> Selection {
  :by_item(inner) = self else return self
  if inner.depth < depth { return self }
  var outer = inner.branches[0].outside(depth, deciding)
  for branch in inner.branches[1..] {
    outer = combined(outer, branch.outside(depth, deciding), deciding)
  }

  outer
}

// Returns the combinations in which each earlier item of the innermost table is selected. That
// table is at `depth`, and has `size` items.
pub fn Selection.for_every_earlier(self, depth: Size, size: Size) -> Selection {
  inner = if self is :by_item(own) and own.depth == depth {
    own.value
  } else {
    Split { depth, branch_of: List.filled(size, Size(0)), branches: [self] }
  }

  // After the first item of each branch, one more branch has to hold.
  var holding: List<Selection> = [:all], keys = List<Size>()
  for at in inner.branch_of {
    keys.push(holding.size - 1)
    if at == holding.size - 1 { holding.push(holding[at].and_also(inner.branches[at])) }
  }

  split(depth, keys, key => holding[key])
}
