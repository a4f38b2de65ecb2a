// The model lists the combinations of three tables, with three items in each.

type Digit = Int where 0 <= it <= 2

type Condition =
  | items(depth: Digit, chosen: [Bool; 3])
  | both(Condition, Condition)
  | either(Condition, Condition)

fn Condition.holds(self, items: [Int]) -> Bool {
  match self {
    :items(depth, chosen) => chosen[items[depth]]
    :both(one, other) => one.holds(items) and other.holds(items)
    :either(one, other) => one.holds(items) or other.holds(items)
  }
}

fn Condition.selection(self) -> Selection {
  match self {
    :items(depth, chosen) => of_items(depth, chosen)
    :both(one, other) => one.selection().and_also(other.selection())
    :either(one, other) => one.selection().or_else(other.selection())
  }
}

fn Selection.has(self, items: [Int]) -> Bool {
  :by_item(inner) = self else return self is :all
  inner.branches[inner.branch_of[items[inner.depth]]].has(items)
}

fn combinations() -> List<[Int; 3]> { List.filled_by(27, n => [n / 9, n / 3 % 3, n % 3]) }

test "a selection has just the combinations that meet its condition" (condition: Condition) {
  selection = condition.selection()
  expect combinations().all(items => selection.has(items) == condition.holds(items))
  expect (selection is :nothing) == not combinations().any(items => condition.holds(items))
}

test "selections of the same combinations are equal" (one: Condition, other: Condition) {
  (first, second) = (one.selection(), other.selection())
  expect first.and_also(second) == second.and_also(first)
  expect first.or_else(second.and_also(first)) == first
}

test "an inner table's items can be gone through" (condition: Condition) {
  selection = condition.selection()
  for items in combinations() {
    answers = [0, 1, 2].map(last => condition.holds([items[0], items[1], last]))
    expect selection.for_some(2).has(items) == answers.has(true)
    expect selection.for_every(2).has(items) == not answers.has(false)
    expect selection.for_every_earlier(2, 3).has(items) == not answers[..items[2]].has(false)
    expect selection.for_some(1) == selection.for_some(2).for_some(1)
  }
}

test "a condition on each of many tables takes no time" {
  var selection = Selection.all
  for depth in 0..200 {
    selection = selection.and_also(of_items(depth, [true, false, true, true]))
  }

  expect selection.for_some(0) is :all
}
