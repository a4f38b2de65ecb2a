// Says what a loop gives over a view, which is a call that only rearranges the items it's given.
//
// The items may be of any type, since constants.stet has their values and trace/layouts.stet has
// only where they come from.

// Whether a builtin or a dict's method only rearranges items. `param` is pytest's.
pub fn is_view(name: Str) -> Bool {
  name is "enumerate" | "frozenset" | "items" | "keys" | "list" | "param" | "range" | "reversed"
    | "set" | "sorted" | "tuple" | "values" | "zip"
}

// Returns the columns of a view of one collection. `members` are what a loop over that gives, and
// `values` returns its values if it's a dict. `numbers` returns what `enumerate` counts by.
pub fn columns<T: Copy>(
  name: Str,
  take members: List<T>,
  values: fn() -> List<T>?,
  numbers: fn(Size) -> List<T>?,
) -> List<List<T>>? {
  var found = List<List<T>>()
  match name {
    "frozenset" | "keys" | "list" | "set" | "sorted" | "tuple" => found.push(members)
    "reversed" => found.push(members.reversed())
    "values" => found.push(try values())
    "items" => found = [members, try values()]
    "enumerate" => found = [try numbers(members.size), members]
    else => return none
  }

  found
}

// Returns what a loop gives over a view that has these columns. Several make a tuple at a time.
pub fn items<T: Copy + Owned>(take found: List<List<T>>, tuple: fn(take List<T>) -> T) -> List<T> {
  if found.size == 1 { found.remove(0) } else { zipped(found, tuple) }
}

// Makes a tuple for each position that all of the columns have.
pub fn zipped<T: Copy>(found: [List<T>], tuple: fn(take List<T>) -> T) -> List<T> {
  size = found.map(column => column.size).min() else 0
  List.filled_by(size, at => tuple(found.map(column => copy column[at])))
}
