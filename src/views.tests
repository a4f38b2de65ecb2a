// Goes through a view of {"a": "1", "b": "2"}, or of its keys alone.
fn through(name: Str, is_dict: Bool = true) -> List<Text>? {
  found = try columns<Text>(
    name,
    ["a", "b"],
    () => if is_dict { some(["1", "2"]) } else { none },
    size => List.filled_by(size, at => "#{at}"),
  )
  items(found, cells => cells.join(":"))
}

test "a view gives a dict's keys, its values or both" {
  expect through(each("keys", "list", "sorted")) == some(["a", "b"])
  expect through("reversed") == some(["b", "a"])
  expect through("values") == some(["1", "2"])
  expect through("items") == some(["a:1", "b:2"])
  expect through("enumerate") == some(["#0:a", "#1:b"])
}

test "only a dict has values, and not every call is a view" {
  expect through(each("values", "items"), is_dict: false) is none
  expect through("max") is none
}

test "a zip ends with its shortest column, and makes tuples even of one" {
  expect zipped<Text>([["a", "b"], ["1"]], cells => "({cells.join(":")})") == ["(a:1)"]
  expect zipped<Text>([["a"]], cells => "({cells.join(":")})") == ["(a)"]
}
