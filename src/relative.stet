// Converts between real paths and those that are relative to a folder's real path.

pub fn from(folder: Str, path: Str) -> Text {
  above = names_in(folder)
  below = names_in(path)
  var shared = 0
  while shared < above.size and below.get(shared) == above[shared] { shared += 1 }
  "../".repeat(above.size - shared) + below[shared..].join("/")
}

pub fn resolve(folder: Str, path: Str) -> Text {
  var names = if path.starts_with("/") { List<Str>() } else { names_in(folder) }
  for name in names_in(path) {
    if name == ".." { _ = names.pop() } else { names.push(name) }
  }

  "/" + names.join("/")
}

pub fn is_at_or_below(path: Str, folder: Str) -> Bool {
  path.strip_prefix(folder) is some(rest)
    and (rest.is_empty() or rest.starts_with("/") or folder == "/")
}

fn names_in(path: Str) -> List<Str> { path.split('/').filter(name => name is not "" | ".") }

expect from("/work/qa", "/work/tests/a.py") == "../tests/a.py"
expect from("/work/test", "/work/tests/a.py") == "../tests/a.py"
expect from("/work", "/work/tests/a.py") == "tests/a.py"
expect from("/", "/a.py") == "a.py"
expect resolve("/work/qa", ".././tests//a.py") == "/work/tests/a.py"
expect resolve("/work", "/a.py") == "/a.py"
expect ["/a/old", "/a/old/b/c.py"].all(path => is_at_or_below(path, "/a/old"))
expect not ["/a", "/a/older", "/a/old.py", "/b/a/old"].any(path => is_at_or_below(path, "/a/old"))
expect is_at_or_below("/a.py", "/")

test "a relative path leads back to its file" {
  folder = each("/", "/a", "/a/b", "/b/a", "/a/b/c")
  path = each("/c.py", "/a/c.py", "/a/b/c.py", "/ab/c.py")
  expect resolve(folder, from(folder, path)) == path
}
