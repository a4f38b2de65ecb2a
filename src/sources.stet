// Reads and parses the Python files that the command line names.
import io
import ./project { File }
import ./python
import ./syntax

pub type Sources {
  pub files: List<File> = [],

  // The positions of the files whose tests are to be graded.
  pub test_files: List<Size> = [],

  // A message for each file or folder that couldn't be read.
  pub problems: List<Text> = [],

  // The real paths that have been met, so that a file that's named twice is graded once.
  seen: Set<Text> = Set(),
}

pub fn Sources.new() -> Sources { Sources {} }

// Adds a file whatever its name, or the test files in a folder and below it.
pub fn Sources.add(edit self, path: Path, name: Str) {
  stat = io.stat(path) catch e { return @problems.push(e.unquoted()) }
  if stat?.kind != some(:folder) { return @add_file(path, name) }

  entries = io.walk(path, enter: below => should_enter(base_name(below)), on_failure: (_, e) => {
    @problems.push(e.unquoted())
  }) catch e {
    return @problems.push(e.unquoted())
  }

  prefix = if name == "." { "" } else { "{name.trim_suffix("/")}/" }
  for entry in entries {
    if entry.stat.kind is not :folder and is_test_file(base_name(entry.name)) {
      @add_file(entry.path, prefix + entry.name)
    }
  }
}

fn Sources.add_file(edit self, path: Path, name: Str) {
  file = @read(path, name) catch e {
    return @problems.push(match e {
      io.Error(error) => "{name}: {error.reason}"
      python.InvalidPython(invalid) => {
        line = if invalid.line is some(number) { ":{number}" } else { "" }
        "{name}{line}: not valid Python: {invalid.message}"
      }
    })
  }

  if file is some(position) { @test_files.push(position) }
}

// Returns the file's position, or none if it has been met before.
fn Sources.read(edit self, path: Path, name: Str) -> Size? {
  if not @seen.add(io.real_path(path)) { return none }
  tree = syntax.parse(io.read(path), @files.size)
  @files.push(File { name, tree })
  @files.size - 1
}

fn base_name(path: Str) -> Str { path.cut_last('/').1 else path }

fn should_enter(folder: Str) -> Bool {
  not folder.starts_with(".") and folder is not "__pycache__" | "node_modules" | "site-packages"
}

fn is_test_file(name: Str) -> Bool {
  name.ends_with("_test.py")
    or name.ends_with("_tests.py")
    or (name.starts_with("test") and name.ends_with(".py"))
}
