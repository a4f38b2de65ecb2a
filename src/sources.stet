// Reads and parses the Python files that the command line names.
import io
import ./exclusions { Exclusions }
import ./project { File }
import ./python
import ./syntax

pub type Sources {
  pub files: List<File> = [],

  // A message for each file or folder that couldn't be read.
  pub problems: List<Text> = [],

  // Whether any of those may have held tests that aren't excluded.
  pub is_incomplete: Bool = false,

  // The real paths that have been met, so that a file that's named twice is graded once.
  seen: Map<Text, Size> = Map(),
}

pub fn Sources.new() -> Sources { Sources {} }

// Adds a file whatever its name, or the Python files in a folder and below it. Excluded ones are
// read too, since another test's grade may depend on them. Fails if it can't tell which those are.
pub fn Sources.add(edit self, path: Path, name: Str, exclusions: Exclusions) {
  is_excluded = exclusions.takes_in(path)
  stat = io.stat(path) catch e { return @add_problem(e.unquoted(), not is_excluded) }
  if stat?.kind != some(:folder) { return @add_file(path, name, true, is_excluded) }

  entries = io.walk(
    path,
    enter: below => should_enter(base_name(below)),
    on_failure: (below, e) => {
      is_left_out =
        is_excluded or (path.inside(below) is some(folder) and exclusions.takes_in(folder))
      @add_problem(e.unquoted(), not is_left_out)
    },
  ) catch e {
    return @add_problem(e.unquoted(), not is_excluded)
  }

  prefix = if name == "." { "" } else { "{name.trim_suffix("/")}/" }
  for entry in entries {
    if entry.stat.kind is not :folder and entry.name.ends_with(".py") {
      is_left_out = is_excluded or exclusions.takes_in(entry.path)
      @add_file(entry.path, prefix + entry.name, has_test_name(base_name(entry.name)), is_left_out)
    }
  }
}

fn Sources.add_file(edit self, path: Path, name: Str, is_test_file: Bool, is_excluded: Bool) {
  // A file that isn't read is reported, and the run is incomplete if it's a test file that isn't
  // excluded.
  claim Sources.read returned _
    or (@problems.any(problem => problem.starts_with(name))
      and (@is_incomplete or not is_test_file or is_excluded))
  claim if is_excluded { @is_incomplete == old @is_incomplete }

  @read(path, name, is_test_file, is_excluded) catch e {
    message = match e {
      io.Error(error) => "{name}: {error.reason}"
      python.InvalidPython(invalid) => {
        line = if invalid.line is some(number) { ":{number}" } else { "" }
        "{name}{line}: not valid Python: {invalid.message}"
      }
    }

    @add_problem(message, is_test_file and not is_excluded)
  }
}

fn Sources.add_problem(edit self, message: Str, may_hold_tests: Bool) {
  @problems.push_unique(message)
  if may_hold_tests { @is_incomplete = true }
}

fn Sources.read(edit self, path: Path, name: Str, is_test_file: Bool, is_excluded: Bool) {
  real_path = io.real_path(path)
  if @seen.get(real_path) is some(at) {
    if is_test_file and not @files[at].is_test_file {
      @files[at].is_test_file = true
      @files[at].is_support = true
    }

    // A link among the excluded files mustn't hide a file that's found outside them.
    if @files[at].is_excluded and not is_excluded {
      @files[at].is_excluded = false
      @files[at].name = name
    }

    return
  }

  tree = syntax.parse(io.read(path), @files.size)
  @seen[real_path] = @files.size
  @files.push(File { ..File.new(name, real_path, tree, is_test_file), is_excluded })
}

fn base_name(path: Str) -> Str { path.cut_last('/').1 else path }

fn should_enter(folder: Str) -> Bool {
  not folder.starts_with(".") and folder is not "__pycache__" | "node_modules" | "site-packages"
}

fn has_test_name(name: Str) -> Bool {
  name.ends_with("_test.py")
    or name.ends_with("_tests.py")
    or (name.starts_with("test") and name.ends_with(".py"))
}
