// Holds the file of sign-offs up against the tests of a run.
import cli
import io
import ./audit { Graded }
import ./coverage
import ./project { Project }
import ./relative
import ./signoffs { Key, Signoff }
import ./stamps

// `is_covered` has an item for each test, and `lapsed` is in the file's order.
pub data Standing { is_covered: List<Bool>, lapsed: List<Signoff> }

pub data IsPython {}

// `named` has the files and folders that the project was read from.
pub fn consult(file: Path, named: [cli.File], project: Project, tests: [Graded]) -> Standing {
  folder = locate(file, named, project)
  keys = keys_of(tests, project, folder)
  signed = signoffs.parse(io.read(file))
  standing(signed, keys, known_paths(signed, folder, named, project))
}

fn standing(signed: [Signoff], keys: [Key], known: Set<Text>) -> Standing {
  var lapsed = List<Signoff>()
  for at, is_lapsed in coverage.lapsed(signed, keys, known) {
    if is_lapsed { lapsed.push(signed[at]) }
  }

  Standing { is_covered: coverage.covered(keys, signed), lapsed }
}

// Returns the real path of the file's folder, and fails if the file can't be one of sign-offs.
fn locate(file: Path, named: [cli.File], project: Project) -> Text {
  if has_python_name(file.display()) { fail IsPython {} }
  stat = io.stat(file) else fail io.error(file, :missing)
  if stat.kind is not :file {
    fail io.error(file, if stat.kind is :folder { :is_folder } else { :not_file })
  }

  real_path = io.real_path(file)
  is_source = project.files.any(source => source.path == real_path)
    or named.any(source => io.is_same_file(file, source.path()) catch _ { false })
  if is_source or has_python_name(real_path) { fail IsPython {} }
  relative.resolve(real_path, "..")
}

fn has_python_name(path: Str) -> Bool {
  path.lower_ascii().cut_last('.').1 is some("py" | "pyi" | "pyw")
}

fn keys_of(tests: [Graded], project: Project, folder: Str) -> List<Key> {
  paths = project.files.map(source => relative.from(folder, source.path))
  tests.map(graded => Key {
    path: paths[graded.place.file],
    name: graded.name,
    grade: graded.grade,
    stamp: stamps.stamp(project, graded),
  })
}

// Returns the sign-offs' paths whose files were parsed, or are gone from a folder that was named.
fn known_paths(signed: [Signoff], folder: Str, named: [cli.File], project: Project) -> Set<Text> {
  parsed = Set.of(project.files.map(source => source.path))
  var known = Set<Text>(), unread = Map<Text, Text>()
  for signoff in signed {
    path = relative.resolve(folder, signoff.key.path)
    if parsed.has(path) { known.add(signoff.key.path) } else { unread[signoff.key.path] = path }
  }

  for top in named {
    // A PATH that can't be found has been reported, and says nothing of the files below it.
    prefix = (io.real_path(top.path()) catch _ { continue }).trim_suffix("/") + "/"
    for written, path in unread {
      below = path.strip_prefix(prefix) else continue
      if top.path().inside(below) is some(inside) and is_known(inside, parsed) {
        known.add(written)
      }
    }
  }

  known
}

// Whether a file is gone, or has become a link to one that was parsed. If that can't be found out,
// its sign-offs must be left alone.
fn is_known(path: Path, parsed: Set<Text>) -> Bool {
  stat = io.stat_no_follow(path) catch e { return e.reason is :not_folder }
  if stat?.kind is none | some(:folder) { return true }
  parsed.has(io.real_path(path) catch _ { return false })
}
