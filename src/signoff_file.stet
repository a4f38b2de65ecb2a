// Holds the file of sign-offs up against the tests of a run, and saves it.
import cli
import io
import ./audit { Graded }
import ./coverage { Request }
import ./exclusions { Exclusions }
import ./project { Project }
import ./real_paths { fail_on_disk_fault }
import ./relative
import ./signoffs { Key, Signoff }
import ./stamps

// `is_covered` has an item for each test, and `lapsed` is in the file's order.
pub data Standing { is_covered: List<Bool>, lapsed: List<Signoff> }

pub data IsPython {}

// `named` has the files and folders that the project was read from. If the file is saved, the
// result is about what it holds then.
pub fn consult(
  file: Path,
  named: [cli.File],
  exclusions: Exclusions,
  project: Project,
  tests: [Graded],
  request: Request,
  is_incomplete: Bool,
) -> Standing {
  // It saves only if it's asked to, and never after a run that missed tests or found none.
  claim before io.update(path, _, _, _) {
    path == file
      and not is_incomplete
      and tests.size > 0
      and (request.reason is not none or request.prunes)
  }

  claim never uses files except [files.read, io.update, real_paths.folder_of]

  may_create = request.reason is not none
  folder = locate(file, named, project, may_create)
  keys = keys_of(tests, project, folder)
  included = named.filter(top => not exclusions.takes_in(top.path()))
  if is_incomplete or tests.is_empty() or (request.reason is none and not request.prunes) {
    signed = signoffs.parse(io.read(file) catch io.Error { reason: :missing, .. } {
      missing(file, may_create)
    })

    return standing(signed, keys, known_paths(signed, folder, included, exclusions, project))
  }

  // Other runs wait for an update, so none of them loses a sign-off that this one adds.
  var saved = List<Signoff>(), known = Set<Text>()
  io.update(file, contents => {
    signed = signoffs.parse(contents else missing(file, may_create))
    known = known_paths(signed, folder, included, exclusions, project)
    saved = coverage.revised(signed, keys, known, request)
    signoffs.format(saved).into_bytes()
  })

  standing(saved, keys, known)
}

// Returns what a missing file is taken to hold.
fn missing(file: Path, may_create: Bool) -> List<u8> {
  if may_create { [] } else { fail io.error(file, :missing) }
}

fn standing(signed: [Signoff], keys: [Key], known: Set<Text>) -> Standing {
  var lapsed = List<Signoff>()
  for at, is_lapsed in coverage.lapsed(signed, keys, known) {
    if is_lapsed { lapsed.push(signed[at]) }
  }

  Standing { is_covered: coverage.covered(keys, signed), lapsed }
}

// Returns the real path of the file's folder, and fails if the file can't be one of sign-offs.
fn locate(file: Path, named: [cli.File], project: Project, may_create: Bool) -> Text {
  if has_python_name(file.display()) { fail IsPython {} }
  if may_create and io.stat_no_follow(file) is none { return real_paths.folder_of(file) }
  stat = io.stat(file) else fail io.error(file, :missing)
  if stat.kind is not :file {
    fail io.error(file, if stat.kind is :folder { :is_folder } else { :not_file })
  }

  real_path = io.real_path(file)
  is_source = project.files.any(source => source.path == real_path)
    or named.any(source => real_paths.if_any(source.path()) == real_path)
  if is_source or has_python_name(real_path) { fail IsPython {} }
  relative.resolve(real_path, "..")
}

fn has_python_name(path: Str) -> Bool {
  path.lower_ascii().cut_last('.').1 is some("py" | "pyi" | "pyw")
}

fn keys_of(tests: [Graded], project: Project, folder: Str) -> List<Key> {
  paths = project.files.map(source => relative.from(folder, source.path))
  tests.map(graded => Key {
    path: paths[graded.place.file],
    name: graded.name,
    grade: graded.grade,
    stamp: stamps.stamp(project, graded),
  })
}

// Returns the sign-offs' paths whose files were parsed, or are gone from a folder that was named.
// It leaves out those that are excluded.
fn known_paths(
  signed: [Signoff],
  folder: Str,
  named: [cli.File],
  exclusions: Exclusions,
  project: Project,
) -> Set<Text> {
  // Only a sign-off whose path is returned can lapse, or be dropped.
  claim if succeeds {
    every written in result { is_included(written, folder, exclusions) }
  }

  var parsed = Set<Text>(), known = Set<Text>(), unread = Map<Text, Text>()
  for source in project.files {
    if not source.is_excluded { parsed.add(source.path) }
  }

  for signoff in signed {
    invariant every written: Text {
      if unread.has(written) { is_included(written, folder, exclusions) }
    }

    path = relative.resolve(folder, signoff.key.path)
    if exclusions.has(path) { continue }
    if parsed.has(path) { known.add(signoff.key.path) } else { unread[signoff.key.path] = path }
  }

  for top in named {
    real_path = real_paths.if_any(top.path()) else continue
    if io.stat(top.path())?.kind != some(:folder) { continue }
    prefix = real_path.trim_suffix("/") + "/"
    for written, path in unread {
      below = path.strip_prefix(prefix) else continue
      if top.path().inside(below) is some(inside)
          and is_known(inside, parsed)
          and not exclusions.has_folder_of(top.path(), below) {
        known.add(written)
      }
    }
  }

  known
}

spec fn is_included(written: Str, folder: Str, exclusions: Exclusions) -> Bool {
  not exclusions.has(relative.resolve(folder, written))
}

// Whether a file is gone, or has become a link to one that was parsed.
fn is_known(path: Path, parsed: Set<Text>) -> Bool {
  stat = io.stat_no_follow(path) catch e {
    fail_on_disk_fault(e)
    return e.reason is :not_folder
  }

  stat?.kind is none | some(:folder) or (real_paths.if_any(path) is some(real) and parsed.has(real))
}
