// The files and folders that `--exclude` leaves out of a run.
import cli
import io
import ./real_paths { fail_on_disk_fault }
import ./relative

pub type Exclusions {
  places: List<Text>,  // Absolute paths, with the links on the way to them resolved.
  folders: List<Path>,
}

// Fails if nothing has one of the names.
pub fn Exclusions.new(named: [cli.File]) -> Exclusions {
  var exclusions = Exclusions { places: [], folders: [] }
  for file in named {
    path = file.path()
    if io.stat_no_follow(path) is none { fail io.error(path, :missing) }
    exclusions.places.append(real_paths.places_of(path))
    if is_folder(path) { exclusions.folders.push(path) }
  }

  exclusions
}

fn is_folder(path: Path) -> Bool {
  (io.stat(path)?.kind == some(:folder)) catch e {
    fail_on_disk_fault(e)
    false
  }
}

// Whether a place is one of these, or is below one.
pub fn Exclusions.has(self, place: Str) -> Bool {
  @places.any(excluded => relative.is_at_or_below(place, excluded))
}

// The same for a path however it's spelled.
pub fn Exclusions.takes_in(self, path: Path) -> Bool {
  if @places.is_empty() { return false }
  places = real_paths.places_of(path) catch e {
    fail_on_disk_fault(e)
    return @encloses(path)
  }

  places.any(place => @has(place))
}

// Whether a folder on the way from `top` to a name below it is excluded. Unlike `takes_in`, this
// may be called while a file is being updated.
pub fn Exclusions.has_folder_of(self, top: Path, below: Str) -> Bool {
  if @folders.is_empty() { return false }
  var rest = below
  while rest.cut_last('/') is (folder, some(_)) {
    if top.inside(folder) is some(path) and real_paths.if_any(path) is some(place) {
      return @has(place)
    }

    rest = folder
  }

  false
}

// Whether a path leads into one of the folders, even if nothing is there.
fn Exclusions.encloses(self, path: Path) -> Bool {
  @folders.any(folder => io.is_within(path, folder)) catch e {
    fail_on_disk_fault(e)
    false
  }
}
