// The files and folders that `--exclude` leaves out of a run.
import cli
import io
import ./real_paths
import ./relative

// Each place is an absolute path, with the links on the way to it resolved.
pub type Exclusions { places: List<Text> }

// Fails if a path doesn't exist.
pub fn Exclusions.new(named: [cli.File]) -> Exclusions {
  Exclusions { places: named.map(file => io.real_path(file.path())) }
}

// Whether a place is one of these, or is below one.
pub fn Exclusions.has(self, place: Str) -> Bool {
  @places.any(excluded => relative.is_at_or_below(place, excluded))
}

// The same for a path however it's spelled.
pub fn Exclusions.takes_in(self, path: Path) -> Bool {
  not @places.is_empty() and real_paths.if_any(path) is some(place) and @has(place)
}
