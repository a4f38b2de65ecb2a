// Finds where paths lead, once their links are resolved.
import file_details
import io
import system
import unix { FileInfo }
import ./relative

pub fn if_any(path: Path) -> Text? {
  io.real_path(path) catch e {
    fail_on_disk_fault(e)
    none
  }
}

// Returns where a path's last name is, even if it can't be looked up, and where it leads if it's a
// link. A link that's broken or can't be followed is taken to lead where it says.
pub fn places_of(path: Path) -> List<Text> {
  stat = io.stat_no_follow(path) catch e {
    fail_on_disk_fault(e)
    none
  }

  if stat is some(found) and found.kind is not :link { return [io.real_path(path)] }
  name = path.name() else return [io.real_path(path)]
  folder = folder_of(path)
  place = in_folder(folder, name.bytes)
  if stat is none { return [place] }
  [place, if_any(path) else in_folder(folder, file_details.link_target(path))]
}

fn in_folder(folder: Str, name: [u8]) -> Text {
  relative.resolve(folder, system.decode_file_name(name))
}

// The limits name the file and not its folder, so `io.real_path` would be denied that.
pub fn folder_of(file: Path) -> Text {
  match FileInfo.open_parent(file, :read) {
    :ok(folder) => match FileInfo.real_path_of(folder) {
      :ok(path) => path
      :failed(reason) => fail io.error(file, reason)
    }
    :failed(reason) => fail io.error(file, reason)
  }
}

// A path that leads nowhere, or is out of reach, says nothing of sign-offs or exclusions. But a
// failing disk has to stop the run, or `--prune` would seem to have done its work, and `--sign`
// could sign off an excluded test.
pub fn fail_on_disk_fault(error: io.Error) {
  if error.reason is not :missing | :not_folder | :denied | :invalid { fail error }
}
