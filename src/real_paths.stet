// Finds where paths lead, once their links are resolved.
import io
import unix { FileInfo }

pub fn if_any(path: Path) -> Text? {
  io.real_path(path) catch e {
    pass_over(e)
    none
  }
}

// The limits name the file and not its folder, so `io.real_path` would be denied that.
pub fn folder_of(file: Path) -> Text {
  match FileInfo.open_parent(file, :read) {
    :ok(folder) => match FileInfo.real_path_of(folder) {
      :ok(path) => path
      :failed(reason) => fail io.error(file, reason)
    }
    :failed(reason) => fail io.error(file, reason)
  }
}

// A path that leads nowhere, or is out of reach, says nothing of its sign-offs. But a failing disk
// has to stop the run, or `--prune` would seem to have done its work.
pub fn pass_over(error: io.Error) {
  if error.reason is not :missing | :not_folder | :denied | :invalid { fail error }
}
