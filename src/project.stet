// The files that were read.
import ./syntax { Tree }

pub data File { name: Text, tree: Tree }
pub type Project { pub readonly files: List<File> }

// Each file's places must have its position in the list.
pub fn Project.new(take files: List<File>) -> Project { Project { files } }
