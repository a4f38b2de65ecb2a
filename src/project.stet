// The files that were read.
import ./syntax { Node, Tree }

pub data File { name: Text, tree: Tree }

pub type Project {
  pub readonly files: List<File>,

  // For each class name, the files that use it as a base and have no such class of their own.
  extenders: Map<Text, Set<Size>>,
}

// Each file's places must have its position in the list.
pub fn Project.new(take files: List<File>) -> Project {
  var extenders = Map<Text, Set<Size>>()
  for at, file in files {
    for name in borrowed_bases(file.tree.root) { extenders.get_or_insert(name, Set()).add(at) }
  }

  Project { files, extenders }
}

fn borrowed_bases(module: Node) -> List<Text> {
  var bases = List<Text>(), defined = Set<Text>(), originals = Map<Text, Text>()
  syntax.walk(module, node => {
    if node.kind is :alias {
      (name, given) = syntax.alias_names(node)
      originals[given] = name
    } else if node.kind is :class_def {
      for base in node.all(:base) {
        name = base.last_name()
        if base.kind is :attribute or not defined.has(name) {
          bases.push(originals.get(name) else name)
        }
      }

      defined.add(node.text)
    }

    true
  })

  bases
}

// Whether a class of this name has a subclass in another file.
pub fn Project.is_extended_elsewhere(self, class: Node) -> Bool {
  @extenders.get(class.text) is some(files) and files.any(file => file != class.place.file)
}
