// The files that were read, and which of them an import names.
import ./names
import ./outline
import ./syntax { Node, Place, Tree }

pub data File {
  name: Text,  // As the report shows it.
  path: Text,  // Its real path, which imports are resolved against.
  tree: Tree,
  is_test_file: Bool,
  is_support: Bool,           // It holds tests, or is there for their sake.
  star_imports: List<Node>,   // Those at its top level.
  is_excluded: Bool = false,  // Its tests are left out, but other tests may use what it defines.
}

pub fn File.new(name: Str, path: Str, take tree: Tree, is_test_file: Bool) -> File {
  is_named_so = path.trim_suffix(".py").split('/').list().last_items(2).any(part => {
    part is "test" | "tests" or (path.ends_with("/{part}.py") and names.is_support_module(part))
  })

  is_support = is_test_file or is_named_so or tree.root.children.any(node => is_for_tests(node))
  star_imports = tree.root.children.filter(
    node => node.kind is :import_from and node.children.any(alias => alias.text == "*")
  )
  File { name, path, tree, is_test_file, is_support, star_imports }
}

// Whether a top-level statement shows that its module is meant for tests.
fn is_for_tests(statement: Node) -> Bool {
  match statement.kind {
    :import_statement => statement.children.any(alias => is_framework(alias.text))
    :import_from => is_framework(statement.text)
    :function_def if outline.has_assertion(statement) =>
      names.words(statement.text).first() is some("assert" | "check" | "expect" | "verify")
    :function_def => names.is_assertion(statement.text)
      and outline.Outline.new(statement).only_checks(statement.text)
    else => false
  }
}

fn is_framework(module: Str) -> Bool {
  module.cut('.').0.cut(' ').0 is "mock" | "pytest" | "unittest"
}

pub type Project {
  pub readonly files: List<File>,

  // Each file under its path without `.py`, and each package under its folder's.
  modules: Map<Text, Size>,

  // Those keys, grouped by their last names.
  namesakes: Map<Text, List<Text>>,
}

// Each file's places must have its position in the list.
pub fn Project.new(take files: List<File>) -> Project {
  var modules = Map<Text, Size>(), namesakes = Map<Text, List<Text>>()
  for at, file in files {
    key = file.path.trim_suffix(".py").trim_suffix("/__init__")
    modules[key] = at
    namesakes.get_or_insert(key.cut_last('/').1 else key, []).push(key)
  }

  Project { files, modules, namesakes }
}

pub fn Project.line_at(self, place: Place) -> Str { @files[place.file].tree.lines[place.line - 1] }

// Returns the file that an import names. It looks beside the importer, then in the folders above,
// and then anywhere, so long as only one file fits.
pub fn Project.resolve(self, importer: Size, dotted: Str) -> Size? {
  name = dotted[dotted.skip(0, ".")..]
  level = dotted.size - name.size
  if level == 0 and (is_framework(name) or name == "builtins") { return none }
  if not name.is_empty() and not @namesakes.has(names.last_part(name)) { return none }

  tail = if name.is_empty() { "" } else { "/{name.replace(".", "/")}" }
  folders = folders_above(@files[importer].path)
  if level > 0 { return @modules.get("{try folders.get(level - 1)}{tail}") }
  for folder in folders {
    if @modules.get("{folder}{tail}") is some(file) { return file }
  }

  [key] =
    (try @namesakes.get(names.last_part(name))).filter(key => key.ends_with(tail)) else return none
  @modules.get(key)
}

// Whether an import of a top-level module finds one of the project's files before any library's.
pub fn Project.shadows(self, importer: Size, module: Str) -> Bool {
  @namesakes.has(module) and folders_above(@files[importer].path).any(folder => {
    is_package = @modules.has(folder)
    @modules.has("{folder}/{module}") and not is_package
  })
}

// Returns the conftest.py files that apply to a file, with the nearest first.
pub fn Project.conftests(self, file: Size) -> List<Size> {
  folders_above(@files[file].path).filter_map(folder => @modules.get("{folder}/conftest"))
}

fn folders_above(path: Str) -> List<Str> {
  var folders = List<Str>(), rest = path
  while rest.cut_last('/') is (folder, some(_)) {
    folders.push(folder)
    rest = folder
  }

  folders
}

pub fn Project.has_asserting_function(self, file: Size, name: Str) -> Bool {
  @files[file].tree.root.children.any(
    node => node.is_function() and node.text == name and outline.has_assertion(node)
  )
}

// Returns an `import *` after this place, from a file that defines this name.
pub fn Project.later_star_import(self, place: Place, name: Str) -> Node? {
  @files[place.file].star_imports.first_where(node => {
    node.place.line > place.line
      and @resolve(place.file, node.text) is some(source)
      and @files[source].tree.root.children.any(
        other => (other.is_function() or other.kind is :class_def) and other.text == name
      )
  })
}
