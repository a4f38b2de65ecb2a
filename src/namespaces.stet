// Works out which classes a name may stand for, through imports and assignments in any file.
//
// It goes by how the files are written, and takes every branch, so a name may mean several.
import ./project { Project }
import ./syntax { Node }

// A position in Namespaces.bindings. It also stands for the class or the function that's bound.
pub type Id = Size

pub type Referent =
  | class(Id)
  | other(importer: Size, dotted: Text)  // A module, or anything else but a class that was read.

// A file, or a statement that gives a name to something.
data Binding {
  node: Node,
  name: Text,
  outer: Id?,     // The file, the class or the function that it's in.
  is_sure: Bool,  // It's not in a branch, so it takes the name from any earlier one.
  source: Source,
}

type Source = definition | module(Text) | member(module: Text, name: Text) | value(Node) | nothing

pub type Namespaces {
  bindings: List<Binding> = [],  // Each file's are in the order that they're written.
  files: List<Id> = [],
  scopes: Map<Id, Map<Text, List<Id>>> = Map(),  // By name, with each `import *` under "*".
  exports: Map<Id, Set<Text>> = Map(),           // Each file's `__all__`, if it's written out.
  referents: Map<Id, List<Referent>> = Map(),
}

pub fn Namespaces.new(project: Project) -> Namespaces {
  var found = Namespaces {}
  for file in project.files {
    root = file.tree.root
    id = found.add(Binding { node: root, name: "", outer: none, is_sure: true, source: :nothing })
    found.files.push(id)
    found.add_block(id, root.children, is_sure: true)
    if written_exports(root) is some(listed) { found.exports[id] = listed }
  }

  found
}

fn Namespaces.add(edit self, take binding: Binding) -> Id {
  if binding.outer is some(scope) {
    @scopes.get_or_insert(scope, Map()).get_or_insert(binding.name, []).push(@bindings.size)
  }

  @bindings.push(binding)
  @bindings.size - 1
}

fn Namespaces.add_block(edit self, scope: Id, block: [Node], is_sure: Bool) {
  for node in block {
    for (name, source) in bound_by(node) {
      id = @add(Binding { node, name, outer: scope, is_sure, source })
      if source is :definition { @add_block(id, node.all(:body), is_sure: true) }
    }

    if node.kind is :if_statement | :for_loop | :while_loop | :with_block | :try_block | :handler
        | :match_block | :match_case {
      @add_block(scope, node.children, is_sure: false)
    }
  }
}

fn bound_by(statement: Node) -> List<(Text, Source)> {
  targets = statement.all(:target).filter(target => target.kind is :identifier)
  match statement.kind {
    :class_def | :function_def | :async_function_def => [(statement.text, :definition)]
    :assignment if statement.find(:subject) is some(value) =>
      targets.map(target => (copy target.text, Source.value(value)))
    :deletion => targets.map(target => (copy target.text, Source.nothing))
    :import_from => statement.children.map(alias => {
      (name, given) = syntax.alias_names(alias)
      (given, Source.member(statement.text, name))
    })
    :import_statement => statement.children.map(alias => {
      (name, given) = syntax.alias_names(alias)
      top = copy name.cut('.').0
      if given == name { (top, Source.module(top)) } else { (given, Source.module(name)) }
    })
    else => []
  }
}

// Returns the names in a file's `__all__`, unless it has none, or does more than list them.
fn written_exports(root: Node) -> Set<Text>? {
  var listed: Set<Text>? = none
  for statement in root.children {
    if statement.is_function() or statement.kind is :class_def { continue }
    var texts = Set<Text>(), variables = Set<Text>()
    syntax.walk(statement, node => {
      if node.kind is :text_literal { texts.add(node.text) }
      if node.kind is :identifier { variables.add(node.text) }
      true
    })

    if not variables.has("__all__") { continue }
    if variables.size > 1 { return none }
    listed = texts.union(listed else Set())
  }

  listed
}

pub fn Namespaces.node(self, id: Id) -> Node { @bindings[id].node }

// Returns every class that was read.
pub fn Namespaces.classes(self) -> List<Id> {
  List.filled_by(@bindings.size, id => Id(id)).filter(id => @node(id).kind is :class_def)
}

// Returns a class, and the earlier ones whose name it takes.
pub fn Namespaces.with_earlier(self, class: Id) -> List<Id> {
  binding = @bindings[class]
  @named(binding.outer else panic("a class is in a file"), binding.name)
    .filter(id => id <= class and @node(id).kind is :class_def)
}

fn Namespaces.named(self, scope: Id, name: Str) -> List<Id> {
  @scopes.get(scope)?.get(name) else []
}

pub fn Namespaces.bases_of(edit self, project: Project, class: Id) -> List<Referent> {
  var bases = List<Referent>()
  for base in @node(class).all(:base) { bases.extend(@evaluate(project, base, class)) }
  bases
}

// Returns what an expression may stand for, where it's part of the statement that makes `user`.
fn Namespaces.evaluate(edit self, project: Project, node: Node, user: Id) -> List<Referent> {
  var found = List<Referent>()
  match node.kind {
    :identifier => found = @referents_of(project, @visible_from(project, user, node.text))
    :subscript => found = @evaluate(project, node.child(:subject), user)
    :attribute => for owner in @evaluate(project, node.child(:subject), user) {
      found.extend(@member(project, owner, node.text))
    }
    :conditional => for way in [node.child(:body), node.child(:orelse)] {
      found.extend(@evaluate(project, way, user))
    }
    else => {}
  }

  if found.is_empty() { [:other(node.place.file, node.last_name())] } else { found }
}

fn Namespaces.member(edit self, project: Project, owner: Referent, name: Str) -> List<Referent> {
  match owner {
    :class(class) => @member_of(project, class, name)
    :other(importer, module) => {
      dotted = if module.ends_with(".") { module + name } else { "{module}.{name}" }
      var found = List<Referent>()
      if project.resolve(importer, module) is some(file) {
        found = @member_of(project, @files[file], name)
      }

      if found.is_empty() or project.resolve(importer, dotted) is not none {
        found.push(:other(importer, dotted))
      }

      found
    }
  }
}

fn Namespaces.referents_of(edit self, project: Project, ids: [Id]) -> List<Referent> {
  var found = Set<Referent>()
  for id in ids {
    if not @referents.has(id) {
      @referents[id] = []  // This is what it has if imports go round in a circle.
      referents = @work_out(project, id)
      @referents[id] = referents
    }

    found.extend(@referents[id])
  }

  found.keys()
}

fn Namespaces.work_out(edit self, project: Project, id: Id) -> List<Referent> {
  binding = copy @bindings[id]
  file = binding.node.place.file
  match binding.source {
    :definition if binding.node.kind is :class_def => [:class(id)]
    :definition | :nothing => []
    :module(dotted) => [:other(file, dotted)]
    :member(module, name) => @member(project, :other(file, module), name)
    :value(value) => @evaluate(project, value, id)
  }
}

// Returns the bindings that may have given a name its value, by the time that `user` is made.
fn Namespaces.visible_from(self, project: Project, user: Id, name: Str) -> List<Id> {
  var inner = user, before = user
  while @bindings[inner].outer is some(scope) {
    found = @in_scope(project, scope, name, before)
    if not found.is_empty() { return found }
    if @node(scope).is_function() { before = @bindings.size }  // It's called later.
    inner = scope
  }

  []
}

// The same within one scope, and the files that it imports `*` from.
fn Namespaces.in_scope(self, project: Project, scope: Id, name: Str, before: Id) -> List<Id> {
  var found = List<Id>(), pending: List<(Id, Id)> = [(scope, before)], seen = Set.of([scope])
  while pending.pop() is some((next, end)) {
    own = @named(next, name).filter(id => id < end)
    start = own.last_where(id => @bindings[id].is_sure) else next
    found.extend(own.filter(id => id >= start))
    for source in @starred(project, next, start, end) {
      if @is_exported(source, name) and seen.add(source) { pending.push((source, @bindings.size)) }
    }
  }

  found
}

// Returns the files that a scope imports `*` from, between two of its bindings.
fn Namespaces.starred(self, project: Project, scope: Id, start: Id, end: Id) -> List<Id> {
  @named(scope, "*").filter(id => start < id < end).filter_map(id => {
    project.resolve(@node(id).place.file, @node(id).text).map(file => @files[file])
  })
}

fn Namespaces.is_exported(self, file: Id, name: Str) -> Bool {
  @exports.get(file)?.has(name) else (not name.starts_with("_"))
}

// Whether a class's own body gives it this member.
pub fn Namespaces.has_member(self, class: Id, name: Str) -> Bool {
  not @named(class, name).is_empty()
}

// Returns the last statement that binds each name in a class's own body.
pub fn Namespaces.members_of(self, class: Id) -> List<(Text, Node)> {
  @scopes.get(class)?.map((name, ids) => (copy name, @node(ids[ids.size - 1]))) else []
}

// Returns each class that a file may have under some name, at some time, along with that name.
pub fn Namespaces.classes_met_by(edit self, project: Project, file: Size) -> List<(Text, Id)> {
  var found = List<(Text, Id)>(), pending: List<Id> = [@files[file]], seen = Set.of(pending)
  while pending.pop() is some(scope) {
    for name, ids in copy @scopes.get(scope) else Map() {
      for referent in @referents_of(project, ids) {
        if referent is :class(class) { found.push((name, class)) }
      }
    }

    for source in @starred(project, scope, scope, @bindings.size) {
      if seen.add(source) { pending.push(source) }
    }
  }

  found
}

// Whether a name may stand for a class, once a file has been loaded.
pub fn Namespaces.keeps(edit self, project: Project, file: Size, name: Str, class: Id) -> Bool {
  @member_of(project, @files[file], name).has(:class(class))
}

fn Namespaces.member_of(edit self, project: Project, scope: Id, name: Str) -> List<Referent> {
  @referents_of(project, @in_scope(project, scope, name, @bindings.size))
}
