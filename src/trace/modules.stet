// Follows imports. A module that supports the tests is loaded, and any other is real code.
part of tracer

// Follows the top level of a file, unless that's been done, and returns its scope.
fn Tracer.load(edit self, file: Size) -> Id {
  if @modules.scopes.get(file) is some(scope) { return scope }
  root = copy @project.files[file].tree.root
  scope = @make(:scope(none), root)
  @modules.scopes[file] = scope
  var loader = @start_loading(scope)
  loader.run_block(root.children)
  failure = if loader.is_live { loader.state.obstacles.last() } else { some(loader.stop_reason) }
  if copy failure is some(reason) { loader.modules.failures[file] = reason }
  loader.settle(root)
  @end_loading(loader)
  scope
}

// Loads a file for its fixtures, and any that it takes more of them from by `import *`.
fn Tracer.add_fixture_module(edit self, edit holders: List<Holder>, file: Size, imports: [Id]) {
  scope = @load(file)
  if holders.any(holder => holder.scope == scope) { return }
  holders.push(Holder { scope, imports: copy imports })
  starred = copy @modules.stars.get(file) else []
  for module in reverse starred {
    source = @support_file(file, module) else continue
    own = [Hidden.star.slot_for(module)].filter_map(name => @version_of(scope, name))
    @add_fixture_module(edit holders, source, imports + own)
  }
}

fn Tracer.settle(edit self, root: Node) {
  @read_tables()
  @share(@stack.frame.scope)
  syntax.walk(root, node => {
    if node.kind is :global_names {
      for name in node.text.words() {
        @escapes.volatile[(@stack.frame.scope, name)] = unknown(node)
      }
    }

    true
  })

  loaded = replace(edit @state.slots, Slots())
  @modules.slots.edit_value(settled => {
    for slot, id in loaded { settled[slot] = id }
  })

  versions = replace(edit @state.versions, Slots())
  @modules.versions.edit_value(settled => {
    for slot, id in versions { settled[slot] = id }
  })
}

fn Tracer.run_import(edit self, node: Node) {
  modules = if node.kind is :import_from {
    [node.text]
  } else {
    node.children.map(alias => syntax.alias_names(alias).0)
  }

  // A file's own imports are taken to write nothing that its tests go on to read.
  is_own = not @stack.calls.is_empty() and modules.any(module => standard.access(module) is none)
  by = if is_own { real(node) } else { from_library(node) }
  @act(by)
  @note_run(by)
  for alias in node.children {
    (name, given) = syntax.alias_names(alias)
    if name == "*" {
      @modules.stars.get_or_insert(node.place.file, []).push(node.text)
      @note_version(@stack.frame.scope, Hidden.star.slot_for(node.text), @stack.frame.scope)
    } else if node.kind is :import_from {
      // Real code may have assigned to anything else that was patched in.
      value = if @patched_at("{node.text}.{name}") is some(id) and @is_stand_in(id) {
        some(id)
      } else {
        @loaded_member(alias, node.text, name)
      }

      @bind(given, value else @add(@imported_from(alias, node.text, name)))
    } else if given == name {
      top = name.cut('.').0
      @bind(top, @add(@imported(alias, top)))
    } else {
      @bind(given, @add(@imported(alias, name)))
    }
  }
}

// Returns the file that an import names, if it was read and supports the tests.
fn Tracer.support_file(self, importer: Size, module: Str) -> Size? {
  file = try @project.resolve(importer, module)
  is_support = file == @file or @project.files[file].is_support or names.is_support_module(module)
  if is_support { file } else { none }
}

// Returns something from such a file.
fn Tracer.loaded_member(edit self, node: Node, module: Str, name: Str) -> Id? {
  value = try @get(@load(try @support_file(node.place.file, module)), name)

  // The module may be the code under test after all, and its constants what's being checked.
  is_constant = @is_scalar(value) or (@things[value].is_tuple() and @trace_of(value).is_fixed())
  if is_constant { @make_opaque(unknown(node)) } else { value }
}

// Returns something from a module that isn't followed.
fn Tracer.imported_from(self, node: Node, module: Str, name: Str) -> Thing {
  dotted = if module.ends_with(".") { module + name } else { "{module}.{name}" }
  var thing = @imported(node, dotted)
  if thing.trace.is_fixed() or @project.resolve(node.place.file, dotted) is not none {
    return thing
  }

  if names.is_support_module(module) {
    thing.trace = unknown(node)
    thing.may_check = true
  } else if @project.resolve(node.place.file, module) is some(file) {
    if @project.has_asserting_function(file, name) { thing.may_check = true }
  } else if names.may_hold_helpers(module) {
    thing.may_check = true
  }

  thing
}

fn Tracer.imported(self, node: Node, name: Str) -> Thing {
  dotted = known.usual_name(name)
  meaning = known.meaning(dotted)
  is_shadowed =
    meaning is none | some(:plain(_)) and @project.shadows(node.place.file, dotted.cut('.').0)
  trace = if is_shadowed {
    real(node)
  } else if meaning is not none {
    constant(node)
  } else if standard.access(dotted) is not none {
    from_library(node)
  } else {
    real(node)
  }

  Thing {
    shape: :imported(dotted),
    node,
    trace,
    may_check: names.is_assertion(names.last_part(dotted)),
  }
}

// Looks up a name that nothing has assigned, so it's a builtin or comes from `import *`.
fn Tracer.look_up_unassigned(edit self, node: Node) -> Id {
  name = node.text
  if @patched_at("builtins.{name}") is some(value) { return value }

  modules = copy @modules.stars.get(node.place.file) else []
  own = modules.find_last_where(module => standard.access(module) is none)
  is_builtin =
    standard.access("builtins.{name}") is not none or known.meaning("builtins.{name}") is not none
  var may_be_standard = is_builtin
  for at, module in reverse modules {
    if @loaded_member(node, module, name) is some(value) { return value }
    if known.meaning("{module}.{name}") is some(meaning) {
      may_be_replaced = (meaning is :plain(_) or module == "re") and (own else at) > at
      if not may_be_replaced { return @add(@imported(node, "{module}.{name}")) }
      may_be_standard = true
    } else if standard.access(module) is not none and not known.has_all_names_of(module) {
      may_be_standard = true
    }
  }

  if modules.is_empty() or known.is_seldom_shadowed(name) or (is_builtin and own is none) {
    return @add(@imported(node, "builtins.{name}"))
  }

  last = modules.size - 1
  var thing = if own is some(at) and at < last {
    @imported(node, "{modules[at]}.{name}")
  } else {
    @imported_from(node, modules[last], name)
  }

  if may_be_standard and thing.trace.is_own() { thing.trace = from_library(node) }
  @add(thing)
}
