// Follows a mock that the test reaches through something real, as in `service.repo.find(1)`.
//
// Real code decides what such a path leads to, so an answer is only sure to be a mock's while the
// test's own script for that very path is fresh. A spy, which is a mock that wraps something real,
// is real itself, and is scripted by its paths too.
part of tracer

// An object, and the attributes that lead on from it, as in ".repo.find". For a module or something
// in one, it's all_modules and the full name.
type Path = Slot

fn Tracer.path_of(self, id: Id) -> Path {
  thing = @things[id]
  if thing.shape is :imported(dotted) {
    (all_modules, dotted)
  } else {
    thing.identity.path else (id, "")
  }
}

fn Tracer.path_to(self, owner: Id, name: Str) -> Path {
  (root, dotted) = @path_of(owner)
  (root, "{dotted}.{name}")
}

// Returns the slot for the stand-in that the test takes to be at the end of a path.
fn script_slot(path: Path) -> Slot { (path.0, Hidden.script.slot_for(path.1)) }

// Follows an attribute of something whose members aren't known.
fn Tracer.unseen_attribute(edit self, node: Node, owner: Id, name: Str, use: Use) -> Id {
  thing = copy @things[owner]
  path = @path_to(owner, name)
  is_scripted = known.is_script(name) and @script_at(@path_of(owner)) is not none
  if is_scripted and use is not :path { return @make_opaque(repeated(node)) }

  // On the way along a path, it's what is done at its end that counts as running real code.
  is_on_the_way = use is :path and node.role is :callee | :subject and not names.is_class(name)
  id = if is_on_the_way
      and thing.shape is :opaque
      and thing.trace.is_own()
      and thing.nature is not :proxy {
    member = Thing {
      shape: :opaque,
      node,
      trace: thing.trace,
      holds: @suppressors_in([owner]),
      may_check: thing.may_check,
    }

    @read_real(member, ".{name}", [owner])
  } else {
    if not @has_own_entries(path) { @note_use(owner) }
    @derive(node, [owner], ".{name}")
  }

  @things[id].edit_value(member => member.identity.path = path)
  id
}

// Notes that a real object may keep these values, if any is a mock or has been given one.
fn Tracer.give(edit self, owner: Path, values: [Id]) {
  for id in @parts_of(values, enters_mocks: false) {
    if @is_mock(id) or (not @escapes.given.is_empty() and @escapes.given.has(@path_of(id))) {
      @escapes.given.get_or_insert(owner, Set()).add(id)
    }
  }
}

fn Tracer.is_mock(self, id: Id) -> Bool { @things[id].shape is :mock or @things[id].nature is :spy }

// Notes that a new thing has whatever mocks an earlier one has.
fn Tracer.share_gifts(edit self, earlier: Id, id: Id) {
  if not @escapes.given.is_empty() and copy @escapes.given.get(@path_of(earlier)) is some(gifts) {
    @give((id, ""), gifts.keys())
  }
}

// The arguments of a real call may go into its result, and into the object whose method it is.
fn Tracer.give_arguments(edit self, callee: Id, call: Call, result: Id) {
  @give((result, ""), call.arguments())
  if names.is_class(call.node.last_name()) { @share_gifts(callee, result) }
  (root, dotted) = @path_of(callee)
  (owner, some(name)) = dotted.cut_last('.') else return
  is_method = root != all_modules or (owner.has('.') and not names.is_class(name))
  if is_method { @give((root, owner), call.arguments()) }
}

// Returns the mocks that were given to objects along a path, each with the rest of the path from an
// attribute that may hold it.
fn Tracer.mocks_behind(self, path: Path) -> List<Path> {
  if @escapes.given.is_empty() { return [] }
  steps = path.1.split('.').list()
  var found = List<Path>(), holders = Set<Path>()
  for at in 2..steps.size {
    holders.add((path.0, steps[..at - 1].join(".")))
    for holder in holders.keys() {
      for gift in @escapes.given.get(holder)?.keys() else [] {
        holders.add(@path_of(gift))
        if @is_mock(gift) { found.push((gift, ".{steps[at..].join(".")}")) }
      }
    }
  }

  found
}

// Returns the method at a path from a mock, if it's scripted.
fn Tracer.scripted_method(self, path: Path) -> Id? {
  if @things[path.0].nature is :spy { return @script_at(path) }
  var method = path.0
  for step in path.1[1..].split('.') { method = try @get(method, step) }
  is_scripted = if @things[method].shape is :mock {
    @get(method, "return_value") is not none or @side_effect(method) is not none
  } else {
    @is_stand_in(method) or @things[method].nature is :proxy
  }

  if is_scripted { method } else { none }
}

// Returns the stand-in that the test has scripted for a path. Clearing a side effect scripts
// nothing.
fn Tracer.script_at(self, path: Path) -> Id? {
  (root, name) = script_slot(path)
  id = try @get(root, name)
  is_cleared = @get(id, "side_effect") is not none and @side_effect(id) is none
  if is_cleared and @get(id, "return_value") is none { none } else { id }
}

// Whether a path is still sure to lead to that. Real code is trusted not to script a spy again.
fn Tracer.is_script_current(self, path: Path) -> Bool {
  slot = script_slot(path)
  if @things[path.0].nature is :spy {
    @is_set_every_way(slot)
  } else {
    @is_fresh(slot) == some(true)
  }
}

// Follows an assignment such as `s.repo.find.return_value = 7`. Returns whether it's sure to do
// nothing but script a mock.
fn Tracer.script_path(edit self, node: Node, path: Path, value: Id) -> Bool {
  steps = path.1.split('.').list()
  at = steps.find_where(known.is_script) else return false
  is_spy = @things[path.0].nature is :spy
  if at < 2 and not is_spy { return false }

  var owner = @mock_for(node, (path.0, steps[..at].join(".")))
  for step in steps[at..steps.size - 1] { owner = @attribute(node, owner, step, :path) }
  @set_attribute(node, owner, steps[steps.size - 1], value)

  // A real function takes such an attribute too, and ignores it. An object's method doesn't.
  is_spy or (path.0 != all_modules and (at > 2 or @escapes.given.has((path.0, ""))))
}

// Returns a mock that takes the script for a path.
fn Tracer.mock_for(edit self, node: Node, path: Path) -> Id {
  earlier = @script_at(path)
  if earlier is some(id) and @things[id].shape is :mock and @is_script_current(path) { return id }
  mock = @make_mock(node)
  if earlier is some(id) and (@things[id].shape is not :mock or @side_effect(id) is not none) {
    @script_unseen(mock, node, [id])
  }

  @stand_ins.planted.push(mock)
  @plant_script(path, mock)
  mock
}

// The path may lead to a spy, whose own script is then in doubt.
fn Tracer.plant_script(edit self, path: Path, stand_in: Id) {
  @plant(script_slot(path), stand_in)
  for inner in @mocks_behind(path) {
    if @things[inner.0].nature is not :spy { continue }
    @set(inner.0, script_slot(inner).1, stand_in)
    @doubt_scripts(inner)
  }
}

// Notes that the test has replaced an attribute. stand_in_at follows those of a real object itself.
fn Tracer.replace_on_path(edit self, path: Path, value: Id) {
  @doubt_scripts(path)
  is_deep = path.0 != all_modules and path.1.count(".") > 1
  if @is_stand_in(value) and (is_deep or @things[path.0].nature is :spy) {
    @plant_script(path, value)
  }
}

// Notes that the scripts at a path, and beyond it, may be gone.
fn Tracer.doubt_scripts(edit self, path: Path) {
  (root, name) = script_slot(path)
  @stand_ins.written_at.retain(
    (slot, _) => slot.0 != root or not "{slot.1}.".starts_with("{name}.")
  )
}

// Follows options such as `**{"find.return_value": 7}`.
fn Tracer.configure_path(edit self, path: Path, call: Call) {
  for key, value in call.named {
    target: Path = (path.0, "{path.1}.{key}")
    if key != "wraps" and not spec_options.has(key) and not @script_path(call.node, target, value) {
      @replace_on_path(target, value)
    }
  }

  if not call.spread.is_empty() { @doubt_scripts(path) }
}

// Calls something real or unknown, which may turn out to be a scripted mock.
fn Tracer.call_on_path(edit self, callee: Id, call: Call) -> Id {
  path = @path_of(callee)
  own = @script_at(path)
  behind = @mocks_behind(path).filter_map(inner => @scripted_method(inner))
  if own is some(stand_in)
      and @is_script_current(path)
      and @trace_if_called(behind, call.node).origin is not :real {
    return @call(stand_in, call)
  }

  if own is some(stand_in) {
    return @call_possible_mock(callee, behind + [stand_in], call)
  }

  if not behind.is_empty() { return @call_possible_mock(callee, behind, call) }

  result = @call_unseen(callee, call)
  match path.1.cut_last('.') {
    (owner, some("configure_mock")) => {
      @stand_ins.may_be_rescripted = true
      @configure_path((path.0, owner), call)
    }
    (owner, some("reset_mock")) if not call.arguments().is_empty() =>
      @doubt_scripts((path.0, owner))
    else => {}
  }

  result
}

// Calls what's either one of these stand-ins, or real code such as a wrapper around one.
fn Tracer.call_possible_mock(edit self, callee: Id, stand_ins: [Id], call: Call) -> Id {
  answer = repeated(call.node)
  before = @blocks.guards.map(guard => guard.activity)
  _ = @call_unseen(callee, call)

  // What it raises may be scripted too.
  if stand_ins.any(id => @things[id].shape is not :mock or @side_effect(id) is not none) {
    for at, edit guard in @blocks.guards { guard.activity = answer.or(before[at] else answer) }
  }

  @make_read_back(answer, stand_ins.filter_map(id => @get(id, "return_value")).last())
}
