// Follows `patch` and the other ways of putting a stand-in where real code will find it.
part of tracer

// What `patch(...)` returns.
data Patcher {
  slot: Slot?,       // It's none if the target couldn't be traced.
  replacement: Id?,  // It's none if the patch makes a mock.
  options: Call,
}

// Returns the slot for an attribute of something real. A module's is kept under its full name.
fn Tracer.slot_on(self, owner: Id, name: Str) -> Slot {
  if @things[owner].shape is :imported(dotted) {
    (all_modules, "{dotted}.{name}")
  } else {
    (owner, name)
  }
}

// It's the first thing that Tracer.new makes.
const all_modules: Id = 0

// Follows the arguments of `patch`, `patch.object` or `monkeypatch.setattr`.
fn Tracer.make_patcher(self, call: Call) -> Patcher {
  var options = call
  replacement = options.named.swap_remove("new") else options.named.swap_remove("value")
  match call.positional[..] {
    [target, ..] if @things[target].shape is :literal(:text(dotted)) => Patcher {
      slot: if dotted.has('.') { some((all_modules, copy dotted)) } else { none },
      replacement: call.positional.get(1) else replacement,
      options,
    }
    [owner, attribute, ..] if call.node.last_name() != "patch" => {
      slot = if @things[attribute].shape is :literal(:text(name)) {
        some(@slot_on(owner, name))
      } else {
        none
      }

      Patcher { slot, replacement: call.positional.get(2) else replacement, options }
    }
    else => Patcher { slot: none, replacement: call.positional.get(1) else replacement, options }
  }
}

// Puts a patch in place, and returns its stand-in.
fn Tracer.start_patch(edit self, patcher: Patcher) -> Id {
  node = patcher.options.node
  value = patcher.replacement else @make_stand_in(patcher.options)
  @planted.push(value)
  (owner, name) = patcher.slot else return value
  if @things[owner].shape is :mock | :instance {
    @set_attribute(node, owner, name, value)
  } else {
    if owner != all_modules { @change(node, owner, []) }
    @plant((owner, name), value)
    @patched.add((owner, name))
  }

  value
}

// Returns what a patch makes when it isn't given a replacement.
fn Tracer.make_stand_in(edit self, options: Call) -> Id {
  var call = Call { ..options, use: :value, positional: [] }
  maker = call.named.swap_remove("new_callable")
    else return @call_mock_class(@make_opaque(real(call.node)), call)
  @call(maker, call)
}

fn Tracer.plant(edit self, slot: Slot, value: Id) {
  @recent = Recent {}
  @set(slot.0, slot.1, value)
  @written_at[slot] = @activity
}

fn Tracer.stop_patch(edit self, patcher: Patcher) {
  slot = patcher.slot else return
  @recent = Recent {}
  _ = @patched.swap_remove(slot)
  _ = @written_at.swap_remove(slot)
  if @things[slot.0].shape is :mock | :instance {
    @set(slot.0, slot.1, @make_opaque(unknown(patcher.options.node)))
  }
}

// Follows an assignment to an attribute of something real. A stand-in is remembered.
fn Tracer.set_on_real(edit self, node: Node, owner: Id, name: Str, value: Id) {
  @change(node, owner, [value])

  // The class may be a test's, whose members are followed.
  if copy @things[owner].shape is :class(class)
      and @find_member(@lineage(owner), name) is some(member) {
    @set(class.scope, name, @choose(node, unknown(node), [member, value]))
  }

  slot = @slot_on(owner, name)
  _ = @patched.swap_remove(slot)
  if @is_stand_in(value) { @plant(slot, value) } else { _ = @written_at.swap_remove(slot) }
}

fn Tracer.is_stand_in(self, id: Id) -> Bool {
  @things[id].shape is :mock or (@things[id].shape is :function(function) and function.is_in_test)
}

// Returns the stand-in that the test has put in an attribute of something real, if the attribute
// can't be a real result.
fn Tracer.stand_in_at(self, owner: Id, name: Str, use: Use) -> Id? {
  if @written_at.is_empty() { return none }
  slot = @slot_on(owner, name)
  value = @get(slot.0, slot.1) else {
    inherited = try @stand_in_at(try @made_by.get(owner), name, use)
    return if @things[inherited].shape is :mock and use is :path { inherited } else { none }
  }

  is_fresh = @written_at.get(slot) == some(@activity)
  is_called = use is :path and @is_stand_in(value)

  // An assignment may run a setter, and real code may assign again. It won't undo a patch.
  is_sure = if @patched.has(slot) { is_fresh or is_called } else { is_fresh and is_called }
  if is_sure { value } else { none }
}

// Real code is about to run, and can find whatever has been patched in.
fn Tracer.expose_patches(edit self, by: Trace) {
  if @planted.is_empty() { return }
  planted = if by.origin is :real { replace(edit @planted, []) } else { copy @planted }
  _ = @hand_over(by.source, planted, by)
}

fn Tracer.call_patcher_method(edit self, patcher: Patcher, name: Str, node: Node) -> Id {
  if name is "start" | "__enter__" { return @start_patch(patcher) }
  @stop_patch(patcher)
  @make(:literal(:nothing), node)
}

// Starts the patches that decorate a function, and adds their mocks to its call.
fn Tracer.start_decorating_patches(edit self, decorators: [Decorator], edit call: Call) {
  for decorator in decorators {
    some(:patch(patcher)) = decorator.mark else continue
    value = @start_patch(patcher)
    if patcher.replacement is none { call.positional.push(value) }
  }
}

fn Tracer.stop_decorating_patches(edit self, decorators: [Decorator]) {
  for decorator in decorators {
    if decorator.mark is some(:patch(patcher)) { @stop_patch(patcher) }
  }
}
