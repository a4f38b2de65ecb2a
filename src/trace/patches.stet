// Follows `patch` and the other ways of putting a stand-in where real code will find it.
part of tracer

// What `patch(...)` returns.
data Patcher {
  slot: Slot? = none,      // It's none if the target couldn't be traced.
  names: List<Text> = [],  // The last part of each name that it seems to patch.
  replacement: Id?,        // It's none if the patch makes a mock.
  options: Call,
  entries: Entries = Map(),  // What it puts into a dict.
}

// Returns the slot for an attribute of something real. A module's is kept under its full name.
fn Tracer.slot_on(self, owner: Id, name: Str) -> Slot {
  if @things[owner].shape is :imported(dotted) {
    (all_modules, "{dotted}.{name}")
  } else {
    (owner, name)
  }
}

// It's the first thing that Tracer.new makes.
const all_modules: Id = 0

// Follows the arguments of `patch`, `patch.object` or `monkeypatch.setattr`.
fn Tracer.make_patcher(self, call: Call) -> Patcher {
  var options = call
  replacement = options.named.swap_remove("new") else options.named.swap_remove("value")
  target = call.argument(0, "target") else return Patcher { replacement, options }
  _ = options.named.swap_remove("target")
  is_text = @things[target].shape is :literal(:text(_)) | :scalar
  attribute = call.positional.get(1) else options.named.swap_remove("attribute")
  if attribute is some(key) and not is_text and call.node.last_name() != "patch" {
    texts = @texts_in([key])
    return Patcher {
      slot: texts.first().map(name => @slot_on(target, name)),
      names: texts,
      replacement: call.positional.get(2) else replacement,
      options,
    }
  }

  Patcher {
    slot: @slot_named(target, call.node.place.file),
    names: last_text(@things[target].node).map(text => copy names.last_part(text)),
    replacement: call.positional.get(1) else replacement,
    options,
  }
}

// A file's own variables aren't kept under their full names, so they have no such slot.
fn Tracer.slot_named(self, target: Id, file: Size) -> Slot? {
  :literal(:text(dotted)) = @things[target].shape else return none
  (module, some(_)) = dotted.cut_last('.') else return none
  if @project.resolve(file, module) == some(file) { none } else { (all_modules, copy dotted) }
}

// Returns the last string that's written in an expression, if there's any.
fn last_text(expression: Node) -> List<Text> {
  var texts = List<Text>()
  syntax.walk(expression, node => {
    if node.kind is :text_literal { texts = [node.text] }
    true
  })

  texts
}

// Follows the arguments of `patch.multiple`, which gives a dict of its stand-ins.
fn Tracer.make_multiple_patcher(edit self, call: Call) -> Patcher {
  node = call.node
  stand_ins = Thing { shape: :container, node, trace: unknown(node), holds: call.named.values() }
  Patcher { names: call.named.keys(), replacement: @add(stand_ins), options: call }
}

// Returns what's read from a name that a patch may have replaced, in a place that wasn't traced.
fn Tracer.maybe_stand_in(edit self, node: Node, name: Str) -> Id? {
  if @stand_ins.maybe_patched.has(name) { @make_opaque(scripted(node).blurred(node)) } else { none }
}

// Puts a patch in place, and returns its stand-in.
fn Tracer.start_patch(edit self, patcher: Patcher) -> Id {
  node = patcher.options.node
  value = patcher.replacement else @make_stand_in(patcher.options)
  @adopt_lambda(@unwrapped(value), node)
  @stand_ins.planted.push(value)
  @put_entries(patcher)
  if patcher.slot is none { @stand_ins.maybe_patched.extend(patcher.names) }
  (owner, name) = patcher.slot else return value
  if @things[owner].shape is :mock | :instance {
    @set_attribute(node, owner, name, value)
  } else {
    if owner != all_modules { @change(node, owner, []) }
    @plant((owner, name), value)
    @stand_ins.patched.add((owner, name))
    if owner != all_modules { @replace_on_path(@path_to(owner, name), value) }
  }

  value
}

// Returns what a patch makes when it isn't given a replacement.
fn Tracer.make_stand_in(edit self, options: Call) -> Id {
  var call = Call { ..options, use: :value, positional: [] }
  maker = call.named.swap_remove("new_callable")
    else return @call_mock_class(@make_opaque(real(call.node)), call)
  @call(maker, call)
}

fn Tracer.plant(edit self, slot: Slot, value: Id) {
  @recent = Recent {}
  @set(slot.0, slot.1, value)
  @note_write(copy @things[value].node, slot)
}

fn Tracer.stop_patch(edit self, patcher: Patcher) {
  @real_code.own_steps.entries.retain((entry, _) => not patcher.entries.has(entry))
  slot = patcher.slot else return
  @recent = Recent {}
  _ = @stand_ins.patched.swap_remove(slot)
  _ = @stand_ins.written_at.swap_remove(slot)
  @forget_script(slot)
  if @things[slot.0].shape is :mock | :instance {
    @set(slot.0, slot.1, @make_opaque(unknown(patcher.options.node)))
  }
}

fn Tracer.stop_all_patches(edit self) {
  for slot in replace(edit @stand_ins.patched, Set()) { @forget_script(slot) }
  @stand_ins.written_at.clear()
  @real_code.own_steps.entries.clear()
}

fn Tracer.forget_script(edit self, attribute: Slot) {
  _ = @state.slots.swap_remove(script_slot(@path_to(attribute.0, attribute.1)))
}

// Follows an assignment to an attribute of something real. A stand-in is remembered.
fn Tracer.set_on_real(edit self, node: Node, owner: Id, name: Str, value: Id) {
  path = @path_to(owner, name)
  if @script_path(node, path, value) { return }
  @note_use(owner)
  @change(node, owner, [value])
  @give(@path_of(owner), [value])
  @replace_on_path(path, value)

  // The class may be a test's, whose members are followed.
  if copy @things[owner].shape is :class(class)
      and @find_member(@lineage(owner), name) is some(member) {
    @set(class.scope, name, @choose(node, unknown(node), [member, value]))
  }

  slot = @slot_on(owner, name)
  _ = @stand_ins.patched.swap_remove(slot)
  if @is_stand_in(value) {
    @plant(slot, value)
  } else {
    _ = @stand_ins.written_at.swap_remove(slot)
  }
}

fn Tracer.is_stand_in(self, id: Id) -> Bool {
  match @things[@unwrapped(id)].shape {
    :function(function) => function.is_in_test
    :method(_, _) => true
    else => @is_mock(id)
  }
}

// Returns the stand-in that the test has put in an attribute of something real, if the attribute
// can't be a real result.
fn Tracer.stand_in_at(self, owner: Id, name: Str, use: Use) -> Id? {
  slot = @slot_on(owner, name)
  value = try @get(slot.0, slot.1)
  is_fresh = @is_fresh(slot) == some(true)
  is_called = use is :path and @is_stand_in(value)

  // An assignment may run a setter, and real code may assign again. It won't undo a patch.
  is_sure = if @stand_ins.patched.has(slot) {
    is_fresh or is_called
  } else {
    is_fresh and is_called
  }

  if is_sure { value } else { none }
}

// Returns the stand-in that a patch has put under this full name.
fn Tracer.patched_at(self, dotted: Str) -> Id? {
  if @stand_ins.patched.has((all_modules, copy dotted)) { @get(all_modules, dotted) } else { none }
}

// Real code is about to run, and can find whatever has been patched in.
fn Tracer.expose_patches(edit self, by: Trace) {
  if @stand_ins.planted.is_empty() { return }
  planted = if by.origin is :real and @state.obstacles.is_empty() {
    replace(edit @stand_ins.planted, [])
  } else {
    copy @stand_ins.planted
  }

  _ = @hand_over(by.source, planted, by)
}

fn Tracer.call_patcher_method(edit self, patcher: Patcher, name: Str, node: Node) -> Id {
  if name is "start" | "__enter__" { return @start_patch(patcher) }
  @stop_patch(patcher)
  @make(:literal(:nothing), node)
}

// Starts the patches that decorate a function, and adds their mocks to its call.
fn Tracer.start_decorating_patches(edit self, decorators: [Decorator], edit call: Call) {
  for decorator in decorators {
    some(:patch(patcher)) = decorator.mark else continue
    value = @start_patch(patcher)
    if patcher.replacement is none { call.positional.push(value) }
  }
}

fn Tracer.stop_decorating_patches(edit self, decorators: [Decorator]) {
  for decorator in decorators {
    if decorator.mark is some(:patch(patcher)) { @stop_patch(patcher) }
  }
}
