// Notices when a test reads back a step of its own, such as a setting that it has just made.
//
// That only ever makes a check uncertain, so it's enough to go by the plain ways of running real
// code. Reading a module's variable or comparing two values isn't one of them.
part of tracer

// What the test has done since real code last ran.
data OwnSteps { entries: Entries = Map(), reset: Set<Id> = Set() }

// What's been put into each dict under each key. The key is none if it may be any.
type Entries = Map<(Path, Text?), Id?>

fn Tracer.note_run(edit self, by: Trace) {
  if by.is_own() { @real_code.own_steps = OwnSteps {} }
}

// Using a real object's attributes or items may run its code.
fn Tracer.note_use(edit self, object: Id) {
  if @things[object].shape is :opaque and not @has_own_entries(@path_of(object)) {
    @note_run(copy @things[object].trace)
  }
}

// Whether a call is one of those that pytest and mock give a test for its own steps.
fn Tracer.is_own_step(self, callee: Id, call: Call) -> Bool {
  is_tool = @things[callee].shape is :imported(dotted)
    and (dotted.starts_with("pytest.") or dotted.starts_with("unittest.mock."))
  is_tool
    or @is_monkeypatch_method(callee)
    or call.positional.any(id => @things[id].shape is :patcher(_))
}

// Whether it's a method of what `monkeypatch.context()` or `pytest.MonkeyPatch()` gave.
fn Tracer.is_monkeypatch_method(self, callee: Id) -> Bool {
  @things[callee].identity.path is some((root, _)) and is_monkeypatch(@things[root].trace.source)
}

fn is_monkeypatch(source: Node) -> Bool {
  source.dotted_name().lower_ascii().contains("monkeypatch")
}

fn Tracer.key_of(self, key: Id) -> Text? {
  if @things[key].shape is :literal(literal) { literal_key(literal) } else { none }
}

const environment: Path = (all_modules, "os.environ")

// Follows `monkeypatch.setenv` and `monkeypatch.setitem`.
fn Tracer.set_entry(edit self, callee: Id, call: Call) -> Id {
  is_env = call.node.last_name() == "setenv"
  dict = if is_env { some(environment) } else { call.argument(0, "dic").map(id => @path_of(id)) }
  at = if is_env { 0 } else { 1 }
  if dict is some(path) and call.argument(at, "name") is some(key) {
    @real_code.own_steps.entries[(path, @key_of(key))] = call.argument(at + 1, "value")
  }

  @call_unseen(callee, call)
}

// Follows the arguments of `patch.dict`, which gives the dict itself.
fn Tracer.make_dict_patcher(edit self, callee: Id, call: Call) -> Patcher {
  _ = @call_unseen(callee, call)
  var dict = call.argument(0, "in_dict") else @make_opaque(unknown(call.node))
  if copy @things[dict].shape is :literal(:text(dotted)) {
    dict = @add(@imported(call.node, dotted))
  }

  var values = call.named, is_any_key = not call.spread.is_empty()
  values.retain((name, _) => name is not "in_dict" | "values" | "clear")
  if call.argument(2, "clear") is some(id) and @truth(id) != some(false) { is_any_key = true }
  if call.argument(1, "values") is some(id) {
    listed = @entries_of(id)
    if listed is none { is_any_key = true }
    for name, value in listed else Map() { values[name] = value }
  }

  var entries = Entries()
  for name, value in values {
    entries[(@path_of(dict), some(literal_key(:text(name))))] = value
  }

  if is_any_key { entries[(@path_of(dict), none)] = none }
  Patcher { replacement: dict, options: call, entries }
}

fn Tracer.put_entries(edit self, patcher: Patcher) {
  for entry, value in patcher.entries { @real_code.own_steps.entries[entry] = value }
}

fn Tracer.has_own_entries(self, dict: Path) -> Bool {
  @real_code.own_steps.entries.any((entry, _) => entry.0 == dict)
}

// Returns what's under a key, if the test may have just put it there.
fn Tracer.own_entry(edit self, node: Node, dict: Path, key: Id) -> Id? {
  if not @may_be_own_entry(dict, key) { return none }
  value = @real_code.own_steps.entries.get((dict, @key_of(key))) else none
  is_real = value is some(id) and @trace_of(id).is_own()
  @make_read_back(if is_real { real(node) } else { read_back(node) }, value)
}

fn Tracer.may_be_own_entry(self, dict: Path, key: Id) -> Bool {
  wanted = @key_of(key)
  @real_code.own_steps.entries.any(
    (entry, _) => entry.0 == dict and (wanted is none or entry.1 is none or entry.1 == wanted)
  )
}

// `put` is what the test put where this was read from, if that's known.
fn Tracer.make_read_back(edit self, trace: Trace, put: Id?) -> Id {
  original = if put is some(id) and @trace_of(id).origin is :real { put } else { none }
  likeness = original.map(id => @things[id].identity.likeness else id)
  @add(Thing {
    shape: :opaque,
    node: trace.source,
    trace,
    identity: Identity { original, likeness },
  })
}

// Whether one value was read from where the test put the other, or one that's written the same.
fn Tracer.is_read_back(self, one: Id, other: Id) -> Bool {
  [(one, other), (other, one)].any(((read, given)) => {
    @things[read].identity.original is some(id)
      and is_written_alike(@things[id].node, @things[given].node)
  })
}

// Follows a call that only reads a dict, if the test has just put something into it.
fn Tracer.read_entries(edit self, callee: Id, call: Call) -> Id? {
  if @real_code.own_steps.entries.is_empty() { return none }
  (root, dotted) = @path_of(callee)
  (dict, method): (Path, Text) = match (@things[callee].shape, call.positional[..]) {
    (:imported("os.getenv"), _) => (environment, "get")
    (:imported("builtins.dict"), [source]) => (@path_of(source), "copy")
    (:member(owner, name), _) => (@path_of(owner), name)
    else => ((root, dotted.cut_last('.').0), names.last_part(dotted))
  }

  if not @has_own_entries(dict) { return none }
  if method is "copy" | "items" | "keys" | "values" {
    return @add(Thing {
      shape: :opaque,
      node: call.node,
      trace: real(call.node),
      identity: Identity { path: dict },
    })
  }

  if method is not "get" | "pop" | "setdefault" { return none }
  @own_entry(call.node, dict, try call.argument(0, "key"))
}

// Whether a comparison looks into a dict for what the test has just put there.
fn Tracer.compares_own_entries(self, operator: Str, left: Id, right: Id) -> Bool {
  if @real_code.own_steps.entries.is_empty() { return false }
  if operator is "In" | "NotIn" { return @may_be_own_entry(@path_of(right), left) }
  operator == "Eq" and [left, right].any(id => @has_own_entries(@path_of(id)))
}

fn Tracer.note_reset(edit self, node: Node, mock: Id) {
  for id in @parts_of([mock], enters_mocks: true) {
    if @things[id].shape is not :mock { continue }
    @real_code.own_steps.reset.add(id)
    @set(id, Hidden.reset.slot, @make(:scalar, node))
  }
}

// Returns the reset that has just cleared a mock's calls, unless real code decided on it.
fn Tracer.own_reset(self, mock: Id) -> Trace? {
  if not @real_code.own_steps.reset.has(mock) { return none }
  reset = try @get(mock, Hidden.reset.slot)
  if @trace_of(reset).is_fixed() { read_back(@things[reset].node) } else { none }
}
