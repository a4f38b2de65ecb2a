// Python's constants, and what a condition on one comes to. An answer is none if it isn't sure.
import ./syntax { Node }
import ./views

pub type Value =
  | unknown
  | other(spelling: Text?)  // It can't change, but isn't worked out. A literal has its spelling.
  | nothing
  | flag(Bool)
  | integer(Int)
  | float(F64)
  | decimal(F64)  // A short Decimal with a fraction, by the float that's nearest to it.
  | text(Text)
  | bytes(Text)  // As Python writes them.
  | collection(Collection)

pub type Kind =
  | tuple
  | list
  | set
  | dict       // Each item is a tuple of a key and its value.
  | ordered    // Something else that gives its items in this order, such as a range.
  | unordered  // The same, in some order.
  | param      // What `pytest.param` makes.

pub data Collection {
  kind: Kind,
  items: List<Value>,
  is_shared: Bool = false,  // Code that isn't followed, such as another test, may have changed it.
}

pub fn collection(kind: Kind, take items: List<Value>) -> Value {
  :collection(Collection { kind, items })
}

// A key that's written twice would shift the items, so such a dict isn't worked out.
pub fn dict(keys: [Value], values: [Value]) -> Value {
  names = keys.filter_map(key => if key is :text(text) {
    some("'{text}")
  } else {
    key.number().map(number => "{number}")
  })

  if Set.of(names).size < names.size { return :unknown }
  collection(:dict, List.filled_by(keys.size, at => collection(:tuple, [keys[at], values[at]])))
}

// Each of a range's items is listed, so a longer one isn't worked out.
const max_range_size = 10_000

// Returns the result of a builtin, a dict's method or `pytest.param`, which only rearranges items.
pub fn view(name: Str, operands: [Value]) -> Value {
  if name == "param" { return collection(:param, copy operands) }
  items = rearranged(name, operands) else return :unknown
  is_ordered =
    name is not "frozenset" | "set" | "sorted" and operands.all(operand => operand.is_ordered())
  :collection(Collection {
    kind: if is_ordered { :ordered } else { :unordered },
    items,
    is_shared: operands.any(operand => operand.is_shared()),
  })
}

fn rearranged(name: Str, operands: [Value]) -> List<Value>? {
  match (name, operands) {
    ("range", [:integer(stop)]) => range(0, stop, 1)
    ("range", [:integer(start), :integer(stop)]) => range(start, stop, 1)
    ("range", [:integer(start), :integer(stop), :integer(step)]) => range(start, stop, step)
    ("zip", [_, ..]) => {
      columns = operands.filter_map(operand => operand.items())
      if columns.size < operands.size or not operands.all(operand => operand.is_ordered()) {
        return none
      }

      views.zipped(columns, cells => collection(:tuple, cells))
    }
    ("enumerate", [source, :integer(start)]) => viewed(name, source, start)
    (_, [source]) => viewed(name, source, 0)
    else => none
  }
}

// `start` is where `enumerate` counts from.
fn viewed(name: Str, source: Value, start: Int) -> List<Value>? {
  columns = try views.columns(
    name,
    try source.items(),
    () => source.values(),
    size => if source.is_ordered() {
      counted(start, size)
    } else {
      List.filled(size, Value.other(none))
    },
  )
  views.items(columns, cells => collection(:tuple, cells))
}

fn range(start: Int, stop: Int, step: Int) -> List<Value>? {
  var items = List<Value>(), next = start
  while if step < 0 { next > stop } else { next < stop } {
    if items.size == max_range_size { return none }
    items.push(:integer(next))
    next = try next.checked_add(step)
  }

  items
}

fn counted(start: Int, size: Size) -> List<Value>? {
  var numbers = List<Value>()
  for at in 0..size { numbers.push(:integer(try start.checked_add(at))) }
  numbers
}

// Returns the value of a node whose kind is one of the literals.
pub fn literal(node: Node) -> Value {
  match node.kind {
    :none_literal => :nothing
    :bool_literal => :flag(node.text == "True")
    :int_literal => :integer(node.text.to_int() else panic("python.py wrote it"))
    :text_literal => :text(node.text)
    _ if node.text.starts_with("b") => :bytes(node.text)
    _ if node.text.to_float() is some(number) => :float(number)
    else => :other(node.text)
  }
}

// Returns the value of an expression that's known to give something which can't change.
pub fn written_as(node: Node) -> Value {
  match (node.kind, node.children[..]) {
    (:int_literal | :other_literal, _) => literal(node)
    (:unary_op, [operand]) if node.text == "USub" => match written_as(operand) {
      :integer(number) if number != Int.min_value() => :integer(-number)
      :float(number) => :float(-number)
      :decimal(number) => :decimal(-number)
      else => :other(none)
    }
    (:binary_op, [left, right])
      if (written_as(left), written_as(right)) is (:integer(a), :integer(b)) =>
        calculated(node.text, a, b).map(number => Value.integer(number)) else :other(none)
    (:call, [_, given]) if node.last_name() == "Decimal" => if given.kind is :text_literal
        | :int_literal {
      decimal(given.text)
    } else {
      :other(none)
    }
    else => :other(none)
  }
}

fn calculated(operator: Str, a: Int, b: Int) -> Int? {
  match operator {
    "Add" => a.checked_add(b)
    "Sub" => a.checked_sub(b)
    "Mult" => a.checked_mul(b)
    "Pow" if 0 <= b < 64 => a.checked_pow(b)
    else => none
  }
}

// No two numbers of up to 15 digits have the same nearest float.
fn decimal(digits: Str) -> Value {
  is_plain = digits.size <= 15 and digits.bytes.all(byte => byte is '0'..='9' | '.' | '-')
  number = digits.to_float() else return :other(none)
  if not is_plain {
    :other(none)
  } else if number == number.floor() {
    :float(number)
  } else {
    :decimal(number)
  }
}

pub fn Value.truth(self) -> Bool? {
  match self {
    :unknown | :other(_) => none
    :nothing => false
    :flag(is_true) => is_true
    :integer(number) => number != 0
    :float(number) | :decimal(number) => number != 0.0
    :text(text) => not text.is_empty()
    :bytes(written) => written != "b''"
    :collection(given) if given.kind is :ordered | :unordered | :param => none
    :collection(given) => not given.items.is_empty()
  }
}

// Returns what a loop over it gives.
pub fn Value.items(self) -> List<Value>? {
  match self {
    :text(text) => text.char_list().map(letter => Value.text("{letter}"))
    :collection(given) if given.kind is :dict => given.items.map(entry => entry.at(:integer(0)))
    :collection(given) if given.kind is not :param => given.items
    else => none
  }
}

// Returns a dict's values.
fn Value.values(self) -> List<Value>? {
  :collection(Collection { kind: :dict, items, .. }) = self else return none
  items.map(entry => entry.at(:integer(1)))
}

// Whether the loop is sure to give them in that order.
pub fn Value.is_ordered(self) -> Bool {
  self is not :collection(Collection { kind: :set | :unordered, .. })
}

// Returns `self[key]`.
pub fn Value.at(self, key: Value) -> Value {
  :collection(given) = self else return :unknown
  match (given.kind, key) {
    (:tuple | :list, :integer(at)) =>
      given.items.get(if at < 0 { given.items.size + at } else { at }) else :unknown
    (:dict, _) => {
      entry = given.items.last_where(entry => equals(entry.at(:integer(0)), key) != some(false))
        else return :unknown
      if equals(entry.at(:integer(0)), key) is none { :unknown } else { entry.at(:integer(1)) }
    }
    else => :unknown
  }
}

// Whether it, or anything in it, is something that can be changed.
pub fn Value.may_change(self) -> Bool {
  match self {
    :unknown => true
    :collection(given) => given.kind is not :tuple or given.items.any(item => item.may_change())
    else => false
  }
}

pub fn Value.is_shared(self) -> Bool { self is :collection(Collection { is_shared: true, .. }) }

pub fn Value.has_shared(self) -> Bool {
  self is :collection(given) and (given.is_shared or given.items.any(item => item.has_shared()))
}

// Returns what's still known of a value that other code has had. That either may have changed it,
// or is taken to have.
pub fn Value.lent(self, is_changed: Bool) -> Value {
  :collection(given) = self else return self
  if given.kind is not :tuple and is_changed { return :unknown }
  :collection(Collection {
    kind: given.kind,
    items: given.items.map(item => item.lent(is_changed)),
    is_shared: given.is_shared or given.kind is not :tuple,
  })
}

// `operator` is ast's name for it.
pub fn compare(operator: Str, left: Value, right: Value) -> Bool? {
  match operator {
    "Eq" => equals(left, right)
    "NotEq" => not try equals(left, right)
    "Is" => is_identical(left, right)
    "IsNot" => not try is_identical(left, right)
    "In" => contains(right, left)
    "NotIn" => not try contains(right, left)
    "Lt" => (try order(left, right)) < 0
    "LtE" => (try order(left, right)) <= 0
    "Gt" => (try order(left, right)) > 0
    "GtE" => (try order(left, right)) >= 0
    else => none
  }
}

fn equals(left: Value, right: Value) -> Bool? {
  match (left, right) {
    (:unknown | :other(_), _) | (_, :unknown | :other(_)) => none
    (:collection(one), :collection(other)) => has_same_items(one, other)
    _ if left.number() is not none and right.number() is not none => (try order(left, right)) == 0
    else => left == right
  }
}

fn has_same_items(one: Collection, other: Collection) -> Bool? {
  if not [one.kind, other.kind].all(kind => kind is :tuple | :list | :set | :dict) { return none }
  if one.kind != other.kind or one.items.is_empty() != other.items.is_empty() { return false }
  if one.kind is :set | :dict and not one.items.is_empty() { return none }
  if one.items.size != other.items.size { return false }
  answers = List.filled_by(one.items.size, at => equals(one.items[at], other.items[at]))
  if answers.has(false) { false } else if answers.has(none) { none } else { true }
}

// Python has just one of each small integer. Other equal values may or may not be one object.
fn is_identical(left: Value, right: Value) -> Bool? {
  is_equal = try equals(left, right)
  is_unique = [left, right].any(value => value is :nothing | :flag(_) | :integer(-5..=256))
  if not is_equal { false } else if is_unique { left == right } else { none }
}

fn contains(whole: Value, part: Value) -> Bool? {
  if whole is :text(text) {
    return if part is :text(piece) { text.contains(piece) } else { none }
  }

  answers = (try whole.items()).map(item => equals(item, part))
  if answers.has(true) { true } else if answers.has(none) { none } else { false }
}

// Returns -1, 0 or 1.
fn order(left: Value, right: Value) -> Int? {
  match (left, right) {
    (:integer(a), :integer(b)) => sign(a < b, a == b)
    (:text(a), :text(b)) => sign(a < b, a == b)
    (:collection(one), :collection(other))
        if one.kind == other.kind and one.kind is :tuple | :list => {
      for at in 0..min(one.items.size, other.items.size) {
        if not try equals(one.items[at], other.items[at]) {
          return order(one.items[at], other.items[at])
        }
      }

      (one.items.size - other.items.size).sign()
    }
    else => {
      // Rounding never changes the order of two numbers, but it may make them equal.
      (a, b) = (try left.number(), try right.number())
      is_exact =
        (left.is_exact() and right.is_exact()) or (left, right) is (:decimal(_), :decimal(_))
      if a == b and not is_exact { none } else { sign(a < b, a == b) }
    }
  }
}

fn sign(is_less: Bool, is_equal: Bool) -> Int {
  if is_equal { 0 } else if is_less { -1 } else { 1 }
}

// Returns the nearest float.
pub fn Value.number(self) -> F64? {
  match self {
    :flag(is_true) => if is_true { 1.0 } else { 0.0 }
    :integer(number) => F64(number)
    :float(number) | :decimal(number) => number
    else => none
  }
}

// Whether that's the number itself.
fn Value.is_exact(self) -> Bool {
  if self is :integer(number) { -(1 << 53) <= number <= 1 << 53 } else { self is not :decimal(_) }
}
