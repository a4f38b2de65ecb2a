// What's known about Python's own library and the test frameworks, by full name.

// What a call of a known function does.
pub type Meaning =
  | measure  // Returns a value that can't change, and the same one each time.
  | convert  // Returns a value that can't change, and may use up its argument.
  | build    // Returns something that may hold its arguments.
  | pass_on  // Stands for its first argument.
  | print
  | reflect  // Can reach the caller's variables.

pub fn meaning(dotted: Str) -> Meaning? {
  if dotted.strip_prefix("builtins.") is some(name) { return builtin_meaning(name) }
  match dotted {
    "decimal.Decimal" | "fractions.Fraction" | "datetime.date" | "datetime.datetime"
      | "datetime.timedelta" => :measure
    "pytest.approx" => :pass_on
    else => none
  }
}

fn builtin_meaning(name: Str) -> Meaning? {
  match name {
    "abs" | "bool" | "callable" | "chr" | "float" | "hasattr" | "int" | "isinstance" | "len" | "ord"
      | "round" | "str" | "type" => :measure
    "all" | "any" | "bytes" | "divmod" | "format" | "hash" | "id" | "pow" | "range" | "repr" =>
      :convert
    "dict" | "enumerate" | "frozenset" | "list" | "max" | "min" | "object" | "reversed" | "set"
      | "sorted" | "sum" | "tuple" | "zip" => :build
    "print" => :print
    "eval" | "exec" | "globals" | "locals" => :reflect
    else => if is_exception_name(name) { :build } else { none }
  }
}

pub fn is_exception_name(name: Str) -> Bool {
  name.ends_with("Error")
    or name.ends_with("Exception")
    or name is "StopIteration" | "SystemExit" | "KeyboardInterrupt"
}

// Whether a method of a list, a dict or a set leaves it as it is.
pub fn only_reads(method: Str) -> Bool {
  method is "copy" | "count" | "get" | "index" | "items" | "keys" | "values"
}
