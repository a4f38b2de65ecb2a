// What's known about Python's own library and the test frameworks, by full name.
import ./names

// What a call of a known function does.
pub type Meaning =
  | measure  // Returns a value that can't change, and the same one each time.
  | convert  // Returns a value that can't change, and may use up its argument.
  | build    // Returns something that may hold its arguments.
  | pass_on  // Stands for its first argument.
  | print
  | set_attribute
  | decorate  // Marks a function, and leaves what it does alone.
  | mock
  | patch  // Returns a patch that has yet to be started.
  | start_patch
  | stop_patches
  | set_entry  // Puts a value into a dict or the environment.
  | suppress
  | expect_exception
  | expect_warning
  | fail_test
  | skip_test
  | reflect  // Can reach the caller's variables.
  | plain(Plain)

// A call that adds nothing real. Unlike those above, it's real code when it's given anything real.
pub type Plain =
  | compute  // Returns a value that can't change.
  | parse
  | shallow_copy
  | deep_copy
  | get_attribute
  | iterate
  | advance
  | run  // Awaits its first argument.
  | find_loop

// The full name that any event loop goes by.
pub const event_loop = "asyncio.AbstractEventLoop"

pub fn meaning(dotted: Str) -> Meaning? {
  if dotted.strip_prefix("builtins.") is some(name) { return builtin_meaning(name) }
  match dotted {
    "decimal.Decimal" | "fractions.Fraction" | "datetime.date" | "datetime.datetime"
      | "datetime.timedelta" => :measure
    "json.dumps" | "re.fullmatch" | "re.match" | "re.search" => :plain(:compute)
    "json.loads" => :plain(:parse)
    "copy.copy" => :plain(:shallow_copy)
    "copy.deepcopy" => :plain(:deep_copy)
    "asyncio.run" | "asyncio.runners.run" => :plain(:run)
    _ if dotted.cut('.').0 is "asyncio" | "uvloop" => loop_meaning(names.last_part(dotted))
    _ if dotted.strip_prefix("math.") is some(name) and math_names.words().has(name) =>
      :plain(:compute)
    _ if dotted.strip_prefix("re.") is some(name) and re_flags.words().has(name) => :measure
    "typing.TYPE_CHECKING" => :measure
    "contextlib.suppress" => :suppress
    "unittest.mock.patch" | "unittest.mock.patch.dict" | "unittest.mock.patch.multiple"
      | "unittest.mock.patch.object" => :patch
    "pytest.mocker.patch" | "pytest.mocker.patch.dict" | "pytest.mocker.patch.object"
      | "pytest.monkeypatch.setattr" => :start_patch
    "unittest.mock.patch.stopall" | "pytest.mocker.stop" | "pytest.mocker.stopall"
      | "pytest.monkeypatch.undo" => :stop_patches
    "pytest.monkeypatch.setenv" | "pytest.monkeypatch.setitem" => :set_entry
    "pytest.mocker.stub" => :mock
    _ if dotted.strip_prefix("pytest.mocker.") is some(name) => mock_meaning(name)
    "pytest.approx" => :pass_on
    "pytest.param" | "types.SimpleNamespace" => :build
    _ if dotted.strip_prefix("unittest.mock.") is some(name) => mock_meaning(name)
    "pytest.fixture" | "pytest_asyncio.fixture" => :decorate
    "contextlib.contextmanager" | "contextlib.asynccontextmanager" => :decorate
    "unittest.skip" | "unittest.skipIf" | "unittest.skipUnless" | "unittest.expectedFailure" =>
      :decorate
    "functools.cached_property" | "functools.wraps" | "abc.abstractmethod" => :decorate
    "hypothesis.given" | "hypothesis.settings" | "hypothesis.example" | "freezegun.freeze_time" =>
      :decorate
    _ if dotted.starts_with("pytest.mark.") or dotted.starts_with("parameterized.") => :decorate
    "pytest.warns" | "pytest.deprecated_call" => :expect_warning
    "pytest.fail" => :fail_test
    "pytest.skip" | "pytest.xfail" => :skip_test

    // Several libraries have their own, but a payroll has raises too.
    _ if names.last_part(dotted) is "assert_raises" | "assert_raises_regex" => :expect_exception
    _ if dotted.strip_suffix(".raises") is some(module) and is_for_testing(module) =>
      :expect_exception
    else => none
  }
}

fn is_for_testing(module: Str) -> Bool {
  names.is_support_module(module)
    or names.may_hold_helpers(module)
    or names.words(module).any(word => word is "nose" | "pytest")
}

// These are listed so that `from math import *` isn't taken to supply any other name.
const math_names = """
  acos acosh asin asinh atan atan2 atanh cbrt ceil comb copysign cos cosh degrees dist e erf erfc
  exp exp2 expm1 fabs factorial floor fma fmod frexp fsum gamma gcd hypot inf isclose isfinite isinf
  isnan isqrt lcm ldexp lgamma log log10 log1p log2 modf nan nextafter perm pi pow prod radians
  remainder sin sinh sqrt sumprod tan tanh tau trunc ulp
  """

// Whether `meaning` covers all that a test is likely to get from it by `import *`.
pub fn has_all_names_of(module: Str) -> Bool { module is "math" | "unittest.mock" }

const re_flags = "A ASCII DOTALL I IGNORECASE L LOCALE M MULTILINE NOFLAG S U UNICODE VERBOSE X"

fn loop_meaning(name: Str) -> Meaning? {
  match name {
    "run_until_complete" => :plain(:run)
    "get_event_loop" | "get_event_loop_policy" | "get_running_loop" | "new_event_loop" | "EventLoop"
      | "ProactorEventLoop" | "SelectorEventLoop" => :plain(:find_loop)
    else => none
  }
}

fn mock_meaning(name: Str) -> Meaning? {
  match name.cut('.').0 {
    "AsyncMock" | "MagicMock" | "Mock" | "NonCallableMagicMock" | "NonCallableMock" | "PropertyMock"
        | "create_autospec" | "mock_open" if not name.has('.') => :mock
    "ANY" | "call" | "sentinel" => :build
    else => none
  }
}

// Returns the usual name of something that has several.
pub fn usual_name(dotted: Str) -> Text {
  if dotted.cut('.').0 == "mock" { "unittest.{dotted}" } else { dotted }
}

fn builtin_meaning(name: Str) -> Meaning? {
  match name {
    "abs" | "bool" | "callable" | "chr" | "float" | "hasattr" | "int" | "isinstance" | "len" | "ord"
      | "round" | "str" => :measure
    "all" | "any" | "bytes" | "divmod" | "format" | "hash" | "id" | "pow" | "range" | "repr" =>
      :convert
    "dict" | "enumerate" | "frozenset" | "list" | "max" | "min" | "object" | "reversed" | "set"
      | "sorted" | "sum" | "tuple" | "type" | "zip" => :build
    "__name__" => :measure
    "getattr" => :plain(:get_attribute)
    "iter" => :plain(:iterate)
    "next" => :plain(:advance)
    "print" => :print
    "setattr" => :set_attribute
    "classmethod" | "property" | "staticmethod" => :decorate
    "eval" | "exec" | "globals" | "locals" => :reflect
    else => if is_builtin_exception(name) { :build } else { none }
  }
}

const builtin_exceptions = """
  ArithmeticError AssertionError AttributeError BaseException ConnectionError EOFError Exception
  FileNotFoundError IOError ImportError IndexError KeyError KeyboardInterrupt LookupError
  NotImplementedError OSError OverflowError PermissionError RuntimeError StopIteration SystemExit
  TimeoutError TypeError ValueError ZeroDivisionError
  """

// Only the common ones are listed. Any other counts as real code.
pub fn is_builtin_exception(name: Str) -> Bool { builtin_exceptions.words().has(name) }

// Whether a builtin goes through the items of its first argument before it returns.
pub fn takes_items(builtin: Str) -> Bool {
  builtin is "all" | "any" | "bytes" | "dict" | "frozenset" | "list" | "max" | "min" | "next"
    | "set" | "sorted" | "sum" | "tuple"
}

// Whether a method of a list, a dict or a set leaves it as it is.
pub fn only_reads(method: Str) -> Bool {
  method is "copy" | "count" | "get" | "index" | "items" | "keys" | "values"
}

// Whether a method of a string returns a value that can't change.
pub fn gives_scalar(method: Str) -> Bool {
  method is not "maketrans" | "rsplit" | "split" | "splitlines" and not method.starts_with("_")
}

// Whether one of pytest's own fixtures shows what real code has done.
pub fn is_real_fixture(name: Str) -> Bool {
  name is "capfd" | "caplog" | "capsys" | "recwarn" | "tmp_path" | "tmp_path_factory" | "tmpdir"
}

// This includes the assertions as they're often written by mistake, without their `assert_`.
pub fn is_mock_method(name: Str) -> Bool {
  match name.trim_prefix("assert_") {
    "attach_mock" | "configure_mock" | "reset_mock" => true
    "any_call" | "called_once" | "called_once_with" | "called_with" | "has_calls" | "not_called" =>
      true
    "any_await" | "awaited" | "awaited_once" | "awaited_once_with" | "awaited_with" | "has_awaits"
      | "not_awaited" => true
    else => name == "assert_called"
  }
}

// Whether a builtin is one that no module would be expected to replace by `import *`.
pub fn is_seldom_shadowed(name: Str) -> Bool {
  name == "super"
    or builtin_meaning(name) is not none
      and name is not "abs" | "all" | "any" | "format" | "max" | "min" | "pow" | "round" | "sum"
}

pub fn is_script(attribute: Str) -> Bool { attribute is "return_value" | "side_effect" }
