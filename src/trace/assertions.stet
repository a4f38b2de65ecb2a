// Follows the methods of unittest.TestCase.
part of tracer

// What an assertion does with its first arguments.
type Form = is_true | is_false | with_none(operator: Text) | binary(operator: Text)

table form_of(method: Str) -> Form? {
  "assertTrue" or "assert_" or "failUnless"   => :is_true
  "assertFalse" or "failIf"                   => :is_false
  "assertIsNone"                              => :with_none("Is")
  "assertIsNotNone"                           => :with_none("IsNot")
  "assertEqual" or "assertEquals" or "assertMultiLineEqual" => :binary("Eq")
  "assertListEqual" or "assertTupleEqual" or "assertDictEqual" => :binary("Eq")
  "assertSetEqual" or "assertSequenceEqual"   => :binary("Eq")
  "assertAlmostEqual" or "assertCountEqual"   => :binary("Eq")
  "assertNotEqual" or "assertNotEquals"       => :binary("NotEq")
  "assertIs"                                  => :binary("Is")
  "assertIsNot"                               => :binary("IsNot")
  "assertLess"                                => :binary("Lt")
  "assertLessEqual"                           => :binary("LtE")
  "assertGreater"                             => :binary("Gt")
  "assertGreaterEqual"                        => :binary("GtE")
  "assertIn"                                  => :binary("In")
  "assertNotIn" or "assertNotAlmostEqual"     => :binary("other")
  "assertIsInstance" or "assertNotIsInstance" => :binary("other")
  "assertRegex" or "assertNotRegex"           => :binary("other")
  else                                        => none
}

// The names that unittest gives those arguments, with each pair in order.
const operand_names = """
  expr obj first second a b expr1 expr2 member container list1 list2 tuple1 tuple2 set1 set2 seq1
  seq2 d1 d2
  """

fn is_test_case_method(name: Str) -> Bool {
  name.starts_with("assert")
    or form_of(name) is not none
    or is_hook(name)
    or name is "fail" | "skipTest" | "subTest" | "addCleanup" | "addClassCleanup"
      | "addAsyncCleanup"
}

fn Tracer.call_test_case_method(edit self, name: Str, call: Call) -> Id {
  node = call.node
  failure = match @find_member(@instance?.lineage else [], "failureException") {
    some(class) => @exception_class(class)
    none => exceptions.assertion_error
  }

  match name {
    "assertRaises" | "assertRaisesRegex" | "assertRaisesRegexp" | "assertRaisesMessage" =>
      return @call_expectation(call, true, failure)
    "assertWarns" | "assertWarnsRegex" | "assertLogs" | "assertNoLogs" =>
      return @call_expectation(call, false, failure)
    "subTest" => return @make(:subtest, node)
    "fail" => @check_not_reached(node, failure)
    "skipTest" => @skip(node)
    _ if name.ends_with("Cleanup") => _ = @hand_over(node, call.arguments(), unknown(node))
    _ if form_of(name) is some(form) => @check_that(node, @condition_of(name, form, call), failure)

    // It's some framework's own assertion.
    _ if name.starts_with("assert") => return @call_unseen(@make_opaque(unknown(node)), call)
    else => {}
  }

  @make(:literal(:nothing), node)
}

// Returns the arguments that change how an assertion compares its first two.
fn options_of(name: Str, call: Call) -> List<Id> {
  options = if name.ends_with("AlmostEqual") {
    [call.argument(2, "places"), call.argument(4, "delta")]
  } else {
    [call.argument(3, "seq_type"), none]
  }

  options.filter_map(option => option)
}

fn Tracer.condition_of(edit self, method: Str, form: Form, call: Call) -> Id {
  node = call.node
  operands = call.positional + operand_names.words().filter_map(name => call.named.get(name))
  match (form, operands[..]) {
    (:is_true, [value, ..]) => value
    (:is_false, [value, ..]) => @negate(node, value)
    (:with_none(operator), [value, ..]) =>
      @compare(node, operator, value, @make(:literal(:nothing), node))
    (:binary(operator), [left, right, ..]) =>
      @allowing_for_options(node, @compare(node, operator, left, right), options_of(method, call))
    else => @derive_scalar(node, call.arguments())
  }
}
