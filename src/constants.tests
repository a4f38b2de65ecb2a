fn written(expression: Str) -> Value {
  written_as(syntax.parse(expression, 0).root.children[0].child(:subject))
}

fn tuple(numbers: [Int]) -> Value { collection(:tuple, numbers.map(n => Value.integer(n))) }

test "numbers are compared by their values, whatever their types" {
  expect compare("Eq", :flag(true), written("1.0")) == some(true)
  expect compare("Is", :flag(true), :integer(1)) == some(false)
  expect compare("Lt", written("-1e-06"), :integer(0)) == some(true)
  expect compare("Eq", written("Decimal('5.00')"), :integer(5)) == some(true)
  expect compare("Eq", written("Decimal('0.10')"), written("Decimal('0.1')")) == some(true)
  expect compare("Gt", written("Decimal('0.2')"), written("0.1")) == some(true)
}

test "a comparison has no answer where rounding may hide a difference" {
  expect compare("Eq", written("Decimal('0.1')"), written("0.1")) is none
  expect compare("Eq", :integer(9_007_199_254_740_993), written("9007199254740992.0")) is none
  other = each("Decimal('NaN')", "Decimal('1.0000000000000000001')", "1j", "0x10000000000000000")
  expect written(other) is :other(_)
}

test "a comparison has no answer where Python raises, or may give either" {
  expect compare("Lt", :nothing, :integer(1)) is none
  expect compare("In", :integer(1), :text("1")) is none
  expect compare("Is", :text("wire"), :text("wire")) is none
}

test "a collection is compared by its items" {
  expect compare("Lt", tuple([3, 8]), tuple([3, 10])) == some(true)
  expect compare("Eq", tuple([1]), collection(:list, [:integer(1)])) == some(false)
  expect compare("NotIn", :integer(2), tuple([1, 3])) == some(true)
  expect compare("In", :integer(2), collection(:list, [:unknown])) is none
  expect compare("In", :integer(2), collection(:list, [:unknown, :float(2.0)])) == some(true)
}

test "a dict gives the last value for a key" {
  pairs = collection(:dict, [tuple([1, 5]), tuple([2, 6]), tuple([1, 7])])
  expect pairs.at(:flag(true)) == :integer(7)
  expect pairs.at(:integer(3)) == :unknown
  expect dict([:integer(1), :flag(true)], [:integer(5), :integer(7)]) == :unknown
}

test "arithmetic on whole numbers is worked out, if it fits" {
  expect written("-(2 ** 10 - 24) * 3 + 1") == :integer(-2999)
  expect written(each("2 ** 63", "2 ** -1", "1 / 2", "-(-9223372036854775807 - 1)")) == :other(none)
}

test "other code can change only a value's lists, sets and dicts" {
  row = collection(:tuple, [:text("wire"), collection(:list, [])])
  expect row.lent(is_changed: true) == collection(:tuple, [:text("wire"), :unknown])
  expect row.lent(is_changed: false).has_shared() and not row.lent(is_changed: false).is_shared()
}
