// Uses the methods of unittest.TestCase.
import /src/samples { method }

test "unittest's assertions are judged as assert is" {
  expect method("self.assertEqual(fee(1), 2)") == :effective
  expect method("self.assertEqual(first=2, second=fee(1))") == :effective
  expect method("self.assertIsNone(fee(1))") == :effective
  expect method("self.assertContains(fee(1), 'x')") == :effective
  expect method("if fee(1):\n  self.fail()") == :effective
  expect method("with self.assertRaises(Overdrawn):\n  pay(-1)") == :effective
  expect method("self.assertRaisesRegex(Overdrawn, 'x', lambda: pay(-1))") == :effective
  expect method("with self.assertLogs('bank', 'INFO'):\n  pay(1)") == :effective
  expect method("x = fee(1)\nself.assertGreaterEqual(x, x)") == :hollow
  expect method("self.assertTrue('message', fee(1))") == :hollow
  expect method("self.assertFalse(False, fee(1))") == :hollow
  expect method("pay(1)\nself.assertEqual") == :hollow
  expect method("self.skipTest('later')\nself.assertTrue(fee(1))") == :hollow
}

test "a subtest reports its own failure" {
  expect method("try:\n  with self.subTest(): assert fee(1)\nexcept Exception: pass") == :effective
  expect method("try:\n  self.assertRaises(KeyError, pay)\nexcept self.failureException: pass")
    == :hollow
}

test "a test goes on after a subtest has failed" {
  expect method("with self.subTest():\n  assert 'a' in 'b'\n  return\nassert fee(1)") == :uncertain
}
