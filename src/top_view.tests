test "a cell is soft, then ready, then drying, then cold" {
  var stack = Stack.new()
  stack.print(0)
  expect cure(stack, each(0, 99)) == :soft
  expect cure(stack, each(100, 240)) == :ready
  expect cure(stack, each(241, 300)) == :drying
  expect cure(stack, 301) == :cold
}
