test "a cell is soft, then ready, then drying, then cold" {
  var stack = Stack.new()
  stack.print(0)
  expect cure(stack, each(0, 99)) == :soft
  expect cure(stack, each(100, 240)) == :ready
  expect cure(stack, each(241, 300)) == :drying
  expect cure(stack, 301) == :cold
}

test "a tall wall stays soft for longer, but not for ever" {
  (height, ready_at) = each((2, 200), (3, 400), (4, 600), (5, 800))
  var stack = Stack.new()
  for tick in [0, 100, 200, 400, 600].first_items(height) { stack.print(tick) }
  expect cure(stack, ready_at - 1) == :soft and cure(stack, ready_at) == :ready
}
