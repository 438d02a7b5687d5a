test "each message goes through the list by itself" {
  var orders = StandingOrders.new([1m, 0s])
  for (group, message) in [(0, 0), (0, 1), (1, 0)] {
    expect orders.note_set_aside(group, message, 1h) == 61m
    expect orders.take_due(group, 61m - 1us) is none and orders.take_due(group, 61m) == message
    expect orders.note_set_aside(group, message, 2h) == 2h and orders.take_due(group, 3h) == message
    expect orders.note_set_aside(group, message, 4h) is none and not orders.has_retry_to_come()
  }
}

test "a canceled retry isn't made or waited for, and keeps its place" {
  var orders = StandingOrders.new([1m, 1h])
  expect orders.note_set_aside(0, 0, 0s) == 1m and orders.has_retry_to_come()
  orders.cancel(0)
  expect not orders.has_retry_to_come()
  expect orders.note_set_aside(0, 0, 30s) == 90s and orders.take_due(0, 1m) is none
}
