test "each message goes through the list by itself" {
  var orders = StandingOrders.new([1m, 0s])
  for (group, message) in [(0, 0), (0, 1), (1, 0)] {
    for (now, at) in [(1h, 61m), (2h, 2h)] {
      due = Due { group, message, at }
      expect orders.note_set_aside(group, message, now) == due
      expect orders.use_up(due) and not orders.use_up(due)
    }

    expect orders.note_set_aside(group, message, 4h) is none and not orders.has_retry_to_come()
  }
}

test "a canceled retry isn't made or waited for, and keeps its place" {
  var orders = StandingOrders.new([1m, 1h])
  canceled = Due { group: 0, message: 0, at: 1m }
  expect orders.note_set_aside(0, 0, 0s) == canceled and orders.has_retry_to_come()
  orders.cancel(0)
  expect not orders.has_retry_to_come()
  expect orders.note_set_aside(0, 0, 30s)?.at == 90s and not orders.use_up(canceled)
}

test "a canceled retry doesn't stand in for the next message's, even at the same time" {
  var orders = StandingOrders.new([1m, 2m])
  expect orders.note_set_aside(0, 0, 0s) is some(first) and orders.use_up(first)
  canceled = Due { group: 0, message: 0, at: 4m }
  expect orders.note_set_aside(0, 0, 2m) == canceled
  orders.cancel(0)
  expect orders.note_set_aside(0, 1, 3m)?.at == 4m and not orders.use_up(canceled)
}
