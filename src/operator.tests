// Sets a message aside that has a standing retry left.
fn StandingOrders.alarm_for(edit self, group: GroupId, message: Size, now: Duration) -> Alarm {
  @note_set_aside(group, message, now) else panic("it has used up its waits")
}

test "each message goes through the list of standing retries by itself" {
  var orders = StandingOrders { waits: [1m, 0s] }
  for (group, message) in [(0, 0), (0, 1), (1, 0)] {
    for (now, at) in [(1h, 61m), (2h, 2h)] {
      alarm = orders.alarm_for(group, message, now)
      expect alarm.at == at
      expect orders.take_due(alarm) == (group, message) and orders.take_due(alarm) is none
    }

    expect orders.note_set_aside(group, message, 4h) is none and orders.to_come.is_empty()
  }
}

test "a canceled retry isn't made or waited for, and doesn't use up its wait" {
  var operator = Operator.new(Scenario { standing_retries: [1m, 1h] })
  canceled = operator.standing.alarm_for(0, 0, 0s)
  expect canceled.at == 1m and not operator.is_done()
  operator.standing.cancel(0)
  expect operator.is_done()
  expect operator.standing.alarm_for(0, 0, 30s).at == 90s
  expect operator.standing.take_due(canceled) is none
}

test "a canceled retry doesn't stand in for the next message's, even at the same time" {
  var orders = StandingOrders { waits: [1m, 2m] }
  first = orders.alarm_for(0, 0, 0s)
  expect orders.take_due(first) == (0, 0)
  canceled = orders.alarm_for(0, 0, 2m)
  orders.cancel(0)
  expect canceled.at == 4m and orders.alarm_for(0, 1, 3m).at == 4m
  expect orders.take_due(canceled) is none
}

test "an alarm takes the retries that earlier ones left, in turn, and none that comes after it" {
  var orders = StandingOrders { waits: [1m] }
  for (group, now) in [(2, 0s), (1, 0s), (0, 1m)] { _ = orders.alarm_for(group, 0, now) }
  alarm = orders.set_alarm(2m)
  expect orders.alarm_for(3, 0, 1m).at == alarm.at
  for group in [2, 1, 0] { expect orders.take_due(alarm) == (group, 0) }
  expect orders.take_due(alarm) is none
}
