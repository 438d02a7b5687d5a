import ./protocol { Status }

fn Broker.hear(edit self, worker: WorkerId, status: Status, now: Duration = 0s) -> Reply? {
  var log = List<Event>()
  @receive(Report { worker, sent_at: now, status }, now, edit log)
}

// Asks for work, as a worker that has heard of all its loans.
fn Broker.ask(edit self, worker: WorkerId, now: Duration = 0s) -> Reply? {
  @hear(worker, :idle(@last_lent_to(worker)), now)
}

fn Broker.borrow(edit self, worker: WorkerId, now: Duration = 0s) -> Batch {
  some(:lease(batch, _)) = @ask(worker, now) else panic("the broker lent nothing")
  batch
}

// Has a worker take a batch, and report how it ended.
fn Broker.attempt(edit self, worker: WorkerId, outcome: Outcome) -> Batch {
  batch = @borrow(worker)
  _ = @hear(worker, :ended(batch, outcome))
  batch
}

fn Broker.reclaimed_at(edit self, now: Duration) -> List<Event> {
  var log = List<Event>()
  @end_overdue_holds(now, edit log)
  @reclaim(now, edit log)
  log
}

// Lends a batch to a worker that stays silent for its whole lease, and reclaims it.
fn Broker.lose(edit self, worker: WorkerId, now: Duration = 0s) -> Batch {
  batch = @borrow(worker, now)
  _ = @reclaimed_at(now + 3s)
  batch
}

test "a group goes to one worker at a time, and groups take turns" {
  var broker = Broker.new([9, 9], Policy {})
  first = broker.borrow(0)
  expect first.group == 0 and broker.borrow(1).group == 1
  expect broker.ask(2) is none
  expect broker.hear(0, :ended(first, :finished)) == :noted(first.loan)
  expect broker.borrow(2) == Batch { loan: 3, group: 0, first: 4, size: 4 }
}

test "a repeated report changes nothing" {
  var broker = Broker.new([9, 9], Policy {})
  batch = broker.borrow(0)
  expect broker.borrow(0) == batch
  for _ in 0..2 {
    expect broker.hear(0, :ended(batch, :finished)) == :noted(batch.loan)
  }

  expect broker.groups.map(it => it.next()) == [4, 0]
}

test "a worker's time runs from when it asked, and the broker's from when it heard" {
  var broker = Broker.new([1], Policy {}), log = List<Event>()
  reply = broker.receive(Report { worker: 0, sent_at: 1s, status: :idle(0) }, 2s, edit log)
  expect reply is some(:lease(_, until)) and until == 4s
  expect broker.leases[0].deadline == 5s
}

test "a request that's a lease old gets no loan" {
  var broker = Broker.new([1], Policy {}), log = List<Event>()
  request = Report { worker: 0, sent_at: 1s, status: :idle(0) }
  expect broker.receive(request, 4s, edit log) is none and log.is_empty()
  expect broker.receive(Report { ..request, sent_at: 1001ms }, 4s, edit log) is some(:lease(_, _))
}

test "a suspect isn't lent again to a worker that it crashed, which gets other work" {
  var broker = Broker.new([1, 9], Policy {})
  expect broker.attempt(0, :crashed).group == 0
  for _ in 0..3 { expect broker.attempt(0, :finished).group == 1 }
  expect broker.ask(0) is none and not broker.is_at_rest()
  expect broker.attempt(1, :crashed).group == 0
  expect broker.is_at_rest() and broker.groups[0].is_set_aside()
}

test "giving up is no evidence against a message" {
  var broker = Broker.new([1], Policy {})
  for worker in 0..5 { _ = broker.attempt(worker, :gave_up) }
  expect broker.groups[0].witnesses.is_empty()
}

test "a set-aside message holds its group until it's released" {
  var broker = Broker.new([2], Policy { batch_size: 1 }), log = List<Event>()
  expect not broker.release(0, 0, 0s, edit log)
  for worker in 0..2 { _ = broker.attempt(worker, :crashed) }
  expect broker.ask(2) is none
  expect broker.release(0, 0, 0s, edit log) and log == [:released(0, 0)]
  expect broker.attempt(0, :finished).first == 1 and broker.is_at_rest()
}

test "a silent worker loses its batch, and one that reports keeps it" {
  var broker = Broker.new([9, 9], Policy {})
  silent = broker.borrow(0)
  kept = broker.borrow(1)
  expect broker.hear(1, :working, 2s) == :lease(kept, 5s)
  expect broker.next_deadline() == 3s and broker.reclaimed_at(2999ms).is_empty()
  expect broker.reclaimed_at(3s) == [:reclaimed(0, silent)]
  expect broker.hear(0, :working, 3s) is none
  expect broker.borrow(2, 3s) == Batch { loan: 3, group: 0, first: 0, size: 2 }
}

test "work that's reported after its lease was reclaimed doesn't count" {
  var broker = Broker.new([1], Policy {})
  late = broker.lose(0)
  current = broker.borrow(each(0, 1), 3s)
  expect broker.hear(0, :ended(late, :finished), 4s) == :noted(late.loan)
  expect broker.groups[0].history.is_empty() and broker.groups[0].lent == current
}

test "silence blames nothing, but crashes that are reported afterward do" {
  var broker = Broker.new([1], Policy {})
  batches = [0, 1, 2, 3].map(worker => broker.lose(worker, worker * 8s))
  expect broker.groups[0].witnesses.is_empty()
  for worker in 0..2 {
    _ = broker.hear(worker, :ended(batches[worker], :crashed), 30s)
  }

  expect broker.groups[0].is_set_aside() and broker.is_at_rest()
  expect broker.ask(3, 31s) is none
}

test "a restart gives every lease a new term" {
  var broker = Broker.new([1], Policy {})
  _ = broker.borrow(0)
  broker.restart(1m)
  expect broker.reclaimed_at(1m).is_empty() and broker.next_deadline() == 63s
}

test "a suspect that nobody else takes goes back to its witness, less and less often" {
  var broker = Broker.new([1], Policy {}), now = 0s
  _ = broker.attempt(0, :crashed)
  for wait in [12s, 24s, 48s] {
    expect broker.ask(0, now) is none
    now += wait
    expect broker.ask(0, now - 1ms) is none
    _ = broker.hear(0, :ended(broker.borrow(0, now), :crashed), now)
  }

  expect broker.groups[0].witnesses == [0]
}

test "a witness is called once its wait is over, unless it asks soon enough by itself" {
  var broker = Broker.new([1], Policy {})
  _ = broker.attempt(0, :crashed)
  expect broker.ask(0, 500ms) is none
  for now in [1s, 1500ms] { expect broker.call_workers(now).is_empty() }
  expect broker.next_call_time() == 13500ms
  if each(true, false) {
    _ = broker.borrow(0, 13s)
    expect broker.next_call_time() is none
  } else {
    expect broker.call_workers(13500ms) == [(0, :call(1))]
  }
}

test "a group that's set aside and released while it's in line gets no extra turns" {
  var broker = Broker.new([9, 9, 9], Policy { batch_size: 1, crashes_to_blame: 1 })
  var log = List<Event>()
  late = broker.lose(0)
  _ = broker.hear(0, :ended(late, :crashed), 5s)
  expect broker.release(0, 0, 5s, edit log)
  for group in [1, 2, 0, 1, 2, 0] { expect broker.attempt(0, :finished).group == group }
}

test "asking again doesn't renew a lease, and a worker that missed one has to hear of it" {
  var broker = Broker.new([1], Policy {})
  missed = broker.borrow(0)
  expect broker.hear(0, :idle(0), 2s) == :lease(missed, 3s)
  expect broker.reclaimed_at(3s) == [:reclaimed(0, missed)]
  expect broker.hear(0, :idle(0), 3s) == :withdrawn(missed.loan) and broker.leases.is_empty()
  expect broker.hear(0, :idle(missed.loan), 4s) == :lease(Batch { ..missed, loan: 2 }, 7s)
}

// Workers 0 and 1 went silent on group 0, at 3s and 6s. Each is missing for 63s at most.
fn with_two_missing(size: Size, crashes_to_blame: Int = 2) -> Broker {
  var broker = Broker.new([size], Policy { crashes_to_blame, restart: 1m })
  for worker in 0..2 { _ = broker.lose(worker, worker * 3s) }
  broker
}

test "a message that two workers are missing with waits until the first one's time is up" {
  var broker = with_two_missing(size: each(1, 4), crashes_to_blame: each(1, 2, 3))
  if each(false, true) { broker.restart(10s) }
  expect broker.next_deadline() == 66s and broker.reclaimed_at(65999ms).is_empty()
  expect broker.ask(2, 65999ms) is none and not broker.is_at_rest()
  expect broker.reclaimed_at(66s) == [:hold_ended(0)] and broker.groups[0].witnesses.is_empty()
  expect broker.borrow(2, 66s).first == 0
}

// The other workers take a minute.
fn with_own_restarts(times: [(WorkerId, Duration)]) -> Broker {
  Broker.new([1], Policy { restart: 1m, own_restarts: Frozen.of(Map.of_pairs(times)) })
}

test "a hold ends when either worker's own time is up, and the other stays missing" {
  (first, second, ends_at, left) = each<(Duration, Duration, Duration, WorkerId)>(
    (10s, 2m, 16s, 1),
    (2m, 10s, 19s, 0),
    (2m, 0s, 9s, 0),
    (2m, 5m, 126s, 1),
    (13s, 10s, 19s, 1),
  )

  var broker = with_own_restarts([(0, first), (1, second)])
  for worker in 0..2 { _ = broker.lose(worker, worker * 3s) }
  expect broker.next_deadline() == ends_at and broker.reclaimed_at(ends_at - 1us).is_empty()
  expect broker.ask(2, ends_at - 1us) is none
  expect broker.reclaimed_at(ends_at) == [:hold_ended(0)]
  expect broker.groups[0].missing.map(it => it.worker) == [left]
}

test "a slow worker is still missing after the plain time, and a fast one isn't" {
  (own, next_at, is_held_back) = each((1h, 10m, true), (0s, 3s, false))
  var broker = with_own_restarts([(0, own)])
  _ = broker.lose(0)
  _ = broker.lose(1, next_at)
  expect broker.groups[0].is_held_back() == is_held_back
}

test "a missing worker is up if it has sent something since the reclaim, and not otherwise" {
  var broker = with_two_missing(size: 4), log = List<Event>()
  status = each<Status>(:idle(0), :working, :ended(broker.last_lent[1], :gave_up))
  _ = broker.receive(Report { worker: 1, sent_at: 5999ms, status }, 20s, edit log)
  expect broker.ask(2, 20s) is none
  _ = broker.receive(Report { worker: 1, sent_at: 6s, status }, 20s, edit log)
  expect broker.borrow(2, 20s).first == 0
}

test "a worker stays missing with the rest of its batch, and with nothing after it" {
  var broker = Broker.new([3], Policy { batch_size: 2, restart: 1m })
  _ = broker.lose(0)
  passed = each(1, 2)
  for _ in 0..passed {
    _ = broker.hear(1, :ended(broker.borrow(1, 3s), :finished), 3s)
  }

  _ = broker.lose(1, 3s)
  expect (broker.ask(2, 6s) is none) == (passed == 1)
}

test "a late witness can set aside a message that's held back, and its release ends the hold" {
  var broker = Broker.new([2], Policy { batch_size: 1, crashes_to_blame: 1 }), log = List<Event>()
  late = broker.lose(2)
  for (worker, at) in [(0, 20s), (1, 23s)] { _ = broker.lose(worker, at) }
  _ = broker.hear(2, :ended(late, :crashed), 27s)
  expect broker.is_at_rest() and broker.release(0, 0, 27s, edit log)
  expect log == [:released(0, 0), :hold_ended(0)] and broker.borrow(2, 27s).first == 1
}

test "after a retry, it takes `blame` workers afresh, and an old crash never counts" {
  var broker = Broker.new([1], Policy {}), log = List<Event>()
  earlier = [0, 1].map(worker => broker.attempt(worker, :crashed))
  expect broker.retry(0, 0, 0s, edit log) and log == [:retried(0, 0)]
  for worker, batch in earlier { _ = broker.hear(worker, :ended(batch, :crashed)) }
  expect broker.groups[0].witnesses.is_empty()

  _ = broker.attempt(1, :crashed)
  expect not broker.is_at_rest()
  _ = broker.attempt(0, :crashed)
  expect broker.is_at_rest() and broker.groups[0].witnesses == [1, 0]
}

test "a retried group goes to the back of the line, unless it still has a place" {
  var broker = Broker.new([9, 9, 9], Policy { batch_size: 1, crashes_to_blame: 1 })
  var log = List<Event>()
  keeps_place = each(true, false)
  late = if keeps_place { broker.lose(0) } else { broker.borrow(0) }
  _ = broker.hear(0, :ended(late, :crashed), 5s)
  expect broker.attempt(0, :finished).group == 1 and broker.retry(0, 0, 5s, edit log)
  for group in if keeps_place { [2, 0, 1, 2] } else { [2, 1, 0, 2] } {
    expect broker.attempt(0, :finished).group == group
  }
}

test "a retry doesn't end a hold" {
  var broker = Broker.new([1], Policy { crashes_to_blame: 1 }), log = List<Event>()
  batches = [broker.lose(0), broker.lose(1, 20s), broker.lose(2, 23s)]
  _ = broker.hear(0, :ended(batches[0], :crashed), 27s)
  expect broker.retry(0, 0, 27s, edit log)
  expect broker.ask(0, 27s) is none and not broker.is_at_rest()

  // This crash is too old to count, but its report shows that the worker is up.
  _ = broker.hear(1, :ended(batches[1], :crashed), 28s)
  expect broker.borrow(1, 28s).first == 0
}
