fn group_of(size: Size) -> Group { Group.new(0, size, Policy { batch_size: 8 }) }

// Lends a batch and has it end well or badly. Returns its first position and its size.
fn Group.attempt(edit self, goes_well: Bool) -> (Int, Int) {
  batch = @lend(1)
  if goes_well { @complete(batch, 0) } else { @take_back(batch) }
  (batch.first, batch.size)
}

test "a healthy group goes out in full batches, one at a time" {
  var group = group_of(11)
  batch = group.lend(1)
  expect batch == Batch { loan: 1, group: 0, first: 0, size: 8 } and not group.is_ready()
  group.complete(batch, 2)
  expect group.history[7] == Passed { message: 7, fate: :completed(2) }
  expect group.attempt(goes_well: true) == (8, 3)
  expect group.is_finished() and not group.is_ready()
}

test "failed batches are halved until the bad message is alone" {
  var group = group_of(20)
  expect group.attempt(goes_well: false) == (0, 8)
  expect group.attempt(goes_well: true) == (0, 4)
  expect group.attempt(goes_well: false) == (4, 2)
  expect group.attempt(goes_well: true) == (4, 1)
  expect group.attempt(goes_well: false) == (5, 1)
  expect group.attempt(goes_well: false) == (5, 1)
}

test "batches are full again once every suspect is cleared" {
  var group = group_of(20)
  expect group.attempt(goes_well: false) == (0, 8)
  for expected in [(0, 4), (4, 2), (6, 1), (7, 1), (8, 8)] {
    expect group.attempt(goes_well: true) == expected
  }
}

test "an empty group is finished from the start" { expect group_of(0).is_finished() }

// Lends a batch to a worker that crashes and says so. Returns whether it became a witness.
fn Group.crash(edit self, worker: WorkerId) -> Bool {
  batch = @lend(1)
  @take_back(batch)
  @record_crash(batch, worker)
}

test "only crashes alone, on different workers, set a message aside" {
  var group = group_of(2)
  expect not group.crash(worker: 0)  // Both messages were in this batch.
  expect group.crash(worker: 0)
  expect not group.crash(worker: 0)
  expect group.is_ready()
  expect group.crash(worker: 1)
  expect group.is_set_aside() and not group.is_ready() and group.history.is_empty()
}

test "a release passes the set-aside message, and no other" {
  var group = group_of(3)
  expect not group.release(0)
  for worker in [0, 0, 0, 1] { _ = group.crash(worker) }
  expect not group.release(1)
  expect group.release(0)
  expect not group.release(0) and not group.release(1)
  expect group.history == [Passed { message: 0, fate: :released([0, 1]) }]
  expect group.attempt(goes_well: true) == (1, 2)
}

test "the next message inherits no witnesses, even from a late report" {
  var group = group_of(2)
  _ = group.crash(worker: 0)
  expect group.crash(worker: 0)
  expect group.attempt(goes_well: true) == (0, 1)
  expect not group.record_crash(Batch { loan: 1, group: 0, first: 0, size: 1 }, 1)
  expect group.witnesses.is_empty()
}

test "a worker that has the message is heard before a late witness sets it aside" {
  var group = group_of(1)
  _ = group.crash(worker: 0)
  reclaimed = group.lend(2)
  group.take_back(reclaimed)
  current = group.lend(3)
  expect group.record_crash(reclaimed, 1) and not group.is_set_aside()
  if each(true, false) {
    group.complete(current, 2)
    expect group.is_finished() and not group.is_set_aside()
  } else {
    group.take_back(current)
    expect group.is_set_aside()
  }
}

test "a retried message goes out alone, and then batches are full again" {
  var group = group_of(10)
  expect not group.retry(0, last_loan: 1)
  for worker in [0, 0, 0, 0, 1] { _ = group.crash(worker) }
  expect not group.retry(1, last_loan: 1)
  expect group.retry(0, last_loan: 1) and not group.retry(0, last_loan: 1)
  expect group.history.is_empty() and group.witnesses.is_empty()
  for expected in [(0, 1), (1, 8)] { expect group.attempt(goes_well: true) == expected }
}
