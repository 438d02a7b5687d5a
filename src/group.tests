fn group_of(size: Size) -> Group { Group.new(0, size, Policy { batch_size: 8 }) }

// Lends a batch and has it end well or badly. Returns its first position and its size.
fn Group.attempt(edit self, goes_well: Bool) -> (Int, Int) {
  batch = @lend(1)
  if goes_well { @complete(batch, 0) } else { @take_back(batch) }
  (batch.first, batch.size)
}

test "a healthy group goes out in full batches, one at a time" {
  var group = group_of(11)
  batch = group.lend(1)
  expect batch == Batch { loan: 1, group: 0, first: 0, size: 8 } and not group.is_ready()
  group.complete(batch, 2)
  expect group.history[7] == Passed { message: 7, fate: :completed(2) }
  expect group.attempt(goes_well: true) == (8, 3)
  expect group.is_finished() and not group.is_ready()
}

test "failed batches are halved until the bad message is alone" {
  var group = group_of(20)
  expect group.attempt(goes_well: false) == (0, 8)
  expect group.attempt(goes_well: true) == (0, 4)
  expect group.attempt(goes_well: false) == (4, 2)
  expect group.attempt(goes_well: true) == (4, 1)
  expect group.attempt(goes_well: false) == (5, 1)
  expect group.attempt(goes_well: false) == (5, 1)
}

test "batches are full again once every suspect is cleared" {
  var group = group_of(20)
  expect group.attempt(goes_well: false) == (0, 8)
  for expected in [(0, 4), (4, 2), (6, 1), (7, 1), (8, 8)] {
    expect group.attempt(goes_well: true) == expected
  }
}

test "an empty group is finished from the start" { expect group_of(0).is_finished() }
