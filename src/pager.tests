// Workers 0 and 1 have been idle from the start, and a group became free at 1h.
fn with_work() -> Pager {
  var pager = Pager.new(lease: 3s)
  for worker in 0..2 { pager.note_idle(worker, got_reply: false, 0s) }
  pager.note_work(1h)
  pager
}

// Runs the next round, while that group is still waiting.
fn Pager.next(edit self) -> (Duration, List<WorkerId>) {
  now = @next_round else panic("no round is planned")
  (now, @round(now, waiting_since: 1h))
}

test "nobody is called if workers take each group soon enough by themselves" {
  var pager = with_work()
  expect pager.round(1h + 999ms, waiting_since: 1h).is_empty()
  expect pager.round(1h + 1s, waiting_since: 1h + 500ms).is_empty()
  expect pager.round(1h + 1500ms, waiting_since: none).is_empty() and pager.next_round is none
}

test "a worker is called until it's at work, or has been turned away again" {
  var pager = with_work()
  expect pager.next() == (1h + 1s, [0, 1])
  pager.note_idle(0, got_reply: false, 1h + 1020ms)
  pager.note_idle(1, got_reply: true, 1h + 1020ms)
  expect pager.next() == (1h + 2s, [1])
  pager.note_busy(1)
  expect pager.next() == (1h + 3s, []) and pager.next_round is none
}

test "years of calls are only thousands, even to a worker that asks but can't hear" {
  var pager = with_work(), rounds = 0
  while pager.next().0 < 1_000_000h {
    pager.note_idle(0, got_reply: true, 1h)
    rounds += 1
    expect rounds < 2000
  }
}
