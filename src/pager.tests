// Workers 0 and 1 have been idle from the start, and a group became free at 1h.
fn with_work() -> Pager {
  var pager = Pager.new(lease: 3s)
  for worker in 0..2 {
    pager.note_idle(worker, sent_at: 0s, is_turned_away: true, 0s)
  }

  pager.note_work(1h)
  pager
}

// Runs the next round, while that group is still waiting.
fn Pager.next(edit self) -> (Duration, List<WorkerId>) {
  now = @next_round else panic("no round is planned")
  (now, @round(now, Backlog { size: 1, since: 1h }, has_holds: false))
}

test "nobody is called if workers take each group soon enough by themselves" {
  var pager = with_work()
  expect pager.round(1h + 999ms, Backlog { size: 1, since: 1h }, has_holds: false).is_empty()
  expect pager.round(1h + 1s, Backlog { size: 1, since: 1h + 500ms }, has_holds: false).is_empty()
  expect pager.round(1h + 1500ms, none, has_holds: false).is_empty() and pager.next_round is none
}

test "a worker is called until it's at work, or has been turned away again" {
  var pager = with_work()
  expect pager.next() == (1h + 1s, [0])
  expect pager.next() == (1h + 1500ms, [0, 1])
  pager.note_idle(0, sent_at: 1h + 1510ms, is_turned_away: true, 1h + 1520ms)
  pager.note_idle(1, sent_at: 1h + 1510ms, is_turned_away: false, 1h + 1520ms)
  expect pager.next() == (1h + 2500ms, [1])
  pager.note_busy(1, sent_at: 1h + 2530ms)
  expect pager.next() == (1h + 3500ms, []) and pager.next_round is none
}

test "a worker that didn't answer isn't the first to be called next time" {
  var pager = with_work()
  expect pager.next() == (1h + 1s, [0])
  expect pager.round(1h + 1500ms, none, has_holds: false).is_empty()
  pager.note_work(2h)
  expect pager.round(2h + 1s, Backlog { size: 1, since: 2h }, has_holds: false) == [1]
}

test "years of rounds are only thousands, with workers that are out of step or ask but can't hear" {
  var pager = with_work(), rounds = 0
  while pager.next().0 < 1_000_000h {
    pager.note_idle(0, sent_at: 1h, is_turned_away: false, 1h)
    if rounds < 1000 {
      pager.note_idle(2 + rounds / 10, sent_at: 1h, is_turned_away: false, 1h)
    }

    rounds += 1
    expect rounds < 5000
  }
}

test "a hold is a reason to call only the workers that may have missed a loan" {
  var pager = Pager.new(lease: 3s)
  for worker in 0..2 {
    pager.note_idle(worker, sent_at: 0s, is_turned_away: worker == 0, 10ms)
  }

  pager.note_hold(1h)
  expect pager.round(1h + 1s, none, has_holds: true) == [1]
  expect pager.round(1h + 2s, none, has_holds: false).is_empty() and pager.next_round is none
}

test "a worker is idle or busy by its latest report, whichever arrives last" {
  var pager = Pager.new(lease: 3s)
  for worker in 0..2 {
    for sent_at in [2m, 0s] { pager.note_idle(worker, sent_at, is_turned_away: true, 5m) }
  }

  pager.note_busy(0, sent_at: 1m)
  pager.note_busy(1, sent_at: 3m)
  pager.note_work(1h)
  expect pager.next() == (1h + 1s, [0]) and pager.next() == (1h + 1500ms, [0])
}
