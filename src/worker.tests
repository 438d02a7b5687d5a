const first = Batch { loan: 1, group: 0, first: 0, size: 4 }
const second = Batch { loan: 2, group: 0, first: 4, size: 4 }

fn Worker.says(edit self, now: Duration) -> Status? {
  var log = List<Event>()
  @tick(now, edit log)?.status
}

fn Worker.hear(edit self, reply: Reply, now: Duration) {
  var log = List<Event>()
  @receive(reply, now, edit log)
}

// A worker that has started the first batch, under a lease that runs out at 3s.
fn busy_worker() -> Worker {
  var worker = Worker.new(0, heartbeat: 1s)
  worker.hear(:lease(first, 3s), 0s)
  worker
}

test "a worker reports once a heartbeat" {
  var worker = Worker.new(0, heartbeat: 1s)
  expect worker.says(0s) == :idle(0) and worker.wake_time() == 1s
  expect worker.says(999ms) is none and worker.says(1s) == :idle(0)
}

test "a result is repeated until the broker notes it" {
  var worker = busy_worker(), log = List<Event>()
  worker.finish(first, 400ms, edit log)
  expect worker.says(400ms) == :ended(first, :finished)
  worker.hear(:noted(second.loan), 1s)
  worker.hear(:lease(second, 9s), 1s)
  expect worker.says(2s) == :ended(first, :finished)
  worker.hear(:noted(first.loan), 2s)
  expect worker.says(2s) == :idle(first.loan)

  worker.hear(:lease(first, 9s), 2s)  // This is a late copy.
  expect worker.batch() is none
}

test "a worker stops when its lease runs out" {
  var worker = busy_worker()
  worker.hear(:lease(first, 4s), 1s)
  worker.hear(:lease(first, 3500ms), 1s)  // This one was overtaken.
  expect worker.says(3900ms) == :working and worker.wake_time() == 4s
  expect worker.says(4s) == :ended(first, :gave_up)
}

test "a lease that has already run out isn't started, but is asked for again" {
  var worker = Worker.new(0, heartbeat: 1s)
  expect worker.says(2500ms) == :idle(0)
  worker.hear(:lease(first, 3s), 3s)
  expect worker.batch() is none and worker.says(3s) == :idle(0)
}

test "a restart reports a crash only if the work was under way" {
  var worker = busy_worker(), log = List<Event>()
  had_finished = each(true, false)
  if had_finished { worker.finish(first, 1s, edit log) }
  worker.restart(9s)
  expect worker.says(9s) == :ended(first, if had_finished { :finished } else { :crashed })
}

test "a worker slows down after a long silence, and speeds up when it's answered" {
  var worker = Worker.new(0, heartbeat: 1s)
  expect worker.says(100s) == :idle(0) and worker.wake_time() == 101s
  expect worker.says(1000s) == :idle(0) and worker.wake_time() == 1010s
  worker.hear(:lease(first, 1003s), 1000s)
  expect worker.says(1000s) == :working and worker.wake_time() == 1001s
}

test "an idle worker owns up to a withdrawn loan at once, but a crash is still reported" {
  var worker = Worker.new(0, heartbeat: 1s)
  expect worker.says(0s) == :idle(0)
  worker.hear(:withdrawn(first.loan), 20ms)
  expect worker.says(20ms) == :idle(first.loan)

  worker.hear(:lease(second, 3s), 40ms)
  worker.restart(9s)
  worker.hear(:withdrawn(second.loan), 9s)  // This answers a late copy of its request.
  expect worker.says(9s) == :ended(second, :crashed)
}

test "a call makes an idle worker ask once, and own up to a loan that it missed" {
  var worker = Worker.new(0, heartbeat: 1s)
  expect worker.says(1000s) == :idle(0)
  worker.hear(:call(first.loan), 1001s)
  expect worker.says(1001s) == :idle(first.loan) and worker.wake_time() == 1011010ms

  worker.hear(:lease(second, 1005s), 1002s)
  worker.hear(:call(first.loan), 1002s)  // This is a late copy.
  expect worker.batch() == second
}
