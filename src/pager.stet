// Which idle workers the broker calls, and when. An idle worker asks for work less and less often,
// so if a group is left waiting, the broker calls workers to make them ask. It starts with one for
// each group. But those may be dead or cut off, and any call may be lost, so it goes on to call
// them all, and again until they answer.
//
// New work is first left for a while, the grace, to the workers that ask by themselves. A group is
// new work when it joins the line, and again, for its witnesses, when its wait ends.
import ./line { Backlog, Line }
import ./protocol { WorkerId }

data Idler {
  asked_at: Duration,                // When it sent the latest request that has arrived.
  turned_away_at: Duration? = none,  // When the broker had nothing for it, if that's the last word.
  unanswered: Duration = 0s,         // How long the broker has spent calling it in vain.
  next_call: Duration = 0s,
}

// Whether the worker has been turned away since this work came, so that it's no use calling it.
fn Idler.has_seen(self, work_added_at: Duration) -> Bool {
  @turned_away_at is some(at) and at > work_added_at
}

// Calls slow down, so that years of them are only thousands. One may then wait as long again for a
// round, so they're at most a hundredth of the time apart, like a worker's reports.
fn Idler.pause(self) -> Duration { @unanswered / 200 }

fn Idler.note_call(edit self, now: Duration, shortest_pause: Duration) {
  @next_call = now + @pause()
  @unanswered += max(shortest_pause, @pause())
}

pub type Pager {
  lease: Duration,
  idlers: Map<WorkerId, Idler> = Map(),  // The workers whose latest report was idle.
  work_added_at: Duration = 0s,
  next_round: Duration? = none,  // When `round` next has something to do.
}

pub fn Pager.new(lease: Duration) -> Pager { Pager { lease } }

// Notes a worker's request for work. Unless the broker had nothing for it, it may still need a
// call, since a reply can be lost.
pub fn Pager.note_idle(
  edit self,
  worker: WorkerId,
  sent_at: Duration,
  is_turned_away: Bool,
  now: Duration,
) {
  edit idler = @idlers.get_or_insert(worker, Idler { asked_at: sent_at })
  idler.asked_at = max(idler.asked_at, sent_at)
  if is_turned_away {
    idler = Idler { asked_at: idler.asked_at, turned_away_at: now }
  } else {
    idler.turned_away_at = none
  }
}

// A worker that's been busy asks by itself as soon as it's free, or back from a crash. But if it
// has asked since it sent this report, it may be asleep by now.
pub fn Pager.note_busy(edit self, worker: WorkerId, sent_at: Duration) {
  if @idlers.get(worker) is some(idler) and idler.asked_at <= sent_at {
    _ = @idlers.swap_remove(worker)
  }
}

// Notes when a group became free to lend, or free to go back to its witnesses.
pub fn Pager.note_work(edit self, at: Duration) {
  @work_added_at = max(@work_added_at, at)
  @plan_round(at + @grace())
}

// Notes that a group is held back. Its missing workers may just have slept through their loans.
pub fn Pager.note_hold(edit self, now: Duration) { @plan_round(now + @grace()) }

// How long a group is left to the workers that ask by themselves.
fn Pager.grace(self) -> Duration { @lease / 3 }

fn Pager.plan_round(edit self, at: Duration) { @next_round = min(@next_round else at, at) }

// When `workers_to_call` next has something to do: at the next round, or once a wait has been over
// for the grace.
pub fn Pager.next_call_time(self, line: Line) -> Duration? {
  wait_end = line.next_wait_end() else return @next_round
  grace_end = wait_end + @grace()
  min(grace_end, @next_round else grace_end)
}

pub fn Pager.workers_to_call(
  edit self,
  edit line: Line,
  has_holds: Bool,
  now: Duration,
) -> List<WorkerId> {
  claim line.only_opened(old line)

  // A wait that ended this long ago has had its grace, so noting it makes a round due at once.
  ended_by = now - @grace()
  if line.take_ended_waits(ended_by) { @note_work(ended_by) }
  @round(now, line.backlog(), has_holds)
}

// Returns the workers to call now, if a round is due.
fn Pager.round(edit self, now: Duration, backlog: Backlog?, has_holds: Bool) -> List<WorkerId> {
  due = @next_round else return []
  if now < due { return [] }
  @next_round = none

  var called = List<WorkerId>()
  if backlog is some(Backlog { since, size }) {
    // A call and its answer take less than half a lease, so this is still in time.
    last_chance = since + @lease / 2
    if now >= last_chance { return @call_all(now, @work_added_at) }
    if now < since + @grace() {
      @plan_round(since + @grace())
    } else {
      @plan_round(last_chance)
      called = @call_some(size, now)
    }
  }

  // A worker that's been turned away isn't missing, whenever that was.
  if has_holds { called.append(@call_all(now, work_added_at: 0s)) }
  called
}

// Calls up to `count` workers that have left no call unanswered.
fn Pager.call_some(edit self, count: Size, now: Duration) -> List<WorkerId> {
  var called = List<WorkerId>()
  grace = @grace()
  for worker, edit idler in @idlers {
    if called.size == count { break }
    if idler.has_seen(@work_added_at) or idler.unanswered > 0s { continue }
    idler.note_call(now, grace)
    called.push(worker)
  }

  called
}

// Calls each worker that's due, unless it has seen the work that was added by then. The next round
// comes after the shortest of their pauses, so that they share their rounds.
fn Pager.call_all(edit self, now: Duration, work_added_at: Duration) -> List<WorkerId> {
  var called = List<WorkerId>(), shortest: Duration? = none
  grace = @grace()
  for worker, edit idler in @idlers {
    if idler.has_seen(work_added_at) { continue }
    shortest = min(shortest else idler.pause(), idler.pause())
    if idler.next_call <= now {
      idler.note_call(now, grace)
      called.push(worker)
    }
  }

  if shortest is some(pause) { @plan_round(now + max(pause, grace)) }
  called
}
