// Which idle workers the broker calls, and when. An idle worker asks for work less and less often,
// so if a group is left waiting, the broker calls the workers to make them ask. Any of them may be
// dead or cut off, and any call may be lost, so it calls them all, and again until they answer.
import ./protocol { WorkerId }

data Idler {
  turned_away_at: Duration? = none,  // When the broker had nothing for it, if that's the last word.
  unanswered: Duration = 0s,         // How long the broker has spent calling it in vain.
  next_call: Duration = 0s,
}

pub type Pager {
  lease: Duration,
  idlers: Map<WorkerId, Idler> = Map(),  // The workers whose last report was idle.
  work_added_at: Duration = 0s,
  pub readonly next_round: Duration? = none,  // When `round` next has something to do.
}

pub fn Pager.new(lease: Duration) -> Pager { Pager { lease } }

// Notes a worker's request for work. One that got a reply stays on the list, in case that's lost.
pub fn Pager.note_idle(edit self, worker: WorkerId, got_reply: Bool, now: Duration) {
  if got_reply {
    @idlers.get_or_insert(worker, Idler {}).turned_away_at = none
  } else {
    @idlers[worker] = Idler { turned_away_at: now }
  }
}

// A worker that's been busy asks by itself as soon as it's free, or back from a crash.
pub fn Pager.note_busy(edit self, worker: WorkerId) { _ = @idlers.swap_remove(worker) }

// Notes that a group has become free to lend.
pub fn Pager.note_work(edit self, now: Duration) {
  @work_added_at = now
  @plan_round(now + @grace())
}

// How long a group is left to the workers that ask by themselves. A call and its answer take less
// than half a lease, so the group is still lent within one.
fn Pager.grace(self) -> Duration { @lease / 3 }

fn Pager.plan_round(edit self, at: Duration) { @next_round = min(@next_round else at, at) }

// Returns the workers to call now. `waiting_since` is for the group that has waited longest.
pub fn Pager.round(edit self, now: Duration, waiting_since: Duration?) -> List<WorkerId> {
  due = @next_round else return []
  if now < due { return [] }
  @next_round = none
  since = waiting_since else return []
  if now < since + @grace() {
    @plan_round(since + @grace())
    return []
  }

  var called = List<WorkerId>(), next_call: Duration? = none
  grace = @grace()
  for worker, edit idler in @idlers {
    if idler.turned_away_at is some(at) and at > @work_added_at { continue }
    if idler.next_call <= now {
      // The calls slow down as a worker's reports do, so that years of them are only thousands.
      called.push(worker)
      idler.next_call = now + idler.unanswered / 100
      idler.unanswered += max(grace, idler.unanswered / 100)
    }

    next_call = min(next_call else idler.next_call, idler.next_call)
  }

  if next_call is some(at) { @plan_round(max(at, now + grace)) }
  called
}
