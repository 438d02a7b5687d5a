// The broker's rules: who gets which group, for how long, and whose word counts.
import ./events { Event }
import ./group { Absence, Group }
import ./line { Line }
import ./pager { Pager }
import ./protocol { Batch, GroupId, LoanId, Outcome, Policy, Reply, Report, WorkerId }

pub data Lease { batch: Batch, deadline: Duration }

type LeaseEnd = finished | returned | reclaimed

pub type Broker {
  pub readonly policy: Policy,
  pub readonly groups: List<Group>,
  pub readonly leases: Map<WorkerId, Lease> = Map(),
  last_lent: Map<WorkerId, Batch> = Map(),  // Each worker's latest loan, even if it has ended.
  pub readonly last_loan: LoanId = 0,
  lobby: Lobby,
}
  claim every id, group in @groups { group.id == id and identical(group.policy, @policy) }
  claim every method {
    @groups.size == (old @groups).size and identical(@policy, old @policy)
  }
  claim every method {
    every id in 0..@groups.size { @groups[id].size == (old @groups)[id].size }
  }

  claim every method {
    every id in 0..@groups.size { (old @groups)[id].history.is_prefix_of(@groups[id].history) }
  }

  // No group is forgotten: one that could move is in line, and one that's on loan has a lease.
  claim every id, group in @groups { group.is_ready() == @lobby.line.is_waiting(id) }

  claim every id, group in @groups {
    if group.lent is not none {
      any _, lease in @leases { lease.batch.group == id }
    }
  }

  // Nor is one that's held back: it has a time to stop waiting, when either worker's time is up.
  claim every id, group in @groups {
    @lobby.holds.get(id)
      == if group.is_held_back() {
        some(min(group.missing[0].deadline(@policy), group.missing[1].deadline(@policy)))
      } else {
        none
      }
  }

  claim every id, _ in @lobby.holds { id < @groups.size }

  // A worker only skips the groups that it's a witness against.
  claim @lobby.line.is_fair_to(@groups)

  // No group has a place in line while it's on loan, so none gets extra turns.
  claim every id, group in @groups { group.lent is none or @lobby.line.place_of(id) is none }

  // Each lease is its group's one loan, so no two workers have a lease on the same group.
  claim every _, lease in @leases {
    lease.batch.group < @groups.size and @groups[lease.batch.group].lent == lease.batch
  }

  claim every one, its in @leases {
    every other, theirs in @leases { one == other or its.batch.group != theirs.batch.group }
  }

  // No report, timeout or restart moves a group that has a message set aside.
  claim every method except [release, retry] {
    every id in 0..@groups.size {
      if (old @groups)[id].is_set_aside() {
        @groups[id].is_set_aside() and @groups[id].history == (old @groups)[id].history
      }
    }
  }

  // Only a worker's report or the operator moves a group, or changes who has witnessed against it.
  claim every pub method except [receive, release, retry] {
    every id in 0..@groups.size { holds_still((old @groups)[id], @groups[id]) }
  }

  // Unless the group gets past its batch, only a report or the time ends a worker's absence.
  claim every pub method except [receive, reclaim, end_overdue_holds] {
    every id in 0..@groups.size {
      every absence in (old @groups)[id].missing { accounts_for(@groups[id], absence) }
    }
  }

  // Only its holder's report or its deadline ends a lease.
  claim every pub method except [receive, reclaim] {
    every worker: WorkerId {
      @leases.get(worker)?.batch == (old @leases).get(worker)?.batch
    }
  }

  // Loans are numbered in order, so a group's `retried_after` parts those from before its last
  // retry from those since.
  claim every method { @last_loan >= old @last_loan }
  claim every _, lease in @leases { lease.batch.loan <= @last_loan }
  claim every group in @groups { group.retried_after <= @last_loan }
  claim every method except [retry] {
    every id in 0..@groups.size { @groups[id].retried_after == (old @groups)[id].retried_after }
  }

  // Only a worker's report leads to a loan.
  claim every pub method except [receive] { @last_lent == old @last_lent }

spec fn holds_still(was: Group, now: Group) -> Bool {
  now.history == was.history and now.witnesses == was.witnesses
}

spec fn only_absences_ended(was: Group, now: Group) -> Bool {
  holds_still(was, now) and now.lent == was.lent and now.missing.size <= was.missing.size
}

spec fn accounts_for(group: Group, absence: Absence) -> Bool {
  group.missing.has(absence) or absence.batch.end() <= group.next()
}

pub spec fn is_overdue(absence: Absence, policy: Policy, now: Duration) -> Bool {
  now
    >= absence.since
      + ((policy.own_restarts.get(absence.worker) else policy.restart) + policy.lease)
}

// `sizes` has the number of messages in each group.
pub fn Broker.new(sizes: [Size], policy: Policy) -> Broker {
  claim identical(result.policy, policy)
    and result.groups.size == sizes.size
    and result.leases.is_empty()
  claim every id, group in result.groups {
    group.size == sizes[id] and group.history.is_empty() and group.witnesses.is_empty()
  }

  groups = List.filled_by(sizes.size, id => Group.new(id, sizes[id], policy))
  var line = Line.new(sizes.size, first_wait: policy.lease * 4)
  for id, group in groups {
    invariant line.is_fair_to(groups)
    invariant every other, it in groups { line.is_waiting(other) == (other < id and it.is_ready()) }

    if group.is_ready() { line.join(id, 0s) }
  }

  Broker { policy, groups, lobby: Lobby { line, pager: Pager.new(policy.lease) } }
}

// Whether every group is finished or waiting for an operator.
pub fn Broker.is_at_rest(self) -> Bool {
  claim if result {
    every group in @groups { group.is_finished() or group.is_set_aside() }
  }

  @leases.is_empty()
    and @lobby.line.is_empty()
    and @lobby.holds.all((id, _) => @groups[id].is_set_aside())
}

// Acts on a worker's report. There's no reply if there's nothing for that worker to do.
pub fn Broker.receive(edit self, report: Report, now: Duration, edit log: List<Event>) -> Reply? {
  // A group moves only when the worker that has its lease says that the batch is finished.
  claim every id in 0..@groups.size {
    @groups[id].history == (old @groups)[id].history
      or (report.status is :ended(batch, :finished)
        and batch.group == id
        and (old @leases).get(report.worker)?.batch == batch
        and @groups[id].next() == batch.end())
  }

  // A worker becomes a witness only by saying that it crashed with that message alone, in a batch
  // that was lent since the last retry.
  claim every id in 0..@groups.size {
    @groups[id].witnesses == (old @groups)[id].witnesses
      or @groups[id].witnesses.is_empty()
      or (report.status is :ended(batch, :crashed)
        and batch.group == id
        and batch.size == 1
        and batch.first == @groups[id].next()
        and batch.loan > @groups[id].retried_after
        and @groups[id].witnesses == (old @groups)[id].witnesses + [report.worker])
  }

  // The worker's permission runs out no later than the broker's deadline for it.
  claim if result is some(:lease(batch, until)) and report.sent_at <= now {
    @leases.get(report.worker) is some(lease) and lease.batch == batch and until <= lease.deadline
  }

  // A report leaves the other workers' leases alone. Its sender keeps its own, unless it says that
  // this very loan has ended. Only a report of working, however late, gives a new term.
  claim every other: WorkerId {
    other == report.worker or @leases.get(other) == (old @leases).get(other)
  }

  claim if (old @leases).get(report.worker) is some(was) {
    match report.status {
      :ended(batch, _) => if batch == was.batch {
        not @leases.has(report.worker)
      } else {
        @leases.get(report.worker) == was
      }
      :idle(_) => @leases.get(report.worker) == was
      :working => @leases.get(report.worker)
        == Lease { batch: was.batch, deadline: now + @policy.lease }
    }
  }

  // Work that's finished under a lease is completed, and credited to that worker.
  claim if report.status is :ended(batch, :finished)
      and (old @leases).get(report.worker)?.batch == batch {
    @groups[batch.group].next() == batch.end()
      and every passed in @groups[batch.group].history[batch.first..] {
        passed.fate == :completed(report.worker)
      }
  }

  // A lone crash since the last retry always counts, however late, and a report makes the broker
  // forget no witness unless the group moves.
  claim if report.status is :ended(batch, :crashed) and batch.size == 1 {
    @groups[batch.group].next() != batch.first
      or batch.loan <= @groups[batch.group].retried_after
      or @groups[batch.group].witnesses.has(report.worker)
      or @groups[batch.group].is_set_aside()
  }

  claim every id in 0..@groups.size {
    @groups[id].next() > (old @groups)[id].next()
      or (old @groups)[id].witnesses.is_prefix_of(@groups[id].witnesses)
  }

  // Whatever has become of the other groups, a free worker that asks is lent something if a group
  // is waiting that it isn't a witness against, as long as it has heard of its last loan and
  // its request is less than a lease old.
  claim if report.status is :idle(heard_of)
      and heard_of >= (old self).last_lent_to(report.worker)
      and now - report.sent_at < @policy.lease {
    every group in old @groups {
      if group.is_ready() and not group.witnesses.has(report.worker) {
        result is some(:lease(_, _))
      }
    }
  }

  // One that hasn't is told of that loan and gets no other, so a worker that can't hear costs one.
  claim if report.status is :idle(heard_of) and heard_of < (old self).last_lent_to(report.worker) {
    @leases == old @leases
      and (@leases.has(report.worker) or result == :withdrawn(@last_lent_to(report.worker)))
  }

  // A new loan goes only to a worker that has heard of its last and asked less than a lease ago,
  // and has a whole term.
  claim every id: WorkerId {
    if not (old @leases).has(id) and @leases.get(id) is some(lease) {
      report.status is :idle(heard_of)
        and heard_of >= (old self).last_lent_to(id)
        and now - report.sent_at < @policy.lease
        and lease.deadline == now + @policy.lease
        and lease.batch.loan == @last_lent_to(id)
        and lease.batch.loan > old @last_loan
    } else {
      @last_lent_to(id) == (old self).last_lent_to(id)
    }
  }

  // A report only ends its own sender's absence, and not if it was sent before the reclaim.
  claim every id in 0..@groups.size {
    every absence in (old @groups)[id].missing {
      accounts_for(@groups[id], absence)
        or (absence.worker == report.worker and absence.since <= report.sent_at)
    }
  }

  // A worker is only let off reporting an outcome once that outcome has been heard.
  claim if result is some(:noted(loan)) { report.status is :ended(batch, _) and batch.loan == loan }

  @hear_from_missing(report, now, edit log)
  if report.status is not :idle(_) { @lobby.pager.note_busy(report.worker, report.sent_at) }
  match report.status {
    :idle(heard_of) => @answer_request(report, heard_of, now, edit log)
    :working => {
      if edit @leases.get(report.worker) is some(lease) { lease.deadline = now + @policy.lease }
      @grant(report, now)
    }
    :ended(batch, outcome) => {
      @hear_outcome(report.worker, batch, outcome, now, edit log)
      :noted(batch.loan)
    }
  }
}

// A worker may be able to ask, but not to hear. So an idle one that has a lease is told again, but
// gets no more time, and one that missed its last loan has to hear of that before another.
fn Broker.answer_request(
  edit self,
  report: Report,
  heard_of: LoanId,
  now: Duration,
  edit log: List<Event>,
) -> Reply? {
  // The prover needs this for `receive`'s claims, or its search gets lost in the line.
  claim every id in 0..@groups.size {
    holds_still((old @groups)[id], @groups[id]) and @groups[id].missing == (old @groups)[id].missing
  }

  worker = report.worker
  var is_turned_away = false, reply: Reply? = none
  if @leases.has(worker) {
    reply = @grant(report, now)
  } else if heard_of < @last_lent_to(worker) {
    reply = :withdrawn(@last_lent_to(worker))
  } else if now - report.sent_at < @policy.lease {
    // An older request gets nothing, since a lease that answered it would have run out already.
    @lend_next(worker, now, edit log)
    reply = @grant(report, now)
    is_turned_away = reply is none
  }

  @lobby.pager.note_idle(worker, report.sent_at, is_turned_away, now)
  reply
}

// A crash is evidence however late it's reported, but work counts only under a current lease.
fn Broker.hear_outcome(
  edit self,
  worker: WorkerId,
  batch: Batch,
  outcome: Outcome,
  now: Duration,
  edit log: List<Event>,
) {
  if outcome is :crashed { @hear_witness(worker, batch, edit log) }
  if @leases.get(worker)?.batch != batch { return }
  is_finished = outcome is :finished
  log.push(if is_finished { :completed(worker, batch) } else { :returned(worker, batch) })
  @end_lease(worker, if is_finished { :finished } else { :returned }, now, edit log)
}

fn Broker.last_lent_to(self, worker: WorkerId) -> LoanId { @last_lent.get(worker)?.loan else 0 }

// Any report shows that a missing worker is up, unless it was sent before the reclaim. A worker is
// heard from before it gets another loan, so it can only be missing with its last.
fn Broker.hear_from_missing(edit self, report: Report, now: Duration, edit log: List<Event>) {
  claim identical(@leases, old @leases) and identical(@last_lent, old @last_lent)
  claim every id in 0..@groups.size { only_absences_ended((old @groups)[id], @groups[id]) }
  claim every id in 0..@groups.size {
    every absence in (old @groups)[id].missing {
      @groups[id].missing.has(absence)
        or (absence.worker == report.worker and absence.since <= report.sent_at)
    }
  }

  id = @last_lent.get(report.worker)?.group else return
  absence = @groups[id].missing.first_where(it => it.worker == report.worker) else return
  if absence.since <= report.sent_at { @end_absence(absence, now, edit log) }
}

fn Broker.end_absence(edit self, absence: Absence, now: Duration, edit log: List<Event>) {
  id = absence.batch.group
  was_held_back = @groups[id].is_held_back()
  @groups[id].end_absence(absence)
  if was_held_back { @lobby.place(@groups[id], now, edit log) }
}

// Gives a worker the time that's left on its lease. The worker's is counted from when it sent its
// report, and the broker's from when that arrived. So the worker always stops before the broker
// lends its group to another.
fn Broker.grant(self, report: Report, now: Duration) -> Reply? {
  lease = try @leases.get(report.worker)
  :lease(lease.batch, lease.deadline - (now - report.sent_at))
}

fn Broker.lend_next(edit self, worker: WorkerId, now: Duration, edit log: List<Event>) {
  require not @leases.has(worker)

  id = @lobby.line.take_turn(worker, @groups, now) else return
  @last_loan += 1
  batch = @groups[id].lend(@last_loan)
  @leases[worker] = Lease { batch, deadline: now + @policy.lease }
  @last_lent[worker] = batch
  log.push(:lent(worker, batch))
}

fn Broker.hear_witness(edit self, worker: WorkerId, batch: Batch, edit log: List<Event>) {
  edit accused = @groups[batch.group]
  if not accused.record_crash(batch, worker) { return }
  log.push(:witnessed(worker, batch))

  // If the group is on loan, this is left until `end_lease`.
  if accused.is_set_aside() { @lobby.set_aside(accused, edit log) }
}

fn Broker.end_lease(
  edit self,
  worker: WorkerId,
  how: LeaseEnd,
  now: Duration,
  edit log: List<Event>,
) {
  require @leases.has(worker)

  // The group can only join the back of the line.
  claim @lobby.line.extends(old @lobby.line)

  // It changes no other group or lease, and a reclaim leaves the worker missing.
  spec ended = (old @leases)[worker].batch
  claim every id in 0..@groups.size {
    id == ended.group or identical(@groups[id], (old @groups)[id])
  }

  claim every other: WorkerId {
    @leases.get(other) == if other == worker { none } else { (old @leases).get(other) }
  }

  claim if how is :reclaimed {
    holds_still((old @groups)[ended.group], @groups[ended.group])
      and @groups[ended.group].missing.has(Absence { worker, batch: ended, since: now })
      and every absence in (old @groups)[ended.group].missing {
        @groups[ended.group].missing.has(absence) or is_overdue(absence, @policy, now)
      }
  }

  batch = @leases[worker].batch
  _ = @leases.swap_remove(worker)
  edit group = @groups[batch.group]
  match how {
    :finished => group.complete(batch, worker)
    :returned => group.take_back(batch)
    :reclaimed => group.reclaim(batch, worker, now)
  }

  @lobby.place(group, now, edit log)

  // Its last witness may have reported while it was on loan.
  if group.is_set_aside() { @lobby.set_aside(group, edit log) }
}

// When `reclaim` or `end_overdue_holds` next has something to do, unless a report comes first.
pub fn Broker.next_deadline(self) -> Duration? {
  claim every _, until in @lobby.holds { result is some(at) and at <= until }

  (@leases.map((_, lease) => lease.deadline) + @lobby.holds.values()).min()
}

// Takes back the batches of the workers that have been silent for a whole lease.
pub fn Broker.reclaim(edit self, now: Duration, edit log: List<Event>) {
  // Silence completes nothing and blames nothing.
  claim every id in 0..@groups.size { holds_still((old @groups)[id], @groups[id]) }

  // A lease is kept until its deadline, and no longer.
  claim every worker, lease in old @leases { @leases.has(worker) == (now < lease.deadline) }
  claim every worker, lease in @leases { (old @leases).get(worker) == lease }

  // A silent worker is missing from now on, and stays so for its restart time and a lease.
  claim every worker, lease in old @leases {
    now < lease.deadline
      or @groups[lease.batch.group].missing.has(Absence { worker, batch: lease.batch, since: now })
  }

  claim every id in 0..@groups.size {
    every absence in (old @groups)[id].missing {
      @groups[id].missing.has(absence) or is_overdue(absence, @policy, now)
    }
  }

  expired = @leases.filter((_, held) => held.deadline <= now)
  for worker, lease in expired {
    invariant every other, _ in old @leases {
      @leases.has(other) == (_rest.has(other) or not expired.has(other))
    }

    invariant every id in 0..@groups.size { holds_still((old @groups)[id], @groups[id]) }
    invariant every other, held in @leases { (old @leases).get(other) == held }
    invariant every other, held in old @leases {
      @leases.has(other) or @groups[held.batch.group].missing.has(Absence {
        worker: other,
        batch: held.batch,
        since: now,
      })
    }

    invariant every id in 0..@groups.size {
      every absence in (old @groups)[id].missing {
        @groups[id].missing.has(absence) or is_overdue(absence, @policy, now)
      }
    }

    log.push(:reclaimed(worker, lease.batch))
    @end_lease(worker, :reclaimed, now, edit log)
  }
}

// Stops holding groups back for workers that have been missing for their restart time and a lease.
pub fn Broker.end_overdue_holds(edit self, now: Duration, edit log: List<Event>) {
  // No hold outlasts either worker's time, and no worker's time is cut short.
  claim every group in @groups {
    not group.is_held_back()
      or every absence in group.missing { not is_overdue(absence, @policy, now) }
  }

  claim every id in 0..@groups.size {
    every absence in (old @groups)[id].missing {
      @groups[id].missing.has(absence) or is_overdue(absence, @policy, now)
    }
  }

  claim identical(@leases, old @leases)
  claim every id in 0..@groups.size { only_absences_ended((old @groups)[id], @groups[id]) }

  overdue = @lobby.holds.filter((_, until) => until <= now)
  for id, _ in overdue {
    invariant every other: GroupId {
      @lobby.holds.get(other)
        == if overdue.has(other) and not _rest.has(other) {
          none
        } else {
          (old @lobby.holds).get(other)
        }
    }

    invariant every other in 0..@groups.size {
      every absence in (old @groups)[other].missing {
        @groups[other].missing.has(absence) or is_overdue(absence, @policy, now)
      }
    }

    expired = @groups[id].first_to_expire()
    prove is_overdue(expired, @policy, now)
    @end_absence(expired, now, edit log)
  }
}

// When `call_workers` next has something to do.
pub fn Broker.next_call_time(self) -> Duration? { @lobby.pager.next_call_time(@lobby.line) }

// Calls idle workers if a group is left waiting or held back.
pub fn Broker.call_workers(edit self, now: Duration) -> List<(WorkerId, Reply)> {
  // A call gives no permission, and never tells a worker that a loan is over while it has a lease.
  claim every call in result { call.1 is :call(_) and not @leases.has(call.0) }
  claim @groups == old @groups and @leases == old @leases

  called =
    @lobby.pager.workers_to_call(edit @lobby.line, has_holds: not @lobby.holds.is_empty(), now)
  called.filter(id => not @leases.has(id)).map(id => (id, Reply.call(@last_lent_to(id))))
}

// Starts again after a crash. The broker saves everything but its leases' deadlines before it
// replies. It gives each a whole new term, which covers any renewal that it has forgotten, and
// doesn't take its own absence for a worker's silence.
pub fn Broker.restart(edit self, now: Duration) {
  claim @groups == old @groups
  claim every _, lease in @leases { lease.deadline == now + @policy.lease }

  for _, edit lease in @leases { lease.deadline = now + @policy.lease }
}

// An operator's release of one message. Returns false, and does nothing, unless it's set aside.
pub fn Broker.release(
  edit self,
  id: GroupId,
  message: Size,
  now: Duration,
  edit log: List<Event>,
) -> Bool {
  claim result == ((old @groups)[id].is_set_aside() and (old @groups)[id].next() == message)
  claim if result { @groups[id].next() == message + 1 } else { @groups == old @groups }
  claim if result { @groups[id].witnesses.is_empty() }
  claim every other in 0..@groups.size { other == id or @groups[other] == (old @groups)[other] }
  claim @lobby.line.extends(old @lobby.line)

  if not @groups[id].release(message) { return false }
  log.push(:released(id, message))
  @lobby.place(@groups[id], now, edit log)
  true
}

// An operator's retry of one message. Returns false, and does nothing, unless it's set aside.
pub fn Broker.retry(
  edit self,
  id: GroupId,
  message: Size,
  now: Duration,
  edit log: List<Event>,
) -> Bool {
  claim result == ((old @groups)[id].is_set_aside() and (old @groups)[id].next() == message)
  claim if not result { @groups == old @groups }
  claim @groups[id].history == (old @groups)[id].history
  claim @groups[id].missing == (old @groups)[id].missing
  claim if result { not @groups[id].is_set_aside() and @groups[id].suspects == 1 }
  claim if result {
    @groups[id].witnesses.is_empty() and @groups[id].retried_after == @last_loan
  }

  claim every other in 0..@groups.size { other == id or @groups[other] == (old @groups)[other] }
  claim @lobby.line.extends(old @lobby.line)

  if not @groups[id].retry(message, @last_loan) { return false }
  log.push(:retried(id, message))
  @lobby.place(@groups[id], now, edit log)
  true
}

// Where groups wait between loans. Its methods bring it up to date with a group that has changed.
// They can't be the Broker's, because the prover needs the Broker's claims to hold at every call of
// its methods, and those that tie the lobby to the groups don't hold until these have run.
type Lobby {
  line: Line,

  // The groups that are held back, with the time when that ends at the latest. They aren't in line.
  holds: Map<GroupId, Duration> = Map(),
  pager: Pager,
}

// Places a group that was on loan, held back or set aside. That starts or ends its hold, and puts
// it in line if it's now free to lend.
fn Lobby.place(edit self, group: Group, now: Duration, edit log: List<Event>) {
  if group.is_held_back() {
    if not @holds.has(group.id) { @start_hold(group, now, edit log) }
    return
  }

  if @holds.swap_remove(group.id) is not none { log.push(:hold_ended(group.id)) }
  if group.is_ready() {
    @line.join(group.id, now)
    @pager.note_work(now)
  }
}

fn Lobby.start_hold(edit self, group: Group, now: Duration, edit log: List<Event>) {
  @holds[group.id] = group.first_to_expire().deadline(group.policy)
  @pager.note_hold(now)

  (earlier, later) = (group.missing[0], group.missing[1])
  size = min(earlier.batch.end(), later.batch.end()) - later.batch.first
  in_both = Batch { ..later.batch, size }
  log.push(:held_back(in_both, earlier.worker, later.worker))
}

// A message is set aside once it has enough witnesses and isn't on loan, whichever comes last.
fn Lobby.set_aside(edit self, group: Group, edit log: List<Event>) {
  log.push(:set_aside(group.id, group.next()))
  @line.set_aside(group.id)
}
