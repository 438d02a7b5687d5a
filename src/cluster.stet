// Proves the rules that take the broker and the workers together. The command doesn't use this.
//
// A Cluster holds the real nodes, and has a method for each thing that can happen to one. Its
// claims hold after any calls in any order. Every packet that was ever sent is kept, and may be
// delivered at any later time, again and again, or never. A node that's down is one that does
// nothing, and the Cluster only records that for a worker that a message has crashed.
import ./broker { Broker }
import ./events { Event }
import ./protocol { Batch, GroupId, Outcome, Policy, Reply, Report, WorkerId }
import ./worker { Worker }

pub data SentReply { to: WorkerId, reply: Reply }
pub data Attempt { worker: WorkerId, batch: Batch }

// A worker reached a fatal message in this batch.
pub data Poisoning { batch: Batch, message: Size, at: Duration }

pub type Cluster {
  pub readonly broker: Broker,
  pub readonly workers: List<Worker>,
  pub readonly now: Duration = 0s,
  pub readonly reports: List<Report> = [],
  pub readonly replies: List<SentReply> = [],

  // What really happened on the workers, whatever they've said.
  pub readonly finished: List<Attempt> = [],
  pub readonly crashed: List<Attempt> = [],
  pub readonly poisoned: Map<WorkerId, Poisoning> = Map(),  // Until each has restarted.
}
  // Two workers never have permission to work on the same group at once.
  claim every one in 0..@workers.size {
    every other in 0..@workers.size {
      if permitted(@workers[one], @now) is some(its)
          and permitted(@workers[other], @now) is some(theirs) {
        one == other or its.group != theirs.group
      }
    }
  }

  // A worker only has permission for the front of a group that has nothing set aside.
  claim every worker in @workers {
    if permitted(worker, @now) is some(batch) {
      batch.group < @broker.groups.size
        and batch.first == @broker.groups[batch.group].next()
        and not @broker.groups[batch.group].is_set_aside()
    }
  }

  // A message is only completed once the worker that's credited has finished a batch that held it.
  claim every id, group in @broker.groups {
    every passed in group.history {
      if passed.fate is :completed(worker) { held(@finished, worker, id, passed.message) }
    }
  }

  // Each witness against a message really did crash while it was running that message alone.
  claim every id, group in @broker.groups {
    every worker in group.witnesses { held_alone(@crashed, worker, id, group.next()) }
  }

  claim every id, group in @broker.groups {
    every passed in group.history {
      if passed.fate is :released(witnesses) {
        every worker in witnesses { held_alone(@crashed, worker, id, passed.message) }
      }
    }
  }

  // And that was in a batch that was lent since the message's last retry, which `retry` marks.
  claim every id, group in @broker.groups {
    every worker in group.witnesses {
      held_alone_after(@crashed, worker, id, group.next(), group.retried_after)
    }
  }

  claim every method {
    every id, group in (old @broker).groups {
      @broker.groups[id].retried_after >= group.retried_after
    }
  }

  // One message never has three workers down at once, however often it's retried.
  claim every one, first in @poisoned {
    every two, second in @poisoned {
      every three, third in @poisoned {
        if one < two < three and has_same_cause(first, second) and has_same_cause(first, third) {
          not (keeps_down(one, first, @broker.policy, @now)
            and keeps_down(two, second, @broker.policy, @now)
            and keeps_down(three, third, @broker.policy, @now))
        }
      }
    }
  }

  // The rest say why. What a worker reports is true.
  claim every id, worker in @workers {
    if worker.task is :reporting(batch, outcome) {
      is_true(@finished, @crashed, id, batch, outcome)
    }
  }

  claim every report in @reports {
    if report.status is :ended(batch, outcome) {
      is_true(@finished, @crashed, report.worker, batch, outcome)
    }
  }

  // The broker stands behind each permission until it runs out, and behind each reply that could
  // still give one.
  claim every id, worker in @workers {
    if worker.task is :running(batch, until) and @now < until {
      stands_behind(@broker, id, batch, until)
    }
  }

  claim every sent in @replies {
    sent.to < @workers.size
      and if sent.reply is :lease(batch, until) and @now < until {
        is_done_with(@workers[sent.to], batch) or stands_behind(@broker, sent.to, batch, until)
      }
  }

  // It only ends a lease early when the worker is done with that batch for good.
  claim every report in @reports {
    report.worker < @workers.size
      and report.sent_at <= @now
      and if report.status is :ended(batch, _) { is_done_with(@workers[report.worker], batch) }
  }

  // The broker keeps track of each worker that a message has down, and nothing that the worker has
  // sent can make it seem to be up.
  claim every id, it in @poisoned {
    id < @workers.size
      and @workers[id].batch() == it.batch
      and it.batch.group < @broker.groups.size
      and it.message < it.batch.end()
      and @broker.policy.lease > 0s
  }

  claim every id, it in @poisoned {
    if keeps_down(id, it, @broker.policy, @now) { keeps_track(@broker, id, it) }
  }

  claim every report in @reports {
    if @poisoned.get(report.worker) is some(it) { report.sent_at <= it.at }
  }

  // No reply names a loan that the broker has yet to make.
  claim every sent in @replies {
    if sent.reply is :lease(batch, _) { batch.loan <= @broker.last_loan }
  }

  // A renewal or a restart never brings a deadline forward.
  claim every _, lease in @broker.leases { lease.deadline <= @now + @broker.policy.lease }

  claim every id, worker in @workers { worker.id == id }

// The batch that a worker may work on now.
spec fn permitted(worker: Worker, now: Duration) -> Batch? {
  if worker.task is :running(batch, until) and now < until { batch } else { none }
}

spec fn held(attempts: [Attempt], worker: Int, group: Int, message: Int) -> Bool {
  any it in attempts {
    it.worker == worker and it.batch.group == group and it.batch.first <= message < it.batch.end()
  }
}

spec fn held_alone(attempts: [Attempt], worker: Int, group: Int, message: Int) -> Bool {
  any it in attempts {
    it.worker == worker
      and it.batch.group == group
      and it.batch.first == message
      and it.batch.size == 1
  }
}

spec fn held_alone_after(
  attempts: [Attempt],
  worker: Int,
  group: Int,
  message: Int,
  loan: Int,
) -> Bool {
  any it in attempts {
    it.worker == worker
      and it.batch.group == group
      and it.batch.first == message
      and it.batch.size == 1
      and it.batch.loan > loan
  }
}

spec fn is_true(
  finished: [Attempt],
  crashed: [Attempt],
  worker: WorkerId,
  batch: Batch,
  outcome: Outcome,
) -> Bool {
  match outcome {
    :finished => finished.has(Attempt { worker, batch })
    :crashed => crashed.has(Attempt { worker, batch })
    :gave_up => true
  }
}

spec fn stands_behind(broker: Broker, id: Int, batch: Batch, until: Duration) -> Bool {
  broker.leases.get(id) is some(lease) and lease.batch == batch and until <= lease.deadline
}

spec fn has_same_cause(one: Poisoning, other: Poisoning) -> Bool {
  one.batch.group == other.batch.group and one.message == other.message
}

// A message keeps a worker down for that worker's restart time. Any longer has some other cause.
spec fn keeps_down(id: WorkerId, it: Poisoning, policy: Policy, now: Duration) -> Bool {
  now < it.at + policy.restart_of(id)
}

// The worker still has its lease or is missing, unless its batch will never be lent again.
spec fn keeps_track(broker: Broker, id: Int, it: Poisoning) -> Bool {
  (broker.leases.get(id) is some(lease) and lease.batch == it.batch and it.at < lease.deadline)
    or (broker.groups.get(it.batch.group) is some(group)
      and (it.batch.end() <= group.next() or any absence in group.missing {
        absence.worker == id and absence.batch == it.batch and it.at < absence.since
      }))
}

spec fn is_done_with(worker: Worker, batch: Batch) -> Bool {
  batch.loan <= worker.last_loan and worker.batch() != batch
}

pub fn Cluster.new(
  sizes: [Size],
  policy: Policy,
  worker_count: Size,
  heartbeat: Duration,
) -> Cluster {
  Cluster {
    broker: Broker.new(sizes, policy),
    workers: List.filled_by(worker_count, id => Worker.new(id, heartbeat)),
  }
}

// Every node's clock shows the same time, which never goes back.
pub fn Cluster.wait(edit self, length: Duration) {
  require length >= 0s

  @now += length
}

pub fn Cluster.tick(edit self, id: WorkerId, edit log: List<Event>) {
  if @poisoned.has(id) { return }
  if @workers[id].tick(@now, edit log) is some(report) { @reports.push(report) }
}

pub fn Cluster.deliver_report(edit self, index: Size, edit log: List<Event>) {
  report = @reports[index]

  // The broker takes a worker's word for a crash, and this is why it may.
  prove if report.status is :ended(batch, :crashed) and batch.size == 1 {
    held_alone(@crashed, report.worker, batch.group, batch.first)
  }

  reply = @broker.receive(report, @now, edit log) else return
  @replies.push(SentReply { to: report.worker, reply })
}

pub fn Cluster.deliver_reply(edit self, index: Size, edit log: List<Event>) {
  sent = @replies[index]
  if @poisoned.has(sent.to) { return }
  @workers[sent.to].receive(sent.reply, @now, edit log)
}

// A worker gets to the end of the batch that it's running, if there is one.
pub fn Cluster.finish(edit self, id: WorkerId, edit log: List<Event>) {
  if @poisoned.has(id) { return }
  batch = @workers[id].batch() else return
  @finished.push(Attempt { worker: id, batch })
  @workers[id].finish(batch, @now, edit log)
}

// A worker that has permission to work reaches a fatal message in its batch, and goes down.
pub fn Cluster.poison(edit self, id: WorkerId, message: Size) {
  :running(batch, until) = @workers[id].task else return
  if @now < until and batch.first <= message < batch.end() and not @poisoned.has(id) {
    @poisoned[id] = Poisoning { batch, message, at: @now }
  }
}

// A worker comes back from a crash, which may have had any cause.
pub fn Cluster.restart_worker(edit self, id: WorkerId) {
  if @workers[id].batch() is some(batch) { @crashed.push(Attempt { worker: id, batch }) }
  _ = @poisoned.swap_remove(id)
  @workers[id].restart(@now)
}

pub fn Cluster.restart_broker(edit self) { @broker.restart(@now) }

pub fn Cluster.reclaim(edit self, edit log: List<Event>) { @broker.reclaim(@now, edit log) }

pub fn Cluster.end_overdue_holds(edit self, edit log: List<Event>) {
  @broker.end_overdue_holds(@now, edit log)
}

pub fn Cluster.call_workers(edit self) {
  for (to, reply) in @broker.call_workers(@now) {
    if to >= @workers.size { panic("only a worker that has reported is called") }
    @replies.push(SentReply { to, reply })
  }
}

pub fn Cluster.release(edit self, group: GroupId, message: Size, edit log: List<Event>) -> Bool {
  @broker.release(group, message, @now, edit log)
}

pub fn Cluster.retry(edit self, group: GroupId, message: Size, edit log: List<Event>) -> Bool {
  // No batch that a worker has been granted so far can count against the message again.
  claim if result {
    every sent in @replies {
      if sent.reply is :lease(batch, _) { batch.loan <= @broker.groups[group].retried_after }
    }
  }

  @broker.retry(group, message, @now, edit log)
}
