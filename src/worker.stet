// A worker's rules: when it may work, and what it tells the broker. It knows nothing of what's in a
// message. Whoever runs it does the work while its task is `running`, and then calls `finish`.
import ./events { Event }
import ./protocol { Batch, LoanId, Outcome, Reply, Report, Status, WorkerId }

pub type Task = idle | running(Batch, until: Duration) | reporting(Batch, Outcome)

// A worker saves its task and its last loan before it acts on them, so they survive a crash.
pub type Worker {
  pub readonly id: WorkerId,
  pub readonly task: Task = :idle,
  pub readonly last_loan: LoanId = 0,
  heartbeat: Duration,
  next_report: Duration = 0s,
  quiet_since: Duration = 0s,  // When the worker last got an answer that it could use.
}
  // A loan is never started twice, however late a copy of its lease arrives.
  claim every method { @last_loan >= old @last_loan }
  claim every method {
    if @task is :running(batch, _) {
      (old @task is :running(same, _) and same == batch)
        or (batch.loan > old @last_loan and batch.loan == @last_loan)
    }
  }

  claim if @task is :running(batch, _) | :reporting(batch, _) { batch.loan == @last_loan }

  // Only a reply can start work or give it more time.
  claim every method except [receive] {
    if @task is :running(_, _) { @task == old @task }
  }

  // An outcome is always that of the batch that the worker was running, and it never changes.
  claim every method {
    if @task is :reporting(batch, _) { @task == old @task or (old self).batch() == batch }
  }

  // A batch is only reported as finished once its work is done.
  claim every method except [finish] {
    if @task is :reporting(_, :finished) { @task == old @task }
  }

  // A crash is only reported after a restart.
  claim every method except [restart] {
    if @task is :reporting(_, :crashed) { @task == old @task }
  }

  // Only a reply lets a worker forget a batch.
  claim every method except [receive] { (@task is :idle) == (old @task is :idle) }

pub fn Worker.new(id: WorkerId, heartbeat: Duration) -> Worker {
  claim result.id == id and result.task is :idle

  Worker { id, heartbeat }
}

// The batch that the worker is working on.
pub fn Worker.batch(self) -> Batch? {
  if @task is :running(batch, _) { batch } else { none }
}

// When `tick` next has something to do. Any other method may change it.
pub fn Worker.wake_time(self) -> Duration {
  claim if @task is :running(_, until) { result <= until }

  if @task is :running(_, until) { min(until, @next_report) } else { @next_report }
}

// Stops work whose lease has run out, and returns a report if one is due.
pub fn Worker.tick(edit self, now: Duration, edit log: List<Event>) -> Report? {
  claim if @task is :running(_, until) { now < until }
  claim @task == old @task or (old @task is :running(_, until) and until <= now)
  claim if result is some(report) {
    report.worker == @id and report.sent_at == now and match report.status {
      :idle(loan) => @task is :idle and loan == @last_loan
      :working => @task is :running(_, _)
      :ended(batch, outcome) => @task == :reporting(batch, outcome)
    }
  }

  if @task is :running(batch, until) and until <= now {
    log.push(:gave_up(@id, batch))
    @task = :reporting(batch, :gave_up)
    @next_report = now
  }

  if now < @next_report { return none }
  @next_report = now + @pause(now)
  status: Status = match @task {
    :idle => :idle(@last_loan)
    :running(_, _) => :working
    :reporting(batch, outcome) => :ended(batch, outcome)
  }

  Report { worker: @id, sent_at: now, status }
}

// A worker that gets no answers slows down, so that years of waiting take only thousands of
// reports. One that's working never does, since its lease lasts just a few heartbeats.
fn Worker.pause(self, now: Duration) -> Duration { max(@heartbeat, (now - @quiet_since) / 100) }

pub fn Worker.receive(edit self, reply: Reply, now: Duration, edit log: List<Event>) {
  // The worker's permission is just what a reply granted: that batch, and until that time.
  claim if @task is :running(batch, until) { @task == old @task or reply == :lease(batch, until) }

  // It does take up a new lease that still has time to run, and a renewal of the one that it has.
  claim if reply is :lease(batch, until) {
    if old @task is :idle and batch.loan > old @last_loan and now < until { @batch() == batch }
  }

  claim if old @task is :running(batch, was) {
    @task is :running(_, until)
      and until >= was
      and if reply is :lease(renewed, later) and renewed == batch { until >= later }
  }

  // It goes on reporting an outcome until the broker has noted that very loan.
  claim if old @task is :reporting(batch, _) {
    if reply == :noted(batch.loan) { @task is :idle } else { @task == old @task }
  }

  // It owns up to a loan that it missed, so that the broker will lend to it again.
  claim if old @task is :idle and reply is :withdrawn(loan) | :call(loan) { @last_loan >= loan }

  // However long it has been idle, it asks for work as soon as it's called.
  claim if old @task is :idle and reply is :call(_) { @task is :idle and @wake_time() == now }

  // Nor does it sleep on a new loan, even if the lease has run out on the way.
  claim if old @task is :idle and reply is :lease(batch, _) and batch.loan > old @last_loan {
    @wake_time() == now
  }

  match (@task, reply) {
    (:idle, :lease(batch, until)) if batch.loan > @last_loan and now < until => {
      log.push(:started(@id, batch))
      @last_loan = batch.loan
      @task = :running(batch, until)
      @next_report = now
    }
    // This answered a slow request. The loan may still stand, so the worker asks for it afresh.
    (:idle, :lease(batch, _)) if batch.loan > @last_loan => {
      @next_report = now
      return
    }
    (:idle, :withdrawn(loan)) if loan > @last_loan => {
      @last_loan = loan
      @next_report = now
    }
    // The broker calls until it's answered, so the worker asks just once, and doesn't speed up.
    (:idle, :call(loan)) => {
      @last_loan = max(@last_loan, loan)
      @next_report = now
      return
    }
    (:running(batch, until), :lease(renewed, later)) if renewed == batch => {
      @task = :running(batch, max(until, later))
    }
    (:reporting(batch, _), :noted(loan)) if loan == batch.loan => {
      @task = :idle
      @next_report = now
    }
    else => return  // It's a copy or a latecomer.
  }

  @quiet_since = now
}

// Notes that the work on the current batch is done.
pub fn Worker.finish(edit self, batch: Batch, now: Duration, edit log: List<Event>) {
  require @batch() == batch
  claim @task == :reporting(batch, :finished)

  log.push(:finished(@id, batch))
  @task = :reporting(batch, :finished)
  @next_report = now
}

// Starts again after a crash. The saved task shows what the worker held, but not why it crashed.
pub fn Worker.restart(edit self, now: Duration) {
  claim match old @task {
    :running(batch, _) => @task == :reporting(batch, :crashed)
    else => @task == old @task
  }

  if @task is :running(batch, _) { @task = :reporting(batch, :crashed) }
  @next_report = now
  @quiet_since = now
}
