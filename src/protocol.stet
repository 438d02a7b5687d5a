// What the broker and the workers have to agree on. A worker keeps sending its status, and the
// broker replies. Any report or reply may be lost, repeated or overtaken, so each is safe to get
// twice, and a worker recovers from a loss by saying the same thing again. The only packet that
// the broker sends unasked is a call, which makes an idle worker report.
//
// A time is a Duration since the start of the run.

// Workers, groups and a group's messages are each numbered from 0.
pub type WorkerId = Size
pub type GroupId = Size

// The broker numbers its loans from 1, and never uses a number again.
pub type LoanId = Int

pub type Count = Int where 1 <= it <= 1 << 32

// One loan of `size` consecutive messages of a group, starting at position `first`.
pub data Batch { loan: LoanId, group: GroupId, first: Size, size: Count }

// The position just past the batch's last message.
pub fn Batch.end(self) -> Int {
  // Other claims share this function with the code that they check, so it has one of its own.
  claim result - @first == @size

  @first + @size
}

// The broker's limits.
pub data Policy {
  batch_size: Count = 4,        // The most messages in one batch.
  crashes_to_blame: Count = 2,  // How many different workers a message has to crash alone.
  lease: Duration = 3s,         // How long the broker waits for a silent worker.
  restart: Duration = 5s,       // How long a worker is down after a fatal message.

  // The workers that take some other time. Every group has the policy, so they share this.
  own_restarts: Frozen<Map<WorkerId, Duration>> = Frozen.of(Map()),
}

pub fn Policy.restart_of(self, worker: WorkerId) -> Duration {
  @own_restarts.get(worker) else @restart
}

// How long after a reclaim the broker stops waiting to hear that the worker is up.
pub fn Policy.longest_absence(self, worker: WorkerId) -> Duration { @restart_of(worker) + @lease }

// How a loan ended for its worker. A batch is all or nothing, so only `finished` completes
// anything.
pub type Outcome = finished | crashed | gave_up

// An idle worker names the last loan that it has heard of, or 0, to show that replies reach it.
pub type Status = idle(last_loan: LoanId) | working | ended(Batch, Outcome)
pub data Report { worker: WorkerId, sent_at: Duration, status: Status }

pub type Reply =
  // Grants or renews a loan, until that time on the worker's clock.
  | lease(Batch, until: Duration)
  | noted(LoanId)      // The broker knows how this loan ended.
  | withdrawn(LoanId)  // The broker took this loan back before it knew that the worker had it.
  // Work is waiting. The worker's last loan, or 0, is over, whether or not it has heard of it.
  | call(last_loan: LoanId)
