// The broker's record of one group: how far it has got, and what's known about its next message.
// The rules about order and blame are all kept here, where no other module can get around them.
import ./protocol { Batch, Count, GroupId, LoanId, Policy, WorkerId }

// The two ways for a group to get past a message.
pub type Fate = completed(by: WorkerId) | released(witnesses: List<WorkerId>)
pub data Passed { message: Size, fate: Fate }

// A worker that hasn't been heard from since this batch was reclaimed, and may be down.
pub data Absence { worker: WorkerId, batch: Batch, since: Duration }

// When the broker stops waiting to hear from the worker.
pub fn Absence.deadline(self, policy: Policy) -> Duration {
  @since + policy.longest_absence(@worker)
}

pub type Group {
  pub readonly id: GroupId,
  pub readonly size: Size,
  pub readonly policy: Policy,
  pub readonly history: List<Passed> = [],
  pub readonly lent: Batch? = none,

  // How many messages at the front were in the last batch that failed, and aren't cleared yet.
  pub readonly suspects: Size = 0,

  // The workers that crashed while they held the next message alone, since its last retry.
  pub readonly witnesses: List<WorkerId> = [],

  // The broker's last loan before the group's latest retry. No crash up to that one counts.
  pub readonly retried_after: LoanId = 0,

  // The workers that are missing with the next message, earliest first. Every batch starts at the
  // front, so no later message has more. One whose time is up may stay until the next reclaim.
  pub readonly missing: List<Absence> = [],
}
  // A group never loses a message, or changes how many crashes it takes to blame one.
  claim every method { @size == old @size and identical(@policy, old @policy) }

  // Messages are passed in order, once each and with no gaps.
  claim every position, passed in @history { passed.message == position }
  claim every method { (old @history).is_prefix_of(@history) }
  claim @history.size + @suspects <= @size

  // Only the front of the group is ever lent.
  claim if @lent is some(batch) {
    batch.group == @id and batch.first == @history.size and batch.end() <= @size
  }

  // Each witness is a different worker, and only a reported crash adds one.
  claim are_different(@witnesses)
  claim every method except [record_crash] { @witnesses == old @witnesses or @witnesses.is_empty() }

  // No message inherits the witnesses against the one before it.
  claim every method {
    @history.size == (old @history).size or @witnesses.is_empty()
  }

  // Only a retry makes a crash too old to count.
  claim every method except [retry] { @retried_after == old @retried_after }

  // Nothing but a release or a retry lifts a set-aside message, and only a release passes a message
  // without completing it.
  claim every method except [release, retry] {
    if (old self).is_set_aside() { @is_set_aside() and @history == old @history }
  }

  claim every method except [release] {
    every position in (old @history).size..@history.size {
      @history[position].fate is :completed(_)
    }
  }

  // Every message that wasn't completed had crashed enough different workers.
  claim every passed in @history {
    if passed.fate is :released(witnesses) {
      witnesses.size >= @policy.crashes_to_blame and are_different(witnesses)
    }
  }

  claim @witnesses.is_empty() or @history.size < @size

  // No more than two workers have the next message or are missing with it.
  claim @missing.size <= (if @lent is none { 2 } else { 1 })
  claim every absence in @missing {
    absence.batch.group == @id and absence.batch.first <= @history.size < absence.batch.end()
  }

spec fn are_different(workers: [WorkerId]) -> Bool {
  every i in 0..workers.size {
    every j in 0..i { workers[i] != workers[j] }
  }
}

pub fn Group.new(id: GroupId, size: Size, policy: Policy) -> Group {
  claim result.history.is_empty() and result.witnesses.is_empty() and result.lent is none
  claim result.id == id and result.size == size and identical(result.policy, policy)

  Group { id, size, policy }
}

// The position of the first message that the group hasn't passed.
pub fn Group.next(self) -> Size { @history.size }

pub fn Group.is_finished(self) -> Bool { @next() == @size }

// Whether the next message is set aside. The last witness may report late, when the message is
// already with another worker. That worker is heard first, since it may show it to be innocent.
pub fn Group.is_set_aside(self) -> Bool {
  claim if @lent is none and not result { @witnesses.size < @policy.crashes_to_blame }
  claim if result {
    @witnesses.size >= @policy.crashes_to_blame and are_different(@witnesses)
  }

  @witnesses.size >= @policy.crashes_to_blame and @lent is none
}

// Whether the next message may have two workers down already, so that it mustn't have a third.
pub fn Group.is_held_back(self) -> Bool { @missing.size >= 2 }

// The absence whose time is up first. It's the later one if that worker restarts fast enough.
pub fn Group.first_to_expire(self) -> Absence {
  require @is_held_back()
  claim @missing.has(result)
  claim every absence in @missing { result.deadline(@policy) <= absence.deadline(@policy) }

  (earlier, later) = (@missing[0], @missing[1])
  if later.deadline(@policy) < earlier.deadline(@policy) { later } else { earlier }
}

// Whether the group is waiting for a worker.
pub fn Group.is_ready(self) -> Bool {
  @lent is none and not @is_finished() and not @is_set_aside() and not @is_held_back()
}

// Lends the front of the group: a full batch, or half of the suspects if there are any.
pub fn Group.lend(edit self, loan: LoanId) -> Batch {
  require @is_ready()
  claim @lent == result and result.loan == loan and @history == old @history
  claim @witnesses == old @witnesses and @suspects == old @suspects
  claim if @suspects == 0 { result.size == min(@policy.batch_size, @size - @next()) }
  claim if @suspects > 0 {
    result.size == min(@policy.batch_size, @suspects.ceil_div(2))
  }

  wanted = if @suspects == 0 { @size - @next() } else { (@suspects + 1) / 2 }
  batch = Batch { loan, group: @id, first: @next(), size: min(wanted, @policy.batch_size) }
  @lent = batch
  batch
}

// Completes the batch that's on loan.
pub fn Group.complete(edit self, batch: Batch, worker: WorkerId) {
  require @lent == batch
  claim @next() == batch.end() and @lent is none
  claim every passed in @history[batch.first..] { passed.fate == :completed(worker) }
  claim @suspects == max(old @suspects - batch.size, 0)

  @history.append(List.filled_by(batch.size, offset => {
    Passed { message: batch.first + offset, fate: :completed(worker) }
  }))

  @lent = none
  @suspects = max(@suspects - batch.size, 0)
  @witnesses.clear()
  @missing.retain(absence => absence.batch.end() > batch.end())
}

// Takes back the batch that's on loan, unfinished. Its messages are now suspects, but this is no
// evidence against any of them.
pub fn Group.take_back(edit self, batch: Batch) {
  require @lent == batch
  claim @history == old @history and @witnesses == old @witnesses
  claim @lent is none and @suspects == batch.size

  @lent = none
  @suspects = batch.size
}

// Takes back the batch that's on loan from a silent worker, which is now missing with it.
pub fn Group.reclaim(edit self, batch: Batch, worker: WorkerId, now: Duration) {
  require @lent == batch
  claim @history == old @history and @witnesses == old @witnesses
  claim @lent is none and @suspects == batch.size
  claim @missing.has(Absence { worker, batch, since: now })
  claim every absence in old @missing { @missing.has(absence) or now >= absence.deadline(@policy) }

  @take_back(batch)
  @missing.retain(absence => now < absence.deadline(@policy))
  @missing.push(Absence { worker, batch, since: now })
}

pub fn Group.end_absence(edit self, absence: Absence) {
  require @missing.has(absence)
  claim not @is_held_back() and not @missing.has(absence)
  claim every other in old @missing { other == absence or @missing.has(other) }

  @missing.retain(other => other != absence)
}

// Notes that a worker crashed while it held a batch, which may have been reclaimed long ago.
// Returns whether that made it a new witness against the next message.
pub fn Group.record_crash(edit self, batch: Batch, worker: WorkerId) -> Bool {
  require batch.group == @id and batch.end() <= @size
  claim @history == old @history and @lent == old @lent
  claim @witnesses == if result { old @witnesses + [worker] } else { old @witnesses }
  claim result
    == (batch.size == 1
      and batch.first == @next()
      and batch.loan > @retried_after
      and not (old @witnesses).has(worker)
      and not (old self).is_set_aside())

  held_next_alone = batch.size == 1 and batch.first == @next()
  if not held_next_alone or batch.loan <= @retried_after { return false }
  if @witnesses.has(worker) or @is_set_aside() { return false }
  @witnesses.push(worker)
  true
}

// Lets the group go on past a message, if that very message is set aside. Returns whether it was.
pub fn Group.release(edit self, message: Size) -> Bool {
  claim result == ((old self).is_set_aside() and message == (old self).next())
  claim if not result { identical(self, old self) }
  claim if result {
    @history == old @history + [Passed { message, fate: :released(old @witnesses) }]
  }

  // The messages behind it start with a clean record.
  claim if result { @witnesses.is_empty() and @suspects == 0 and @lent is none }

  if not @is_set_aside() or message != @next() { return false }
  @history.push(Passed { message, fate: :released(replace(edit @witnesses, [])) })
  @suspects = 0
  @missing.retain(absence => absence.batch.end() > message + 1)
  true
}

// Gives a message another try, if that very message is set aside. Returns whether it was.
// `last_loan` is the latest that the broker has made.
pub fn Group.retry(edit self, message: Size, last_loan: LoanId) -> Bool {
  claim result == ((old self).is_set_aside() and message == (old self).next())
  claim if not result { identical(self, old self) }

  // It passes nothing, and workers that are missing stay missing.
  claim @history == old @history and @missing == old @missing and @lent == old @lent

  // The message goes out alone, with a clean record.
  claim if result {
    @suspects == 1 and @witnesses.is_empty() and @retried_after == last_loan
  }

  if not @is_set_aside() or message != @next() { return false }
  @suspects = 1
  @witnesses.clear()
  @retried_after = last_loan
  true
}
