// Checks on random scenarios, which are mostly long and quiet, that no group waits too long while
// a worker is idle. It goes by the events alone, and not by how workers learn of work.
import random { Rng }
import ./audit { Run }
import ./draws
import ./events { Event }
import ./network { Fault, Link, Node, Trouble }
import ./protocol { GroupId, WorkerId }
import ./scenario { Command, Scenario }
import ./spans { year }

const stop = 1000 * year

// Everything in the script happens in a few bursts, which may be hours or centuries apart.
fn any_quiet_scenario(edit rng: Rng) -> Scenario {
  var scenario = draws.any_scenario(edit rng, most_crashes: rng.below(12), deaths: rng.below(3))
  for id in 0..rng.below(4) { scenario.workers.push("spare{id}") }
  lease = scenario.policy.lease
  if rng.below(3) == 0 { draws.set_restarts(edit rng, edit scenario, lease * 10_000) }

  if rng.below(8) == 0 { scenario.work = draws.any_time(edit rng, lease * 100) }

  bursts = [0s, 1h, 24h, year, 900 * year].map(limit => draws.any_time(edit rng, limit))
  for edit crash in scenario.crashes { crash.at += bursts[rng.below(bursts.size)] }
  for edit fault in scenario.faults { fault.start += bursts[rng.below(bursts.size)] }
  for _, edit at in scenario.repairs { at += bursts[rng.below(bursts.size)] }
  has_retries = rng.below(2) == 0
  if has_retries {
    scenario.standing_retries = draws.any_waits(edit rng, bursts[rng.below(bursts.size)])
  }

  scenario.commands.clear()
  for group, customer in scenario.customers {
    for message, it in customer.messages {
      if not it.is_fatal { continue }
      for burst in bursts {
        at = burst + draws.any_time(edit rng, 20s)
        if has_retries and rng.below(2) == 0 {
          scenario.commands.push(Command { action: :retry, group, message, at })
        } else if rng.below(3) > 0 {
          scenario.commands.push(Command { action: :release, group, message, at })
        }
      }
    }
  }

  scenario
}

// A time when a node's packets may not get through, with the time it may take to get back in touch.
data Outage { node: Node, start: Duration, end: Duration }

// That's a lease, and a hundredth of all the trouble in the script, which may come back to back.
// Packets that are still on their way after that are no excuse.
fn outages(scenario: Scenario) -> List<Outage> {
  var found = List<Outage>()
  for fault in scenario.faults {
    node = match fault.link {
      :from(it) | :to(it) | :both_ways(it) => it
    }

    found.push(Outage { node, start: fault.start, end: fault.start + fault.length })
  }

  for crash in scenario.crashes {
    if crash.node is not :broker { continue }
    end = crash.at + (crash.downtime else stop)
    found.push(Outage { node: :broker, start: crash.at, end })
  }

  var recovery = scenario.policy.lease
  for outage in found { recovery += (outage.end - outage.start) / 100 }
  found.map(it => Outage { ..it, end: it.end + recovery })
}

// The longest part of this time in which a worker and the broker were in touch.
fn longest_in_touch(outages: [Outage], worker: WorkerId, from: Duration, to: Duration) -> Duration {
  var longest = 0s, start = from
  for outage in outages.sorted_by(it => it.start) {
    if outage.node is :worker(other) and other != worker { continue }
    longest = max(longest, min(outage.start, to) - start)
    start = max(start, outage.end)
  }

  max(longest, to - start)
}

type Queue {
  left: List<Int>,  // How many messages each group has yet to pass.
  loans: Map<WorkerId, GroupId> = Map(),
  started: Set<WorkerId> = Set(),  // The workers that have started their last loan.
  down: Set<Node> = Set(),
  held_back: Map<GroupId, [WorkerId; 2]> = Map(),
  set_aside: Set<GroupId> = Set(),
  witnesses: Set<(GroupId, WorkerId)> = Set(),
  repeats: Map<GroupId, Int> = Map(),  // How many loans in a row have gone back to a witness.
}

// How long a group is kept from its witnesses.
fn Queue.current_wait(self, scenario: Scenario, group: GroupId) -> Duration {
  scenario.policy.lease * 4 * 2.pow(@repeats.get(group) else 0)
}

fn Queue.pass(edit self, group: GroupId, count: Int) {
  @left[group] -= count
  @set_aside.swap_remove(group)
  @witnesses.retain(((id, _)) => id != group)
}

fn Queue.see(edit self, event: Event) {
  match event {
    :lent(worker, batch) => {
      @loans[worker] = batch.group
      @started.swap_remove(worker)
      if @witnesses.has((batch.group, worker)) {
        @repeats.increment(batch.group)
      } else {
        _ = @repeats.swap_remove(batch.group)
      }
    }
    :started(worker, _) => _ = @started.add(worker)
    :completed(worker, batch) => {
      _ = @loans.swap_remove(worker)
      @pass(batch.group, batch.size)
    }
    :returned(worker, _) | :reclaimed(worker, _) => _ = @loans.swap_remove(worker)
    :released(group, _) => @pass(group, 1)
    :retried(group, _) => @pass(group, 0)
    :witnessed(worker, batch) => _ = @witnesses.add((batch.group, worker))
    :set_aside(group, _) => _ = @set_aside.add(group)
    :held_back(batch, one, other) => @held_back[batch.group] = [one, other]
    :hold_ended(group) => _ = @held_back.swap_remove(group)
    :crashed(node) => _ = @down.add(node)
    :poisoned(worker, _, _) => _ = @down.add(:worker(worker))
    :restarted(node) => _ = @down.swap_remove(node)
    else => {}
  }
}

fn Queue.is_free(self, group: GroupId) -> Bool {
  @left[group] > 0
    and not @set_aside.has(group)
    and not @held_back.has(group)
    and not @loans.any((_, id) => id == group)
}

// Whether the group is free to lend, and the worker is up and idle.
fn Queue.could_lend(self, group: GroupId, worker: WorkerId) -> Bool {
  @is_free(group) and not @loans.has(worker) and not @down.has(:worker(worker))
}

// Whether the group is held back for this worker, though it's up.
fn Queue.could_end_hold(self, group: GroupId, worker: WorkerId) -> Bool {
  @held_back.get(group) is some(missing) and missing.has(worker) and not @down.has(:worker(worker))
}

// Whether the group is on loan to this worker, which is up but hasn't started.
fn Queue.could_start(self, group: GroupId, worker: WorkerId) -> Bool {
  @loans.get(worker) == group and not @started.has(worker) and not @down.has(:worker(worker))
}

type Wait = for_loan | for_repeat | for_hold | for_start

// How long a group may go on waiting for a worker that's in touch, or none if it isn't waiting.
fn Queue.limit(
  self,
  scenario: Scenario,
  wait: Wait,
  group: GroupId,
  worker: WorkerId,
) -> Duration? {
  is_witness = @witnesses.has((group, worker))
  match wait {
    :for_loan if not is_witness and @could_lend(group, worker) => scenario.policy.lease
    :for_repeat if is_witness and @could_lend(group, worker) =>
      @current_wait(scenario, group) + scenario.policy.lease * 2
    :for_hold if @could_end_hold(group, worker) => scenario.policy.lease
    :for_start if @could_start(group, worker) => scenario.latency * 3  // It may have to ask again.
    else => none
  }
}

// No group is lent to a worker that's been down for a whole lease, whatever it once asked for.
fn expect_no_loans_to_the_dead(scenario: Scenario, run: Run) {
  var down_since = Map<WorkerId, Duration>()
  for (now, event) in run.events {
    match event {
      :crashed(:worker(id)) | :poisoned(id, _, _) => _ = down_since.get_or_insert(id, now)
      :restarted(:worker(id)) => _ = down_since.swap_remove(id)
      :lent(id, _) => expect now - (down_since.get(id) else now) < scenario.policy.lease
      else => {}
    }
  }
}

fn expect_no_idle_waits(scenario: Scenario, run: Run) {
  expect_no_loans_to_the_dead(scenario, run)
  trouble = outages(scenario)
  var queue = Queue { left: scenario.customers.map(it => it.messages.size) }
  var waits = Map<(GroupId, WorkerId, Wait), Duration>()  // When each began.
  var free_since = Map<GroupId, Duration>(), since = 0s

  // The last entry only marks the end of the run.
  for (now, event) in run.events + [(stop, :crashed(:broker))] {
    for group in 0..scenario.customers.size {
      if queue.is_free(group) {
        _ = free_since.get_or_insert(group, since)
      } else {
        _ = free_since.swap_remove(group)
      }

      for worker in 0..scenario.workers.size {
        for wait in Wait.all {
          if queue.limit(scenario, wait, group, worker) is some(limit) {
            began = waits.get_or_insert((group, worker, wait), since)
            expect longest_in_touch(trouble, worker, began, now) <= limit
          } else {
            _ = waits.swap_remove((group, worker, wait))
          }
        }
      }
    }

    // Nor is a wait cut short.
    if event is :lent(worker, batch) and queue.witnesses.has((batch.group, worker)) {
      expect now - free_since[batch.group] >= queue.current_wait(scenario, batch.group)
    }

    queue.see(event)
    since = now
  }
}

test "on a healthy network, no group waits too long for an idle worker" (seed: u32) {
  var rng = random.new(seed)
  for _ in 0..3 {
    var scenario = Scenario { ..any_quiet_scenario(edit rng), faults: [] }
    scenario.crashes.retain(crash => crash.node is not :broker)
    expect_no_idle_waits(scenario, audit.audit(scenario, seed, stop))
  }
}

test "one idle worker with a healthy link is enough, and a fault is soon got over" (seed: u32) {
  var rng = random.new(seed)
  for length in [0s, draws.any_time(edit rng, 1h), stop] {
    var scenario = any_quiet_scenario(edit rng)
    link: Link = :both_ways(:worker(rng.below(scenario.workers.size)))
    if length > 0s {
      scenario.faults.push(Fault {
        trouble: :drop(100),
        link,
        start: draws.any_time(edit rng, 1m),
        length,
      })
    }

    expect_no_idle_waits(scenario, audit.audit(scenario, seed, stop))
  }
}

test "a lossy spell at each release or retry holds nothing up for long" (seed: u32) {
  var rng = random.new(seed)
  var scenario = Scenario { ..any_quiet_scenario(edit rng), faults: [], crashes: [] }
  lease = scenario.policy.lease
  draws.set_restarts(edit rng, edit scenario, lease * 1000)
  for command in scenario.commands {
    link: Link = :from(:broker)
    scenario.faults.push(Fault { trouble: :drop(50), link, start: command.at, length: lease * 5 })
  }

  expect_no_idle_waits(scenario, audit.audit(scenario, seed, stop))
}

// Short faults catch packets of every kind, in the first busy seconds and just before the operator
// acts. Copies of them then go on arriving for anything from a lease to a year.
test "old packets hold nothing up, however late they arrive" (seed: u32) {
  var rng = random.new(seed)
  for _ in 0..3 {
    var scenario = Scenario { ..any_quiet_scenario(edit rng), faults: [] }
    lease = scenario.policy.lease
    for _ in 0..rng.between(1, 4) {
      up_to = [lease, lease * 1000, 1h, 24h, year][rng.below(5)]
      var start = draws.any_time(edit rng, 20s)
      if rng.below(2) == 0 and rng.choice(scenario.commands) is some(command) {
        start = max(command.at - draws.any_time(edit rng, up_to), 0s)
      }

      link = draws.any_fault(edit rng, :broker).link
      length = draws.any_time(edit rng, lease * 10)
      for trouble in List.filled(rng.below(20), Trouble.duplicate(100)) + [:delay(up_to)] {
        scenario.faults.push(Fault { trouble, link, start, length })
      }
    }

    expect_no_idle_waits(scenario, audit.audit(scenario, seed, stop))
  }
}
