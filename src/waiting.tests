// Checks on random scenarios, which are mostly long and quiet, that no group waits too long while
// a worker is idle. It goes by the events alone, and not by how workers learn of work.
import random { Rng }
import ./audit { Run }
import ./draws
import ./network { Fault, Link, Node, Trouble }
import ./picture { GroupState, Loan, Picture, replay }
import ./protocol { GroupId, WorkerId }
import ./scenario { Command, Scenario }
import ./spans { year }

const stop = 1000 * year

// Everything in the script happens in a few bursts, which may be hours or centuries apart.
fn any_quiet_scenario(edit rng: Rng) -> Scenario {
  var scenario = draws.any_scenario(edit rng, most_crashes: rng.below(12), deaths: rng.below(3))
  for id in 0..rng.below(4) { scenario.workers.push("spare{id}") }
  lease = scenario.policy.lease
  if rng.below(3) == 0 { draws.set_restarts(edit rng, edit scenario, lease * 10_000) }

  if rng.below(8) == 0 { scenario.work = draws.any_time(edit rng, lease * 100) }

  bursts = [0s, 1h, 24h, year, 900 * year].map(limit => draws.any_time(edit rng, limit))
  for edit crash in scenario.crashes { crash.at += bursts[rng.below(bursts.size)] }
  for edit fault in scenario.faults { fault.start += bursts[rng.below(bursts.size)] }
  for _, edit at in scenario.repairs { at += bursts[rng.below(bursts.size)] }
  has_retries = rng.below(2) == 0
  if has_retries {
    scenario.standing_retries = draws.any_waits(edit rng, bursts[rng.below(bursts.size)])
  }

  scenario.commands.clear()
  for group, customer in scenario.customers {
    for message, it in customer.messages {
      if not it.is_fatal { continue }
      for burst in bursts {
        at = burst + draws.any_time(edit rng, 20s)
        if has_retries and rng.below(2) == 0 {
          scenario.commands.push(Command { action: :retry, group, message, at })
        } else if rng.below(3) > 0 {
          scenario.commands.push(Command { action: :release, group, message, at })
        }
      }
    }
  }

  scenario
}

// A time when a node's packets may not get through, with the time it may take to get back in touch.
data Outage { node: Node, start: Duration, end: Duration }

// That's a lease, and a hundredth of all the trouble in the script, which may come back to back.
// Packets that are still on their way after that are no excuse.
fn outages(scenario: Scenario) -> List<Outage> {
  var found = List<Outage>()
  for fault in scenario.faults {
    node = match fault.link {
      :from(it) | :to(it) | :both_ways(it) => it
    }

    found.push(Outage { node, start: fault.start, end: fault.start + fault.length })
  }

  for crash in scenario.crashes {
    if crash.node is not :broker { continue }
    end = crash.at + (crash.downtime else stop)
    found.push(Outage { node: :broker, start: crash.at, end })
  }

  var recovery = scenario.policy.lease
  for outage in found { recovery += (outage.end - outage.start) / 100 }
  found.map(it => Outage { ..it, end: it.end + recovery })
}

// The longest part of this time in which a worker and the broker were in touch.
fn longest_in_touch(outages: [Outage], worker: WorkerId, from: Duration, to: Duration) -> Duration {
  var longest = 0s, start = from
  for outage in outages.sorted_by(it => it.start) {
    if outage.node is :worker(other) and other != worker { continue }
    longest = max(longest, min(outage.start, to) - start)
    start = max(start, outage.end)
  }

  max(longest, to - start)
}

// How long a group is kept from its witnesses.
fn current_wait(scenario: Scenario, group: GroupState) -> Duration {
  scenario.policy.lease * 4 * 2.pow(group.repeats)
}

// What a group can be waiting for a worker to do.
type Need = borrow | borrow_again | end_hold | start

// How long a group may go on waiting for a worker that's in touch, or none if it isn't waiting.
fn limit(
  scenario: Scenario,
  picture: Picture,
  id: GroupId,
  worker: WorkerId,
  need: Need,
) -> Duration? {
  if not picture.is_up(:worker(worker)) { return none }
  group = picture.groups[id]
  could_borrow = group.free_since is not none and not picture.loans.has(worker)
  is_witness = group.witnesses.has(worker)
  match need {
    :borrow if could_borrow and not is_witness => scenario.policy.lease
    :borrow_again if could_borrow and is_witness =>
      current_wait(scenario, group) + scenario.policy.lease * 2
    :end_hold if group.held_for.has(worker) => scenario.policy.lease
    :start if picture.loans.get(worker) == Loan { group: id, is_started: false } =>
      scenario.latency * 3  // It may have to ask again.
    else => none
  }
}

type Stopwatch {
  scenario: read Scenario,
  outages: List<Outage>,
  began: Map<(GroupId, WorkerId, Need), Duration> = Map(),  // For each wait that's going on.
}

// The run has stayed as it is in this picture until now, and that took no wait past its limit.
fn Stopwatch.expect_within_limits(edit self, picture: Picture, now: Duration) {
  for group in 0..picture.groups.size {
    for worker in 0..@scenario.workers.size {
      for need in Need.all {
        if limit(@scenario, picture, group, worker, need) is some(longest) {
          began = @began.get_or_insert((group, worker, need), picture.at)
          expect longest_in_touch(@outages, worker, began, now) <= longest
        } else {
          _ = @began.swap_remove((group, worker, need))
        }
      }
    }
  }
}

fn expect_no_idle_waits(scenario: Scenario, run: Run) {
  var stopwatch = Stopwatch { scenario, outages: outages(scenario) }
  last = replay(scenario, run.events, (now, event, picture) => {
    stopwatch.expect_within_limits(picture, now)
    :lent(worker, batch) = event else return

    // No group is lent to a worker that's been down for a whole lease, whatever it once asked for.
    if picture.down.get(:worker(worker)) is some(downtime) {
      expect now - downtime.since < scenario.policy.lease
    }

    // Nor does one go back to a witness before its wait is over.
    group = picture.groups[batch.group]
    if group.witnesses.has(worker) {
      expect group.free_since is some(since) and now - since >= current_wait(scenario, group)
    }
  })

  stopwatch.expect_within_limits(last, stop)
}

test "on a healthy network, no group waits too long for an idle worker" (seed: u32) {
  var rng = random.new(seed)
  for _ in 0..3 {
    var scenario = Scenario { ..any_quiet_scenario(edit rng), faults: [] }
    scenario.crashes.retain(crash => crash.node is not :broker)
    expect_no_idle_waits(scenario, audit.audit(scenario, seed, stop))
  }
}

test "one idle worker with a healthy link is enough, and a fault is soon got over" (seed: u32) {
  var rng = random.new(seed)
  for length in [0s, draws.any_time(edit rng, 1h), stop] {
    var scenario = any_quiet_scenario(edit rng)
    link: Link = :both_ways(:worker(rng.below(scenario.workers.size)))
    if length > 0s {
      scenario.faults.push(Fault {
        trouble: :drop(100),
        link,
        start: draws.any_time(edit rng, 1m),
        length,
      })
    }

    expect_no_idle_waits(scenario, audit.audit(scenario, seed, stop))
  }
}

test "a lossy spell at each release or retry holds nothing up for long" (seed: u32) {
  var rng = random.new(seed)
  var scenario = Scenario { ..any_quiet_scenario(edit rng), faults: [], crashes: [] }
  lease = scenario.policy.lease
  draws.set_restarts(edit rng, edit scenario, lease * 1000)
  for command in scenario.commands {
    link: Link = :from(:broker)
    scenario.faults.push(Fault { trouble: :drop(50), link, start: command.at, length: lease * 5 })
  }

  expect_no_idle_waits(scenario, audit.audit(scenario, seed, stop))
}

// Short faults catch packets of every kind, in the first busy seconds and just before the operator
// acts. Copies of them then go on arriving for anything from a lease to a year.
test "old packets hold nothing up, however late they arrive" (seed: u32) {
  var rng = random.new(seed)
  for _ in 0..3 {
    var scenario = Scenario { ..any_quiet_scenario(edit rng), faults: [] }
    lease = scenario.policy.lease
    for _ in 0..rng.between(1, 4) {
      up_to = [lease, lease * 1000, 1h, 24h, year][rng.below(5)]
      var start = draws.any_time(edit rng, 20s)
      if rng.below(2) == 0 and rng.choice(scenario.commands) is some(command) {
        start = max(command.at - draws.any_time(edit rng, up_to), 0s)
      }

      link = draws.any_fault(edit rng, :broker).link
      length = draws.any_time(edit rng, lease * 10)
      for trouble in List.filled(rng.below(20), Trouble.duplicate(100)) + [:delay(up_to)] {
        scenario.faults.push(Fault { trouble, link, start, length })
      }
    }

    expect_no_idle_waits(scenario, audit.audit(scenario, seed, stop))
  }
}
