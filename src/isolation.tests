// Checks on random scenarios that a bad message holds up only its own group, while the run goes on,
// and that a worker with a bad link doesn't keep work from the others.
import random { Rng }
import ./audit { Run }
import ./draws
import ./network { Fault }
import ./picture { replay }
import ./protocol { Batch, GroupId, WorkerId }
import ./scenario { Scenario }

// The longest that a worker with nothing to do leaves a group waiting, up to this time.
fn longest_pause(scenario: Scenario, now: Duration) -> Duration {
  (now / 100).clamp(scenario.policy.lease / 3, scenario.policy.lease)
}

// The longest from a loan to its worker's asking for the next, if only a fatal message goes wrong.
fn longest_turn(scenario: Scenario) -> Duration {
  var restart = 0s
  for id in 0..scenario.workers.size { restart = max(restart, draws.restart_time(scenario, id)) }
  scenario.work * scenario.policy.batch_size + restart + scenario.latency * 4
}

// When the script's last fault is over, and every packet and lease from before then is gone.
fn calm_from(scenario: Scenario) -> Duration {
  ends = scenario.crashes.map(it => it.at + (it.downtime else 0s))
    + scenario.faults.map(it => it.start + it.length)
  var calm = ends.max() else return 0s
  for fault in scenario.faults {
    if fault.trouble is :delay(up_to) { calm += up_to }
  }

  calm + scenario.latency + scenario.policy.lease
}

// While a group waits, no other goes ahead of it twice, except with a worker that's a witness
// against it. This holds during faults too. Once they're over, a group with no witnesses waits no
// longer than it would take one worker to give the others those turns.
fn expect_turns(scenario: Scenario, run: Run) {
  calm = calm_from(scenario)
  var overtakers = List.filled(scenario.customers.size, Set<GroupId>())  // In each group's wait.
  _ = replay(scenario, run.events, (now, event, picture) => {
    for id, group in picture.groups {
      if group.free_since is none { overtakers[id].clear() }
    }

    :lent(worker, batch) = event else return
    lent = picture.groups[batch.group]
    since = lent.free_since else panic("a group was lent that wasn't waiting")
    if lent.witnesses.is_empty() {
      turns = 1 + overtakers[batch.group].size
      expect now - max(since, calm) <= longest_turn(scenario) * turns + longest_pause(scenario, now)
    }

    for id, group in picture.groups {
      if id == batch.group or group.free_since is none { continue }
      is_first_time = overtakers[id].add(batch.group)
      expect is_first_time or group.witnesses.has(worker)
    }
  })
}

// How many times `from` has to be doubled to reach `to`.
fn doublings(from: Int, to: Int) -> Int {
  if from >= to { 0 } else { 1 + doublings(from * 2, to) }
}

// The crashes that one fatal message has caused.
data Toll {
  first_at: Duration,
  in_batches: Int = 0,
  alone: Int = 0,
  victims: Set<WorkerId> = Set(),
}

// Once the faults are over, only a batch with a fatal message fails. Each crash halves the batch
// until that message is alone, and then it crashes each worker once. Any more crashes are repeats,
// when it goes back to a witness, after waits that start at four leases and double until a new
// worker takes it. An operator's retry starts the count again.
fn expect_few_crashes(scenario: Scenario, run: Run) {
  calm = calm_from(scenario)
  var loans = Set<Batch>(), poisoned = Set<Batch>(), tolls = Map<(GroupId, Int), Toll>()
  for (now, event) in run.events {
    match event {
      :lent(_, batch) => if now >= calm { loans.add(batch) }
      :returned(_, batch) | :reclaimed(_, batch) =>
        expect poisoned.has(batch) or not loans.has(batch)
      :retried(group, message) => _ = tolls.swap_remove((group, message))
      :poisoned(worker, batch, message) if loans.has(batch) => {
        poisoned.add(batch)
        edit toll = tolls.get_or_insert((batch.group, message), Toll { first_at: now })
        if batch.size > 1 {
          toll.in_batches += 1
          expect toll.alone == 0 and toll.in_batches <= doublings(1, scenario.policy.batch_size)
          continue
        }

        toll.alone += 1
        toll.victims.add(worker)
        waits = (now - toll.first_at) / (scenario.policy.lease * 4)
        repeats = doublings(1, waits + 2) - 1  // k of them take 2^k - 1 of the shortest waits.
        expect toll.alone <= toll.victims.size * (1 + repeats)
      }
      else => {}
    }
  }
}

fn check(scenario: Scenario, seed: Int) {
  run = audit.audit(scenario, seed)
  expect_turns(scenario, run)
  expect_few_crashes(scenario, run)
}

test "a bad message is isolated on a busy queue" (seed: u32) {
  var rng = random.new(seed)
  for _ in 0..3 { check(draws.any_busy_scenario(edit rng), seed) }
}

test "a bad message is isolated among other faults" (seed: u32) {
  var rng = random.new(seed)
  for _ in 0..10 {
    check(draws.any_scenario(edit rng, most_crashes: rng.below(10), deaths: rng.below(2)), seed)
  }
}

// The first few workers each get a fault that outlasts the run, and there are enough others, with
// no faults, to do all the work. The faults are listed by worker.
fn with_bad_links(edit rng: Rng) -> Scenario {
  var scenario = Scenario { ..draws.any_scenario(edit rng, most_crashes: 0), faults: [] }
  for id in 0..rng.between(1, 3) {
    scenario.workers.insert(id, "bad{id}")
    fault = draws.any_fault(edit rng, :worker(id))
    scenario.faults.push(Fault { ..fault, start: rng.below(2) * fault.start, length: 24h })
  }

  scenario
}

// Once a worker is cut off, in either direction, it's lent at most one more batch. It may work on
// until its lease runs out, and then the broker waits at most one more lease for it.
fn expect_cut_costs_one_loan(scenario: Scenario, run: Run, worker: WorkerId, cut_at: Duration) {
  var loans = 0, since = cut_at
  for (now, event) in run.events {
    match event {
      :lent(id, _) if id == worker and now >= cut_at => {
        loans += 1
        since = now
        expect loans == 1
      }
      :completed(id, _) | :returned(id, _) | :reclaimed(id, _) if id == worker =>
        expect now - since <= scenario.policy.lease * 2 + scenario.latency
      else => {}
    }
  }
}

test "healthy workers get everything done while others' links stay bad" (seed: u32) {
  var rng = random.new(seed)
  for _ in 0..5 {
    scenario = with_bad_links(edit rng)
    run = audit.audit(scenario, seed)  // This expects all the work to be done in an hour.
    for worker, fault in scenario.faults {
      if fault.trouble is :drop(100) {
        expect_cut_costs_one_loan(scenario, run, worker, fault.start)
      }
    }
  }
}
