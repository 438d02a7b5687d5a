// Checks on random scenarios that one message can't take the workers down, and is held back no
// longer than that needs. It goes by what really happened to each worker, and uses none of the
// broker's reasoning.
import random { Rng }
import ./audit { Run }
import ./draws
import ./picture { Picture, replay }
import ./protocol { Batch, GroupId, WorkerId }
import ./scenario { Scenario }

// There are enough workers to lose three, and a restart often takes many leases.
fn with_slow_restarts(edit rng: Rng) -> Scenario {
  var scenario = draws.any_scenario(edit rng, most_crashes: rng.below(10), deaths: rng.below(3))
  for id in 0..rng.between(2, 4) { scenario.workers.push("spare{id}") }
  draws.set_restarts(edit rng, edit scenario, scenario.policy.lease * 10)
  if rng.below(3) == 0 { scenario.faults.clear() }
  scenario
}

// A message keeps a worker down for its restart time. Any longer is the script's doing.
fn expect_two_down_at_most(scenario: Scenario, run: Run) {
  var back_at = Map<(GroupId, Int), List<Duration>>()
  for (now, event) in run.events {
    :poisoned(worker, batch, message) = event else continue
    edit victims = back_at.get_or_insert((batch.group, message), [])
    victims.push(now + draws.restart_time(scenario, worker))
    expect victims.count(at => at > now) <= 2
  }
}

test "one fatal message never has more than two workers down, whatever the faults" (seed: u32) {
  var rng = random.new(seed)
  for _ in 0..10 {
    scenario = with_slow_restarts(edit rng)
    expect_two_down_at_most(scenario, audit.audit(scenario, seed))
  }
}

test "a message that's retried at once, again and again, never has three workers down" (seed: u32) {
  var rng = random.new(seed)
  for _ in 0..3 {
    var scenario = with_slow_restarts(edit rng)
    scenario.standing_retries.grow_to(6, 0s)
    expect_two_down_at_most(scenario, audit.audit(scenario, seed))
  }
}

// A reclaim. `up_at` is the first time from then on that its worker was up.
data Loss { batch: Batch, written_off_at: Duration, up_at: Duration? }

fn Loss.holds(self, group: GroupId, message: Int) -> Bool {
  @batch.group == group and @batch.first <= message < @batch.first + @batch.size
}

// The broker can't hear from a worker until it's up, and a packet has had time to arrive.
fn Loss.earliest_end(self, scenario: Scenario) -> Duration {
  up_at = @up_at else return @written_off_at
  min(@written_off_at, up_at + scenario.latency)
}

// If nothing else goes wrong, it takes at most an old report, its answer and a new report.
fn Loss.latest_end(self, scenario: Scenario) -> Duration {
  up_at = @up_at else return @written_off_at
  if not scenario.faults.is_empty() or not scenario.crashes.is_empty() { return @written_off_at }
  min(@written_off_at, up_at + scenario.latency * 3)
}

// The broker doesn't wait for this worker any longer than it has to, unless it's down itself.
fn Loss.expect_not_overdue(self, scenario: Scenario, picture: Picture, now: Duration) {
  broker_up_since = picture.broker_up_since else return
  expect now <= max(@latest_end(scenario), broker_up_since)
}

// No message is lent while two workers are missing with it. One is only held back for two that
// are, and only until either is heard from or written off, or else until the broker is next up.
fn expect_holds(scenario: Scenario, run: Run) {
  var losses = Map<WorkerId, Loss>()
  _ = replay(scenario, run.events, (now, event, picture) => {
    for group in picture.groups {
      for worker in group.held_for { losses[worker].expect_not_overdue(scenario, picture, now) }
    }

    match event {
      :reclaimed(worker, batch) => {
        written_off_at = now + draws.restart_time(scenario, worker) + scenario.policy.lease
        up_at = if picture.is_up(:worker(worker)) { now } else { none }
        losses[worker] = Loss { batch, written_off_at, up_at }
      }
      :restarted(:worker(id)) => if edit losses.get(id) is some(loss) {
        loss.up_at = loss.up_at else now
      }
      :lent(_, batch) => for message in batch.first..batch.first + batch.size {
        missing = losses.count(
          (_, it) => it.holds(batch.group, message) and now < it.earliest_end(scenario)
        )
        expect missing < 2
      }
      :held_back(batch, one, other) => {
        expect one != other
        for loss in [losses[one], losses[other]] {
          expect now < loss.written_off_at
          loss.expect_not_overdue(scenario, picture, now)
          for offset in 0..batch.size { expect loss.holds(batch.group, batch.first + offset) }
        }
      }
      else => {}
    }
  })
}

test "a message is held back while two workers are missing with it, and no longer" (seed: u32) {
  var rng = random.new(seed)
  for _ in 0..10 {
    var scenario = with_slow_restarts(edit rng)
    if rng.below(2) == 0 { scenario.crashes.clear() }
    expect_holds(scenario, audit.audit(scenario, seed))
  }
}
