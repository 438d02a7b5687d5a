// Checks on random scenarios that a bad message holds up only its own group, while the run goes on.
import random
import ./audit { Run }
import ./draws
import ./protocol { GroupId, WorkerId }
import ./scenario { Scenario }

// A group's wait for its next batch to be lent.
data Wait { since: Duration, overtaken_by: Set<GroupId> = Set() }

// While a group waits, no other goes ahead of it twice, except with a worker that's a witness
// against it. This holds during faults too.
fn expect_turns(scenario: Scenario, run: Run) {
  var left = scenario.customers.map(it => it.messages.size)
  var witnesses = List.filled(left.size, Set<WorkerId>())
  var waits = Map<GroupId, Wait>()
  for group in 0..left.size { waits[group] = Wait { since: 0s } }

  for (now, event) in run.events {
    match event {
      :lent(worker, batch) => {
        expect waits.swap_remove(batch.group) is not none
        for group, edit wait in waits {
          is_first_time = wait.overtaken_by.add(batch.group)
          expect is_first_time or left[group] == 0 or witnesses[group].has(worker)
        }
      }
      :completed(_, batch) => {
        left[batch.group] -= batch.size
        witnesses[batch.group].clear()
        waits[batch.group] = Wait { since: now }
      }
      :released(group, _) => {
        left[group] -= 1
        witnesses[group].clear()
        waits[group] = Wait { since: now }
      }
      :returned(_, batch) | :reclaimed(_, batch) => waits[batch.group] = Wait { since: now }
      :witnessed(worker, batch) => _ = witnesses[batch.group].add(worker)
      :set_aside(group, _) => _ = waits.swap_remove(group)
      else => {}
    }
  }
}

fn check(scenario: Scenario, seed: Int) {
  run = audit.audit(scenario, seed)
  expect_turns(scenario, run)
}

test "a bad message is isolated on a busy queue" (seed: u32) {
  var rng = random.new(seed)
  for _ in 0..3 { check(draws.any_busy_scenario(edit rng), seed) }
}

test "a bad message is isolated among other faults" (seed: u32) {
  var rng = random.new(seed)
  for _ in 0..10 {
    check(draws.any_scenario(edit rng, most_crashes: rng.below(10), deaths: rng.below(2)), seed)
  }
}
