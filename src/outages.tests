// Checks on random scenarios that one message can't take the workers down. It goes by what really
// happened to each worker, and uses none of the broker's reasoning.
import random { Rng }
import ./audit { Run }
import ./draws
import ./protocol { GroupId, WorkerId }
import ./scenario { Scenario }

// There are enough workers to lose three, and a restart often takes many leases.
fn with_slow_restarts(edit rng: Rng) -> Scenario {
  var scenario = draws.any_scenario(edit rng, most_crashes: rng.below(10), deaths: rng.below(3))
  for id in 0..rng.between(2, 4) { scenario.workers.push("spare{id}") }
  scenario.policy.restart = draws.any_time(edit rng, scenario.policy.lease * 10)
  if rng.below(3) == 0 { scenario.faults.clear() }
  scenario
}

// A message keeps a worker down for `restart`. Any longer is the script's doing.
fn expect_two_down_at_most(scenario: Scenario, run: Run) {
  var back_at = Map<(GroupId, Int), List<Duration>>()
  for (now, event) in run.events {
    :poisoned(_, batch, message) = event else continue
    edit victims = back_at.get_or_insert((batch.group, message), [])
    victims.push(now + scenario.policy.restart)
    expect victims.count(at => at > now) <= 2
  }
}

test "one fatal message never has more than two workers down, whatever the faults" (seed: u32) {
  var rng = random.new(seed)
  for _ in 0..10 {
    scenario = with_slow_restarts(edit rng)
    expect_two_down_at_most(scenario, audit.audit(scenario, seed))
  }
}
