// Checks the rules in NOTES.md on random scenarios. The auditor keeps its own books from what
// really happened on each worker, and uses none of the broker's reasoning.
import random { Rng }
import ./events { Event }
import ./network { Fault, Link, Node, Trouble }
import ./protocol { Batch, GroupId, Policy, WorkerId }
import ./scenario { Crash, Customer, Message, Release, Scenario }
import ./simulation

fn any_time(edit rng: Rng, limit: Duration) -> Duration {
  rng.between(0, limit / 10ms) * 10ms  // Round times make for many ties.
}

fn any_node(edit rng: Rng, worker_count: Int) -> Node {
  if rng.below(4) == 0 { :broker } else { :worker(rng.below(worker_count)) }
}

fn any_fault(edit rng: Rng, worker_count: Int) -> Fault {
  node = any_node(edit rng, worker_count)
  links: List<Link> = [:from(node), :to(node), :both_ways(node)]
  troubles: List<Trouble> = [
    :drop(100),
    :drop(rng.below(100)),
    :duplicate(rng.below(101)),
    :delay(any_time(edit rng, 1s)),
    :delay(any_time(edit rng, 10s)),
  ]

  Fault {
    trouble: troubles[rng.below(troubles.size)],
    link: links[rng.below(links.size)],
    start: any_time(edit rng, 20s),
    length: any_time(edit rng, 30s),
  }
}

fn any_scenario(edit rng: Rng, most_crashes: Int) -> Scenario {
  worker_count = rng.between(1, 4)
  var scenario = Scenario {
    workers: List.filled_by(worker_count, id => "w{id}"),
    policy: Policy {
      batch_size: rng.between(1, 6),
      crashes_to_blame: rng.between(1, worker_count),
      lease: 50ms + any_time(edit rng, 3s),
    },
    work: any_time(edit rng, 1s),
    restart: any_time(edit rng, 6s),
  }

  for group in 0..rng.between(1, 4) {
    var messages = List<Message>()
    for message in 0..rng.below(10) {
      is_fatal = rng.below(6) == 0
      messages.push(Message { name: "m{message}", is_fatal })
      if rng.below(if is_fatal { 2 } else { 8 }) == 0 {
        scenario.releases.push(Release { group, message, at: any_time(edit rng, 1m) })
      }
    }

    scenario.customers.push(Customer { name: "g{group}", messages })
  }

  for _ in 0..rng.below(8) { scenario.faults.push(any_fault(edit rng, worker_count)) }
  for _ in 0..rng.between(0, most_crashes) {
    node = any_node(edit rng, worker_count)
    at = any_time(edit rng, 20s)
    scenario.crashes.push(Crash { node, at, downtime: any_time(edit rng, 5s) })
  }

  scenario
}

type Auditor {
  scenario: read Scenario,
  next: List<Int>,  // The first message of each group that's neither completed nor released.
  completed: Int = 0,
  set_aside: Set<(GroupId, Int)> = Set(),
  running: Map<WorkerId, Batch> = Map(),
  finished: Set<(WorkerId, Batch)> = Set(),
  lone_crashes: Set<(GroupId, Int, WorkerId)> = Set(),
}

fn Auditor.is_fatal(self, group: GroupId, message: Int) -> Bool {
  @scenario.customers[group].messages[message].is_fatal
}

fn Auditor.expect_at_front(self, batch: Batch) {
  expect batch.first == @next[batch.group]
  expect not @set_aside.has((batch.group, batch.first))
}

fn Auditor.see(edit self, now: Duration, event: Event) {
  match event {
    :started(worker, batch) => {
      @expect_at_front(batch)
      expect @running.all((_, other) => other.group != batch.group)
      @running[worker] = batch
    }
    :finished(worker, batch) => {
      expect @running.swap_remove(worker) == batch
      @finished.add((worker, batch))
    }
    :gave_up(worker, batch) => expect @running.swap_remove(worker) == batch
    :poisoned(worker, _, _) | :crashed(:worker(worker)) => {
      if @running.swap_remove(worker) is some(batch) and batch.size == 1 {
        @lone_crashes.add((batch.group, batch.first, worker))
      }
    }
    :completed(worker, batch) => {
      @expect_at_front(batch)
      expect @finished.has((worker, batch))
      for offset in 0..batch.size { expect not @is_fatal(batch.group, batch.first + offset) }
      @next[batch.group] += batch.size
      @completed += batch.size
    }
    :set_aside(group, message) => {
      victims = @lone_crashes.count(((id, position, _)) => id == group and position == message)
      expect victims >= @scenario.policy.crashes_to_blame
      expect @is_fatal(group, message) or not @scenario.crashes.is_empty()
      expect message == @next[group] and @set_aside.add((group, message))
      expect @running.all((_, batch) => batch.group != group)
    }
    :released(group, message) => {
      expect @scenario.releases.has(Release { group, message, at: now })
      expect @set_aside.swap_remove((group, message))
      @next[group] += 1
    }
    :refused(refusal) => {
      is_set_aside = @set_aside.has((refusal.release.group, refusal.release.message))
      expect refusal.reason is :broker_down or not is_set_aside
    }
    else => {}
  }
}

fn audit(scenario: Scenario, seed: Int) {
  var auditor = Auditor { scenario, next: List.filled(scenario.customers.size, 0) }
  ending = simulation.run(scenario, seed, 1h, (now, event) => auditor.see(now, event))

  // The run ended by itself, each group got as far as it may, and the broker's books agree.
  expect ending.at < 1h
  for id, group in ending.broker.groups {
    next = auditor.next[id]
    is_held = auditor.set_aside.has((id, next))
    expect is_held or next == scenario.customers[id].messages.size
    expect group.history.size == next and group.is_set_aside() == is_held
  }

  recorded =
    ending.broker.groups.sum(it => it.history.count(passed => passed.fate is :completed(_)))
  expect recorded == auditor.completed
}

test "the rules hold, and only fatal messages are set aside, whatever the network does" (
  seed: u32,
) {
  var rng = random.new(seed)
  for _ in 0..10 {
    audit(any_scenario(edit rng, most_crashes: 0), rng.below(1000))
  }
}

test "the rules hold when nodes also crash for no reason" (seed: u32) {
  var rng = random.new(seed)
  for _ in 0..10 {
    audit(any_scenario(edit rng, most_crashes: 20), rng.below(1000))
  }
}
