// Checks the rules in NOTES.md on random scenarios. The auditor keeps its own books from what
// really happened on each worker, and uses none of the broker's reasoning.
import random
import ./draws { any_scenario }
import ./events { Event }
import ./network { Node }
import ./protocol { Batch, GroupId, WorkerId }
import ./scenario { Release, Scenario }
import ./simulation

fn survives(scenario: Scenario, node: Node) -> Bool {
  not scenario.crashes.any(crash => crash.node == node and crash.downtime is none)
}

// The workers that can still get work once the faults are over.
fn survivors(scenario: Scenario) -> List<WorkerId> {
  var found = List<WorkerId>()
  for id in 0..scenario.workers.size {
    if survives(scenario, :broker) and survives(scenario, :worker(id)) { found.push(id) }
  }

  found
}

type Auditor {
  scenario: read Scenario,
  next: List<Int>,  // The first message of each group that's neither completed nor released.
  completed: Int = 0,
  set_aside: Set<(GroupId, Int)> = Set(),
  running: Map<WorkerId, Batch> = Map(),
  started_at: Map<Batch, Duration> = Map(),
  down: Set<Node> = Set(),
  finished: Set<(WorkerId, Batch)> = Set(),
  lone_crashes: Set<(GroupId, Int, WorkerId)> = Set(),
}

fn Auditor.is_fatal(self, group: GroupId, message: Int) -> Bool {
  @scenario.customers[group].messages[message].is_fatal
}

fn Auditor.expect_at_front(self, batch: Batch) {
  expect batch.first == @next[batch.group]
  expect not @set_aside.has((batch.group, batch.first))
}

// A worker has had just the time to get through this many messages, and none before the last was
// fatal.
fn Auditor.expect_reached(self, now: Duration, batch: Batch, count: Int) {
  expect 1 <= count <= batch.size and now == @started_at[batch] + @scenario.work * count
  for offset in 0..count - 1 { expect not @is_fatal(batch.group, batch.first + offset) }
}

// A node that's down does nothing, and doesn't come back while the script keeps it down.
fn Auditor.see_downtime(edit self, now: Duration, event: Event) {
  match event {
    :crashed(node) => _ = @down.add(node)
    :poisoned(worker, _, _) => expect @down.add(:worker(worker))
    :restarted(node) => {
      expect @down.swap_remove(node)
      for crash in @scenario.crashes {
        if crash.node == node and crash.at < now {
          expect crash.downtime is some(downtime) and crash.at + downtime <= now
        }
      }
    }
    :started(worker, _) | :finished(worker, _) | :gave_up(worker, _) =>
      expect not @down.has(:worker(worker))
    :refused(refusal) => expect @down.has(:broker) == (refusal.reason is :broker_down)
    :lent(_, _)
      | :completed(_, _)
      | :returned(_, _)
      | :reclaimed(_, _)
      | :witnessed(_, _)
      | :set_aside(_, _)
      | :released(_, _) => expect not @down.has(:broker)
  }
}

fn Auditor.see(edit self, now: Duration, event: Event) {
  @see_downtime(now, event)
  if event is :poisoned(worker, batch, message) {
    expect @running.get(worker) == batch and @is_fatal(batch.group, message)
    @expect_reached(now, batch, message - batch.first + 1)
  }

  match event {
    :started(worker, batch) => {
      @expect_at_front(batch)
      expect @running.all((_, other) => other.group != batch.group)
      expect not @started_at.has(batch)
      @running[worker] = batch
      @started_at[batch] = now
    }
    :finished(worker, batch) => {
      expect @running.swap_remove(worker) == batch
      @expect_reached(now, batch, batch.size)
      @finished.add((worker, batch))
    }
    :gave_up(worker, batch) => expect @running.swap_remove(worker) == batch
    :poisoned(worker, _, _) | :crashed(:worker(worker)) => {
      if @running.swap_remove(worker) is some(batch) and batch.size == 1 {
        @lone_crashes.add((batch.group, batch.first, worker))
      }
    }
    :completed(worker, batch) => {
      @expect_at_front(batch)
      expect @finished.has((worker, batch))
      for offset in 0..batch.size { expect not @is_fatal(batch.group, batch.first + offset) }
      @next[batch.group] += batch.size
      @completed += batch.size
    }
    :set_aside(group, message) => {
      victims = @lone_crashes.count(((id, position, _)) => id == group and position == message)
      expect victims >= @scenario.policy.crashes_to_blame
      expect @is_fatal(group, message) or not @scenario.crashes.is_empty()
      expect message == @next[group] and @set_aside.add((group, message))
      expect @running.all((_, batch) => batch.group != group)
    }
    :released(group, message) => {
      expect @scenario.releases.has(Release { group, message, at: now })
      expect @set_aside.swap_remove((group, message))
      @next[group] += 1
    }
    :refused(refusal) => {
      is_set_aside = @set_aside.has((refusal.release.group, refusal.release.message))
      expect refusal.reason is :broker_down or not is_set_aside
    }
    else => {}
  }
}

fn audit(scenario: Scenario, seed: Int) {
  var auditor = Auditor { scenario, next: List.filled(scenario.customers.size, 0) }
  ending = simulation.run(scenario, seed, 1h, (now, event) => auditor.see(now, event))

  // With enough workers left, the run ended by itself and each group got as far as it may. With too
  // few, only a fatal message that they've all tried stops a group short. The broker's books agree.
  left = survivors(scenario)
  has_enough = left.size >= scenario.policy.crashes_to_blame
  if has_enough { expect ending.at < 1h }
  for id, group in ending.broker.groups {
    next = auditor.next[id]
    is_held = auditor.set_aside.has((id, next))
    if not is_held and next < scenario.customers[id].messages.size {
      expect not has_enough and ending.at == 1h
      for worker in left {
        expect auditor.is_fatal(id, next) and auditor.lone_crashes.has((id, next, worker))
      }
    }

    expect next <= scenario.customers[id].messages.size
    expect group.history.size == next and group.is_set_aside() == is_held
  }

  recorded =
    ending.broker.groups.sum(it => it.history.count(passed => passed.fate is :completed(_)))
  expect recorded == auditor.completed
}

test "the rules hold, and only fatal messages are set aside, whatever the network does" (
  seed: u32,
) {
  var rng = random.new(seed)
  for _ in 0..10 {
    audit(any_scenario(edit rng, most_crashes: 0), rng.below(1000))
  }
}

test "the rules hold when nodes also crash for no reason" (seed: u32) {
  var rng = random.new(seed)
  for _ in 0..10 {
    audit(any_scenario(edit rng, most_crashes: 20), rng.below(1000))
  }
}

test "the rules hold when nodes are down for good, and the rest do all that they can" (seed: u32) {
  var rng = random.new(seed)
  for deaths in 1..=3 {
    audit(any_scenario(edit rng, most_crashes: 5, deaths), rng.below(1000))
  }
}
