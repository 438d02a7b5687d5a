// Checks the rules in NOTES.md on random scenarios. The auditor keeps its own books from what
// really happened on each worker, and uses none of the broker's reasoning.
import random
import ./draws { any_scenario }
import ./events { Event }
import ./network { Node }
import ./operator_audit { OperatorAuditor }
import ./picture { Picture }
import ./printed { Entry }
import ./protocol { Batch, GroupId, WorkerId }
import ./report
import ./scenario { Command, Scenario }
import ./simulation { Ending }

fn survives(scenario: Scenario, node: Node) -> Bool {
  not scenario.crashes.any(crash => crash.node == node and crash.downtime is none)
}

// The workers that can still get work once the faults are over.
pub fn survivors(scenario: Scenario) -> List<WorkerId> {
  var found = List<WorkerId>()
  for id in 0..scenario.workers.size {
    if survives(scenario, :broker) and survives(scenario, :worker(id)) { found.push(id) }
  }

  found
}

type Auditor {
  scenario: read Scenario,
  picture: Picture,  // While an event is checked, it shows the run just before that event.
  completed: Int = 0,
  running: Map<WorkerId, Batch> = Map(),
  started_at: Map<Batch, Duration> = Map(),
  finished: Set<(WorkerId, Batch)> = Set(),
  lone_crashes: Set<(GroupId, Int, WorkerId)> = Set(),
  heard: List<(GroupId, Int, WorkerId)> = [],  // The lone crashes that the broker has learned of.
  released: Set<(GroupId, Int)> = Set(),
  repaired: Set<(GroupId, Int)> = Set(),
  retries: Map<(GroupId, Int), Int> = Map(),
  loans: Set<Batch> = Set(),      // Those that each group has had since its last retry.
  cleared: Set<GroupId> = Set(),  // The groups whose last batch completed a retried message.
  refused_releases: List<Text> = [],
  refused_retries: List<Text> = [],
}

fn Auditor.is_fatal(self, group: GroupId, message: Int) -> Bool {
  @scenario.customers[group].messages[message].is_fatal
}

// Whether a message crashes a worker that reaches it in this batch.
fn Auditor.is_fatal_in(self, batch: Batch, message: Int) -> Bool {
  repaired_at =
    @scenario.repairs.get((batch.group, message)) else return @is_fatal(batch.group, message)
  @started_at[batch] < repaired_at
}

fn Auditor.label(self, group: GroupId, message: Int) -> Text {
  customer = @scenario.customers[group]
  "{customer.name} {customer.messages[message].name}"
}

fn Auditor.expect_at_front(self, batch: Batch) {
  group = @picture.groups[batch.group]
  expect batch.first == group.next and not group.is_set_aside
}

// A worker has had just the time to get through this many messages, and none before the last was
// fatal.
fn Auditor.expect_reached(self, now: Duration, batch: Batch, count: Int) {
  expect 1 <= count <= batch.size and now == @started_at[batch] + @scenario.work * count
  for offset in 0..count - 1 { expect not @is_fatal_in(batch, batch.first + offset) }
}

// A fatal message has a worker down for exactly its own restart time, and a scripted crash starts
// on time and lasts for exactly its `for`. If they overlap, the node is back when the last one
// ends.
fn Auditor.expect_exact_downtime(self, now: Duration, event: Event) {
  next_crash = @picture.crashes_to_come.first()
  expect now <= (next_crash?.at else now) and @picture.down.all((_, it) => now <= it.due_back)
  if event is :crashed(node) { expect next_crash?.node == node and next_crash?.at == now }
  if event is :restarted(node) { expect @picture.down.get(node)?.due_back == now }
}

// A node that's down does nothing.
fn Auditor.expect_actor_is_up(self, event: Event) {
  match event {
    :crashed(_) | :restarted(_) | :repaired(_, _) => {}
    :started(worker, _) | :finished(worker, _) | :gave_up(worker, _) | :poisoned(worker, _, _) =>
      expect @picture.is_up(:worker(worker))
    :refused(refusal) => expect @picture.is_up(:broker) == (refusal.reason is not :broker_down)
    :lent(_, _)
      | :completed(_, _)
      | :returned(_, _)
      | :reclaimed(_, _)
      | :held_back(_, _, _)
      | :hold_ended(_)
      | :witnessed(_, _)
      | :set_aside(_, _)
      | :released(_, _)
      | :retried(_, _) => expect @picture.is_up(:broker)
  }
}

// A worker only takes new work once the broker knows of its crashes, if they still matter.
fn Auditor.expect_heard(self, worker: WorkerId) {
  for (group, message, victim) in @lone_crashes {
    state = @picture.groups[group]
    if victim == worker and message == state.next and not state.is_set_aside {
      expect @heard.has((group, message, worker))
    }
  }
}

fn Auditor.see(edit self, now: Duration, event: Event) {
  @expect_exact_downtime(now, event)
  @expect_actor_is_up(event)
  if event is :poisoned(worker, batch, message) {
    expect @running.get(worker) == batch and @is_fatal_in(batch, message)
    @expect_reached(now, batch, message - batch.first + 1)
  }

  match event {
    :lent(_, batch) => {
      @loans.add(batch)
      if @retries.has((batch.group, batch.first)) { expect batch.size == 1 }
      if @cleared.swap_remove(batch.group) {
        left = @scenario.customers[batch.group].messages.size - batch.first
        expect batch.size == min(left, @scenario.policy.batch_size)
      }
    }
    :started(worker, batch) => {
      @expect_at_front(batch)
      expect @running.all((_, other) => other.group != batch.group)
      @expect_heard(worker)
      expect not @started_at.has(batch)
      @running[worker] = batch
      @started_at[batch] = now
    }
    :finished(worker, batch) => {
      expect @running.swap_remove(worker) == batch
      @expect_reached(now, batch, batch.size)
      @finished.add((worker, batch))
    }
    :gave_up(worker, batch) => expect @running.swap_remove(worker) == batch
    :poisoned(worker, _, _) | :crashed(:worker(worker)) => {
      if @running.swap_remove(worker) is some(batch) and batch.size == 1 {
        @lone_crashes.add((batch.group, batch.first, worker))
      }
    }
    :completed(worker, batch) => {
      @expect_at_front(batch)
      expect @finished.has((worker, batch))
      for offset in 0..batch.size { expect not @is_fatal_in(batch, batch.first + offset) }
      @completed += batch.size
      if @retries.has((batch.group, batch.first)) { @cleared.add(batch.group) }
    }
    :witnessed(worker, batch) => {
      crash = (batch.group, batch.first, worker)
      expect @loans.has(batch) and @lone_crashes.has(crash) and not @heard.has(crash)
      @heard.push(crash)
    }
    :hold_ended(group) => expect not @picture.groups[group].held_for.is_empty()
    :set_aside(group, message) => {
      victims = @lone_crashes.count(((id, position, _)) => id == group and position == message)
      expect victims >= @scenario.policy.crashes_to_blame
      expect @is_fatal(group, message) or not @scenario.crashes.is_empty()
      expect message == @picture.groups[group].next and not @picture.groups[group].is_set_aside
      expect @running.all((_, batch) => batch.group != group)
    }
    :released(group, message) => {
      expect @scenario.commands.has(Command { action: :release, group, message, at: now })
      expect @picture.is_set_aside(group, message)
      @released.add((group, message))
    }
    :retried(group, message) => {
      expect @picture.is_set_aside(group, message)
      @retries.increment((group, message))
      @loans.retain(batch => batch.group != group)
      @lone_crashes.retain(((id, position, _)) => (id, position) != (group, message))
      @heard.retain(((id, position, _)) => (id, position) != (group, message))
    }
    :repaired(group, message) =>
      expect @scenario.repairs.get((group, message)) == now and @repaired.add((group, message))
    :refused(refusal) => {
      Command { action, group, message, at } = refusal.command
      expect refusal.reason is :broker_down or not @picture.is_set_aside(group, message)
      reason = if @picture.is_up(:broker) { "it wasn't set aside" } else { "the broker was down" }
      expect at == now
      row = "{@label(group, message)} at {now}: {reason}"
      if action is :release { @refused_releases.push(row) } else { @refused_retries.push(row) }
    }
    else => {}
  }

  @picture.see(now, event)
}

fn Auditor.evidence(self, group: GroupId, message: Int) -> Text {
  crashes = @heard.filter(((id, position, _)) => id == group and position == message)
  expect crashes.size >= @scenario.policy.crashes_to_blame
  workers = crashes.map(((_, _, worker)) => @scenario.workers[worker]).join(", ")
  if @repaired.has((group, message)) { return "failed alone on {workers} (now repaired)" }
  if @is_fatal(group, message) { return "failed alone on {workers}" }
  "failed alone on {workers} (it isn't fatal: the crashes were unrelated)"
}

// What the report has to say of a message.
fn Auditor.entry(self, group: GroupId, message: Int) -> Entry {
  next = @picture.groups[group].next
  if @released.has((group, message)) {
    Entry { section: "Released by the operator", detail: @evidence(group, message) }
  } else if message < next {
    Entry { section: "Completed" }
  } else if not @picture.groups[group].is_set_aside {
    Entry { section: "Unfinished" }
  } else if message == next {
    Entry { section: "Set aside", detail: @evidence(group, message) }
  } else {
    behind = @scenario.customers[group].messages[next].name
    Entry { section: "Waiting behind a set-aside message", detail: behind }
  }
}

fn Auditor.retry_row(self, group: GroupId, message: Int) -> Text? {
  count = try @retries.get((group, message))
  state = @entry(group, message).section.lower_ascii().replace(" by the operator", "")
  "{@label(group, message)}: {count} {if count == 1 { "retry" } else { "retries" }}, {state}"
}

// The report lists every message once, in the right section, and nothing else.
fn Auditor.expect_report(self, text: Str, ended_at: Duration) {
  shown = printed.read_report(text)
  var total = 0, has_work_left = false, retried = List<Text>()
  for group, customer in @scenario.customers {
    for message in 0..customer.messages.size {
      expect shown.messages.get(@label(group, message)) == @entry(group, message)
      if @retry_row(group, message) is some(row) { retried.push(row) }
    }

    total += customer.messages.size
    if not @picture.groups[group].is_at_rest() { has_work_left = true }
  }

  expect shown.messages.size == total and shown.retried == retried
  expect shown.refused_releases == @refused_releases and shown.refused_retries == @refused_retries

  subject = "{total.with_noun("message")} in {@scenario.customers.size.with_noun("group")}"
  end = if has_work_left {
    "stopped at {ended_at} with work still to do"
  } else {
    "after {ended_at}"
  }

  expect shown.headline == "{subject}, {end}."
}

fn Auditor.expect_books_agree(self, ending: Ending) {
  for id, group in ending.broker.groups {
    seen = @picture.groups[id]
    expect group.history.size == seen.next and group.is_set_aside() == seen.is_set_aside
  }

  recorded =
    ending.broker.groups.sum(it => it.history.count(passed => passed.fate is :completed(_)))
  expect recorded == @completed

  // Each release that was due was either carried out or refused, and each repair was made.
  releases = @scenario.commands.count(it => it.action is :release and it.at <= ending.at)
  expect @released.size + @refused_releases.size == releases
  expect @repaired.size == @scenario.repairs.count((_, at) => at <= ending.at)
}

// With enough workers left, the run ended by itself and each group got as far as it may. With too
// few, only a fatal message that they've all tried stops a group short.
fn Auditor.expect_all_done(self, ended_at: Duration) {
  left = survivors(@scenario)
  has_enough = left.size >= @scenario.policy.crashes_to_blame
  if has_enough { expect ended_at < long_enough }
  for group, state in @picture.groups {
    if state.is_at_rest() { continue }
    expect not has_enough and ended_at == long_enough
    for worker in left {
      expect not @repaired.has((group, state.next))
      expect @is_fatal(group, state.next) and @lone_crashes.has((group, state.next, worker))
    }
  }
}

// No drawn scenario needs this long.
const long_enough = 1h

pub data Run { events: List<(Duration, Event)>, report: Text }

// Runs a scenario, and checks each event and then the report.
pub fn audit(scenario: Scenario, seed: Int, stop: Duration = long_enough) -> Run {
  var auditor = Auditor { scenario, picture: Picture.new(scenario) }
  var operator = OperatorAuditor.new(scenario), events = List<(Duration, Event)>()
  ending = simulation.run(scenario, seed, stop, (now, event) => {
    operator.see(now, event, auditor.picture)
    auditor.see(now, event)
    events.push((now, event))
  })

  // A run goes on while the operator has something to do, and ends with the last thing that
  // happens.
  has_more = operator.expect_done_by(ending.at, auditor.picture)
    or auditor.repaired.size < scenario.repairs.size
  if has_more { expect ending.at == stop }
  if not has_more and ending.broker.is_at_rest() { expect ending.at == (events.last()?.0 else 0s) }

  expect ending.at <= stop and auditor.picture.down.all((_, it) => ending.at <= it.due_back)
  if stop == long_enough { auditor.expect_all_done(ending.at) }
  auditor.expect_books_agree(ending)

  text = report.describe(scenario, ending)
  auditor.expect_report(text, ending.at)
  Run { events, report: text }
}

test "the rules hold, and only fatal messages are set aside, whatever the network does" (
  seed: u32,
) {
  var rng = random.new(seed)
  for _ in 0..10 {
    _ = audit(any_scenario(edit rng, most_crashes: 0), rng.below(1000))
  }
}

test "the rules hold when nodes also crash for no reason" (seed: u32) {
  var rng = random.new(seed)
  for _ in 0..10 {
    _ = audit(any_scenario(edit rng, most_crashes: 20), rng.below(1000))
  }
}

test "the rules hold when nodes are down for good, and the rest do all that they can" (seed: u32) {
  var rng = random.new(seed)
  for deaths in 1..=3 {
    _ = audit(any_scenario(edit rng, most_crashes: 5, deaths), rng.below(1000))
  }
}

test "a run that's stopped at any event, or just before it, reports what had happened" (seed: u32) {
  var rng = random.new(seed)
  scenario = any_scenario(edit rng, most_crashes: 10, deaths: rng.below(2))
  events = audit(scenario, seed).events
  for _ in 0..10 {
    (at, _) = rng.choice(events) else return
    stop = max(at - rng.below(2) * 1us, 0s)
    expect audit(scenario, seed, stop).events == events.filter(((time, _)) => time <= stop)
  }
}
