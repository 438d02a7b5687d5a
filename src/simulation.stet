// Runs the broker and the workers on a simulated clock and network. The nodes share nothing but
// their packets, and the same scenario and seed always give the same run.
import ./broker { Broker }
import ./events { Event }
import ./network { Network, Node }
import ./operator { Operator, Task }
import ./protocol { Batch, Reply, Report, WorkerId }
import ./scenario { Crash, Scenario }
import ./spans { year }
import ./worker { Worker }

// This is long after any time that a script can name. A run that gets here counts as stuck.
pub const end_of_time = 10_000 * year

// The downtime of a node that never comes back. It still has a restart, so that the agenda isn't
// empty even if every node is dead. That has to be past the end of time, even for a crash at 0s.
const for_good = 2 * end_of_time

type Step =
  | restart(Node)
  | crash(Crash)
  | operate(Task)
  | deliver_report(Report)
  | deliver_reply(WorkerId, Reply)
  | wake_broker
  | wake_worker(WorkerId)
  | end_work(WorkerId, Batch, fatal_message: Size?)

data Planned { at: Duration, rank: Int, step: Step }

fn is_earlier(a: Planned, b: Planned) -> Bool { (a.at, a.rank) < (b.at, b.rank) }

type Simulation {
  scenario: read Scenario,
  broker: Broker,
  workers: List<Worker>,
  operator: Operator,
  network: Network,
  now: Duration = 0s,
  agenda: Heap<Planned> = Heap.of([], is_earlier),
  steps_planned: Int = 0,
  alarms: Map<Node, Duration> = Map(),      // When each node was last set to wake.
  down_until: Map<Node, Duration> = Map(),  // It only has the nodes that are down.
  log: List<Event> = [],                    // The events of the current step.
}

// How a run ended. The broker's records say what became of each message, and the operator's say
// what was retried or refused.
pub data Ending { at: Duration, is_stuck: Bool, broker: Broker, operator: Operator }

// Runs until every group is finished or held up by a set-aside message, and the operator has
// nothing left to do, or else until `stop`. `observe` gets each event with its time.
pub fn run<E>(
  scenario: Scenario,
  seed: Int,
  stop: Duration,
  observe: fn(Duration, Event) fails E,
) -> Ending {
  require scenario.flaw() is none

  var world = Simulation {
    scenario,
    broker: Broker.new(scenario.customers.map(it => it.messages.size), scenario.policy),
    workers: List.filled_by(scenario.workers.size, id => Worker.new(id, scenario.heartbeat())),
    operator: Operator.new(scenario),
    network: Network.new(scenario.latency, scenario.faults, seed),
  }

  for crash in scenario.crashes { world.plan(crash.at, :crash(crash)) }
  operator.each_scripted_task(scenario, (at, task) => world.plan(at, :operate(task)))
  for id in 0..scenario.workers.size { world.plan(0s, :wake_worker(id)) }

  while not (world.operator.is_done() and world.broker.is_at_rest()) {
    next = world.agenda.pop(is_earlier) else panic("each worker is due to wake or to restart")
    if next.at > stop { return world.end(stop, is_stuck: stop == end_of_time) }

    world.now = next.at
    world.perform(next.step)
    world.show_operator()
    for event in world.log { observe(world.now, event) }
    world.log.clear()
  }

  world.end(world.now, is_stuck: false)
}

fn Simulation.end(take self, at: Duration, is_stuck: Bool) -> Ending {
  Ending { at, is_stuck, broker: take @broker, operator: take @operator }
}

// Steps at the same time happen in the order they were planned, except that restarts come first, so
// that a node is already up at the moment when its downtime ends.
fn Simulation.plan(edit self, at: Duration, step: Step) {
  @steps_planned += 1
  rank = if step is :restart(_) { @steps_planned + Int.min_value() } else { @steps_planned }
  @agenda.push(Planned { at, rank, step }, is_earlier)
}

fn Simulation.is_up(self, node: Node) -> Bool { not @down_until.has(node) }

fn Simulation.perform(edit self, step: Step) {
  match step {
    :restart(node) => if @down_until.get(node) == @now { @restart(node) }
    :crash(crash) => {
      @log.push(:crashed(crash.node))
      @take_down(crash.node, crash.downtime else for_good)
    }
    :operate(task) => {
      @operator.perform(task, edit @broker, @is_up(:broker), @now, edit @log)
      @wake_broker_by(@broker.next_call_time())
    }
    :deliver_report(report) => if @is_up(:broker) { @deliver_report(report) }
    :deliver_reply(id, reply) => if @is_up(:worker(id)) { @deliver_reply(id, reply) }
    :wake_broker => if @is_up(:broker) and @alarms.get(:broker) == @now { @wake_broker() }
    :wake_worker(id) => if @is_up(:worker(id)) { @wake_worker(id) }
    :end_work(id, batch, fatal_message) => {
      // The worker may have crashed or given up since it started.
      if @is_up(:worker(id)) and @workers[id].batch() == batch {
        @end_work(id, batch, fatal_message)
      }
    }
  }
}

fn Simulation.take_down(edit self, node: Node, downtime: Duration) {
  // Another crash never brings a restart forward.
  claim @down_until.get(node)
    == max(@now + downtime, (old @down_until).get(node) else (@now + downtime))

  back_at = @now + downtime
  if @down_until.get(node) is some(later) and later >= back_at { return }
  @down_until[node] = back_at
  @plan(back_at, :restart(node))
}

fn Simulation.restart(edit self, node: Node) {
  _ = @down_until.swap_remove(node)
  @log.push(:restarted(node))
  match node {
    :broker => {
      @broker.restart(@now)
      @wake_broker()
    }
    :worker(id) => {
      @workers[id].restart(@now)
      @wake_worker(id)
    }
  }
}

// Shows the operator the events of the current step.
fn Simulation.show_operator(edit self) {
  for index in 0..@log.size {
    alarm = @operator.see(@log[index], @now) else continue
    @plan(alarm.at, :operate(:make_standing_retries(alarm)))
  }
}

fn Simulation.deliver_report(edit self, report: Report) {
  if @broker.receive(report, @now, edit @log) is some(reply) { @send(report.worker, reply) }
  @wake_broker_by(@broker.leases.get(report.worker)?.deadline)
  @wake_broker_by(@broker.next_call_time())
}

fn Simulation.send(edit self, id: WorkerId, reply: Reply) {
  for at in @network.arrivals(:broker, :worker(id), @now) { @plan(at, :deliver_reply(id, reply)) }
}

fn Simulation.wake_broker(edit self) {
  @broker.end_overdue_holds(@now, edit @log)
  @broker.reclaim(@now, edit @log)
  for (id, call) in @broker.call_workers(@now) { @send(id, call) }
  _ = @alarms.swap_remove(:broker)
  @wake_broker_by(@broker.next_deadline())
  @wake_broker_by(@broker.next_call_time())
}

fn Simulation.wake_broker_by(edit self, deadline: Duration?) {
  at = deadline else return
  if @alarms.get(:broker) is some(alarm) and alarm <= at { return }
  @alarms[:broker] = at
  @plan(at, :wake_broker)
}

fn Simulation.deliver_reply(edit self, id: WorkerId, reply: Reply) {
  was_working = @workers[id].batch() is not none
  @workers[id].receive(reply, @now, edit @log)
  if not was_working and @workers[id].batch() is some(batch) { @start_work(id, batch) }
  @wake_worker(id)
}

// The worker goes through its batch in order, as far as the end or the first fatal message.
fn Simulation.start_work(edit self, id: WorkerId, batch: Batch) {
  fatal_message = @scenario.first_fatal(batch, @now)
  count = if fatal_message is some(message) { message - batch.first + 1 } else { batch.size }
  @plan(@now + @scenario.work * count, :end_work(id, batch, fatal_message))
}

fn Simulation.end_work(edit self, id: WorkerId, batch: Batch, fatal_message: Size?) {
  // A fatal message sets its worker's restart for just that worker's own time, or the plain one.
  claim if fatal_message is not none and (old self).is_up(:worker(id)) {
    @down_until.get(:worker(id))
      == @now + (@scenario.policy.own_restarts.get(id) else @scenario.policy.restart)
  }

  if fatal_message is some(message) {
    @log.push(:poisoned(id, batch, message))
    @take_down(:worker(id), @scenario.policy.restart_of(id))
  } else {
    @workers[id].finish(batch, @now, edit @log)
    @wake_worker(id)
  }
}

// Waking a worker early does no harm, so an alarm that's been replaced isn't canceled.
fn Simulation.wake_worker(edit self, id: WorkerId) {
  if @workers[id].tick(@now, edit @log) is some(report) {
    for at in @network.arrivals(:worker(id), :broker, @now) { @plan(at, :deliver_report(report)) }
  }

  wake_time = @workers[id].wake_time()
  if @alarms.get(:worker(id)) != wake_time {
    @alarms[:worker(id)] = wake_time
    @plan(wake_time, :wake_worker(id))
  }
}
