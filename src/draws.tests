// Draws random scenarios for the other tests, and writes them out as scripts.
import random { Rng }
import ./network { Fault, Link, Node, Trouble }
import ./protocol { Policy, WorkerId }
import ./scenario { Command, Crash, Customer, Message, Scenario }
import ./spans { Span }

pub fn any_time(edit rng: Rng, limit: Duration) -> Duration {
  rng.between(0, limit / 10ms) * 10ms  // Round times make for many ties.
}

fn any_node(edit rng: Rng, worker_count: Int) -> Node {
  if rng.below(4) == 0 { :broker } else { :worker(rng.below(worker_count)) }
}

pub fn any_fault(edit rng: Rng, node: Node) -> Fault {
  links: List<Link> = [:from(node), :to(node), :both_ways(node)]
  troubles: List<Trouble> = [
    :drop(100),
    :drop(rng.below(100)),
    :duplicate(rng.below(101)),
    :delay(any_time(edit rng, 1s)),
    :delay(any_time(edit rng, 10s)),
  ]

  Fault {
    trouble: troubles[rng.below(troubles.size)],
    link: links[rng.below(links.size)],
    start: any_time(edit rng, 20s),
    length: any_time(edit rng, 30s),
  }
}

// Any that a script may give with this lease, and often the least, the most or the default.
fn any_latency(edit rng: Rng, lease: Duration) -> Duration {
  most = (lease - 1us) / 4
  choices = [1us, 10ms, most, max(any_time(edit rng, most), 1ms)]
  choices[rng.below(choices.size)]
}

fn add_repairs(edit rng: Rng, edit scenario: Scenario) {
  for group, customer in scenario.customers {
    for message, it in customer.messages {
      if it.is_fatal and rng.below(2) == 0 {
        scenario.repairs[(group, message)] = any_time(edit rng, 40s)
      }
    }
  }
}

// Often 0s, so that a message is retried while its workers are still down or unheard.
pub fn any_waits(edit rng: Rng, limit: Duration) -> List<Span> {
  var waits = List<Span>()
  for _ in 0..rng.below(4) { waits.push(rng.below(2) * any_time(edit rng, limit)) }
  waits
}

// Some come at the same time as another command, or just as a node is back from a crash.
fn add_retries(edit rng: Rng, edit scenario: Scenario) {
  scenario.standing_retries = any_waits(edit rng, 20s)
  ties = scenario.commands.map(it => it.at + 0s)
    + scenario.crashes.map(it => it.at + (it.downtime else 0s))
  for group, customer in scenario.customers {
    for message, it in customer.messages {
      if not it.is_fatal and rng.below(4) > 0 { continue }
      for _ in 0..rng.below(4) {
        var at = any_time(edit rng, 1m)
        if rng.below(3) == 0 and rng.choice(ties) is some(tie) { at = tie }
        scenario.commands.push(Command { action: :retry, group, message, at })
      }
    }
  }

  rng.shuffle(edit scenario.commands)
}

// Half of the fleets are mixed. A worker's own time is often 0s, and may be above the plain one.
pub fn set_restarts(edit rng: Rng, edit scenario: Scenario, limit: Duration) {
  scenario.policy.restart = any_time(edit rng, limit)
  var own = Map<WorkerId, Duration>()
  if rng.below(2) == 0 {
    for id in 0..scenario.workers.size {
      if rng.below(3) > 0 {
        own[id] = if rng.below(4) == 0 { 0s } else { any_time(edit rng, limit) }
      }
    }
  }

  scenario.policy.own_restarts = Frozen.of(own)
}

// What the script says, without relying on the program to look it up.
pub fn restart_time(scenario: Scenario, worker: WorkerId) -> Duration {
  own = scenario.policy.own_restarts
  if own.has(worker) { own.value[worker] } else { scenario.policy.restart }
}

pub fn any_scenario(edit rng: Rng, most_crashes: Int, deaths: Int = 0) -> Scenario {
  worker_count = rng.between(1, 4)
  lease = 50ms + any_time(edit rng, 3s)
  var scenario = Scenario {
    workers: List.filled_by(worker_count, id => "w{id}"),
    policy: Policy {
      batch_size: rng.between(1, 6),
      crashes_to_blame: rng.between(1, worker_count),
      lease,
    },
    work: any_time(edit rng, 1s),
    latency: any_latency(edit rng, lease),
  }

  set_restarts(edit rng, edit scenario, 6s)
  for group in 0..rng.between(1, 4) {
    var messages = List<Message>()
    for message in 0..rng.below(10) {
      is_fatal = rng.below(6) == 0
      messages.push(Message { name: "m{message}", is_fatal })
      if rng.below(if is_fatal { 2 } else { 8 }) == 0 {
        scenario.commands.push(Command {
          action: :release,
          group,
          message,
          at: any_time(edit rng, 1m),
        })
      }
    }

    scenario.customers.push(Customer { name: "g{group}", messages })
  }

  for _ in 0..rng.below(8) {
    node = any_node(edit rng, worker_count)
    scenario.faults.push(any_fault(edit rng, node))
  }

  for _ in 0..rng.between(0, most_crashes) {
    node = any_node(edit rng, worker_count)
    at = any_time(edit rng, 20s)
    scenario.crashes.push(Crash { node, at, downtime: any_time(edit rng, 5s) })
  }

  for _ in 0..deaths {
    node = any_node(edit rng, worker_count)
    scenario.crashes.push(Crash { node, at: any_time(edit rng, 20s), downtime: none })
  }

  if rng.below(2) == 0 { add_repairs(edit rng, edit scenario) }
  if rng.below(2) == 0 { add_retries(edit rng, edit scenario) }
  scenario
}

// More groups than workers, with no faults but the fatal messages. The operator tries to release
// each of those again and again, so a release often comes soon after its message is set aside.
pub fn any_busy_scenario(edit rng: Rng) -> Scenario {
  var scenario = Scenario {
    ..any_scenario(edit rng, most_crashes: 0),
    customers: [],
    faults: [],
    commands: [],
    repairs: Map(),
  }

  scenario.policy.batch_size = rng.between(1, 16)
  for group in 0..rng.between(5, 8) {
    is_healthy = rng.below(2) == 0
    messages = List.filled_by(rng.between(1, 40), id => {
      Message { name: "m{id}", is_fatal: not is_healthy and rng.below(12) == 0 }
    })

    for message, it in messages {
      if not it.is_fatal { continue }
      for _ in 0..30 {
        scenario.commands.push(Command {
          action: :release,
          group,
          message,
          at: any_time(edit rng, 2m),
        })
      }
    }

    scenario.customers.push(Customer { name: "g{group}", messages })
  }

  scenario
}

fn written(length: Duration) -> Text { "{length.micros()}us" }

fn name_of(scenario: Scenario, node: Node) -> Str {
  if node is :worker(id) { scenario.workers[id] } else { "broker" }
}

fn fault_line(scenario: Scenario, fault: Fault) -> Text {
  trouble: Text = match fault.trouble {
    :drop(100) => "cut"
    :drop(percent) => "drop {percent}%"
    :duplicate(percent) => "duplicate {percent}%"
    :delay(up_to) => "delay {written(up_to)}"
  }

  link: Text = match fault.link {
    :from(node) => "from {name_of(scenario, node)}"
    :to(node) => "to {name_of(scenario, node)}"
    :both_ways(node) => name_of(scenario, node)
  }

  "at {written(fault.start)} {trouble} {link} for {written(fault.length)}"
}

pub fn script_of(scenario: Scenario) -> Text {
  var lines: List<Text> = [
    "workers {scenario.workers.join(" ")}",
    "batch {scenario.policy.batch_size}",
    "blame {scenario.policy.crashes_to_blame}",
    "lease {written(scenario.policy.lease)}",
    "work {written(scenario.work)}",
    "restart {written(scenario.policy.restart)}",
    "latency {written(scenario.latency)}",
  ]

  for id, span in scenario.policy.own_restarts.value {
    lines.push("restart {written(span)} {scenario.workers[id]}")
  }

  if not scenario.standing_retries.is_empty() {
    lines.push("retries {scenario.standing_retries.map(wait => written(wait)).join(" ")}")
  }

  for customer in scenario.customers {
    words = customer.messages.map(it => "{it.name}{if it.is_fatal { "!" } else { "" }}")
    lines.push("group {customer.name} {words.join(" ")}")
  }

  for crash in scenario.crashes {
    downtime = crash.downtime.map(length => " for {written(length)}") else ""
    lines.push("at {written(crash.at)} crash {name_of(scenario, crash.node)}{downtime}")
  }

  for fault in scenario.faults { lines.push(fault_line(scenario, fault)) }
  for command in scenario.commands {
    label = scenario.label(command.group, command.message)
    lines.push("at {written(command.at)} {command.action.name} {label}")
  }

  for (group, message), at in scenario.repairs {
    lines.push("at {written(at)} repair {scenario.label(group, message)}")
  }

  lines.join("\n")
}
