// Puts a run's events into words, for --trace.
import ./events { Event }
import ./network { Node }
import ./protocol { Batch }
import ./scenario { Scenario }

// One line, with the time in seconds, who acted and what they did.
pub fn line(scenario: Scenario, at: Duration, event: Event) -> Text {
  (node, action) = describe(scenario, event)
  time = "{at.seconds()}.{(at.ms() % 1000).zero_pad(3)}s"
  "{time.pad_start(9)}  {node_name(scenario, node).pad_end(6)}  {action}\n"
}

// There's no node for what the operator does without the broker.
fn describe(scenario: Scenario, event: Event) -> (Node?, Text) {
  workers = scenario.workers
  match event {
    :lent(id, batch) => (:broker, "lends {label(scenario, batch)} to {workers[id]}")
    :completed(id, batch) => (:broker, "completes {label(scenario, batch)} from {workers[id]}")
    :returned(id, batch) => (:broker, "takes back {label(scenario, batch)} from {workers[id]}")
    :reclaimed(id, batch) =>
      (:broker, "reclaims {label(scenario, batch)} from silent {workers[id]}")
    :held_back(batch, one, other) => {
      missing = "{workers[one]} and {workers[other]} are missing"
      (:broker, "holds back {label(scenario, batch)} while {missing}")
    }
    :hold_ended(group) => (:broker, "stops holding back {scenario.customers[group].name}")
    :witnessed(id, batch) =>
      (:broker, "learns that {label(scenario, batch)} failed alone on {workers[id]}")
    :set_aside(group, message) => (:broker, "sets aside {scenario.label(group, message)}")
    :released(group, message) =>
      (:broker, "passes {scenario.label(group, message)}, which the operator released")
    :retried(group, message) =>
      (:broker, "retries {scenario.label(group, message)} for the operator")
    :refused(refusal) => {
      subject = scenario.label(refusal.command.group, refusal.command.message)
      (:broker, "doesn't {refusal.command.action.name} {subject}: {refusal.reason.message}")
    }
    :started(id, batch) => (:worker(id), "starts {label(scenario, batch)}")
    :finished(id, batch) => (:worker(id), "finishes {label(scenario, batch)}")
    :gave_up(id, batch) => (:worker(id), "gives up {label(scenario, batch)}: its lease ran out")
    :poisoned(id, batch, message) =>
      (:worker(id), "crashes on {scenario.label(batch.group, message)}")
    :crashed(node) => (node, "crashes, as scripted")
    :restarted(node) => (node, "restarts")
    :repaired(group, message) => (none, "repairs {scenario.label(group, message)}")
  }
}

fn node_name(scenario: Scenario, node: Node?) -> Str {
  match node {
    some(:broker) => "broker"
    some(:worker(id)) => scenario.workers[id]
    none => "operator"
  }
}

// Names a batch by its first and last messages.
fn label(scenario: Scenario, batch: Batch) -> Text {
  first = scenario.label(batch.group, batch.first)
  if batch.size == 1 { return first }
  "{first}..{scenario.customers[batch.group].messages[batch.end() - 1].name}"
}
