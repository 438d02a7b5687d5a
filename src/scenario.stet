// Everything that the user supplies for a run.
import ./network { Fault, Node }
import ./protocol { Batch, GroupId, Policy }
import ./spans { Span }

// Only the simulation knows which messages are fatal. The broker and the workers aren't told.
pub data Message { name: Text, is_fatal: Bool = false }
pub data Customer { name: Text, messages: List<Message> }

pub data Crash { node: Node, at: Span, downtime: Span? }  // With no downtime, it's for good.

// What the operator can tell the broker to do with a set-aside message.
pub type Action = release | retry
pub data Command { action: Action, group: GroupId, message: Size, at: Span }

pub data Scenario {
  workers: List<Text> = ["w1", "w2", "w3"],
  customers: List<Customer> = [],  // Each customer's messages are one group.
  policy: Policy = Policy {},
  work: Span = 100ms,                 // How long a worker takes over each message.
  latency: Span = 10ms,               // How long a packet takes on a healthy network.
  standing_retries: List<Span> = [],  // The wait before each of a message's unasked retries.
  crashes: List<Crash> = [],
  faults: List<Fault> = [],
  commands: List<Command> = [],                 // In the script's order.
  repairs: Map<(GroupId, Size), Span> = Map(),  // When each of these fatal messages is repaired.
}

pub fn Scenario.heartbeat(self) -> Duration { @policy.lease / 3 }

pub fn Scenario.is_repaired(self, group: GroupId, message: Size, now: Duration) -> Bool {
  @repairs.get((group, message)) is some(at) and at <= now
}

// The first message that would crash a worker that started this batch now.
pub fn Scenario.first_fatal(self, batch: Batch, now: Duration) -> Size? {
  for message in batch.first..batch.end() {
    is_fatal = @customers[batch.group].messages[message].is_fatal
    if is_fatal and not @is_repaired(batch.group, message, now) { return message }
  }

  none
}

// A message's name, after its customer's.
pub fn Scenario.label(self, group: GroupId, message: Size) -> Text {
  "{@customers[group].name} {@customers[group].messages[message].name}"
}

// Settings under which a healthy system couldn't finish its work.
pub table Flaw    | message: Str {
  too_few_workers | "there are fewer workers than `blame`, so no message could be set aside"
  no_latency      | "`latency` has to be more than 0s"
  short_lease     | "`lease` has to be more than four times `latency`, or it can't be renewed in time"
}

pub fn Scenario.flaw(self) -> Flaw? {
  if @workers.size < @policy.crashes_to_blame { return :too_few_workers }
  if @latency == 0s { return :no_latency }

  // It takes one round trip to get a lease, and another to renew it.
  if @policy.lease <= @latency * 4 { return :short_lease }
  none
}
