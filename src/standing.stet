// The operator's standing orders: which set-aside messages to retry unasked, and when.
import ./network { Span }
import ./protocol { GroupId }

data Due { message: Size, at: Duration }

pub type StandingOrders {
  waits: List<Span>,
  made: Map<(GroupId, Size), Int> = Map(),  // How many of the waits each message has used up.
  to_come: Map<GroupId, Due> = Map(),       // A group has only one message set aside at a time.
}

pub fn StandingOrders.new(waits: [Span]) -> StandingOrders { StandingOrders { waits } }

pub fn StandingOrders.has_retry_to_come(self) -> Bool { not @to_come.is_empty() }

// Returns when the message is due to be retried, unless it has used up the list.
pub fn StandingOrders.note_set_aside(
  edit self,
  group: GroupId,
  message: Size,
  now: Duration,
) -> Duration? {
  wait = try @waits.get(@made.get((group, message)) else 0)
  @to_come[group] = Due { message, at: now + wait }
  now + wait
}

// Drops a group's retry, which keeps its place in the list.
pub fn StandingOrders.cancel(edit self, group: GroupId) { _ = @to_come.swap_remove(group) }

// Returns the message to retry now, if the group has one that's due, and uses up its place.
pub fn StandingOrders.take_due(edit self, group: GroupId, now: Duration) -> Size? {
  Due { message, at } = try @to_come.get(group)
  if now < at { return none }
  _ = @to_come.swap_remove(group)
  @made.increment((group, message))
  message
}
