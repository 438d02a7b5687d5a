// The operator's standing orders: which set-aside messages to retry unasked, and when.
import ./protocol { GroupId }
import ./spans { Span }

// One standing retry. If it's canceled, the group's next has another message or a later time.
pub data Due { group: GroupId, message: Size, at: Duration }

pub type StandingOrders {
  waits: List<Span>,
  made: Map<(GroupId, Size), Int> = Map(),  // How many of the waits each message has used up.
  to_come: Map<GroupId, Due> = Map(),       // A group has only one message set aside at a time.
}

pub fn StandingOrders.new(waits: [Span]) -> StandingOrders { StandingOrders { waits } }

pub fn StandingOrders.has_retry_to_come(self) -> Bool { not @to_come.is_empty() }

// Returns the message's next retry, unless it has used up the list.
pub fn StandingOrders.note_set_aside(
  edit self,
  group: GroupId,
  message: Size,
  now: Duration,
) -> Due? {
  wait = try @waits.get(@made.get((group, message)) else 0)
  due = Due { group, message, at: now + wait }
  @to_come[group] = due
  due
}

// Drops a group's retry, which keeps its place in the list.
pub fn StandingOrders.cancel(edit self, group: GroupId) { _ = @to_come.swap_remove(group) }

// Uses up a retry's place in the list. Returns false, and does nothing, if it was canceled.
pub fn StandingOrders.use_up(edit self, due: Due) -> Bool {
  if @to_come.get(due.group) != due { return false }
  _ = @to_come.swap_remove(due.group)
  @made.increment((due.group, due.message))
  true
}
