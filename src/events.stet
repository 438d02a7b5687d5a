// What happens in a run. The nodes only write these, and never act on them.
import ./protocol { Batch, GroupId, WorkerId }

pub type Event =
  // The broker's.
  | lent(WorkerId, Batch)
  | completed(WorkerId, Batch)
  | returned(WorkerId, Batch)   // The worker said that it didn't finish.
  | reclaimed(WorkerId, Batch)  // The worker went silent.
  | witnessed(WorkerId, Batch)
  | set_aside(GroupId, message: Size)
  | released(GroupId, message: Size)
  // A worker's.
  | started(WorkerId, Batch)
  | finished(WorkerId, Batch)
  | gave_up(WorkerId, Batch)
