// What happens in a run. The nodes only write these, and never act on them.
import ./network { Node }
import ./protocol { Batch, GroupId, WorkerId }
import ./scenario { Command }

pub type Event =
  // The broker's.
  | lent(WorkerId, Batch)
  | completed(WorkerId, Batch)
  | returned(WorkerId, Batch)             // The worker said that it didn't finish.
  | reclaimed(WorkerId, Batch)            // The worker went silent.
  | held_back(Batch, WorkerId, WorkerId)  // Both workers are missing with all of these messages.
  | hold_ended(GroupId)
  | witnessed(WorkerId, Batch)
  | set_aside(GroupId, message: Size)
  | released(GroupId, message: Size)
  | retried(GroupId, message: Size)
  // A worker's.
  | started(WorkerId, Batch)
  | finished(WorkerId, Batch)
  | gave_up(WorkerId, Batch)
  // The simulation's.
  | poisoned(WorkerId, Batch, message: Size)  // The worker reached a fatal message.
  | crashed(Node)                             // This crash is in the script.
  | restarted(Node)
  | refused(Refusal)
  | repaired(GroupId, message: Size)

// A scripted release or retry that did nothing.
pub data Refusal { command: Command, reason: RefusalReason }

pub table RefusalReason | message: Str {
  not_set_aside         | "it wasn't set aside"
  broker_down           | "the broker was down"
}
