// The state of a run, as far as its events have shown it. The random tests each check their own
// rules against this picture. It checks none itself, and uses none of the program's reasoning.
import ./draws
import ./events { Event }
import ./network { Node }
import ./protocol { GroupId }
import ./scenario { Crash, Scenario }
import ./simulation { end_of_time }

pub data Downtime { since: Duration, due_back: Duration }

pub data GroupState {
  size: Int,
  next: Int = 0,  // The first message that's neither completed nor released.
  is_set_aside: Bool = false,
}

pub type Picture {
  scenario: read Scenario,
  pub readonly groups: List<GroupState>,
  pub readonly down: Map<Node, Downtime> = Map(),
  pub readonly broker_up_since: Duration? = 0s,
  pub readonly crashes_to_come: Deque<Crash>,  // The script's, in turn.
}

pub fn Picture.new(scenario: Scenario) -> Picture {
  Picture {
    scenario,
    groups: scenario.customers.map(it => GroupState { size: it.messages.size }),
    crashes_to_come: Deque.of(scenario.crashes.sorted_by(it => it.at)),
  }
}

pub fn Picture.is_up(self, node: Node) -> Bool { not @down.has(node) }

pub fn Picture.is_set_aside(self, group: GroupId, message: Int) -> Bool {
  @groups[group].is_set_aside and @groups[group].next == message
}

// Whether a group has got as far as it may.
pub fn GroupState.is_at_rest(self) -> Bool { @next == @size or @is_set_aside }

pub fn Picture.see(edit self, now: Duration, event: Event) {
  match event {
    :crashed(node) => {
      crash = @crashes_to_come.pop_front() else panic("the script has no more crashes")
      @take_down(node, now, crash.downtime else end_of_time)
    }
    :poisoned(id, _, _) => @take_down(:worker(id), now, draws.restart_time(@scenario, id))
    :restarted(node) => {
      _ = @down.swap_remove(node)
      if node is :broker { @broker_up_since = now }
    }
    :completed(_, batch) => @groups[batch.group].start_afresh(passed: batch.size)
    :released(group, _) => @groups[group].start_afresh(passed: 1)
    :retried(group, _) => @groups[group].start_afresh(passed: 0)
    :set_aside(group, _) => @groups[group].is_set_aside = true
    else => {}
  }
}

// If crashes overlap, the node is due back when the last one ends.
fn Picture.take_down(edit self, node: Node, now: Duration, length: Duration) {
  edit downtime = @down.get_or_insert(node, Downtime { since: now, due_back: now })
  downtime.due_back = max(downtime.due_back, now + length)
  if node is :broker { @broker_up_since = none }
}

// The group gets past this many messages, and the next has a clean record.
fn GroupState.start_afresh(edit self, passed: Int) {
  @next += passed
  @is_set_aside = false
}
