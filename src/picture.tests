// The state of a run, as far as its events have shown it. The random tests each check their own
// rules against this picture. It checks none itself, and uses none of the program's reasoning.
import ./draws
import ./events { Event }
import ./network { Node }
import ./protocol { GroupId, WorkerId }
import ./scenario { Crash, Scenario }
import ./simulation { end_of_time }

pub data Downtime { since: Duration, due_back: Duration }
pub data Loan { group: GroupId, is_started: Bool = false }

pub data GroupState {
  size: Int,
  next: Int = 0,  // The first message that's neither completed nor released.
  is_set_aside: Bool = false,
  witnesses: List<WorkerId> = [],  // Those whose crashes count against the next message.
  repeats: Int = 0,                // How many loans in a row have gone back to a witness.
  held_for: List<WorkerId> = [],   // The two missing workers, while it's held back.
  free_since: Duration? = none,    // Since when it's been waiting for a worker, if it is.
}

pub type Picture {
  scenario: read Scenario,
  pub readonly at: Duration = 0s,  // The time of the latest event.
  pub readonly groups: List<GroupState>,
  pub readonly loans: Map<WorkerId, Loan> = Map(),
  pub readonly down: Map<Node, Downtime> = Map(),
  pub readonly broker_up_since: Duration? = 0s,
  pub readonly crashes_to_come: Deque<Crash>,  // The script's, in turn.
}

pub fn Picture.new(scenario: Scenario) -> Picture {
  var picture = Picture {
    scenario,
    groups: scenario.customers.map(it => GroupState { size: it.messages.size }),
    crashes_to_come: Deque.of(scenario.crashes.sorted_by(it => it.at)),
  }

  picture.note_free_groups()
  picture
}

// Passes each event to `check`, with the picture from just before it. Returns the last picture.
pub fn replay(
  scenario: Scenario,
  events: [(Duration, Event)],
  check: fn(Duration, Event, Picture),
) -> Picture {
  var picture = Picture.new(scenario)
  for (now, event) in events {
    check(now, event, picture)
    picture.see(now, event)
  }

  picture
}

pub fn Picture.is_up(self, node: Node) -> Bool { not @down.has(node) }

pub fn Picture.is_set_aside(self, group: GroupId, message: Int) -> Bool {
  @groups[group].is_set_aside and @groups[group].next == message
}

// Whether a group has got as far as it may.
pub fn GroupState.is_at_rest(self) -> Bool { @next == @size or @is_set_aside }

pub fn Picture.see(edit self, now: Duration, event: Event) {
  @at = now
  match event {
    :crashed(node) => {
      crash = @crashes_to_come.pop_front() else panic("the script has no more crashes")
      @take_down(node, now, crash.downtime else end_of_time)
    }
    :poisoned(id, _, _) => @take_down(:worker(id), now, draws.restart_time(@scenario, id))
    :restarted(node) => {
      _ = @down.swap_remove(node)
      if node is :broker { @broker_up_since = now }
    }
    :lent(worker, batch) => {
      @loans[worker] = Loan { group: batch.group }
      edit group = @groups[batch.group]
      group.repeats = if group.witnesses.has(worker) { group.repeats + 1 } else { 0 }
    }
    :started(worker, _) => if edit @loans.get(worker) is some(loan) { loan.is_started = true }
    :returned(worker, _) | :reclaimed(worker, _) => _ = @loans.swap_remove(worker)
    :completed(worker, batch) => {
      _ = @loans.swap_remove(worker)
      @groups[batch.group].start_afresh(passed: batch.size)
    }
    :released(group, _) => @groups[group].start_afresh(passed: 1)
    :retried(group, _) => @groups[group].start_afresh(passed: 0)
    :witnessed(worker, batch) => @groups[batch.group].witnesses.push(worker)
    :set_aside(group, _) => @groups[group].is_set_aside = true
    :held_back(batch, one, other) => @groups[batch.group].held_for = [one, other]
    :hold_ended(group) => @groups[group].held_for.clear()
    :finished(_, _) | :gave_up(_, _) | :refused(_) | :repaired(_, _) => {}
  }

  @note_free_groups()
}

fn Picture.note_free_groups(edit self) {
  for id, edit group in @groups {
    is_lent = @loans.any((_, loan) => loan.group == id)
    is_free = not (group.is_at_rest() or is_lent) and group.held_for.is_empty()
    group.free_since = if is_free { group.free_since else @at } else { none }
  }
}

// If crashes overlap, the node is due back when the last one ends.
fn Picture.take_down(edit self, node: Node, now: Duration, length: Duration) {
  edit downtime = @down.get_or_insert(node, Downtime { since: now, due_back: now })
  downtime.due_back = max(downtime.due_back, now + length)
  if node is :broker { @broker_up_since = none }
}

// The group gets past this many messages, and the next has a clean record.
fn GroupState.start_afresh(edit self, passed: Int) {
  @next += passed
  @is_set_aside = false
  @witnesses.clear()
}
