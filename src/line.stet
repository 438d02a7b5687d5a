// The groups that are waiting for a worker, in turn. A group goes to the back after each batch, so
// that one that keeps failing can't starve the others.
//
// A witness against a group's next message passes it over, since a second crash of the same worker
// would show nothing. But the first may have been bad luck, and the other workers may be gone, so
// that only lasts for a wait. A worker may be a witness against most of a long line, so it looks at
// each turn just once, and next time goes on from there.
import sorted { SortedMap }
import ./group { Group }
import ./pager { Backlog }
import ./protocol { GroupId, WorkerId }

// Places are numbered from the front, and a number is never used again.
type Place = Int

// Its wait starts when a witness first passes it over.
data Turn { place: Place, since: Duration, wait_ends_at: Duration? = none }

pub type Line {
  turns: List<Turn?>,  // For each group.
  next_place: Place = 0,
  waiting: SortedMap<Place, GroupId> = SortedMap.new(),

  // The groups that were set aside while they waited. Each keeps its place until its turn comes.
  kept: SortedMap<Place, GroupId> = SortedMap.new(),

  // The waiting groups that any worker may take, even one that has passed them over.
  open: SortedMap<Place, GroupId> = SortedMap.new(),
  passed_up_to: Map<WorkerId, Place> = Map(),  // The first place that each worker has yet to see.

  // A group's wait doubles each time that it goes back to a witness, so that a message that really
  // is fatal doesn't keep crashing the workers that are left.
  first_wait: Duration,
  longer_waits: Map<GroupId, Duration> = Map(),

  // Waits, by when they end. One that has ended stays until its group leaves or workers are called.
  running_waits: SortedMap<(Duration, Place), GroupId> = SortedMap.new(),
  ended_waits: SortedMap<(Duration, Place), GroupId> = SortedMap.new(),
}
  // No group has two places.
  claim every place: Place {
    if @waiting.get(place) is some(id) { @place_of(id) == place and not @kept.has(place) }
  }

  claim every place: Place {
    if @kept.get(place) is some(id) { @place_of(id) == place }
  }

pub spec fn Line.place_of(self, id: Int) -> Place? {
  if @turns.get(id) is some(some(turn)) { turn.place } else { none }
}

pub spec fn Line.is_waiting(self, id: Int) -> Bool {
  @place_of(id) is some(place) and @waiting.has(place)
}

// Whether every group has kept its place, and any others have joined at the back.
pub spec fn Line.extends(self, was: Line) -> Bool {
  every id in 0..@turns.size {
    @place_of(id) == was.place_of(id)
      or (was.place_of(id) is none and @place_of(id) is some(place) and place >= was.next_place)
  }
}

// An empty line, for this many groups.
pub fn Line.new(group_count: Size, first_wait: Duration) -> Line {
  Line { turns: List.filled(group_count, none), first_wait }
}

pub fn Line.is_empty(self) -> Bool { @waiting.is_empty() }

pub fn Line.backlog(self) -> Backlog? {
  first = try @waiting.first()
  Backlog { size: @waiting.size + @kept.size, since: @turn_of(first.value).since }
}

fn Line.turn_of(self, id: GroupId) -> Turn { @turns[id] else panic("it has a place in line") }

fn Line.wait_of(self, id: GroupId) -> Duration { @longer_waits.get(id) else @first_wait }

// Puts a group at the back, unless it has kept its place. Then it has just been released or
// retried, and has no witnesses.
pub fn Line.join(edit self, id: GroupId, now: Duration) {
  if @turns[id] is some(turn) {
    _ = @kept.remove(turn.place)
    _ = @waiting.put(turn.place, id)
    _ = @open.put(turn.place, id)
  } else {
    @turns[id] = Turn { place: @next_place, since: now }
    _ = @waiting.put(@next_place, id)
    @next_place += 1
  }
}

// Notes that a group has been set aside, whether or not it's in line.
pub fn Line.set_aside(edit self, id: GroupId) {
  turn = @turns[id] else return
  @stop_waiting(turn)
  _ = @kept.put(turn.place, id)
}

fn Line.stop_waiting(edit self, turn: Turn) {
  _ = @waiting.remove(turn.place)
  _ = @open.remove(turn.place)
  at = turn.wait_ends_at else return
  _ = @running_waits.remove((at, turn.place))
  _ = @ended_waits.remove((at, turn.place))
}

// Lets witnesses take the groups whose waits are over.
fn Line.end_waits(edit self, now: Duration) {
  while @running_waits.first() is some(first) and first.key.0 <= now {
    _ = @open.put(first.key.1, first.value)
    _ = @ended_waits.put(first.key, first.value)
    _ = @running_waits.pop_first()
  }
}

// The earliest end of a wait that `take_overdue` has yet to tell of.
pub fn Line.next_wait_end(self) -> Duration? {
  (@ended_waits.first() else @running_waits.first())?.key.0
}

// Whether a group is still waiting whose wait ended by this time. It tells of each wait just once.
pub fn Line.take_overdue(edit self, ended_by: Duration) -> Bool {
  @end_waits(ended_by)
  var has_any = false
  while @ended_waits.first() is some(first) and first.key.0 <= ended_by {
    _ = @ended_waits.pop_first()
    has_any = true
  }

  has_any
}

// Takes the first group that suits this worker out of the line.
pub fn Line.take_turn(edit self, worker: WorkerId, groups: [Group], now: Duration) -> GroupId? {
  @end_waits(now)
  found = @find_turn(worker, groups, now)
  reached = if found is some(id) { @turn_of(id).place } else { @next_place }
  while @kept.first() is some(first) and first.key < reached {
    @turns[first.value] = none
    _ = @kept.pop_first()
  }

  id = try found
  @stop_waiting(@turn_of(id))
  @turns[id] = none
  if groups[id].witnesses.has(worker) {
    @longer_waits[id] = @wait_of(id) * 2
  } else {
    _ = @longer_waits.swap_remove(id)
  }

  id
}

fn Line.find_turn(edit self, worker: WorkerId, groups: [Group], now: Duration) -> GroupId? {
  first_open = @open.first()
  unseen = @waiting.iter().at_least(@passed_up_to.get(worker) else 0)
  for entry in unseen.less_than(first_open?.key else @next_place) {
    (place, id) = (entry.key, entry.value)
    if not groups[id].witnesses.has(worker) { return id }
    @passed_up_to[worker] = place + 1
    turn = @turn_of(id)
    if turn.wait_ends_at is not none { continue }
    at = now + @wait_of(id)
    @turns[id] = Turn { ..turn, wait_ends_at: at }
    _ = @running_waits.put((at, place), id)
  }

  first_open?.value
}
