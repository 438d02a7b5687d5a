// The groups that are waiting for a worker, in turn. A group goes to the back after each batch, so
// that one that keeps failing can't starve the others.
//
// A witness against a group's next message passes it over, since a second crash of the same worker
// would show nothing. But the first may have been bad luck, and the other workers may be gone, so
// that only lasts for a wait. A worker may be a witness against most of a long line, so it looks at
// each turn just once, and next time goes on from there.
import sorted { SortedMap }
import ./group { Group }
import ./protocol { GroupId, WorkerId }

// Places are numbered from the front, and a number is never used again.
type Place = Size

// Its wait starts when a witness first passes it over.
data Turn { place: Place, since: Duration, wait_ends_at: Duration? = none }

// The wait of the turn at this place. Waits are in order of when they end.
data Wait { ends_at: Duration, place: Place }

Wait is Ordered

// How many groups are in line, and since when the first has waited.
pub data Backlog { size: Size, since: Duration }

pub type Line {
  turns: List<Turn?>,  // For each group.
  next_place: Place = 0,
  waiting: SortedMap<Place, GroupId> = SortedMap.new(),

  // The groups that were set aside while they waited. Each keeps its place until its turn comes.
  kept: SortedMap<Place, GroupId> = SortedMap.new(),

  // The waiting groups that any worker may take, even one that has passed them over.
  open: SortedMap<Place, GroupId> = SortedMap.new(),
  passed_up_to: Map<WorkerId, Place> = Map(),  // The first place that each worker has yet to see.

  first_wait: Duration,
  longer_waits: Map<GroupId, Duration> = Map(),  // For the groups whose waits have doubled.

  // A wait that has ended stays until its group leaves, or `take_ended_waits` tells of it.
  running_waits: SortedMap<Wait, GroupId> = SortedMap.new(),
  ended_waits: SortedMap<Wait, GroupId> = SortedMap.new(),
}
  claim @waiting.is_valid() and @kept.is_valid() and @open.is_valid() and @running_waits.is_valid()
  claim every method { @turns.size == (old @turns).size }

  // No group has two places, and no two groups share one.
  claim every it in @waiting.entries() { @place_of(it.value) == it.key and not @kept.has(it.key) }
  claim every it in @kept.entries() { @place_of(it.value) == it.key }
  claim every one in 0..@turns.size {
    every other in 0..@turns.size {
      one == other or @place_of(one) is none or @place_of(one) != @place_of(other)
    }
  }

  claim every id in 0..@turns.size {
    if @place_of(id) is some(place) { place < @next_place }
  }

  // Only a group that's waiting is open, or has a wait running.
  claim every it in @open.entries() { @waiting.get(it.key) == it.value }
  claim every it in @running_waits.entries() {
    @waiting.get(it.key.place) == it.value and @turns[it.value]?.wait_ends_at == it.key.ends_at
  }

  claim every _, place in @passed_up_to { place <= @next_place }

pub spec fn Line.place_of(self, id: Int) -> Place? {
  if @turns.get(id) is some(some(turn)) { turn.place } else { none }
}

pub spec fn Line.is_waiting(self, id: Int) -> Bool {
  @place_of(id) is some(place) and @waiting.has(place)
}

spec fn Line.is_ahead(self, one: Int, other: Int) -> Bool {
  @place_of(one) is some(its) and @place_of(other) is some(theirs) and its < theirs
}

// Whether a worker would go past this waiting group without a look.
pub spec fn Line.skips(self, worker: WorkerId, id: Int) -> Bool {
  @place_of(id) is some(place)
    and @waiting.has(place)
    and not @open.has(place)
    and @passed_up_to.get(worker) is some(unseen)
    and place < unseen
}

// Whether each worker skips only groups that it's a witness against.
pub spec fn Line.is_fair_to(self, groups: [Group]) -> Bool {
  every id, group in groups {
    every worker: WorkerId {
      if @skips(worker, id) { group.witnesses.has(worker) }
    }
  }
}

// Whether every group has kept its place, and any others have joined at the back.
pub spec fn Line.extends(self, was: Line) -> Bool {
  every id: Int {
    @place_of(id) == was.place_of(id)
      or (was.place_of(id) is none and @place_of(id) is some(place) and place >= was.next_place)
  }
}

// Whether the groups are just as they were, but some may now be open.
pub spec fn Line.only_opened(self, was: Line) -> Bool {
  identical(@turns, was.turns)
    and identical(@waiting, was.waiting)
    and identical(@passed_up_to, was.passed_up_to)
    and every place: Place { @open.has(place) or not was.open.has(place) }
}

// An empty line, for this many groups.
pub fn Line.new(group_count: Size, first_wait: Duration) -> Line {
  claim every id: Int { result.place_of(id) is none }

  Line { turns: List.filled(group_count, none), first_wait }
}

pub fn Line.is_empty(self) -> Bool {
  claim if result {
    every id: Int { not @is_waiting(id) }
  }

  @waiting.is_empty()
}

pub fn Line.backlog(self) -> Backlog? {
  first = try @waiting.first()
  Backlog { size: @waiting.size + @kept.size, since: @turn_of(first.value).since }
}

fn Line.turn_of(self, id: GroupId) -> Turn { @turns[id] else panic("it has a place in line") }

fn Line.wait_length(self, id: GroupId) -> Duration { @longer_waits.get(id) else @first_wait }

// Puts a group at the back, unless it has kept its place. Then it has just been released or
// retried, and has no witnesses.
pub fn Line.join(edit self, id: GroupId, now: Duration) {
  claim @extends(old self)
  claim every other: Int {
    other == id or @place_of(other) == (old self).place_of(other)
  }

  claim every other: Int {
    @is_waiting(other) == (other == id or (old self).is_waiting(other))
  }

  claim every other: Int {
    every worker: WorkerId {
      if @skips(worker, other) { other != id and (old self).skips(worker, other) }
    }
  }

  if @turns[id] is some(turn) {
    _ = @kept.remove(turn.place)
    _ = @waiting.put(turn.place, id)
    _ = @open.put(turn.place, id)
  } else {
    @turns[id] = Turn { place: @next_place, since: now }
    _ = @waiting.put(@next_place, id)
    @next_place += 1
  }
}

// Notes that a group has been set aside, whether or not it's in line.
pub fn Line.set_aside(edit self, id: GroupId) {
  claim every other: Int { @place_of(other) == (old self).place_of(other) }
  claim every other: Int {
    @is_waiting(other) == (other != id and (old self).is_waiting(other))
  }

  claim every other: Int {
    every worker: WorkerId {
      if @skips(worker, other) { (old self).skips(worker, other) }
    }
  }

  turn = @turns[id] else return
  @stop_waiting(id)
  _ = @kept.put(turn.place, id)
}

fn Line.stop_waiting(edit self, id: GroupId) {
  turn = @turn_of(id)
  _ = @waiting.remove(turn.place)
  _ = @open.remove(turn.place)
  ends_at = turn.wait_ends_at else return
  wait = Wait { ends_at, place: turn.place }
  _ = @running_waits.remove(wait)
  _ = @ended_waits.remove(wait)
}

// Lets witnesses take the groups whose waits are over.
fn Line.end_waits(edit self, now: Duration) {
  claim @only_opened(old self)

  while @running_waits.first() is some(first) and first.key.ends_at <= now {
    _ = @open.put(first.key.place, first.value)
    _ = @ended_waits.put(first.key, first.value)
    _ = @running_waits.pop_first()
  }
}

// The earliest end of a wait that `take_ended_waits` has yet to tell of.
pub fn Line.next_wait_end(self) -> Duration? {
  (@ended_waits.first() else @running_waits.first())?.key.ends_at
}

// Whether a group is still waiting whose wait ended by this time. It tells of each wait just once.
pub fn Line.take_ended_waits(edit self, ended_by: Duration) -> Bool {
  claim @only_opened(old self)

  @end_waits(ended_by)
  var has_any = false
  while @ended_waits.first() is some(first) and first.key.ends_at <= ended_by {
    _ = @ended_waits.pop_first()
    has_any = true
  }

  has_any
}

// Takes the first group that suits this worker out of the line.
pub fn Line.take_turn(edit self, worker: WorkerId, groups: [Group], now: Duration) -> GroupId? {
  proved require @is_fair_to(groups)
  claim @is_fair_to(groups)
  claim every id: Int {
    @is_waiting(id) == (result != id and (old self).is_waiting(id))
  }

  claim every id: Int {
    @place_of(id) is none or (result != id and @place_of(id) == (old self).place_of(id))
  }

  // A worker goes without only if it's a witness against every group that's waiting.
  claim if result is none {
    every id, group in groups {
      if (old self).is_waiting(id) { group.witnesses.has(worker) }
    }
  }

  @end_waits(now)
  found = @find_turn(worker, groups, now)
  @drop_kept_places(before: if found is some(id) { @turn_of(id).place } else { @next_place })
  id = try found
  @leave(id)
  @set_next_wait(id, goes_to_witness: groups[id].witnesses.has(worker))
  id
}

// A group that's still set aside when its turn comes loses its place.
fn Line.drop_kept_places(edit self, before: Place) {
  while @kept.first() is some(first) and first.key < before {
    @turns[first.value] = none
    _ = @kept.pop_first()
  }
}

fn Line.leave(edit self, id: GroupId) {
  proved require @is_waiting(id)

  @stop_waiting(id)
  @turns[id] = none
}

// A group's wait doubles each time that it goes back to a witness, so that a message that really is
// fatal doesn't keep crashing the workers that are left.
fn Line.set_next_wait(edit self, id: GroupId, goes_to_witness: Bool) {
  if goes_to_witness {
    @longer_waits[id] = @wait_length(id) * 2
  } else {
    _ = @longer_waits.swap_remove(id)
  }
}

// The first waiting group that this worker may take. It passes over those ahead of that one.
fn Line.find_turn(edit self, worker: WorkerId, groups: [Group], now: Duration) -> GroupId? {
  proved require @is_fair_to(groups)
  claim @is_fair_to(groups)
  claim identical(@waiting, old @waiting)
  claim every id: Int { @place_of(id) == (old self).place_of(id) }
  claim if result is some(id) { @is_waiting(id) }

  // It passes over no group that this worker isn't a witness against.
  claim every id, group in groups {
    if @is_waiting(id) and (result is none or (result is some(found) and @is_ahead(id, found))) {
      group.witnesses.has(worker)
    }
  }

  while @first_unseen(worker) is some(id) {
    invariant @is_fair_to(groups) and identical(@waiting, old @waiting)
    invariant every other: Int { @place_of(other) == (old self).place_of(other) }

    place = @turn_of(id).place
    if @open.first() is some(open) and open.key <= place { break }
    if not groups[id].witnesses.has(worker) { return id }
    @pass_over(worker, id, now)
  }

  @open.first()?.value
}

// The first waiting group that this worker hasn't passed over.
fn Line.first_unseen(self, worker: WorkerId) -> GroupId? {
  spec unseen = @passed_up_to.get(worker) else 0
  claim if result is some(id) { @is_waiting(id) }
  claim if result is some(id) { @place_of(id) is some(place) and place >= unseen }
  claim every it in @waiting.entries() {
    it.key < unseen or (result is some(id) and @place_of(id) is some(place) and place <= it.key)
  }

  var ahead = @waiting.iter().at_least(@passed_up_to.get(worker) else 0)
  ahead.next()?.value
}

fn Line.pass_over(edit self, worker: WorkerId, id: GroupId, now: Duration) {
  proved require @is_waiting(id)

  turn = @turn_of(id)
  @passed_up_to[worker] = turn.place + 1
  if turn.wait_ends_at is not none { return }
  ends_at = now + @wait_length(id)
  @turns[id] = Turn { ..turn, wait_ends_at: ends_at }
  _ = @running_waits.put(Wait { ends_at, place: turn.place }, id)
}
