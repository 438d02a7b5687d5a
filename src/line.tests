// Compares the line with a plain list that's searched from the front every time.
import random
import ./protocol { Batch, Policy }

data PlainTurn { group: GroupId, passed_over_at: Duration? = none }

type PlainLine { turns: List<PlainTurn> = [], waits: List<Duration> }

fn PlainLine.join(edit self, group: GroupId) {
  if not @turns.any(it => it.group == group) { @turns.push(PlainTurn { group }) }
}

fn PlainLine.take_turn(edit self, worker: WorkerId, groups: [Group], now: Duration) -> GroupId? {
  var ahead = List<PlainTurn>()
  for index, turn in copy @turns {
    if groups[turn.group].is_set_aside() { continue }
    is_witness = groups[turn.group].witnesses.has(worker)
    since = turn.passed_over_at else now
    if is_witness and now < since + @waits[turn.group] {
      ahead.push(PlainTurn { ..turn, passed_over_at: since })
      continue
    }

    @waits[turn.group] = if is_witness { @waits[turn.group] * 2 } else { 4s }
    @turns = ahead + @turns[index + 1..]
    return turn.group
  }

  @turns = ahead
  none
}

test "the line agrees with a plain list" (seed: u32) {
  var rng = random.new(seed), now = 0s
  var groups = List.filled_by(6, id => Group.new(id, 1, Policy { crashes_to_blame: 3 }))
  var line = Line.new(6, first_wait: 4s), plain = PlainLine { waits: List.filled(6, 4s) }
  var waiting = Set<GroupId>(), loans = List.filled(6, 0)  // A crash is in its group's last loan.
  for _ in 0..300 {
    now += rng.below(2) * 1s
    (id, worker) = (rng.below(6), rng.below(3))
    match rng.below(3) {
      0 => {
        batch = Batch { loan: loans[id], group: id, first: 0, size: 1 }
        if groups[id].record_crash(batch, worker) and groups[id].is_set_aside() {
          line.set_aside(id)
          waiting.swap_remove(id)
        }
      }
      1 => if waiting.add(id) {
        _ = groups[id].retry(0, last_loan: loans[id])
        line.join(id, now)
        plain.join(id)
      }
      else => {
        taken = line.take_turn(worker, groups, now)
        expect taken == plain.take_turn(worker, groups, now)
        if taken is some(group) {
          expect waiting.swap_remove(group)
          loans[group] += 1
        }
      }
    }

    expect line.is_empty() == waiting.is_empty()
    expect line.backlog()?.size == if waiting.is_empty() { none } else { plain.turns.size }
  }
}
