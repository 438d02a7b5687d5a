// Checks from a run's events that the operator did just what the script says, and on time. It
// shares no code with src/standing.stet.
import ./events { Event }
import ./network { Span }
import ./protocol { GroupId }
import ./scenario { Command, Scenario }

pub type Operator {
  commands: Deque<Command>,  // Those that are still to come, in turn.
  waits: List<Span>,
  made: List<(GroupId, Int)> = [],
  due: Map<(GroupId, Int), Duration> = Map(),
  broker_up_since: Duration? = 0s,
}

pub fn Operator.new(scenario: Scenario) -> Operator {
  Operator {
    commands: Deque.of(scenario.commands.sorted_by(it => it.at)),
    waits: scenario.standing_retries,
  }
}

// When a standing retry has to be made, unless the broker is down.
fn Operator.time_for(self, due: Duration) -> Duration? { max(due, try @broker_up_since) }

fn Operator.expect_next(edit self, command: Command) { expect @commands.pop_front() == command }

pub fn Operator.see(edit self, now: Duration, event: Event) {
  for _, due in @due { expect now <= (@time_for(due) else now) }
  match event {
    :crashed(:broker) => @broker_up_since = none
    :restarted(:broker) => @broker_up_since = now
    :set_aside(group, message) => {
      used = @made.count(it => it == (group, message))
      if used < @waits.size { @due[(group, message)] = now + @waits[used] }
    }
    :refused(refusal) => @expect_next(Command { ..refusal.command, at: now })
    :released(group, message) => {
      @expect_next(Command { action: :release, group, message, at: now })
      _ = @due.swap_remove((group, message))
    }
    :retried(group, message) => {
      due = @due.swap_remove((group, message))
      if @commands.first()?.at == now {
        @expect_next(Command { action: :retry, group, message, at: now })
      } else {
        expect due is some(at) and @time_for(at) == now
        @made.push((group, message))
      }
    }
    else => {}
  }
}

// Everything that was due has been done, or refused. Returns whether more is to come.
pub fn Operator.expect_done_by(self, end: Duration) -> Bool {
  expect @commands.all(it => it.at > end)
  for _, due in @due { expect @time_for(due) is none or due > end }
  not @commands.is_empty() or not @due.is_empty()
}
