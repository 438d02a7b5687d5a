// Checks from a run's events that the operator did just what the script says, on time and in turn.
// It shares no code with src/operator.stet.
import random
import ./audit
import ./draws
import ./events { Event }
import ./picture { Picture }
import ./protocol { GroupId }
import ./scenario { Command, Crash, Customer, Message, Scenario }
import ./spans { Span }

pub type OperatorAuditor {
  commands: Deque<Command>,  // Those that are still to come, in turn.
  waits: List<Span>,
  made: List<(GroupId, Int)> = [],
  due: Map<(GroupId, Int), Duration> = Map(),  // In the order that they were set aside.
}

pub fn OperatorAuditor.new(scenario: Scenario) -> OperatorAuditor {
  OperatorAuditor {
    commands: Deque.of(scenario.commands.sorted_by(it => it.at)),
    waits: scenario.standing_retries,
  }
}

// When a standing retry has to be made, unless the broker is down.
fn time_for(due: Duration, picture: Picture) -> Duration? { max(due, try picture.broker_up_since) }

fn OperatorAuditor.expect_next(edit self, command: Command) {
  expect @commands.pop_front() == command
}

fn OperatorAuditor.forget(edit self, message: (GroupId, Int)) {
  @due.retain((other, _) => other != message)
}

// `picture` shows the run just before this event.
pub fn OperatorAuditor.see(edit self, now: Duration, event: Event, picture: Picture) {
  for _, due in @due { expect now <= (time_for(due, picture) else now) }
  match event {
    :set_aside(group, message) => {
      used = @made.count(it => it == (group, message))
      if used < @waits.size { @due[(group, message)] = now + @waits[used] }
    }
    :refused(refusal) => @expect_next(Command { ..refusal.command, at: now })
    :released(group, message) => {
      @expect_next(Command { action: :release, group, message, at: now })
      @forget((group, message))
    }
    :retried(group, message) => {
      if @commands.first()?.at == now {
        @expect_next(Command { action: :retry, group, message, at: now })
      } else {
        // It's the first to have fallen due, and of those that tie, the first that was set aside.
        first = @due.entry_list().sorted_by(it => it.value).first() else panic("none is due")
        expect first.key == (group, message) and time_for(first.value, picture) == now
        @made.push((group, message))
      }

      @forget((group, message))
    }
    else => {}
  }
}

// Everything that was due has been done, or refused. Returns whether more is to come.
pub fn OperatorAuditor.expect_done_by(self, end: Duration, picture: Picture) -> Bool {
  expect @commands.all(it => it.at > end)
  for _, due in @due { expect time_for(due, picture) is none or due > end }
  not @commands.is_empty() or not @due.is_empty()
}

// Every message is fatal, and the operator cancels many standing retries before the broker goes
// down for long enough that the canceled ones and those that replace them all fall due.
test "standing retries keep their turn through a broker's outage, whatever is canceled" (
  seed: u32,
) {
  var rng = random.new(seed)
  var scenario = Scenario { ..draws.any_scenario(edit rng, most_crashes: 0), faults: [] }
  scenario.standing_retries = List.filled_by(3, _ => rng.between(1, 5) * 1m)
  messages = ["x", "y"].map(name => Message { name, is_fatal: true })
  scenario.customers = List.filled_by(4, id => Customer { name: "g{id}", messages })
  scenario.repairs.clear()
  scenario.commands.clear()
  for _ in 0..12 {
    scenario.commands.push(Command {
      action: if rng.below(2) == 0 { :release } else { :retry },
      group: rng.below(4),
      message: rng.below(2),
      at: draws.any_time(edit rng, 4m),
    })
  }

  at = draws.any_time(edit rng, 5m)
  scenario.crashes.push(Crash { node: :broker, at, downtime: draws.any_time(edit rng, 10m) })
  _ = audit.audit(scenario, seed)
}
