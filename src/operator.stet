// The operator, who makes the script's repairs, releases and retries, and has standing orders to
// retry set-aside messages unasked. The operator is at the broker's own console, so no network
// fault gets in the way. Whoever runs it hands each task back to `perform` when its time comes.
import sorted { SortedMap }
import ./broker { Broker }
import ./events { Event, Refusal }
import ./protocol { GroupId }
import ./scenario { Command, Scenario }
import ./spans { Span }

pub type Task =
  | repair(GroupId, message: Size)
  | command(Command)
  | make_standing_retries(up_to: Alarm)

// Alarms go off in order of time, and those that tie in the order that they were set.
pub data Alarm { at: Duration, number: Int }

Alarm is Ordered

pub type Operator {
  scripted_left: Int,
  standing: StandingOrders,
  pub readonly refusals: List<Refusal> = [],

  // How many times each of these messages was retried, by the script or the standing orders.
  pub readonly retries: Map<(GroupId, Size), Int> = Map(),
}

pub fn Operator.new(scenario: Scenario) -> Operator {
  Operator {
    scripted_left: scenario.repairs.size + scenario.commands.size,
    standing: StandingOrders { waits: scenario.standing_retries },
  }
}

// Passes on each task in the script, with its time.
pub fn each_scripted_task(scenario: Scenario, plan: fn(Duration, Task)) {
  for (group, message), at in scenario.repairs { plan(at, :repair(group, message)) }
  for command in scenario.commands { plan(command.at, :command(command)) }
}

pub fn Operator.is_done(self) -> Bool { @scripted_left == 0 and @standing.to_come.is_empty() }

// The operator watches the run, and returns an alarm if this event calls for standing retries.
pub fn Operator.see(edit self, event: Event, now: Duration) -> Alarm? {
  match event {
    :set_aside(group, message) => @standing.note_set_aside(group, message, now)
    // Retries may have waited for it. With an alarm, what's scripted for this moment goes first.
    :restarted(:broker) => @standing.set_alarm(now)
    else => none
  }
}

pub fn Operator.perform(
  edit self,
  task: Task,
  edit broker: Broker,
  is_broker_up: Bool,
  now: Duration,
  edit log: List<Event>,
) {
  match task {
    :repair(group, message) => {
      @scripted_left -= 1
      log.push(:repaired(group, message))
    }
    :command(command) => {
      @scripted_left -= 1
      if not is_broker_up {
        @refuse(Refusal { command, reason: :broker_down }, edit log)
      } else if @tell(edit broker, command, now, edit log) {
        @standing.cancel(command.group)
      } else {
        @refuse(Refusal { command, reason: :not_set_aside }, edit log)
      }
    }
    // A standing retry is never refused. While the broker is down, it stays for a later alarm.
    :make_standing_retries(up_to) => if is_broker_up {
      while @standing.take_due(up_to) is some((group, message)) {
        if not @retry(edit broker, group, message, now, edit log) {
          panic("only a command lifts a set-aside message, and that cancels its standing retry")
        }
      }
    }
  }
}

fn Operator.refuse(edit self, refusal: Refusal, edit log: List<Event>) {
  @refusals.push(refusal)
  log.push(:refused(refusal))
}

// Returns whether the broker accepted the command.
fn Operator.tell(
  edit self,
  edit broker: Broker,
  command: Command,
  now: Duration,
  edit log: List<Event>,
) -> Bool {
  match command.action {
    :release => broker.release(command.group, command.message, now, edit log)
    :retry => @retry(edit broker, command.group, command.message, now, edit log)
  }
}

// Returns whether the broker accepted the retry.
fn Operator.retry(
  edit self,
  edit broker: Broker,
  group: GroupId,
  message: Size,
  now: Duration,
  edit log: List<Event>,
) -> Bool {
  is_accepted = broker.retry(group, message, now, edit log)
  if is_accepted { @retries.increment((group, message)) }
  is_accepted
}

// A standing retry is in `to_come` from when its message is set aside until it's made or canceled.
// An alarm only says how far down that list to go, so one for a canceled retry does no harm.
type StandingOrders {
  waits: List<Span>,
  made: Map<(GroupId, Size), Int> = Map(),  // How many of the waits each message has used up.
  to_come: SortedMap<Alarm, (GroupId, Size)> = SortedMap.new(),
  alarms_set: Int = 0,

  // Where to find a group in `to_come`. It has only one message set aside at a time.
  alarm_of: Map<GroupId, Alarm> = Map(),
}

fn StandingOrders.set_alarm(edit self, at: Duration) -> Alarm {
  @alarms_set += 1
  Alarm { at, number: @alarms_set }
}

// Returns the alarm for the message's next retry, unless it has used up its waits.
fn StandingOrders.note_set_aside(
  edit self,
  group: GroupId,
  message: Size,
  now: Duration,
) -> Alarm? {
  wait = try @waits.get(@made.get((group, message)) else 0)
  alarm = @set_alarm(now + wait)
  _ = @to_come.put(alarm, (group, message))
  @alarm_of[group] = alarm
  alarm
}

// Drops a group's retry, if it has one, without using up that wait.
fn StandingOrders.cancel(edit self, group: GroupId) {
  if @alarm_of.swap_remove(group) is some(alarm) { _ = @to_come.remove(alarm) }
}

// Takes the first retry that's due by this alarm, and uses up its wait.
fn StandingOrders.take_due(edit self, up_to: Alarm) -> (GroupId, Size)? {
  first = try @to_come.first()
  if first.key > up_to { return none }
  (group, message) = first.value
  _ = @to_come.pop_first()
  _ = @alarm_of.swap_remove(group)
  @made.increment((group, message))
  (group, message)
}
