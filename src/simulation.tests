import ./network { Fault, Link }
import ./protocol { Policy }
import ./scenario { Action, Command, Customer, Message }

// Each group is drawn with a character for each message, and an x is a fatal one.
fn with_groups(groups: [Str]) -> Scenario {
  customers = groups.map(drawing => {
    messages = drawing.char_list().map(char => Message { name: "{char}", is_fatal: char == 'x' })
    Customer { name: drawing, messages }
  })

  Scenario { customers }
}

fn cut(link: Link, start: Duration, length: Duration) -> Fault {
  Fault { trouble: :drop(100), link, start, length }
}

// Draws each group at the end: c is completed, r is released, ! is set aside and . is waiting.
fn outcome(scenario: Scenario, stop: Duration = 1h) -> List<Text> {
  run(scenario, 1, stop, (_, _) => {}).broker.groups.map(group => {
    var drawing = ""
    for passed in group.history {
      drawing.add(if passed.fate is :released(_) { "r" } else { "c" })
    }

    if group.is_set_aside() { drawing.add("!") }
    drawing.pad_end(group.size, '.')
  })
}

fn events_of(scenario: Scenario) -> List<(Duration, Event)> {
  var seen = List<(Duration, Event)>()
  _ = run(scenario, 1, 1h, (at, event) => seen.push((at, event)))
  seen
}

test "a fatal message holds up only what's behind it" {
  expect outcome(with_groups(["..x....", ".....", "x", ""])) == ["cc!....", "ccccc", "!", ""]
  expect outcome(with_groups([])).is_empty()
}

test "a run can be stopped early" { expect outcome(with_groups(["......"]), 500ms) == ["cccc.."] }

test "a release passes one message, and only once it's set aside" {
  scenario = Scenario {
    ..with_groups([".x.x."]),
    commands: [
      Command { action: :release, group: 0, message: 1, at: 1s },
      Command { action: :release, group: 0, message: 3, at: 1m },
      Command { action: :release, group: 0, message: 1, at: 2m },
    ],
  }

  expect outcome(scenario, 119s) == ["c!..."]
  expect outcome(scenario) == ["crc!."]
}

test "a release is refused while the broker is down, but not as it comes back" {
  at = each(60s, 69s, 70s)
  scenario = Scenario {
    ..with_groups(["x."]),
    crashes: [Crash { node: :broker, at: 60s, downtime: 10s }],
    commands: [Command { action: :release, group: 0, message: 0, at }],
  }

  expect outcome(scenario) == [if at == 70s { "rc" } else { "!." }]
}

test "a network that swallows every lease sets nothing aside" {
  scenario = Scenario { ..with_groups(["."]), faults: [cut(:from(:broker), 0s, 5m)] }
  expect outcome(scenario, 4m) == ["."]
  expect outcome(scenario) == ["c"]
}

test "a worker that's cut off stops before its batch is reclaimed" {
  faults = [cut(:both_ways(:worker(0)), 25ms, 1m)]
  seen = events_of(Scenario { ..with_groups(["."]), work: 10s, faults })
  batch = Batch { loan: 1, group: 0, first: 0, size: 1 }
  expect seen.has((3s, :gave_up(0, batch))) and seen.has((3030ms, :reclaimed(0, batch)))
}

test "slow work is kept under the shortest lease that's allowed" {
  scenario = Scenario { ..with_groups(["..."]), work: 1s, policy: Policy { lease: 40001us } }
  expect events_of(scenario).count(((_, event)) => event is :lent(_, _)) == 1
  expect outcome(scenario) == ["ccc"]
}

test "unrelated crashes can frame a lone message, which is then kept" {
  crashes = [0, 1].map(id => Crash { node: :worker(id), at: 2s + id * 5s, downtime: 500ms })
  scenario = Scenario { ..with_groups(["."]), workers: ["a", "b"], work: 10s, crashes }
  expect outcome(scenario) == ["!"]
  expect outcome(Scenario { ..scenario, crashes: [crashes[0]] }) == ["c"]
}

test "a node with overlapping crashes is down until the last of them ends" {
  crashes = [(0s, 10s), (1s, 1s), (5s, 15s)].map(((at, downtime)) => {
    Crash { node: :broker, at, downtime }
  })

  seen = events_of(Scenario { ..with_groups(["."]), crashes })
  expect seen.filter(((_, event)) => event is :restarted(_)) == [(20s, :restarted(:broker))]
}

test "centuries of waiting pass quickly" {
  ages = 900 * year
  scenario = Scenario {
    ..with_groups(["x.."]),
    faults: [cut(each<Link>(:from(:broker), :to(:broker)), 0s, ages / 2)],
    commands: [Command { action: :release, group: 0, message: 0, at: ages }],
  }

  expect outcome(scenario, 2 * ages) == ["rcc"]
}

test "the last worker alive completes a message that it once crashed on by bad luck" {
  crashes = [
    Crash { node: :worker(1), at: 0s, downtime: none },
    Crash { node: :worker(0), at: 50ms, downtime: 1s },
  ]

  expect outcome(Scenario { ..with_groups(["."]), workers: ["a", "b"], crashes }) == ["c"]
}

test "a worker that can ask for work but can't hear the answer doesn't keep its group" {
  scenario = Scenario { ..with_groups([".."]), faults: [cut(:to(:worker(0)), 0s, 24h)] }
  expect outcome(scenario, 5s) == ["cc"]
}

test "a call that's lost in a short fault is made again, however long the run has been quiet" {
  at = 900 * year
  scenario = Scenario {
    ..with_groups(["x."]),
    faults: [cut(each<Link>(:from(:broker), :to(:broker)), at, 10s)],
    commands: [Command { action: :release, group: 0, message: 0, at }],
  }

  expect outcome(scenario, at + 10s) == ["r."]
  expect outcome(scenario, at + 13s) == ["rc"]
}

test "a sleeping worker that misses its loan is called again" {
  scenario = Scenario {
    ..with_groups(["x."]),
    workers: ["a"],
    policy: Policy { crashes_to_blame: 1 },
    faults: [cut(:from(:broker), 24h + 1010ms, 1s)],  // This spares the call, but not the lease.
    commands: [Command { action: :release, group: 0, message: 0, at: 24h }],
  }

  expect outcome(scenario, 24h + 4s) == ["r."]
  expect outcome(scenario, 24h + 7s) == ["rc"]
}

test "two sleeping workers that missed a loan are called, so that they don't hold its group back" {
  // Each cut spares a call, but not the lease that follows it.
  scenario = Scenario {
    ..with_groups(["x."]),
    workers: ["a", "b"],
    policy: Policy { crashes_to_blame: 1, restart: 10m },
    faults: [24h + 1010ms, 24h + 5030ms].map(start => cut(:from(:broker), start, 1s)),
    commands: [Command { action: :release, group: 0, message: 0, at: 24h }],
  }

  expect outcome(scenario, 24h + 8s) == ["r."]
  expect outcome(scenario, 24h + 11s) == ["rc"]
}

test "an old request doesn't take a group from a worker that could start it" {
  // Worker a's requests go on arriving for an hour, though it's dead after two minutes.
  scenario = Scenario {
    ..with_groups(["x."]),
    workers: ["a", "b"],
    policy: Policy { crashes_to_blame: 1 },
    faults: [Fault { trouble: :delay(1h), link: :from(:worker(0)), start: 1m, length: 1m }],
    crashes: [Crash { node: :worker(0), at: 2m, downtime: none }],
    commands: [Command { action: :release, group: 0, message: 0, at: 30m }],
  }

  expect run(scenario, 259, 1h, (_, _) => {}).at <= 30m + 3s
}

test "a repair spares a batch that starts at or after it, and none that started earlier" {
  at = each(20ms, 20001us)  // The first batch starts at 20ms.
  seen = events_of(Scenario { ..with_groups([".x"]), repairs: Map.of_pairs([((0, 1), at)]) })
  expect seen.count(((_, event)) => event is :poisoned(_, _, _)) == if at == 20ms { 0 } else { 1 }
}

test "of a release and a retry at the same time, the first in the script is accepted" {
  (first, second, expected) =
    each<(Action, Action, Str)>((:release, :retry, "rc"), (:retry, :release, "!."))
  commands = [first, second].map(action => Command { action, group: 0, message: 0, at: 1m })
  expect outcome(Scenario { ..with_groups(["x."]), commands }) == [expected]
}

// One worker has one fatal message, which is first set aside at 5.13s, and so is due at 65.13s.
fn with_standing_retry() -> Scenario {
  Scenario {
    ..with_groups(["x"]),
    workers: ["a"],
    policy: Policy { crashes_to_blame: 1 },
    standing_retries: [1m],
  }
}

test "a scripted release goes before a standing retry, even one that waited for the broker" {
  (at, downtime) = each((1m, 0s), (65130ms, 0s), (2m, 90s))
  scenario = Scenario {
    ..with_standing_retry(),
    crashes: [Crash { node: :broker, at: 30s, downtime }],
    commands: [Command { action: :release, group: 0, message: 0, at }],
  }

  ending = run(scenario, 1, 1h, (_, _) => {})
  expect ending.at == at
    and ending.operator.retries.is_empty()
    and ending.operator.refusals.is_empty()
}

test "a scripted retry puts off the standing one, and doesn't use it up" {
  commands = [Command { action: :retry, group: 0, message: 0, at: each(30s, 65130ms) }]
  seen = events_of(Scenario { ..with_standing_retry(), commands })
  set_aside = seen.filter(((_, event)) => event is :set_aside(_, _)).map(it => it.0)
  retried = seen.filter(((_, event)) => event is :retried(_, _)).map(it => it.0)
  expect set_aside.size == 3 and set_aside[0] == 5130ms
  expect retried == [commands[0].at, set_aside[1] + 1m]
}

test "standing retries that waited for the broker are made in the order that they fell due" {
  // The second crash comes just as the broker is back from the first.
  crashes = [30s, 2m].map(at => Crash { node: :broker, at, downtime: 90s })
  seen = events_of(Scenario {
    ..with_standing_retry(),
    customers: with_groups([".x", "x"]).customers,
    crashes,
  })

  expect seen.filter(((_, event)) => event is :retried(_, _))
    == [(210s, :retried(1, 0)), (210s, :retried(0, 1))]
}

test "standing retries go on for thousands of years, but not past the end of time" {
  count = each(9, 10)
  scenario = Scenario { ..with_standing_retry(), standing_retries: List.filled(count, 1000 * year) }

  ending = run(scenario, 1, end_of_time, (_, _) => {})
  expect ending.operator.retries[(0, 0)] == 9 and ending.is_stuck == (count == 10)
}
