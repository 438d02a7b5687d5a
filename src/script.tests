import random
import ./draws
import ./protocol { Policy }
import ./spans { year }

const everything: Str = """
  # Timed lines may come first.
  at 1m release ann #2
  at 1m retry ann #3
  at 50s repair ann #2
  at 2s crash bo for 500ms  # This is a comment.
  at 9s crash broker
  at 3s cut al for 1s
  at 4s drop 30% from broker for 2s
  at 5s duplicate 100% to bo for 3s
  at 0s delay 250ms broker for 1h

  workers al bo
  batch 8
  blame 1
  lease 2s
  work 0s
  restart 1m30s
  latency 5ms
  retries 1m 0s 1h
  group ann #1 #2!
  group zoë
  group ann #3
  """

test "every kind of line is read" {
  expect parse(everything) == Scenario {
    workers: ["al", "bo"],
    customers: [
      Customer {
        name: "ann",
        messages: [
          Message { name: "#1" },
          Message { name: "#2", is_fatal: true },
          Message { name: "#3" },
        ],
      },
      Customer { name: "zoë", messages: [] },
    ],
    policy: Policy { batch_size: 8, crashes_to_blame: 1, lease: 2s, restart: 90s },
    work: 0s,
    latency: 5ms,
    standing_retries: [1m, 0s, 1h],
    crashes: [
      Crash { node: :worker(1), at: 2s, downtime: 500ms },
      Crash { node: :broker, at: 9s, downtime: none },
    ],
    faults: [
      Fault { trouble: :drop(100), link: :both_ways(:worker(0)), start: 3s, length: 1s },
      Fault { trouble: :drop(30), link: :from(:broker), start: 4s, length: 2s },
      Fault { trouble: :duplicate(100), link: :to(:worker(1)), start: 5s, length: 3s },
      Fault { trouble: :delay(250ms), link: :both_ways(:broker), start: 0s, length: 1h },
    ],
    commands: [
      Command { action: :release, group: 0, message: 1, at: 1m },
      Command { action: :retry, group: 0, message: 2, at: 1m },
    ],
    repairs: Map.of_pairs([((0, 1), 50s)]),
  }
}

test "an empty script has the defaults" { expect parse(each("", "\u{feff}\r\n")) == Scenario {} }

fn problem_with(text: Str) -> Text {
  _ = parse(text) catch e { return "{e.line else 0}: {e.problem}" }
  "none"
}

test problem_with {
  "\nbatches 4"                  => "2: `batches` isn't `group`, `at` or a setting"
  "batch 0"                      => "1: `0` isn't a number from 1 to 4294967296"
  "blame"                        => "1: expected `blame NUMBER`"
  "work 1s\nwork 2s"             => "2: `work` is set twice"
  "retries"                      => "1: expected `retries TIME...`"
  "retries 1s\nretries 2s"       => "2: `retries` is set twice"
  "workers a b a"                => "1: two workers have the same name"
  "workers a broker"             => "1: a worker can't be named broker"
  "group a m\ngroup a m!"        => "2: a has two messages named m"
  "group a m !"                  => "1: a ! can only follow a message's name"
  "group a m\u{1b}"              => "1: a name can't hold a control character"
  "at 1s"                        => "1: expected `at TIME ACTION...`"
  "at 1s release a m"            => "1: there's no group named a"
  "group a m\nat 1s release a n" => "2: a has no message n"
  "at 1s retry a"                => "1: expected `retry CUSTOMER MESSAGE`"
  "at 1s crash w4 for 1s"        => "1: there's no worker named w4"
  "at 1s drop 101% w1 for 1s"    => "1: `101%` isn't a whole percentage from 0% to 100%"
  "at 1s cut w1"                 => "1: expected the fault to end with `[from|to] NODE for TIME`"
  "work 1000y\nlease 40001us"    => "none"
}

test "a time has to be in range" {
  word = each("-1s", "1001y", "soon", "5")
  expect problem_with("work {word}").starts_with("1: `{word}` isn't a time from 0s to 1000y")
}

test "settings that couldn't work are refused" {
  expect problem_with("blame 4").starts_with("0: there are fewer workers")
  expect problem_with("latency 0s").starts_with("0: `latency` has to be more")
  expect problem_with("lease 40ms").starts_with("0: `lease` has to be more")
}

test "a drawn scenario reads back from its script" (seed: u32) {
  var rng = random.new(seed)
  scenario = draws.any_scenario(edit rng, most_crashes: 5, deaths: rng.below(3))
  expect parse(draws.script_of(scenario)) == scenario
}

test "a ! that isn't at the end of a message is refused, and not ignored" {
  messages = each("a, b!, c", "a !b c", "a b!# a comment", "a b!\u{a0}c", "a b!c")
  expect problem_with("group g {messages}") == "1: a ! can only follow a message's name"
}

test "a script is either refused, or has a fatal message for each !" (seed: u32) {
  var rng = random.new(seed)
  pieces: List<Str> = ["a", "b", "é", "!", "!", ",", " ", " ", "\t", "\u{a0}", "\u{200b}"]
  for _ in 0..100 {
    var line: Text = if rng.below(4) == 0 { "workers w " } else { "group " }
    for _ in 0..rng.below(10) { line.add(pieces[rng.below(pieces.size)]) }
    scenario = parse(line) catch _ { continue }
    expect scenario.customers.sum(it => it.messages.count(message => message.is_fatal))
      == line.count("!")
  }
}

test "only a fatal message can be repaired, and only once" {
  start = "group g x! y\nat 1m repair g x\nat 2m repair g"
  expect problem_with("{start} y") == "3: g y isn't fatal, so it can't be repaired"
  expect problem_with("{start} x") == "3: g x is repaired twice"
  expect problem_with("{start} z") == "3: g has no message z"
  expect problem_with(start) == "3: expected `repair CUSTOMER MESSAGE`"
}

test "`restart` may name workers, on any number of lines and in any place" {
  script = "restart 0s c  # fast\nworkers a b c d\nrestart 9s\nrestart 1000y d a"
  own_restarts =
    Frozen.of(Map<WorkerId, Duration>.of_pairs([(0, 1000 * year), (2, 0s), (3, 1000 * year)]))
  expect parse(script).policy == Policy { restart: 9s, own_restarts }
  expect parse("restart 1m w2").policy.restart_of(each(0, 2)) == 5s
}

test "`restart` can name only workers, and each only once" {
  expect problem_with("restart 1m w1 broker") == "1: only a worker can have its own restart time"
  expect problem_with("restart 1m w1\nworkers a b") == "1: there's no worker named w1"
  expect problem_with("restart 1m w1 w2 w1") == "1: w1's restart time is set twice"
  expect problem_with("restart 5s w1\n\nrestart 5s w1") == "3: w1's restart time is set twice"
  expect problem_with("restart 1s\nrestart 2s w1\nrestart 3s") == "3: `restart` is set twice"
  expect problem_with("restart 1001y w1").starts_with("1: `1001y` isn't a time")
  expect problem_with("restart w1 w2").starts_with("1: `w1` isn't a time")
  expect problem_with("restart") == "1: expected `restart TIME`"
}
