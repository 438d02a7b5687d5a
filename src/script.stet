// Reads a scenario from its text. README.md describes the format.
import time
import ./network { Fault, Link, Node, Percent, Trouble }
import ./protocol { Count, GroupId, WorkerId }
import ./scenario { Action, Command, Crash, Customer, Message, Scenario }
import ./spans { Span }

// `line` is none if the fault is in the settings as a whole.
pub data Invalid { line: Int?, problem: Text }

data Mistake { problem: Text }

fn mistake(problem: Str) -> Mistake { Mistake { problem } }

type Reader {
  scenario: Scenario = Scenario {},
  settings_seen: Set<Text> = Set(),
  workers: Map<Text, WorkerId> = Map(),
  groups: Map<Text, GroupId> = Map(),
  positions: List<Map<Text, Size>> = [],  // Of each group's messages, by name.
}

pub fn parse(text: Str) -> Scenario {
  claim if succeeds { result.flaw() is none }

  var reader = Reader {}
  lines = text.trim_prefix("\u{feff}").lines()

  // Some lines are read last, so that they can name what's declared below them.
  for_each_line(lines, words => if not uses_names(words) { reader.declare(words) })
  for id, name in reader.scenario.workers { reader.workers[name] = id }
  for_each_line(lines, words => if uses_names(words) {
    if words[0] == "at" { reader.schedule(words) } else { reader.add_own_restarts(words) }
  })

  if reader.scenario.flaw() is some(flaw) { fail Invalid { line: none, problem: flaw.message } }
  take reader.scenario
}

fn uses_names(words: [Str]) -> Bool { words is ["at", ..] | ["restart", _, _, ..] }

// Passes on the words of each line that has any, without its comment. Later in a line, only a # by
// itself starts a comment, since a message may well be named #1001.
fn for_each_line(lines: [Str], handle: fn([Str]) fails Mistake) {
  for index, line in lines {
    words = line.words().list()
    if words.is_empty() or words[0].starts_with("#") { continue }
    handle(words[..words.find("#") else words.size]) catch e {
      fail Invalid { line: index + 1, problem: e.problem }
    }
  }
}

fn Reader.declare(edit self, words: [Str]) {
  match words {
    ["group", customer, ..] => return @add_messages(customer, words[2..])
    ["workers", _, ..] => @scenario.workers = parse_workers(words[1..])
    ["batch", count] => @scenario.policy.batch_size = parse_count(count)
    ["blame", count] => @scenario.policy.crashes_to_blame = parse_count(count)
    ["lease", span] => @scenario.policy.lease = parse_span(span)
    ["work", span] => @scenario.work = parse_span(span)
    ["restart", span] => @scenario.policy.restart = parse_span(span)
    ["latency", span] => @scenario.latency = parse_span(span)
    ["retries", _, ..] => @scenario.standing_retries = words[1..].map(word => parse_span(word))
    ["group"] => fail mistake("expected `group CUSTOMER MESSAGE...`")
    ["workers"] => fail mistake("expected `workers NAME...`")
    ["retries"] => fail mistake("expected `retries TIME...`")
    ["batch" | "blame", ..] => fail mistake("expected `{words[0]} NUMBER`")
    ["lease" | "work" | "restart" | "latency", ..] => fail mistake("expected `{words[0]} TIME`")
    else => fail mistake("`{words[0]}` isn't `group`, `at` or a setting")
  }

  if not @settings_seen.add(words[0]) { fail mistake("`{words[0]}` is set twice") }
}

fn Reader.add_messages(edit self, customer: Str, words: [Str]) {
  if not @groups.has(customer) {
    @groups[customer] = @scenario.customers.size
    @scenario.customers.push(Customer { name: parse_name(customer), messages: [] })
    @positions.push(Map())
  }

  id = @groups[customer]
  edit messages = @scenario.customers[id].messages
  for word in words {
    name = parse_name(word.trim_suffix("!"))
    if @positions[id].has(name) { fail mistake("{customer} has two messages named {name}") }
    @positions[id][name] = messages.size
    messages.push(Message { name, is_fatal: word.ends_with("!") })
  }
}

fn Reader.add_own_restarts(edit self, words: [Str]) {
  span = parse_span(words[1])
  for name in words[2..] {
    :worker(id) = @node(name) else fail mistake("only a worker can have its own restart time")
    if @scenario.policy.own_restarts.has(id) { fail mistake("{name}'s restart time is set twice") }
    @scenario.policy.own_restarts.edit_value(times => times[id] = span)
  }
}

fn parse_workers(words: [Str]) -> List<Text> {
  if words.has("broker") { fail mistake("a worker can't be named broker") }
  if Set.of(words).size < words.size { fail mistake("two workers have the same name") }
  words.map(word => parse_name(word))
}

fn parse_name(word: Str) -> Text {
  if word.is_empty() or word.contains("!") { fail mistake("a ! can only follow a message's name") }
  for char in word.chars {
    if char.is_unsafe_to_print() { fail mistake("a name can't hold a control character") }
  }

  word
}

fn parse_count(word: Str) -> Count {
  if word.parse_digits(10) is some(number) and Count.of(number) is some(count) { return count }
  fail mistake("`{word}` isn't a number from 1 to 4294967296")
}

fn parse_span(word: Str) -> Span {
  if time.parse_duration(word) is some(length) and Span.of(length) is some(span) { return span }
  fail mistake("`{word}` isn't a time from 0s to 1000y, such as 250ms, 3s or 1h30m")
}

fn parse_percent(word: Str) -> Percent {
  if word.strip_suffix("%")?.parse_digits(10) is some(n) and Percent.of(n) is some(percent) {
    return percent
  }

  fail mistake("`{word}` isn't a whole percentage from 0% to 100%")
}

fn Reader.schedule(edit self, words: [Str]) {
  ["at", when, _, ..] = words else fail mistake("expected `at TIME ACTION...`")
  at = parse_span(when)
  action = words[2..]
  match action {
    ["release", customer, name] => @add_command(:release, customer, name, at)
    ["retry", customer, name] => @add_command(:retry, customer, name, at)
    ["repair", customer, name] => @add_repair(customer, name, at)
    ["crash", node] => @scenario.crashes.push(Crash { node: @node(node), at, downtime: none })
    ["crash", node, "for", span] =>
      @scenario.crashes.push(Crash { node: @node(node), at, downtime: parse_span(span) })
    ["cut", ..] => @add_fault(:drop(100), at, action[1..])
    ["drop", share, ..] => @add_fault(:drop(parse_percent(share)), at, action[2..])
    ["duplicate", share, ..] => @add_fault(:duplicate(parse_percent(share)), at, action[2..])
    ["delay", span, ..] => @add_fault(:delay(parse_span(span)), at, action[2..])
    ["release" | "retry" | "repair", ..] => fail mistake("expected `{action[0]} CUSTOMER MESSAGE`")
    ["crash", ..] => fail mistake("expected `crash NODE [for TIME]`")
    ["drop" | "duplicate"] => fail mistake("expected a percentage after `{action[0]}`")
    ["delay"] => fail mistake("expected a time after `delay`")
    else => fail mistake(
      "`{action[0]}` isn't crash, cut, drop, duplicate, delay, release, retry or repair"
    )
  }
}

fn Reader.add_command(edit self, action: Action, customer: Str, name: Str, at: Span) {
  (group, message) = @message(customer, name)
  @scenario.commands.push(Command { action, group, message, at })
}

fn Reader.add_repair(edit self, customer: Str, name: Str, at: Span) {
  (group, message) = @message(customer, name)
  if not @scenario.customers[group].messages[message].is_fatal {
    fail mistake("{customer} {name} isn't fatal, so it can't be repaired")
  }

  if @scenario.repairs.has((group, message)) { fail mistake("{customer} {name} is repaired twice") }
  @scenario.repairs[(group, message)] = at
}

fn Reader.add_fault(edit self, trouble: Trouble, start: Span, words: [Str]) {
  link: Link = match words {
    [node, "for", _] => :both_ways(@node(node))
    ["from", node, "for", _] => :from(@node(node))
    ["to", node, "for", _] => :to(@node(node))
    else => fail mistake("expected the fault to end with `[from|to] NODE for TIME`")
  }

  @scenario.faults.push(Fault { trouble, link, start, length: parse_span(words[words.size - 1]) })
}

fn Reader.message(self, customer: Str, name: Str) -> (GroupId, Size) {
  group = @groups.get(customer) else fail mistake("there's no group named {customer}")
  message = @positions[group].get(name) else fail mistake("{customer} has no message {name}")
  (group, message)
}

fn Reader.node(self, name: Str) -> Node {
  if name == "broker" { return :broker }
  :worker(@workers.get(name) else fail mistake("there's no worker named {name}"))
}
