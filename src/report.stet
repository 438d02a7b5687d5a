// Says what became of every message, from the broker's records.
import ./group { Group }
import ./protocol { WorkerId }
import ./scenario { Command, Message, Scenario }
import ./simulation { Ending }

// A heading with a total, and the lines below it.
type Section { title: Str, total: Int = 0, lines: Text = "" }

fn Section.add(edit self, count: Int, line: Str) {
  if count == 0 { return }
  @total += count
  @lines.add("  {line}\n")
}

fn Section.text(self) -> Text { "\n{@title}: {@total.with_commas()}\n{@lines}" }

pub fn describe(scenario: Scenario, ending: Ending) -> Text {
  var completed = Section { title: "Completed" }
  var set_aside = Section { title: "Set aside" }
  var waiting = Section { title: "Waiting behind a set-aside message" }
  var released = Section { title: "Released by the operator" }
  var retried = Section { title: "Retried by the operator" }
  var unfinished = Section { title: "Unfinished" }
  var refused_releases = Section { title: "Releases that were refused" }
  var refused_retries = Section { title: "Retries that were refused" }

  for group in ending.broker.groups {
    customer = scenario.customers[group.id]
    var done = List<Str>()
    for passed in group.history {
      match passed.fate {
        :completed(_) => done.push(customer.messages[passed.message].name)
        :released(witnesses) =>
          released.add(1, evidence(scenario, group, passed.message, witnesses, ending.at))
      }
    }

    completed.add(done.size, "{customer.name}: {done.join(" ")}")
    rest = customer.messages[group.next()..]
    if group.is_set_aside() {
      set_aside.add(1, evidence(scenario, group, group.next(), group.witnesses, ending.at))
      waiting.add(rest.size - 1, "{customer.name}, behind {rest[0].name}: {names(rest[1..])}")
    } else {
      unfinished.add(rest.size, "{customer.name}: {names(rest)}")
    }
  }

  for (id, message) in ending.operator.retries.keys().sorted() {
    count = ending.operator.retries[(id, message)].with_noun("retry", "retries")
    state = state_of(ending.broker.groups[id], message)
    retried.add(1, "{scenario.label(id, message)}: {count}, {state}")
  }

  for refusal in ending.operator.refusals {
    Command { action, group, message, at } = refusal.command
    line = "{scenario.label(group, message)} at {at}: {refusal.reason.message}"
    match action {
      :release => refused_releases.add(1, line)
      :retry => refused_retries.add(1, line)
    }
  }

  var report = "{headline(scenario, ending)}\n{completed.text()}{set_aside.text()}"
  for section in [waiting, released, retried, unfinished, refused_releases, refused_retries] {
    if section.total > 0 { report.add(section.text()) }
  }

  report
}

fn headline(scenario: Scenario, ending: Ending) -> Text {
  messages = scenario.customers.sum(customer => customer.messages.size).with_noun("message")
  subject = "{messages} in {scenario.customers.size.with_noun("group")}"
  if ending.is_stuck { return "{subject}, stuck for good with work still to do." }
  if ending.broker.is_at_rest() { return "{subject}, after {ending.at}." }
  "{subject}, stopped at {ending.at} with work still to do."
}

// What became of a message that its group has reached.
fn state_of(group: Group, message: Size) -> Str {
  if message == group.next() {
    return if group.is_set_aside() { "set aside" } else { "unfinished" }
  }

  match group.history[message].fate {
    :completed(_) => "completed"
    :released(_) => "released"
  }
}

fn names(messages: [Message]) -> Text { messages.map(message => message.name).join(" ") }

// The report knows what the broker couldn't, and owns up to a message that was blamed by bad luck.
fn evidence(
  scenario: Scenario,
  group: Group,
  message: Size,
  witnesses: [WorkerId],
  now: Duration,
) -> Text {
  workers = witnesses.map(id => scenario.workers[id]).join(", ")
  is_fatal = scenario.customers[group.id].messages[message].is_fatal
  note = if not is_fatal {
    " (it isn't fatal: the crashes were unrelated)"
  } else if scenario.is_repaired(group.id, message, now) {
    " (now repaired)"
  } else {
    ""
  }

  "{scenario.label(group.id, message)}: failed alone on {workers}{note}"
}
