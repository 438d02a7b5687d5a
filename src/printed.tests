// Reads a printed report back, as its user would. It shares no code with src/report.stet.

// What the report says of one message. `detail` has the workers that are named against it, or the
// message that it waits behind.
pub data Entry { section: Text, detail: Text = "" }

pub data Printed {
  headline: Text,
  messages: Map<Text, Entry> = Map(),  // By customer and name, as in "alice a3".
  retried: List<Text> = [],
  refused_releases: List<Text> = [],
  refused_retries: List<Text> = [],
}

fn Printed.size(self) -> Int {
  @messages.size + @retried.size + @refused_releases.size + @refused_retries.size
}

fn Printed.add(edit self, label: Str, take entry: Entry) {
  expect not @messages.has(label)
  @messages[label] = entry
}

fn Printed.read_line(edit self, section: Str, line: Str) {
  if section == "Releases that were refused" { return @refused_releases.push(line) }
  if section == "Retries that were refused" { return @refused_retries.push(line) }
  if section == "Retried by the operator" { return @retried.push(line) }

  (subject, some(rest)) = line.cut_text(": ") else panic("a line has no colon")
  if section is "Set aside" | "Released by the operator" {
    return @add(subject, Entry { section, detail: rest })
  }

  (customer, behind) = subject.cut_text(", behind ")
  for name in rest.split(' ') {
    @add("{customer} {name}", Entry { section, detail: behind else "" })
  }
}

// Expects that no message is listed twice, and that each section's total is what it lists.
pub fn read_report(report: Str) -> Printed {
  parts = report.split_text("\n\n").list()
  var printed = Printed { headline: parts[0] }, titles = Set<Text>()
  for part in parts[1..] {
    lines = part.lines()
    (title, some(total)) = lines[0].cut_text(": ") else panic("a heading has no total")
    expect titles.add(title)

    listed_before = printed.size()
    for line in lines[1..] { printed.read_line(title, line.trim()) }
    expect total == (printed.size() - listed_before).with_commas()
  }

  expect titles.has("Completed") and titles.has("Set aside")
  printed
}
