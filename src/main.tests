// These tests run the real main on a simulated machine. This file tries its input, its options and
// its exit codes. The files in cases/ use its helpers, and each has the scripts for one subject.
import random
import server/scenarios { CommandResult, run_command, start_command }
import ./audit
import ./draws

const shop: [u8] = embed "../examples/shop.txt"
const readme: [u8] = embed "../README.md"

fn with_tool(scene: fn()) {
  scenarios.run(main, autostart: false, () => {
    scenarios.write_file("shop.txt", shop)
    scene()
  })
}

// With these options and this script, the tool prints exactly `stdout`, and exits with 0.
pub fn expect_report(options: Str, input: Str, stdout: Str) {
  with_tool(() => {
    expect run_command(options, input: input) == CommandResult { stdout }
  })
}

pub fn expect_trace_starts(input: Str, story: Str) {
  with_tool(() => {
    expect run_command("--trace", input: input).stdout.starts_with(story)
  })
}

pub fn expect_rejection(options: Str, input: [u8], message: Str) {
  stderr = "poison: {message}\n"
  with_tool(() => {
    expect run_command(options, input: input) == CommandResult { exit_code: 2, stderr }
  })
}

const shop_report: Str = """
  14 messages in 3 groups, after 60.37s.

  Completed: 10
    alice: a1 a2
    bob: b1 b2 b3 b4 b5 b6
    carol: c2 c3

  Set aside: 1
    alice a3: failed alone on w3, w2

  Waiting behind a set-aside message: 2
    alice, behind a3: a4 a5

  Released by the operator: 1
    carol c1: failed alone on w1, w3

  """

test "the example is reported, from a file or from standard input" with scenarios {
  with_tool(() => {
    expect run_command("shop.txt") == CommandResult { stdout: shop_report }
    expect run_command("", input: shop) == CommandResult { stdout: shop_report }
  })
}

test "README.md shows the example and its report as they are" {
  expect readme.contains(shop) and readme.contains(shop_report)
}

test "a script may have comments, and its lines in any order" with scenarios {
  day = """
    # Timed lines may come first.
    at 2m release ann #3
    at 1m release ann #2
    group ann #1 #2!  # The second is malformed.
    group bo
    workers w1
    blame 1
    group ann #3

    """

  stdout = """
    3 messages in 2 groups, after 120s.

    Completed: 2
      ann: #1 #3

    Set aside: 0

    Released by the operator: 1
      ann #2: failed alone on w1

    Releases that were refused: 1
      ann #3 at 120s: it wasn't set aside

    """

  with_tool(() => {
    scenarios.write_file("day.txt", day)
    expect run_command("day.txt") == CommandResult { stdout }
  })
}

test "the command prints the audited report for a drawn script" (seed: u32) with scenarios {
  var rng = random.new(seed)
  scenario = draws.any_scenario(edit rng, most_crashes: 10, deaths: rng.below(2))
  input = draws.script_of(scenario)
  with_tool(() => {
    for stop in [draws.any_time(edit rng, 30s), 1h] {
      stdout = audit.audit(scenario, seed, stop).report
      expect run_command("--seed {seed} --until {stop}", input: input) == CommandResult { stdout }
    }
  })
}

test "a run that's stopped early lists what's unfinished" with scenarios {
  stdout = """
    6 messages in 1 group, stopped at 500ms with work still to do.

    Completed: 4
      g: a b c d

    Set aside: 0

    Unfinished: 2
      g: e f

    """

  expect_report("--until 500ms", "group g a b c d e f", stdout)
}

test "a run that's stopped early lists what's been released too" with scenarios {
  input = """
    workers w1
    blame 1
    batch 1
    work 10s
    group a x! y
    group b p q
    group c r
    at 30s release a x

    """

  stdout = """
    5 messages in 3 groups, stopped at 50s with work still to do.

    Completed: 3
      a: y
      b: p
      c: r

    Set aside: 0

    Released by the operator: 1
      a x: failed alone on w1

    Unfinished: 1
      b: q

    """

  expect_report("--until 50s", input, stdout)
}

test "--trace tells the story before the report" with scenarios {
  input = """
    workers al bo
    blame 1
    work 2s
    group ann a b!
    at 25ms cut al for 4s
    at 30s crash broker for 1s
    at 30s release ann b
    at 1m release ann b
    """

  story = """
       0.010s  broker  lends ann a..b to al
       0.020s  al      starts ann a..b
       3.000s  al      gives up ann a..b: its lease ran out
       3.030s  broker  reclaims ann a..b from silent al
       4.010s  broker  lends ann a to bo
       4.020s  bo      starts ann a
       6.020s  bo      finishes ann a
       6.030s  broker  completes ann a from bo
       6.030s  broker  lends ann b to al
       6.040s  al      starts ann b
       8.040s  al      crashes on ann b
      10.050s  broker  reclaims ann b from silent al
      10.050s  broker  lends ann b to bo
      10.060s  bo      starts ann b
      12.060s  bo      crashes on ann b
      13.040s  al      restarts
      13.050s  broker  learns that ann b failed alone on al
      14.070s  broker  reclaims ann b from silent bo
      14.070s  broker  sets aside ann b
      17.060s  bo      restarts
      30.000s  broker  crashes, as scripted
      30.000s  broker  doesn't release ann b: the broker was down
      31.000s  broker  restarts
      60.000s  broker  passes ann b, which the operator released
    """

  with_tool(() => {
    stdout = "{story}\n\n{run_command("", input: input).stdout}"
    expect run_command("--trace", input: input) == CommandResult { stdout }
  })
}

test "a seed repeats its run, and another seed gives another" with scenarios {
  with_tool(() => {
    runs = [7, 7, 8].map(seed => run_command("shop.txt --trace --seed {seed}").stdout)
    expect runs[0] == runs[1] and runs[0] != runs[2]
  })
}

test "bad input is rejected with exit code 2" with scenarios {
  (options, input, message) = each<(Str, [u8], Str)>(
    ("x", "", "\"x\": no such file or folder"),
    ("", [0xff], "the script isn't UTF-8"),
    ("", "\nbatch", "line 2: expected `batch NUMBER`"),
    ("", "latency 0s", "`latency` has to be more than 0s"),
  )

  expect_rejection(options, input, message)
}

test "a lease that's just four times the latency is rejected" with scenarios {
  message = "`lease` has to be more than four times `latency`, or it can't be renewed in time"
  expect_rejection("", "lease 40ms\ngroup g a\n", message)
}

test "a wrong option is rejected with exit code 2" with scenarios {
  with_tool(() => { expect run_command("shop.txt --until soon").exit_code == 2 })
}

test "a reader that goes away ends the tool with 141" with scenarios {
  with_tool(() => {
    process = start_command("shop.txt")
    process.close_output()
    expect process.wait_for_exit(1m) == 141
  })
}
