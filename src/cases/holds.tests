// Holding a message back, so that it never has more than two workers down.
import server/scenarios
import ../main { expect_report, expect_trace_starts }

fn numbered(count: Int) -> Text { List.filled_by(count, id => "m{id + 1}").join(" ") }

test "a fatal message leaves a worker up for the other groups" with scenarios {
  input = "restart 1m\nwork 1s\ngroup bad x!\ngroup ok {numbered(20)}\n"
  stdout = """
    21 messages in 2 groups, stopped at 50s with work still to do.

    Completed: 20
      ok: {numbered(20)}

    Set aside: 0

    Unfinished: 1
      bad: x

    """

  expect_report("--until 50s", input, stdout)
}

test "a crash in a larger batch is one of the two that a message may cause" with scenarios {
  input = "restart 10m\nwork 1s\ngroup bad a b c x!\ngroup ok {numbered(40)}\n"
  stdout = """
    44 messages in 2 groups, stopped at 300s with work still to do.

    Completed: 43
      bad: a b c
      ok: {numbered(40)}

    Set aside: 0

    Unfinished: 1
      bad: x

    """

  expect_report("--until 300s", input, stdout)
}

test "a message that's held back is still set aside once its workers are back" with scenarios {
  input = "restart 1m\ngroup bad x!\nat 0s crash w3 for 10s\nat 90s release bad x\n"
  stdout = """
    1 message in 1 group, after 90s.

    Completed: 0

    Set aside: 0

    Released by the operator: 1
      bad x: failed alone on w1, w2

    """

  expect_report("", input, stdout)
}

test "a healthy message waits for two workers that died, and is then completed" with scenarios {
  input = """
    restart 20s
    work 5s
    group g a
    at 0s crash w3 for 10s
    at 500ms crash w1
    at 5s crash w2

    """

  waiting = """
    1 message in 1 group, stopped at 25s with work still to do.

    Completed: 0

    Set aside: 0

    Unfinished: 1
      g: a

    """

  completed = """
    1 message in 1 group, after 40s.

    Completed: 1
      g: a

    Set aside: 0

    Releases that were refused: 1
      g a at 40s: it wasn't set aside

    """

  if each(true, false) {
    expect_report("--until 25s", input, waiting)
  } else {
    expect_report("", "{input}at 40s release g a\n", completed)
  }
}

test "--trace says when messages are held back, and for which workers" with scenarios {
  story = """
       0.010s  broker  lends g a..d to w1
       0.020s  w1      starts g a..d
       0.220s  w1      crashes on g b
       3.030s  broker  reclaims g a..d from silent w1
       4.010s  broker  lends g a..b to w2
       4.020s  w2      starts g a..b
       4.220s  w2      crashes on g b
       7.030s  broker  reclaims g a..b from silent w2
       7.030s  broker  holds back g a..b while w1 and w2 are missing
      60.220s  w1      restarts
      60.230s  broker  stops holding back g
      60.250s  broker  lends g a to w1
    """

  expect_trace_starts("restart 1m\ngroup g a b! c d", story)
}
