// The operator's scripted repairs and retries.
import server/scenarios
import ../main { expect_rejection, expect_report, expect_trace_starts }

test "a repair lifts nothing, and the run waits for it" with scenarios {
  input = """
    workers w1
    blame 1
    batch 1
    work 10s
    group g x! y
    group h z!
    at 5s repair g x
    at 2m repair h z

    """

  (options, end, note) = each(("", "120s", " (now repaired)"), ("--until 119s", "119s", ""))
  stdout = """
    3 messages in 2 groups, after {end}.

    Completed: 0

    Set aside: 2
      g x: failed alone on w1 (now repaired)
      h z: failed alone on w1{note}

    Waiting behind a set-aside message: 1
      g, behind x: y

    """

  expect_report(options, input, stdout)
}

test "a repair of a message that isn't fatal is a wrong script" with scenarios {
  input = "group g x! y\nat 1m repair g y\n"
  expect_rejection("", input, "line 2: g y isn't fatal, so it can't be repaired")
}

test "a repaired message is completed once it's retried" with scenarios {
  input = """
    group ann a1 a2! a3
    group bob b1 b2
    at 2m repair ann a2
    at 3m retry ann a2
    at 10m retry ann a2

    """

  stdout = """
    5 messages in 2 groups, after 600s.

    Completed: 5
      ann: a1 a2 a3
      bob: b1 b2

    Set aside: 0

    Retried by the operator: 1
      ann a2: 1 retry, completed

    Retries that were refused: 1
      ann a2 at 600s: it wasn't set aside

    """

  expect_report("", input, stdout)
}

test "a crash from before a retry doesn't count, however late it's reported" with scenarios {
  input = """
    workers w1 w2
    blame 1
    restart 1m
    group g x!
    at 60s cut w2 for 9m
    at 65s crash w1 for 1h
    at 70s repair g x
    at 80s retry g x
    at 20m release g x

    """

  stdout = """
    1 message in 1 group, after 1200s.

    Completed: 1
      g: x

    Set aside: 0

    Retried by the operator: 1
      g x: 1 retry, completed

    Releases that were refused: 1
      g x at 1200s: it wasn't set aside

    """

  expect_report("", input, stdout)
}

test "retried messages are listed by group, and one that's being tried is unfinished"
    with scenarios {
  input = """
    workers w1
    blame 1
    group g x! y
    group h z!
    at 1m retry h z
    at 2m retry h z
    at 3m retry g x
    at 3m release h z

    """

  stdout = """
    3 messages in 2 groups, stopped at 180s with work still to do.

    Completed: 0

    Set aside: 0

    Released by the operator: 1
      h z: failed alone on w1

    Retried by the operator: 2
      g x: 1 retry, unfinished
      h z: 2 retries, released

    Unfinished: 2
      g: x y

    """

  expect_report("--until 3m", input, stdout)
}

test "--trace shows each repair, retry and refusal" with scenarios {
  input = "workers w1\nblame 1\ngroup g x!\nat 1s retry g x\nat 1m repair g x\nat 2m retry g x"
  story = """
       0.010s  broker  lends g x to w1
       0.020s  w1      starts g x
       0.120s  w1      crashes on g x
       1.000s  broker  doesn't retry g x: it wasn't set aside
       3.030s  broker  reclaims g x from silent w1
       5.120s  w1      restarts
       5.130s  broker  learns that g x failed alone on w1
       5.130s  broker  sets aside g x
      60.000s  operator  repairs g x
     120.000s  broker  retries g x for the operator
    """

  expect_trace_starts(input, story)
}
