// The retries that the `retries` setting makes unasked.
import server/scenarios
import ../main { expect_report }

test "a standing retry clears a message that was framed" with scenarios {
  input = """
    workers w1
    blame 1
    batch 1
    work 1s
    retries 1m 1d
    group g x y
    at 500ms crash w1 for 1s
    at 10m release g x

    """

  stdout = """
    2 messages in 1 group, after 600s.

    Completed: 2
      g: x y

    Set aside: 0

    Retried by the operator: 1
      g x: 1 retry, completed

    Releases that were refused: 1
      g x at 600s: it wasn't set aside

    """

  expect_report("", input, stdout)
}

test "each message has its own standing retries, and then stays set aside" with scenarios {
  input = """
    workers w1
    blame 1
    batch 1
    retries 1m 10m
    group g x! y! z
    at 1h release g x
    at 1h retry g x
    at 2h retry g z

    """

  stdout = """
    3 messages in 1 group, after 7200s.

    Completed: 0

    Set aside: 1
      g y: failed alone on w1

    Waiting behind a set-aside message: 1
      g, behind y: z

    Released by the operator: 1
      g x: failed alone on w1

    Retried by the operator: 2
      g x: 2 retries, released
      g y: 2 retries, set aside

    Retries that were refused: 2
      g x at 3600s: it wasn't set aside
      g z at 7200s: it wasn't set aside

    """

  expect_report("", input, stdout)
}

test "a standing retry waits for the broker, and a scripted one is refused" with scenarios {
  input = """
    workers w1
    blame 1
    batch 1
    retries 1m
    group g x! y
    at 30s repair g x
    at 1m crash broker for 1m
    at 90s retry g x
    at 10m release g x

    """

  stdout = """
    2 messages in 1 group, after 600s.

    Completed: 2
      g: x y

    Set aside: 0

    Retried by the operator: 1
      g x: 1 retry, completed

    Releases that were refused: 1
      g x at 600s: it wasn't set aside

    Retries that were refused: 1
      g x at 90s: the broker was down

    """

  expect_report("", input, stdout)
}

test "a release just as the broker is back cancels a standing retry that waited" with scenarios {
  input = """
    workers w1
    blame 1
    retries 1m
    group g x!
    at 1m crash broker for 10s
    at 65s release g x
    at 70s release g x

    """

  stdout = """
    1 message in 1 group, after 70s.

    Completed: 0

    Set aside: 0

    Released by the operator: 1
      g x: failed alone on w1

    Releases that were refused: 1
      g x at 65s: the broker was down

    """

  expect_report("", input, stdout)
}

test "a canceled standing retry doesn't move the next one ahead of another group's" with scenarios {
  input = """
    workers w1
    blame 1
    restart 1m
    retries 10m
    group a x!
    group b y!
    at 3m retry a x
    at 10m crash broker for 10m
    at 1290s release b y
    at 30m release a x

    """

  stdout = """
    2 messages in 2 groups, after 1800s.

    Completed: 0

    Set aside: 0

    Released by the operator: 2
      a x: failed alone on w1
      b y: failed alone on w1

    Retried by the operator: 2
      a x: 2 retries, released
      b y: 1 retry, released

    """

  expect_report("", input, stdout)
}

test "--until cuts short the wait for a standing retry" with scenarios {
  input = """
    workers w1
    blame 1
    batch 1
    retries 1m
    group g x!
    at 30s retry g x

    """

  stdout = """
    1 message in 1 group, after 90s.

    Completed: 0

    Set aside: 1
      g x: failed alone on w1

    Retried by the operator: 1
      g x: 1 retry, set aside

    """

  expect_report("--until 90s", input, stdout)
}

test "a run is stuck if a standing retry waits for a broker that never comes back" with scenarios {
  input = """
    workers w1
    blame 1
    retries 1m
    group g x!
    at 30s crash broker

    """

  stdout = """
    1 message in 1 group, stuck for good with work still to do.

    Completed: 0

    Set aside: 1
      g x: failed alone on w1

    """

  expect_report("", input, stdout)
}
