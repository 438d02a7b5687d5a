// How long a worker is down, when `restart` lines give some their own time.
import server/scenarios
import ../main { expect_rejection, expect_report }

test "a worker is down for its own restart time, which may be longer than the plain one"
    with scenarios {
  input = """
    workers w1
    blame 1
    restart 1m w1
    group a x!
    at 60s release a x
    at 61s release a x

    """

  stdout = """
    1 message in 1 group, after 61s.

    Completed: 0

    Set aside: 0

    Released by the operator: 1
      a x: failed alone on w1

    Releases that were refused: 1
      a x at 60s: it wasn't set aside

    """

  expect_report("", input, stdout)
}

test "a worker's own restart time may be shorter than the plain one" with scenarios {
  input = """
    workers w1
    blame 1
    restart 2s w1
    restart 1h
    group a x!
    at 3s release a x

    """

  stdout = """
    1 message in 1 group, after 3s.

    Completed: 0

    Set aside: 0

    Released by the operator: 1
      a x: failed alone on w1

    """

  expect_report("", input, stdout)
}

test "a worker that no `restart` line names uses the default" with scenarios {
  input = """
    restart 1m old
    workers new old
    group a x!
    at 50s release a x
    at 10m release a x

    """

  stdout = """
    1 message in 1 group, after 600s.

    Completed: 0

    Set aside: 0

    Released by the operator: 1
      a x: failed alone on new, old

    Releases that were refused: 1
      a x at 50s: it wasn't set aside

    """

  expect_report("", input, stdout)
}

test "one `restart` line can name several workers" with scenarios {
  input = """
    workers w1 w2
    restart 1m w1 w2
    group a x!
    group b y!
    group c z

    """

  stdout = """
    3 messages in 3 groups, stopped at 50s with work still to do.

    Completed: 0

    Set aside: 0

    Unfinished: 3
      a: x
      b: y
      c: z

    """

  expect_report("--until 50s", input, stdout)
}

test "a scripted crash lasts for its own time, whatever the worker's restart time" with scenarios {
  input = """
    workers w1
    blame 1
    restart 1h w1
    group a x y
    at 0s crash w1 for 2s
    at 10s release a x

    """

  stdout = """
    2 messages in 1 group, after 10s.

    Completed: 2
      a: x y

    Set aside: 0

    Releases that were refused: 1
      a x at 10s: it wasn't set aside

    """

  expect_report("", input, stdout)
}

test "a wrong name in a `restart` line is rejected, with its line" with scenarios {
  (input, message) = each<(Str, Str)>(
    ("group a x\nrestart 1m w1\nrestart 2m w9\n", "line 3: there's no worker named w9"),
    ("restart 1m w1 w2\ngroup a x\nrestart 2m w3 w1\n", "line 3: w1's restart time is set twice"),
    (
      "restart 1m w1\nrestart 1m broker\ngroup a x\n",
      "line 2: only a worker can have its own restart time",
    ),
  )

  expect_rejection("", input, message)
}
