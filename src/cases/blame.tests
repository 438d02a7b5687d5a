// Finding the message that's to blame, and setting it aside.
import server/scenarios
import ../main { expect_report }

test "a framed message and a refused release are pointed out" with scenarios {
  input = "blame 1\ngroup g m\nat 50ms crash w1 for 1s\nat 0s release g m"
  stdout = """
    1 message in 1 group, after 1.06s.

    Completed: 0

    Set aside: 1
      g m: failed alone on w1 (it isn't fatal: the crashes were unrelated)

    Releases that were refused: 1
      g m at 0s: it wasn't set aside

    """

  expect_report("", input, stdout)
}

test "with too few workers left to blame anything, the healthy groups still finish" with scenarios {
  input = """
    blame 3
    at 0s crash w3
    group a x!
    group b y! z
    group c p q

    """

  stdout = """
    5 messages in 3 groups, stuck for good with work still to do.

    Completed: 2
      c: p q

    Set aside: 0

    Unfinished: 3
      a: x
      b: y z

    """

  expect_report("", input, stdout)
}
