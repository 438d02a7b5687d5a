// Finding the message that's to blame, and setting it aside.
import server/scenarios
import ../main { expect_report }

test "a failed batch is halved until its fatal message is alone" with scenarios {
  input = """
    workers w1
    blame 1
    group g a b c! d

    """

  stdout = """
       0.010s  broker  lends g a..d to w1
       0.020s  w1      starts g a..d
       0.320s  w1      crashes on g c
       3.030s  broker  reclaims g a..d from silent w1
       5.320s  w1      restarts
       5.350s  broker  lends g a..b to w1
       5.360s  w1      starts g a..b
       5.560s  w1      finishes g a..b
       5.570s  broker  completes g a..b from w1
       5.590s  broker  lends g c to w1
       5.600s  w1      starts g c
       5.700s  w1      crashes on g c
       8.610s  broker  reclaims g c from silent w1
      10.700s  w1      restarts
      10.710s  broker  learns that g c failed alone on w1
      10.710s  broker  sets aside g c

    4 messages in 1 group, after 10.71s.

    Completed: 2
      g: a b

    Set aside: 1
      g c: failed alone on w1

    Waiting behind a set-aside message: 1
      g, behind c: d

    """

  expect_report("--trace", input, stdout)
}

test "a framed message is kept, and holds up what's behind it" with scenarios {
  input = """
    workers w1
    blame 1
    batch 1
    group g m n
    at 50ms crash w1 for 1s

    """

  stdout = """
    2 messages in 1 group, after 1.06s.

    Completed: 0

    Set aside: 1
      g m: failed alone on w1 (it isn't fatal: the crashes were unrelated)

    Waiting behind a set-aside message: 1
      g, behind m: n

    """

  expect_report("", input, stdout)
}

test "a framed message and a refused release are pointed out" with scenarios {
  input = "blame 1\ngroup g m\nat 50ms crash w1 for 1s\nat 0s release g m"
  stdout = """
    1 message in 1 group, after 1.06s.

    Completed: 0

    Set aside: 1
      g m: failed alone on w1 (it isn't fatal: the crashes were unrelated)

    Releases that were refused: 1
      g m at 0s: it wasn't set aside

    """

  expect_report("", input, stdout)
}

test "with too few workers left to blame anything, the healthy groups still finish" with scenarios {
  input = """
    blame 3
    at 0s crash w3
    group a x!
    group b y! z
    group c p q

    """

  stdout = """
    5 messages in 3 groups, stuck for good with work still to do.

    Completed: 2
      c: p q

    Set aside: 0

    Unfinished: 3
      a: x
      b: y z

    """

  expect_report("", input, stdout)
}
