// Network faults, and nodes that crash for no reason.
import server/scenarios
import ../main { expect_report }

test "nothing is done twice when every packet arrives twice" with scenarios {
  input = """
    workers w1
    blame 1
    batch 2
    group g a b c
    at 0s duplicate 100% broker for 1h

    """

  stdout = """
       0.010s  broker  lends g a..b to w1
       0.020s  w1      starts g a..b
       0.220s  w1      finishes g a..b
       0.230s  broker  completes g a..b from w1
       0.250s  broker  lends g c to w1
       0.260s  w1      starts g c
       0.360s  w1      finishes g c
       0.370s  broker  completes g c from w1

    3 messages in 1 group, after 370ms.

    Completed: 3
      g: a b c

    Set aside: 0

    """

  expect_report("--trace", input, stdout)
}

test "a worker that's cut off gives up before its batch goes to another" with scenarios {
  input = """
    workers w1 w2
    blame 1
    work 10s
    group g a
    at 25ms cut w1 for 1m

    """

  stdout = """
       0.010s  broker  lends g a to w1
       0.020s  w1      starts g a
       3.000s  w1      gives up g a: its lease ran out
       3.030s  broker  reclaims g a from silent w1
       4.010s  broker  lends g a to w2
       4.020s  w2      starts g a
      14.020s  w2      finishes g a
      14.030s  broker  completes g a from w2

    1 message in 1 group, after 14.03s.

    Completed: 1
      g: a

    Set aside: 0

    """

  expect_report("--trace", input, stdout)
}

test "a run ends even if the nodes that it needs never come back" with scenarios {
  crash = each("at 0s crash broker", "at 0s crash b")
  stdout = """
    2 messages in 1 group, stuck for good with work still to do.

    Completed: 0

    Set aside: 0

    Unfinished: 2
      g: m n

    """

  expect_report("", "workers a b\ngroup g m! n\n{crash}", stdout)
}
