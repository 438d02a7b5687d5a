// Network faults, and nodes that crash for no reason.
import server/scenarios
import ../main { expect_report }

test "a run ends even if the nodes that it needs never come back" with scenarios {
  crash = each("at 0s crash broker", "at 0s crash b")
  stdout = """
    2 messages in 1 group, stuck for good with work still to do.

    Completed: 0

    Set aside: 0

    Unfinished: 2
      g: m n

    """

  expect_report("", "workers a b\ngroup g m! n\n{crash}", stdout)
}
