// How soon an idle worker gets work, after a quiet spell, a late packet or a wait.
import server/scenarios
import ../main { expect_report }

test "a group that's released after a quiet day is tried at once" with scenarios {
  input = "workers w1\nblame 1\ngroup g a! b!\nat 1d release g a\nat 1d30s release g b\n"
  stdout = """
    2 messages in 1 group, after 86430s.

    Completed: 0

    Set aside: 0

    Released by the operator: 2
      g a: failed alone on w1
      g b: failed alone on w1

    """

  expect_report("", input, stdout)
}

test "a group that's released after 900 quiet years is completed at once" with scenarios {
  input = "workers w1\nblame 1\ngroup g a! b c\nat 900y release g a\nat 900y5s release g b\n"
  stdout = """
    3 messages in 1 group, after 28382400005s.

    Completed: 2
      g: b c

    Set aside: 0

    Released by the operator: 1
      g a: failed alone on w1

    Releases that were refused: 1
      g b at 28382400005s: it wasn't set aside

    """

  expect_report("", input, stdout)
}

test "a batch that's reclaimed after an hour goes to an idle worker at once" with scenarios {
  input = "work 2h\ngroup g a\nat 1h crash w1\nat 3h10s release g a\n"
  stdout = """
    1 message in 1 group, after 10810s.

    Completed: 1
      g: a

    Set aside: 0

    Releases that were refused: 1
      g a at 10810s: it wasn't set aside

    """

  expect_report("", input, stdout)
}

test "a late packet from a worker that was at work doesn't leave it asleep" with scenarios {
  input = """
    workers w1
    blame 1
    group g a! b!
    at 15ms delay 1h from w1 for 10ms
    at 3024s release g a
    at 3039s release g b

    """

  stdout = """
    2 messages in 1 group, after 3039s.

    Completed: 0

    Set aside: 0

    Released by the operator: 2
      g a: failed alone on w1
      g b: failed alone on w1

    """

  expect_report("--seed 7", input, stdout)
}

test "a late copy of a worker's report of a crash doesn't leave it asleep" with scenarios {
  input = """
    workers w1
    blame 1
    batch 1
    group g a! b c
    at 5115ms delay 1d from w1 for 10ms
    at 60300s release g a
    at 60305s release g b

    """

  stdout = """
    3 messages in 1 group, after 60305s.

    Completed: 2
      g: b c

    Set aside: 0

    Released by the operator: 1
      g a: failed alone on w1

    Releases that were refused: 1
      g b at 60305s: it wasn't set aside

    """

  expect_report("--seed 1", input, stdout)
}

test "after a quiet day, the only worker left gets a message again after four leases"
    with scenarios {
  input = """
    restart 1d w2 w3
    group g x! y
    at 30s crash w2
    at 30s crash w3
    at 40s repair g x
    at 86430s release g x

    """

  stdout = """
    2 messages in 1 group, after 86430s.

    Completed: 2
      g: x y

    Set aside: 0

    Releases that were refused: 1
      g x at 86430s: it wasn't set aside

    """

  expect_report("", input, stdout)
}

test "after a quiet day, the only worker left gets no message again before four leases"
    with scenarios {
  input = """
    restart 1d w2 w3
    group g x! y
    at 30s crash w2
    at 30s crash w3
    at 40s repair g x

    """

  stdout = """
    2 messages in 1 group, stopped at 86421s with work still to do.

    Completed: 0

    Set aside: 0

    Unfinished: 2
      g: x y

    """

  expect_report("--until 86421s", input, stdout)
}

test "the only worker left gets a healthy message again, after sleeping through a long batch"
    with scenarios {
  input = """
    workers w1 w2
    work 1d
    group g a
    at 1s crash w1 for 1s
    at 20h crash w2
    at 158425s release g a

    """

  stdout = """
    1 message in 1 group, after 158425s.

    Completed: 1
      g: a

    Set aside: 0

    Releases that were refused: 1
      g a at 158425s: it wasn't set aside

    """

  expect_report("", input, stdout)
}

test "waits that have doubled for days still end on time" with scenarios {
  input = """
    workers w1 w2
    group g x! y
    at 0s crash w2
    at 30h repair g x
    at 196800s release g x

    """

  stdout = """
    2 messages in 1 group, after 196800s.

    Completed: 2
      g: x y

    Set aside: 0

    Releases that were refused: 1
      g x at 196800s: it wasn't set aside

    """

  expect_report("", input, stdout)
}
