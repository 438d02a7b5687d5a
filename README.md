# poison

Simulates a work queue that keeps each customer's messages in order, and isolates a message that keeps crashing its workers while the other customers carry on. You supply the messages, some secretly fatal, and a script of unrelated crashes and network faults.

    stet build -o tmp/poison
    tmp/poison examples/shop.txt

```text
14 messages in 3 groups, after 60.37s.

Completed: 10
  alice: a1 a2
  bob: b1 b2 b3 b4 b5 b6
  carol: c2 c3

Set aside: 1
  alice a3: failed alone on w3, w2

Waiting behind a set-aside message: 2
  alice, behind a3: a4 a5

Released by the operator: 1
  carol c1: failed alone on w1, w3
```

With no file, it reads standard input. `--trace` prints each event first, `--until 30s` stops at that simulated time, and `--seed N` changes which packets the random faults hit.

    echo 'group ann a b! c' | tmp/poison --trace

It exits with 0 after any run, with 2 for a wrong option or script, and with 3 if output was lost.

## The script
Lines may come in any order. A line that starts with `#` is a comment, and so is whatever follows a `#` that stands by itself. Times look like `250ms`, `3s` or `1h30m`.

| Line | Meaning |
|-|-|
| `group alice a1 a2! a3` | A customer's messages, in order. `!` marks a fatal one. Another line for alice adds more. |
| `at 2s crash w1 for 5s` | Crashes a worker or the `broker`. Without `for`, it never comes back. |
| `at 2s cut w1 for 5s` | Loses every packet to or from that node. |
| `at 2s drop 30% w1 for 5s` | Loses some of them. |
| `at 2s duplicate 30% w1 for 5s` | Delivers some of them twice. |
| `at 2s delay 800ms w1 for 5s` | Holds each for up to that long, which also reorders them. |
| `at 1m release alice a2` | The operator lets alice's group go on past a2, if it's set aside by then. |

For a network fault in one direction, write `from w1` or `to w1`. Naming the `broker` covers the whole network.

| Setting, with its default | Meaning |
|-|-|
| `workers w1 w2 w3` | The workers' names. |
| `batch 4` | The most messages in a batch. |
| `blame 2` | How many different workers a message has to crash alone. It can't be more than there are. |
| `lease 3s` | How long the broker waits for a silent worker. It has to be more than four times `latency`. |
| `work 100ms` | How long a worker takes over each message. |
| `restart 5s` | How long a worker is down after a fatal message. |
| `latency 10ms` | How long a packet takes. |

## How it works
The **broker** (src/broker.stet and src/group.stet) lends the front of a group to one worker at a time, and the groups take turns. If the worker goes silent or doesn't finish, it takes the batch back and lends half of it. A **worker** (src/worker.stet) keeps reporting to renew its lease, and stops if that runs out. It saves which batch it holds, so after a crash it can say what it had, though not which message was to blame. Only those reports count against a message.

src/simulation.stet runs the nodes over src/network.stet, and is the only one of these that knows which messages are fatal. NOTES.md has the rules, and the choices that the spec left open.

## What's proved, and what's only tested
Proved of the broker, for any reports in any order:
- It passes a group's messages in order, once each and with no gaps, and never takes one back. Each is either completed by the worker that has its lease, or released.
- Nothing but a release of that very message gets a group past a set-aside message.
- A message is set aside only after `blame` different workers have each reported a crash with it alone in the batch. Silence never counts, and nor does a crash in a larger batch.
- No two workers have a lease on the same group.
- It forgets no group: whenever it says that there's nothing left to do, each is finished or has a message set aside.

Proved of a worker: it reports a crash only for the batch that it was running when it went down, and it never starts the same loan twice.

Only tested, by examples and by an audit of random scenarios (src/audit.tests): that the work does get done once the faults are over, that fatal messages do get set aside, and that two workers never run the same group at once. Reading the script, the simulated network and clock, and the wording of the report are tested too, and not proved. test/large.sh runs a million messages through the built program.
