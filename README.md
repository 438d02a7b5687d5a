# poison

This command simulates a work queue in which one bad message can crash every worker that picks it up. Use it to see how such a queue keeps each customer's messages in order, finds the bad one and sets it aside, while the other customers carry on.

Each customer's messages are a *group*. A *broker* lends them to *workers*, a *batch* at a time. A message that's set aside holds up the rest of its group until an *operator* releases it, which skips it, or retries it. You write a script with the messages, some secretly fatal, and any unrelated crashes and network faults. The command reports what became of every message.

## Running it
This script is in examples/shop.txt:

```text
# Three customers' orders. A ! marks a message that crashes whoever handles it.
workers w1 w2 w3
batch 4
blame 2

group alice a1 a2 a3! a4 a5
group bob   b1 b2 b3 b4 b5 b6
group carol c1! c2 c3

at 200ms cut w2 for 4s
at 10s   crash broker for 2s
at 15s   drop 30% broker for 10s
at 1m    release carol c1
```

From the project's top folder, build the command and give it the script:

    stet build -o tmp/poison
    tmp/poison examples/shop.txt

It prints this report. Both fatal messages were found, and the operator released carol's, but alice's still holds up the two behind it.

```text
14 messages in 3 groups, after 60.37s.

Completed: 10
  alice: a1 a2
  bob: b1 b2 b3 b4 b5 b6
  carol: c2 c3

Set aside: 1
  alice a3: failed alone on w3, w2

Waiting behind a set-aside message: 2
  alice, behind a3: a4 a5

Released by the operator: 1
  carol c1: failed alone on w1, w3
```

With no file, it reads standard input. `--trace` prints each event before the report, `--until 30s` stops at that simulated time, and `--seed N` changes which packets the random faults hit.

    echo 'group ann a b! c' | tmp/poison --trace

It exits with 0 after any run, with 2 for a wrong option or script, and with 3 if output was lost.

## The script
Lines may come in any order. A line that starts with `#` is a comment, and so is whatever follows a `#` that stands by itself. Times look like `250ms`, `3s` or `1h30m`.

| Line | Meaning |
|-|-|
| `group alice a1 a2! a3` | A customer's messages, in order. `!` marks a fatal one. Another line for alice adds more. |
| `at 2s crash w1 for 5s` | Crashes a worker or the `broker`. Without `for`, it never comes back. |
| `at 2s cut w1 for 5s` | Loses every packet to or from that node. |
| `at 2s drop 30% w1 for 5s` | Loses some of them. |
| `at 2s duplicate 30% w1 for 5s` | Delivers some of them twice. |
| `at 2s delay 800ms w1 for 5s` | Holds each for up to that long, which also reorders them. |
| `at 1m release alice a2` | The operator lets alice's group go on past a2, if it's set aside by then. |
| `at 5m repair alice a2` | The operator fixes a fatal message, which is harmless in every batch that starts from then on. The broker isn't told. |
| `at 6m retry alice a2` | The operator has a2 tried again, alone and with a clean record, if it's set aside by then. |

The nodes are the broker and the workers. For a network fault in one direction, write `from w1` or `to w1`. Naming the `broker` covers the whole network.

| Setting, with its default | Meaning |
|-|-|
| `workers w1 w2 w3` | The workers' names. |
| `batch 4` | The most messages in a batch. |
| `blame 2` | How many different workers a message has to crash alone. It can't be more than there are. |
| `lease 3s` | How long the broker waits for a silent worker. It has to be more than four times `latency`. |
| `work 100ms` | How long a worker takes over each message. |
| `restart 5s` | How long a worker is down after a fatal message, unless it has its own time. The broker knows this. |
| `latency 10ms` | How long a packet takes. |

For a mixed fleet, `restart 2m w3 w4` gives those workers their own restart time, longer or shorter, and the rest keep the plain one. There can be any number of these lines, but a worker can be named only once. The broker knows these times too. A scripted crash still lasts for its own `for`.

The setting `retries 1m 10m 1h` gives the operator standing orders, and without it there are none. Every message is then retried unasked: 1m after it's set aside, 10m after it's set aside again, and so on until the list is used up. A scripted retry or release that comes first cancels the one that was due.

    printf 'retries 1m 10m\ngroup ann a b! c\nat 5m repair ann b\n' | tmp/poison

The report counts each message's retries, and says how it ended up. A set-aside or released message names only the workers since its last retry, and is marked `(now repaired)` if it has been.

Unrelated crashes can frame an innocent message, since no broker could tell it from a fatal one. It's set aside until the operator decides, and the report says that it isn't fatal.

## How it works
The broker (src/broker.stet and src/group.stet) lends the front of a group to one worker at a time, and the groups take turns in a line (src/line.stet). A worker (src/worker.stet) may work on its batch only for a limited time, its *lease*, which it renews by reporting to the broker. If it goes silent or doesn't finish, the broker takes the batch back and lends half of it, until a fatal message is alone. So workers may handle a message more than once before it's completed.

A worker saves which batch it holds, so after a crash it can say what it had, though not which message was to blame. Only those reports count against a message. Until they come, a message that two workers went silent with is *held back*, and the other groups go past it. So one fatal message has at most two workers down at once. Several fatal messages, or fewer than three workers, can still leave none up.

Idle workers ask for work less and less often, so that quiet years are quick to simulate. If a group is left waiting, the broker calls them (src/pager.stet).

src/simulation.stet runs the nodes and the operator (src/operator.stet) over a simulated network (src/network.stet). The nodes never know which messages are fatal. NOTES.md has the exact rules.

## What's proved, and what's only tested
`stet prove` checks the proofs, and `stet test --scripts` runs the tests.

**These rules are proved** of the broker and the workers, however packets are lost, repeated or delayed, and whenever nodes restart. src/cluster.stet exists only to prove those that involve several nodes.
- No message is lost. A group goes past its messages in order and once each, and only if a worker really finished them or the operator released them.
- A set-aside message stops its group until that very message is released or retried.
- A message is set aside only after `blame` different workers really crashed while running it alone, in batches lent since its last retry. It needn't have been the cause.
- Two workers never have permission to work on the same group at once.
- One fatal message never has three workers down at once, counting each as down only for its restart time.
- A batch is completed if the broker hears that it's finished while its worker still has the lease.
- A worker that asks for work gets some, if a group is free to lend and the worker hasn't crashed on its next message. The worker has to have acknowledged its previous batch, and a request that's a lease old gets no new batch.

**The proofs stop here.**
- They assume that the nodes' clocks agree, that no packet is forged or altered, and that a crash loses nothing that a node has saved.
- They don't say that the work ever gets done, that a fatal message is ever set aside, or how long anything takes. Nor do they cover which idle workers are called, or when a message goes back to a worker that crashed on it.
- They don't cover reading the script, the operator's repairs and standing orders, the network or the printed report. Of the simulator, they only show that a fatal message marks its worker as down for exactly its restart time, and that another crash never shortens that. So it's only tested that the simulator stops a worker whose lease has run out, tells it that a batch is done only when it is, and restarts it on time.
- Indexes, arithmetic and each `require` that the compiler couldn't prove safe are checked as the program runs. A failed check would stop it, and nothing proves that none can fail.

**These are only tested,** by the examples in src/cases/ and on random scenarios. src/draws.tests draws those, and src/picture.tests follows each run from its events.
- The rules above hold in the simulator's runs, and the report agrees with what happened. Once the faults are over, the work gets done and unrepaired fatal messages are set aside, if `blame` workers are left (src/audit.tests).
- The operator acts on time and in order (src/operator_audit.tests).
- Groups take fair turns, and a worker with a bad link doesn't keep work from the others. Once the faults are over, a fatal message causes at most one crash for each halving of its batch and one for each worker, apart from the operator's retries and repeats whose waits double (src/isolation.tests).
- A message is held back only while the broker is waiting to hear from two workers (src/outages.tests).
- No group waits for an idle worker longer than NOTES.md allows, even after centuries of quiet (src/waiting.tests).
- A million messages run through the built command (test/large.sh), and with a few workers, a run's time keeps in step with its events (test/scaling.sh).
