# poison

Simulates a work queue that keeps each customer's messages in order, and isolates a message that keeps crashing its workers while the other customers carry on. You supply the messages, some secretly fatal, and a script of unrelated crashes and network faults.

    stet build -o tmp/poison
    tmp/poison examples/shop.txt

```text
14 messages in 3 groups, after 60.37s.

Completed: 10
  alice: a1 a2
  bob: b1 b2 b3 b4 b5 b6
  carol: c2 c3

Set aside: 1
  alice a3: failed alone on w3, w2

Waiting behind a set-aside message: 2
  alice, behind a3: a4 a5

Released by the operator: 1
  carol c1: failed alone on w1, w3
```

With no file, it reads standard input. `--trace` prints each event first, `--until 30s` stops at that simulated time, and `--seed N` changes which packets the random faults hit.

    echo 'group ann a b! c' | tmp/poison --trace

It exits with 0 after any run, with 2 for a wrong option or script, and with 3 if output was lost.

## The script
Lines may come in any order. A line that starts with `#` is a comment, and so is whatever follows a `#` that stands by itself. Times look like `250ms`, `3s` or `1h30m`.

| Line | Meaning |
|-|-|
| `group alice a1 a2! a3` | A customer's messages, in order. `!` marks a fatal one. Another line for alice adds more. |
| `at 2s crash w1 for 5s` | Crashes a worker or the `broker`. Without `for`, it never comes back. |
| `at 2s cut w1 for 5s` | Loses every packet to or from that node. |
| `at 2s drop 30% w1 for 5s` | Loses some of them. |
| `at 2s duplicate 30% w1 for 5s` | Delivers some of them twice. |
| `at 2s delay 800ms w1 for 5s` | Holds each for up to that long, which also reorders them. |
| `at 1m release alice a2` | The operator lets alice's group go on past a2, if it's set aside by then. |
| `at 5m repair alice a2` | The operator fixes a fatal message, which is harmless in every batch that starts from then on. The broker isn't told. |
| `at 6m retry alice a2` | The operator has a2 tried again, alone and with a clean record, if it's set aside by then. |

For a network fault in one direction, write `from w1` or `to w1`. Naming the `broker` covers the whole network.

| Setting, with its default | Meaning |
|-|-|
| `workers w1 w2 w3` | The workers' names. |
| `batch 4` | The most messages in a batch. |
| `blame 2` | How many different workers a message has to crash alone. It can't be more than there are. |
| `lease 3s` | How long the broker waits for a silent worker. It has to be more than four times `latency`. |
| `work 100ms` | How long a worker takes over each message. |
| `restart 5s` | How long a worker is down after a fatal message, unless it has its own time. The broker knows this. |
| `latency 10ms` | How long a packet takes. |

For a mixed fleet, `restart 2m w3 w4` gives those workers their own restart time, longer or shorter, and the rest keep the plain one. There can be any number of these lines, but a worker can be named only once. The broker knows these times too. A scripted crash still lasts for its own `for`.

The setting `retries 1m 10m 1h` gives the operator standing orders, and without it there are none. Every message is then retried unasked: 1m after it's set aside, 10m after it's set aside again, and so on until the list is used up. A scripted retry or release that comes first cancels the one that was due.

    printf 'retries 1m 10m\ngroup ann a b! c\nat 5m repair ann b\n' | tmp/poison

The report counts each message's retries, and says how it ended up. A set-aside or released message names only the workers since its last retry, and is marked `(now repaired)` if it has been.

Unrelated crashes can frame an innocent message, since no broker could tell it from a fatal one. It's set aside until the operator decides, and the report says that it isn't fatal.

## How it works
The **broker** (src/broker.stet and src/group.stet) lends the front of a group to one worker at a time, and the groups take turns in a **line** (src/line.stet). If the worker goes silent or doesn't finish, it takes the batch back and lends half of it. A **worker** (src/worker.stet) keeps reporting to renew its lease, and stops if that runs out. It saves which batch it holds, so after a crash it can say what it had, though not which message was to blame. Only those reports count against a message.

A worker whose batch was reclaimed is *missing with* those messages until the broker hears that it's up, or for its restart time plus one lease. While two workers are missing with a message, it's held back and the other groups go past it, as `--trace` shows. So one fatal message has at most two workers down at once. Several fatal messages, or fewer than three workers, can still leave none up.

Idle workers ask for work less and less often, so that quiet years are quick to simulate. If a group is left waiting, the broker's **pager** (src/pager.stet) sends them a call, and it's lent within one lease. That takes one idle worker that's up and has a healthy link, whatever old packets are still arriving. If it has crashed on that message alone since the last retry, the message first waits four leases for another worker, and twice as long each time after that. It's then lent within that wait plus two leases. Faults hit calls like any other packet, and both sides slow down while they get no answer. So after a long network fault or broker crash, a worker can take about a hundredth of that time to get back in touch: a quarter of an hour after a day.

src/simulation.stet runs the nodes over src/network.stet, and is the only one of these that knows which messages are fatal or repaired. The operator is in src/operator.stet. src/cluster.stet is only there for the proofs. NOTES.md has the rules, and the choices that the spec left open.

## What's proved, and what's only tested
**Proved of the broker,** for any reports in any order:
- It loses no message. A group moves on one message after another, with no gaps, and never goes back. Each message that it moves past was either completed by the worker that had its lease, or released.
- A set-aside message stays set aside until that very message is released or retried. A retry doesn't move the group on. It wipes the message's record of crashes, but missing workers stay missing.
- A message is set aside only after `blame` different workers have each reported a crash with it alone, in a batch lent since its last retry. Silence never counts, and nor does a crash in a larger batch.
- Such a crash counts however late it's reported, unless the message is already completed, released or set aside.
- A batch is completed if its worker's report of finishing arrives while that worker still has the lease.
- No two workers have a lease on the same group. A lease lasts until its deadline, unless its worker says that the loan has ended. Asking for work doesn't renew it.
- Whenever it says that there's nothing left to do, every group is finished or has a message set aside.
- A worker is missing from when its batch is reclaimed, and a message that two are missing with is lent to nobody.
- A worker stops being missing only if the broker gets a report that it sent at or after the reclaim, or its restart time plus one lease is up, or the group gets past that batch. A broker crash doesn't cut that short.
- Once either missing worker's time is up, the broker stops holding the message back at its next check.
- A worker gets no new loan until it says that it has heard of its last. After that, it gets work whenever its request arrives in less than a lease, if any group is waiting that it could take. That's one whose next message isn't held back, and has no crash of that worker on its record. An older request gets no new loan.
- No group has two places in line.

**Proved of a worker,** for any replies in any order:
- It starts only a batch that the broker granted, takes no more time on its lease than was granted, and never starts the same loan twice.
- Each outcome that it reports is for the batch that it was running. It says `finished` only after it's told that the work is done, and `crashed` only if it went down during that batch.
- If it's idle when a call arrives, its next request for work is due at once. If it's idle when a new loan arrives, its next report is due at once, even if that lease has run out on the way.

**Proved of the broker and the workers together** (src/cluster.stet), however packets are lost, repeated, delayed or reordered, and whenever nodes restart:
- Two workers never have permission to work on the same group at once. A permission is always for the front of a group that has nothing set aside.
- Each completed message was in a batch that a worker really finished. It's completed only once, but workers may have handled it more than once before that.
- Each worker that's counted against a message really crashed while it was running that message alone, in a batch lent since its last retry. The message needn't be the cause, so unrelated crashes can get an innocent one set aside.
- One fatal message never has three workers down at once, however often it's retried. A worker counts as down for that message only until its restart time is up. Other messages and scripted crashes can take more down.

**Proved of the simulator:** when a fatal message crashes a worker, it's marked as down for exactly its own restart time, or the plain one if it has none. Another crash can lengthen that, but never shortens it. Reading those times from the script, and restarting the worker when it's due, are only tested.

**Where the proofs stop.**
- The proofs of the broker and the workers together assume that the nodes' clocks agree, that no packet is forged or altered, and that a crash loses nothing that a node has saved.
- They cover the real broker and workers, but not the simulator that the command runs them in. So it's only tested that the simulator stops a worker when its permission runs out, and tells it that a batch is done only when it is.
- No proof says that the work ever gets done, that a fatal message is ever set aside, or how long anything takes.
- None covers which workers the pager calls, when a message goes back to a worker that crashed on it, reading the script, repairs, standing orders, the simulated network or the printed report.

**Only tested,** by examples and on random scenarios, with any latency, with mixed restart times and with nodes that never come back:
- The rules hold in the simulator's runs. Once the faults are over, the work gets done and fatal messages are set aside, unless they're repaired in time. With fewer than `blame` workers left, each group still gets as far as its first fatal message (src/audit.tests).
- A worker that a fatal message crashes is back after exactly its restart time, and a scripted crash lasts for exactly its `for`. If they overlap, it's back when the last one ends (src/audit.tests).
- A repair spares just the batches that start at or after it. A retried message is lent alone, and a full batch follows once it's completed (src/audit.tests).
- Scripted releases and retries happen in order, each standing retry is made at just the right time unless it's canceled, those that waited for the broker go in the order that they fell due, and a run waits for them all and no longer (src/operator_audit.tests).
- The report lists each message once, in the right section, with the right totals and only workers that it really crashed alone since its last retry. It counts every retry and refusal too. That holds for a run that's stopped early too (src/audit.tests and src/main.tests).
- While a healthy group waits, no other goes ahead of it twice, and once the faults are over it waits no longer than those turns take, plus a lease. A turn can include the fleet's longest restart time, and a group that's held back isn't counted as waiting (src/isolation.tests).
- One fatal message has at most two workers down in the simulator's runs too. A message is only held back for two workers that it was reclaimed from, and only until one is heard from or its time is up (src/outages.tests).
- After quiet spells of up to 900 years, no group waits more than a lease while a worker that could take it is up, idle and in touch. Nor is one held back longer than that for a worker that's up and in touch. A worker that has crashed on the next message alone gets it within its current wait plus two leases, and never before that wait is over. After a fault, getting back in touch may take a lease, plus a hundredth of the faults' length. Packets that arrive up to a year late add nothing to that (src/waiting.tests).
- Once the faults are over, a fatal message costs at most one crash for each halving of `batch`, and then one for each worker, apart from repeats whose waits double. That can be more than `blame` workers, though only two at a time, and an operator's retry starts the count again (src/isolation.tests).
- While some workers' links stay bad, `blame` healthy workers get everything done. A worker that's cut off, in either direction, is lent at most one more batch (src/isolation.tests).
- The line gives out turns just as a plain search from its front would (src/line.tests). With three or four workers and thousands of fatal groups, a run's time keeps in step with its events (test/scaling.sh).
- A drawn scenario reads back from its script (src/script.tests), and test/large.sh runs a million messages through the built program.

**Checked at run time:** indexes and arithmetic that the compiler couldn't prove safe, and each `require`, such as that only a waiting group is lent. A failed check would stop the program. Nothing proves that none can fail.
