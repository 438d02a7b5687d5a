# Notes

## Open questions
None.

## Rules that must always hold
1. A group's messages are completed in order, and none is completed twice.
2. Nothing passes a set-aside message until an operator releases it, or retries it and it's completed. A released message is never recorded as completed, and a retry itself passes nothing.
3. A message is set aside only after the required number of different workers have each reported a crash with it alone, in a batch lent since its last retry. Silence never counts, since a silent worker may never have received its batch. So network faults alone set nothing aside, and a worker that never comes back never counts.
4. No message is discarded: each is completed, set aside, released by an operator or still waiting.
5. With three or more otherwise healthy workers, one bad message holds up only its own group. Once the faults are over, all other work gets done.
6. Two workers never work on the same group at once, even if one is cut off from the broker.
7. A worker that's cut off, even in one direction, doesn't keep a group from the healthy workers.
8. One fatal message never has more than two workers down at once, whatever the network does, however often it's retried and however their restart times differ.
9. Once the faults are over, no message is held back for good by workers that never return.
10. A group that's free to lend never waits more than a lease while a worker is up and idle, and has a healthy link to the broker that's had time to recover from any fault. That holds however long the run has been quiet, and whatever old packets arrive. If that worker is a witness against the next message, the limit is that message's current wait plus two leases.
11. A worker that a fatal message crashes is down for exactly its restart time, unless a scripted crash keeps it down longer.
12. Standing retries are made in the order that they fall due, whatever was canceled before, and ties go in the order that their messages were set aside. They're never refused: those that fall due while the broker is down are made when it's back, after anything that's scripted for that moment.
13. With the same few workers, a run takes time about in step with its events, however many groups have a fatal message.

## Other rules that a user would notice
**Batches and leases**
- A batch holds messages of one group, and is all or nothing. It's completed when the broker accepts the worker's report. Work that's reported after its lease was reclaimed doesn't count, and is done again.
- Batches stay small until every message of the last failed batch is completed, or one is released. Full batches also follow once a retried message is completed.
- Waiting groups take turns, a batch at a time, and each has one place in line. After a release or a retry, a group goes to the back, unless it was set aside while it waited and its turn still hasn't come. Then it keeps its place.
- Only a "still working" report renews a lease. It doesn't name its batch, so a very late one renews whichever lease its worker has by then. That can put off reclaiming a crashed worker's batch by up to a lease for each such report.
- A request for work that's a lease old when it arrives gets no loan. A worker whose new lease has run out on the way asks again at once.
- A worker that missed a loan is told that it was withdrawn, and gets no other until it answers.
- A broker that crashes loses only its leases' deadlines, and gives each a new term when it restarts.

**Blame**
- A worker is a *witness* against a message once the broker has counted its crash under rule 3. A crash is reported only when the worker is back, and counts however late that is.
- Meanwhile the message goes to others unless it's held back, so a fatal one may crash more than `blame` workers. If it's on loan when the last report arrives, it's set aside only once that loan has failed too.
- A witness passes its message over. If no other worker takes it for four leases from when it's first passed over, the witness gets it again. That *wait* doubles each time, until a worker that isn't a witness takes the group.

**Holds**
- A worker is *missing with* each message of a batch from when the broker reclaims that batch. That ends when any report arrives that the worker sent at or after the reclaim, or that worker's restart time plus one lease after the reclaim.
- While two workers are missing with a message, it's *held back* and lent to nobody, whatever `blame` is. That ends as soon as either stops being missing, and its group then goes to the back of the line. A worker that the broker can't hear looks just like one that's down, so two of those delay a healthy message too.
- A broker that crashes remembers who's missing and since when, so a hold lasts longer only if the broker is down when it would have ended.

**The operator**
- A scripted release or retry of a message that isn't set aside, or while the broker is down, is refused and reported. It isn't kept for later. Those at the same time happen in the script's order, after any crash or restart and before any packet arrives.
- After a retry, the workers that crashed on the message may take it at once. Those that are missing with it stay missing, so it may still be held back.
- A scripted release or retry goes before a standing retry at the same time, and cancels it only if it's accepted. A canceled retry doesn't use up its place in the message's list.
- No network fault affects the operator, and a repair is made even while the broker is down.

**Idle workers**
- A worker reports three times in a lease. After a long time with no answer, it waits a hundredth of that time between reports. A request gets no answer when there's no work.
- If a group is left waiting for a third of a lease, the broker calls an idle worker, which then asks at once. At half a lease it calls them all. It also calls them all if a passed-over group is still in line a third of a lease after its wait has ended. While a message is held back, it calls any worker that may have missed a loan. Calls aren't shown by `--trace`.
- Faults hit calls like any other packet. The broker repeats an unanswered call three times in a lease, and slows down as a worker does. So after a network fault or a broker crash, a link can take a lease plus a hundredth of that time to recover: a quarter of an hour after a day.

**Scripts and runs**
- A network fault affects the packets that are sent while it lasts, and not those already on their way. All clocks agree.
- A run ends when every group is finished or has a message set aside, and no release, repair or retry is still to come. A canceled retry isn't waited for.
- A run that hasn't ended after 10,000 simulated years is reported as stuck for good. That includes one whose standing retry is due after then, or waits for a broker that never comes back, and its message stays set aside.
- A time in a script is at most 1,000 years, and is rounded down to a microsecond. `--trace` shows whole milliseconds.
- A message's name has to be unique in its group, and no name can hold a `!`.
