# Notes

## Open questions
None. The owner has settled these four:
- **Silence never counts against a message,** since a silent worker may never have received its batch. Silence makes the broker reclaim, split or hold back a batch, but only a worker's own report of a crash counts toward setting a message aside. So a worker that never comes back never counts.
- **Unrelated crashes can frame an innocent message.** If it's alone on the required number of different workers when they crash, no broker could tell it from a fatal one, and it's set aside. It's kept until an operator decides, and the report says that it isn't fatal.
- **A release skips its message.** The group goes on past it, and it's recorded as released and never as completed. Only a retry puts a message back for another try.
- **A run whose standing retry can never be made is stuck for good,** with the message still set aside. That happens if the broker never comes back, or if the retry is due after the 10,000 years that a run may last.

## Rules that must always hold
1. A group's messages are completed in order, and none is completed twice.
2. Nothing passes a set-aside message until an operator releases that message, or retries it and it's completed. A retry itself passes nothing.
3. A message is set aside only after it has crashed the required number of different workers while it was alone in its batch. After a retry, only batches that were lent since that retry count. Network faults alone never set one aside.
4. No message is discarded: each is completed, set aside, released by an operator or still waiting.
5. With three or more otherwise healthy workers, one bad message holds up only its own group. Once the faults are over, all other work gets done.
6. Two workers never work on the same group at once, even if one is cut off from the broker.
7. A worker that's cut off, even in one direction, doesn't keep a group from the healthy workers.
8. One fatal message never has more than two workers down at once, whatever the network does, however often it's retried and however their restart times differ.
9. Once the faults are over, no message is held back for good by workers that never return.
10. On a healthy network, a group that's free to lend never waits more than a lease while a worker is idle and in touch, however long the run has been quiet and whatever old packets arrive. If that worker has crashed on the next message alone, in a batch lent since that message's last retry, the limit is that message's current wait plus two leases.
11. A worker that a fatal message crashes is down for exactly its restart time, unless a scripted crash keeps it down longer. That's the time on the `restart` line that names it, or else the plain `restart`.
12. Standing retries that fell due while the broker was down are made in the order that they fell due, whatever was canceled before.
13. With the same few workers, a run takes time about in step with its events, however many groups have a fatal message.

## Other rules that a user would notice
- A batch holds messages of one group, and is all or nothing. A message is completed when the broker accepts the worker's report, so a worker may handle it more than once before that.
- Work that's reported after its lease was reclaimed doesn't count, and is done again. A crash counts however late it's reported, unless its batch was lent before the message's last retry.
- A crash is reported only when the worker is back. Meanwhile the message goes to others unless it's held back, so a fatal one may crash more than `blame` workers. If it's on loan when the last report arrives, it's set aside only once that loan has failed too.
- A worker is *missing with* each message of a batch from when the broker reclaims that batch. That ends when any report arrives that the worker sent at or after the reclaim, or that worker's restart time plus one lease after the reclaim. Being missing is no evidence, and sets nothing aside.
- While two workers are missing with a message, it's held back and lent to nobody, whatever `blame` is. That ends as soon as either stops being missing, even the one that went missing later, and its group then goes to the back of the line. A worker that the broker can't hear looks just like one that's down, so two of those delay a healthy message too, but only for that long.
- Waiting groups take turns, a batch at a time, and each has one place in line. After a release or a retry, a group goes to the back, unless it was set aside while it waited and its turn still hasn't come. Then it keeps its place.
- Batches stay small until every message of the last failed batch is completed, or one is released. A retried message is lent alone, and full batches follow once it's completed.
- A worker passes over a message that it has crashed on alone. If no other worker takes it for four leases from when it's first passed over, it gets it again, and that wait doubles each time.
- A scripted release or retry of a message that isn't set aside, or while the broker is down, is refused and reported. It isn't kept for later. Those at the same time happen in the script's order, after any crash or restart and before any packet arrives. Network faults don't affect them.
- A retry wipes a message's record, so the workers that crashed on it may take it at once. Those that are missing with it stay missing, so it may still be held back.
- A repair makes a fatal message harmless in every batch that a worker starts at or after that time. The broker isn't told, so it lifts nothing, and no fault affects it.
- A standing retry's wait starts when its message is set aside. A scripted release or retry that's accepted first cancels it, and goes first if they're at the same time. Only one that's made uses up its place in the message's list.
- Standing retries that fall due while the broker is down are made when it's back, after anything that's scripted for that moment. Those due at the same time go in the order that their messages were set aside. They're never refused.
- Only a worker that's at work renews its lease. One that missed a loan is told that it was withdrawn, and gets no other until it answers.
- A request for work that's a lease old when it arrives gets no loan. A worker whose new lease has run out on the way asks again at once.
- A broker that crashes loses only its leases' deadlines, and gives each a new term when it restarts. It remembers who's missing and since when, so a hold lasts longer only if the broker is down when it would have ended.
- A worker reports three times in a lease. After a long time with no answer, it waits a hundredth of that time between reports. A request gets no answer when there's no work.
- If a group is left waiting for a third of a lease, the broker calls an idle worker, which then asks at once. At half a lease it calls them all. It also calls them all if a passed-over group is still in line a third of a lease after its wait has ended. While a message is held back, it calls any worker that may have missed a loan. It repeats an unanswered call three times in a lease, and slows down as a worker does. Calls aren't shown by `--trace`.
- A network fault affects the packets that are sent while it lasts, and not those already on their way. All clocks agree.
- A run ends when every group is finished or has a message set aside, and no release, repair or retry is still to come. A canceled retry isn't waited for. If it hasn't after 10,000 simulated years, it's reported as stuck for good.
- A time in a script is at most 1,000 years, and is rounded down to a microsecond. `--trace` shows whole milliseconds.
- A message's name has to be unique in its group, and no name can hold a `!`.
