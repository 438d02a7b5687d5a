# Reviews

## 2027-01-07, at 7f9fec5
I tried odd names, times, comments and line endings, wrong `restart` lines, unreadable input and a full disk, scripts of up to a million messages or 10,000 workers, and each gap that README.md and NOTES.md name. I also ran 98,000 random scripts, with mixed restart times, ties, faults, repairs and retries, through a separate checker of `--trace`. None panicked, got stuck, or broke rules 1 to 4, 6, 8 or 11. The four bugs below came from scripts written by hand. None loses a message or blames one wrongly.

### Bugs, worst first
**1. A mixed fleet with many fatal messages takes minutes to simulate.**

    { echo 'restart 2s'; echo 'restart 2m w2 w3'; seq 20000 | sed 's/.*/group g& m!/'; } | tmp/main

- Right: a few seconds at most. With just `restart 2s`, or just `restart 2m`, it takes 0.2s, and the mixed run has only about five times the events (1.5 million lines of `--trace`, against 280,000).
- Seen: 106s. The time grows with the square of the groups: 5s for 5,000 and 21s for 10,000, and I stopped 40,000 after 280s. The ticket's own fleet (`workers w1 w2 w3 w4`, `restart 5s`, `restart 2m w3 w4`) with `blame 3` takes 199s for 20,000. With `restart 1s` and `restart 1h w2 w3`, 5,000 groups take 120s.

**2. Standing retries that waited for the broker can be made in the wrong order.** With `--trace`:

    workers w1
    blame 1
    retries 10m
    group a x!
    group b y!
    at 1m retry a x
    at 9m crash broker for 5m

- Right: at 840s, `b y` is retried and lent before `a x`. NOTES.md says that they're made "in the order that they fell due". `b y` is due at 610.27s. The scripted retry canceled the first one for `a x`, and its next is due at 665.41s.
- Seen: `a x` is retried first and lent at 841.02s, and `b y` waits until 846.16s.

**3. After one late packet, an idle worker sleeps through waiting work, and a release is refused.** With `--seed 7`:

    workers w1
    blame 1
    group g a! b!
    at 15ms delay 1h from w1 for 10ms
    at 3024s release g a
    at 3039s release g b

- Right: b is lent by 3027s and both releases are accepted, as they are without the `delay` line. The fault delays one packet, and w1 is up, idle and in touch from 10.27s on. Rule 10 allows a lease. README.md allows "a lease, plus a hundredth of the faults' length" to get back in touch, and this fault lasts 10ms.
- Seen: b is lent at 3045.795s, after more than seven leases, and its release is refused. (src/waiting.tests counts a delay's whole hour as part of the fault's length, and so allows this. README.md and NOTES.md don't say so.)

**4. Giving each worker of a large fleet its own network fault takes a minute.**

    { echo "workers $(seq -s ' ' 10000)"
      seq 10000 | sed 's/.*/at 0s drop 10% & for 1d/'
      seq 10000 | sed "s/.*/group g& $(seq -s ' ' 100)/"; } | tmp/main

- Right: a few seconds. With the one line `at 0s drop 10% broker for 1d` in place of those faults, it takes 2s, and ends at the same simulated time.
- Seen: 62s and 80s, in two runs.

### For the owner to decide
These look deliberate, and most are documented, but each could hurt or mislead a user.
- **Two fatal messages can stop all the healthy work.** With `restart 1h`, `work 1s`, `group g x!`, `group h y!` and a healthy group of ten, all three workers are down by 5.06s, and six healthy messages wait an hour.
- **Two dead workers hold a healthy message for a whole restart time.** With `restart 1d`, `work 5s`, `group g a`, `at 1s crash w1` and `at 6s crash w2`, it waits a day while w3 is idle.
- **A fast worker crashes again and again on a message that it has already reported.** With `restart 1h w1 w2` and two fatal groups, w3 crashes 18 times in the hour, and 16 of those add no evidence.
- **With fewer than `blame` workers left, a fatal message is never set aside,** so the operator can't release it. The report says "stuck for good", but not why.
- **A worker is slow to come back after a long fault.** After `at 1h cut w1 for 1d`, a released group waited 338s more for it.
- **A comment with no space after its `#` becomes messages.** `group a x y #fatal soon` completes four, with no warning. Likewise, if lines end in a bare CR and the first is a `group`, the later lines are read as its messages.
- **A run that `--until` cuts short can read as finished.** With `group a x! y`, `at 1h release a x` and `--until 30m`, the report says "after 1800s", and nothing of the release that's still to come.
- **Long busy spells are slow to simulate, unlike quiet ones.** One message with `work 1y` takes 7s, and the limit is 1000y. Nine messages with `work 1m` and `at 0s drop 60% broker for 1y` take 43s.

## 2027-01-07, at a1788a8
The code is as it was at the review above, so I looked where that one didn't, and don't repeat its bugs. I ran 40,000 random scripts through a new checker of `--trace`, with quiet spells of up to days. It checked batch sizes, that the work gets done (rules 5 and 9), that standing retries are used up, and that the report agrees with the trace. On the half with no network fault or broker crash, it also checked rule 10, how long holds last and when a worker gets a message again. A fifth of the scripts were run again with their settings moved and every restart time named, with `--until`, and on the build from before the ticket if they named no worker in a `restart` line. By hand I tried the longest and shortest times together, names in other alphabets, a link, a pipe, a script that's cut short or given twice, the report as input, and 30 large scripts with outages, large `blame` and many faults. I found two bugs. Neither loses a message or blames one wrongly.

### Bugs, worst first
**1. With many fatal messages, one worker that's dead or down for long makes a run take minutes.** No mixed fleet is needed, unlike in bug 1 above.

    { echo 'blame 3'; echo 'at 0s crash w3'; seq 100000 | sed 's/.*/group g& m!/'; } | tmp/main

- Right: a few seconds. Without the `crash` line, as test/large.sh runs it, it takes 0.4s, and the crash makes only nine times the events (18.3 million lines of `--trace`, against 2 million).
- Seen: 167s and 178s, to report "stuck for good". 20,000 groups take 30s. A run that isn't stuck is slow too: with `crash w3 for 30d` it takes 42s, for 3.4 times the events. That one takes as long on the build from before the ticket.

**2. After a quiet spell, the only worker left gets a message again far later than four leases.** With `--trace`:

    restart 1d w2 w3
    group g x! y
    at 30s crash w2
    at 30s crash w3
    at 40s repair g x

- Right: x is lent to w1 at about 86422s. Its hold ends at 86410.03s, the network is healthy, and w1 is up and idle. w1 has crashed on x alone, and NOTES.md says "If no other worker takes it for four leases, it gets it again". That's 12s, and it does take 12s with `restart 1m w2 w3`.
- Seen: x is lent at 87275.037s, after 865s or 288 leases, and y waits behind it. It needs no fatal message or hold. With `workers w1 w2`, `work 1d`, `group g a`, `at 1s crash w1 for 1s` and `at 20h crash w2`, a waits 721s for w1. Rule 10 leaves such a worker out, but nothing lifts the four leases.

### For the owner to decide
- **A repaired message can wait almost as long again as it has been failing, and the operator can't hurry it.** This happens with fewer than `blame` workers left, since the wait keeps doubling. With `workers w1 w2`, `group g x! y`, `at 0s crash w2`, `at 30h repair g x` and `at 30h retry g x`, the retry is refused, and w1 stays idle for 25 more hours before it gets x.
- **The report doesn't say when a repaired message was blamed by bad luck.** With `workers w1`, `blame 1`, `work 1s`, `group g x!`, `at 0s repair g x` and `at 500ms crash w1 for 1s`, x was harmless before it was ever lent. The report says "failed alone on w1 (now repaired)", as if x had caused the crash, and not "the crashes were unrelated".
