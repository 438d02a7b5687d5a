# Notes

## Open questions
- **Is silence a failure?** The spec doesn't say. Here it isn't, since a silent worker may never have received its batch. Silence makes the broker reclaim and split a batch, but only a worker's own report of a crash counts toward setting a message aside. So a worker that never comes back never counts.
- **What if unrelated crashes keep hitting one innocent message?** If it's alone on the required number of different workers when they crash, no broker could tell it from a fatal one, and it's set aside. It's kept until an operator decides, and the report says that it isn't fatal.
- **What does a release do?** Here it lets the group go on past the message, which is recorded as released and never as completed. It doesn't put the message back for another try.

## Rules that must always hold
1. A group's messages are completed in order, and none is completed twice.
2. Nothing passes a set-aside message until an operator releases that message.
3. A message is set aside only after it has crashed the required number of different workers while it was alone in its batch. Network faults alone never set one aside.
4. No message is discarded: each is completed, set aside, released by an operator or still waiting.
5. A bad message holds up only its own group. Once the faults are over, all other work gets done.
6. Two workers never work on the same group at once, even if one is cut off from the broker.
