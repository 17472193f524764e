# Notes

## Open questions about the spec
- **May a trace keep the marks of the last one?** The spec says that it traces from the waiting customers, and that it must be cheap enough to repeat whenever a search is abandoned. We took the second as leave to mark again only what a change affected. The answers have to be those of a trace from scratch.
- **How much is work slowed?** The spec doesn't say. Tasks get steps in proportion to their priorities, so less important work is slowed and never stopped.
- **What is a priority?** The spec gives no range. It's a whole number from 1 to 255, and so is a cap. There's no priority 0 for a task that is kept but never run.

## Rules that must always hold
1. Each task gets the highest priority that any chain of links from a waiting customer can deliver to it, and no more.
2. Work that somebody can still read is never canceled. A task that two searches share continues while either wants it.
3. Work that nobody can read is canceled and reclaimed before it gets another step. Being runnable doesn't keep it alive, and nor does a cycle.
4. A canceled task's cleanup runs exactly once, and a finished task's never runs.
5. Work that matters less is slowed, but never starved.
6. Abandoning a search only traces what that search could reach, and never takes more than a few passes over it and the links that lead into it.

## Other rules
- A round is 255 ticks, and a task of priority p is due on p of them, evenly spaced. Tasks that are due on the same tick run in the order that they were queued, so the same calls always give the same run.
- A new or woken task waits for the next tick that its priority earns, and doesn't jump the queue.
- A queued task that's raised may move earlier. One that's lowered keeps the step that it was due, and is slowed from then on.
- Something that's linked again before the next collection is kept, even if nothing reached it for a while.
- If another search links to a customer's search, that search outlives the customer, like any object.
- A task that finishes in the same step that makes it unwanted counts as finished, and gets no cleanup.
- Cleanups run in no particular order, after their tasks have been reclaimed, and can't use the collector.
