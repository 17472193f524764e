# Notes

## Open questions about the spec
- **What is "sooner", when one change slows or cancels several tasks?** We took rule 7 to be about a task's own lowering. Its next step is never due on an earlier tick, but fewer steps may come before that tick if other work was lowered or canceled with it.
- **May a trace look beyond what a change could reach, to avoid marking it all again?** We kept rule 6, so handing a large structure to an owner that's no nearer the customer costs a pass over it, although no priority changes. Doing that in every step is quadratic: building a list of 40,000 by adding at the front takes 43 s, and 9 ms if the old links are kept. The alternative is to look up the new owner's chain first. That would cure the common shapes, but not all, and an abandon could then visit other searches.
- **Should a collector that's dropped with unfinished tasks be an error?** Today it's silent, and their cleanups never run, which is easy to miss when a failure leaves a function early. The alternative is a `must finish` type with a `close` call, which every caller would have to make on every path.
- **Should a handle know its collector?** Today a handle from another collector silently reads, changes or abandons whatever is in the same slot. The alternative is a panic, for which the caller would give each collector a number, and handles would be larger.

## Rules that must always hold
1. Each task gets the highest priority that any chain of links from a waiting customer can deliver to it, and no more. A trace may keep the last one's marks, if its answers are those of a trace from scratch.
2. Work that somebody can still read is never canceled. A task that two searches share continues while either wants it.
3. Work that nobody can read is canceled and reclaimed before it gets another step. Being runnable doesn't keep it alive, and nor does a cycle.
4. A canceled task's cleanup runs exactly once, and a finished task's never runs.
5. Work that matters less never outruns work that matters more, and is never starved. Over any stretch of a run, however priorities change, a task gets at most three steps more than one that stays runnable and is never below it. That holds even if the first sleeps and wakes, or the two are tied.
6. Abandoning a search only traces what that search could reach, and never takes more than a few passes over it and the links that lead into it.
7. Lowering a task's priority never brings its next step sooner.

## Other rules
- A round is 255 ticks, and a task that stays at priority p is due on p of them, evenly spaced. Tasks that are due on the same tick run in the order that they were queued, so the same calls always give the same run.
- A new or woken task waits for the next tick that its priority earns, and doesn't jump the queue.
- A change of priority alters how fast a task earns its next step, and not what it has earned so far.
- A queued task that's raised may move earlier. One that's lowered keeps the step that it was due, and is slowed from then on. If it hadn't earned that step, it earns the next from nothing.
- A task that's due on the present tick, and is lowered before its turn, is treated as if it had had its turn first. So it keeps the step after that one too.
- A sleeping task that's lowered below the priority that it fell asleep with, even for a while, earns its next step from nothing when it wakes. One that's raised only earns faster once it wakes.
- Something that's linked again before the next collection is kept, even if nothing reached it for a while.
- If another search links to a customer's search, that search outlives the customer, like any object.
- A task that finishes in the same step that makes it unwanted counts as finished, and gets no cleanup.
- A task that a step spawns for a reclaimed owner is cleaned up before the next step.
- Cleanups run in no particular order, after their tasks have been reclaimed, and can't use the collector.
