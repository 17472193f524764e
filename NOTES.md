# Notes

## Open questions about the spec
- **Is it enough to read a task's priority as each tick begins?** Its share then follows its average priority, unless the changes keep time with the ticks. Beside ten busy tasks at 255, every tick has ten or eleven steps. A task that's at 255 for one step in eleven, and otherwise at 1, can then get 255's share, and one that's at 255 for every other step can get 1's. Rule 5 holds either way. The alternative is to weigh every step of a tick, but a task would then be paid late for part of it, and rule 5 would have to allow four steps.
- **May a cheaper trace change the order in which tasks wake for one result?** That order depends on which link each earlier trace chose, and a trace that stops at a table doesn't choose again beyond it. So the two can't both be had in full. We kept the order unless that's costly, and rule 16 gives the exception. The alternative is to trace the table at each abandon.

## Rules that must always hold
1. Each task gets the highest priority that any chain of links from a waiting customer can deliver to it, and no more. A trace may keep the last one's marks, if its answers are those of a trace from scratch.
2. Work that somebody can still read is never canceled. A task that two searches share continues while either wants it.
3. Work that nobody can read is canceled and reclaimed before it gets another step. Being runnable doesn't keep it alive, and nor does a cycle.
4. A canceled task's cleanup runs exactly once, and a finished task's never runs.
5. Work that matters less never outruns work that matters more, and is never starved. Over any stretch of a run, however priorities change, a task gets at most three steps more than one that stays runnable and is never below it while a step is being run. Their priorities between steps don't excuse more. That holds even if the first sleeps and wakes, or the two are tied, so waking never wins a task more than its share.
6. Abandoning a search only traces what that search could reach, and never takes more than a few passes over it and the links that lead into it. So a trace never looks further to save work, and handing a large structure to an owner that's no nearer the customer can cost a pass over it.
7. Lowering a task's priority never brings its next step sooner, which means on an earlier tick. Fewer steps may come before that tick if other work was lowered or canceled with it.
8. Nothing times out or wakes for a time before the clock reaches it, and nothing still waits for a time that the clock has reached.
9. One long move of the clock does just what several short ones would, with nothing between them.
10. Waiting for a time never keeps a task alive, and never wins it extra steps.
11. A move of the clock costs about as much as what falls due, and waiting for all costs in proportion to the list. Times that were changed or are no longer needed don't pile up in memory.
12. A program that uses no times and doesn't wait for all pays almost nothing for them, and they don't change the order of its steps.
13. A task that sleeps until it's woken gets no step until `wake` is called for it, and isn't left asleep once it has been.
14. A program that never calls `wake` gets the same steps in the same order as if there were no such call, with about the same speed and memory.
15. A task that has had only one step goes next when it's woken, in the order of the wakes, whatever its priority has been.
16. A run in which no priority changes keeps its exact order of steps from one version to the next. The exception is a run in which 64 or more links' worth of work changes owners at once, after which tasks that wait for one result may wake in another order.

## Other rules
- A round is 255 ticks, and a task that stays at priority p is due on p of them, evenly spaced. Tasks that are due on the same tick run in the order that they were queued, so the same calls always give the same run.
- A new task, or one that a link or the clock wakes, waits for the next tick that its priority earns, and doesn't jump the queue.
- A sleeping task saves up to two steps, at the lowest priority that it has had since its last. `wake` spends one, and the task is due at once. If it has less, it's due on the tick when it will have one. Either way it goes first on its tick, after those that `wake` woke earlier and are due too. So one that has to wait holds up no other.
- A task falls asleep with a step saved if it has only had one, since it began or since `wake` found it with two, whatever its priority has been. If it has had more, it has one from the next tick on. But if it was lowered after the first of them, or `wake` found it with less than two, it only has what it has earned toward its next step, until a longer sleep makes that up.
- Whenever `run` or `wake` finds that no task is runnable, every sleeper has two steps saved.
- A change of priority alters how fast a task earns its next step, and not what it has earned so far.
- A queued task that's raised may move earlier, and one that's lowered may move later. It then goes last on its new tick.
- A task that's due on the present tick keeps that step if it's lowered before its turn, and earns the next at its new priority.
- A sleeping task that's lowered below the priority that it fell asleep with, even for a while, earns its next step from nothing when a link or the clock wakes it. One that's raised only earns faster once it wakes.
- Something that's linked again before the next collection is kept, even if nothing reached it for a while.
- If another search links to a customer's search, that search outlives the customer, like any object.
- A task that finishes in the same step that makes it unwanted counts as finished, and gets no cleanup.
- A task that a step spawns for a reclaimed owner is cleaned up before the next step.
- Cleanups run in no particular order, after their tasks have been reclaimed, and can't use the collector.
- A move to the clock's present time is accepted, and does nothing. A time below 0 has always come.
- Setting a deadline to the time that it already has still puts it last among its ties. A wait's time is set when its step ends, so it comes after the deadlines that the step set.
- A customer who times out in the call that sets their deadline isn't listed by any move.
- A move doesn't collect. Until the next collection, the times of work that nobody wants any more are still pending, and still fall due.
- A link that a finished task keeps also keeps its deadline.
