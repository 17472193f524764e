# Notes

## Rules that must always hold
1. Each task gets the highest priority that any chain of links from a waiting customer can deliver to it, and no more.
2. Work that somebody can still read is never canceled. A task that two searches share continues while either wants it.
3. Work that nobody can read is canceled and reclaimed before it gets another step. Being runnable, waiting for a time or being part of a cycle doesn't keep it alive.
4. A canceled task's cleanup runs exactly once, and a finished task's never runs.
5. Work that matters less never outruns work that matters more, and is never starved. Over any stretch of a run, however priorities change, a task gets at most three steps more than one that stays runnable and is never below it while a step is being run. Their priorities between steps don't excuse more. That holds even if the two are tied, or the first sleeps and wakes, so neither waiting for a time nor being woken wins a task more than its share.
6. Abandoning a search only traces what that search could reach, and never takes more than a few passes over it and the links that lead into it. So a trace never looks further to save work, and handing a large structure to an owner that's no nearer the customer can cost a pass over it.
7. Lowering a task's priority never brings its next step sooner, which means on an earlier tick. Fewer steps may come before that tick if other work was lowered or canceled with it.
8. Nothing times out or wakes for a time before the clock reaches it, and nothing still waits for a time that the clock has reached.
9. One long move of the clock does just what several short ones would, with nothing between them.
10. A move of the clock costs about as much as what falls due, and waiting for all costs in proportion to the list. Times that were changed or are no longer needed don't pile up in memory.
11. Times, waiting for all and `wake` cost almost no time or memory in a program that doesn't use them, and don't change the order of its steps.
12. A task that sleeps until it's woken gets no step until `wake` is called for it, and isn't left asleep once it has been.
13. A task that has had only one step goes next when it's woken, in the order of the wakes, whatever its priority has been.
14. A run in which no priority changes keeps its exact order of steps from one version to the next. The exception is a run in which 64 or more links' worth of work changes owners at once, after which tasks that wait for one result may wake in another order.

## Other rules
README.md says what a tick is, and when a task is due.

### The order of steps
- The ticks on which a task is due are evenly spaced while its priority stays the same. Tasks that are due on the same tick run in the order that they were queued.
- A new task, or one that a link or the clock wakes, waits for the next tick on which its priority earns a step.
- A change of priority alters how fast a runnable task earns its next step, and not what it has earned so far. If that moves it to another tick, it goes last on that tick.
- A task that's due on the present tick keeps that step if it's lowered before its turn, and earns the next at its new priority.
- A sleeper that's lowered below the priority that it fell asleep with, even for a while, earns its next step from nothing when a link or the clock wakes it. One that's raised only earns faster once it wakes.

### A sleeper's savings
Savings decide how soon a task runs after `wake`.
- A task falls asleep with one step saved if it has had only one step, whatever its priority has been.
- A task that has had more steps falls asleep with nearly one saved, and has a whole one by the next tick.
- The exception is a task that has *lost its savings*, which falls asleep with only what it has earned toward its next step. A task loses them if, after its first step, it's lowered and goes on running. It also loses them if `wake` finds it with less than two steps saved, or a link or the clock wakes it with less than about one. It has them back once it wakes with enough.
- A task that `wake` finds with two steps saved starts afresh, so its next step counts as its first.
- A sleeper adds to its savings on each tick, at the lowest priority that it has had since its last step, until it has two steps.
- Whenever `run` or `wake` finds that no task is runnable, every sleeper has two steps saved.
- `wake` spends one saved step, and the task is due at once. With less than one, it's due on the tick when it will have earned the rest, and holds up no other task meanwhile. Either way it goes first on its tick, after any that `wake` woke earlier and are due too.

### Collecting
- If another search links to a customer's search, that search outlives the customer, like any object.
- A task that finishes in the same step that makes it unwanted counts as finished, and gets no cleanup.
- A task that a step spawns for a reclaimed owner is cleaned up before the next step.
- Cleanups run in no particular order, after their tasks have been reclaimed, and can't use the collector.

### Times
- A move to the clock's present time is accepted, and does nothing. A time below 0 has always come.
- Setting a deadline to the time that it already has still puts it last among its ties. A wait's time is set when its step ends, so it comes after the deadlines that the step set.
- A customer who times out in the call that sets their deadline isn't listed by any move.
- Until the next collection, the times of work that nobody wants any more are still pending, and still fall due.
- A link that a finished task keeps also keeps its deadline.
