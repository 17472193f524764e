# Reviews
Both bugs below have been fixed, and the owner has settled the gaps. README.md and NOTES.md say what holds now.

## 2027-01-09, of bc56862
One bug, and two gaps for the owner to decide.

### Bug: a quote that was lowered before its first step goes to the back of the queue when it's woken
**Input.** In a new collector, Bo (200) has ten tasks that always have more to do. Then:

```stet
ann = tasks.add_customer(21)
a = tasks.spawn(ann.search, quote_a).target
tasks.set_priority(ann, 20)
b = tasks.spawn(tasks.add_customer(20).search, quote_b).target
```

Run a step at a time until each quote has had its first step, which returns `:sleep_until_woken`. Call `wake(a)` and `wake(b)`, which both return true, and run.

**Right answer.** A gets the next step, and B the one after, as they do if Ann starts at 20. The ticket says that a woken task doesn't go to the back of the queue, and that several go in the order that they were woken. README.md only excepted a task that has had its share, and called it proved that one is "due at once if it has only had one step". A has had one step, at the same priority as B. NOTES.md's "But if it was lowered" can be read to allow the wait, but an owner who lowers a search by one wouldn't expect it.

**What it did.** B went first, and A waited 101 steps. Among the 3,400 busy tasks of test/replies.stet, a quote that's woken just after its first step waits this long:

| Before its first step | Steps waited |
|-|-|
| Ann is at 20 throughout | 0 |
| Ann goes from 21 to 20 after the spawn | 21,804 |
| Ann goes from 21 to 20 *before* the spawn | 21,804 |
| The same, with a `collect` between that and the spawn | 0 |
| Its link's cap is set to 19 | 23,456 |
| Cy (200) shares it for one collection, and abandons | 20,141 |

The ticket's complaint was a wait of 11,000 steps. README.md now describes this case, so that sentence should go when it's fixed.

### For the owner to decide
NOTES.md allows both, but either could hurt.

1. **A woken quote can still wait as long as it did before `wake` existed.** This is NOTES.md's open question, with numbers.
   - Among those 3,400 tasks, a quote at 20 whose replies come 5,000 steps after each request waited 0, 11,804, 16,792 and 17,151 steps for its first four. Rule 5 does call for some such limit.
   - A quote at 255, with replies ten steps apart, waited 999,970 steps for its third, behind a million tasks at priority 1. Rule 5 doesn't call for that, since they all matter less.
   - Being lowered once counts long afterward. A quote that went from 21 to 20, took 52 steps in turn and then slept, waited 21,857 steps when it was woken at once.
2. **A shared table that's kept at a low priority is traced in full whenever a more urgent search takes it up or abandons it, even if only its top changes priority.** A keeper (1) holds an object with 80,000 objects under it, by links with a cap of 1. 2,000 searches (200) each link to it, collect, abandon and collect. That took 6.7 s, and under 1 ms if the cap of 1 is on each search's link instead. Rule 6 allows it, but README.md's list of costly patterns doesn't have it.

The other costs and gaps that README.md names are as it says, and the owner has settled most of them. The worst that I measured was lowering popular work: 80,000 urgent searches that come and go in turn, on a task with 80,000 lesser owners, took 82 s.

### What I tried, and found no fault in
All through `stet add`, from a separate program.
- README.md's three programs print what they say. The demo runs, and so do five of the scripts in test/.
- A new model, on 5 million random steps with 860,000 wakes, in collectors of about 8 to 4,000 things, with changes between runs and inside steps. It checked priorities against a trace from scratch, cleanups, every kind of wait, `next_due`, what `wake` returns, starvation, and that a quote with one step that was never lowered goes next. Up to 40 things, it also checked rule 5 for every pair of tasks.
- The same without `wake`, against the package as it was before the ticket (a4f0180). The steps and cleanups came in the same order (rule 14).
- The largest and smallest times, a link listed twice, 200,000 wakes of one task, a woken step that fails, and 8 million idle runs before a wake.
- 80,000 customers who share a task and leave in several orders, and 80,000 woken tasks that are raised and lowered together. The time grew in proportion.

## 2027-01-09, of 284e8a2
A second review of the same code. One more bug, which costs time and gives no wrong answer, and two more gaps for the owner to decide. The bug above is still open.

### Bug: abandoning a search traces all of a shared table, although it has another owner that's nearer to a customer
**Input.** Each search's task starts a follow-up, which the next search takes up. Every task links to one table of fares.

```stet
var tasks = Collector<Int, Int>.new()
var customer = tasks.add_customer(200)
var task = tasks.spawn(customer.search, 0).target
fares = tasks.add_object(task, 0).target
for fare in 0..80_000 { _ = tasks.add_object(fares, fare) }
for _ in 0..2000 {
  next = tasks.add_customer(200)
  follow_up = tasks.spawn(task, 0).target
  _ = tasks.link(follow_up, fares)
  _ = tasks.link(next.search, follow_up)
  tasks.collect(_ => {})
  tasks.abandon(customer)
  tasks.collect(_ => {})
  customer = next
  task = follow_up
}
```

**Right answer.** Each abandon visits a few links. README.md says that a trace "stops at shared work whose priority stays the same, if that has another owner which is nearer to a customer". The table stays at 200. Before and after each abandon, it's two links from a search, and its other owner, the follow-up, is one. README.md does warn of passing a table from task to child task, but only where the owner that's left is no nearer than the table. SPEC.md asks for a trace that's cheap enough to repeat at every abandon.

**What it did.** Each abandon visited 320,000 links, whether or not steps were run in between. With 500,000 fares and 10,000 searches, the loop took **130 s**, where each variation below took 1 ms.

| 80,000 fares and 2,000 searches | Links visited | Time |
|-|-|-|
| As above | 640,022,000 | 4 s |
| The follow-up is spawned with a cap of 199 | 18,000 | under 1 ms |
| It's spawned by `next.search` | 17,997 | under 1 ms |
| Another customer (200) links to the table throughout, as README.md advises | 14,003 | under 1 ms |

### For the owner to decide
NOTES.md allows both, but either could hurt.

1. **Work that's only urgent for moments gets about as many steps as work that's always fairly urgent.** Among the 3,400 busy tasks of test/replies.stet, a keeper (1) holds an object with a busy task under it. Every 1,000 steps a new search (200) links to the object, and abandons 10 steps later.
   - In 5 million steps that task got 1,483, though it was at priority 1 for 99% of them. A task that stayed at 100 got 1,167, and one that stayed at 1 got 11.
   - It also got 1,483 when each search left after one collection, so that it was at 1 during *every* step.
   - With 1,000 such tasks under the object, they took 23% of all the steps. In proportion to their priority at each step, they'd get under 1%.

   A lowered task keeps the step that it was due, and rule 5 only compares a task with one that's never below it. But README.md opens by promising steps in proportion to priority, and never more than three ahead of work that matters more, "however often its priority changes".
2. **Serving a line of customers in order is quadratic if they share a task, although its priority never changes.** Customers (20) each link to one quote. Oldest first, each is raised to 200, and then the one before abandons, with a collection after each call. So the quote stays at 200. That took 0.1 s for 10,000 customers, 7.5 s for 80,000 and 46 s for 200,000, against 25 ms for 200,000 if the newest goes first. Rule 6 allows it, but README.md only warns of this cost when popular work is *lowered*.

### What I tried, and found no fault in
- A new model of the tick on which every task is due, including lowered tasks and those that `wake` makes wait, with its details taken from NOTES.md and the scheduler. It agreed on 1.8 million random steps and 500,000 wakes, in collectors of 7 to 3,000 things. In those runs 143,000 steps and 30,000 cleanups failed, and the caller carried on with any call. It also checked priorities, waits, deadlines, `counts`, and that no cleanup was lost or repeated.
- `stet release` of README.md's three programs, each in a project that adds the package, and `stet prove deps` in one of them.
- Speed and memory against the package before `wake` (a4f0180) and before the clock (2897263), for rules 14 and 12. test/itineraries.stet takes about the same time and memory in all three. An empty step takes about 1 ns more than before `wake`, and 2 or 3 ns more than before the clock, which is up to 30%.
- Collectors as the states of another's tasks, run inside its steps. States and values that release a seat when they're dropped did so once each, even when a cleanup failed.
- Empty states and states of 32 KB, and a task that waits for all of its links 65,536 and 131,072 times, and for some counts near those.
