# Reviews

## 2027-01-09, of bc56862
One bug, and two gaps for the owner to decide.

### Bug: a quote that was lowered before its first step goes to the back of the queue when it's woken
**Input.** In a new collector, Bo (200) has ten tasks that always have more to do. Then:

```stet
ann = tasks.add_customer(21)
a = tasks.spawn(ann.search, quote_a).target
tasks.set_priority(ann, 20)
b = tasks.spawn(tasks.add_customer(20).search, quote_b).target
```

Run a step at a time until each quote has had its first step, which returns `:sleep_until_woken`. Call `wake(a)` and `wake(b)`, which both return true, and run.

**Right answer.** A gets the next step, and B the one after, as they do if Ann starts at 20. The ticket says that a woken task doesn't go to the back of the queue, and that several go in the order that they were woken. README.md only excepted a task that has had its share, and called it proved that one is "due at once if it has only had one step". A has had one step, at the same priority as B. NOTES.md's "But if it was lowered" can be read to allow the wait, but an owner who lowers a search by one wouldn't expect it.

**What it did.** B went first, and A waited 101 steps. Among the 3,400 busy tasks of test/replies.stet, a quote that's woken just after its first step waits this long:

| Before its first step | Steps waited |
|-|-|
| Ann is at 20 throughout | 0 |
| Ann goes from 21 to 20 after the spawn | 21,804 |
| Ann goes from 21 to 20 *before* the spawn | 21,804 |
| The same, with a `collect` between that and the spawn | 0 |
| Its link's cap is set to 19 | 23,456 |
| Cy (200) shares it for one collection, and abandons | 20,141 |

The ticket's complaint was a wait of 11,000 steps. README.md now describes this case, so that sentence should go when it's fixed.

### For the owner to decide
NOTES.md allows both, but either could hurt.

1. **A woken quote can still wait as long as it did before `wake` existed.** This is NOTES.md's open question, with numbers.
   - Among those 3,400 tasks, a quote at 20 whose replies come 5,000 steps after each request waited 0, 11,804, 16,792 and 17,151 steps for its first four. Rule 5 does call for some such limit.
   - A quote at 255, with replies ten steps apart, waited 999,970 steps for its third, behind a million tasks at priority 1. Rule 5 doesn't call for that, since they all matter less.
   - Being lowered once counts long afterward. A quote that went from 21 to 20, took 52 steps in turn and then slept, waited 21,857 steps when it was woken at once.
2. **A shared table that's kept at a low priority is traced in full whenever a more urgent search takes it up or abandons it, even if only its top changes priority.** A keeper (1) holds an object with 80,000 objects under it, by links with a cap of 1. 2,000 searches (200) each link to it, collect, abandon and collect. That took 6.7 s, and under 1 ms if the cap of 1 is on each search's link instead. Rule 6 allows it, but README.md's list of costly patterns doesn't have it.

The other costs and gaps that README.md names are as it says, and the owner has settled most of them. The worst that I measured was lowering popular work: 80,000 urgent searches that come and go in turn, on a task with 80,000 lesser owners, took 82 s.

### What I tried, and found no fault in
All through `stet add`, from a separate program.
- README.md's three programs print what they say. The demo runs, and so do five of the scripts in test/.
- A new model, on 5 million random steps with 860,000 wakes, in collectors of about 8 to 4,000 things, with changes between runs and inside steps. It checked priorities against a trace from scratch, cleanups, every kind of wait, `next_due`, what `wake` returns, starvation, and that a quote with one step that was never lowered goes next. Up to 40 things, it also checked rule 5 for every pair of tasks.
- The same without `wake`, against the package as it was before the ticket (a4f0180). The steps and cleanups came in the same order (rule 14).
- The largest and smallest times, a link listed twice, 200,000 wakes of one task, a woken step that fails, and 8 million idle runs before a wake.
- 80,000 customers who share a task and leave in several orders, and 80,000 woken tasks that are raised and lowered together. The time grew in proportion.
