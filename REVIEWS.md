# Reviews

## 2027-01-09, at 08c745b
I read the code and the claims, ran the README's examples and the demo, and tried the edges of extensions, policies, drains and locks from a caller of my own. I compared the fast ways to run with `advance_by_ticks` on about 108,000 generated worlds, larger than those in src/worlds.tests (up to 12 cores, 40 tasks, slices of 2^40 and calls of 200,000 ticks). Seven differed, all by bug 1. The shared lock's figures matched a real kernel on about 106,000 workloads, with tiny slices and heavy noise among them. Registering 500,000 sections in either order, and spawning a million tasks during a run, each took under a second.

Settings are the defaults unless others are given. A "worker" only works, for longer than the run.

### Bug 1: after a taking names a core that doesn't exist, the ways to run disagree
```stet
var drain = Assembler()
Counter { first: 0 }.drain(edit drain, :r1, cores: 3)  // One too many, so this task faults.
drain.emit(:halt)
reader = Frozen.of(Program([:load(:r1, :r0, 2), :halt]))

var kernel = Kernel(Config { cores: 2 }, [0, 0, 0])
kernel.spawn(reader, 0)
kernel.spawn(drain.finish(), 1)
kernel.spawn(reader, 1)
```
**Right answer:** the run takes 152 ticks with 1 cache miss, however it's run. The second reader uses a word that core 0 used last. NOTES.md says that such a fault ends just that task, and that every way to run gives the same results (rule 12).

**What it did:** `advance_by_ticks(1000)` gives that, and so do ten calls of `advance(100)`. One `advance(1000)` gives 112 ticks and no miss.

The other tasks' data can differ too. Add `:work(300), :set(:r1, 1), :store(:r1, :r0, 0)` after the first reader's load, and `:work(170), :set(:r1, 2), :store(:r1, :r0, 0)` after the second's. Word 0 ends as 2 by ticks, and as 1 by `advance(1000)`. In the generated worlds, `Noise.run` also gave other tasks different commits and retries.

### Bug 2: a section that fits in a slice and the cap starves if another commits just before it
```stet
var program = Program([:work(1049), :store(:r0, :r0, 0), :store(:r0, :r0, 1), :halt, :jump(0)])
program.register(Section { start: 0, commit: 1, retry: 4 })
program.register(Section { start: 2, commit: 2, retry: 4 })
```
Spawn it and then a worker on one core, with words 7, 7 and no noise.

**Right answer:** the second section commits, and the task halts. From its retry address through its commit is 1,052 ticks, of the 1,100 that rule 9 allows. That rule's one exception, and README.md's, is another section that *jumps* straight to this one's start. Here the first section has no jump: it commits, and the second comes next, as two `restartable` calls in a row do.

**What it did:** after 10,000,000 ticks the task has 4,545 losses and 3,029 extensions. The first section has committed 1,515 times, and the second never. With one instruction between them, the task halts in its fourth turn. The owner may prefer to widen the exception.

### For the owner to decide
Each of these follows from a rule or a gap that's already written down, and could still hurt a user.
- **Counting retries can prevent every extension.** A 1,050-tick section shares a core with a worker, and its retry code is a tick of work, `Counter.increment`, `yield` and a jump back. That increment's turn is clean, so it clears the losses. After 10,000,000 ticks the section has had 2,936 retries, no extension and no commit, with either 1 or 2 losses to qualify. Without the increment or without the `yield`, it commits. Rule 9 and README.md's causes of starvation don't warn of this.
- **A policy that's accepted can cost the task its commit** (the open question in NOTES.md). In the ticket's case 5, give the task a slice of 200 at tick 5,000. Its extension stops at 199 ticks and it's restarted, where it would have committed at tick 5,650. At tick 5,400 the same change is refused, and it commits.
- **A fault under a lock keeps the lock.** After a push of a node that's outside memory, or an increment of the largest Int, every task that needs that lock waits until `run` fails. NOTES.md says that "the others go on", as they do with sections. Only a drain lets go first.
- **A handler that takes a lock can wait forever for its own task.** Two tasks on one core each do 1,000 increments, with one more in the handler and `signal_every: 1000`. With a lock per core the count stops at 38, and with the shared lock at 107. The warning is only in the comment on `Guard`, and not in README.md.
- **A drain with the wrong number of cores can be wrong with no fault.** On 4 cores with words 7, 1, 5, 1, 9, `cores: 2` gives 8 for 14. Under a lock per core, `cores: 5` gives 23, and clears the 9, which isn't the counter's.
- **A handler's drain is lost unless it stores the sum.** Words 7, 1, 5, 1 end as 0, and so does the register.
- **`repeat` accepts a scratch register.** Ten increments counted in r6 make one, with no error, though `pop` and `drain` refuse r5 to r7.
- **A store before the commit can be done twice.** A section that adds 1 to a word before its commit, and is preempted once between the two, leaves 2 there with one commit.
- **Drains slow a large machine far more than README.md's 16 cores suggest.** On 256 cores that each count once every million ticks, 100 drains at the same rate took a run from 0.15 s to 10.5 s.

## 2027-01-09, at 15f49e0
The code is as it was for the review above, so I looked where that one didn't, from a project that imports the package. I found one more way to starve, and two runs that take minutes. These found nothing:
- 20,000 generated worlds whose work, slices and costs reach past 2^32 ticks, each run in a few calls and in many
- the shared lock's figures against a real kernel, run to the end with slices of millions of ticks and more
- 20,000 crowds that count, drain, pop and steal under each guard, with spawns, fences and changes of policy during heavy noise. With sections, their handlers steal too. No count or node was lost, and every extension was repaid.
- 200,000 drawn cases like bug 3, but in which the first section's retry code is no slower than the second's. None starved.

The settings and the "worker" are as above, and the bugs' numbers go on from there. Times varied about twofold on this machine.

### Bug 3: one interruption starves a task for good, though its section fits and there's a gap before it
```stet
var program = Program([
  :work(919), :store(:r0, :r0, 0),  // 0: the first section
  :work(1),                         // 2: one instruction between them
  :work(169), :store(:r0, :r0, 1),  // 3: the second section
  :halt,
  :work(50), :jump(0),              // 6: the first one's retry, which backs off
  :jump(0),                         // 8: the second one's, which does both again
])
program.register(Section { start: 0, commit: 1, retry: 6 })
program.register(Section { start: 3, commit: 4, retry: 8 })
```
Spawn it and then a worker on one core, with words 7, 7. Advance 5,000 ticks, preempt the task once, and go on with no noise.

**Right answer:** the second section commits, and the task halts. From retry address through commit, the first takes 971 ticks and the second 1,092, of the 1,100 that rule 9 allows. Neither jumps out, so that rule's exception doesn't apply. Nor is this bug 2, since it has the instruction between the sections that cures that one. README.md says that such a way isn't tested, but doesn't list it among the causes of starvation.

**What it did:** 10,000,000 ticks later, the task has 4,548 losses and 2,273 extensions. The first section has committed 2,275 times, and the second never. `advance` and `advance_by_ticks` agree, and a signal or a fence does the same. Left alone, the task halts in its fourth turn, and with a back-off of 5 it halts in its fifth. One preemption starves it at 1,852 of the run's first 6,000 ticks. With small random slices, a longer back-off and some noise, 1,310 of 200,000 drawn cases starved.

### Bug 4: `run` takes minutes if tasks work for long and then wait briefly for a word
```stet
waiter = Frozen.of(Program([
  :work(600_000_000), :read_core(:r1), :load(:r2, :r1, 0), :jump_if_zero(:r2, 2), :halt,
]))
var opener = Assembler()  // Sets each waiter's word, 100 ticks after they begin to wait.
opener.emit(:work(600_000_100))
opener.emit(:set(:r1, 1))
for core in 0..255 { opener.emit(:store(:r1, :r0, core)) }
opener.emit(:halt)

var kernel = Kernel(Config { cores: 256 }, List.filled(256, 0))
for core in 0..255 { kernel.spawn(waiter, core) }
kernel.spawn(opener.finish(), 255)
kernel.run(1_000_000_000)
```
**Right answer:** it takes a second or two, as it does if the caller repeats `advance(1_000_000)` in place of `run`. The waiting is only the last 11,000 of the run's 600,010,560 ticks. There's no fence, and the cores share no word before that, so README.md's warnings about speed don't apply.

**What it did:** the report was the same, but one call took 186 s, and 279 s on another try. With 16 cores it took 16 s, for 0.3 s in pieces.

### Bug 5: a `Comparison` of long rounds on many cores takes minutes
```stet
workload = Workload { job: :counters, tasks: 1024, rounds: 200, work: 1_000_000 }
Comparison.of(workload, Config { cores: 256 }, Noise {}, max_ticks: 1_000_000_000)
```
**Right answer:** it takes about 13 s. That's how long the shared lock's own code takes on a real kernel, with the very same report. README.md says that a comparison works that lock's figures out with less work than running it.

**What it did:** the figures were right, but it took 132 s, and 240 s on another try. With `Costs { switch: 62 }` the whole comparison takes 13 s. Likewise, 5 such rounds with two tasks on each core take 24 s on 1,000 cores, and 2 s on 1,001.

### For the owner to decide
- **`stock` takes a core that doesn't exist, and spoils what comes next.** On 2 cores, with a list at word 0 and a counter at word 2, stocking node 4 on core 2 turns words 0, 0, 7, 1, 0 into 0, 0, 4, 1, 7. So the count goes from 8 to 5. It can't know the number of cores, but README.md says that such a core in a call panics, and names only `drain` and `pop_or_steal` as unable to check.
- **A node that's stocked twice is handed out twice.** Two pops in a row both give it, with no fault.
- **A missing `halt` isn't refused if a handler follows.** Ten increments, and then `on_signal` with one more, count 11 with no signal. The task then faults, and `run` succeeds. Without a handler, `finish` refuses such code.
- **`repeat` takes a negative count as endless.** With an argument of -1, it had made 166,650 increments after a million ticks.
- **A comparison of free lists gives the guards different amounts of work, and its table doesn't show that.** A pop that finds nothing skips its push, and under the shared lock none does. With 16 tasks on 16 cores and `migrate_every: 1000`, sections made 103,340 pushes, a lock per core 81,274, and the shared lock all 160,000. So `elapsed` isn't for the same job.
- **`ticks/op` hides what a guard costs when rounds are long,** since it includes the switches during the tasks' own work. With 1,000 rounds of 10,000 ticks, 4 tasks give 6, 31 and 112 for the three guards, and 16 tasks give 1,007, 1,034 and 1,125.
