# Reviews

## 2027-01-09, at 08c745b
I read the code and the claims, ran the README's examples and the demo, and tried the edges of extensions, policies, drains and locks from a caller of my own. I compared the fast ways to run with `advance_by_ticks` on about 108,000 generated worlds, larger than those in src/worlds.tests (up to 12 cores, 40 tasks, slices of 2^40 and calls of 200,000 ticks). Seven differed, all by bug 1. The shared lock's figures matched a real kernel on about 106,000 workloads, with tiny slices and heavy noise among them. Registering 500,000 sections in either order, and spawning a million tasks during a run, each took under a second.

Settings are the defaults unless others are given. A "worker" only works, for longer than the run.

### Bug 1: after a taking names a core that doesn't exist, the ways to run disagree
```stet
var drain = Assembler()
Counter { first: 0 }.drain(edit drain, :r1, cores: 3)  // One too many, so this task faults.
drain.emit(:halt)
reader = Frozen.of(Program([:load(:r1, :r0, 2), :halt]))

var kernel = Kernel(Config { cores: 2 }, [0, 0, 0])
kernel.spawn(reader, 0)
kernel.spawn(drain.finish(), 1)
kernel.spawn(reader, 1)
```
**Right answer:** the run takes 152 ticks with 1 cache miss, however it's run. The second reader uses a word that core 0 used last. NOTES.md says that such a fault ends just that task, and that every way to run gives the same results (rule 12).

**What it did:** `advance_by_ticks(1000)` gives that, and so do ten calls of `advance(100)`. One `advance(1000)` gives 112 ticks and no miss.

The other tasks' data can differ too. Add `:work(300), :set(:r1, 1), :store(:r1, :r0, 0)` after the first reader's load, and `:work(170), :set(:r1, 2), :store(:r1, :r0, 0)` after the second's. Word 0 ends as 2 by ticks, and as 1 by `advance(1000)`. In the generated worlds, `Noise.run` also gave other tasks different commits and retries.

### Bug 2: a section that fits in a slice and the cap starves if another commits just before it
```stet
var program = Program([:work(1049), :store(:r0, :r0, 0), :store(:r0, :r0, 1), :halt, :jump(0)])
program.register(Section { start: 0, commit: 1, retry: 4 })
program.register(Section { start: 2, commit: 2, retry: 4 })
```
Spawn it and then a worker on one core, with words 7, 7 and no noise.

**Right answer:** the second section commits, and the task halts. From its retry address through its commit is 1,052 ticks, of the 1,100 that rule 9 allows. That rule's one exception, and README.md's, is another section that *jumps* straight to this one's start. Here the first section has no jump: it commits, and the second comes next, as two `restartable` calls in a row do.

**What it did:** after 10,000,000 ticks the task has 4,545 losses and 3,029 extensions. The first section has committed 1,515 times, and the second never. With one instruction between them, the task halts in its fourth turn. The owner may prefer to widen the exception.

### For the owner to decide
Each of these follows from a rule or a gap that's already written down, and could still hurt a user.
- **Counting retries can prevent every extension.** A 1,050-tick section shares a core with a worker, and its retry code is a tick of work, `Counter.increment`, `yield` and a jump back. That increment's turn is clean, so it clears the losses. After 10,000,000 ticks the section has had 2,936 retries, no extension and no commit, with either 1 or 2 losses to qualify. Without the increment or without the `yield`, it commits. Rule 9 and README.md's causes of starvation don't warn of this.
- **A policy that's accepted can cost the task its commit** (the open question in NOTES.md). In the ticket's case 5, give the task a slice of 200 at tick 5,000. Its extension stops at 199 ticks and it's restarted, where it would have committed at tick 5,650. At tick 5,400 the same change is refused, and it commits.
- **A fault under a lock keeps the lock.** After a push of a node that's outside memory, or an increment of the largest Int, every task that needs that lock waits until `run` fails. NOTES.md says that "the others go on", as they do with sections. Only a drain lets go first.
- **A handler that takes a lock can wait forever for its own task.** Two tasks on one core each do 1,000 increments, with one more in the handler and `signal_every: 1000`. With a lock per core the count stops at 38, and with the shared lock at 107. The warning is only in the comment on `Guard`, and not in README.md.
- **A drain with the wrong number of cores can be wrong with no fault.** On 4 cores with words 7, 1, 5, 1, 9, `cores: 2` gives 8 for 14. Under a lock per core, `cores: 5` gives 23, and clears the 9, which isn't the counter's.
- **A handler's drain is lost unless it stores the sum.** Words 7, 1, 5, 1 end as 0, and so does the register.
- **`repeat` accepts a scratch register.** Ten increments counted in r6 make one, with no error, though `pop` and `drain` refuse r5 to r7.
- **A store before the commit can be done twice.** A section that adds 1 to a word before its commit, and is preempted once between the two, leaves 2 there with one commit.
- **Drains slow a large machine far more than README.md's 16 cores suggest.** On 256 cores that each count once every million ticks, 100 drains at the same rate took a run from 0.15 s to 10.5 s.
