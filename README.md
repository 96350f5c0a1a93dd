# rseq
Restartable sequences in a simulated kernel, as a Stet package. A task registers a short range of instructions, a *section*, whose last store commits a change to its core's data. If the task is preempted, migrated, signaled or fenced before that store, the kernel sends it to a retry address, so it needs no lock. The package validates sections, finds them with two loads at each switch, lends repeated losers a brief slice extension, lets a task drain or steal from other cores, reports retries by cause, and compares the cost with locking.

## Using it
Add it to your project with `stet add DIR desk/rseq`, where DIR is this folder.

```stet
import desk/rseq { Assembler, Config, Counter, Kernel, Noise, Report }

fn main() {
  orders = Counter { first: 0 }  // Core n counts in word n.
  var code = Assembler()
  code.repeat(:r0, (edit body) => orders.increment(edit body))
  code.emit(:halt)
  program = code.finish()

  var kernel = Kernel(Config { cores: 4 }, words: [0, 0, 0, 0])
  for task in 0..16 { kernel.spawn(program, core: task % 4, argument: 10_000) }  // It's in r0.
  Noise { migrate_every: 2000, signal_every: 1000 }.run(edit kernel, max_ticks: 10_000_000)
  Console.print("{orders.total(kernel)} orders\n{Report.of(kernel)}")
}
```
```text
160000 orders
ticks       345131 elapsed, 1061981 busy, 1167 lost to retries
commits     160000
retries     632 (preemption 377, migration 90, signal 165, fence 0)
extensions  249 (397 ticks borrowed, 397 repaid)
fences      0
faults      0
```

You can also write a section by hand, and choose when it's interrupted. Read the core's number inside the section, or a migration can make it stale. A section may store before its commit, but a restart doesn't undo that store, and the retry runs it again. So have it write only a word that the task owns, and a value that's safe to write twice, as `push` does when it links its node. The package can't check that.

```stet
import desk/rseq { Config, Kernel, Program, Section }

fn main() {
  var kernel = Kernel(Config { cores: 2 }, words: [0, 0])
  program = Program([
    :read_core(:r1),      // 0: the start
    :load(:r2, :r1, 0),
    :add(:r2, :r2, 5),
    :store(:r2, :r1, 0),  // 3: the commit
    :halt,
    :jump(0),             // 5: the retry address
  ])

  task = kernel.spawn(Frozen.of(program), core: 0)
  kernel.register(task, Section { start: 0, commit: 3, retry: 5 })
  kernel.advance(3)
  kernel.migrate(task, core: 1)
  kernel.run(max_ticks: 1000)
  Console.print("{kernel.words()}")  // [0, 5]
}
```

To reach another core's data, drain a counter or steal a node. Any number of tasks may do so at once, while the others go on counting, popping and pushing.

```stet
import desk/rseq { Assembler, Config, Counter, FreeList, Kernel }

fn main() {
  (orders, buffers) = (Counter { first: 0 }, FreeList { first: 4 })
  var words: List<Int> = [7, 0, 5, 1, 0, 0, 0, 0, 0]
  buffers.stock(edit words, core: 3, node: 8)

  var code = Assembler()
  orders.drain(edit code, :r1, cores: 4)          // Adds each core's count to r1, and leaves 0.
  buffers.pop_or_steal(edit code, :r2, cores: 4)  // This core has no node, so it takes core 3's.
  buffers.push(edit code, :r2)
  code.emit(:halt)

  var kernel = Kernel(Config { cores: 4 }, words)
  id = kernel.spawn(code.finish(), core: 0)
  kernel.run(max_ticks: 1000)
  task = kernel.task(id)
  Console.print("{task.value(:r1)} orders, node {task.value(:r2)}, {task.stats.fences} fences")
}
```
```text
13 orders, node 8, 4 fences
```

A *fence* restarts the task that's running on a core if it's inside a section, and leaves it its core and the rest of its turn. With sections, each *taking* of a count or a node is one instruction that also fences that core, so nobody commits what they read before it. A core that has nothing isn't fenced. The `fence` instruction and `Kernel.fence` make a fence alone, which doesn't stop the task from entering its section again, so a fence and then a store of your own isn't safe.

To give one task its own slice, cap and losses, call `kernel.set_policy(task, Policy { slice: 200, extension_cap: 20 })` between any two ticks. It costs nothing and interrupts nothing, and applies from the task's next turn, on any core. Pass `kernel.config.policy` to put it back. It fails with `:task_ended`, or with `:cannot_repay` if the slice is too short to repay an extension that the task owes or is in, and then you can try again once its next turn has begun. If the task's turn is extended after the change, that stops one tick short of the new slice. A slice that's more than the old cap avoids both.

| Type | What it's for |
|-|-|
| `Assembler` | Writes a program with labels, `repeat`, `restartable` and `on_signal`. `finish` refuses a handler that comes first, or follows anything but a `halt`, a `resume` or a jump that's always taken. src/instruction.stet lists the instructions. |
| `Program`, `Section` | Code, with its sections. Every task that's spawned from it has them. |
| `Counter`, `FreeList` | Emit `increment`, `drain`, `push`, `pop` and `pop_or_steal`, with sections or under a lock. They overwrite r5 to r7. Give `drain` and `pop_or_steal` the kernel's number of cores, which they can't check. A handler that drains has to store its sum, since `resume` puts the registers back. `pop` gives 0 if the list is empty, `pop_or_steal` does if each core's was when it looked, and a `push` of 0 does nothing. Test for 0 before you use the node in any other way, and push no other number unless it's a node that the task holds. |
| `Kernel` | `spawn`, `register`, `set_policy`, `advance`, `advance_by_ticks`, `run`, `preempt`, `migrate`, `signal` and `fence`. `words` and `task` show the state. `register` may give the task its own copy of the program, so put a section that many tasks need in the `Program`. |
| `Config` | The cores, the `Policy` that each task starts with (slice, extension cap, losses that earn an extension) and the `Costs`. |
| `Noise` | Runs a kernel under random interruptions, which a seed repeats. It can be called again to carry on. |
| `Report` | Commits, retries by cause, wasted time, extensions and fences. Each task has its own `stats` and `budget`. |
| `Comparison` | Runs one `Workload` with sections, a lock per core and a shared lock. |

A section is accepted if:
- it ends with a store, and has at most `max_length` instructions, which is 32 unless you pass another
- it has no `exchange`, `absorb`, `fence`, `take_count`, `take_node`, `yield`, `resume` or `halt`, and no jump back into itself, though it may jump out
- no jump from outside, and no signal handler, enters it after its start
- it overlaps no other, and no retry address is inside any section

## What it costs
demo/main.stet runs a trading desk, and then compares guards for 16 tasks on 4 cores. Build it with `stet build demo/main.stet -o tmp/demo`. For counters it prints:

```text
guard          ticks/op     elapsed  atomics   misses  retries
restartable         8.9     304,956        0        0      288
lock per core      46.1     666,464   34,377      432        0
shared lock      1361.3  13,270,434  557,321  598,416        0
```

`ticks/op` is all the cores' busy time apart from the tasks' own work. These are a model's numbers, and no processor's. An instruction takes one tick, and `Costs` adds more for an exchange, a word that another core used last, a signal, a switch and a fence. The shared lock is a plain test-and-set that yields after 16 tries, so a better one would lose by less.

With sections and the default costs, reaching other cores takes:

| Operation | Ticks |
|-|-|
| A `fence` instruction | 201 |
| A drain | 1, plus 4 for each core, plus 200 for each core that has a count |
| A stealing pop whose own list has a node | 6, which is one more than a plain pop |
| Any other stealing pop | 5, plus about 7 for each other list that it tries, plus 200 if it takes a node |

Each word that another core used last adds a cache miss, and that core then has one too when it next uses the word. A task that's fenced in a section loses its attempt. With a lock per core there's no fence: a drain takes 1 tick plus 31 for each core if the locks are free, and a stealing pop takes the lock of each list that it tries. With the shared lock, a drain takes 34, and a stealing pop is a plain one.

## How fast it runs
bench/study/main.stet times a desk's study, with each kind of interruption about every 1,000 ticks. It needs 13 MB, of which about half is the 20,000 tasks.

| Part | Time |
|-|-|
| Assembling and registering 2,000 sections | under 1 ms |
| 20 million commits by 64 tasks on 16 cores | 70 ms |
| 20 million commits by 20,000 tasks on 256 cores | 55 ms |
| Comparing guards for counters and for free lists, with 64 tasks on 16 cores | 130 ms |

`advance_by_ticks` runs every tick of every core in order, at about 10 ns each. The other ways to run give the same results with less work:
- Each core runs ahead by itself. If two turn out to have used a word in the wrong order, that stretch is undone and run in order (src/running.stet). A core that keeps going round a loop soon lets the others catch up, in case it's waiting for one of them, so there's no need to divide a long run into calls. Code whose cores share a word at nearly every tick gains nothing. The ticks around each fence are run one at a time, so a run that's full of fences gains nothing either. On 16 busy cores, a drain about every 500,000 ticks doubled the time of a run, and draining all the time made it 36 times as long.
- A task takes work, a ready-made section or a whole row of them as one step (src/sprint.stet, src/passage.stet).
- `Comparison` runs its strategies on separate threads, and works out the shared lock's spinning without running each try (src/contention.stet). Where the lock is seldom busy, that gains little, and takes about as long as running the three guards' code on kernels.

bench/main.stet times the lookup. Finding a section took 4 ns among 100, and 23 ns among a million, where it misses the cache.

## What's proved
The proofs cover every way to run a kernel: `run`, `advance`, `advance_by_ticks` and `Noise.run`. They say what happens at each step, and not when. So it's only tested that the timer fires on time, that a signal gets delivered, and that the ways to run agree on order, ticks and cache misses. Nor do the proofs rule out a panic, or a task that never finishes.

**Restarts**
- A task that's preempted, migrated, signaled or fenced in a section, before its commit, goes on from that section's retry address, and one retry is counted under that cause. Anywhere else, including just after the commit, it keeps its place and no retry is counted. For a signal, what matters is where the task is when it's delivered.
- `preempt` takes a running task off its core, `migrate` moves a task to the core that it's given, and `signal` leaves a signal pending. None changes another task.
- A fence, from outside or by an instruction, reaches just the task that's running on that core, and never the one that makes it. The fenced task keeps its core and the rest of its turn, and outside a section nothing happens to it.
- A task makes a fence exactly when it runs `fence` on a core that exists, or takes a count or a node from one. It counts that fence, is charged for it, and counts no commit.
- No task ever waits, or runs its handler, with a section half done. A running task has its core to itself, and a task never leaves its code.
- The fast ways to run only do what the tasks' instructions would, one at a time and in some order. They count a commit exactly when a section's last store runs. A stretch that's undone leaves every task and word as it was.
- `run` succeeds exactly if every task has ended, whether by halting or by a fault.

**Counters and free lists** (proved.stet). These are about `Counter` and `FreeList` with sections, on any number of cores, and after any calls on the kernel. The locks are only tested, and nothing is proved of what your own sections compute.
- A counter's words, plus what drains have added to their registers, go up by exactly its committed increments, so long as nothing else writes those words. That each `increment` commits just once also needs its retry address to lead back to its start, which is only tested.
- If each node starts on one list, it's always on exactly one list, or held by the one task that popped or stole it. That's so long as only pops, steals and pushes write the lists' heads, and a task only pushes or writes a node that it holds. Handing a node straight to another task, or pushing a new one during a run, is outside the proof.
- Under any of the three guards, a push of 0 is one instruction, which takes the task on to what follows. It changes no word or register, and counts no commit.

To meet those conditions, keep counters, heads and nodes in different words, and write memory only by `increment`, `drain`, `pop`, `pop_or_steal` and `push`. Push each node that you pop once, from the same register, whether or not you test it for 0. proofs/careful.stet puts that as a check of a program's text, and if every program passes it:
- Both rules above hold.
- The reported commits are exactly the increments, the nodes pushed and the nodes popped from a task's own list. So with only counters that start at 0, and no drains, they're the sum of the totals.
- With one `FreeList`, `nodes` finds all of its nodes once every task has halted outside its handler.

`increment`, `pop` and `push` are proved to emit the sections that the check looks for, and `finish` to register them unchanged. A loop and a handler made of increments, and of instructions that don't write, are proved to pass it. That a program with a free list or a drain passes is only tested, on four examples.

**Extensions**
- A task's *losses* are its restarts since its last turn with a commit and no restart. Its *limit* is its turn's cap, or one less than its next turn's slice if that's lower.
- When its slice ends and another task is waiting, a task is extended exactly if it's inside a section, has enough losses, has a limit above 0, and isn't repaying a failed extension.
- The extension lasts until the task commits, leaves the section, restarts or reaches its limit. The timer then preempts it, if another task is still waiting.
- An extension *fails* exactly if the attempt that it was lent for is restarted after a borrowed tick. The turn that repays it borrows nothing, on any core, so the one after is a full slice. That the fast ways to run notice a jump out of a section is only tested.
- A task never owes more than the cap that its turn began with, each tick past its slice is owed, and its next turn is shorter by exactly that much.

**Policies**
- A task starts with the kernel's policy, and only `set_policy` changes it. Each turn follows the policy that the task had as that turn began.
- `set_policy` changes that task's policy and nothing else in the kernel. So the call restarts nothing, and the turn keeps its ticks.
- It doesn't shorten an extension that the task is in while another task waits. But a short slice lowers the limit of one that begins later in that turn, so the timer may restart an attempt that would have committed.
- It's refused exactly if the task has ended, or the new slice is no more than the task owes, or no more than the limit of an extension that it's in while another task waits. A refusal changes nothing.

**Sections**
- `register` accepts a section exactly if it meets the list under "Using it" and the task isn't partway through it. A refusal leaves the program and the kernel unchanged. The lookup finds exactly the section that holds an address.

**Handlers**
- In a program that `finish` accepts, the handler comes just after a `halt`, a `resume` or a jump that's always taken, so no task runs straight on into it. That `finish` doesn't refuse such a handler is only tested.

src/model.stet and src/world.stet are a small machine with no clock. The kernel's claims say that it only makes that machine's moves, and proofs/ proves the rules of any such moves. None of those files is compiled in.

## What's checked as it runs
A bug in one of these would panic.
- On every tick, that a task only goes past its slice as a repeated loser inside a section.
- That a task is waiting for the core that takes it, that a waiting task's queue isn't empty when it's moved, that a sprint stays in its code, and that the undo logs are empty as a stretch begins.
- That a `Comparison`'s counters and lists came out right, under each guard.

## What's only tested
- That the fast ways to run agree with `advance_by_ticks` on the time and order of everything. Generated programs, machines and noise, with fences, drains, steals and changes of policy and without, are run both ways, and the whole kernels are compared. So are small worlds whose tasks fault in every way.
- The shared lock's figures in a `Comparison`. They're compared with that lock's code on a real kernel, for a thousand small workloads, for the study's own, and for 200 with up to 5,000 rounds, 2,000 tasks or 256 cores (test/shared_lock.stet).
- That a `Comparison` doesn't take much longer than its three guards' code does on ordinary kernels, with up to thousands of cores (test/comparing.stet).
- That the locks work. Three tasks on two cores are run under every placement of up to two interruptions, and forty on up to eight cores under noise. So are the sections, and the same code without them fails both. Programs that test no pop are run under each guard too, with too few nodes to go round.
- That a drain visits each core once and in order, and that one which would overflow faults with no lock held. That a stealing pop tries the lists in order, and gives 0 only if it saw each empty, wherever its task is migrated. What each costs, and that they lose nothing under the locks, with up to two interruptions and in crowds.
- That a repeated loser commits once the noise, the fences and changes of its policy stop, if going from its retry address through its commit takes no more than its slice plus its cap, and passes through no other section.
- That one call is about as fast as calls of a million ticks, when tasks work for long and then wait briefly for a word (test/long_waits.stet).
- That an interruption is quick among 200,000 tasks, and that a refused section takes no memory (test/refusals.stet).
- That the timer fires as a slice ends, that a signal is delivered, the order in which tasks run, and that none drops out of its queue.
- Which reason a refusal or a fault gives, where `Assembler` puts a retry address, the noise, the costs and the report's other figures. Random runs are also watched from outside at every tick, and test/large.stet runs 200,000 sections, 20,000 tasks on 256 cores, with changes of policy and without, and 2,000 that drain and steal on as many.

Nothing promises that a task finishes. A storm of signals or fences can starve it, and so can a section that takes more than a slice plus the cap, from its retry address through its commit. A retry that passes through any other section can starve too, however short the way is. Retrying a section from its own start avoids that: have its retry address jump there, as `Assembler` does unless you give it a retry label. If a task starves, `run` fails with `StillRunning`.

In a call, a core, task or label that doesn't exist, or a cap that isn't less than the slice, is the caller's mistake and panics. So does a total that doesn't fit in 64 bits.
