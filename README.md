# rseq
rseq is a Stet package that simulates a kernel with restartable sequences. Use it to see how per-core counters and free lists work without locks, how often their updates have to start over, and what locks would cost instead.

Tasks run small programs on simulated cores, and time is counted in *ticks*. A *section* is a short run of instructions whose last store *commits* a change. If its task is preempted, migrated, signaled or fenced before that store, the kernel sends the task to the section's *retry address*. A *fence* is how one core interrupts a section on another, to *drain* its counter or *steal* a node from its list.

The tasks on a core take turns, each for a *slice* of ticks. A task that keeps being restarted can borrow a brief *extension* from its next turn, up to a *cap*. Those settings are its *policy*.

## Running a simulation
Add the package to your project with `stet add DIR desk/rseq`, where DIR is this folder. Put this in src/main.stet, and run it with `stet run src/main.stet`. Sixteen tasks each count 10,000 orders on four cores, under random interruptions.

```stet
import desk/rseq { Assembler, Config, Counter, Kernel, Noise, Report }

fn main() {
  orders = Counter { first: 0 }  // Core n counts in word n of memory.
  var code = Assembler()
  code.repeat(:r0, (edit body) => orders.increment(edit body))
  code.emit(:halt)
  program = code.finish()

  var kernel = Kernel(Config { cores: 4 }, words: [0, 0, 0, 0])
  for task in 0..16 { kernel.spawn(program, core: task % 4, argument: 10_000) }  // It's in r0.
  Noise { migrate_every: 2000, signal_every: 1000 }.run(edit kernel, max_ticks: 10_000_000)
  Console.print("{orders.total(kernel)} orders\n{Report.of(kernel)}")
}
```
```text
160000 orders
ticks       345131 elapsed, 1061981 busy, 1167 lost to retries
commits     160000
retries     632 (preemption 377, migration 90, signal 165, fence 0)
extensions  249 (397 ticks borrowed, 397 repaid)
fences      0
faults      0
```

From there, you can do the following. rseq.stet lists every type, and NOTES.md has the exact rules.
- `Comparison.of` runs one workload under each *guard*: sections, a lock per core and a shared lock. Try `stet run demo/main.stet` in this folder. Its ticks come from `Costs`, and aren't any real processor's.
- `Counter` also has `drain`, and `FreeList` has `pop`, `pop_or_steal` and `push`. A pop gives 0 if it finds no node, and a push of 0 does nothing.
- `Kernel` lets you interrupt a task yourself with `preempt`, `migrate`, `signal` and `fence`, and give it its own policy with `set_policy`.
- `Assembler.restartable` makes a section of your own from the instructions in src/instruction.stet. Read the core's number inside it, or a migration can make that stale. A restart doesn't undo a store that came before the commit, so that should only write a word that the task owns, and be safe to repeat.

## Limits
- A task that faults under a lock keeps it, except in a drain that overflows. A signal handler that takes a lock can wait forever for its own task.
- A drain or a steal that's given the wrong number of cores can be wrong with no fault. `FreeList.stock` checks neither its core nor that a node is stocked only once, so a core that doesn't exist doesn't always cause a panic.
- `repeat` accepts r5 to r7 for its count, though counters and free lists overwrite them. A negative count is endless.
- Drains slow a run on hundreds of cores far more than one on 16.
- A comparison of free lists may give each guard a different number of operations, and its `ticks/op` includes the switches during the tasks' own work.
- A task may never finish, and then `run` fails with `StillRunning`. Constant interruptions can starve it. So can a retry that takes more than a slice plus the cap to reach its commit, or that passes through another section.

## What's proved
The proofs cover every way to run a kernel. They say what happens at each step, but not when, and they don't rule out a panic or a task that never finishes.

- A task that's interrupted in a section before its commit goes on from the retry address, and one retry is counted under that cause. Anywhere else, it keeps its place. A signal counts as interrupting when it's delivered. A fence reaches only the task that's running on that core, and never the one that makes it.
- `register` accepts a section exactly if it meets the rules in NOTES.md, and a refusal changes nothing. The kernel's lookup finds exactly the section that holds an address.
- With sections, a counter and what has been drained from it go up by exactly its committed increments, so long as nothing else writes its words.
- With sections, each node that starts on one free list is always on exactly one list, or held by the one task that took it. That's so long as only pops, steals and pushes write the lists' heads, and a task only pushes or writes a node that it holds.
- When its slice ends, a task is extended exactly if it meets the conditions in NOTES.md. It never owes more than the cap that its turn began with, and its next turn is shorter by exactly what it owes.
- `set_policy` changes one task's policy and nothing else, so it restarts nothing.
- No program that `Assembler.finish` accepts runs straight on into its signal handler.

To meet the conditions on counters and lists, keep counters, heads and nodes in different words, write memory only through `Counter` and `FreeList`, and push each node that you pop once, from the same register. proved.stet states them exactly. Nothing is proved of what your own sections compute.

Two things are also checked as the package runs. A task may only go past its slice when it has earned an extension, and every `Comparison` checks that its counters and lists came out right.

## What's only tested
- The timer fires on time, signals get delivered, and the tasks take their turns in order.
- The fast ways to run (`run`, `advance` and `Noise.run`) agree with `advance_by_ticks` on the time and order of everything, and on when a jump out of a section ends an extension.
- `Assembler` sends a retry back to its section's start, so each `increment` commits just once.
- Programs with free lists or drains meet the proofs' conditions. That's tried on four examples.
- A drain visits every core, and a steal gives 0 only if it saw every list empty.
- A task that keeps being restarted commits once the interruptions stop, within the limits above.
- The locks work, and a `Comparison` gives the figures that running their code would.
- The costs, the noise, the reasons for refusals and faults, and the report's other figures are right, and large runs are quick.

To check all of this, run `stet prove --thorough` and then `stet test --thorough --scripts`. To time a large simulation, build bench/study/main.stet with `stet build`, and run it.
