# Notes

## Open questions
None.

## Rules that must always hold
1. A task that's preempted, migrated, signaled or fenced before its committing store restarts at its retry address. One that's interrupted after that store never restarts, so nothing is done twice.
2. Each retry is reported once, under its cause.
3. A section that the kernel couldn't restart safely is refused, and the refusal changes nothing.
4. What a counter holds, plus all that has been drained from it, is exactly its committed increments.
5. No node of a free list is lost or handed out twice, in any mix of pops, stealing pops and pushes. A task may push whatever its pop gave it without testing it, and that spoils no counter, however it's interrupted.
6. With sections, taking a count or a node is one step with its fence. It's no commit, is never left half done, and makes no task wait for another.
7. A stealing pop gives 0 only if it saw each core's list empty when it looked, even if it's migrated meanwhile.
8. An extension never runs past the cap that its turn began with, and each of its ticks comes off that task's next turn. A debt is never spread over turns.
9. Once the noise stops, a repeated loser commits if going from its retry address through its commit takes no more than its slice plus its cap, and passes through no other section. Fences and changes of its policy count as noise.
10. Giving a task a policy never restarts it, and changes no other task. Its turn keeps the ticks that it has left, and its later turns follow the last policy that it was given. A refusal changes nothing.
11. Every way to run a kernel gives the same results, also after a task faults.

## Other rules
- **Turns.** Each core takes its own tasks in turn, and a task changes core only when it's migrated. The timer doesn't interrupt a task that has a core to itself. Moving a task that's waiting is no interruption, and nor is a `yield`.
- **Sections.** A task is inside a section once the instruction before it has finished. It restarts there, though it has no work to lose. A restart puts no register back. `Kernel.register` adds a section for one task alone, which may copy its program, and the task mustn't be partway through it. A section is accepted if:
  - it ends with a store, and has at most `max_length` instructions, which is 32 unless the caller passes another
  - it has no `exchange`, `absorb`, `fence`, `take_count`, `take_node`, `yield`, `resume` or `halt`, and no jump back into itself, though it may jump out
  - no jump from outside, and no signal handler, enters it after its start
  - it overlaps no other, and no retry address is inside any section
- **Signals.** A signal is delivered before the task's next instruction, and restarts even a task that has no handler. A handler starts with the task's registers, and `resume` puts them all back, so one that drains has to store its sum. While it runs, more signals wait, and they count as one. `Assembler.finish` refuses a handler that doesn't come just after a `halt`, a `resume` or a jump that's always taken, but gives any other reason first. A hand-written `Program` isn't checked for that.
- **Faults.** A word outside memory, a core that doesn't exist, a sum that overflows or a `resume` outside the handler ends that task with a fault. The others go on, unless they need a lock that it held, and then they wait forever. A task that halts or faults keeps any node that it holds. `run` succeeds once every task has halted or faulted.
- **Panics.** In a call, a core, task or label that doesn't exist, or a cap that isn't less than the slice, is the caller's mistake and panics, apart from the limits in README.md. So does a total that doesn't fit in 64 bits.
- **Extensions.** A task's *losses* are its restarts, for any cause, since its last turn with a commit and no restart, and enough of them make it a *repeated loser*. Its *limit* is its turn's cap, or one less than its next turn's slice if that's lower. When its slice ends and another task is waiting, a repeated loser is extended if it's inside a section, has a limit above 0 and isn't repaying a failed extension. That lasts until it commits, leaves the section, is interrupted in another way or reaches its limit, and is owed even if it didn't commit. An extension *fails* if the attempt that it was lent for is restarted after at least one borrowed tick, which may be the one that delivers a signal. The turn that repays it is then not extended, on any core, and a restart in that turn is a loss like any other. That holds even if the task was left alone on its core, and the attempt went on into that turn before it was restarted.
- **Policies.** A task starts with the kernel's policy, and `set_policy` costs no ticks. A turn keeps the cap, and the losses that earn an extension, that it began with. So a task may owe more than its new cap, and repays it all. A policy is refused if the task has ended, or if what it owes would leave its next turn no tick. During an extension, while another task waits, that counts all that it may yet borrow, and the caller can try again once the next turn has begun. A short slice that's given earlier in the turn lowers the limit instead, even if that costs the attempt.
- **Fences.** A fenced task keeps its core and the rest of its turn, and may enter its section again at once, so a fence and then a store of your own isn't safe. A *taking* of a count or a node fences that core only if it finds something. A fence instruction acts in its first tick, with the cores in their usual order. So a task on an earlier core has already had that tick, and one on a later core spends it at its retry address. A task that fences its own core, or takes from it, pays for a fence and counts one, but never restarts itself. A fence from outside is free and isn't counted. A fence or a taking that faults does nothing and isn't counted. A taking is never counted as an atomic, and can miss the cache even if it finds nothing.
- **Pushes.** A push tests its node for 0 before it enters its section or takes its lock. That takes one tick, which is all that a push of 0 costs, and a retry doesn't repeat it. Any other number has to be a node that the task holds.
- **Drains and steals.** A drain adds each core's count to its register, from core 0 upward, and leaves 0. One that would overflow faults, keeps what it has already taken, and visits no more cores. A stealing pop tries the other cores in rising order, wrapping round. If it's migrated, it goes on from the core whose list it first found empty, and takes from the core that it's now on as from any other. Under a lock per core, either one yields if it finds a lock held, and then tries the same lock again.
- **Costs.** An instruction takes one tick, and `Costs` adds more for an exchange, a word that another core used last, a signal, a switch and a fence. With sections and the default costs, and before cache misses, a `fence` takes 201 ticks. A drain takes 1, plus 4 for each core, plus 200 for each that has a count. A stealing pop takes 6 if its own list has a node, and otherwise 5, plus about 7 for each other list that it tries, plus 200 if it takes one. If the locks are free, a drain takes 1 plus 31 for each core with a lock per core. With the shared lock it takes 34, and a stealing pop is a plain one. That lock is a test-and-set that yields after 16 tries.
- **Speed.** One call to run a kernel is about as fast as many short ones, and a comparison never takes much longer than running its three guards' code on ordinary kernels.
- **Noise.** Noise makes no fences. It keeps its means however a run is divided into calls. The same calls repeat a run, but dividing it differently gives other interruptions.
