# Notes

## Open questions
None.

## Rules that must always hold
1. A task that's preempted, migrated, signaled or fenced before its committing store restarts at its retry address. One that's interrupted after that store never restarts, so nothing is done twice.
2. Each retry is reported once, under its cause.
3. A section that the kernel couldn't restart safely is refused, and the refusal changes nothing.
4. What a counter holds, plus all that has been drained from it, is exactly its committed increments.
5. No node of a free list is lost or handed out twice, in any mix of pops, stealing pops and pushes. A task may push whatever its pop gave it without testing it, and that spoils no counter, however it's interrupted.
6. With sections, taking a count or a node is one step with its fence. It's no commit, is never left half done, and makes no task wait for another.
7. A stealing pop gives 0 only if it saw each core's list empty when it looked, even if it's migrated meanwhile.
8. An extension never runs past the cap that its turn began with, and each of its ticks comes off that task's next turn. A debt is never spread over turns.
9. Once the noise stops, a repeated loser commits if going from its retry address through its commit takes no more than its slice plus its cap, and passes through no other section. Fences and changes of its policy count as noise.
10. Giving a task a policy never restarts it, and changes no other task. Its turn keeps the ticks that it has left, and its later turns follow the last policy that it was given. A refusal changes nothing.
11. Every way to run a kernel gives the same results, also after a task faults.

## Other rules
- **Turns.** Each core takes its own tasks in turn, and a task changes core only when it's migrated. The timer doesn't interrupt a task that has a core to itself. Moving a task that's waiting is no interruption, and nor is a `yield`.
- **Sections.** A task is inside a section once the instruction before it has finished. It restarts there, though it has no work to lose. A restart puts no register back.
- **Signals.** A signal is delivered before the task's next instruction, and restarts even a task that has no handler. A handler starts with the task's registers, and `resume` puts them all back. While it runs, more signals wait, and they count as one.
- **Faults.** A word outside memory, a core that doesn't exist, a sum that overflows or a `resume` outside the handler ends that task with a fault. The others go on, unless they need a lock that it held, and then they wait forever. A task that halts or faults keeps any node that it holds.
- **Extensions.** An extension only puts off the timer, so any other interruption ends it, and it's owed even if the task didn't commit. It fails if the attempt that it was lent for is restarted after at least one borrowed tick, which may be the one that delivers a signal. It can't fail once that attempt has committed or jumped out. The turn that repays a failed extension is never extended, and a restart in it is a loss like any other. That holds even if the task was left alone on its core, and the attempt went on into that turn before it was restarted.
- **Policies.** A turn keeps the cap, and the losses that earn an extension, that it began with. So a task may owe more than its new cap, and repays it all.
- **Fences.** A fence instruction acts in its first tick, with the cores in their usual order. So a task on an earlier core has already had that tick, and one on a later core spends it at its retry address. A task that fences its own core, or takes from it, pays for a fence and counts one, but never restarts itself. A fence from outside is free and isn't counted. A fence or a taking that faults does nothing and isn't counted. A taking is never counted as an atomic, and can miss the cache even if it finds nothing.
- **Pushes.** A push tests its node for 0 before it enters its section or takes its lock. That takes one tick, which is all that a push of 0 costs, and a retry doesn't repeat it.
- **Drains and steals.** A drain that would overflow faults, keeps what it has already taken in its register, and visits no more cores. A stealing pop that's migrated goes on from the core whose list it first found empty, and takes from the core that it's now on as from any other. Under a lock per core, either one yields if it finds a lock held, and then tries the same lock again.
- **Noise.** Noise keeps its means however a run is divided into calls. The same calls repeat a run, but dividing it differently gives other interruptions.
