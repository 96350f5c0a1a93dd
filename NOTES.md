# Notes

## Open questions
None.

## Rules that must always hold
1. If my task is preempted, migrated, signaled or fenced before its committing store, it restarts at its retry address.
2. If it's interrupted after that store, it never restarts, so nothing is done twice.
3. What a counter holds, plus all that has been drained from it, is exactly its committed increments.
4. No node of a free list is lost or handed out twice, in any mix of pops, stealing pops and pushes.
5. An extension never runs past the cap that its turn began with, and each of its ticks comes off that task's next turn. A debt is never spread over turns.
6. A range that the kernel couldn't restart safely is refused, and the refusal changes nothing.
7. Each retry is reported once, under its cause.
8. A task that pushes whatever its pop gave it, without testing it, loses no node and spoils no counter, however it's interrupted.
9. Once the noise stops, a repeated loser commits if going from its retry address through its commit takes no more than its slice plus its cap, and passes through no other section. Fences and changes of its policy count as noise.
10. With ranges, taking a count or a node is one step with its fence. It's no commit, is never left half done, and makes no task wait for another.
11. A stealing pop gives 0 only if it saw each core's list empty when it looked, even if it's migrated meanwhile.
12. Every way to run a kernel gives the same results, also after a task faults.
13. Giving a task a policy never restarts it, and changes no other task. Its turn keeps the ticks that it has left, and its later turns follow the last policy that it was given. A refusal changes nothing.

## Other rules
- A repeated loser is a task that has been restarted a set number of times, for any cause, since its last clean turn, which is one with a commit and no restart.
- A task is inside a range once it has reached the first instruction, which is when the one before has finished. It restarts there, though it has no work to lose.
- A range may store before its commit, and a restart doesn't undo that.
- Registering a range for one task may copy its program.
- A signal is delivered before the task's next instruction. While its handler runs, more signals wait, and they count as one. A task with no handler is restarted all the same.
- Code may jump to its handler, and a program that's written by hand may also run straight on into it.
- A handler starts with the task's registers, and `resume` puts them all back. A restart puts none back.
- A word outside memory, a core that doesn't exist, a sum that overflows or a `resume` outside the handler ends that task with a fault, and the others go on.
- A task that halts or faults while it holds a node keeps it. The kernel doesn't put it back on a list.
- A push tests its node for 0 before it enters its range or takes its lock. That takes one tick, which is all that a push of 0 costs, and a retry doesn't repeat it.
- Each core takes its own tasks in turn, and a task changes core only when it's migrated. A task that has a core to itself isn't interrupted by the timer.
- Moving a task that's waiting is no interruption, and nor is a `yield`.
- A task can't register a range that it's partway through.
- An extension only puts off the timer. It ends when the task commits, leaves the range or is interrupted in another way, and it's owed even if the task didn't get to commit.
- An extension fails if the attempt that it was lent for is restarted, for any cause, after at least one borrowed tick. The turn that repays it is never extended, even on another core, and a restart in that turn is a loss like any other. The turn after that is a full slice, and can be extended.
- An extension that ends in a commit or a jump out of the range hasn't failed, even if the task is then restarted in another range.
- The tick that delivers a signal can be a borrowed one, so a signal that's delivered just as the slice ends makes a failed extension of one tick.
- If a task is left alone on its core during an extension, its attempt goes on into the turn that repays. A restart there still fails the extension, and it's that turn which isn't extended.
- One call to run a kernel is about as fast as many short ones, and a comparison never takes much longer than running its three guards' code on ordinary kernels.
- Noise keeps its means however a run is divided into calls. The same calls repeat a run, but dividing it differently gives other interruptions.
- A fence instruction acts in its first tick, with the cores in their usual order. So a task on an earlier core has already had that tick, and one on a later core spends it at its retry address.
- A task never restarts itself, even if a fence of its own core is free and a range comes next. That fence is still paid for and counted.
- A fence from outside costs nothing, and isn't counted among the fences. Noise makes none.
- A taking from the core that the task is on is a fence like any other. Looking at a core that has nothing is no fence, though it can miss the cache. Neither is counted as an atomic.
- A fence or a taking that faults fences nobody, takes nothing and isn't counted.
- A drain that would overflow keeps what it has already taken in its register, and visits no more cores. Under a lock, it lets go of the lock before it faults.
- A stealing pop that's migrated goes on from the core whose list it first found empty. If that brings it to the core that it's now on, it takes from there as from any other.
- Under a lock per core, a drain or a stealing pop that finds a lock held yields, and then tries the same lock again.
- A turn keeps the cap, and the losses that earn an extension, that it began with. So a task may owe more than its new cap, and repays it all.
- A policy is refused if what the task owes would leave its next turn no tick. If its slice has run out, another task is waiting and it can still be extended, that counts all that it may yet borrow, so no extension is cut short. The caller can try again once the task's next turn has begun.
- If a task is given a policy earlier in its turn, any extension of that turn also stops one tick short of the new slice, even if that costs the attempt.
