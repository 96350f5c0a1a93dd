import ./fixtures { adder, first_commit, sections_of, straight, with_rival }
import ./kernel { Config, Kernel }
import ./memory { Costs }
import ./program { Program }
import ./report { Report }
import ./section { Section }
import ./stats { Retries }

fn two_cores() -> Kernel { Kernel(Config { cores: 2 }, words: [0, 0]) }

test "a fence from outside restarts a task before its store, and leaves it running" {
  var kernel = two_cores()
  id = kernel.spawn(adder(), core: 0)
  kernel.advance(3)
  kernel.fence(0)
  expect kernel.running_on(0) == id and kernel.task(id).pc() == 5
  expect kernel.task(id).budget.left == 997

  kernel.run(max_ticks: 100)
  expect kernel.words() == [5, 0]
  expect "{Report.of(kernel)}" == """
    ticks       9 elapsed, 9 busy, 3 lost to retries
    commits     1
    retries     1 (preemption 0, migration 0, signal 0, fence 1)
    extensions  0 (0 ticks borrowed, 0 repaid)
    fences      0
    faults      0
    """
}

test "a fence from outside does nothing after the store, to a waiting task or to an idle core" {
  (ticks, core) = each((4, 0), (0, 0), (3, 1))
  var kernel = two_cores()
  id = kernel.spawn(adder(), core: 0)
  kernel.advance(ticks)
  before = copy kernel
  kernel.fence(core)
  expect kernel == before

  kernel.run(max_ticks: 100)
  expect kernel.now == 5 and kernel.task(id).stats.retries == Retries {}
}

test "a fence fails an extension, and the timer then takes the task off with no second retry" {
  var (kernel, id) = with_rival(sections_of([1099]))
  kernel.advance(5410)
  expect kernel.task(id).budget.debt == 10
  kernel.fence(0)
  kernel.advance(1)
  expect kernel.task(id).state is :waiting
  expect kernel.task(id).stats.retries == Retries { preemption: 2, fence: 1 }

  task = first_commit(edit kernel, id)
  expect task.stats.retries == Retries { preemption: 3, fence: 1 }
  expect (task.budget.turns, task.budget.extensions, task.budget.borrowed) == (5, 2, 110)
}

// Its fence falls in the tick of the adder's store. The core to fence is its argument.
fn fencer() -> Frozen<Program> { straight([:work(3), :fence(:r0)]) }

fn Kernel.finish(edit self) {
  if each(false, true) { @advance_by_ticks(1000) } else { @advance(1000) }
  expect @unfinished == 0
}

test "a fence in the tick of a store comes after it on an earlier core, and before it on a later" {
  core = each(0, 1)
  var kernel = two_cores()
  (victim, caller) = (kernel.spawn(adder(), core), kernel.spawn(fencer(), 1 - core, argument: core))
  kernel.finish()
  expect kernel.words() == if core == 0 { [5, 0] } else { [0, 5] }
  expect kernel.task(victim).stats.retries == Retries { fence: core }
  expect kernel.task(victim).stats.ticks == if core == 0 { 5 } else { 9 }
  expect kernel.task(caller).stats.ticks == 205 and kernel.task(caller).stats.fences == 1
  expect "{Report.of(kernel)}".ends_with("\nfences      1\nfaults      0")
}

test "fencing a core that doesn't exist is a fault, and no fence" {
  var kernel = two_cores()
  kernel.spawn(adder(), 0)
  caller = kernel.spawn(fencer(), 1, argument: each(2, -1, Int.min_value(), Int.max_value()))
  kernel.finish()
  expect kernel.task(caller).state == :faulted(:no_such_core, 1)
  expect Report.of(kernel).stats.fences == 0 and kernel.words() == [5, 0]
}

test "a task that fences its own core pays for it, and restarts nobody" {
  var kernel = two_cores()
  kernel.spawn(adder(), 0)
  caller = kernel.spawn(fencer(), 1, argument: 1)
  kernel.finish()
  expect Report.of(kernel).stats.retries == Retries {} and kernel.words() == [5, 0]
  expect kernel.task(caller).stats.ticks == 205 and kernel.task(caller).stats.fences == 1
}

test "a task doesn't restart itself, even if its fence is free and a section comes next" {
  var program = Program([:fence(:r0), :store(:r0, :r0, 0), :halt, :jump(1)])
  program.register(Section { start: 1, commit: 1, retry: 3 })
  var kernel = Kernel(Config { cores: 1, costs: Costs { fence: 0 } }, [7])
  kernel.spawn(Frozen.of(program), 0)
  kernel.finish()
  expect kernel.now == 3 and Report.of(kernel).stats.retries == Retries {}
}

test "a fence finds a task partway through long work, however far that core could run ahead" {
  core = each(0, 1)
  var kernel = two_cores()
  victim = kernel.spawn(sections_of([(1 << 34) + 1]), core)
  kernel.spawn(straight([:work(1 << 33), :fence(:r0)]), 1 - core, argument: core)
  kernel.run(max_ticks: 1 << 35)
  expect kernel.task(victim).stats.retries == Retries { fence: 1 }
  expect kernel.task(victim).stats.wasted_ticks == (1 << 33) + 1 - core
}
