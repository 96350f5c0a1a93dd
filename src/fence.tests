import ./assembler { Assembler }
import ./instruction { Instruction }
import ./kernel { Config, Kernel }
import ./memory { Costs }
import ./program { Program }
import ./report { Report }
import ./section { Section }
import ./stats { Retries }

// The README's hand-written task, which adds 5 to its core's word.
pub fn adder() -> Frozen<Program> {
  var program = Program([
    :read_core(:r1),
    :load(:r2, :r1, 0),
    :add(:r2, :r2, 5),
    :store(:r2, :r1, 0),
    :halt,
    :jump(0),
  ])

  program.register(Section { start: 0, commit: 3, retry: 5 })
  Frozen.of(program)
}

fn program_of(code: List<Instruction>) -> Frozen<Program> { Frozen.of(Program(code + [:halt])) }

fn two_cores() -> Kernel { Kernel(Config { cores: 2 }, words: [0, 0]) }

test "a fence from outside restarts a task before its store, and leaves it running" {
  var kernel = two_cores()
  id = kernel.spawn(adder(), core: 0)
  kernel.advance(3)
  kernel.fence(0)
  expect kernel.running_on(0) == id and kernel.task(id).pc() == 5
  expect kernel.task(id).budget.left == 997

  kernel.run(max_ticks: 100)
  expect kernel.words() == [5, 0]
  expect "{Report.of(kernel)}" == """
    ticks       9 elapsed, 9 busy, 3 lost to retries
    commits     1
    retries     1 (preemption 0, migration 0, signal 0, fence 1)
    extensions  0 (0 ticks borrowed, 0 repaid)
    fences      0
    faults      0
    """
}

test "a fence from outside does nothing after the store, to a waiting task or to an idle core" {
  (ticks, core) = each((4, 0), (0, 0), (3, 1))
  var kernel = two_cores()
  id = kernel.spawn(adder(), core: 0)
  kernel.advance(ticks)
  before = copy kernel
  kernel.fence(core)
  expect kernel == before

  kernel.run(max_ticks: 100)
  expect kernel.now == 5 and kernel.task(id).stats.retries == Retries {}
}

test "a fence fails an extension, and the timer then takes the task off with no second retry" {
  var code = Assembler(), kernel = Kernel(Config { cores: 1 }, [0])
  code.restartable((edit section) => {
    section.emit(:work(1098))
    section.emit(:store(:r0, :r0, 0))
  })

  code.emit(:halt)
  id = kernel.spawn(code.finish(), 0)
  kernel.spawn(program_of([:work(1_000_000)]), 0)
  kernel.advance(5410)
  expect kernel.task(id).budget.debt == 10
  kernel.fence(0)
  kernel.advance(1)
  expect kernel.task(id).state is :waiting
  expect kernel.task(id).stats.retries == Retries { preemption: 2, fence: 1 }

  stride = each(1, 50)  // The plain way to run, and the fast one.
  while kernel.task(id).stats.commits == 0 and kernel.now < 100_000 { kernel.advance(stride) }
  task = kernel.task(id)
  expect task.stats.retries == Retries { preemption: 3, fence: 1 }
  expect (task.budget.turns, task.budget.extensions, task.budget.borrowed) == (5, 2, 110)
}

// Its fence falls in the tick of the adder's store. The core to fence is its argument.
fn fencer() -> Frozen<Program> { program_of([:work(3), :fence(:r0)]) }

fn Kernel.finish(edit self) {
  if each(false, true) { @advance_by_ticks(1000) } else { @advance(1000) }
  expect @unfinished == 0
}

test "a fence in the tick of a store comes after it on an earlier core, and before it on a later" {
  core = each(0, 1)
  var kernel = two_cores()
  (victim, caller) = (kernel.spawn(adder(), core), kernel.spawn(fencer(), 1 - core, argument: core))
  kernel.finish()
  expect kernel.words() == if core == 0 { [5, 0] } else { [0, 5] }
  expect kernel.task(victim).stats.retries == Retries { fence: core }
  expect kernel.task(victim).stats.ticks == if core == 0 { 5 } else { 9 }
  expect kernel.task(caller).stats.ticks == 205 and kernel.task(caller).stats.fences == 1
  expect "{Report.of(kernel)}".ends_with("\nfences      1\nfaults      0")
}

test "fencing a core that doesn't exist is a fault, and no fence" {
  var kernel = two_cores()
  kernel.spawn(adder(), 0)
  caller = kernel.spawn(fencer(), 1, argument: each(2, -1, Int.min_value(), Int.max_value()))
  kernel.finish()
  expect kernel.task(caller).state == :faulted(:no_such_core, 1)
  expect Report.of(kernel).stats.fences == 0 and kernel.words() == [5, 0]
}

test "a task that fences its own core pays for it, and restarts nobody" {
  var kernel = two_cores()
  kernel.spawn(adder(), 0)
  caller = kernel.spawn(fencer(), 1, argument: 1)
  kernel.finish()
  expect Report.of(kernel).stats.retries == Retries {} and kernel.words() == [5, 0]
  expect kernel.task(caller).stats.ticks == 205 and kernel.task(caller).stats.fences == 1
}

test "a task doesn't restart itself, even if its fence is free and a section comes next" {
  var program = Program([:fence(:r0), :store(:r0, :r0, 0), :halt, :jump(1)])
  program.register(Section { start: 1, commit: 1, retry: 3 })
  var kernel = Kernel(Config { cores: 1, costs: Costs { fence: 0 } }, [7])
  kernel.spawn(Frozen.of(program), 0)
  kernel.finish()
  expect kernel.now == 3 and Report.of(kernel).stats.retries == Retries {}
}

test "a fence finds a task partway through long work, however far that core could run ahead" {
  core = each(0, 1)
  var code = Assembler(), kernel = two_cores()
  code.restartable((edit section) => {
    section.emit(:work(1 << 34))
    section.emit(:store(:r0, :r0, 0))
  })

  code.emit(:halt)
  victim = kernel.spawn(code.finish(), core)
  kernel.spawn(program_of([:work(1 << 33), :fence(:r0)]), 1 - core, argument: core)
  kernel.run(max_ticks: 1 << 35)
  expect kernel.task(victim).stats.retries == Retries { fence: 1 }
  expect kernel.task(victim).stats.wasted_ticks == (1 << 33) + 1 - core
}
