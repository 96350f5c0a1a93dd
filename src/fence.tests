import ./assembler { Assembler }
import ./instruction { Instruction }
import ./kernel { Config, Kernel }
import ./program { Program }
import ./report { Report }
import ./section { Section }
import ./stats { Retries }

// The README's hand-written task, which adds 5 to its core's word.
fn adder() -> Frozen<Program> {
  var program = Program([
    :read_core(:r1),
    :load(:r2, :r1, 0),
    :add(:r2, :r2, 5),
    :store(:r2, :r1, 0),
    :halt,
    :jump(0),
  ])

  program.register(Section { start: 0, commit: 3, retry: 5 })
  Frozen.of(program)
}

fn program_of(code: List<Instruction>) -> Frozen<Program> { Frozen.of(Program(code + [:halt])) }

fn two_cores() -> Kernel { Kernel(Config { cores: 2 }, words: [0, 0]) }

test "a fence from outside restarts a task before its store, and leaves it running" {
  var kernel = two_cores()
  id = kernel.spawn(adder(), core: 0)
  kernel.advance(3)
  kernel.fence(0)
  expect kernel.running_on(0) == id and kernel.task(id).pc() == 5
  expect kernel.task(id).budget.left == 997

  kernel.run(max_ticks: 100)
  expect kernel.words() == [5, 0]
  expect "{Report.of(kernel)}" == """
    ticks       9 elapsed, 9 busy, 3 lost to retries
    commits     1
    retries     1 (preemption 0, migration 0, signal 0, fence 1)
    extensions  0 (0 ticks borrowed, 0 repaid)
    faults      0
    """
}

test "a fence from outside does nothing after the store, to a waiting task or to an idle core" {
  (ticks, core) = each((4, 0), (0, 0), (3, 1))
  var kernel = two_cores()
  id = kernel.spawn(adder(), core: 0)
  kernel.advance(ticks)
  before = copy kernel
  kernel.fence(core)
  expect kernel == before

  kernel.run(max_ticks: 100)
  expect kernel.now == 5 and kernel.task(id).stats.retries == Retries {}
}

test "a fence fails an extension, and the timer then takes the task off with no second retry" {
  var code = Assembler(), kernel = Kernel(Config { cores: 1 }, [0])
  code.restartable((edit section) => {
    section.emit(:work(1098))
    section.emit(:store(:r0, :r0, 0))
  })

  code.emit(:halt)
  id = kernel.spawn(code.finish(), 0)
  kernel.spawn(program_of([:work(1_000_000)]), 0)
  kernel.advance(5410)
  expect kernel.task(id).budget.debt == 10
  kernel.fence(0)
  kernel.advance(1)
  expect kernel.task(id).state is :waiting
  expect kernel.task(id).stats.retries == Retries { preemption: 2, fence: 1 }

  stride = each(1, 50)  // The plain way to run, and the fast one.
  while kernel.task(id).stats.commits == 0 and kernel.now < 100_000 { kernel.advance(stride) }
  task = kernel.task(id)
  expect task.stats.retries == Retries { preemption: 3, fence: 1 }
  expect (task.budget.turns, task.budget.extensions, task.budget.borrowed) == (5, 2, 110)
}
