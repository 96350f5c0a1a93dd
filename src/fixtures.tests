// The settings, programs and kernels that more than one file of tests uses.
import random

import ./assembler { Assembler }
import ./budget { Policy }
import ./instruction { Address, Instruction, Ticks }
import ./kernel { Config, Kernel, TaskId }
import ./memory { Costs }
import ./per_core { Counter, Guard }
import ./program { Program }
import ./section { Section }
import ./task { Task }

pub const free = Costs { cache_miss: 0, atomic: 0, signal: 0, switch: 0, fence: 0 }

// Has no extensions.
pub fn fixed(slice: Ticks) -> Policy { Policy { slice, extension_cap: 0 } }

// Any task that's in a section as its slice ends is extended.
pub const eager = Config {
  cores: 2,
  policy: Policy { slice: 10, extension_cap: 5, losses_to_qualify: 0 },
  costs: free,
}

pub const store = Instruction.store(:r0, :r0, 0)

// One of each kind, with any locks starting at this word.
pub fn guards(locks: Size) -> [Guard; 3] { [:restart, :core_lock(locks), :shared_lock(locks)] }

// Has any cap that the slice allows, and needs up to `max_losses` to earn an extension.
pub fn any_policy(edit rng: random.Rng, slice: Ticks, max_losses: Size = 2) -> Policy {
  Policy { slice, extension_cap: rng.below(slice), losses_to_qualify: rng.below(max_losses + 1) }
}

// Runs these instructions, in no section, and halts.
pub fn straight(code: [Instruction]) -> Frozen<Program> { Frozen.of(Program(code + [:halt])) }

pub fn worker(ticks: Ticks = 1_000_000) -> Frozen<Program> { straight([:work(ticks)]) }

// Increments as often as its argument says.
pub fn emit_counting_loop(counter: Counter, edit code: Assembler) {
  code.repeat(:r0, (edit body) => counter.increment(edit body))
}

// Does just that, and halts.
pub fn counting_loop(counter: Counter = Counter { first: 0 }) -> Frozen<Program> {
  var code = Assembler()
  emit_counting_loop(counter, edit code)
  code.emit(:halt)
  code.finish()
}

pub const increment_section = Section { start: 1, commit: 4, retry: 6 }

// Works for `lead` ticks, and then takes four to add 1 to its core's word. The handler clobbers r0.
pub fn unprotected_increment(lead: Ticks = 1, handler: Address? = 7) -> Program {
  code: List<Instruction> = [
    :work(lead),
    :read_core(:r1),
    :load(:r2, :r1, 0),
    :add(:r2, :r2, 1),
    :store(:r2, :r1, 0),
    :halt,
    :jump(1),
    :set(:r0, -1),
    :resume,
  ]

  Program(code, handler)
}

// The same, with `increment_section` registered.
pub fn increment(lead: Ticks = 1, handler: Address? = 7) -> Frozen<Program> {
  var program = unprotected_increment(lead, handler)
  program.register(increment_section)
  Frozen.of(program)
}

// Starts in a section that adds 5 to its core's word in four ticks, and has no handler.
pub fn adder() -> Frozen<Program> {
  var program = Program([
    :read_core(:r1),
    :load(:r2, :r1, 0),
    :add(:r2, :r2, 5),
    :store(:r2, :r1, 0),
    :halt,
    :jump(0),
  ])

  program.register(Section { start: 0, commit: 3, retry: 5 })
  Frozen.of(program)
}

// Runs sections of these lengths back to back, and halts. Each is some work and a store.
pub fn sections_of(lengths: [Ticks]) -> Frozen<Program> {
  var code = Assembler()
  for length in lengths {
    code.restartable((edit section) => {
      section.emit(:work(length - 1))
      section.emit(store)
    })
  }

  code.emit(:halt)
  code.finish()
}

// Runs a section of `length` one-tick instructions as often as its argument says. A retry takes one
// more tick, to jump back.
pub fn store_loop(lead: Ticks, length: Ticks) -> Frozen<Program> {
  var code = Assembler()
  code.repeat(:r0, (edit round) => {
    round.emit(:work(lead))
    round.restartable((edit section) => {
      for _ in 0..length { section.emit(:store(:r1, :r1, 0)) }
    })
  })

  code.emit(:halt)
  code.finish()
}

// The task shares core 0 with one that only works.
pub fn with_rival(
  program: Frozen<Program>,
  config: Config = Config { cores: 1 },
) -> (Kernel, TaskId) {
  var kernel = Kernel(config, [0])
  id = kernel.spawn(program, 0)
  kernel.spawn(worker(1_000_000_000), 0)
  (kernel, id)
}

// Returns the task as it is after its first commit, and before its next turn.
pub fn first_commit(edit kernel: Kernel, id: TaskId) -> Task {
  stride = each(1, 50)  // The plain way to run, and the fast one.
  while kernel.task(id).stats.commits == 0 {
    expect kernel.now < 100_000
    kernel.advance(stride)
  }

  kernel.task(id)
}
