// Interrupts a kernel's tasks at random, in a way that a seed repeats.
import random

import ./instruction { Ticks }
import ./kernel { Kernel, StillRunning }
import ./stats { Cause }

// The mean time between interruptions of each kind, over the whole machine, or none for never. Each
// strikes a random core, and does nothing if no task is running there.
pub data Noise {
  seed: Int = 0,
  preempt_every: Ticks? = none,
  migrate_every: Ticks? = none,
  signal_every: Ticks? = none,
}

data Source { cause: Cause, mean: Ticks, due_in: Int }

// Runs the kernel as its own `run` does, but with these interruptions.
pub fn Noise.run(self, edit kernel: Kernel, max_ticks: Size) fails StillRunning {
  var rng = random.new(@seed), sources = List<Source>(), left = max_ticks
  for cause in Cause.all {
    mean = @mean(cause) else continue
    sources.push(Source { cause, mean, due_in: gap(edit rng, mean) })
  }

  while left > 0 and kernel.unfinished > 0 {
    var quiet: Int = left
    for source in sources { quiet = min(quiet, source.due_in) }
    kernel.advance(quiet)
    left -= quiet
    for edit source in sources {
      source.due_in -= quiet
      if source.due_in > 0 { continue }
      strike(edit kernel, source.cause, edit rng)
      source.due_in = gap(edit rng, source.mean)
    }
  }

  kernel.run(max_ticks: 0)
}

fn Noise.mean(self, cause: Cause) -> Ticks? {
  match cause {
    :preemption => @preempt_every
    :migration => @migrate_every
    :signal => @signal_every
  }
}

fn gap(edit rng: random.Rng, mean: Ticks) -> Int { 1 + rng.below(2 * mean - 1) }

fn strike(edit kernel: Kernel, cause: Cause, edit rng: random.Rng) {
  cores = kernel.config.cores
  core = rng.below(cores)
  id = kernel.running_on(core) else return
  match cause {
    :preemption => kernel.preempt(id)
    :migration => if cores > 1 {
      kernel.migrate(id, (core + 1 + rng.below(cores - 1)) % cores)
    }
    :signal => kernel.signal(id)
  }
}
