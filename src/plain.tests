// The plain way to run a kernel under noise, which the fast ones are compared with. Every core
// stops for every interruption.
import random

import ./instruction { Ticks }
import ./kernel { Kernel }
import ./noise { Noise }
import ./strikes { Strike, generator }

data Source { cause: Strike, mean: Ticks, due_in: Int }

pub fn run_plainly(noise: Noise, edit kernel: Kernel, max_ticks: Size) {
  var rng = generator(noise.seed, kernel.now), sources = List<Source>(), left = max_ticks
  for at, found in [noise.preempt_every, noise.migrate_every, noise.signal_every] {
    mean = found else continue
    var due_in = gap(edit rng, mean)
    if kernel.now > 0 { due_in = min(due_in, 1 + rng.below(2 * mean)) }
    sources.push(Source { cause: Strike.all[at], mean, due_in })
  }

  while left > 0 and kernel.unfinished > 0 {
    var quiet: Int = left
    for source in sources { quiet = min(quiet, source.due_in) }
    kernel.advance_by_ticks(quiet)
    left -= quiet
    for edit source in sources {
      source.due_in -= quiet
      if source.due_in > 0 { continue }
      strike(edit kernel, source.cause, edit rng)
      source.due_in = gap(edit rng, source.mean)
    }
  }
}

fn gap(edit rng: random.Rng, mean: Ticks) -> Int { 1 + rng.below(2 * mean - 1) }

fn strike(edit kernel: Kernel, cause: Strike, edit rng: random.Rng) {
  cores = kernel.config.cores
  core = rng.below(cores)
  id = kernel.running_on(core) else return
  match cause {
    :preemption => kernel.preempt(id)
    :migration => if cores > 1 {
      kernel.migrate(id, (core + 1 + rng.below(cores - 1)) % cores)
    }
    :signal => kernel.signal(id)
  }
}

// A number below one of the limits, so that small and large ones both come up.
pub fn below_any(edit rng: random.Rng, limits: [Int]) -> Size {
  rng.below(limits[rng.below(limits.size)])
}

fn any_mean(edit rng: random.Rng) -> Ticks? {
  if rng.chance(0.25) { none } else { 1 + below_any(edit rng, [8, 100, 100, 2000]) }
}

pub fn any_noise(edit rng: random.Rng) -> Noise {
  Noise {
    seed: rng.below(1_000_000),
    preempt_every: any_mean(edit rng),
    migrate_every: any_mean(edit rng),
    signal_every: any_mean(edit rng),
  }
}
