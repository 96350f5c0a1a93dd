import random

import ./budget { Policy }
import ./fixtures { counting_loop }
import ./kernel { Config }
import ./memory { Costs }
import ./plain { below_any }
import ./program { Program }
import ./report { Report }
import ./stats { Cause }
import ./task { Task }

fn spinner() -> Frozen<Program> { Frozen.of(Program([:jump(0)])) }

// There is only one task, so the timer never interrupts it.
fn report_under(noise: Noise, max_ticks: Size = 1_000_000, cores: Size = 2) -> Report {
  var kernel = Kernel(Config { cores }, [0, 0])
  kernel.spawn(counting_loop(), 0, argument: 2000)
  noise.run(edit kernel, max_ticks)
  Report.of(kernel)
}

test "each kind of noise causes only its own kind of retry" {
  (noise, cause) = each(
    (Noise { preempt_every: 50 }, Cause.preemption),
    (Noise { migrate_every: 50 }, Cause.migration),
    (Noise { signal_every: 50 }, Cause.signal),
  )

  stats = report_under(noise).stats
  expect stats.retries.of(cause) == stats.retries.total() > 10 and stats.commits == 2000
}

test "a seed repeats its run" {
  noise = Noise { seed: 1, migrate_every: 200, signal_every: 200 }
  expect report_under(noise) == report_under(noise)
  expect report_under(noise) != report_under(Noise { ..noise, seed: 2 })
}

test "noise that's absent, very rare or impossible interrupts nothing" {
  expect report_under(Noise {}).stats.retries.total() == 0
  expect report_under(Noise { signal_every: Size.largest() }).stats.signals == 0
  expect report_under(Noise { migrate_every: 1 }, cores: 1).stats.retries.total() == 0
}

test "a run that's carried on in short pieces is still interrupted" {
  var kernel = Kernel(Config { cores: 1 }, [])
  id = kernel.spawn(spinner(), 0)
  for _ in 0..1000 {
    Noise { signal_every: 1000 }.run(edit kernel, max_ticks: 100) catch _ {}
  }

  expect 70 <= kernel.task(id).stats.signals <= 130
}

// The interruptions that these tasks have had, if only noise has ended their turns.
fn strikes_on(tasks: [Task]) -> Int {
  tasks.sum(task => task.stats.signals + task.budget.turns - Int(task.state is :running))
}

// Each margin is over six standard deviations.
test "noise keeps its mean, and favors no core, however a run is divided" (seed: u32) {
  var rng = random.new(seed)
  mean = 1 + rng.below(20)
  cause = Strike.all[rng.below(3)]
  noise = match cause {
    :preemption => Noise { seed, preempt_every: mean }
    :migration => Noise { seed, migrate_every: mean }
    :signal => Noise { seed, signal_every: mean }
  }

  // A core always has a task running, and nothing but the noise interrupts it.
  policy = Policy { slice: Size.largest() }
  var kernel = Kernel(Config { cores: 2, policy, costs: Costs { signal: 0, switch: 0 } }, [])
  for task in 0..400 { kernel.spawn(spinner(), task % 2) }

  longest = 1 + below_any(edit rng, [4, 40, 400])
  var left = 1000 * mean
  while left > 0 {
    ticks = min(1 + rng.below(longest), left)
    noise.run(edit kernel, ticks) catch _ {}
    left -= ticks
    if rng.chance(0.1) { kernel.advance(rng.below(10)) }
  }

  expect 800 <= strikes_on(kernel.tasks) <= 1200
  if cause is not :migration {
    for core in 0..2 {
      expect 350 <= strikes_on(kernel.tasks.filter(task => task.core == core)) <= 650
    }
  }
}

test "a storm that lets nothing finish runs out of time" {
  expect report_under(Noise { signal_every: 1 }, 50_000, cores: 1) fails StillRunning { tasks: 1 }
}
