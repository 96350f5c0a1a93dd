import random

import ./budget { Policy }
import ./fixtures { any_policy }
import ./memory { Costs }
import ./plain { any_noise, below_any, run_plainly }

test "with nobody to contend with, the costs are those of the instructions" {
  workload = Workload { job: :counters, tasks: 1, rounds: 1000 }
  comparison = Comparison.of(workload, Config { cores: 1 }, Noise {}, max_ticks: 100_000)

  // The loop takes 2 ticks and the increment 3. Reading the core takes 1 more, where a lock takes 6
  // or 7, and 20 for its exchange.
  expect "{comparison}" == """
    guard          ticks/op  elapsed  atomics  misses  retries
    restartable         6.0   26,002        0       0        0
    lock per core      31.0   51,002    1,000       0        0
    shared lock        32.0   52,002    1,000       0        0
    """
}

test "on a busy, noisy machine, sections cost least and a shared lock most" {
  workload = Workload { job: each(Job.all), tasks: 8, rounds: 200 }
  noise = Noise { migrate_every: 1000, signal_every: 500 }
  [restart, per_core, shared] = Comparison.of(workload, Config {}, noise, 10_000_000).measurements
    else panic("there are three strategies")

  expect restart.ticks_per_operation < per_core.ticks_per_operation < shared.ticks_per_operation
  expect restart.operations >= restart.report.stats.commits >= 1600
  expect restart.report.stats.retries.total() > 0 and restart.report.stats.atomics == 0
  expect shared.operations == if workload.job is :counters { 1600 } else { 3200 }
}

test "sections lose to locks when they're seldom left alone for long enough" {
  workload = Workload { job: :counters, tasks: 1, rounds: 200 }
  config = Config { cores: 1, costs: Costs { atomic: 0, switch: 0 } }
  costs = Comparison.of(workload, config, Noise { preempt_every: 3 }, 10_000_000).measurements
  expect costs[0].ticks_per_operation > costs[1].ticks_per_operation
}

test "work that doesn't finish in time isn't measured" {
  expect Comparison.of(
    Workload { job: :counters },
    Config {},
    Noise {},
    max_ticks: 100,
  ) fails StillRunning { tasks: 16 }
}

test "work that's too long ever to be counted runs out of time, and isn't measured" {
  workload = Workload { job: :counters, tasks: 200, rounds: Size.largest() }
  expect Comparison.of(workload, Config {}, Noise {}, 1000) fails StillRunning { tasks: 200 }
}

// Most of these machines are ones that contention.stet can model, and some only just.
fn any_config(edit rng: random.Rng) -> Config {
  (cache_miss, exchange) = (below_any(edit rng, [2, 8, 50]), below_any(edit rng, [2, 8, 30]))
  switch = cache_miss + exchange + 2 + below_any(edit rng, [4, 60])
  cores = 1 + below_any(edit rng, [4, 8, 20])
  slice = cores + below_any(edit rng, [20, 200, 1500])
  Config {
    cores,
    policy: any_policy(edit rng, slice),
    costs: Costs { cache_miss, atomic: exchange, signal: below_any(edit rng, [3, 60]), switch },
  }
}

fn check_measurement(strategy: Strategy, seed: Int) {
  var rng = random.new(seed)
  workload = Workload {
    job: Job.all[rng.below(2)],
    tasks: 1 + below_any(edit rng, [6, 30]),
    rounds: 1 + rng.below(6),
    work: 1 + below_any(edit rng, [3, 30, 500]),
  }

  config = any_config(edit rng)
  noise = any_noise(edit rng)
  check_run(strategy, workload, config, noise, below_any(edit rng, [3000, 50_000, 50_000]))
}

fn check_run(
  strategy: Strategy,
  workload: Workload,
  config: Config,
  noise: Noise,
  max_ticks: Size,
) {
  var kernel = kernel_for(strategy, workload, config)
  run_plainly(noise, edit kernel, max_ticks)
  if kernel.unfinished > 0 {
    expect measure(strategy, workload, config, noise, max_ticks) fails StillRunning { tasks }
      and tasks == kernel.unfinished
    return
  }

  measurement = measure(strategy, workload, config, noise, max_ticks: kernel.now)
  pushes = kernel.tasks.sum(task => task.value(:r2))
  expect measurement.report == Report.of(kernel)
  expect measurement.operations == workload.tasks * workload.rounds + pushes
  expect measure(strategy, workload, config, noise, max_ticks: kernel.now - 1) fails _
}

test "any measurement is that of a kernel that's run plainly" (strategy: Strategy, seed: u32) {
  check_measurement(strategy, seed)
}

test "a thousand fixed workloads cost the shared lock what they do plainly" {
  set_time_limit(120s)
  for seed in 0..1000 { check_measurement(:shared_lock, seed) }
}

// A small number, one at the edge of 32 bits, or the largest that a setting can be.
fn any_size(edit rng: random.Rng) -> Ticks {
  [1, 1, 2 + rng.below(9), (1 << 32) - 1, 1 << 32, Size.largest(), Size.largest()][rng.below(7)]
}

test "a short run goes as a plain one does, however large its settings are" (seed: u32) {
  var rng = random.new(seed)
  slice = any_size(edit rng)
  config = Config {
    cores: [1, 3, 200][rng.below(3)],
    policy: Policy { slice, extension_cap: slice - 1, losses_to_qualify: any_size(edit rng) - 1 },
    costs: Costs {
      cache_miss: any_size(edit rng),
      atomic: any_size(edit rng),
      signal: any_size(edit rng),
      switch: any_size(edit rng),
    },
  }

  workload = Workload {
    job: Job.all[rng.below(2)],
    tasks: [1, 3, 200][rng.below(3)],
    rounds: any_size(edit rng),
    work: any_size(edit rng),
  }

  noise = Noise {
    seed: [Int.min_value(), seed, Int.max_value()][rng.below(3)],
    preempt_every: any_size(edit rng),
    migrate_every: any_size(edit rng),
    signal_every: any_size(edit rng),
  }

  for strategy in Strategy.all {
    check_run(strategy, workload, config, noise, max_ticks: 200)
    var fast = kernel_for(strategy, workload, config), plain = copy fast
    for _ in 0..2 {
      noise.run(edit fast, 100) catch _ {}
      run_plainly(noise, edit plain, 100)
      expect fast == plain
    }
  }
}

// With this seed, no task comes to a core that one has left, so all finish, after many turns.
test "tasks that leave endless switches behind them are measured as a kernel's are" {
  config = Config { cores: 1000, costs: Costs { cache_miss: 0, atomic: 0, switch: Size.largest() } }
  workload = Workload { job: :counters, tasks: 8, rounds: 1, work: 15_000 }
  noise = Noise { seed: 61342, migrate_every: 1 }
  var kernel = kernel_for(:shared_lock, workload, config)
  noise.run(edit kernel, 16_000)
  expect measure(:shared_lock, workload, config, noise, 16_000).report == Report.of(kernel)
}

// test/shared_lock.stet would otherwise compare a kernel with a kernel.
test "the model takes a study's machines, and those at the edge of what test/ tries" {
  expect contention.can_model(Config { cores: each(16, 256) })
  costs = Costs { cache_miss: 660_000, atomic: 330_000, switch: 990_003 }
  expect contention.can_model(Config { cores: 256, policy: Policy { slice: 256 }, costs })
}
