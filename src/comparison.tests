import ./memory { Costs }

test "with nobody to contend with, the costs are those of the instructions" {
  workload = Workload { job: :counters, tasks: 1, rounds: 1000 }
  comparison = Comparison.of(workload, Config { cores: 1 }, Noise {}, max_ticks: 100_000)

  // The loop takes 2 ticks and the increment 3. Reading the core takes 1 more, where a lock takes 6
  // or 7, and 20 for its exchange.
  expect "{comparison}" == """
    guard          ticks/op  elapsed  atomics  misses  retries
    restartable         6.0   26,002        0       0        0
    lock per core      31.0   51,002    1,000       0        0
    shared lock        32.0   52,002    1,000       0        0
    """
}

test "on a busy, noisy machine, sections cost least and a shared lock most" {
  workload = Workload { job: each(Job.all), tasks: 8, rounds: 200 }
  noise = Noise { migrate_every: 1000, signal_every: 500 }
  [restart, per_core, shared] = Comparison.of(workload, Config {}, noise, 10_000_000).measurements
    else panic("there are three strategies")

  expect restart.ticks_per_operation < per_core.ticks_per_operation < shared.ticks_per_operation
  expect restart.operations >= restart.report.stats.commits >= 1600
  expect restart.report.stats.retries.total() > 0 and restart.report.stats.atomics == 0
  expect shared.operations == if workload.job is :counters { 1600 } else { 3200 }
}

test "sections lose to locks when they're seldom left alone for long enough" {
  workload = Workload { job: :counters, tasks: 1, rounds: 200 }
  config = Config { cores: 1, costs: Costs { atomic: 0, switch: 0 } }
  costs = Comparison.of(workload, config, Noise { preempt_every: 3 }, 10_000_000).measurements
  expect costs[0].ticks_per_operation > costs[1].ticks_per_operation
}

test "work that doesn't finish in time isn't measured" {
  expect Comparison.of(
    Workload { job: :counters },
    Config {},
    Noise {},
    max_ticks: 100,
  ) fails StillRunning { tasks: 16 }
}
