// A comparison mustn't take much longer than running its three guards' code on ordinary kernels,
// and has to give the same reports.
import random
import rseq { Comparison, Config, Costs, Job, Noise, Policy, Report, Strategy, Workload }

import ./timing
import ./workloads { Case, kernel_for }

// Returns the reports, if they're right and came quickly enough.
fn compare_quickly(name: Str, case: Case) -> List<Report>? {
  Case { workload, config, noise } = case
  var compared = List<Report>(), real = List<Report>()
  comparing = timing.time(() => {
    comparison = Comparison.of(workload, config, noise, Size.largest())
    compared = comparison.measurements.map(measurement => measurement.report)
  })

  running = timing.time(() => {
    for strategy in Strategy.all {
      var kernel = kernel_for(strategy, workload, config)
      noise.run(edit kernel, Size.largest())
      real.push(Report.of(kernel))
    }
  })

  Console.print("{name} on {config.cores} cores: {comparing} to compare, {running} on kernels")
  if compared == real and timing.is_about_as_fast(comparing, running) { compared } else { none }
}

// Each has many events of one kind, which cost a kernel little. `work` is in ticks, and `atomic` is
// the cost of an exchange.
table Shape   | cores: Int | tasks: Int | rounds: Int | work: Int  | atomic: Int | noise_every: Int {
  turns       | 500        | 1000       | 2           | 3_000_000  | 20          | 100_000
  strikes     | 500        | 40         | 2           | 30_000_000 | 20          | 30
  lone_rounds | 500        | 1          | 500_000     | 20         | 20          | 100_000
  few_tasks   | 500        | 4          | 5000        | 3000       | 20          | 1000
  halts       | 500        | 1000       | 1           | 20         | 20          | 1000
  slow_spins  | 200        | 300        | 1           | 20         | 2000        | 100_000
  lockstep    | 4000       | 2000       | 1           | 20         | 20          | 100_000
}

fn any_case(shape: Shape, seed: Int) -> Case {
  var rng = random.new(seed)
  cores = shape.cores + rng.below(shape.cores)
  every = if shape is :strikes or rng.chance(0.5) { Size.of(shape.noise_every) } else { none }
  Case {
    workload: Workload {
      job: Job.all[rng.below(2)],
      tasks: shape.tasks + rng.below(shape.tasks),
      rounds: shape.rounds,
      work: shape.work + rng.below(shape.work),
    },
    config: Config {
      cores,
      policy: Policy { slice: cores + rng.below(1000) },
      costs: Costs { atomic: shape.atomic, switch: shape.atomic + 50 + rng.below(100) },
    },
    noise: Noise { seed, preempt_every: every, migrate_every: every, signal_every: every },
  }
}

fn is_quick(seed: Int) -> Bool {
  shape = Shape.all[seed % Shape.all.size]
  compare_quickly("seed {seed}, {shape}", any_case(shape, seed)) is not none
}

fn are_long_rounds_right() -> Bool {
  workload = Workload { job: :counters, tasks: 2000, rounds: 5, work: 1_000_000 }
  case = Case { workload, config: Config { cores: 1000 }, noise: Noise {} }
  reports = compare_quickly("long rounds", case) else return false
  reports.map(report => report.elapsed) == [11_000_164, 11_000_414, 11_511_323]
    and (reports[2].stats.atomics, reports[2].stats.cache_misses) == (3_422_294, 3_438_594)
}

// An argument sets the number of generated cases.
fn main() -> u8 {
  count = Env.args().first()?.to_int() else 14
  if List.filled_by(count, is_quick).all(passed => passed) and are_long_rounds_right() {
    0
  } else {
    1
  }
}
