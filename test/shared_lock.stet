// Comparison works out the shared lock's figures without running its code. This runs that code on a
// real kernel, at a study's size and past it, and expects the same report to the tick.
import random
import rseq { Comparison, Config, Costs, Job, Noise, Policy, Report, Workload }

import ./workloads { Case, kernel_for }

fn agrees(case: Case) -> Bool {
  Case { workload, config, noise } = case
  var kernel = kernel_for(:shared_lock, workload, config)
  noise.run(edit kernel, Size.largest())
  modeled = Comparison.of(workload, config, noise, Size.largest()).measurements[2]
  real = Report.of(kernel)
  pushes = kernel.tasks.sum(task => task.value(:r2))
  is_same =
    modeled.report == real and modeled.operations == workload.tasks * workload.rounds + pushes
  if not is_same {
    Console.print("{case}\nmodeled:\n{modeled.report}\nreal:\n{real}")
  }

  is_same
}

fn any_scaled_mean(edit rng: random.Rng, scale: Int) -> Size? {
  if rng.chance(0.25) {
    none
  } else {
    200 * scale + rng.below([2000, 100_000][rng.below(2)] * scale)
  }
}

// The most cores, tasks and rounds, and how many times longer everything takes. The last has costs
// up to the highest that the model takes.
const shapes = [
  (6, 12, 5000, 1),
  (24, 80, 500, 1),
  (6, 2000, 4, 1),
  (256, 400, 3, 1),
  (8, 20, 50, 11_000),
]

// The model takes every one of these machines, so none is compared with itself.
fn any_case(seed: Int) -> Case {
  var rng = random.new(seed)
  (cores, tasks, rounds, scale) = shapes[seed % shapes.size]
  (cache_miss, exchange) = (rng.below(60 * scale), rng.below(30 * scale))
  switch = cache_miss + exchange + 3 + rng.below([2, 200 * scale][rng.below(2)])
  Case {
    workload: Workload {
      job: Job.all[rng.below(2)],
      tasks: 1 + rng.below(tasks),
      rounds: 1 + rng.below(rounds),
      work: 1 + rng.below([30, 3000][rng.below(2)] * scale),
    },
    config: Config {
      cores: 1 + rng.below(cores),
      policy: Policy { slice: 256 * scale + rng.below(3000 * scale) },
      costs: Costs { cache_miss, atomic: exchange, signal: rng.below(60 * scale), switch },
    },
    noise: Noise {
      seed,
      preempt_every: any_scaled_mean(edit rng, scale),
      migrate_every: any_scaled_mean(edit rng, scale),
      signal_every: any_scaled_mean(edit rng, scale),
    },
  }
}

// The comparison in bench/study.
fn study(job: Job) -> Case {
  Case {
    workload: Workload { job, tasks: 64, rounds: 2000 },
    config: Config { cores: 16 },
    noise: Noise { seed: 1, preempt_every: 1000, migrate_every: 1000, signal_every: 1000 },
  }
}

// An argument sets the number of generated cases.
fn main() -> u8 {
  count = Env.args().first()?.to_int() else 200
  cases = Job.all.map(study) + List.filled_by(count, any_case)
  if cases.count(case => not agrees(case)) == 0 { 0 } else { 1 }
}
