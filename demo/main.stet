// A trading desk counts its orders on four cores, and then asks what locks would have cost.
import rseq { Assembler, Comparison, Config, Counter, Job, Kernel, Noise, Policy, Report, Workload }

fn main() {
  // Each task handles as many orders as its argument says, and counts each on its current core.
  orders = Counter { first: 0 }
  var code = Assembler()
  code.repeat(:r0, (edit body) => {
    body.emit(:work(3))
    orders.increment(edit body)
  })

  code.emit(:halt)
  program = code.finish()

  config = Config { cores: 4, policy: Policy { slice: 1000, extension_cap: 50 } }
  var kernel = Kernel(config, words: List.filled(4, 0))
  for task in 0..16 { kernel.spawn(program, core: task % 4, argument: 10_000) }

  noise = Noise { seed: 7, migrate_every: 2000, signal_every: 1000 }
  noise.run(edit kernel, max_ticks: 10_000_000)
  Console.print("counters    {kernel.words()}, which sum to {orders.total(kernel)}")
  Console.print("{Report.of(kernel)}")

  for job in Job.all {
    comparison =
      Comparison.of(Workload { job, rounds: 2000 }, config, noise, max_ticks: 100_000_000)
    Console.print("\n{job}\n{comparison}")
  }
}
