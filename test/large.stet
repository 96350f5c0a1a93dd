// Runs a large program and a large machine, where a slow lookup or scheduler would show.
import rseq { Assembler, Config, Counter, Kernel, Noise, Report }

// Each task runs through all the sections once.
fn check(cores: Size, tasks: Size, sections: Size) -> Bool {
  counter = Counter { first: 0 }
  var code = Assembler(), kernel = Kernel(Config { cores }, List.filled(cores, 0))
  for _ in 0..sections { counter.increment(edit code) }
  code.emit(:halt)
  program = code.finish()
  for task in 0..tasks { kernel.spawn(program, task % cores) }

  Noise { migrate_every: 200, signal_every: 200 }.run(edit kernel, max_ticks: 100_000_000)
  report = Report.of(kernel)
  Console.print("{report}")
  counter.total(kernel) == report.stats.commits == tasks * sections
    and report.stats.retries.total() > 0
}

fn main() -> u8 {
  is_right =
    check(cores: 4, tasks: 8, sections: 200_000) and check(cores: 256, tasks: 20_000, sections: 100)

  if is_right { 0 } else { 1 }
}
