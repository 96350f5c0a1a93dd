// Runs a large program and a large machine, where a slow lookup or scheduler would show.
import rseq { Assembler, Config, Counter, FreeList, Kernel, Noise, Policy, Report }

// Each task runs through all the sections once.
fn check(cores: Size, tasks: Size, sections: Size) -> Bool {
  counter = Counter { first: 0 }
  var code = Assembler(), kernel = Kernel(Config { cores }, List.filled(cores, 0))
  for _ in 0..sections { counter.increment(edit code) }
  code.emit(:halt)
  program = code.finish()
  for task in 0..tasks { kernel.spawn(program, task % cores) }

  Noise { migrate_every: 200, signal_every: 200 }.run(edit kernel, max_ticks: 100_000_000)
  report = Report.of(kernel)
  Console.print("{report}")
  counter.total(kernel) == report.stats.commits == tasks * sections
    and report.stats.retries.total() > 0
}

// Each task steals a node, counts, pushes the node and drains. All the nodes start on core 0.
fn check_reaching(cores: Size, tasks: Size) -> Bool {
  (counter, list) = (Counter { first: 0 }, FreeList { first: cores })
  var code = Assembler(), words = List.filled(3 * cores, 0)
  for node in 2 * cores..3 * cores { list.stock(edit words, core: 0, node) }
  list.pop_or_steal(edit code, :r1, cores)
  code.repeat(:r0, (edit body) => counter.increment(edit body))
  list.push(edit code, :r1)
  counter.drain(edit code, :r2, cores)
  code.emit(:halt)
  program = code.finish()
  var kernel = Kernel(Config { cores }, words)
  for task in 0..tasks { kernel.spawn(program, task % cores, argument: 100) }

  Noise { migrate_every: 200, signal_every: 200 }.run(edit kernel, max_ticks: 100_000_000)
  report = Report.of(kernel)
  Console.print("{report}")
  kernel.tasks.sum(task => task.value(:r2)) == tasks * 100
    and list.nodes(kernel).size == cores
    and report.stats.retries.fence > 0
}

// Every task is offered another policy after each 1,000 ticks.
fn check_policies(cores: Size, tasks: Size) -> Bool {
  counter = Counter { first: 0 }
  var code = Assembler(), kernel = Kernel(Config { cores }, List.filled(cores, 0))
  code.repeat(:r0, (edit body) => counter.increment(edit body))
  code.emit(:halt)
  program = code.finish()
  ids = List.filled_by(tasks, task => kernel.spawn(program, task % cores, argument: 200))

  for round in 0..500 {
    for at, id in ids {
      slice = 1 + (at + round) % 200
      policy = Policy { slice, extension_cap: slice - 1, losses_to_qualify: at % 3 }
      kernel.set_policy(id, policy) catch _ {}
    }

    kernel.advance(1000)
  }

  report = Report.of(kernel)
  Console.print("{report}")
  counter.total(kernel) == tasks * 200 and report.repaid_ticks == report.borrowed_ticks > 0
}

fn main() -> u8 {
  is_right = check(cores: 4, tasks: 8, sections: 200_000)
    and check(cores: 256, tasks: 20_000, sections: 100)
    and check_reaching(cores: 256, tasks: 2000)
    and check_policies(cores: 256, tasks: 20_000)

  if is_right { 0 } else { 1 }
}
