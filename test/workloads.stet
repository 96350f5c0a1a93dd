// A comparison's workload, as a user would write it for an ordinary kernel.
import rseq { Assembler, Config, Counter, FreeList, Guard, Kernel, Noise, Strategy, Workload }

pub data Case { workload: Workload, config: Config, noise: Noise }

// A row of locks comes after the cores' data, and the nodes come after that.
pub fn kernel_for(strategy: Strategy, workload: Workload, config: Config) -> Kernel {
  guard: Guard = match strategy {
    :restart => :restart
    :core_lock => :core_lock(config.cores)
    :shared_lock => :shared_lock(config.cores)
  }

  (counter, list) = (Counter { first: 0, guard }, FreeList { first: 0, guard })
  var code = Assembler(), words = List.filled(2 * config.cores + workload.tasks, 0)
  code.repeat(:r0, (edit round) => {
    round.emit(:work(workload.work))
    if workload.job is :counters { return counter.increment(edit round) }
    empty = round.label()
    list.pop(edit round, :r1)
    round.jump_if_zero(:r1, empty)
    list.push(edit round, :r1)
    round.emit(:add(:r2, :r2, 1))
    round.place(empty)
  })

  code.emit(:halt)
  program = code.finish() catch _ { panic("the program is valid") }
  if workload.job is :free_lists {
    for task in 0..workload.tasks {
      list.stock(edit words, task % config.cores, node: 2 * config.cores + task)
    }
  }

  var kernel = Kernel(config, words)
  for task in 0..workload.tasks { kernel.spawn(program, task % config.cores, workload.rounds) }
  kernel
}
