// This file is only here for its proof, and the package's users can't import it.
import ./src/counting { only_counts }
import ./src/kernel { Config, Kernel, TaskId }
import ./src/per_core { Counter }
import ./src/program { Program }
import ./src/report { Report }

pub type Event =
  | spawn(program: Frozen<Program>, core: Size, argument: Int)
  | advance(ticks: Size)
  | preempt(TaskId)
  | migrate(TaskId, core: Size)
  | signal(TaskId)

// On any machine, and whatever happens in whatever order, the per-core counters sum to exactly the
// number of committed increments.
pub fn counters_add_up(
  config: Config,
  counter: Counter,
  memory_size: Size,
  events: [Event],
) -> Bool {
  require counter.first + config.cores <= memory_size
  proved require every event in events {
    if event is :spawn(program, _, _) { only_counts(program, counter.first) }
  }

  claim result

  var kernel = Kernel(config, List.filled(memory_size, 0))
  for event in events {
    invariant kernel.adds_up(counter.first)

    match event {
      :spawn(program, core, argument) => kernel.spawn(program, core, argument)
      :advance(ticks) => kernel.advance_by_ticks(ticks)
      :preempt(id) => kernel.preempt(id)
      :migrate(id, core) => kernel.migrate(id, core)
      :signal(id) => kernel.signal(id)
    }
  }

  counter.total(kernel) == Report.of(kernel).stats.commits
}
