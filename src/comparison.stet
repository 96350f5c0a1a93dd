// Runs the same work under restartable sections and under locks, and compares what it cost.
import parallel
import unicode

import ./assembler { Assembler }
import ./contention
import ./instruction { Ticks }
import ./kernel { Config, CoreCount, Kernel, StillRunning }
import ./noise { Noise }
import ./per_core { Counter, FreeList, Guard }
import ./program { Program }
import ./report { Report }

// In each round, a task adds 1 to a counter, or takes a node from a free list and gives it back.
pub type Job = counters | free_lists
pub type Count = Size where it >= 1

pub data Workload {
  job: Job,
  tasks: Count = 16,  // They start spread evenly over the cores.
  rounds: Count = 10_000,
  work: Ticks = 20,  // What a task computes by itself in each round.
}

// This may overflow for a workload that hasn't been run to its end.
fn Workload.all_rounds(self) -> Int { @tasks * @rounds }

pub table Strategy | title: Str {
  restart          | "restartable"
  core_lock        | "lock per core"
  shared_lock      | "shared lock"
}

pub data Measurement {
  strategy: Strategy,
  operations: Int,  // Increments, pushes and pops.
  // All that the cores did apart from the workload's own work, including waiting and switching.
  ticks_per_operation: F64,
  report: Report,
}

pub data Comparison { measurements: List<Measurement> }

// Fails if any one strategy takes more than max_ticks.
pub fn Comparison.of(
  workload: Workload,
  config: Config,
  noise: Noise,
  max_ticks: Size,
) -> Comparison fails StillRunning {
  measurements =
    parallel.map(Strategy.all, strategy => measure(strategy, workload, config, noise, max_ticks))
  Comparison { measurements }
}

fn measure(
  strategy: Strategy,
  workload: Workload,
  config: Config,
  noise: Noise,
  max_ticks: Size,
) -> Measurement fails StillRunning {
  (report, pushes) = if strategy is :shared_lock and contention.can_model(config) {
    start = first_words(strategy, workload, config.cores)
    (modeled, words) = contention.run(workload, config, start, noise, max_ticks)
    check_data(workload, Kernel(config, words))
    (modeled, if workload.job is :free_lists { workload.all_rounds() } else { 0 })
  } else {
    var kernel = kernel_for(strategy, workload, config)
    noise.run(edit kernel, max_ticks)
    check_data(workload, kernel)
    (Report.of(kernel), kernel.tasks.sum(task => task.value(:r2)))
  }

  operations = workload.all_rounds() + pushes
  overhead = report.busy_ticks() - workload.all_rounds() * workload.work
  Measurement { strategy, operations, ticks_per_operation: F64(overhead) / F64(operations), report }
}

// A cost would mean nothing if the work had come out wrong.
fn check_data(workload: Workload, kernel: Kernel) {
  is_intact = match workload.job {
    :counters => Counter { first: 0 }.total(kernel) == workload.all_rounds()
    :free_lists => (FreeList { first: 0 }.nodes(kernel).size catch _ { -1 }) == workload.tasks
  }

  if not is_intact { panic("every guard keeps its data intact") }
}

// Memory has a word of data for each core, then a lock for each core, and then a node for each
// task.
fn first_words(strategy: Strategy, workload: Workload, cores: CoreCount) -> List<Int> {
  var words = List.filled(2 * cores + workload.tasks, 0)
  if workload.job is :free_lists {
    list = FreeList { first: 0, guard: guard_for(strategy, cores) }
    for task in 0..workload.tasks { list.stock(edit words, task % cores, node: 2 * cores + task) }
  }

  words
}

fn guard_for(strategy: Strategy, cores: CoreCount) -> Guard {
  match strategy {
    :restart => :restart
    :core_lock => :core_lock(cores)
    :shared_lock => :shared_lock(cores)
  }
}

fn kernel_for(strategy: Strategy, workload: Workload, config: Config) -> Kernel {
  cores = config.cores
  guard = guard_for(strategy, cores)
  var kernel = Kernel(config, first_words(strategy, workload, cores))
  program = program_for(workload, Counter { first: 0, guard }, FreeList { first: 0, guard })
  for task in 0..workload.tasks {
    kernel.spawn(program, task % cores, argument: workload.rounds)
  }

  kernel
}

// A task that finds its list empty has nothing to push, so it counts its pushes in r2.
// contention.stet follows this code's timing, so change the two together.
fn program_for(workload: Workload, counter: Counter, list: FreeList) -> Frozen<Program> {
  var code = Assembler()
  code.repeat(:r0, (edit round) => {
    round.emit(:work(workload.work))
    match workload.job {
      :counters => counter.increment(edit round)
      :free_lists => {
        empty = round.label()
        list.pop(edit round, :r1)
        round.jump_if_zero(:r1, empty)
        list.push(edit round, :r1)
        round.emit(:add(:r2, :r2, 1))
        round.place(empty)
      }
    }
  })

  code.emit(:halt)
  code.finish() catch _ { panic("the workloads' programs are valid") }
}

Comparison is Shown {
  fn text(self) -> Text {
    var rows: List<List<Text>> = [["guard", "ticks/op", "elapsed", "atomics", "misses", "retries"]]
    for Measurement { strategy, ticks_per_operation, report, .. } in @measurements {
      stats = report.stats
      counts = [report.elapsed, stats.atomics, stats.cache_misses, stats.retries.total()]
      cells: List<Text> = [strategy.title, ticks_per_operation.to_fixed(1)]
      rows.push(cells + counts.map(count => count.with_commas()))
    }

    unicode.format_table(rows, [:left, :right, :right, :right, :right, :right]).trim_end()
  }
}
