// Times a trading desk's study: a long program on a small and a large machine, and then the
// comparison with locks. The results go to standard output, and the times to the log.
import random
import rseq {
  Assembler, Comparison, Config, Counter, FreeList, Job, Kernel, Noise, Program, Report, Workload,
}

const max_cores = 256
const orders = Counter { first: 0 }
const buffers = FreeList { first: max_cores }
const noise = Noise { seed: 1, preempt_every: 1000, migrate_every: 1000, signal_every: 1000 }

const spare_buffers = 1000
const sections_per_batch = 100

// Has 2,000 sections in 20 batches. A task goes round until it has done its argument's batches.
fn desk_program() -> Frozen<Program> {
  var code = Assembler(), rng = random.new(1)
  done = code.label()
  again = code.here()
  for _ in 0..20 {
    emit_batch(edit code, edit rng)
    code.emit(:add(:r0, :r0, -1))
    code.jump_if_zero(:r0, done)
  }

  code.jump(again)
  code.place(done)
  code.emit(:halt)
  code.finish()
}

fn emit_batch(edit code: Assembler, edit rng: random.Rng) {
  var left = sections_per_batch
  while left > 0 {
    code.emit(:work(1 + rng.below(50)))
    if left == 1 or rng.chance(0.5) {
      orders.increment(edit code)
      left -= 1
    } else {
      empty = code.label()
      buffers.pop(edit code, :r1)
      code.emit(:work(1 + rng.below(50)))
      code.jump_if_zero(:r1, empty)
      buffers.push(edit code, :r1)
      code.place(empty)
      left -= 2
    }
  }
}

fn run_desk(program: Frozen<Program>, cores: Size, tasks: Size) {
  nodes = tasks + spare_buffers
  var words = List.filled(2 * max_cores + nodes, 0)
  for node in 0..nodes {
    buffers.stock(edit words, node % cores, node: 2 * max_cores + node)
  }

  var kernel = Kernel(Config { cores }, words)
  batches = 20_000_000 / sections_per_batch / tasks
  for task in 0..tasks { kernel.spawn(program, task % cores, argument: batches) }

  noise.run(edit kernel, Size.largest())
  Console.print("{tasks} tasks on {cores} cores\n{Report.of(kernel)}")
  Console.print("{orders.total(kernel)} orders, {buffers.nodes(kernel).size} free buffers\n")
}

fn main() {
  began = Clock.monotonic()
  program = desk_program()
  Log.line("assembling: {Clock.monotonic() - began}")

  for (cores, tasks) in [(16, 64), (256, 20_000)] {
    running = Clock.monotonic()
    run_desk(program, cores, tasks)
    Log.line("{cores} cores: {Clock.monotonic() - running}")
  }

  for job in Job.all {
    comparing = Clock.monotonic()
    workload = Workload { job, tasks: 64, rounds: 2000 }
    Console.print("{job}\n{Comparison.of(workload, Config { cores: 16 }, noise, Size.largest())}\n")
    Log.line("comparing {job}: {Clock.monotonic() - comparing}")
  }
}
