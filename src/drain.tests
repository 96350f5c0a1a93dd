import random

import ./assembler { Assembler }
import ./budget { Policy }
import ./fixtures { counting_loop, guards, straight }
import ./instruction { Instruction, Ticks }
import ./kernel { Config, Kernel }
import ./memory { Costs }
import ./noise { Noise }
import ./per_core { Counter, Guard }
import ./plain { any_noise }
import ./program { Program }
import ./report { Report }
import ./stats { Retries }

// Four cores count in words 0 to 3, and have their locks in 4 to 7.
fn kernel_with(counts: [Int]) -> Kernel { Kernel(Config { cores: 4 }, counts + [0, 0, 0, 0]) }

// Adds to its argument.
fn drainer(counter: Counter) -> Frozen<Program> {
  var code = Assembler()
  counter.drain(edit code, :r0, cores: 4)
  code.emit(:halt)
  code.finish()
}

test "a drain adds each count to its register, and fences only the cores that had one" {
  guard = each(guards(locks: 4))
  var kernel = kernel_with(if guard is :shared_lock(_) { [13, 0, 0, 0] } else { [7, 0, 5, 1] })
  id = kernel.spawn(drainer(Counter { first: 0, guard }), core: 0, argument: 100)
  kernel.run(max_ticks: 1000)
  task = kernel.task(id)
  expect task.state is :halted and task.value(:r0) == 113 and kernel.words().all(word => word == 0)
  expect task.stats.fences == if guard is :restart { 3 } else { 0 }
  expect task.stats.commits == 0
  expect [task.value(:r1), task.value(:r2), task.value(:r3), task.value(:r4)] == [0, 0, 0, 0]

  // These are the costs in NOTES.md, and a tick to halt.
  expect task.stats.ticks
    == 1 + match guard {
      :restart => 1 + 4 * 4 + 3 * 200
      :core_lock(_) => 1 + 4 * (11 + 20)
      :shared_lock(_) => 14 + 20
    }
}

test "a drain under the shared lock leaves the words after its one alone" {
  var kernel = kernel_with([13, 1, 2, 3])
  kernel.spawn(drainer(Counter { first: 0, guard: :shared_lock(4) }), core: 2)
  kernel.run(max_ticks: 1000)
  expect kernel.words()[..4] == [0, 1, 2, 3]
}

test "a drain that would overflow faults, leaves that count, and holds no lock" {
  guard = each(guards(locks: 4))
  counter = Counter { first: 0, guard }
  (sign, edge) = each((1, Int.max_value()), (-1, Int.min_value()))
  is_shared = guard is :shared_lock(_)
  counts: List<Int> = if is_shared { [13, 0, 0, 0] } else { [7, 0, 5, 1] }
  var kernel = kernel_with(counts.map(count => sign * count))
  id = kernel.spawn(drainer(counter), core: 0, argument: edge - sign * 7)
  kernel.run(max_ticks: 1000)
  task = kernel.task(id)
  expect task.state is :faulted(:overflow, _) and task.stats.fences == Int(guard is :restart)
  expect task.value(:r0) == if is_shared { edge - sign * 7 } else { edge }
  expect counter.total(kernel) == sign * if is_shared { 13 } else { 6 }
  expect kernel.words()[4..] == [0, 0, 0, 0]
}

test "a drain restarts an increment on a core that has a count, and not on one that has none" {
  count = each(0, 7)
  counter = Counter { first: 0 }
  var kernel = kernel_with([count, 0, 0, 0])
  victim = kernel.spawn(counting_loop(counter), core: 0, argument: 1)
  kernel.advance(2)
  id = kernel.spawn(drainer(counter), core: 1)  // It takes after the increment has read its word.
  kernel.run(max_ticks: 1000)
  expect kernel.task(id).value(:r0) == count and counter.total(kernel) == 1
  expect kernel.task(victim).stats.retries == Retries { fence: Int(count > 0) }
}

test "a taking from a core that doesn't exist is a fault, whatever the word holds" {
  count = each(0, 7)
  var kernel = Kernel(Config { cores: 3 }, [0, 0, 0, count])
  id = kernel.spawn(drainer(Counter { first: 0 }), core: 0)
  kernel.run(max_ticks: 1000)
  expect kernel.task(id).state is :faulted(:no_such_core, _) and kernel.words()[3] == count
}

test "a drain waits for a core's lock that's held" {
  var code = Assembler(), kernel = Kernel(Config { cores: 2 }, [7, 5, 0, 1])
  Counter { first: 0, guard: :core_lock(2) }.drain(edit code, :r1, cores: 2)
  code.emit(:halt)
  id = kernel.spawn(code.finish(), core: 0)
  kernel.spawn(straight([:work(500), :store(:r0, :r0, 3)]), core: 1)
  kernel.run(max_ticks: 10_000)
  stats = Report.of(kernel).stats
  expect kernel.task(id).value(:r1) == 12 and kernel.words() == [0, 0, 0, 0]
  expect kernel.now == 604 and stats.atomics == 6 and stats.fences == 0
}

test "a drain of too few cores leaves the others' counts, and doesn't fault" {
  var code = Assembler(), kernel = Kernel(Config { cores: 4 }, [7, 1, 5, 1])
  Counter { first: 0 }.drain(edit code, :r1, cores: 2)
  code.emit(:halt)
  id = kernel.spawn(code.finish(), core: 0)
  kernel.run(max_ticks: 10_000)
  report = Report.of(kernel)
  expect kernel.task(id).value(:r1) == 8 and kernel.words() == [0, 0, 5, 1]
  expect kernel.now == 410 and report.stats.fences == 2 and report.faults == 0
}

// Loads word 2, and then runs the rest.
fn reader(rest: [Instruction]) -> Frozen<Program> { straight([:load(:r1, :r0, 2)] + rest) }

// Core 1 of 2 drains as if there were 3, and then runs the second program. It tries each stride.
fn after_faulty_drain(first: Frozen<Program>, second: Frozen<Program>) -> Kernel {
  var code = Assembler(), kernel = Kernel(Config { cores: 2 }, [0, 0, 0])
  Counter { first: 0 }.drain(edit code, :r1, cores: 3)
  code.emit(:halt)
  kernel.spawn(first, core: 0)
  kernel.spawn(code.finish(), core: 1)
  kernel.spawn(second, core: 1)
  stride = each(1, 100, 1000)
  while kernel.unfinished > 0 { kernel.advance(stride) }
  kernel
}

test "a drain that faults leaves the next task its cache miss, however the kernel is run" {
  kernel = after_faulty_drain(reader([]), reader([]))
  expect kernel.now == 152 and Report.of(kernel).faults == 1
  expect kernel.tasks.map(task => task.stats.cache_misses) == [0, 0, 1]
}

fn writer(work: Ticks, value: Int) -> Frozen<Program> {
  reader([:work(work), :set(:r1, value), :store(:r1, :r0, 0)])
}

test "a drain that faults leaves the others' stores in order, however the kernel is run" {
  kernel = after_faulty_drain(writer(work: 300, value: 1), writer(work: 170, value: 2))
  expect kernel.now == 364 and kernel.words() == [2, 0, 0]
}

test "two tasks drain while sixteen count, and nothing is lost" {
  set_time_limit(120s)
  counter = Counter { first: 0, guard: each(guards(locks: 4)) }
  var code = Assembler(), kernel = kernel_with([0, 0, 0, 0])
  code.repeat(:r0, (edit body) => {
    counter.drain(edit body, :r1, cores: 4)
    body.emit(:work(500))
  })

  code.emit(:halt)
  for task in 0..16 {
    kernel.spawn(counting_loop(counter), task % 4, argument: 10_000)
  }

  drainers = List.filled_by(2, core => kernel.spawn(code.finish(), core, argument: 100))
  noise = Noise { preempt_every: 200, migrate_every: 200, signal_every: 200 }
  noise.run(edit kernel, max_ticks: 1_000_000_000)
  drained = drainers.sum(id => kernel.task(id).value(:r1))
  expect drained > 0 and counter.total(kernel) + drained == 160_000
  expect Report.of(kernel).faults == 0
}

test "what's held and what's drained come to the commits, wherever a run stops" (seed: u32) {
  var rng = random.new(seed), code = Assembler()
  (counter, cores) = (Counter { first: 0 }, 1 + rng.below(4))
  code.repeat(:r0, (edit body) => {
    for _ in 0..1 + rng.below(8) { counter.increment(edit body) }
    counter.drain(edit body, :r1, cores)
  })

  code.emit(:halt)
  policy = Policy { slice: 20 + rng.below(100), extension_cap: rng.below(20) }
  costs = Costs { cache_miss: rng.below(5), signal: 1, switch: rng.below(5), fence: rng.below(5) }
  var kernel = Kernel(Config { cores, policy, costs }, [0, 0, 0, 0])
  for _ in 0..1 + rng.below(8) { kernel.spawn(code.finish(), rng.below(cores), argument: 20) }
  for _ in 0..100 {
    any_noise(edit rng).run(edit kernel, max_ticks: rng.below(30)) catch _ {}
    kernel.fence(rng.below(cores))
    drained = kernel.tasks.sum(task => task.value(:r1))
    expect counter.total(kernel) + drained == Report.of(kernel).stats.commits
  }
}

// `resume` puts the registers back, so each handler keeps its sum in the word that its argument
// names.
test "handlers can drain, even in the middle of their tasks' drains" (seed: u8) {
  counter = Counter { first: 0 }
  var code = Assembler(), kernel = Kernel(Config { costs: Costs { fence: 9 } }, List.filled(12, 0))
  code.emit(:set(:r3, 30))
  code.repeat(:r3, (edit body) => {
    for _ in 0..5 { counter.increment(edit body) }
    counter.drain(edit body, :r1, cores: 4)
  })

  code.emit(:halt)
  code.on_signal((edit handler) => {
    handler.emit(:load(:r1, :r0, 0))
    counter.drain(edit handler, :r1, cores: 4)
    handler.emit(:store(:r1, :r0, 0))
  })

  for task in 0..8 { kernel.spawn(code.finish(), task % 4, argument: 4 + task) }
  Noise { seed, migrate_every: 300, signal_every: 300 }.run(edit kernel, max_ticks: 10_000_000)
  expect kernel.words()[4..].sum() > 0
  expect kernel.words().sum() + kernel.tasks.sum(task => task.value(:r1)) == 8 * 30 * 5
}
