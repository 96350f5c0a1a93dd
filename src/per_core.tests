import random

import ./budget { Policy }
import ./fixtures { emit_counting_loop, free, guards }
import ./kernel { Config, StillRunning }
import ./memory { Costs }
import ./noise { Noise }
import ./plain { any_noise }
import ./program { Program }
import ./report { Report }

// Two cores have their data in words 0 and 1, and their locks in 2 and 3. The nodes are 4 to 6.

// Three tasks that each do the operation once, and again in their handler if no lock forbids it.
fn small_world(
  words: List<Int>,
  guard: Guard,
  is_registered: Bool,
  operation: fn(edit Assembler),
) -> Kernel {
  var code = Assembler()
  operation(edit code)
  code.emit(:halt)
  code.on_signal((edit handler) => if guard is :restart { operation(edit handler) })
  program = code.finish()
  chosen = if is_registered { program } else { Frozen.of(Program(program.code, program.handler)) }

  var kernel = Kernel(Config { cores: 2, costs: free }, words)
  for core in [0, 0, 1] { kernel.spawn(chosen, core) }
  kernel
}

// Counts the runs that end badly, out of all those with up to this many interruptions, each of any
// kind, on either core and at any tick.
fn bad_runs(start: Kernel, interruptions: Int, is_good: fn(Kernel) -> Bool) -> Int {
  var kernel = copy start, bad = 0
  while kernel.unfinished > 0 {
    if kernel.now > 1000 { return bad + 1 }
    for core in 0..if interruptions > 0 { 2 } else { 0 } {
      id = kernel.running_on(core) else continue
      for kind in 0..4 {
        var branch = copy kernel
        match kind {
          0 => branch.preempt(id)
          1 => branch.migrate(id, 1 - core)
          2 => branch.signal(id)
          else => branch.fence(core)
        }

        bad += bad_runs(branch, interruptions - 1, is_good)
      }
    }

    kernel.advance(1)
  }

  bad + Int(not (kernel.tasks.all(task => task.state is :halted) and is_good(kernel)))
}

fn bad_counts(guard: Guard, is_registered: Bool, interruptions: Int) -> Int {
  counter = Counter { first: 0, guard }
  start =
    small_world([0, 0, 0, 0], guard, is_registered, (edit code) => counter.increment(edit code))
  bad_runs(start, interruptions, kernel => {
    handled = if guard is :restart { kernel.tasks.sum(task => task.stats.signals) } else { 0 }
    commits = kernel.tasks.sum(task => task.stats.commits)
    counter.total(kernel) == 3 + handled
      and commits == if guard is :restart and is_registered { 3 + handled } else { 0 }
  })
}

test "no two interruptions lose or repeat a count that's being drained, under any guard" {
  set_time_limit(120s)
  guard = each(guards(locks: 2))
  counter = Counter { first: 0, guard }
  var code = Assembler()
  counter.increment(edit code)
  counter.drain(edit code, :r1, cores: 2)
  code.emit(:halt)
  var start = Kernel(Config { cores: 2, costs: free }, [0, 0, 0, 0])
  for core in [0, 1, 1] { start.spawn(code.finish(), core) }
  expect bad_runs(start, interruptions: 2, kernel => {
    counter.total(kernel) == 0 and kernel.tasks.sum(task => task.value(:r1)) == 3
  }) == 0
}

// Each task takes two nodes and gives them back in the same order, which would fool a
// compare-and-swap. Core 1 has only one node, so some pops find nothing.
fn bad_lists(
  guard: Guard,
  is_registered: Bool,
  interruptions: Int,
  tests_pops: Bool = true,
  steals: Bool = false,
) -> Int {
  list = FreeList { first: 0, guard }
  var words = List.filled(7, 0)
  for (core, node) in [(0, 4), (0, 5), (1, 6)] { list.stock(edit words, core, node) }
  start = small_world(words, guard, is_registered, (edit code) => {
    list.pop(edit code, :r1)
    if steals { list.pop_or_steal(edit code, :r2, cores: 2) } else { list.pop(edit code, :r2) }
    for register in [Register.r1, :r2] {
      skip = code.label()
      if tests_pops { code.jump_if_zero(register, skip) }
      list.push(edit code, register)
      code.place(skip)
    }
  })

  bad_runs(start, interruptions, kernel => {
    nodes = list.nodes(kernel) catch _ { return false }
    nodes == Set.of([4, 5, 6])
  })
}

test "no three interruptions lose or repeat an increment" {
  expect bad_counts(:restart, is_registered: true, interruptions: 3) == 0
}

test "no two interruptions lose a node or hand one out twice" {
  expect bad_lists(:restart, is_registered: true, interruptions: 2) == 0
}

test "the locks keep counters and lists safe from any two interruptions" {
  guard = each(Guard.core_lock(2), Guard.shared_lock(2))
  expect bad_counts(guard, is_registered: true, interruptions: 2) == 0
  expect bad_lists(guard, is_registered: true, interruptions: 2) == 0
}

test "no two interruptions harm a list whose tasks never test a pop, under any guard" {
  guard = each(guards(locks: 2))
  expect bad_lists(guard, is_registered: true, interruptions: 2, tests_pops: false) == 0
}

test "no two interruptions harm a list whose tasks steal, under any guard" {
  set_time_limit(120s)
  guard = each(guards(locks: 2))
  expect bad_lists(guard, is_registered: true, interruptions: 2, steals: true) == 0
}

test "without their sections, counters and lists only work until they're interrupted" {
  expect bad_counts(:restart, is_registered: false, interruptions: 0) == 0
  expect bad_counts(:restart, is_registered: false, interruptions: 1) > 0
  expect bad_lists(:restart, is_registered: false, interruptions: 0) == 0
  expect bad_lists(:restart, is_registered: false, interruptions: 1) > 0
}

// Takes three nodes, scribbles on their links and gives them back. The word after a node says
// whether it's in use, and the task faults if it's handed one that is.
fn borrow_nodes(list: FreeList, edit code: Assembler) {
  registers = [Register.r1, :r2, :r3]
  for node in registers {
    skip = code.label()
    list.pop(edit code, node)
    code.jump_if_zero(node, skip)
    code.emit(:store(node, node, 0))
    code.emit(:set(:r4, 1))
    code.emit(:exchange(:r4, node, 1))
    code.jump_if_zero(:r4, skip)
    code.emit(:load(:r4, :r4, -2))
    code.place(skip)
  }

  for node in registers {
    skip = code.label()
    code.jump_if_zero(node, skip)
    code.emit(:store(:r4, node, 1))
    list.push(edit code, node)
    code.place(skip)
  }
}

// Eight cores have their heads, counters and locks in the first 24 words.
fn keeps_data_in_a_crowd(guard: Guard, is_registered: Bool, seed: Int) -> Bool {
  (list, counter) = (FreeList { first: 0, guard }, Counter { first: 8, guard })
  var rng = random.new(seed), code = Assembler(), words = List.filled(24 + 2 * 60, 0)
  code.repeat(:r0, (edit body) => {
    borrow_nodes(list, edit body)
    counter.increment(edit body)
  })

  code.emit(:halt)
  code.on_signal((edit handler) => if guard is :restart { borrow_nodes(list, edit handler) })
  program = code.finish()
  chosen = if is_registered { program } else { Frozen.of(Program(program.code, program.handler)) }

  cores = 2 + rng.below(7)
  nodes = List.filled_by(60, at => 24 + 2 * at)
  for node in nodes { list.stock(edit words, rng.below(cores), node) }
  policy = Policy { slice: 20 + rng.below(100), extension_cap: rng.below(20) }
  costs = Costs { cache_miss: rng.below(5), atomic: 1, signal: 1, switch: rng.below(5) }
  var kernel = Kernel(Config { cores, policy, costs }, words)
  for task in 0..40 { kernel.spawn(chosen, task % cores, argument: 20) }

  noise = Noise { seed, preempt_every: 30, migrate_every: 30, signal_every: 100 }
  noise.run(edit kernel, max_ticks: 10_000_000)
  found = list.nodes(kernel) catch _ { return false }
  kernel.tasks.all(task => task.state is :halted)
    and found == Set.of(nodes)
    and counter.total(kernel) == 40 * 20
}

test "a crowd that writes in its nodes never shares or loses one, under any guard" (seed: u32) {
  set_time_limit(120s)
  guard = guards(locks: 16)[seed % 3]
  expect keeps_data_in_a_crowd(guard, is_registered: true, seed)
}

test "without its sections, a crowd that writes in its nodes spoils its data" {
  expect not keeps_data_in_a_crowd(:restart, is_registered: false, seed: each(0..3))
}

test "a list that loops or leaves memory is reported" {
  next = each(1, 2, -1)
  kernel = Kernel(Config { cores: 1 }, [1, next])
  expect FreeList { first: 0 }.nodes(kernel) fails BrokenList { node: next }
}

test "a counter under a shared lock totals its one word, and not its neighbors" {
  counter = Counter { first: 0, guard: :shared_lock(1) }
  var code = Assembler(), kernel = Kernel(Config { cores: 4 }, [0, 0, 70, 7])
  counter.increment(edit code)
  code.emit(:halt)
  kernel.spawn(code.finish(), core: 3)
  kernel.run(max_ticks: 100)
  expect counter.total(kernel) == 1
}

test "a core can pop the node that it was stocked with, under a shared lock too" {
  list = FreeList { first: 0, guard: :shared_lock(2) }
  var code = Assembler(), words = [0, 0, 0, 0]
  list.stock(edit words, core: 1, node: 3)
  list.pop(edit code, :r1)
  code.emit(:halt)
  var kernel = Kernel(Config { cores: 2 }, words)
  id = kernel.spawn(code.finish(), core: 1)
  kernel.run(max_ticks: 100)
  expect kernel.task(id).value(:r1) == 3
}

// Other data fills every word that the guard's description leaves free.
test "under any guard, the host sees just the data that the tasks do" (seed: u32) {
  var rng = random.new(seed)
  cores = 1 + rng.below(4)
  guard = guards(locks: 8)[rng.below(3)]
  (list, counter) = (FreeList { first: 0, guard }, Counter { first: 4, guard })
  var words = List.filled_by(20, _ => 1 + rng.below(19))
  for first in [0, 4, 8] {
    words[first..first + if guard is :shared_lock(_) { 1 } else { cores }].fill(0)
  }

  var code = Assembler()
  list.pop(edit code, :r1)
  counter.increment(edit code)
  code.emit(:halt)

  // Each task is on a core that has been given a node for it.
  nodes = List.filled_by(rng.below(9), at => 12 + at)
  homes = nodes.map(_ => rng.below(cores))
  for at, node in nodes { list.stock(edit words, homes[at], node) }
  var kernel = Kernel(Config { cores }, words)
  for core in homes { kernel.spawn(code.finish(), core) }
  expect list.nodes(kernel) == Set.of(nodes) and counter.total(kernel) == 0

  kernel.run(max_ticks: 100_000)
  expect kernel.tasks.map(task => task.value(:r1)).sorted() == nodes
  expect list.nodes(kernel).is_empty() and counter.total(kernel) == nodes.size
}

test "a push of 0 leaves the counter in word 0 and the list alone" {
  guard = each(guards(locks: 8))
  (counter, list) = (Counter { first: 0, guard }, FreeList { first: 2, guard })
  var code = Assembler(), words = List.filled(if guard is :restart { 8 } else { 10 }, 0)
  for node in [4, 5] { list.stock(edit words, core: 0, node) }
  emit_counting_loop(counter, edit code)
  list.push(edit code, :r1)
  code.emit(:halt)

  var kernel = Kernel(Config { cores: 2 }, words)
  id = kernel.spawn(code.finish(), core: 0, argument: 100)
  kernel.run(max_ticks: 10_000)
  expect counter.total(kernel) == 100 and list.nodes(kernel) == Set.of([4, 5])
  expect kernel.words()[..8] == [100, 0, 5, 0, 0, 4, 0, 0] and kernel.task(id).state is :halted
  expect kernel.task(id).stats.commits == if guard is :restart { 100 } else { 0 }
}

test "sixteen tasks that never test a pop can share two nodes" {
  guard = each(guards(locks: 8))
  (counter, list) = (Counter { first: 0, guard }, FreeList { first: 4, guard })
  var code = Assembler(), words = List.filled(14, 0)
  for core, node in [12, 13] { list.stock(edit words, core, node) }
  code.repeat(:r0, (edit body) => {
    counter.increment(edit body)
    list.pop(edit body, :r1)
    body.emit(:work(20))
    list.push(edit body, :r1)
  })

  code.emit(:halt)
  program = code.finish()
  var kernel = Kernel(Config { cores: 4 }, words)
  for task in 0..16 { kernel.spawn(program, task % 4, argument: 1000) }

  noise = Noise { preempt_every: 200, migrate_every: 200, signal_every: 200 }
  noise.run(edit kernel, max_ticks: 100_000_000)
  expect counter.total(kernel) == 16_000 and list.nodes(kernel) == Set.of([12, 13])
  expect kernel.tasks.all(task => task.state is :halted)
}

// Pops, counts, works and pushes in any order, tests no pop, and ends with no node in hand. Returns
// the number of its increments.
fn emit_untested(
  counter: Counter,
  list: FreeList,
  edit code: Assembler,
  edit rng: random.Rng,
) -> Int {
  var in_hand = List<CallerRegister>(), increments = 0
  for _ in 0..1 + rng.below(20) {
    node: CallerRegister = [Register.r1, :r1, :r1, :r2, :r3][rng.below(5)]
    match rng.below(4) {
      0 => code.emit(:work(1 + rng.below(20)))
      1 => {
        counter.increment(edit code)
        increments += 1
      }
      else => if in_hand.find(node) is some(at) {
        list.push(edit code, in_hand.remove(at))
      } else {
        list.pop(edit code, node)
        in_hand.push(node)
      }
    }
  }

  for node in in_hand { list.push(edit code, node) }
  increments
}

// The counter, the heads, the locks and a bystander's data each have a row of four words, and any
// of them may have word 0. The nodes come after those.
test "tasks that push whatever they popped harm no data, however few nodes there are" (seed: u32) {
  var rng = random.new(seed), rows: List<Size> = [0, 4, 8, 12]
  rng.shuffle(edit rows)
  guard = guards(locks: rows[0])[rng.below(3)]
  (counter, list) = (Counter { first: rows[1], guard }, FreeList { first: rows[2], guard })
  cores = 1 + rng.below(4)
  nodes = List.filled_by(rng.below(5), at => 16 + at)
  var words = List.filled(20, 0)
  words[rows[3]..rows[3] + 4].fill(-7)
  for node in nodes { list.stock(edit words, rng.below(cores), node) }

  var code = Assembler(), increments = 0
  code.repeat(:r0, (edit body) => {
    increments = emit_untested(counter, list, edit body, edit rng)
  })

  code.emit(:halt)
  program = code.finish()
  policy = Policy { slice: 20 + rng.below(200), extension_cap: rng.below(20) }
  costs = Costs { cache_miss: rng.below(5), atomic: 1, signal: 1, switch: rng.below(5) }
  var kernel = Kernel(Config { cores, policy, costs }, words)
  for _ in 0..1 + rng.below(8) { kernel.spawn(program, rng.below(cores), argument: 10) }

  any_noise(edit rng).run(edit kernel, max_ticks: 20_000) catch _ {}
  kernel.run(max_ticks: 10_000_000)
  expect kernel.tasks.all(task => task.state is :halted)
  expect counter.total(kernel) == kernel.tasks.size * 10 * increments
  expect list.nodes(kernel) == Set.of(nodes)
  expect kernel.words()[rows[3]..rows[3] + 4].all(word => word == -7)
}

// One task pushes a node that's outside memory, and then another pops.
fn after_bad_push(guard: Guard) -> Kernel {
  list = FreeList { first: 0, guard }
  var pusher = Assembler(), popper = Assembler(), kernel = Kernel(Config { cores: 1 }, [2, 0, 0])
  pusher.emit(:set(:r1, 99))
  list.push(edit pusher, :r1)
  pusher.emit(:halt)
  list.pop(edit popper, :r1)
  popper.emit(:halt)
  kernel.spawn(pusher.finish(), 0)
  kernel.spawn(popper.finish(), 0)
  kernel.advance(10_000)
  kernel
}

test "a task that faults in a section holds up no other" {
  kernel = after_bad_push(:restart)
  expect kernel.unfinished == 0 and kernel.now == 111 and Report.of(kernel).faults == 1
  expect kernel.tasks[1].value(:r1) == 2
}

test "a task that faults under a lock keeps it, and the next one waits forever" {
  var kernel = after_bad_push(each(Guard.core_lock(1), Guard.shared_lock(1)))
  expect kernel.run(max_ticks: 0) fails StillRunning { tasks: 1 }
  expect Report.of(kernel).faults == 1 and kernel.words() == [2, 1, 0]
}

// A task and its handler each increment once, and the signal comes partway through the task's.
fn signaled_midway(guard: Guard) -> Kernel {
  counter = Counter { first: 0, guard }
  var code = Assembler(), kernel = Kernel(Config { cores: 1 }, [0, 0])
  counter.increment(edit code)
  code.emit(:halt)
  code.on_signal((edit handler) => counter.increment(edit handler))
  id = kernel.spawn(code.finish(), 0)
  kernel.advance(3)
  kernel.signal(id)
  kernel
}

test "with sections, a handler can use the counter that its task was incrementing" {
  var kernel = signaled_midway(:restart)
  kernel.run(max_ticks: 10_000)
  expect kernel.now == 65 and kernel.words() == [2, 0]
  expect Report.of(kernel).stats.retries.total() == 1
}

test "a handler waits forever for a lock that its own task holds" {
  var kernel = signaled_midway(:core_lock(1))
  expect kernel.run(max_ticks: 10_000) fails StillRunning { tasks: 1 }
  expect Report.of(kernel).faults == 0 and kernel.words() == [0, 1]
}

test "a pop gives the node that was stocked last" {
  list = FreeList { first: 0 }
  var code = Assembler(), words = [0, 0, 0]
  for node in [1, 2] { list.stock(edit words, core: 0, node) }
  list.pop(edit code, :r1)
  code.emit(:halt)
  var kernel = Kernel(Config { cores: 1 }, words)
  id = kernel.spawn(code.finish(), 0)
  kernel.run(max_ticks: 10_000)
  expect kernel.task(id).value(:r1) == 2 and list.nodes(kernel) == Set.of([1])
}
