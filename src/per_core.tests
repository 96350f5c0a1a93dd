import ./kernel { Config }
import ./memory { Costs }
import ./program { Program }

// Two cores have their data in words 0 and 1, and their locks in 2 and 3. The nodes are 4 to 6.

// Three tasks that each do the operation once, and again in their handler if no lock forbids it.
fn small_world(
  words: List<Int>,
  guard: Guard,
  is_registered: Bool,
  operation: fn(edit Assembler),
) -> Kernel {
  var code = Assembler()
  operation(edit code)
  code.emit(:halt)
  code.on_signal((edit handler) => if guard is :restart { operation(edit handler) })
  program = code.finish()
  chosen = if is_registered { program } else { Frozen.of(Program(program.code, program.handler)) }

  costs = Costs { cache_miss: 0, atomic: 0, signal: 0, switch: 0 }
  var kernel = Kernel(Config { cores: 2, costs }, words)
  for core in [0, 0, 1] { kernel.spawn(chosen, core) }
  kernel
}

// Counts the runs that end badly, out of all those with up to this many interruptions, each of any
// kind, on either core and at any tick.
fn bad_runs(start: Kernel, interruptions: Int, is_good: fn(Kernel) -> Bool) -> Int {
  var kernel = copy start, bad = 0
  while kernel.unfinished > 0 {
    if kernel.now > 1000 { return bad + 1 }
    for core in 0..if interruptions > 0 { 2 } else { 0 } {
      id = kernel.running_on(core) else continue
      for kind in 0..3 {
        var branch = copy kernel
        match kind {
          0 => branch.preempt(id)
          1 => branch.migrate(id, 1 - core)
          else => branch.signal(id)
        }

        bad += bad_runs(branch, interruptions - 1, is_good)
      }
    }

    kernel.advance(1)
  }

  bad + Int(not (kernel.tasks.all(task => task.state is :halted) and is_good(kernel)))
}

fn bad_counts(guard: Guard, is_registered: Bool, interruptions: Int) -> Int {
  counter = Counter { first: 0, guard }
  start =
    small_world([0, 0, 0, 0], guard, is_registered, (edit code) => counter.increment(edit code))
  bad_runs(start, interruptions, kernel => {
    handled = if guard is :restart { kernel.tasks.sum(task => task.stats.signals) } else { 0 }
    commits = kernel.tasks.sum(task => task.stats.commits)
    counter.total(kernel) == 3 + handled
      and commits == if guard is :restart and is_registered { 3 + handled } else { 0 }
  })
}

// Each task takes two nodes and gives them back in the same order, which would fool a
// compare-and-swap. Core 1 has only one node, so some pops find nothing.
fn bad_lists(guard: Guard, is_registered: Bool, interruptions: Int) -> Int {
  list = FreeList { first: 0, guard }
  var words = List.filled(7, 0)
  for (core, node) in [(0, 4), (0, 5), (1, 6)] { list.stock(edit words, core, node) }
  start = small_world(words, guard, is_registered, (edit code) => {
    for register in [Register.r1, :r2] { list.pop(edit code, register) }
    for register in [Register.r1, :r2] {
      skip = code.label()
      code.jump_if_zero(register, skip)
      list.push(edit code, register)
      code.place(skip)
    }
  })

  bad_runs(start, interruptions, kernel => {
    nodes = list.nodes(kernel) catch _ { return false }
    nodes == Set.of([4, 5, 6])
  })
}

test "no three interruptions lose or repeat an increment" {
  expect bad_counts(:restart, is_registered: true, interruptions: 3) == 0
}

test "no two interruptions lose a node or hand one out twice" {
  expect bad_lists(:restart, is_registered: true, interruptions: 2) == 0
}

test "the locks keep both safe from any two interruptions" {
  guard = each(Guard.core_lock(2), Guard.shared_lock(2))
  expect bad_counts(guard, is_registered: true, interruptions: 2) == 0
  expect bad_lists(guard, is_registered: true, interruptions: 2) == 0
}

test "without its sections, the same code only works until it's interrupted" {
  expect bad_counts(:restart, is_registered: false, interruptions: 0) == 0
  expect bad_counts(:restart, is_registered: false, interruptions: 1) > 0
  expect bad_lists(:restart, is_registered: false, interruptions: 0) == 0
  expect bad_lists(:restart, is_registered: false, interruptions: 1) > 0
}

test "a list that loops or leaves memory is reported" {
  next = each(1, 2, -1)
  kernel = Kernel(Config { cores: 1 }, [1, next])
  expect FreeList { first: 0 }.nodes(kernel) fails BrokenList { node: next }
}
