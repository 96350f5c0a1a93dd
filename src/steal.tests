import ./assembler { Assembler }
import ./fixtures { guards }
import ./instruction { Instruction, Register }
import ./kernel { Config, Kernel }
import ./memory { Costs }
import ./noise { Noise }
import ./per_core { CallerRegister, FreeList, Guard }
import ./program { Program }
import ./report { Report }

// Four cores have their heads in words 0 to 3, and their locks in 4 to 7. The nodes come after.

// Each pair is a core and its node.
fn stocked(list: FreeList, stock: [(Int, Int)], config: Config = Config { cores: 4 }) -> Kernel {
  var words = List.filled(8 + 64, 0)
  for (core, node) in stock { list.stock(edit words, core, node) }
  Kernel(config, words)
}

fn thief(list: FreeList, registers: [CallerRegister] = [:r1]) -> Frozen<Program> {
  var code = Assembler()
  for to in registers { list.pop_or_steal(edit code, to, cores: 4) }
  code.emit(:halt)
  code.finish()
}

test "stealing pops take from the other cores in rising order, wrapping round" {
  guard = each(guards(locks: 4))
  list = FreeList { first: 0, guard }
  var kernel = stocked(list, [(0, 8), (0, 9), (1, 10), (3, 11)])
  registers: List<CallerRegister> = [:r0, :r1, :r2, :r3, :r4]
  id = kernel.spawn(thief(list, registers), core: 2, argument: 99)
  kernel.run(max_ticks: 10_000)
  task = kernel.task(id)
  expect registers.map(to => task.value(to))
    == if guard is :shared_lock(_) { [11, 10, 9, 8, 0] } else { [11, 9, 8, 10, 0] }
  expect task.stats.fences == if guard is :restart { 4 } else { 0 }
  expect task.stats.commits == 0 and kernel.words()[..8].all(word => word == 0)
}

// The ticks of a pop on core 0, when the only node is on this core.
fn ticks_to_pop(guard: Guard, core: Int, steals: Bool) -> Int {
  list = FreeList { first: 0, guard }
  var code = Assembler(), kernel = stocked(list, [(core, 8)])
  if steals { list.pop_or_steal(edit code, :r1, cores: 4) } else { list.pop(edit code, :r1) }
  code.emit(:halt)
  kernel.spawn(code.finish(), core: 0)
  kernel.run(max_ticks: 1000)
  kernel.now - 1
}

test "with a node on its own list, a stealing pop costs at most a tick more than a plain one" {
  guard = each(guards(locks: 4))
  extra = ticks_to_pop(guard, core: 0, steals: true) - ticks_to_pop(guard, core: 0, steals: false)
  expect extra == Int(guard is not :shared_lock(_))
}

test "a theft costs what NOTES.md says" {
  expect ticks_to_pop(:restart, core: 0, steals: true) == 6
  expect ticks_to_pop(:restart, core: 1, steals: true) == 5 + 7 + 200
  expect ticks_to_pop(:restart, core: 2, steals: true) == 5 + 2 * 7 + 200
}

test "a stealing pop finds the only node, wherever and whenever its task is migrated" {
  list = FreeList { first: 0, guard: each(guards(locks: 4)) }
  costs = Costs { atomic: 0, switch: 0, fence: 0 }
  start = stocked(list, [(each(0..4), 8)], Config { cores: 4, costs })
  program = thief(list)
  for from in 0..4 {
    for to in 0..4 {
      for ticks in 0..60 {
        var kernel = copy start
        id = kernel.spawn(program, from)
        kernel.advance(ticks)
        kernel.migrate(id, to)
        kernel.run(max_ticks: 1000)
        expect kernel.task(id).value(:r1) == 8
      }
    }
  }
}

test "a top node that's outside memory is a fault, and nothing is taken or fenced" {
  head = each(-1, 4)
  var kernel = Kernel(Config { cores: 4 }, [0, head, 0, 0])
  id = kernel.spawn(thief(FreeList { first: 0 }), core: 0)
  kernel.run(max_ticks: 1000)
  expect kernel.task(id).state is :faulted(:outside_memory, _)
  expect kernel.words() == [0, head, 0, 0] and kernel.task(id).stats.fences == 0
}

// Steals a node, works and pushes it. It counts the pops that gave 0 in r2.
fn borrow(list: FreeList, edit code: Assembler) {
  found = code.label()
  list.pop_or_steal(edit code, :r1, cores: 4)
  code.jump_unless_zero(:r1, found)
  code.emit(:add(:r2, :r2, 1))
  code.place(found)
  code.emit(:work(50))
  list.push(edit code, :r1)
}

test "sixteen migrating tasks with 64 nodes never come back empty" {
  set_time_limit(120s)
  list = FreeList { first: 0 }
  var code = Assembler(), kernel = stocked(list, List.filled_by(64, at => (at % 4, 8 + at)))
  code.repeat(:r0, (edit body) => borrow(list, edit body))
  code.emit(:halt)
  for task in 0..16 { kernel.spawn(code.finish(), task % 4, argument: 50_000) }
  Noise { seed: 1, migrate_every: 2000 }.run(edit kernel, max_ticks: 1_000_000_000)
  expect kernel.tasks.all(task => task.state is :halted and task.value(:r2) == 0)
  expect list.nodes(kernel).size == 64 and Report.of(kernel).stats.fences > 0
}

// The word after a node says whether it's in use, and the task faults if it's handed one that is.
fn borrow_alone(list: FreeList, edit code: Assembler) {
  (is_free, done) = (code.label(), code.label())
  list.pop_or_steal(edit code, :r1, cores: 4)
  code.jump_if_zero(:r1, done)
  code.emit(:set(:r4, 1))
  code.emit(:exchange(:r4, :r1, 1))
  code.jump_if_zero(:r4, is_free)
  code.emit(:load(:r4, :r4, -2))
  code.place(is_free)
  code.emit(:store(:r1, :r1, 0))
  code.emit(:work(50))
  code.emit(:store(:r4, :r1, 1))
  code.place(done)
  list.push(edit code, :r1)
}

test "sixteen tasks that steal two nodes never hold the same one, under any guard" {
  set_time_limit(120s)
  guard = each(guards(locks: 4))
  in_handler = guard is :restart and each(false, true)
  list = FreeList { first: 0, guard }
  var code = Assembler(), kernel = stocked(list, [(0, 8), (1, 10)])
  code.repeat(:r0, (edit body) => borrow_alone(list, edit body))
  code.emit(:halt)
  if in_handler {
    code.on_signal((edit handler) => borrow_alone(list, edit handler))
  }

  for task in 0..16 { kernel.spawn(code.finish(), task % 4, argument: 1000) }

  noise = Noise { preempt_every: 200, migrate_every: 200, signal_every: 200 }
  noise.run(edit kernel, max_ticks: 1_000_000_000)
  expect kernel.tasks.all(task => task.state is :halted) and list.nodes(kernel) == Set.of([8, 10])
  expect (Report.of(kernel).stats.retries.fence > 0) == (guard is :restart)
}
