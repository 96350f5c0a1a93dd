import ./fixtures { increment, store }
import ./instruction { Instruction }

fn started(program: Frozen<Program>, core: Size = 0, argument: Int = 0) -> Task {
  var task = Task.new(program, core, argument, Policy {})
  task.dispatch(task.core)
  task
}

fn Task.finish(edit self, edit memory: Memory) {
  while not @has_ended() { _ = @tick(edit memory, Costs {}, cores: 4) }
}

fn finished(code: List<Instruction>, edit memory: Memory, core: Size = 0) -> Task {
  var task = started(Frozen.of(Program(code)), core)
  task.finish(edit memory)
  task
}

test "a task loops, loads, stores and exchanges" {
  code: List<Instruction> = [
    :read_core(:r1),
    :load(:r2, :r1, -1),
    :add(:r2, :r2, 10),
    :store(:r2, :r1, -1),
    :add(:r0, :r0, -1),
    :jump_unless_zero(:r0, 1),
    :jump_if_zero(:r0, 8),
    :halt,
    :set(:r3, 7),
    :exchange(:r3, :r0, 0),
    :halt,
  ]

  var memory = Memory([4, 5]), task = started(Frozen.of(Program(code)), core: 2, argument: 3)
  task.finish(edit memory)
  expect memory.words == [7, 35] and task.value(:r3) == 4 and task.state == :halted
  expect task.stats.commits == 0
}

test "work, atomics and words from another core's cache take extra ticks" {
  var memory = Memory([0])
  expect finished([:work(9), :halt], edit memory).stats == Stats { ticks: 10 }
  expect finished([:load(:r1, :r0, 0), :halt], edit memory).stats == Stats { ticks: 2 }

  twice: List<Instruction> = [:exchange(:r1, :r0, 0), :store(:r1, :r0, 0), :halt]
  expect finished(twice, edit memory, core: 1).stats
    == Stats { ticks: 3 + 40 + 20, atomics: 1, cache_misses: 1 }
}

test "a bad instruction ends its task, and changes no memory" {
  (bad, fault) = each(
    (Instruction.store(:r1, :r0, 1), Fault.outside_memory),
    (Instruction.exchange(:r1, :r0, -1), Fault.outside_memory),
    (Instruction.load(:r1, :r1, Int.max_value()), Fault.outside_memory),
    (Instruction.add(:r1, :r1, Int.max_value()), Fault.overflow),
    (Instruction.resume, Fault.not_in_handler),
  )

  var memory = Memory([0])
  expect finished([:set(:r1, 1), bad, :halt], edit memory).state == :faulted(fault, 1)
  expect memory.words == [0]
}

test "only a section's last store is a commit" {
  var program = Program.new([store, store, store, :halt])
  program.register(Section { start: 0, commit: 1, retry: 3 })
  var memory = Memory([0]), task = started(Frozen.of(program))
  for commits in [0, 1, 1, 1] {
    task.advance(edit memory, 1)
    expect task.stats.commits == commits
  }
}

fn Task.advance(edit self, edit memory: Memory, ticks: Int) {
  for _ in 0..ticks { _ = @tick(edit memory, Costs { signal: 0 }, cores: 4) }
}

test "each cause restarts a task before the committing store, and none does after it" {
  done = each(0..6)
  cause = each(Cause.all)
  var memory = Memory([0, 0]), task = started(increment(), argument: 9)
  task.advance(edit memory, done)
  if cause is :signal {
    task.send_signal()
    task.advance(edit memory, 3)  // It's delivered, and the handler runs and returns.
  } else if cause is :fence {
    task.fence()
  } else {
    task.interrupt(cause, if cause is :migration { 1 } else { 0 })
    task.dispatch(task.core)
  }

  is_inside = 1 <= done <= 4
  expect task.pc() == if is_inside { 6 } else { done }
  expect task.stats.retries.of(cause) == Int(is_inside)
  expect task.stats.retries.total() == Int(is_inside)
  expect task.stats.wasted_ticks == if is_inside { done - 1 } else { 0 }

  task.finish(edit memory)
  expect memory.words == if cause is :migration and done <= 4 { [0, 1] } else { [1, 0] }
  expect task.stats.commits == 1 and task.value(:r0) == 9
}

test "a task that's still paying for its commit's cache miss isn't restarted" {
  var memory = Memory([0]), task = started(increment())
  task.advance(edit memory, 4)
  _ = memory.fetch(0, core: 1)
  task.advance(edit memory, 2)
  task.interrupt(:preemption, 0)
  expect task.stall > 0 and task.pc() == 5 and task.stats.retries.total() == 0
}

test "a signal restarts a task that has no handler" {
  var memory = Memory([0]), task = started(increment(handler: none))
  task.advance(edit memory, 3)
  task.send_signal()
  task.advance(edit memory, 1)
  expect task.stats.retries.signal == 1 and task.pc() == 6
}

test "signals that come during the handler wait for it, and count as one" {
  var memory = Memory([0]), task = started(increment(), argument: 9)
  task.send_signal()
  task.advance(edit memory, 1)
  task.send_signal()
  task.send_signal()
  task.advance(edit memory, 2)
  expect task.pc() == 0 and task.stats.signals == 1
  task.finish(edit memory)
  expect task.stats.signals == 2 and task.value(:r0) == 9
}
