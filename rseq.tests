// The rules, checked at every tick of random runs by a watcher that only sees what a user can.
import random

import ./src/fixtures { any_policy }

// Has a counter's section next to another, a pop that may leave early, a lock, and a handler with a
// section of its own. Words 0 to 3 are counters, 4 to 7 are lists, 8 is a lock, and 9 is its count.
fn busy_program(work: Ticks) -> Frozen<Program> {
  counter = Counter { first: 0 }
  list = FreeList { first: 4 }
  var code = Assembler()
  code.repeat(:r0, (edit body) => {
    body.emit(:work(work))
    counter.increment(edit body)
    counter.increment(edit body)
    empty = body.label()
    list.pop(edit body, :r1)
    body.jump_if_zero(:r1, empty)
    list.push(edit body, :r1)
    body.place(empty)
    Counter { first: 9, guard: :shared_lock(8) }.increment(edit body)
  })

  code.emit(:halt)
  code.on_signal((edit handler) => counter.increment(edit handler))
  code.finish()
}

// This searches the list of sections, and doesn't use the kernel's own lookup.
fn section_around(task: Task) -> Section? {
  task.program.sections.first_where(section => section.start <= task.pc() <= section.commit)
}

// What the watcher has worked out for one task.
data Watch {
  given: Policy,   // The last that it was given.
  policy: Policy,  // This turn's.
  turn: Int = 0,
  ran: Int = 0,  // In this turn.
  allowed: Int = 0,
  increments: Int = 0,
  lent_in: Int? = none,  // The turn in which the attempt that's under way last borrowed.
  unextended_turn: Int? = none,
}

// An extension fails if its attempt ends in a restart, and the turn that repays it isn't extended.
fn Watch.follow_attempt(edit self, before: Task, after: Task) {
  is_restarted = after.stats.retries != before.stats.retries
  if is_restarted and @lent_in is some(turn) { @unextended_turn = turn + 1 }
  if is_restarted or section_around(after) != section_around(before) { @lent_in = none }
}

// `cause` is the only kind of interruption that can have come between the two, if one did.
fn check_restart(before: Task, after: Task, cause: Cause, was_interrupted: Bool) {
  retries = after.stats.retries.total() - before.stats.retries.total()
  expect retries == after.stats.retries.of(cause) - before.stats.retries.of(cause)
  section = section_around(before)
  if not was_interrupted or section is none {
    expect retries == 0
  } else if section is some(found) and before.pc() > found.start {
    expect retries == 1
  }

  if was_interrupted and cause is not :signal {
    expect after.pc() == if retries == 0 { before.pc() } else { section?.retry }
  }
}

fn Watch.tick(edit self, before: Task, after: Task) {
  was_signaled = after.stats.signals > before.stats.signals
  did_run = after.stats.ticks > before.stats.ticks
  was_preempted = before.state is :running and not did_run
  cause: Cause = if was_signaled { :signal } else { :preemption }
  check_restart(before, after, cause, was_signaled or was_preempted)
  if did_run { @run(before, after) }

  // Only a failed extension keeps a repeated loser in a section from having one.
  if was_preempted and @ran == @allowed and after.stats.retries != before.stats.retries {
    is_eligible = before.budget.losses >= @policy.losses_to_qualify and @policy.extension_cap > 0
    expect not is_eligible or @unextended_turn == @turn
  }

  @follow_attempt(before, after)
}

fn Watch.run(edit self, before: Task, after: Task) {
  if after.budget.turns > @turn {
    @policy = @given
    @allowed = @policy.slice - max(@ran - @allowed, 0)
    expect after.budget.left == @allowed - 1
    @turn += 1
    @ran = 0
  }

  @ran += 1
  expect @ran <= @allowed + @policy.extension_cap
  if @ran > @allowed {
    expect @unextended_turn != @turn
    @lent_in = @turn
  }

  if after.stats.signals > before.stats.signals { return }
  section = section_around(before)
  if @ran > @allowed {
    expect section is not none and before.stats.retries.total() >= @policy.losses_to_qualify
  }

  is_increment = before.program.code[before.pc()] == :store(:r6, :r7, 0)
  if is_increment and after.pc() == before.pc() + 1 { @increments += 1 }
}

// A task that hasn't ended is only refused once it has used up a turn whose cap is too much to
// repay.
fn Watch.offer(edit self, edit kernel: Kernel, id: TaskId, policy: Policy) {
  kernel.set_policy(id, policy) catch _ {
    expect kernel.task(id).has_ended()
      or (@ran >= @allowed > 0 and @policy.extension_cap >= policy.slice)
    return
  }

  @given = policy
}

test "the rules hold at every tick, whatever the machine and the interruptions" (seed: u32) {
  has_policies = each(false, true)
  var rng = random.new(seed)
  policy = any_policy(edit rng, slice: 12 + rng.below(30))

  // A switch takes a tick or more, so that the watcher sees a task between its turns.
  costs = Costs {
    cache_miss: rng.below(4),
    atomic: 1,
    signal: rng.below(4),
    switch: 1 + rng.below(3),
  }

  cores = 1 + rng.below(4)
  counter = Counter { first: 0 }
  list = FreeList { first: 4 }
  var words = List.filled(13, 0)
  for node in 10..13 { list.stock(edit words, rng.below(cores), node) }

  var kernel = Kernel(Config { cores, policy, costs }, words)
  program = busy_program(1 + rng.below(9))
  ids = List.filled_by(1 + rng.below(7), _ => kernel.spawn(program, rng.below(cores), argument: 5))
  var watches = List.filled(ids.size, Watch { given: policy, policy })
  while kernel.unfinished > 0 {
    expect kernel.now < 100_000
    id = ids[rng.below(ids.size)]
    core = rng.below(cores)
    before = copy kernel.task(id)
    is_running = before.state is :running
    match rng.below(30) {
      0 => {
        kernel.preempt(id)
        check_restart(before, kernel.task(id), :preemption, is_running)
      }
      1 => {
        kernel.migrate(id, core)
        check_restart(before, kernel.task(id), :migration, is_running and core != before.core)
      }
      2 => kernel.signal(id)
      3 if is_running => {
        kernel.fence(before.core)
        check_restart(before, kernel.task(id), :fence, was_interrupted: true)
        expect kernel.running_on(before.core) == id
      }
      4..=6 if has_policies => {
        offered = any_policy(edit rng, slice: 2 + rng.below(if rng.chance(0.5) { 4 } else { 40 }))
        watches[Int(id)].offer(edit kernel, id, offered)
      }
      else => {}
    }

    watches[Int(id)].follow_attempt(before, kernel.task(id))
    earlier = copy kernel.tasks
    kernel.advance(1)
    for at, task in kernel.tasks { watches[at].tick(earlier[at], task) }
    expect counter.total(kernel) == watches.sum(watch => watch.increments)
  }

  report = Report.of(kernel)
  expect report.faults == 0 and kernel.words()[9] == ids.size * 5
  expect counter.total(kernel) == ids.size * 5 * 2 + report.stats.signals
  expect list.nodes(kernel) == Set.of([10, 11, 12])
}

test "a refusal says where the trouble is, or which limit to raise" {
  expect "{BadProgram.jump_outside(3)}" == "the jump at 3 goes outside the code"
  expect "{BadProgram.runs_into_handler}"
    == "the signal handler needs a halt, a resume or a jump that's always taken just before it"
  expect "{BadSection.too_long(32)}" == "the section has more instructions than max_length, 32"
  expect "{StillRunning { tasks: 1 }}" == "max_ticks ran out with 1 task unfinished"
  expect "{PolicyRefusal.task_ended}" == "the task has ended"
  expect "{PolicyRefusal.cannot_repay(250)}"
    == "the slice has to be more than 250, to repay the task's extension"
}

test "a hand-written section is restarted on its new core" {
  var kernel = Kernel(Config { cores: 2 }, words: [0, 0])
  program = Program([
    :read_core(:r1),
    :load(:r2, :r1, 0),
    :add(:r2, :r2, 5),
    :store(:r2, :r1, 0),
    :halt,
    :jump(0),
  ])

  task = kernel.spawn(Frozen.of(program), core: 0)
  kernel.register(task, Section { start: 0, commit: 3, retry: 5 })
  kernel.advance(3)
  kernel.migrate(task, core: 1)
  kernel.run(max_ticks: 1000)
  expect kernel.words() == [0, 5] and kernel.task(task).stats.retries.migration == 1
}

test "a task drains every core's count, and steals a node when its own core has none" {
  (orders, buffers) = (Counter { first: 0 }, FreeList { first: 4 })
  var code = Assembler(), words: List<Int> = [7, 0, 5, 1, 0, 0, 0, 0, 0]
  buffers.stock(edit words, core: 3, node: 8)
  orders.drain(edit code, :r1, cores: 4)
  buffers.pop_or_steal(edit code, :r2, cores: 4)
  buffers.push(edit code, :r2)
  code.emit(:halt)

  var kernel = Kernel(Config { cores: 4 }, words)
  id = kernel.spawn(code.finish(), core: 0)
  kernel.run(max_ticks: 1000)
  task = kernel.task(id)
  expect task.value(:r1) == 13 and task.value(:r2) == 8 and task.stats.fences == 4
}
