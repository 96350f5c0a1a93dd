import random

import ./assembler { Assembler, Label }
import ./fixtures {
  any_policy, first_commit, free, increment, increment_section, sections_of, store,
  unprotected_increment, with_rival, worker,
}
import ./instruction { Instruction, Ticks }
import ./plain { any_noise }
import ./report { Report }
import ./stats { Retries }

fn fixed(slice: Ticks) -> Policy { Policy { slice, extension_cap: 0 } }

// Runs on, and returns how long each task has now run.
fn Kernel.ticks_after(edit self, ticks: Size) -> List<Int> {
  @advance(ticks)
  @tasks.map(task => task.stats.ticks)
}

test "tasks on a core take turns, with a switch between them, and cores run side by side" {
  var kernel = Kernel(Config { cores: 2, policy: fixed(10), costs: Costs { switch: 3 } }, [])
  for core in [0, 0, 1] { kernel.spawn(worker(99), core) }
  expect kernel.ticks_after(13) == [10, 0, 13]
  expect kernel.ticks_after(14) == [11, 10, 27]
  expect kernel.run(max_ticks: 100) fails StillRunning { tasks: 2 }
  kernel.run(max_ticks: 1000)
  expect kernel.now == 200 + 19 * 3
}

test "a task that yields or faults makes way for the next" {
  var kernel = Kernel(Config { cores: 1, costs: free }, [])
  kernel.spawn(Frozen.of(Program.new([each(Instruction.yield, :resume), :halt])), 0)
  kernel.spawn(worker(4), 0)
  expect kernel.ticks_after(6) == [1, 5]
  expect kernel.run(max_ticks: 1) succeeds
}

test "the timer restarts a task only between its section's start and its store" {
  lead = each(1..=12)
  var kernel = Kernel(Config { cores: 1, policy: fixed(10), costs: free }, [0])
  first = kernel.spawn(increment(lead), 0)
  kernel.spawn(increment(), 0)
  kernel.run(max_ticks: 100)
  expect kernel.words() == [2]
  expect kernel.task(first).stats.retries == Retries { preemption: Int(7 <= lead <= 10) }
}

test "the timer doesn't interrupt a task that has its core to itself" {
  var kernel = Kernel(Config { cores: 1, policy: fixed(1) }, [0])
  id = kernel.spawn(increment(), 0)
  kernel.run(max_ticks: 6)
  expect kernel.words() == [1] and kernel.task(id).stats.retries == Retries {}
}

test "a task that's migrated inside its section commits on its new core" {
  var kernel = Kernel(Config { cores: 2 }, [0, 0])
  id = kernel.spawn(increment(), 0)
  kernel.advance(4)
  kernel.migrate(id, 0)  // It's already there.
  expect kernel.task(id).pc() == 4 and kernel.running_on(0) == id
  kernel.migrate(id, 1)
  kernel.run(max_ticks: 100)
  expect kernel.words() == [0, 1] and kernel.task(id).stats.retries == Retries { migration: 1 }
}

test "a task that's preempted and then moved while it waits is restarted once" {
  var kernel = Kernel(Config { cores: 2 }, [0, 0])
  id = kernel.spawn(increment(), 0)
  kernel.advance(3)
  kernel.preempt(id)
  kernel.preempt(id)
  kernel.migrate(id, 1)
  kernel.signal(id)
  kernel.run(max_ticks: 500)
  expect kernel.words() == [0, 1] and kernel.task(id).stats.retries == Retries { preemption: 1 }
}

test "a waiting task can be moved from any place in its queue, and the rest keep their order" {
  var kernel = Kernel(Config { cores: 2, policy: fixed(1), costs: free }, [])
  var ids = List.filled_by(3, _ => kernel.spawn(worker(99), 0))
  moved = ids.remove(each(0..3))
  kernel.migrate(moved, 1)
  for id in ids + ids {
    kernel.advance(1)
    expect kernel.running_on(0) == id and kernel.running_on(1) == moved
  }
}

test "a restart doesn't undo a store that came before the commit" {
  var program = Program([
    :load(:r1, :r0, 0),
    :add(:r1, :r1, 1),
    :store(:r1, :r0, 0),
    :store(:r1, :r0, 1),
    :halt,
    :jump(0),
  ])

  program.register(Section { start: 0, commit: 3, retry: 5 })
  var kernel = Kernel(Config { cores: 1 }, [0, 0])
  id = kernel.spawn(Frozen.of(program), 0)
  kernel.advance(3)
  kernel.preempt(id)
  kernel.run(max_ticks: 10_000)
  expect kernel.now == 109 and kernel.words() == [2, 2]
  expect kernel.task(id).stats.commits == 1 and kernel.task(id).stats.retries.total() == 1
}

type Shuffle = move(task: u8, core: u8) | tick

test "tasks take their turns as plain lists would have them, however they're moved" (
  steps: List<Shuffle>,
) {
  var kernel = Kernel(Config { cores: 2, costs: free }, [])
  yielder = Frozen.of(Program([:yield, :jump(0)]))
  ids = List.filled_by(6, _ => kernel.spawn(yielder, 0))
  var queues: List<List<TaskId>> = [ids, []]
  for step in steps + List.filled(2 * ids.size, Shuffle.tick) {
    match step {
      :move(task, core) => {
        (id, to) = (ids[task % 6], Int(core % 2))
        kernel.migrate(id, to)
        if queues[1 - to].find(id) is some(at) { queues[to].push(queues[1 - to].remove(at)) }
      }
      :tick => {
        before = copy kernel.tasks
        kernel.advance(1)
        for edit queue in queues {
          id = queue.first() else continue
          expect kernel.task(id).stats.ticks == before[Int(id)].stats.ticks + 1
          if kernel.task(id).state is :waiting { queue.push(queue.remove(0)) }
        }
      }
    }
  }
}

test "a long queue can be spread over the cores in good time" {
  var kernel = Kernel(Config { cores: 4 }, [])
  program = worker(1)
  ids = List.filled_by(200_000, _ => kernel.spawn(program, 0))
  for at, id in reverse ids { kernel.migrate(id, at % 4) }
  expect kernel.run(max_ticks: 50_000 * 102) succeeds
}

// It would run out of time if any of these looked through the tasks or a queue.
test "any interruption is quick, however many tasks there are" {
  var rng = random.new(1), kernel = Kernel(Config { cores: 4, costs: free }, [])
  program = worker()
  ids = List.filled_by(200_000, _ => kernel.spawn(program, rng.below(4)))
  for _ in 0..400_000 {
    kernel.advance(1)
    running = kernel.running_on(rng.below(4)) else panic("every core has tasks")
    id = if rng.chance(0.5) { running } else { ids[rng.below(ids.size)] }
    match Cause.all[rng.below(4)] {
      :preemption => kernel.preempt(id)
      :migration => kernel.migrate(id, rng.below(4))
      :signal => kernel.signal(id)
      :fence => kernel.fence(kernel.task(id).core)
    }
  }

  expect Report.of(kernel).stats.ticks == 4 * 400_000
}

test "a section protects only the task that registered it" {
  var kernel = Kernel(Config { cores: 1, costs: free }, [0])
  program = Frozen.of(unprotected_increment())
  ids = [kernel.spawn(program, 0), kernel.spawn(program, 0)]
  registrant = each(0, 1)
  kernel.register(ids[registrant], increment_section)
  kernel.advance(3)
  kernel.preempt(ids[0])
  kernel.run(max_ticks: 100)
  expect kernel.words() == [if registrant == 0 { 2 } else { 1 }]
}

test "a task can't register a section that it's partway through, even from its handler" {
  var kernel = Kernel(Config { cores: 1 }, [0])
  id = kernel.spawn(Frozen.of(unprotected_increment()), 0)
  kernel.advance(3)
  if each(false, true) {
    kernel.signal(id)
    kernel.advance(1)
  }

  expect kernel.register(id, increment_section) fails :entered_midway(3)
  expect kernel.task(id).program.sections.is_empty()
}

// Forever works for `lead` ticks, and then runs two sections, of `length` ticks and of one.
fn repeater(lead: Ticks, length: Ticks) -> Frozen<Program> {
  var program = Program.new([:work(lead), :work(length - 1), store, store, :jump(0)])
  program.register(Section { start: 1, commit: 2, retry: 0 })
  program.register(Section { start: 3, commit: 3, retry: 4 })
  Frozen.of(program)
}

// Runs a task against a rival for some turns, and returns the length of each as a bystander sees
// it.
fn turn_lengths(program: Frozen<Program>, policy: Policy, turns: Size) -> (List<Int>, Task) {
  var kernel = Kernel(Config { cores: 1, policy, costs: free }, [0]), lengths = List<Int>()
  id = kernel.spawn(program, 0)
  kernel.spawn(worker(), 0)
  var length = 0
  while lengths.size < turns {
    kernel.advance(1)
    if kernel.running_on(0) == id {
      length += 1
    } else if length > 0 {
      lengths.push(replace(edit length, 0))
    }
  }

  (lengths, kernel.task(id))
}

test "a repeated loser is extended up to its commit, and its next turn is that much shorter" {
  (lengths, task) = turn_lengths(repeater(7, 6), Policy { slice: 10, extension_cap: 5 }, 4)
  expect lengths == [10, 10, 13, 7]
  expect task.stats.commits == 1 and task.budget.extensions == 1
}

test "without extensions, the same task never commits" {
  (lengths, task) = turn_lengths(repeater(7, 6), fixed(10), 4)
  expect lengths == [10, 10, 10, 10] and task.stats.commits == 0
}

test "a task that the cap doesn't save is restarted, and still repays" {
  (lengths, task) = turn_lengths(repeater(2, 50), Policy { slice: 10, extension_cap: 3 }, 6)
  expect lengths == [10, 10, 13, 7, 13, 7]
  expect task.stats.retries == Retries { preemption: 6 } and task.budget.repaid == 6
}

// Runs a section of `length` one-tick instructions as often as its argument says. A retry takes one
// more tick, to jump back.
fn store_loop(lead: Ticks, length: Ticks) -> Frozen<Program> {
  var code = Assembler()
  code.repeat(:r0, (edit round) => {
    round.emit(:work(lead))
    round.restartable((edit section) => {
      for _ in 0..length { section.emit(:store(:r1, :r1, 0)) }
    })
  })

  code.emit(:halt)
  code.finish()
}

fn any_short_policy(edit rng: random.Rng) -> Policy {
  any_policy(edit rng, slice: 2 + rng.below(20), max_losses: 3)
}

test "a section that's shorter than a slice gets through once the noise stops" (seed: u32) {
  var rng = random.new(seed)
  policy = any_short_policy(edit rng)
  var kernel = Kernel(Config { cores: 1, policy, costs: Costs { signal: 3, switch: 1 } }, [0])
  length = if rng.chance(0.5) { policy.slice - 1 } else { 1 + rng.below(policy.slice - 1) }
  id = kernel.spawn(store_loop(1 + rng.below(30), length), 0, argument: 20)
  kernel.spawn(worker(), 0)
  Noise { seed, preempt_every: 20, signal_every: 20 }.run(edit kernel, rng.below(500)) catch _ {}
  kernel.advance(20_000)
  expect kernel.task(id).state is :halted
}

// Has a loop whose section takes this many ticks from its retry address through its commit. Some of
// those may be work before the section, and a signal can be delivered between any two instructions.
fn any_section_taking(ticks: Ticks, edit rng: random.Rng) -> Frozen<Program> {
  lead = if rng.chance(0.5) { 1 } else { 1 + rng.below(ticks - 1) }
  var code = Assembler(), left = ticks - lead - 1
  code.repeat(:r0, (edit round) => {
    round.emit(:work(1 + rng.below(30)))
    retry = round.here()
    round.emit(:work(lead))
    round.restartable((edit section) => {
      while left > 0 {
        work = 1 + rng.below(left)
        section.emit(:work(work))
        left -= work
      }

      section.emit(:store(:r1, :r1, 0))
    }, retry)
  })

  code.emit(:halt)
  if rng.chance(0.5) { code.on_signal((edit handler) => handler.emit(:work(2))) }
  code.finish()
}

fn Kernel.expect_commit(edit self, id: TaskId, turns_allowed: Int) {
  before = copy @task(id)
  while @task(id).stats.commits == before.stats.commits {
    expect @task(id).budget.turns <= before.budget.turns + turns_allowed
    @advance(before.budget.policy.slice)
  }
}

test "a section that fits in a slice and the cap gets through once the noise stops" (seed: u32) {
  var rng = random.new(seed)
  policy = any_short_policy(edit rng)
  longest = policy.slice + policy.extension_cap
  ticks = if rng.chance(0.5) { longest } else { 2 + rng.below(longest - 1) }
  costs = Costs { cache_miss: rng.below(4), signal: rng.below(4), switch: rng.below(3) }
  cores = 1 + rng.below(3)
  var kernel = Kernel(Config { cores, policy, costs }, [0])
  id = kernel.spawn(any_section_taking(ticks, edit rng), 0, argument: 1_000_000)
  for rival in 0..2 * cores { kernel.spawn(worker(), rival % cores) }

  // It has to finish what it was doing, become a repeated loser, and get past a failed extension.
  turns_allowed = (30 + 10) / policy.slice + policy.losses_to_qualify + 6
  for _ in 0..10 {
    any_noise(edit rng).run(edit kernel, rng.below(300)) catch _ {}
    if rng.chance(0.5) { kernel.fence(kernel.task(id).core) }
    kernel.expect_commit(id, turns_allowed)
  }
}

test "a section that fits in its task's last policy gets through, whatever came before" (
  seed: u32,
) {
  var rng = random.new(seed)
  policy = any_short_policy(edit rng)
  var kernel = Kernel(Config { cores: 1, policy: any_short_policy(edit rng), costs: free }, [0])
  program = any_section_taking(policy.slice + policy.extension_cap, edit rng)
  id = kernel.spawn(program, 0, argument: 1_000_000)
  kernel.spawn(worker(), 0)
  turns_allowed = (30 + 10) / policy.slice + policy.losses_to_qualify + 6
  for _ in 0..10 {
    kernel.set_policy(id, any_short_policy(edit rng)) catch _ {}
    any_noise(edit rng).run(edit kernel, rng.below(300)) catch _ {}
    kernel.set_policy(id, policy) catch _ { continue }
    kernel.expect_commit(id, turns_allowed)
  }
}

test "a section that needs its extension commits, even once an extension has failed" {
  policy = Policy { slice: 10, extension_cap: 5 }
  var kernel = Kernel(Config { cores: 1, policy, costs: free }, [0])
  id = kernel.spawn(store_loop(lead: 1, length: 12), 0, argument: 1)
  kernel.spawn(worker(), 0)
  kernel.advance(45)  // It's halfway through its third turn, the first that can be extended.
  if each(false, true) { kernel.signal(id) }
  kernel.advance(10_000)
  expect kernel.task(id).stats.commits == 1
}

test "left alone, a section that needs an extension commits in its third turn" {
  var (kernel, id) = with_rival(sections_of([1050]))
  budget = first_commit(edit kernel, id).budget
  expect (budget.turns, budget.extensions, budget.borrowed) == (3, 1, 51)
}

test "after one signal, it commits in its fifth" {
  var (kernel, id) = with_rival(sections_of([1050]))
  kernel.advance(4900)
  kernel.signal(id)
  task = first_commit(edit kernel, id)
  expect task.stats.retries == Retries { preemption: 3, signal: 1 }
  expect (task.budget.turns, task.budget.extensions, task.budget.borrowed) == (5, 2, 102)
  kernel.advance(1_000_000)
  expect kernel.task(id).state is :halted and kernel.task(id).stats.commits == 1
}

test "a section that needs the whole cap commits after a preemption in its extension" {
  var (kernel, id) = with_rival(sections_of([1099]))
  kernel.advance(5410)
  expect kernel.task(id).budget.debt == 10
  kernel.preempt(id)
  task = first_commit(edit kernel, id)
  expect task.stats.retries == Retries { preemption: 4 }
  expect (task.budget.turns, task.budget.extensions, task.budget.borrowed) == (5, 2, 110)
}

test "a section that's one tick longer never commits" {
  var (kernel, id) = with_rival(sections_of([1100]))
  kernel.advance(1_000_000)
  expect kernel.task(id).stats.commits == 0
}

test "the turn after a failed extension isn't extended, and its loss still counts" {
  (lengths, task) = turn_lengths(sections_of([30]), Policy { slice: 10, extension_cap: 5 }, 7)
  expect lengths == [10, 10, 15, 5, 15, 5, 15] and task.budget.losses == 7
}

test "an extension that commits hasn't failed, though the next section is restarted" {
  policy = Policy { slice: 10, extension_cap: 5, losses_to_qualify: 0 }
  (lengths, task) = turn_lengths(sections_of([11, 11, 11]), policy, 3)
  expect lengths == [11, 12, 12] and task.budget.borrowed == 9
  expect task.stats.commits == 3 and task.stats.retries == Retries { preemption: 2 }
}

const eager = Config {
  cores: 2,
  policy: Policy { slice: 10, extension_cap: 5, losses_to_qualify: 0 },
  costs: free,
}

// Runs until the task begins this turn, and returns what it has borrowed by then.
fn Kernel.borrowed_before(edit self, id: TaskId, turn: Int) -> Int {
  while @task(id).budget.turns < turn { @advance(1) }
  @task(id).budget.borrowed
}

test "an extension that's left by a jump hasn't failed, though the next section is restarted" {
  var program = Program([:work(11), :jump(3), store, :work(30), store, :halt, :jump(3)])
  program.register(Section { start: 0, commit: 2, retry: 6 })
  program.register(Section { start: 3, commit: 4, retry: 6 })
  (lengths, task) = turn_lengths(Frozen.of(program), eager.policy, 3)
  expect lengths == [12, 8 + 5, 5] and task.stats.retries == Retries { preemption: 3 }
}

// Rule 9 in NOTES.md promises nothing of a retry that passes through another section. Without the
// gap, each extension ends at the jump, and the timer then restarts the task.
test "a retry that has to jump out of another section can starve" {
  has_gap = each(false, true)
  jump = Instruction.jump(if has_gap { 3 } else { 4 })
  var program = Program([:work(10), jump, store, :work(1), store, :halt, :jump(0)])
  program.register(Section { start: 0, commit: 2, retry: 6 })
  program.register(Section { start: 4, commit: 4, retry: 6 })
  var (kernel, id) = with_rival(Frozen.of(program), eager)
  kernel.advance(10_000)
  expect kernel.task(id).stats.commits == Int(has_gap)
}

// Has sections at 0 and 3, with a tick of work between. The first one's retry backs off, and the
// second one's jumps straight to the given address.
fn two_sections(second_retries_from: Size) -> Frozen<Program> {
  main: List<Instruction> = [:work(919), store, :work(1), :work(169), store, :halt]
  var program = Program(main + [:work(50), :jump(0), :jump(second_retries_from)])
  program.register(Section { start: 0, commit: 1, retry: 6 })
  program.register(Section { start: 3, commit: 4, retry: 8 })
  Frozen.of(program)
}

test "a retry that does an earlier section again can starve after one preemption" {
  var (kernel, id) = with_rival(two_sections(second_retries_from: 0))
  kernel.advance(5000)
  is_preempted = each(false, true)
  if is_preempted { kernel.preempt(id) }
  kernel.advance(300_000)
  expect kernel.task(id).has_ended() != is_preempted
}

test "left alone, a task that retries that section from its own start halts in its second turn" {
  var (kernel, id) = with_rival(two_sections(second_retries_from: 3))
  kernel.advance(10_000)
  task = kernel.task(id)
  expect task.state is :halted and task.budget.turns == 2
  expect task.stats.commits == 2 and task.stats.retries.total() == 1
}

test "and it halts wherever one preemption falls" {
  var (undisturbed, id) = with_rival(two_sections(second_retries_from: 3))
  while not undisturbed.task(id).has_ended() {
    var kernel = copy undisturbed
    kernel.preempt(id)
    kernel.advance(10_000 - kernel.now)
    expect kernel.task(id).state is :halted
    undisturbed.advance(1)
  }
}

// Has a row of sections, some of them back to back. Each one's retry may back off or yield, and
// then goes to its own start, which takes at most this many ticks through its commit.
fn any_row(sections: Size, longest: Ticks, edit rng: random.Rng) -> Frozen<Program> {
  var code = Assembler()
  retries = List.filled_by(sections, _ => code.label())
  var back_offs = List<(Label, Size)>()
  for retry in retries {
    ticks = if rng.chance(0.5) { longest } else { 2 + rng.below(longest - 1) }
    back_off = rng.below(ticks - 1)
    if rng.chance(0.5) { code.emit(:work(1 + rng.below(30))) }
    back_offs.push((code.here(), back_off))
    code.restartable((edit section) => {
      for _ in 0..ticks - back_off - 1 { section.emit(:store(:r0, :r0, 0)) }
    }, retry)
  }

  code.emit(:halt)
  for at, (start, back_off) in back_offs {
    code.place(retries[at])
    for _ in 0..back_off {
      code.emit(if rng.chance(0.05) { :yield } else { :work(1) })
    }

    code.jump(start)
  }

  code.finish(max_length: longest)
}

test "sections that each fit and retry from their own start all commit once the noise stops" (
  seed: u32,
) {
  var rng = random.new(seed)
  (policy, sections) = (any_short_policy(edit rng), 2 + rng.below(6))
  program = any_row(sections, longest: policy.slice + policy.extension_cap, edit rng)
  costs = Costs { signal: rng.below(4), switch: rng.below(3) }
  var (kernel, id) = with_rival(program, Config { cores: 1, policy, costs })
  any_noise(edit rng).run(edit kernel, rng.below(500)) catch _ {}
  if rng.chance(0.5) { kernel.fence(0) }
  kernel.advance(10_000)
  expect kernel.task(id).state is :halted and kernel.task(id).stats.commits == sections
}

test "a restart just as the slice ends fails no extension, since none has begun" {
  var (kernel, id) = with_rival(sections_of([30]), eager)
  kernel.advance(10)
  kernel.preempt(id)
  expect kernel.borrowed_before(id, turn: 3) == 5
}

test "a signal that's delivered in an extension's first tick fails it" {
  var (kernel, id) = with_rival(repeater(lead: 10, length: 30), eager)
  kernel.advance(10)  // It has just reached the section.
  kernel.signal(id)
  expect kernel.borrowed_before(id, turn: 2) == 1 and not kernel.task(id).budget.may_borrow()
  expect kernel.borrowed_before(id, turn: 3) == 1 and kernel.task(id).budget.may_borrow()
}

test "a failed extension follows its task to another core" {
  var (kernel, id) = with_rival(sections_of([30]), eager)
  kernel.spawn(worker(1000), 1)
  kernel.advance(12)
  if each(false, true) { kernel.preempt(id) }
  kernel.migrate(id, 1)
  expect kernel.borrowed_before(id, turn: 3) == 2
  expect kernel.borrowed_before(id, turn: 4) == 2 + 5
}

// With its core to itself, the task goes on to the turn that repays, and so does its attempt.
test "an extension can still fail during the turn that repays it" {
  var kernel = Kernel(eager, [0])
  id = kernel.spawn(store_loop(lead: 1, length: 30), 0, argument: 1)
  rival = kernel.spawn(worker(1000), 0)
  kernel.advance(12)
  kernel.migrate(rival, 1)
  expect kernel.borrowed_before(id, turn: 2) == 2
  kernel.migrate(rival, 0)
  is_restarted = each(false, true)
  if is_restarted { kernel.signal(id) }
  expect kernel.borrowed_before(id, turn: 3) == if is_restarted { 2 } else { 2 + 5 }
}

test "a task that's outside its sections is never extended" {
  policy = Policy { slice: 10, extension_cap: 5, losses_to_qualify: 0 }
  expect turn_lengths(repeater(100, 2), policy, 3).0 == [10, 10, 10]
}

test "an extension doesn't hold off other interruptions, and the debt follows the task" {
  policy = Policy { slice: 10, extension_cap: 5, losses_to_qualify: 0 }
  var kernel = Kernel(Config { cores: 2, policy, costs: free }, [0])
  id = kernel.spawn(repeater(7, 6), 0)
  kernel.spawn(worker(100), 0)
  kernel.advance(12)
  cause = each(Cause.all)
  match cause {
    :preemption => kernel.preempt(id)
    :migration => kernel.migrate(id, 1)
    :signal => {
      kernel.signal(id)
      kernel.advance(1)
    }
    :fence => kernel.fence(0)
  }

  expect kernel.task(id).stats.retries.of(cause) == 1 and kernel.task(id).pc() == 0
  extension = kernel.task(id).stats.ticks - 10
  while kernel.task(id).budget.turns < 2 { kernel.advance(1) }
  expect extension >= 2 and kernel.task(id).budget.left == 10 - extension - 1
}

test "work and turns that are longer than a stretch are timed exactly" {
  var kernel = Kernel(Config { cores: 1, policy: fixed(1 << 33) }, [])
  for _ in 0..2 { kernel.spawn(worker(1 << 34), 0) }
  Noise {}.run(edit kernel, Size.largest())
  expect kernel.now == 2 * ((1 << 34) + 1) + 5 * 100 and kernel.switch_ticks == 5 * 100
}

test "a switch that outlasts the run is only counted up to its end" {
  var kernel = Kernel(Config { cores: 256, costs: Costs { switch: Size.largest() } }, [])
  for core in 0..256 { kernel.spawn(worker(9), core) }
  kernel.spawn(worker(9), 0)
  kernel.advance(100)
  expect kernel.switch_ticks == 256 * 90
}
