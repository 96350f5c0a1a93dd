// When a task is extended, for how long, and how it repays.
import ./budget { Policy }
import ./fixtures {
  eager, first_commit, fixed, free, sections_of, store, store_loop, with_rival, worker,
}
import ./instruction { Ticks }
import ./kernel { Config, Kernel, TaskId }
import ./program { Program }
import ./section { Section }
import ./stats { Cause, Retries }
import ./task { Task }

// Forever works for `lead` ticks, and then runs two sections, of `length` ticks and of one.
fn repeater(lead: Ticks, length: Ticks) -> Frozen<Program> {
  var program = Program.new([:work(lead), :work(length - 1), store, store, :jump(0)])
  program.register(Section { start: 1, commit: 2, retry: 0 })
  program.register(Section { start: 3, commit: 3, retry: 4 })
  Frozen.of(program)
}

// Runs a task against a rival for some turns, and returns the length of each as a bystander sees
// it.
fn turn_lengths(program: Frozen<Program>, policy: Policy, turns: Size) -> (List<Int>, Task) {
  var kernel = Kernel(Config { cores: 1, policy, costs: free }, [0]), lengths = List<Int>()
  id = kernel.spawn(program, 0)
  kernel.spawn(worker(), 0)
  var length = 0
  while lengths.size < turns {
    kernel.advance(1)
    if kernel.running_on(0) == id {
      length += 1
    } else if length > 0 {
      lengths.push(replace(edit length, 0))
    }
  }

  (lengths, kernel.task(id))
}

test "a repeated loser is extended up to its commit, and its next turn is that much shorter" {
  (lengths, task) = turn_lengths(repeater(7, 6), Policy { slice: 10, extension_cap: 5 }, 4)
  expect lengths == [10, 10, 13, 7]
  expect task.stats.commits == 1 and task.budget.extensions == 1
}

test "without extensions, a task whose section always outlasts its slice never commits" {
  (lengths, task) = turn_lengths(repeater(7, 6), fixed(10), 4)
  expect lengths == [10, 10, 10, 10] and task.stats.commits == 0
}

test "a task that the cap doesn't save is restarted, and still repays" {
  (lengths, task) = turn_lengths(repeater(2, 50), Policy { slice: 10, extension_cap: 3 }, 6)
  expect lengths == [10, 10, 13, 7, 13, 7]
  expect task.stats.retries == Retries { preemption: 6 } and task.budget.repaid == 6
}

test "left alone, a section that needs an extension commits in its third turn" {
  var (kernel, id) = with_rival(sections_of([1050]))
  budget = first_commit(edit kernel, id).budget
  expect (budget.turns, budget.extensions, budget.borrowed) == (3, 1, 51)
}

test "after one signal, a section that needs an extension commits in its fifth turn" {
  var (kernel, id) = with_rival(sections_of([1050]))
  kernel.advance(4900)
  kernel.signal(id)
  task = first_commit(edit kernel, id)
  expect task.stats.retries == Retries { preemption: 3, signal: 1 }
  expect (task.budget.turns, task.budget.extensions, task.budget.borrowed) == (5, 2, 102)
  kernel.advance(1_000_000)
  expect kernel.task(id).state is :halted and kernel.task(id).stats.commits == 1
}

test "a section that needs the whole cap commits after a preemption in its extension" {
  var (kernel, id) = with_rival(sections_of([1099]))
  kernel.advance(5410)
  expect kernel.task(id).budget.debt == 10
  kernel.preempt(id)
  task = first_commit(edit kernel, id)
  expect task.stats.retries == Retries { preemption: 4 }
  expect (task.budget.turns, task.budget.extensions, task.budget.borrowed) == (5, 2, 110)
}

test "the turn after a failed extension isn't extended, and its loss still counts" {
  (lengths, task) = turn_lengths(sections_of([30]), Policy { slice: 10, extension_cap: 5 }, 7)
  expect lengths == [10, 10, 15, 5, 15, 5, 15] and task.budget.losses == 7
}

test "an extension that commits hasn't failed, though the next section is restarted" {
  policy = Policy { slice: 10, extension_cap: 5, losses_to_qualify: 0 }
  (lengths, task) = turn_lengths(sections_of([11, 11, 11]), policy, 3)
  expect lengths == [11, 12, 12] and task.budget.borrowed == 9
  expect task.stats.commits == 3 and task.stats.retries == Retries { preemption: 2 }
}

// Runs until the task begins this turn, and returns what it has borrowed by then.
fn Kernel.borrowed_before(edit self, id: TaskId, turn: Int) -> Int {
  while @task(id).budget.turns < turn { @advance(1) }
  @task(id).budget.borrowed
}

test "an extension that's left by a jump hasn't failed, though the next section is restarted" {
  var program = Program([:work(11), :jump(3), store, :work(30), store, :halt, :jump(3)])
  program.register(Section { start: 0, commit: 2, retry: 6 })
  program.register(Section { start: 3, commit: 4, retry: 6 })
  (lengths, task) = turn_lengths(Frozen.of(program), eager.policy, 3)
  expect lengths == [12, 8 + 5, 5] and task.stats.retries == Retries { preemption: 3 }
}

test "a restart just as the slice ends fails no extension, since none has begun" {
  var (kernel, id) = with_rival(sections_of([30]), eager)
  kernel.advance(10)
  kernel.preempt(id)
  expect kernel.borrowed_before(id, turn: 3) == 5
}

test "a signal that's delivered in an extension's first tick fails it" {
  var (kernel, id) = with_rival(repeater(lead: 10, length: 30), eager)
  kernel.advance(10)  // It has just reached the section.
  kernel.signal(id)
  expect kernel.borrowed_before(id, turn: 2) == 1 and not kernel.task(id).budget.may_borrow()
  expect kernel.borrowed_before(id, turn: 3) == 1 and kernel.task(id).budget.may_borrow()
}

test "a failed extension follows its task to another core" {
  var (kernel, id) = with_rival(sections_of([30]), eager)
  kernel.spawn(worker(1000), 1)
  kernel.advance(12)
  if each(false, true) { kernel.preempt(id) }
  kernel.migrate(id, 1)
  expect kernel.borrowed_before(id, turn: 3) == 2
  expect kernel.borrowed_before(id, turn: 4) == 2 + 5
}

// With its core to itself, the task goes on to the turn that repays, and so does its attempt.
test "an extension can still fail during the turn that repays it" {
  var kernel = Kernel(eager, [0])
  id = kernel.spawn(store_loop(lead: 1, length: 30), 0, argument: 1)
  rival = kernel.spawn(worker(1000), 0)
  kernel.advance(12)
  kernel.migrate(rival, 1)
  expect kernel.borrowed_before(id, turn: 2) == 2
  kernel.migrate(rival, 0)
  is_restarted = each(false, true)
  if is_restarted { kernel.signal(id) }
  expect kernel.borrowed_before(id, turn: 3) == if is_restarted { 2 } else { 2 + 5 }
}

test "a task that's outside its sections is never extended" {
  policy = Policy { slice: 10, extension_cap: 5, losses_to_qualify: 0 }
  expect turn_lengths(repeater(100, 2), policy, 3).0 == [10, 10, 10]
}

test "an extension doesn't hold off other interruptions, and the debt follows the task" {
  policy = Policy { slice: 10, extension_cap: 5, losses_to_qualify: 0 }
  var kernel = Kernel(Config { cores: 2, policy, costs: free }, [0])
  id = kernel.spawn(repeater(7, 6), 0)
  kernel.spawn(worker(100), 0)
  kernel.advance(12)
  cause = each(Cause.all)
  match cause {
    :preemption => kernel.preempt(id)
    :migration => kernel.migrate(id, 1)
    :signal => {
      kernel.signal(id)
      kernel.advance(1)
    }
    :fence => kernel.fence(0)
  }

  expect kernel.task(id).stats.retries.of(cause) == 1 and kernel.task(id).pc() == 0
  extension = kernel.task(id).stats.ticks - 10
  while kernel.task(id).budget.turns < 2 { kernel.advance(1) }
  expect extension >= 2 and kernel.task(id).budget.left == 10 - extension - 1
}
