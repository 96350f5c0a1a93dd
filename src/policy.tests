// Giving one task a policy of its own.
import ./budget { Policy }
import ./fixtures { adder, counting_loop, guards, worker }
import ./kernel { Config, CoreCount, Kernel, TaskId }
import ./noise { Noise }
import ./per_core { Counter }
import ./program { Program }
import ./section { Section }
import ./stats { Retries }

const short = Policy { slice: 200, extension_cap: 20, losses_to_qualify: 2 }
const generous = Policy { slice: 1000, extension_cap: 300, losses_to_qualify: 2 }

// They share one core, and one program.
fn workers(count: Size) -> (Kernel, List<TaskId>) {
  var kernel = Kernel(Config { cores: 1 }, [])
  program = worker()
  ids = List.filled_by(count, _ => kernel.spawn(program, 0))
  (kernel, ids)
}

fn Kernel.advance_to(edit self, time: Size) { @advance(time - @now) }

// Runs on to a time, and returns each task's ticks and turns.
fn Kernel.shares_at(edit self, time: Size) -> List<(Int, Int)> {
  @advance_to(time)
  @tasks.map(task => (task.stats.ticks, task.budget.turns))
}

test "a task that hasn't run follows its policy from its first turn" {
  var (kernel, ids) = workers(2)
  kernel.set_policy(ids[1], short)
  expect kernel.shares_at(14_000) == [(10_000, 10), (2000, 10)]
}

test "a running task keeps the rest of its turn" {
  var (kernel, ids) = workers(2)
  kernel.advance(300)
  kernel.set_policy(ids[0], short)
  expect kernel.shares_at(1000) == [(1000, 1), (0, 0)]
  expect kernel.shares_at(3800) == [(1400, 3), (2000, 2)]
}

test "the second of two policies stands" {
  var (kernel, ids) = workers(2)
  kernel.advance(300)
  kernel.set_policy(ids[0], short)
  kernel.set_policy(ids[0], Policy { ..short, slice: 3000 })
  expect kernel.shares_at(5300) == [(4000, 2), (1000, 1)]
}

test "slices can be cut and put back, and the tasks keep their order" {
  var (kernel, ids) = workers(4)
  kernel.advance(4500)
  for id in ids[1..] { kernel.set_policy(id, short) }
  expect kernel.shares_at(5900) == [(2000, 2), (1200, 2), (1100, 2), (1000, 1)]
  expect kernel.shares_at(6401) == [(2001, 3), (1200, 2), (1200, 2), (1200, 2)]
  for id in ids[1..] { kernel.set_policy(id, kernel.config.policy) }
  expect kernel.shares_at(10_800) == [(3000, 3), (2200, 3), (2200, 3), (2200, 3)]
}

test "a new task starts with the kernel's policy" {
  var (kernel, ids) = workers(1)
  kernel.set_policy(ids[0], short)
  kernel.spawn(kernel.task(ids[0]).program, 0)
  expect kernel.shares_at(1400) == [(200, 1), (1000, 1)]
}

test "a task that has its core to itself takes up its policy too" {
  var (kernel, ids) = workers(1)
  kernel.advance(each(1, 1000))
  kernel.set_policy(ids[0], short)
  expect kernel.shares_at(2000) == [(2000, 6)]
}

test "a policy goes with its task to another core" {
  var kernel = Kernel(Config { cores: 2 }, [])
  ids = List.filled_by(2, core => kernel.spawn(worker(), core))
  kernel.set_policy(ids[0], short)
  kernel.migrate(ids[0], 1)
  expect kernel.shares_at(14_000) == [(2000, 10), (10_000, 10)]
}

test "a policy doesn't restart a section, and is refused once the task has halted" {
  var kernel = Kernel(Config { cores: 2 }, [0, 0])
  id = kernel.spawn(adder(), 0)
  kernel.advance(3)
  kernel.set_policy(id, short)
  kernel.run(max_ticks: 100)
  expect kernel.now == 5 and kernel.words() == [5, 0]
  expect kernel.task(id).stats.retries == Retries {}

  before = copy kernel
  expect kernel.set_policy(id, generous) fails :task_ended
  expect kernel == before
}

test "a policy is refused once the task has faulted" {
  var kernel = Kernel(Config { cores: 1 }, [])
  id = kernel.spawn(Frozen.of(Program([:resume])), 0)
  kernel.run(max_ticks: 1)
  expect kernel.set_policy(id, short) fails :task_ended
}

test "tasks with different policies lose no count under noise, with any guard" {
  counter = Counter { first: 0, guard: each(guards(locks: 4)) }
  var kernel = Kernel(Config { cores: 4 }, List.filled(8, 0))
  program = counting_loop(counter)
  for task in 0..16 {
    id = kernel.spawn(program, core: task / 4, argument: 10_000)
    if task % 2 == 1 { kernel.set_policy(id, short) }
  }

  noise = Noise { preempt_every: 200, migrate_every: 200, signal_every: 200 }
  noise.run(edit kernel, max_ticks: 1_000_000_000)
  expect counter.total(kernel) == 160_000
}

// The task shares its core with a worker, and takes 1,250 ticks from its retry through its commit.
fn needing_larger_cap(cores: CoreCount = 1) -> (Kernel, TaskId) {
  var kernel = Kernel(Config { cores }, [0])
  program = Program([:work(1248), :store(:r0, :r0, 0), :work(1_000_000), :halt, :jump(0)])
  id = kernel.spawn(Frozen.of(program), 0)
  kernel.register(id, Section { start: 0, commit: 1, retry: 4 })
  kernel.spawn(worker(), 0)
  (kernel, id)
}

// Under the generous policy, its third turn begins at 4,400, and is extended from 5,400 to 5,650.
fn generous_at(time: Size, cores: CoreCount = 1) -> (Kernel, TaskId) {
  var (kernel, id) = needing_larger_cap(cores)
  kernel.set_policy(id, generous)
  kernel.advance(time)
  (kernel, id)
}

// Runs the first tick of the task's next turn, and returns the ticks that the turn began with.
fn Kernel.next_turn(edit self, id: TaskId) -> Int {
  turns = @task(id).budget.turns
  while @task(id).budget.turns == turns { @advance(1) }
  @task(id).budget.left + 1
}

test "a long section commits only once it's given a larger cap" {
  var (starved, loser) = needing_larger_cap()
  starved.advance(100_000)
  expect starved.task(loser).stats.commits == 0

  var (kernel, id) = generous_at(5649)
  expect kernel.task(id).stats.commits == 0
  kernel.advance(1)
  task = kernel.task(id)
  expect task.stats.commits == 1 and task.stats.retries == Retries { preemption: 2 }
  expect (task.budget.turns, task.budget.borrowed) == (3, 250)
}

test "a larger cap waits for the next turn" {
  var (kernel, id) = needing_larger_cap()
  kernel.advance(each(5000, 5450))
  kernel.set_policy(id, generous)
  expect kernel.next_turn(id) == 900 and kernel.task(id).stats.commits == 0
}

test "the losses that a task already has count under its new policy" {
  var (kernel, id) = needing_larger_cap()
  kernel.advance(4000)
  losses_to_qualify = each(2, 3)
  kernel.set_policy(id, Policy { ..generous, losses_to_qualify })
  kernel.advance_to(5650)
  expect kernel.task(id).stats.commits == Int(losses_to_qualify == 2)
}

test "a turn is extended on the terms that it began with, and the new slice repays it all" {
  var (kernel, id) = generous_at(each(4401, 5400, 5500, 5650, 6000))
  kernel.set_policy(id, Policy { slice: 301, extension_cap: 0, losses_to_qualify: 9 })
  expect kernel.next_turn(id) == 301 - 250 and kernel.task(id).stats.commits == 1
  expect kernel.next_turn(id) == 301
}

test "a slice that can't repay what's owed is refused until the next turn has begun" {
  var (kernel, id) = generous_at(each(5650, 6000))
  before = copy kernel
  policy = Policy { ..short, slice: each(200, 250) }
  expect kernel.set_policy(id, policy) fails :cannot_repay(250)
  expect kernel == before
  expect kernel.next_turn(id) == 750
  kernel.set_policy(id, policy)
  expect kernel.next_turn(id) == policy.slice
}

test "a slice that leaves the next turn one tick will do" {
  var (kernel, id) = generous_at(each(5650, 6000))
  kernel.set_policy(id, Policy { ..short, slice: 251 })
  expect kernel.next_turn(id) == 1
}

test "a slice that could cut an extension short is refused" {
  var (kernel, id) = generous_at(each(5400, 5401, 5649))
  before = copy kernel
  expect kernel.set_policy(id, Policy { ..short, slice: each(200, 300) }) fails :cannot_repay(300)
  expect kernel == before
}

test "a task that's left alone on its core has no extension to cut short" {
  (time, debt) = each((5400, 0), (5450, 50))
  var (kernel, id) = generous_at(time, cores: 2)
  kernel.migrate(TaskId.at(kernel.tasks, 1), 1)
  kernel.set_policy(id, short)
  expect kernel.next_turn(id) == 200 - debt
  kernel.advance_to(5650)
  expect kernel.task(id).stats.commits == 1
}

test "an extension that has yet to begin borrows no more than the new slice can repay" {
  var (kernel, id) = generous_at(each(4401, 5399))
  kernel.set_policy(id, short)
  kernel.advance_to(5500)
  if each(false, true) { kernel.set_policy(id, short) }
  expect kernel.next_turn(id) == 1 and kernel.task(id).budget.repaid == 199
  expect kernel.next_turn(id) == 200 and kernel.task(id).stats.commits == 0
}

test "a short slice that's taken back doesn't limit the extension" {
  var (kernel, id) = generous_at(5000)
  kernel.set_policy(id, short)
  kernel.advance_to(each(5000, 5599))
  kernel.set_policy(id, generous)
  kernel.advance_to(10_000)
  expect kernel == generous_at(10_000).0
}
