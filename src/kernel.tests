import random

import ./fixtures { fixed, free, increment, increment_section, unprotected_increment, worker }
import ./instruction { Instruction }
import ./report { Report }
import ./stats { Retries }

// Runs on, and returns how long each task has now run.
fn Kernel.ticks_after(edit self, ticks: Size) -> List<Int> {
  @advance(ticks)
  @tasks.map(task => task.stats.ticks)
}

test "tasks on a core take turns, with a switch between them, and cores run side by side" {
  var kernel = Kernel(Config { cores: 2, policy: fixed(10), costs: Costs { switch: 3 } }, [])
  for core in [0, 0, 1] { kernel.spawn(worker(99), core) }
  expect kernel.ticks_after(13) == [10, 0, 13]
  expect kernel.ticks_after(14) == [11, 10, 27]
  expect kernel.run(max_ticks: 100) fails StillRunning { tasks: 2 }
  kernel.run(max_ticks: 1000)
  expect kernel.now == 200 + 19 * 3
}

test "a task that yields or faults makes way for the next" {
  var kernel = Kernel(Config { cores: 1, costs: free }, [])
  kernel.spawn(Frozen.of(Program.new([each(Instruction.yield, :resume), :halt])), 0)
  kernel.spawn(worker(4), 0)
  expect kernel.ticks_after(6) == [1, 5]
  expect kernel.run(max_ticks: 1) succeeds
}

test "the timer restarts a task only between its section's start and its store" {
  lead = each(1..=12)
  var kernel = Kernel(Config { cores: 1, policy: fixed(10), costs: free }, [0])
  first = kernel.spawn(increment(lead), 0)
  kernel.spawn(increment(), 0)
  kernel.run(max_ticks: 100)
  expect kernel.words() == [2]
  expect kernel.task(first).stats.retries == Retries { preemption: Int(7 <= lead <= 10) }
}

test "the timer doesn't interrupt a task that has its core to itself" {
  var kernel = Kernel(Config { cores: 1, policy: fixed(1) }, [0])
  id = kernel.spawn(increment(), 0)
  kernel.run(max_ticks: 6)
  expect kernel.words() == [1] and kernel.task(id).stats.retries == Retries {}
}

test "a task that's migrated inside its section commits on its new core" {
  var kernel = Kernel(Config { cores: 2 }, [0, 0])
  id = kernel.spawn(increment(), 0)
  kernel.advance(4)
  kernel.migrate(id, 0)  // It's already there.
  expect kernel.task(id).pc() == 4 and kernel.running_on(0) == id
  kernel.migrate(id, 1)
  kernel.run(max_ticks: 100)
  expect kernel.words() == [0, 1] and kernel.task(id).stats.retries == Retries { migration: 1 }
}

test "a task that's preempted and then moved while it waits is restarted once" {
  var kernel = Kernel(Config { cores: 2 }, [0, 0])
  id = kernel.spawn(increment(), 0)
  kernel.advance(3)
  kernel.preempt(id)
  kernel.preempt(id)
  kernel.migrate(id, 1)
  kernel.signal(id)
  kernel.run(max_ticks: 500)
  expect kernel.words() == [0, 1] and kernel.task(id).stats.retries == Retries { preemption: 1 }
}

test "a waiting task can be moved from any place in its queue, and the rest keep their order" {
  var kernel = Kernel(Config { cores: 2, policy: fixed(1), costs: free }, [])
  var ids = List.filled_by(3, _ => kernel.spawn(worker(99), 0))
  moved = ids.remove(each(0..3))
  kernel.migrate(moved, 1)
  for id in ids + ids {
    kernel.advance(1)
    expect kernel.running_on(0) == id and kernel.running_on(1) == moved
  }
}

test "a restart doesn't undo a store that came before the commit" {
  var program = Program([
    :load(:r1, :r0, 0),
    :add(:r1, :r1, 1),
    :store(:r1, :r0, 0),
    :store(:r1, :r0, 1),
    :halt,
    :jump(0),
  ])

  program.register(Section { start: 0, commit: 3, retry: 5 })
  var kernel = Kernel(Config { cores: 1 }, [0, 0])
  id = kernel.spawn(Frozen.of(program), 0)
  kernel.advance(3)
  kernel.preempt(id)
  kernel.run(max_ticks: 10_000)
  expect kernel.now == 109 and kernel.words() == [2, 2]
  expect kernel.task(id).stats.commits == 1 and kernel.task(id).stats.retries.total() == 1
}

type Shuffle = move(task: u8, core: u8) | tick

test "tasks take their turns as plain lists would have them, however they're moved" (
  steps: List<Shuffle>,
) {
  var kernel = Kernel(Config { cores: 2, costs: free }, [])
  yielder = Frozen.of(Program([:yield, :jump(0)]))
  ids = List.filled_by(6, _ => kernel.spawn(yielder, 0))
  var queues: List<List<TaskId>> = [ids, []]
  for step in steps + List.filled(2 * ids.size, Shuffle.tick) {
    match step {
      :move(task, core) => {
        (id, to) = (ids[task % 6], Int(core % 2))
        kernel.migrate(id, to)
        if queues[1 - to].find(id) is some(at) { queues[to].push(queues[1 - to].remove(at)) }
      }
      :tick => {
        before = copy kernel.tasks
        kernel.advance(1)
        for edit queue in queues {
          id = queue.first() else continue
          expect kernel.task(id).stats.ticks == before[Int(id)].stats.ticks + 1
          if kernel.task(id).state is :waiting { queue.push(queue.remove(0)) }
        }
      }
    }
  }
}

test "a long queue can be spread over the cores in good time" {
  var kernel = Kernel(Config { cores: 4 }, [])
  program = worker(1)
  ids = List.filled_by(200_000, _ => kernel.spawn(program, 0))
  for at, id in reverse ids { kernel.migrate(id, at % 4) }
  expect kernel.run(max_ticks: 50_000 * 102) succeeds
}

// It would run out of time if any of these looked through the tasks or a queue.
test "any interruption is quick, however many tasks there are" {
  var rng = random.new(1), kernel = Kernel(Config { cores: 4, costs: free }, [])
  program = worker()
  ids = List.filled_by(200_000, _ => kernel.spawn(program, rng.below(4)))
  for _ in 0..400_000 {
    kernel.advance(1)
    running = kernel.running_on(rng.below(4)) else panic("every core has tasks")
    id = if rng.chance(0.5) { running } else { ids[rng.below(ids.size)] }
    match Cause.all[rng.below(4)] {
      :preemption => kernel.preempt(id)
      :migration => kernel.migrate(id, rng.below(4))
      :signal => kernel.signal(id)
      :fence => kernel.fence(kernel.task(id).core)
    }
  }

  expect Report.of(kernel).stats.ticks == 4 * 400_000
}

test "a section protects only the task that registered it" {
  var kernel = Kernel(Config { cores: 1, costs: free }, [0])
  program = Frozen.of(unprotected_increment())
  ids = [kernel.spawn(program, 0), kernel.spawn(program, 0)]
  registrant = each(0, 1)
  kernel.register(ids[registrant], increment_section)
  kernel.advance(3)
  kernel.preempt(ids[0])
  kernel.run(max_ticks: 100)
  expect kernel.words() == [if registrant == 0 { 2 } else { 1 }]
}

test "a task can't register a section that it's partway through, even from its handler" {
  var kernel = Kernel(Config { cores: 1 }, [0])
  id = kernel.spawn(Frozen.of(unprotected_increment()), 0)
  kernel.advance(3)
  if each(false, true) {
    kernel.signal(id)
    kernel.advance(1)
  }

  expect kernel.register(id, increment_section) fails :entered_midway(3)
  expect kernel.task(id).program.sections.is_empty()
}

test "work and turns that are longer than a stretch are timed exactly" {
  var kernel = Kernel(Config { cores: 1, policy: fixed(1 << 33) }, [])
  for _ in 0..2 { kernel.spawn(worker(1 << 34), 0) }
  Noise {}.run(edit kernel, Size.largest())
  expect kernel.now == 2 * ((1 << 34) + 1) + 5 * 100 and kernel.switch_ticks == 5 * 100
}

test "a switch that outlasts the run is only counted up to its end" {
  var kernel = Kernel(Config { cores: 256, costs: Costs { switch: Size.largest() } }, [])
  for core in 0..256 { kernel.spawn(worker(9), core) }
  kernel.spawn(worker(9), 0)
  kernel.advance(100)
  expect kernel.switch_ticks == 256 * 90
}
