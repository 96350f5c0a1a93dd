// The scheduler: cores that take their tasks in turn, all on one clock.
part running

import ./budget { Policy }
import ./memory { Costs, Memory, Tick, max_stretch }
import ./noise { Noise }
import ./program { Program }
import ./queue { Link, Links, Queue }
import ./section { BadSection, Section, default_max_length }
import ./stats { Cause }
import ./strikes { Strikes }
import ./task { PolicyRefusal, Task, take_lap }
import ./task_log { TaskLog }
import ./world { World }

pub type CoreCount = Size where it >= 1

pub data Config { cores: CoreCount = 4, policy: Policy = Policy {}, costs: Costs = Costs {} }

// Use one only with the kernel that it came from.
pub type TaskId = index of Kernel.tasks

pub data StillRunning { tasks: Int }

StillRunning is Shown {
  fn text(self) -> Text {
    "max_ticks ran out with {@tasks.with_noun("task", "tasks")} unfinished"
  }
}

type Core {
  running: TaskId? = none,
  queue: Queue = :empty,
  switching: Size = 0,  // The ticks until it can run its next task.
  clock: Int = 0,       // How far it has got in a stretch, and otherwise 0. See running.stet.
}

pub type Kernel {
  pub readonly config: Config,
  pub readonly now: Int = 0,
  pub readonly unfinished: Int = 0,
  pub readonly switch_ticks: Int = 0,  // The time that all cores have spent between tasks.
  pub readonly tasks: List<Task> = [],
  memory: Memory,
  cores: List<Core>,
  links: Links = SideTable(),
  log: TaskLog = TaskLog(),
  may_fence: Bool = false,  // Whether any task's code can.
}
  // A running task has its core to itself.
  claim @cores.size == @config.cores
  claim every at, task in @tasks {
    if task.state is :running { @cores.get(task.core)?.running is some(id) and Int(id) == at }
  }
  claim every at, core in @cores {
    if core.running is some(id) {
      @tasks.get(Int(id)) is some(task) and task.state is :running and task.core == at
    }
  }
  claim @unfinished == @tasks.count(task => not task.has_ended())
  // The slice and the cap in each task's claims are the ones that the caller chose.
  claim every pub method except [set_policy] { @keeps_policies(old self) }
  // However it's run or interrupted, it only makes the moves of the model.
  claim every pub method except [spawn, register] { world_of(old self).runs_to(world_of(self)) }

// `words` is the memory that the tasks start with.
pub fn Kernel.new(config: Config, take words: List<Int>) -> Kernel {
  claim identical(world_of(result), World { cores: config.cores, words, threads: [] })

  Kernel { config, memory: Memory(words), cores: List.filled(config.cores, Core {}) }
}

pub fn Kernel.words(self) -> [Int] { @memory.words }

pub fn Kernel.task(self, id: TaskId) -> read Task { @tasks[id] }

pub fn Kernel.running_on(self, core: Size) -> TaskId? {
  require core < @config.cores

  @cores[core].running
}

// Queues a new task on a core, with the argument in r0. It has the sections that the program has.
pub fn Kernel.spawn(
  edit self,
  take program: Frozen<Program>,
  core: Size,
  argument: Int = 0,
) -> ignorable TaskId {
  require core < @config.cores

  claim identical(world_of(self), world_of(old self).after(:spawn(program.value, argument)))
  claim Int(result) == old @tasks.size and @task(result).budget.policy == @config.policy

  if program.may_fence { @may_fence = true }
  @tasks.push(Task(program, core, argument, @config.policy))
  id = TaskId.at(@tasks, @tasks.size - 1)
  @links.push(Link { ahead: id, behind: id })
  @log.add_task()
  @cores[core].queue.push(edit @links, id)
  @unfinished += 1
  id
}

// Registers one more section, for this task alone. If it shared its program, it gets a copy.
pub fn Kernel.register(
  edit self,
  id: TaskId,
  section: Section,
  max_length: Size = default_max_length,
) fails BadSection {
  claim succeeds == (old self).task(id).allows(section, max_length)
  claim if fails { identical(self, old self) }
  claim if fails { Program.register never called }  // Calling it takes a copy of the program.
  claim if succeeds {
    @task(id).program.sections == (old self).task(id).program.sections + [section]
  }

  claim if succeeds {
    identical(
      world_of(self),
      world_of(old self).after(:register(Int(id), section, @task(id).program.value)),
    )
  }

  @tasks[id].register(section, max_length)
}

// Gives one task a policy for its later turns. An extension comes off the next of those, so a slice
// that's too short for that is refused, and can be tried again once that turn has begun.
pub fn Kernel.set_policy(edit self, id: TaskId, policy: Policy) fails PolicyRefusal {
  spec others_wait = (old @cores)[(old self).task(id).core].queue is :tasks(_, _)

  claim succeeds == (old self).task(id).can_follow(policy, others_wait)
  claim if succeeds {
    @task(id).is_given(policy, (old self).task(id))
  } else {
    identical(self, old self)
  }

  claim identical(self, Kernel { ..old self, tasks: @tasks }) and @only_changed(id, old self)

  // It doesn't restart the task, or leave the timer to do so by taking away its ticks.
  claim @task(id).is_undisturbed((old self).task(id))
  claim @task(id).budget.left == (old self).task(id).budget.left
  claim if others_wait and (old self).task(id).is_extended() {
    @task(id).is_extended()
      and @task(id).budget.extension_limit() >= (old self).task(id).budget.extension_limit()
  }

  proof world.stays(world_of(self))
  @tasks[id].set_policy(policy, has_rival: @cores[@task(id).core].queue is not :empty)
}

// Ends a running task's turn now, as more urgent work would. Any other task is left alone.
pub fn Kernel.preempt(edit self, id: TaskId) {
  claim @keeps_undo(old self)
  claim if (old self).task(id).state is :running {
    (old self).task(id).is_redirected(:preemption, @task(id).pc(), @task(id).stats.retries)
      and @task(id).state is :waiting
      and @task(id).core == (old self).task(id).core
  } else {
    identical(self, old self)
  }

  claim @only_changed(id, old self)

  proof world.stays(world_of(self))
  if @task(id).state is :running { @interrupt(id, :preemption, @task(id).core) }
}

// Moves a task to the back of another core's queue, unless it has ended or is already there.
pub fn Kernel.migrate(edit self, id: TaskId, core: Size) {
  require core < @config.cores

  claim identical(@memory, old @memory)
  claim if (old @log).has(Int(id)) { @keeps_undo(old self) }
  claim if (old self).task(id).state is :running and (old self).task(id).core != core {
    (old self).task(id).is_redirected(:migration, @task(id).pc(), @task(id).stats.retries)
      and @task(id).state is :waiting
  } else {
    @task(id).is_undisturbed((old self).task(id))
  }

  claim @task(id).has_ended() or @task(id).core == core
  claim @only_changed(id, old self)

  proof world.stays(world_of(self))
  from = @task(id).core
  if from == core { return }
  match @task(id).state {
    :running => @interrupt(id, :migration, core)
    :waiting => {
      @cores[from].queue.remove(edit @links, id)
      @tasks[id].reassign(core)
      @cores[core].queue.push(edit @links, id)
    }
    :halted | :faulted(_, _) => {}
  }
}

pub fn Kernel.signal(edit self, id: TaskId) {
  claim if (old self).task(id).state is :running { @keeps_undo(old self) }
  claim @task(id).is_signaled() and @task(id).is_undisturbed((old self).task(id))
  claim @only_changed(id, old self)

  proof world.stays(world_of(self))
  @tasks[id].send_signal()
}

// Restarts the task that's running on a core, if it's inside a section. It keeps the core.
pub fn Kernel.fence(edit self, core: Size) {
  require core < @config.cores

  claim @keeps_undo(old self)
  claim identical(self, Kernel { ..old self, tasks: @tasks })
  claim if @cores[core].running is some(id) {
    @task(id).is_fenced_from((old self).task(id)) and @only_changed(id, old self)
  } else {
    identical(self, old self)
  }

  proof world.stays(world_of(self))
  id = @cores[core].running else return
  @tasks[id].fence()
  proof one_runs(old self, id, self)
}

// Runs until every task has ended. If that takes too long, it fails, and can be called again.
pub fn Kernel.run(edit self, max_ticks: Size) fails StillRunning {
  claim succeeds == every task in @tasks { task.has_ended() }

  @advance(max_ticks)
  if @unfinished > 0 { fail StillRunning { tasks: @unfinished } }
}

// Runs for this many ticks, or until every task has ended. In a tick, the cores go in order.
pub fn Kernel.advance(edit self, ticks: Size) {
  if ticks < min_stretch { return @advance_by_ticks(ticks) }
  var no_strikes = Strikes(Noise {}, @config.cores, @now)
  @advance_under(edit no_strikes, ticks)
}

// The plain way to advance. running.stet has the fast one, and worlds.tests compares the two.
pub fn Kernel.advance_by_ticks(edit self, ticks: Size) {
  proof world.stays(world_of(self))
  for _ in 0..ticks {
    invariant world_of(old self).runs_to(world_of(self))

    if @unfinished == 0 { return }
    for core in 0..@cores.size { @tick_core(core) }
    @now += 1
  }
}

fn Kernel.tick_core(edit self, core: Size) {
  claim world_of(old self).runs_to(world_of(self))
  claim never uses Task.interrupt except [Kernel.expire]
  claim never uses Task.renew except [Kernel.expire]
  claim before Kernel.expire(kernel, id, _) { kernel.tasks[id].budget.left == 0 }

  proof world.stays(world_of(self))
  if @cores[core].running is some(id) and @tasks[id].budget.left == 0 { @expire(id, core) }
  if @cores[core].switching > 0 {
    @cores[core].switching -= 1
    @switch_ticks += 1
    return
  }

  id = @cores[core].running else @dispatch(core) else return
  @tick_task(id, core)
}

inline fn Kernel.tick_task(edit self, id: TaskId, core: Size) {
  proved require @cores.get(core)?.running == id

  claim world_of(old self).runs_to(world_of(self))
  claim if (old self).tasks[id].is_undoable(old @memory, @config.cores) { @keeps_undo(old self) }

  // A fence reaches the task that's running on that core, unless it's this one, and no other.
  claim every at, task in @tasks {
    earlier = (old self).tasks[at]
    is_reached = earlier.state is :running
      and (old self).tasks[id].fenced_core(old @memory.words, @config.cores) == earlier.core
    at == Int(id)
      or if is_reached { task.is_fenced_from(earlier) } else { identical(task, earlier) }
  }

  claim if (old self).tasks[id].fenced_core(old @memory.words, @config.cores) is not none {
    @tasks[id].stats.retries == (old self).tasks[id].stats.retries
  }

  match @tasks[id].tick(edit @memory, @config.costs, @config.cores) {
    :ran => {}
    :yielded => {
      @cores[core].vacate(@config.costs)
      @cores[core].queue.push(edit @links, id)
    }
    :ended => {
      @cores[core].vacate(@config.costs)
      @unfinished -= 1
    }
    :fenced(other) => {
      spec ticked = self
      if other != core { @fence(other) }  // A task never restarts itself.
      proof if (old self).tasks[id].thread().taking() is none {
        one_runs(old self, id, ticked)
      } else {
        one_takes(old self, id, other, self)
      }

      return
    }
  }

  proof one_runs(old self, id, self)
}

fn Kernel.dispatch(edit self, core: Size) -> TaskId? {
  require @cores[core].running is none

  claim @cores[core].running == result
  claim world_of(old self).runs_to(world_of(self))
  claim if result is some(id) { (old @cores)[core].queue is :tasks(next, _) and next == id }
  claim (result is some(id) and not @log.has(Int(id))) or @keeps_undo(old self)
  claim identical(@log, old @log)

  proof world.stays(world_of(self))
  id = try @cores[core].queue.pop(@links)
  @tasks[id].dispatch(core)
  @cores[core].running = id
  proof world.moves_once(world_of(old self), :dispatch(Int(id), core))
  prove identical(world_of(self), world_of(old self).after(:dispatch(Int(id), core)))
  id
}

// A task that has its core to itself goes straight on to its next turn, and isn't interrupted.
fn Kernel.expire(edit self, id: TaskId, core: Size) {
  proved require @cores.get(core)?.running == id

  claim @keeps_undo(old self)

  claim world_of(old self).runs_to(world_of(self))

  claim @cores[core].running is none or @cores[core].running == id

  // With its core to itself, it goes on.
  claim if (old @cores)[core].queue is :empty {
    @task(id).state is :running
      and @task(id).pc() == (old self).task(id).pc()
      and @task(id).stats == (old self).task(id).stats
  }

  // With others waiting, it goes on untouched if it may be extended, and is otherwise preempted.
  claim if (old @cores)[core].queue is not :empty {
    if (old self).task(id).may_extend() {
      identical(self, old self)
    } else {
      @task(id).state is :waiting
    }
  }

  claim if @task(id).state is :waiting {
    (old self).task(id).is_redirected(:preemption, @task(id).pc(), @task(id).stats.retries)
  }

  proof world.stays(world_of(self))
  if @cores[core].queue is :empty {
    @tasks[id].renew()
  } else if not @tasks[id].may_extend() {
    @interrupt(id, :preemption, core)
  }
}

fn Kernel.interrupt(edit self, id: TaskId, cause: Cause, next_core: Size) {
  claim world_of(old self).runs_to(world_of(self))

  core = @task(id).core
  @tasks[id].interrupt(cause, next_core)
  @cores[core].vacate(@config.costs)
  @cores[next_core].queue.push(edit @links, id)
  proof one_runs(old self, id, self)
}

fn Core.vacate(edit self, costs: Costs) {
  @running = none
  @switching = costs.switch
}

spec fn Kernel.only_changed(self, id: TaskId, earlier: Kernel) -> Bool {
  @tasks.size == earlier.tasks.size
    and every at, task in @tasks { at == Int(id) or identical(task, earlier.tasks[at]) }
}

spec fn Kernel.keeps_policies(self, earlier: Kernel) -> Bool {
  @tasks.size >= earlier.tasks.size
    and every at, task in earlier.tasks { @tasks[at].budget.policy == task.budget.policy }
}

// The kernel as world.stet sees it.
pub spec fn world_of(kernel: Kernel) -> World {
  threads = kernel.tasks.map(task => task.thread())
  World { cores: kernel.config.cores, words: kernel.memory.words, threads }
}

// If only one task has changed, and it has followed the model, then so has the kernel.
proof fn one_runs(before: Kernel, id: TaskId, after: Kernel) {
  require Int(id) < before.tasks.size,
    after.tasks.size == before.tasks.size,
    after.config == before.config
  require every at, task in after.tasks { at == Int(id) or identical(task, before.tasks[at]) }
  require before.tasks[id].view(before.memory.words)
    .leads_to(after.tasks[id].view(after.memory.words))

  claim world_of(before).runs_to(world_of(after))

  world.one_runs(
    world_of(before),
    Int(id),
    after.tasks[id].view(after.memory.words),
    world_of(after),
  )
}

// A task takes and then the kernel fences, within one tick. The model has the restart come first,
// which comes to the same, since the two change different tasks.
proof fn one_takes(before: Kernel, id: TaskId, core: Size, after: Kernel) {
  (start, words) = (world_of(before), before.memory.words)

  require Int(id) < before.tasks.size,
    after.tasks.size == before.tasks.size,
    after.config == before.config
  require before.tasks[id].thread().taking() is not none
  require before.tasks[id].view(words).fenced_core(before.config.cores) == core
  require identical(after.tasks[id].view(after.memory.words), before.tasks[id].view(words).taken())
  require every at, task in after.tasks {
    at == Int(id)
      or if before.tasks[at].thread().is_on(core) {
        before.tasks[at].view(words).leads_to(task.view(words)) and not task.thread().is_midway()
      } else {
        identical(task, before.tasks[at])
      }
  }

  claim start.runs_to(world_of(after))

  if before.cores[core].running is some(other) and other != id {
    restarted = start.with_view(Int(other), after.tasks[other].view(words))
    world.one_runs(start, Int(other), after.tasks[other].view(words), restarted)
    world.moves_once(restarted, :taking(Int(id)))
    prove restarted.can_take(Int(id))
    prove identical(restarted.after(:taking(Int(id))), world_of(after))
  } else {
    world.moves_once(start, :taking(Int(id)))
    prove start.can_take(Int(id))
    prove identical(start.after(:taking(Int(id))), world_of(after))
  }
}
