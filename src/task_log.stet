// Keeps each task as it was before it first ran in a stretch, so that the stretch can be undone.
import ./kernel { TaskId }
import ./queue { Link, Links }
import ./task { Task }

// A task that had never run can be made again from its core and its argument.
data NewTask { id: TaskId, link: Link, core: Size, argument: Int }
data OldTask { id: TaskId, link: Link, task: Task }

pub type TaskLog {
  is_saved: SideTable<TaskId, Bool> = SideTable(),
  new_tasks: List<NewTask> = [],
  old_tasks: List<OldTask> = [],
}
  claim every at, is_saved in @is_saved.items {
    if is_saved { is_listed(@new_tasks, @old_tasks, at) }
  }

pub fn TaskLog.new() -> TaskLog { TaskLog {} }

pub fn TaskLog.add_task(edit self) { @is_saved.push(false) }

pub fn TaskLog.is_empty(self) -> Bool {
  claim every tasks: List<Task> {
    if result { @undoes(tasks, tasks) }
  }

  @new_tasks.is_empty() and @old_tasks.is_empty()
}

// Whether to end the stretch soon, so that the log stays in the cache.
pub fn TaskLog.is_large(self) -> Bool { @old_tasks.size > 1000 }

pub inline fn TaskLog.save(edit self, id: TaskId, tasks: [Task], links: Links) {
  claim @has(Int(id))
  claim every at in 0..tasks.size {
    if (old self).has(at) { @has(at) }
  }

  claim every before: List<Task> {
    if (old self).undoes(tasks, before) { @undoes(tasks, before) }
  }

  if not @is_saved[id] { @add(id, tasks[Int(id)], links[id]) }
}

fn TaskLog.add(edit self, id: TaskId, task: Task, link: Link) {
  @is_saved[id] = true
  if task.is_new() {
    @new_tasks.push(NewTask { id, link, core: task.core, argument: task.value(:r0) })
  } else {
    @old_tasks.push(OldTask { id, link, task })
  }
}

pub fn TaskLog.undo(edit self, edit tasks: [Task], edit links: Links) {
  claim every before: List<Task> {
    if (old self).undoes(old tasks, before) { identical(tasks, before) }
  }

  for done, saved in @new_tasks {
    invariant every before: List<Task> {
      if @undoes(old tasks, before) {
        @undoes(tasks, before) and every earlier in @new_tasks[..done] {
          identical(tasks[Int(earlier.id)], before[Int(earlier.id)])
        }
      }
    }

    edit task = tasks[Int(saved.id)]
    task = Task(task.program, saved.core, saved.argument, task.budget.policy)
    links[saved.id] = saved.link
  }

  for done, saved in @old_tasks {
    invariant every before: List<Task> {
      if @undoes(old tasks, before) {
        @undoes(tasks, before)
          and (every earlier in @new_tasks {
            identical(tasks[Int(earlier.id)], before[Int(earlier.id)])
          })
          and every earlier in @old_tasks[..done] {
            identical(tasks[Int(earlier.id)], before[Int(earlier.id)])
          }
      }
    }

    tasks[Int(saved.id)] = saved.task
    links[saved.id] = saved.link
  }

  @clear()
}

pub fn TaskLog.clear(edit self) {
  claim @is_empty()

  for saved in @new_tasks { @is_saved[saved.id] = false }
  for saved in @old_tasks { @is_saved[saved.id] = false }

  @new_tasks = []  // Tasks are only new once, so this gives back its memory.
  @old_tasks.clear()
}

pub spec fn TaskLog.has(self, at: Int) -> Bool { @is_saved.items.get(at) == true }

// Whether `undo` would turn these tasks back into those.
pub spec fn TaskLog.undoes(self, tasks: [Task], before: [Task]) -> Bool {
  tasks.size == before.size
    and (every at, task in tasks {
      task.has_same_program_and_policy(before[at]) and (@has(at) or identical(task, before[at]))
    })
    and (every saved in @new_tasks {
      before.get(Int(saved.id)) is some(task)
        and identical(task, Task(task.program, saved.core, saved.argument, task.budget.policy))
    })
    and every saved in @old_tasks {
      before.get(Int(saved.id)) is some(task) and identical(task, saved.task)
    }
}

spec fn is_listed(new_tasks: [NewTask], old_tasks: [OldTask], at: Int) -> Bool {
  (any saved in new_tasks { Int(saved.id) == at }) or any saved in old_tasks { Int(saved.id) == at }
}
