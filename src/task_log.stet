// Keeps each task as it was before it first ran in a stretch, so that the stretch can be undone.
import ./kernel { TaskId }
import ./queue { Links }
import ./task { Task }

// A task that had never run can be made again from its core and its argument.
data NewTask { id: TaskId, behind: TaskId, core: Size, argument: Int }
data OldTask { id: TaskId, behind: TaskId, task: Task }

pub type TaskLog {
  is_saved: SideTable<TaskId, Bool> = SideTable(),
  new_tasks: List<NewTask> = [],
  old_tasks: List<OldTask> = [],
}

pub fn TaskLog.new() -> TaskLog { TaskLog {} }

pub fn TaskLog.add_task(edit self) { @is_saved.push(false) }

// Whether to end the stretch soon, so that the log stays in the cache.
pub fn TaskLog.is_large(self) -> Bool { @old_tasks.size > 1000 }

pub inline fn TaskLog.save(edit self, id: TaskId, tasks: [Task], behind: Links) {
  if not @is_saved[id] { @add(id, tasks[Int(id)], behind[id]) }
}

fn TaskLog.add(edit self, id: TaskId, task: Task, behind: TaskId) {
  @is_saved[id] = true
  if task.is_new() {
    @new_tasks.push(NewTask { id, behind, core: task.core, argument: task.value(:r0) })
  } else {
    @old_tasks.push(OldTask { id, behind, task })
  }
}

pub fn TaskLog.undo(edit self, edit tasks: [Task], edit behind: Links) {
  for saved in @new_tasks {
    edit task = tasks[Int(saved.id)]
    task = Task(task.program, saved.core, saved.argument, task.budget.policy)
    behind[saved.id] = saved.behind
  }

  for saved in @old_tasks {
    tasks[Int(saved.id)] = saved.task
    behind[saved.id] = saved.behind
  }

  @clear()
}

pub fn TaskLog.clear(edit self) {
  for saved in @new_tasks { @is_saved[saved.id] = false }
  for saved in @old_tasks { @is_saved[saved.id] = false }
  @new_tasks = []  // Tasks are only new once, so this gives back its memory.
  @old_tasks.clear()
}
