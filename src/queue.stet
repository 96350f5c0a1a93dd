// The tasks that wait for a core, as a linked list, so that it takes no time to save a core.
import ./kernel { TaskId }

// The task behind each task. The last is behind itself, and it means nothing for one that isn't
// waiting.
pub type Links = SideTable<TaskId, TaskId>

pub type Queue = empty | tasks(first: TaskId, last: TaskId)

pub inline fn Queue.push(edit self, edit behind: Links, id: TaskId) {
  behind[id] = id
  match self {
    :empty => self = :tasks(id, id)
    :tasks(first, last) => {
      behind[last] = id
      self = :tasks(first, id)
    }
  }
}

pub inline fn Queue.pop(edit self, behind: Links) -> TaskId? {
  :tasks(first, last) = self else return none
  self = if first == last { :empty } else { :tasks(behind[first], last) }
  first
}

// Unlinks whatever was pushed since this copy of the queue was made.
pub fn Queue.cut_off(self, edit behind: Links) {
  if self is :tasks(_, last) { behind[last] = last }
}

pub fn Queue.remove(edit self, edit behind: Links, id: TaskId) {
  var rest = replace(edit self, :empty)
  while rest.pop(behind) is some(other) {
    if other != id { @push(edit behind, other) }
  }
}
