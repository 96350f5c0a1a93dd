// The tasks that wait for a core, as a linked list, so that it takes no time to save a core, or to
// take a task out of the middle.
import ./kernel { TaskId }

// A waiting task's neighbors. The last is behind itself, and `ahead` means nothing for the first.
pub data Link { ahead: TaskId, behind: TaskId }
pub type Links = SideTable<TaskId, Link>

pub type Queue = empty | tasks(first: TaskId, last: TaskId)

pub inline fn Queue.push(edit self, edit links: Links, id: TaskId) {
  match self {
    :empty => {
      links[id] = Link { ahead: id, behind: id }
      self = :tasks(id, id)
    }
    :tasks(first, last) => {
      links[id] = Link { ahead: last, behind: id }
      links[last].behind = id
      self = :tasks(first, id)
    }
  }
}

pub inline fn Queue.pop(edit self, links: Links) -> TaskId? {
  :tasks(first, last) = self else return none
  self = if first == last { :empty } else { :tasks(links[first].behind, last) }
  first
}

// Unlinks whatever was pushed since this copy of the queue was made.
pub fn Queue.cut_off(self, edit links: Links) {
  if self is :tasks(_, last) { links[last].behind = last }
}

// The task has to be in this queue.
pub fn Queue.remove(edit self, edit links: Links, id: TaskId) {
  :tasks(first, last) = self else panic("a waiting task is in its core's queue")
  Link { ahead, behind } = links[id]
  if id == first {
    _ = @pop(links)
  } else if id == last {
    self = :tasks(first, ahead)
    @cut_off(edit links)
  } else {
    links[ahead].behind = behind
    links[behind].ahead = ahead
  }
}
