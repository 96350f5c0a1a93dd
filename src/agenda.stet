// Knows which core's next event comes first. Changing one core's time takes a step for each
// doubling of the cores.

pub data Event { time: Int, core: Size }

pub type Agenda {
  cores: Size,
  // A binary tree whose root is at 1, and whose leaves are the second half. Each of the rest has
  // the first of its children's events, but only the root is up to date after `set_all`.
  events: List<Event>,
  has_branches: Bool = true,
}

// No core has an event yet.
pub fn Agenda.new(cores: Size) -> Agenda {
  var leaves = 1
  while leaves < cores { leaves *= 2 }
  Agenda { cores, events: List.filled(2 * leaves, Event { time: Int.max_value(), core: 0 }) }
}

inline fn Agenda.first_leaf(self) -> Size { @events.size / 2 }

// The earliest, and of those the lowest core's.
pub fn Agenda.first(self) -> Event { @events[1] }

pub fn Agenda.set(edit self, core: Size, time: Int) {
  if not @has_branches { @make_branches() }
  var at = @first_leaf() + core, first = Event { time, core }
  while at > 1 {
    @events[at] = first
    other = @events[at ^ 1]
    if other.time - at % 2 < first.time { first = other }  // A tie goes to the left.
    at /= 2
  }

  @events[1] = first
}

// The branches wait until they're needed, since this is often called several times in a row.
pub inline fn Agenda.set_all(edit self, time_of: fn(Size) -> Int) {
  var first = Event { time: Int.max_value(), core: 0 }
  for core, edit event in @events[@first_leaf()..][..@cores] {
    event = Event { time: time_of(core), core }
    if event.time < first.time { first = event }
  }

  @events[1] = first
  @has_branches = false
}

fn Agenda.make_branches(edit self) {
  for at in reverse 1..@first_leaf() {
    (left, right) = (@events[2 * at], @events[2 * at + 1])
    @events[at] = if right.time < left.time { right } else { left }
  }

  @has_branches = true
}
