// Why crossing a passage in one jump does what running its instructions would. None of this is
// compiled.
part of passage

// Whether the point after a step is the one before it, moved on by that step.
spec fn Passage.follows(self, at: Int) -> Bool {
  step = @steps.get(at) else return false
  before = @points.get(at) else return false
  after = @points.get(at + 1) else return false
  length = Int(after.address) - before.address
  changes =
    (Int(after.increments) - before.increments, Int(after.list_changes) - before.list_changes)
  is_plain =
    length == 1 and changes == (0, 0) and after.is_after_increment == before.is_after_increment
  changes_list = changes == (0, 1) and not after.is_after_increment
  match step {
    :work(_) => is_plain
    :jump_if_zero(test, _) => is_plain and test == @node and @list is not none and @has_node(before)
    :increment(first) => {
      length == 4 and changes == (1, 0) and after.is_after_increment and @counter == first
    }
    :pop(node, first) => {
      length == 5 and changes_list and @list == first and @node == node and not @has_node(before)
    }
    :push(node, first) => {
      length == 4 and changes_list and @list == first and @node == node and @has_node(before)
    }
    else => false
  }
}

// Whether no count has gone down, and if any has gone up, so has that of the last kind of section.
spec fn Point.is_past(self, earlier: Point) -> Bool {
  increments = Int(@increments) - earlier.increments
  list_changes = Int(@list_changes) - earlier.list_changes
  increments >= 0
    and list_changes >= 0
    and if increments + list_changes > 0 {
      if @is_after_increment { increments > 0 } else { list_changes > 0 }
    }
}

spec fn Passage.has_node(self, point: Point) -> Bool {
  (point.list_changes % 2 == 1) != @starts_with_push
}

// Whether the thread is running this passage's code, and has reached the point.
pub spec fn Passage.is_at(self, view: View, point: Int, core: Int) -> Bool {
  view.thread.is_on(core)
    and 0 <= point <= @steps.size
    and view.thread.frame.pc == @address_of(point)
    and @is_for(view.thread.program.code, view.thread.program.sections)
}

// The node that goes on and off the list.
spec fn Passage.node_in(self, view: View, core: Int, from: Point) -> Int {
  if @has_node(from) { view.thread.value(@node) } else { view.load(core + (@list else 0)) }
}

spec fn Passage.can_cross(self, view: View, core: Int, from: Point, to: Point) -> Bool {
  (counter, head) = (core + (@counter else 0), core + (@list else 0))
  node = @node_in(view, core, from)
  (if @has_node(from) { node != 0 })
    and (if to.increments > from.increments { view.has(counter) })
    and if to.list_changes > from.list_changes {
      view.has(head) and view.has(node) and node != 0 and node != head and node != counter
    }
}

// The list without that node.
spec fn Passage.rest_in(self, view: View, core: Int, from: Point) -> Int {
  view.load(if @has_node(from) { core + (@list else 0) } else { @node_in(view, core, from) })
}

spec fn Passage.count_in(self, view: View, core: Int, from: Point, to: Point) -> Int {
  view.load(core + (@counter else 0)) + to.increments - from.increments
}

// What `cross` works out.
spec fn Passage.crossed(self, view: View, core: Int, first: Int, last: Int) -> View {
  require 0 <= first <= last < @points.size

  (from, to) = (@points[first], @points[last])
  registers = @crossed_registers(view, core, from, to)
  commits = Int(to.increments) - from.increments + to.list_changes - from.list_changes
  view.moved(@address_of(last), registers, @crossed_words(view, core, from, to))
    .add_commits(commits)
}

spec fn Passage.crossed_words(self, view: View, core: Int, from: Point, to: Point) -> [Int] {
  (counter, head) = (core + (@counter else 0), core + (@list else 0))
  (node, rest) = (@node_in(view, core, from), @rest_in(view, core, from))
  var words = view.words
  if to.list_changes > from.list_changes and view.has(node) and view.has(head) {
    words =
      words.with_item_at(node, rest).with_item_at(head, if @has_node(to) { rest } else { node })
  }

  if to.increments > from.increments and view.has(counter) {
    words = words.with_item_at(counter, @count_in(view, core, from, to))
  }

  words
}

spec fn Passage.crossed_registers(self, view: View, core: Int, from: Point, to: Point) -> [Int] {
  claim result.size == 8

  var registers = view.thread.frame.registers
  if to.list_changes > from.list_changes {
    registers = registers.with_item_at(Int(@node), @node_in(view, core, from))
  } else if to.increments == from.increments {
    return registers
  }

  left = if to.is_after_increment {
    @count_in(view, core, from, to)
  } else {
    @rest_in(view, core, from)
  }

  registers.with_item_at(7, core).with_item_at(6, left)
}

proof fn lands(
  passage: Passage,
  view: View,
  core: Int,
  first: Int,
  last: Int,
  crossing: Crossing,
  registers: [Int; 8],
  words: [Int],
) {
  require passage.is_at(view, first, core), first <= last < passage.points.size

  (from, to) = (passage.points[first], passage.points[last])

  require passage.can_cross(view, core, from, to)
  require registers == passage.crossed_registers(view, core, from, to)
  require words == passage.crossed_words(view, core, from, to)
  require crossing.pc == passage.address_of(last)
  require crossing.commits
    == Int(to.increments) - from.increments + to.list_changes - from.list_changes

  claim view.leads_to(crossing.applied(view, registers, words))

  crosses(passage, view, core, first, last)
}

proof fn crosses(passage: Passage, view: View, core: Int, first: Int, last: Int) {
  require passage.is_at(view, first, core), first <= last < passage.points.size
  require passage.can_cross(view, core, passage.points[first], passage.points[last])
  decreases last - first

  claim view.leads_to(passage.crossed(view, core, first, last))

  if last > first {
    crosses(passage, view, core, first, last - 1)
    takes_step(passage, view, core, first, last - 1)
  }
}

proof fn takes_step(passage: Passage, view: View, core: Int, first: Int, at: Int) {
  require passage.is_at(view, first, core), first <= at < passage.steps.size
  require passage.can_cross(view, core, passage.points[first], passage.points[at + 1])
  require view.leads_to(passage.crossed(view, core, first, at))

  claim view.leads_to(passage.crossed(view, core, first, at + 1))

  before = passage.crossed(view, core, first, at)
  after = passage.crossed(view, core, first, at + 1)
  step = passage.steps[at]
  prove passage.follows(at)
  prove step.is_for(view.thread.program.code, view.thread.program.sections, before.thread.frame.pc)
  if step is :increment(counter) {
    prove identical(after, incremented(before, core, counter))
    ready_made.increments(view, before, core, counter)
  }

  if step is :pop(node, list) {
    takes_pop(passage, view, core, first, at, list)
    ready_made.pops(view, before, core, node, list)
  }

  if step is :push(node, list) {
    takes_push(passage, view, core, first, at, list)
    ready_made.pushes(view, before, core, node, list)
  }

  if step is :work(_) | :jump_if_zero(_, _) { ready_made.executes(view, before, after) }
}

proof fn takes_pop(passage: Passage, view: View, core: Int, first: Int, at: Int, list: u32) {
  require 0 <= first <= at < passage.steps.size,
    passage.steps[at] is :pop(_, _),
    passage.list == list
  require passage.can_cross(view, core, passage.points[first], passage.points[at + 1])

  before = passage.crossed(view, core, first, at)
  after = passage.crossed(view, core, first, at + 1)
  expected = popped(before, core, passage.node, list)

  claim identical(after, expected)
}

proof fn takes_push(passage: Passage, view: View, core: Int, first: Int, at: Int, list: u32) {
  require 0 <= first <= at < passage.steps.size,
    passage.steps[at] is :push(_, _),
    passage.list == list
  require passage.can_cross(view, core, passage.points[first], passage.points[at + 1])

  before = passage.crossed(view, core, first, at)
  after = passage.crossed(view, core, first, at + 1)
  expected = pushed(before, core, passage.node, list)

  claim identical(after, expected)

  (from, here) = (passage.points[first], passage.points[at])
  prove passage.follows(at)
  prove if here.list_changes == from.list_changes { passage.has_node(from) }
  prove before.load(core + list) == passage.rest_in(view, core, from)
  prove after.words == expected.words
}
