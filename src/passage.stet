// A row of ready-made sections with only work between them, which a task can cross in one jump.
//
// Its sections use one counter and one free list, and its pops and pushes alternate. So between any
// two of its points, the increments come to one sum, and the same node goes on and off the list.
part crossing

import ./instruction { Address, Instruction, Register }
import ./memory { Memory, Tick }
import ./model { View }
import ./per_core { scratch, slot }
import ./ready_made { incremented, popped, pushed }
import ./section { Section }
import ./shapes { increment_length, pop_length, push_length }
import ./step { Step }

// The place before one of the passage's steps, or after the last. It counts from the first.
data Point {
  address: u16 = 0,
  tick: u16 = 0,
  increments: u16 = 0,
  list_changes: u16 = 0,
  is_after_increment: Bool = false,  // Whether that's the last kind of section before it.
}

// Has a bit for each of 32 ticks, which is set if a point is there.
data TickRow { points_before: u16, bits: u32 }

pub type Passage {
  start: Address,
  counter: u32? = none,
  list: u32? = none,
  node: Register = :r0,
  starts_with_push: Bool = false,
  points: List<Point> = [Point {}],
  rows: List<TickRow> = [TickRow { points_before: 0, bits: 1 }],
  pub readonly steps: List<Step> = [],
}
  claim @points.size == @steps.size + 1
  claim if @counter is none {
    every point in @points { point.increments == 0 }
  } else {
    @counter != @list
  }
  claim if @list is none {
    not @starts_with_push and every point in @points { point.list_changes == 0 }
  }
  claim @node is not (:r6 | :r7)
  claim every at in 0..@steps.size { @follows(at) }
  claim every later in 0..@points.size {
    every earlier in 0..later { @points[later].is_past(@points[earlier]) }
  }

// Longer work ends a passage, since the rows would then take more memory than the code.
const max_work = 255

pub fn Passage.new(start: Address) -> Passage { Passage { start } }

pub fn Passage.address(self, point: Size) -> Address { @start + @points[point].address }

pub fn Passage.end(self) -> Address { @address(@steps.size) }

// Adds the step that's at its end, or returns false if that can't be part of it.
pub fn Passage.extend(edit self, step: Step) -> Bool {
  claim @steps == if result { old @steps + [step] } else { old @steps }
  claim every point in 0..(old @steps).size + 1 {
    @address_of(point) == (old self).address_of(point)
  }

  var point = @points[@steps.size], length: u16 = 1
  if point.tick > u16.max_value() - max_work { return false }
  match step {
    :work(ticks) if ticks <= max_work => point.tick += u16(ticks - 1)
    :jump_if_zero(test, _) if test == @node and @holds_node(point) => {}
    :increment(first) if (@counter else first) == first and @list != first => {
      @counter = first
      (length, point.is_after_increment) = (increment_length, true)
      point.increments += 1
    }
    :pop(node, first) | :push(node, first) if @counter != first => {
      is_push = step is :push(_, _)
      if @list is none { (@list, @node, @starts_with_push) = (first, node, is_push) }
      if @list != first or @node != node or @holds_node(point) != is_push { return false }
      (length, point.is_after_increment) = (if is_push { push_length } else { pop_length }, false)
      point.list_changes += 1
    }
    else => return false
  }

  point.address += length
  point.tick += length
  @rows.grow_to(point.tick / 32 + 1, TickRow { points_before: u16(@points.size), bits: 0 })
  @rows[point.tick / 32].bits |= u32(1) << (point.tick % 32)
  @points.push(point)
  @steps.push(step)
  true
}

inline fn Passage.holds_node(self, point: Point) -> Bool {
  (point.list_changes % 2 == 1) != @starts_with_push
}

// The last point that's at this tick or before it.
inline fn Passage.point_at(self, tick: Size) -> Int {
  row = @rows.get(tick / 32) else return @steps.size
  Int(row.points_before) + (row.bits <<% (31 - tick % 32)).count_ones() - 1
}

pub data Crossing { pc: Int, clock: Tick, commits: Int }

// Runs from a point to the last one that's reached before `until`. If that's no further, or a pop
// might find nothing, or a word isn't the core's, it does nothing.
pub inline fn Passage.cross(
  self,
  point: u16,
  edit registers: [Int; 8],
  edit memory: Memory,
  core: Size,
  clock: Tick,
  until: Tick,
) -> Crossing? {
  claim memory.undone() == (old memory).undone()
  claim if result is none {
    registers == old registers and memory.words == old memory.words
  }

  claim every view: View {
    if result is some(made)
        and @is_at(view, point, core)
        and view.holds(old registers, old memory.words) {
      view.leads_to(made.applied(view, registers, memory.words))
    }
  }

  from = @points[point]
  last = @point_at(from.tick + until - clock - 1)
  if last <= point { return none }
  to = @points[last]
  reached = clock + to.tick - from.tick
  increments = Int(to.increments) - from.increments
  list_changes = Int(to.list_changes) - from.list_changes
  had_node = @holds_node(from)
  own_node = registers[Int(@node)]
  if had_node & (own_node == 0) { return none }

  counter = core + (@counter else 0)
  var count = 0
  if increments > 0 {
    if not memory.is_held(counter, core) { return none }
    count = try memory.words[counter].checked_add(increments)
  }

  var rest = 0  // The list without the node.
  if list_changes > 0 {
    head = core + (@list else 0)
    if not memory.is_held(head, core) { return none }
    first = memory.words[head]
    node = if had_node { own_node } else { first }
    if node == 0 or node == head or node == counter or not memory.is_held(node, core) {
      return none
    }

    link = memory.words[node]
    rest = if had_node { first } else { link }
    memory.write_held(node, rest, reached)
    memory.write_held(head, if @holds_node(to) { rest } else { node }, reached)
    registers[Int(@node)] = node
  }

  if increments > 0 { memory.write_held(counter, count, reached) }
  if increments + list_changes > 0 {
    registers[Int(slot)] = core
    registers[Int(scratch)] = if to.is_after_increment { count } else { rest }
  }

  crossing = Crossing {
    pc: @start + to.address,
    clock: reached,
    commits: increments + list_changes,
  }

  prove every view: View {
    if @is_at(view, point, core) and view.holds(old registers, old memory.words) {
      view.leads_to(crossing.applied(view, registers, memory.words))
    }
  } by {
    lands(self, view, core, point, last, crossing, registers, memory.words)
  }

  crossing
}

pub spec fn Crossing.applied(self, view: View, registers: [Int; 8], words: [Int]) -> View {
  view.moved(@pc, registers, words).add_commits(@commits)
}

pub spec fn Passage.address_of(self, point: Int) -> Int {
  @start + (@points.get(point)?.address else 0)
}

pub spec fn Passage.is_for(self, code: [Instruction], sections: [Section]) -> Bool {
  every point, step in @steps { step.is_for(code, sections, @address_of(point)) }
}
