// A program's code in the form that a task sprints through, with eight bytes for each address.
import ./instruction { Address, Instruction, Register }
import ./passage { Passage }
import ./per_core { CallerRegister }
import ./ready_made { has_section, is_increment, is_pop, is_push }
import ./section { Section }
import ./shapes { whole_section }

// Most are the instruction of the same name. A slow one is left to `Task.tick`, as is any whose
// number doesn't fit.
pub type Step =
  | slow
  | work(ticks: u32)
  | set(to: Register, value: i32)
  | add(to: Register, from: Register, amount: i32)
  | read_core(to: Register)
  | load(to: Register, base: Register, offset: i32)
  | store(from: Register, base: Register, offset: i32)
  | commit(from: Register, base: Register, offset: i32)  // A section's last store.
  | jump(target: u32)
  | jump_if_zero(test: Register, target: u32)
  | jump_unless_zero(test: Register, target: u32)
  // These are whole sections, as a Counter or a FreeList emits them.
  | increment(first: u32)
  | pop(to: CallerRegister, first: u32)
  | push(node: CallerRegister, first: u32)
  | passage(number: u32, point: u16)  // The passage keeps the step that this replaced.

pub type Steps { pub readonly by_address: List<Step>, pub readonly passages: List<Passage> = [] }
  claim every at, step in @by_address {
    if step is :passage(number, point) {
      @passages.get(number) is some(passage)
        and point + min_crossing <= passage.steps.size
        and passage.address_of(point) == at
    }
  }

// Crossing fewer steps than this takes longer than running them.
const min_crossing = 6

// The steps of code that has no sections yet.
pub fn Steps.new(code: [Instruction]) -> Steps {
  claim result.are_for(code, [])

  Steps { by_address: code.map(instruction => quick_step(instruction) else :slow) }
}

fn quick_step(instruction: Instruction) -> Step? {
  match instruction {
    :work(ticks) => :work(try u32.of(ticks))
    :set(to, value) => :set(to, try i32.of(value))
    :add(to, from, amount) => :add(to, from, try i32.of(amount))
    :read_core(to) => :read_core(to)
    :load(to, base, offset) => :load(to, base, try i32.of(offset))
    :store(from, base, offset) => :store(from, base, try i32.of(offset))
    :jump(target) => :jump(try u32.of(target))
    :jump_if_zero(test, target) => :jump_if_zero(test, try u32.of(target))
    :jump_unless_zero(test, target) => :jump_unless_zero(test, try u32.of(target))
    :exchange(_, _, _) | :yield | :resume | :halt => none
    :fence(_) | :absorb(_, _, _) | :take_count(_, _, _) | :take_node(_, _, _) => none
  }
}

// A sprint doesn't look for sections, so the steps that begin an attempt or may jump out of one are
// slow, unless they run the whole section.
pub fn Steps.add_section(edit self, code: [Instruction], section: Section) {
  claim every sections: List<Section> {
    if (old self).are_for(code, sections) and code.get(section.commit) is some(:store(_, _, _)) {
      @are_for(code, sections + [section])
    }
  }

  for at in section.start..section.commit {
    invariant every sections: List<Section> {
      if (old self).are_for(code, sections) { @are_for(code, sections) }
    }

    if code[at].target() is not none { @by_address[at] = :slow }
  }

  if @by_address[section.commit] is :store(from, base, offset) {
    @by_address[section.commit] = :commit(from, base, offset)
  }

  whole = whole_section(code, section)
  @by_address[section.start] = whole else :slow
  prove every sections: List<Section> {
    if (old self).are_for(code, sections) and code.get(section.commit) is some(:store(_, _, _)) {
      @are_for(code, sections + [section])
    }
  }

  if whole is not none and not @extend_passage(section.start) { @begin_passage(section.start) }
}

fn Steps.begin_passage(edit self, start: Address) {
  claim @stays_right(old self)

  if @passages.last() is some(last) and last.steps.size < min_crossing { @passages.pop() }
  @passages.push(Passage(start))
  _ = @extend_passage(start)
}

// Returns whether the latest passage could be taken on through the section at this address. A later
// section can't cover any of the steps between two others, since none of those is a store.
fn Steps.extend_passage(edit self, start: Address) -> Bool {
  claim @stays_right(old self)

  number = u32.of(@passages.size - 1) else return false
  edit passage = @passages[number]
  if passage.end() > start { return false }
  between = @by_address[passage.end()..start]
  if not between.all(step => step is :work(_) | :jump_if_zero(_, _)) { return false }

  while passage.end() <= start {
    invariant @stays_right(old self)

    step = @by_address[passage.end()]
    if not passage.extend(step) { return false }
    point = u16.of(passage.steps.size - min_crossing) else continue
    if passage.steps[point] is not :work(_) {
      @by_address[passage.address(point)] = :passage(number, point)
    }
  }

  true
}

// Whether every step, including those in passages, stands for the code at its address.
pub spec fn Steps.are_for(self, code: [Instruction], sections: [Section]) -> Bool {
  @by_address.size == code.size
    and (every at, step in @by_address { step.is_for(code, sections, at) })
    and every passage in @passages { passage.is_for(code, sections) }
}

spec data Source { code: [Instruction], sections: [Section] }

// Whether these steps are for any code that the earlier ones were.
spec fn Steps.stays_right(self, earlier: Steps) -> Bool {
  every source: Source {
    if earlier.are_for(source.code, source.sections) { @are_for(source.code, source.sections) }
  }
}

pub spec fn Step.is_for(self, code: [Instruction], sections: [Section], at: Int) -> Bool {
  instruction = code.get(at) else return false
  is_commit = any section in sections { section.commit == at }
  match self {
    :slow | :passage(_, _) => true
    :work(ticks) => instruction is :work(found) and found == ticks
    :set(to, value) => instruction == :set(to, value)
    :add(to, from, amount) => instruction == :add(to, from, amount)
    :read_core(to) => instruction == :read_core(to)
    :load(to, base, offset) => instruction == :load(to, base, offset)
    :store(from, base, offset) => instruction == :store(from, base, offset) and not is_commit
    :commit(from, base, offset) => instruction == :store(from, base, offset) and is_commit
    :jump(target) => instruction == :jump(target)
    :jump_if_zero(test, target) => instruction == :jump_if_zero(test, target)
    :jump_unless_zero(test, target) => instruction == :jump_unless_zero(test, target)
    :increment(first) => is_increment(code, at, first) and has_section(sections, at, 4)
    :pop(to, first) => is_pop(code, at, to, first) and has_section(sections, at, 5)
    :push(node, first) => is_push(code, at, node, first) and has_section(sections, at, 4)
  }
}
