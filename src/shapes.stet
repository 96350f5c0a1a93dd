// The shapes of the sections that a Counter and a FreeList emit, which a sprint runs in one step.
// This follows per_core.stet's code exactly, so change the two together. A section that's any
// different still runs correctly, but an instruction at a time.
import ./instruction { Instruction }
import ./memory { Memory }
import ./per_core { CallerRegister, scratch, slot }
import ./progress { Progress }
import ./section { Section }
import ./step { Step }

// In instructions. While the section's words are in the cache, each takes one tick.
pub const increment_length = 4
pub const pop_length = 5
pub const push_length = 4

const empty_pop_ticks = 3  // It reads its core, loads the head, and jumps to its end.

// The step that runs all of this section, if it has one of the shapes.
pub fn whole_section(code: [Instruction], section: Section) -> Step? {
  claim if result is some(step) {
    step is not (:store(_, _, _) | :passage(_, _)) and step.is_for(code, [section], section.start)
  }

  end = section.commit + 1
  [:read_core(core), :load(to, base, offset), ..] = code[section.start..end] else return none
  if core != slot or base != slot { return none }
  first = try u32.of(offset)
  rest = code[section.start + 2..end]
  if CallerRegister.of(to) is some(node) {
    pop: [Instruction; 3] = [
      :jump_if_zero(node, end),
      :load(scratch, node, 0),
      :store(scratch, slot, offset),
    ]
    return if rest == pop { :pop(node, first) } else { none }
  }

  if to != scratch { return none }
  if rest == [:add(scratch, scratch, 1), :store(scratch, slot, offset)] { return :increment(first) }

  [:store(_, link, _), _] = rest else return none
  node = try CallerRegister.of(link)
  if rest == [:store(scratch, node, 0), :store(node, slot, offset)] {
    :push(node, first)
  } else {
    none
  }
}

// Each of these runs a whole section. If that wouldn't end before `until`, or a word isn't the
// core's, or a count would overflow, it does nothing and returns false.

pub inline fn run_increment(
  edit at: Progress,
  first: u32,
  edit registers: [Int; 8],
  edit memory: Memory,
) -> Bool {
  (word, end) = (at.core + first, at.clock + increment_length)
  if end >= at.until or not memory.is_held(word, at.core) { return false }
  count = memory.words[word].checked_add(1) else return false
  memory.write_held(word, count, end - 1)
  (registers[Int(slot)], registers[Int(scratch)]) = (at.core, count)
  commit(edit at, increment_length)
  true
}

pub inline fn run_pop(
  edit at: Progress,
  to: CallerRegister,
  first: u32,
  edit registers: [Int; 8],
  edit memory: Memory,
) -> Bool {
  (head, end) = (at.core + first, at.clock + pop_length)
  if end >= at.until or not memory.is_held(head, at.core) { return false }
  node = memory.words[head]
  if node == 0 {
    memory.renew_claim(head, at.clock + 1)  // The load is the second instruction.
    (registers[Int(slot)], registers[Int(to)]) = (at.core, 0)
    at.go(at.pc + pop_length, ticks: empty_pop_ticks)
    return true
  }

  if not memory.is_held(node, at.core) { return false }
  next = memory.words[node]
  memory.renew_claim(node, end - 1)
  memory.write_held(head, next, end - 1)
  (registers[Int(slot)], registers[Int(scratch)], registers[Int(to)]) = (at.core, next, node)
  commit(edit at, pop_length)
  true
}

pub inline fn run_push(
  edit at: Progress,
  source: CallerRegister,
  first: u32,
  edit registers: [Int; 8],
  edit memory: Memory,
) -> Bool {
  (head, node, end) = (at.core + first, registers[Int(source)], at.clock + push_length)
  if end >= at.until or not memory.is_held(head, at.core) or not memory.is_held(node, at.core) {
    return false
  }

  next = memory.words[head]
  memory.write_held(node, next, end - 1)
  memory.write_held(head, node, end - 1)
  (registers[Int(slot)], registers[Int(scratch)]) = (at.core, next)
  commit(edit at, push_length)
  true
}

inline fn commit(edit at: Progress, length: Int) {
  at.go(at.pc + length, ticks: length)
  at.commits += 1
}
