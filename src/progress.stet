// How far a sprint has got, and the simplest steps that take it further.
import ./instruction { Register }
import ./memory { Memory, Tick }
import ./model { View }
import ./step { Step }

// The sprint is on `core`, and takes the steps that begin before `until`.
pub data Progress { core: Size, until: Tick, pc: Int, clock: Int, commits: Int = 0 }

// Goes on to an address, by code that takes this many ticks.
pub inline fn Progress.go(edit self, pc: Int, ticks: Int = 1) {
  (@pc, @clock) = (pc, @clock + ticks)
}

// Runs an instruction that only gives a register this value.
pub inline fn Progress.put(edit self, edit registers: [Int; 8], to: Register, value: Int) {
  registers[Int(to)] = value
  @go(@pc + 1)
}

// The word that an instruction names, if the core holds it.
pub inline fn Progress.held_word(self, memory: Memory, base: Int, offset: i32) -> Size? {
  word = try base.checked_add(offset)
  if memory.is_held(word, @core) { word } else { none }
}

// Work often follows a section, and taking it at once saves a trip round the sprint's loop.
pub inline fn Progress.take_work(edit self, steps: [Step]) {
  if steps[@pc] is :work(ticks) { @go(@pc + 1, ticks) }
}

// The model's view of a sprint that has come this far from its start.
pub spec fn Progress.view(self, start: View, registers: [Int; 8], words: [Int]) -> View {
  start.moved(@pc, registers, words).add_commits(@commits)
}
