// Runs many of a task's ticks at once, with the result that `tick` would have had.
part of task

// Runs from one time to another within the turn, and returns the time that it reached. It stops
// early at anything that needs `tick`.
internal inline fn Task.sprint(edit self, from: Size, until: Size) -> Size {
  require from <= until <= from + @budget.left

  var clock = from + @stall
  if clock < until and not @has_signal_due() { clock = @run_steps(clock, until) }

  reached = min(clock, until)
  @stall = clock - reached
  @stats.ticks += reached - from
  @budget.spend_in_turn(reached - from)

  // It has spent time on an attempt exactly if it's midway through a section.
  if @attempt_ticks > 0 { @attempt_ticks += reached - from }
  reached
}

// Runs the steps that begin before `until`, and returns the time at which the last is paid for.
inline fn Task.run_steps(edit self, from: Size, until: Size) -> Int {
  steps = @program.steps[..]
  edit registers = @context.registers
  var clock: Int = from, pc: Address = @context.pc
  while clock < until {
    match steps[pc] {
      :slow => break
      :work(ticks) => clock += Int(ticks) - 1
      :set(to, value) => registers[Int(to)] = value
      :add(to, source, amount) => {
        registers[Int(to)] = registers[Int(source)].checked_add(amount) else break
      }
      :read_core(to) => registers[Int(to)] = @core
      :jump(target) => {
        (pc, clock) = (target, clock + 1)
        continue
      }
      :jump_if_zero(test, target) => if registers[Int(test)] == 0 {
        (pc, clock) = (target, clock + 1)
        continue
      }
      :jump_unless_zero(test, target) => if registers[Int(test)] != 0 {
        (pc, clock) = (target, clock + 1)
        continue
      }
    }

    (pc, clock) = (pc + 1, clock + 1)
  }

  @context.pc = pc
  clock
}

// The word that its next tick will use, if there is one.
internal fn Task.next_word(self, memory: Memory) -> Size? {
  if @stall > 0 or @has_signal_due() { return none }
  (base, offset) = try @program.code[@context.pc].word()
  word = try @value(base).checked_add(offset)
  if 0 <= word < memory.words.size { word } else { none }
}
