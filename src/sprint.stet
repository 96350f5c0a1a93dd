// Runs many of a task's ticks at once, with the result that `tick` would have had.
part of task

// Runs from one time to another within the turn, and returns the time that it reached. It stops
// early at anything that needs `tick`, such as a word that its core hasn't claimed.
internal inline fn Task.sprint(edit self, edit memory: Memory, from: Tick, until: Tick) -> Tick {
  require from <= until <= from + @budget.left

  var clock = from + @stall
  if clock < until and not @has_signal_due() { clock = @run_steps(edit memory, clock, until) }

  reached = min(clock, until)
  @stall = clock - reached
  @stats.ticks += reached - from
  @budget.spend_in_turn(reached - from)

  // It has spent time on an attempt exactly if it's midway through a section.
  if @attempt_ticks > 0 { @attempt_ticks += reached - from }
  reached
}

// Runs the steps that begin before `until`, and returns the time at which the last is paid for.
inline fn Task.run_steps(edit self, edit memory: Memory, from: Tick, until: Tick) -> Int {
  steps = @program.steps[..]
  core = @core
  edit registers = @context.registers
  var clock: Int = from, pc: Int = @context.pc, commits = 0
  while clock < until {
    match steps[pc] {
      :slow => break
      :work(ticks) => clock += Int(ticks) - 1
      :set(to, value) => registers[Int(to)] = value
      :add(to, source, amount) => {
        registers[Int(to)] = registers[Int(source)].checked_add(amount) else break
      }
      :read_core(to) => registers[Int(to)] = core
      :load(to, base, offset) => {
        word = registers[Int(base)].checked_add(offset) else break
        if not memory.is_held(word, core) { break }
        memory.renew_claim(word, clock)
        registers[Int(to)] = memory.words[word]
      }
      :store(source, base, offset) | :commit(source, base, offset) => {
        word = registers[Int(base)].checked_add(offset) else break
        if not memory.is_held(word, core) { break }
        memory.renew_claim(word, clock)
        memory.write(word, registers[Int(source)])
        if steps[pc] is :commit(_, _, _) {
          commits += 1
          @attempt_ticks = 0
        }
      }
      :jump(target) => {
        (pc, clock) = (target, clock + 1)
        continue
      }
      :jump_if_zero(test, target) => if registers[Int(test)] == 0 {
        (pc, clock) = (target, clock + 1)
        continue
      }
      :jump_unless_zero(test, target) => if registers[Int(test)] != 0 {
        (pc, clock) = (target, clock + 1)
        continue
      }
    }

    (pc, clock) = (pc + 1, clock + 1)
  }

  @context.pc = pc
  @stats.commits += commits
  if commits > 0 { @budget.note_commit() }
  clock
}

// The word that its next tick will use, if there is one.
internal fn Task.next_word(self, memory: Memory) -> Size? {
  if @stall > 0 or @has_signal_due() { return none }
  (base, offset) = try @program.code[@context.pc].word()
  word = try @value(base).checked_add(offset)
  if 0 <= word < memory.words.size { word } else { none }
}
