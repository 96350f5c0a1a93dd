// Runs many of a task's ticks at once, with the result that `tick` would have had.
part of task

// Runs from one time to another within the turn, and returns the time that it reached. It stops
// early at anything that needs `tick`, such as a word that its core hasn't claimed, and at a jump
// that takes its last lap.
internal inline fn Task.sprint(
  edit self,
  edit memory: Memory,
  from: Tick,
  until: Tick,
  edit laps_left: Int,
) -> Tick {
  require @state is :running
  require from <= until <= from + @budget.left

  // Each tick comes out of the turn, and nothing is restarted.
  claim @stats.ticks + @budget.left == old @stats.ticks + old @budget.left
  claim @budget.debt == old @budget.debt and @stats.retries == old @stats.retries
  claim if (old self).has_signal_due() {
    @context == old @context and memory.words == old memory.words
  }

  claim (old self).view(old memory.words).leads_to(@view(memory.words))
  claim memory.undone() == (old memory).undone()

  proof model.stays(@view(memory.words))
  var clock = from + @stall
  if clock < until and not @has_signal_due() {
    clock = @run_steps(edit memory, clock, until, edit laps_left)
  }

  reached = min(clock, until)
  @stall = clock - reached
  @stats.ticks += reached - from
  @budget.spend_in_turn(reached - from)

  // It has spent time on an attempt exactly if it's midway through a section.
  if @attempt_ticks > 0 { @attempt_ticks += reached - from }
  reached
}

// Runs the steps that begin before `until`, and returns the time at which the last is paid for.
inline fn Task.run_steps(
  edit self,
  edit memory: Memory,
  from: Tick,
  until: Tick,
  edit laps_left: Int,
) -> Int {
  require @state is :running

  claim memory.undone() == (old memory).undone()
  claim (old self).view(old memory.words).leads_to(@view(memory.words))
  claim @has_noted_since(old self)

  spec start = @view(memory.words)
  proof model.stays(start)
  steps = @program.steps.by_address[..]
  passages = @program.steps.passages[..]
  edit registers = @context.registers
  var at = Progress { core: @core, until, pc: @context.pc, clock: from }
  while at.clock < until {
    invariant memory.undone() == (old memory).undone()
    invariant start.leads_to(at.view(start, registers, memory.words))

    spec view = at.view(start, registers, memory.words)
    proof model.acts(start, view, :execute)
    var step = steps[at.pc]
    if step is :passage(number, point) {
      passage = passages[number]
      if passage.cross(point, edit registers, edit memory, at.core, at.clock, until) is some(made) {
        (at.pc, at.clock, at.commits) = (made.pc, made.clock, at.commits + made.commits)
        proof model.goes_on(start, view, at.view(start, registers, memory.words))
        proof works(start, at.view(start, registers, memory.words))
        at.take_work(steps)
        continue
      }

      step = passage.steps[point]
    }

    prove step.is_for(start.thread.program.code, start.thread.program.sections, at.pc)
    match step {
      :slow | :passage(_, _) => break
      :work(ticks) => at.go(at.pc + 1, ticks)
      :set(to, value) => at.put(edit registers, to, value)
      :add(to, source, amount) => {
        sum = registers[Int(source)].checked_add(amount) else break
        at.put(edit registers, to, sum)
      }
      :read_core(to) => at.put(edit registers, to, at.core)
      :load(to, base, offset) => {
        word = at.held_word(memory, registers[Int(base)], offset) else break
        memory.renew_claim(word, at.clock)
        at.put(edit registers, to, memory.words[word])
      }
      :store(source, base, offset) | :commit(source, base, offset) => {
        word = at.held_word(memory, registers[Int(base)], offset) else break
        memory.write_held(word, registers[Int(source)], at.clock)
        if step is :commit(_, _, _) { at.commits += 1 }
        at.go(at.pc + 1)
      }
      :jump(target) => if take_lap(edit laps_left) { at.go(target) } else { break }
      :jump_if_zero(test, target) => {
        if not take_lap(edit laps_left) { break }
        at.go(if registers[Int(test)] == 0 { Int(target) } else { at.pc + 1 })
      }
      :jump_unless_zero(test, target) => {
        if not take_lap(edit laps_left) { break }
        at.go(if registers[Int(test)] != 0 { Int(target) } else { at.pc + 1 })
      }
      :increment(first) => {
        if not run_increment(edit at, first, edit registers, edit memory) { break }
        proof ready_made.increments(start, view, at.core, first)
        proof works(start, ready_made.incremented(view, at.core, first))
        at.take_work(steps)
      }
      :pop(to, first) => {
        if not run_pop(edit at, to, first, edit registers, edit memory) { break }
        proof ready_made.pops(start, view, at.core, to, first)
        proof works(start, ready_made.popped(view, at.core, to, first))
        at.take_work(steps)
      }
      :push(source, first) => {
        if not run_push(edit at, source, first, edit registers, edit memory) { break }
        proof ready_made.pushes(start, view, at.core, source, first)
        proof works(start, ready_made.pushed(view, at.core, source, first))
        at.take_work(steps)
      }
    }
  }

  if at.pc >= @program.code.size { panic("no step leads out of the code") }
  @context.pc = at.pc
  @stats.commits += at.commits
  if at.commits > 0 {
    @attempt_ticks = 0  // Any section that it began in has committed, and it stops in no other.
    @budget.note_commit()
  }

  at.clock
}

// Counts one, and returns whether there are more. No code goes on for long without a jump, so laps
// measure its effort, and cost less than counting every step.
internal inline fn take_lap(edit laps_left: Int) -> Bool {
  laps_left -= 1
  laps_left > 0
}

// The word that its next tick will fetch, if there is one. A taking from a core that doesn't exist
// faults before it gets that far.
internal fn Task.next_word(self, memory: Memory, cores: Size) -> Size? {
  if @stall > 0 or @has_signal_due() { return none }
  instruction = @program.code[@context.pc]
  (base, offset) = try instruction.word()
  if instruction.may_fence() and not 0 <= @value(base) < cores { return none }
  word = try @value(base).checked_add(offset)
  if 0 <= word < memory.words.size { word } else { none }
}

// Whether its next tick will fence a core, unless it faults. A taking that finds 0 doesn't.
internal fn Task.is_about_to_fence(self, memory: Memory, cores: Size) -> Bool {
  if @stall > 0 or @has_signal_due() or not @program.code[@context.pc].may_fence() { return false }
  word = @next_word(memory, cores) else return true
  memory.words[word] != 0
}

// The model can take any work that's next, as `take_work` does.
proof fn works(start: View, view: View) {
  claim if start.leads_to(view) and view.thread.instruction() is some(:work(_)) {
    start.leads_to(view.at(view.thread.frame.pc + 1))
  }

  model.acts(start, view, :execute)
}
